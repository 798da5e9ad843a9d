// Weighs how much each word that plays resembles the removed text beside it, which is struck or is
// outside the kept passages. Such a word may be a retyping, so the search prefers to give it sound.
// Whether a struck word is a correction is decided later, in corrections.stet.
import ./likeness { Spellings, max_compound }
import ./span { Span }
import ./transcript { Transcript }

pub type Resemblance = unlike | faint | alike

// Says of each written word that plays how much it resembles removed words that it could replace.
pub fn to_removed_text(written: Spellings, marked: Transcript) -> List<Resemblance> {
  var found = List.filled(marked.words.size, Resemblance.unlike), from: Size = 0
  for run in marked.words.chunks_by(word => marked.plays(word)) {
    removed = Span { from, to: from + run.size }
    from = removed.to
    if marked.plays(run[0]) { continue }

    for (part, typed) in possible_retypings(removed, marked.words.size) {
      if not typed.slice(marked.words).all(word => marked.plays(word)) { continue }

      if likeness.difference(written, part, written, typed) is not none {
        for at in typed.from..typed.to { found[at] = :alike }
      } else if found[typed.from] is :unlike and is_faint(written, part, typed) {
        found[typed.from] = :faint
      }
    }
  }

  found
}

fn is_faint(written: Spellings, part: Span, typed: Span) -> Bool {
  is_one_for_one = part.count() == 1 and typed.count() == 1
  is_one_for_one and likeness.is_faintly_alike(written, part, written, typed)
}

// Pairs parts of removed text with the words that could stand for them. It may be retyped word for
// word on either side, or just the word or compound at either end may be.
fn possible_retypings(removed: Span, word_count: Size) -> List<(Span, Span)> {
  Span { from, to } = removed
  size = removed.count()
  var ranges = List<(Int, Int, Int, Int)>()
  for at in from..to {
    for typed in [at - size, at + size] { ranges.push((at, at + 1, typed, typed + 1)) }
  }

  for count in 1..=Int(max_compound) {
    for (part_size, typed_size) in [(1, count), (min(count, size), 1)] {
      ranges.push((from, from + part_size, from - typed_size, from))
      ranges.push((to - part_size, to, to, to + typed_size))
    }
  }

  ranges.filter_map(((part_from, part_to, typed_from, typed_to)) => {
    if typed_from < 0 or typed_to > word_count { return none }
    (Span { from: part_from, to: part_to }, Span { from: typed_from, to: typed_to })
  })
}
