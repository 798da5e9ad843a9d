// Finds the corrections that were made by striking a word and typing it again beside the strikeout.
import ./likeness { Spellings, max_compound }
import ./span { Span }
import ./transcript { Transcript }

pub type Resemblance = unlike | faint | alike

// Says of each written word that plays how much it resembles struck words that it could replace.
pub fn find(written: Spellings, marked: Transcript) -> List<Resemblance> {
  var found = List.filled(marked.words.size, Resemblance.unlike), from: Size = 0
  for run in marked.words.chunks_by(word => marked.plays(word)) {
    strikeout = Span { from, to: from + run.size }
    from = strikeout.to
    if marked.plays(run[0]) { continue }

    for (struck, typed) in possible_corrections(strikeout, marked.words.size) {
      if not typed.slice(marked.words).all(word => marked.plays(word)) { continue }

      if likeness.difference(written, struck, written, typed) is not none {
        for at in typed.from..typed.to { found[at] = :alike }
      } else if found[typed.from] is :unlike and is_faint(written, struck, typed) {
        found[typed.from] = :faint
      }
    }
  }

  found
}

fn is_faint(written: Spellings, struck: Span, typed: Span) -> Bool {
  is_one_for_one = struck.count() == 1 and typed.count() == 1
  is_one_for_one and likeness.is_faintly_alike(written, struck, written, typed)
}

// Pairs parts of a strikeout with the words that could stand for them. It may be retyped word for
// word on either side, or just the word or compound at either end may be.
fn possible_corrections(strikeout: Span, word_count: Size) -> List<(Span, Span)> {
  Span { from, to } = strikeout
  size = strikeout.count()
  var ranges = List<(Int, Int, Int, Int)>()
  for at in from..to {
    for typed in [at - size, at + size] { ranges.push((at, at + 1, typed, typed + 1)) }
  }

  for count in 1..=Int(max_compound) {
    for (struck, typed) in [(1, count), (min(count, size), 1)] {
      ranges.push((from, from + struck, from - typed, from))
      ranges.push((to - struck, to, to, to + typed))
    }
  }

  ranges.filter_map(((struck_from, struck_to, typed_from, typed_to)) => {
    if typed_from < 0 or typed_to > word_count { return none }
    (Span { from: struck_from, to: struck_to }, Span { from: typed_from, to: typed_to })
  })
}
