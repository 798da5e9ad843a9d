// The cheapest route isn't always the one that the marks mean. This finds the places where it's
// known not to be, and pins words together there, so that the next search has to match them.
import ./alignment { Match }
import ./costs { Costs }
import ./likeness { max_compound }
import ./span { Span }
import ./transcript { Transcript }
import ./written_word { WrittenWord }

// Timed words and written words that are alike, and have to be one match.
pub data Pin { timed: Span, written: Span }

fn Pin.is_before(self, later: Pin) -> Bool {
  @timed.to <= later.timed.from and @written.to <= later.written.from
}

// Adds the pins that these matches call for, keeping `pinned` in order. Returns whether it grew.
pub fn add_missing(edit pinned: List<Pin>, costs: Costs, matches: [Match]) -> Bool {
  size_before = pinned.size
  for at, found in matches {
    if found.fit is not :respelled { continue }
    for direction in [-1, 1] {
      kept = rival(costs.marked, matches, at, direction)
      pin = sound_owed(costs, found.timed, found.written, kept) else continue
      add_if_clear(edit pinned, [pin])
    }
  }

  // A run has to leave kept words their sound, so it waits until they have it.
  if pinned.size > size_before { return true }

  for strikeout in costs.marked.strikeouts() {
    if unbroken_run(costs, matches, strikeout) is some(run) { add_if_clear(edit pinned, run) }
  }

  pinned.size > size_before
}

// A word is never pinned twice, so the searches come to an end.
fn add_if_clear(edit pinned: List<Pin>, run: [Pin]) {
  last = run.last() else return
  at = pinned.partition_point(pin => pin.is_before(run[0]))
  if pinned.get(at) is some(next) and not last.is_before(next) { return }

  later = pinned.split_off(at)
  pinned.extend(run)
  pinned.append(later)
}

// The nearest kept word before or after a match, unless other like words come first, or it already
// has sound that's spelled just like it.
fn rival(marked: Transcript, matches: [Match], at: Size, direction: Int) -> Size? {
  var next = at + direction
  while matches.get(next) is some(found) and found.fit is not :same {
    words = found.written.slice(marked.words)
    nearest = if direction < 0 {
      words.find_last_where(word => is_kept(marked, word))
    } else {
      words.find_where(word => is_kept(marked, word))
    }

    if nearest is some(offset) { return found.written.from + offset }
    if found.fit is :respelled { break }
    next += direction
  }

  none
}

fn is_kept(marked: Transcript, word: WrittenWord) -> Bool {
  word.role is :speech and marked.plays(word)
}

// If removed words only resemble their sound, a kept rival that's spelled just like it wins it.
fn sound_owed(costs: Costs, timed: Span, written: Span, kept: Size?) -> Pin? {
  column = try kept
  marked = costs.marked
  if written.slice(marked.words).any(word => marked.plays(word)) { return none }
  if costs.of_match(timed, written) == 0 { return none }

  for row in timed.from..timed.to {
    pin = Pin { timed: Span.single(row), written: Span.single(column) }
    if costs.of_match(pin.timed, pin.written) == 0 { return pin }
  }

  none
}

// A strikeout that doesn't fit its sound may have reached into words that were deleted beside it.
// So this looks for a run that it does fit, in the sound that its neighbors don't need.
fn unbroken_run(costs: Costs, matches: [Match], strikeout: Span) -> List<Pin>? {
  from = matches.partition_point(found => found.written.from < strikeout.from)
  to = matches.partition_point(found => found.written.to <= strikeout.to)
  if from >= to { return none }

  first = from + try matches[from..to].find_where(found => found.fit is not :unmatched)
  last = from + try matches[from..to].find_last_where(found => found.fit is not :unmatched)
  if is_unbroken(costs.marked, matches[first..last + 1], strikeout) { return none }

  room = Span {
    from: matches[first].timed.from - spare_sound(costs, matches.get(first - 1)),
    to: matches[last].timed.to + spare_sound(costs, matches.get(last + 1)),
  }

  before = rival(costs.marked, matches, first, direction: -1)
  after = rival(costs.marked, matches, last, direction: 1)
  closest_run(costs, room, strikeout, before, after)
}

// Whether these matches give like sound to all the speech in a strikeout, and hold no other sound.
fn is_unbroken(marked: Transcript, run: [Match], strikeout: Span) -> Bool {
  matched =
    run.sum(found => if found.fit is :unmatched { 0 } else { speech_in(marked, found.written) })
  matched == speech_in(marked, strikeout)
    and run.all(found => found.fit is not :unmatched or found.timed.count() == 0)
}

fn speech_in(marked: Transcript, written: Span) -> Size {
  written.slice(marked.words).count(word => word.role is :speech)
}

// How many of a match's timed words a strikeout beside it may have. A rewording needs at least one,
// and a word that may be a retyping could need any of them.
fn spare_sound(costs: Costs, beside: Match?) -> Size {
  found = beside else return 0
  if found.fit is not :unmatched or found.timed.count() == 0 { return 0 }
  if found.written.slice(costs.resemblances).any(typed => typed is not :unlike) { return 0 }

  words = found.written.slice(costs.marked.words)
  is_reworded = words.any(word => is_kept(costs.marked, word))
  found.timed.count() - if is_reworded { 1 } else { 0 }
}

// The cheapest way to match the rest of a strikeout from some timed word on. `first` is none where
// no speech is left.
data Rest { cost: Int, first: Pin? }

// Matches all the speech in a strikeout with like words in `room`, and skips no timed word between.
// `before` and `after` are the rivals of its first and last words.
fn closest_run(
  costs: Costs,
  room: Span,
  strikeout: Span,
  before: Size?,
  after: Size?,
) -> List<Pin>? {
  words = strikeout.slice(costs.marked.words)
  first_speech = try words.find_where(word => word.role is :speech)

  // These go by the written word, from the strikeout's first, and then by the timed word.
  var rests = List.filled(strikeout.count() + 1, Map<Size, Rest>())
  for row in room.from..=room.to {
    rests[strikeout.count()][row] = Rest { cost: 0, first: none }
  }

  for at in reverse 0..strikeout.count() {
    column = strikeout.from + at
    var best = Map<Size, Rest>()
    if words[at].role is not :speech { best = rests[at + 1] }
    for written_count in 1..=min(Int(max_compound), strikeout.count() - at) {
      written = Span { from: column, to: column + written_count }
      longest = if written_count == 1 { Int(max_compound) } else { 1 }
      for row, rest in rests[at + written_count] {
        for timed_count in 1..=min(longest, row - room.from) {
          timed = Span { from: row - timed_count, to: row }
          cost = rest.cost + (costs.of_match(timed, written) else continue)
          if best.get(timed.from) is some(other) and other.cost <= cost { continue }
          if at == first_speech and sound_owed(costs, timed, written, before) is not none {
            continue
          }

          if rest.first is none and sound_owed(costs, timed, written, after) is not none {
            continue
          }

          best[timed.from] = Rest { cost, first: Pin { timed, written } }
        }
      }
    }

    rests[at] = best
  }

  var run = List<Pin>()
  var next = (try rests[0].entry_list().min_by(entry => (entry.value.cost, entry.key))).value.first
  while next is some(pin) {
    run.push(pin)
    next = rests[pin.written.to - strikeout.from][pin.timed.to].first
  }

  run
}
