// The cheapest route isn't always the one that the marks mean. This finds the places where it's
// known not to be, and pins words together there, so that the next search has to match them.
import ./alignment { Match }
import ./costs { Costs }
import ./likeness { max_compound }
import ./span { Span }
import ./transcript { Transcript }

// Timed words and written words that are alike, and have to be one match.
pub data Pin { timed: Span, written: Span }

fn Pin.is_before(self, later: Pin) -> Bool {
  @timed.to <= later.timed.from and @written.to <= later.written.from
}

// Adds the pins that these matches call for, keeping `pinned` in order. Returns whether it grew.
pub fn add_missing(edit pinned: List<Pin>, costs: Costs, matches: [Match]) -> Bool {
  size_before = pinned.size
  for at, found in matches {
    if found.fit is not :respelled { continue }
    for direction in [-1, 1] {
      kept = rival(costs.marked, matches, at, direction)
      pin = sound_owed(costs, found.timed, found.written, kept) else continue
      add_if_clear(edit pinned, [pin])
    }
  }

  // A run has to leave kept words their sound, so it waits until they have it.
  if pinned.size > size_before { return true }

  for strikeout in costs.marked.strikeouts() {
    if unbroken_run(costs, matches, strikeout) is some(run) { add_if_clear(edit pinned, run) }
  }

  pinned.size > size_before
}

// A word is never pinned twice, so the searches come to an end.
fn add_if_clear(edit pinned: List<Pin>, run: [Pin]) {
  last = run.last() else return
  at = pinned.partition_point(pin => pin.is_before(run[0]))
  if pinned.get(at) is some(next) and not last.is_before(next) { return }

  later = pinned.split_off(at)
  pinned.extend(run)
  pinned.append(later)
}

// The nearest kept word before or after a match, unless other like words come first, or it already
// has sound that's spelled just like it.
fn rival(marked: Transcript, matches: [Match], at: Size, direction: Int) -> Size? {
  var next = at + direction
  while matches.get(next) is some(found) and found.fit is not :same {
    words = found.written.slice(marked.words)
    nearest = if direction < 0 {
      words.find_last_where(word => marked.is_playing_speech(word))
    } else {
      words.find_where(word => marked.is_playing_speech(word))
    }

    if nearest is some(offset) { return found.written.from + offset }
    if found.fit is :respelled { break }
    next += direction
  }

  none
}

// If removed words only resemble their sound, a kept rival that's spelled just like it wins it.
fn sound_owed(costs: Costs, timed: Span, written: Span, kept: Size?) -> Pin? {
  column = try kept
  marked = costs.marked
  if written.slice(marked.words).any(word => marked.plays(word)) { return none }
  if costs.of_match(timed, written) == 0 { return none }

  for row in timed.from..timed.to {
    pin = Pin { timed: Span.single(row), written: Span.single(column) }
    if costs.of_match(pin.timed, pin.written) == 0 { return pin }
  }

  none
}

// A strikeout that doesn't fit its sound may have reached into words that were deleted beside it.
// So this looks for a run that it does fit, in the sound that its neighbors don't need.
fn unbroken_run(costs: Costs, matches: [Match], strikeout: Span) -> List<Pin>? {
  from = matches.partition_point(found => found.written.from < strikeout.from)
  to = matches.partition_point(found => found.written.to <= strikeout.to)
  if from >= to { return none }

  first = from + try matches[from..to].find_where(found => found.fit is not :unmatched)
  last = from + try matches[from..to].find_last_where(found => found.fit is not :unmatched)
  if is_unbroken(costs.marked, matches[first..last + 1], strikeout) { return none }

  speech = try strikeout.slice(costs.marked.words).find_where(word => word.role is :speech)
  closest_run(costs, Room {
    timed: Span {
      from: matches[first].timed.from - spare_sound(costs, matches.get(first - 1)),
      to: matches[last].timed.to + spare_sound(costs, matches.get(last + 1)),
    },
    strikeout,
    first_speech: strikeout.from + speech,
    rival_before: rival(costs.marked, matches, first, direction: -1),
    rival_after: rival(costs.marked, matches, last, direction: 1),
  })
}

// Whether these matches give like sound to all the speech in a strikeout, and hold no other sound.
fn is_unbroken(marked: Transcript, run: [Match], strikeout: Span) -> Bool {
  matched =
    run.sum(found => if found.fit is :unmatched { 0 } else { speech_in(marked, found.written) })
  matched == speech_in(marked, strikeout)
    and run.all(found => found.fit is not :unmatched or found.timed.count() == 0)
}

fn speech_in(marked: Transcript, written: Span) -> Size {
  written.slice(marked.words).count(word => word.role is :speech)
}

// How many of a match's timed words a strikeout beside it may have. A rewording needs at least one,
// and a word that may be a retyping could need any of them.
fn spare_sound(costs: Costs, beside: Match?) -> Size {
  found = beside else return 0
  if found.fit is not :unmatched or found.timed.count() == 0 { return 0 }
  if found.written.slice(costs.resemblances).any(typed => typed is not :unlike) { return 0 }

  words = found.written.slice(costs.marked.words)
  is_reworded = words.any(word => costs.marked.is_playing_speech(word))
  found.timed.count() - if is_reworded { 1 } else { 0 }
}

// The timed words that a strikeout's run may be among, and the kept words beside it.
data Room {
  timed: Span,
  strikeout: Span,
  first_speech: Size,
  rival_before: Size?,
  rival_after: Size?,
}

// The cheapest way to match the rest of a strikeout from some timed word on. `first` is none where
// no speech is left.
data Rest { cost: Int, first: Pin? }

// The ways on from one written word, by the timed word that each begins at.
type Rests = Map<Size, Rest>

// Matches all the speech in a strikeout with like words in its room, and skips no timed word
// between. Of several such runs, returns the cheapest, and then the earliest.
fn closest_run(costs: Costs, room: Room) -> List<Pin>? {
  rests = all_rests(costs, room)
  start = try rests[0].entry_list().min_by(entry => (entry.value.cost, entry.key))

  var run = List<Pin>(), next = start.value.first
  while next is some(pin) {
    run.push(pin)
    next = rests[pin.written.to - room.strikeout.from][pin.timed.to].first
  }

  run
}

// Returns the ways on from each word of the strikeout, and then from its end, where a run may stop
// at any timed word. Each builds on the later ones.
fn all_rests(costs: Costs, room: Room) -> List<Rests> {
  size = room.strikeout.count()
  var rests = List.filled(size + 1, Map<Size, Rest>())
  for row in room.timed.from..=room.timed.to { rests[size][row] = Rest { cost: 0, first: none } }
  for at in reverse 0..size {
    rests[at] = rests_from(costs, room, room.strikeout.from + at, later: rests[at + 1..])
  }

  rests
}

// `later` has the ways on from each word after the one in this column.
fn rests_from(costs: Costs, room: Room, column: Size, later: [Rests]) -> Rests {
  var best = Map<Size, Rest>()
  if costs.marked.words[column].role is not :speech { best = later[0] }

  for count in 1..=min(Int(max_compound), later.size) {
    written = Span { from: column, to: column + count }
    for row, rest in later[count - 1] { lead_into(edit best, costs, room, written, row, rest) }
  }

  best
}

// Tries each match of these written words that ends at `row`, where `rest` begins.
fn lead_into(edit best: Rests, costs: Costs, room: Room, written: Span, row: Size, rest: Rest) {
  longest = if written.count() == 1 { Int(max_compound) } else { 1 }
  for count in 1..=min(longest, row - room.timed.from) {
    pin = Pin { timed: Span { from: row - count, to: row }, written }
    cost = rest.cost + (costs.of_match(pin.timed, written) else continue)
    if best.get(pin.timed.from) is some(other) and other.cost <= cost { continue }
    if takes_rivals_sound(costs, room, pin, is_last: rest.first is none) { continue }
    best[pin.timed.from] = Rest { cost, first: pin }
  }
}

// Neither end of a run may take sound that's owed to the kept word beside it.
fn takes_rivals_sound(costs: Costs, room: Room, pin: Pin, is_last: Bool) -> Bool {
  is_first = pin.written.from == room.first_speech
  (is_first and sound_owed(costs, pin.timed, pin.written, room.rival_before) is not none)
    or (is_last and sound_owed(costs, pin.timed, pin.written, room.rival_after) is not none)
}
