// Narrows the alignment's search to the written words near each timed one, so that its work grows
// only in step with the interview. It steers by landmarks, which are rare words that both share.
import diff
import ./pins { Pin }
import ./transcript { Transcript }
import ./span { Span }

// How far the corridor strays from a straight line between two distant landmarks, in words of
// either side.
const max_drift = 100

// The search finds a retyping of up to this many words by itself. A longer one needs landmarks.
const short_retyping = max_drift / 2

// A timed word and a written word that are the same.
data Landmark { row: Size, column: Size }

// Returns the columns to search in each row, from the row before the first timed word to the one
// after the last. They pass each landmark by `reach` words, and overlap those of the row before.
pub fn columns(timed: [[Char]], written: [[Char]], marked: Transcript, reach: Size) -> List<Span> {
  var lowest = List<Int>(), highest = List<Int>(), previous = 0
  for corner in corners(timed, written, marked) {
    (height, width) = (corner.row + 1 - lowest.size, corner.column - previous)
    drift = max_drift * max(width, height) / height
    for done in 1..=height {
      straight = previous + width * done / height
      lowest.push(max(previous, straight - drift))
      highest.push(min(corner.column, straight + drift))
    }

    previous = corner.column
  }

  List.filled_by(timed.size + 1, row => Span {
    from: if row > reach { max(lowest[row - reach - 1] - reach, 0) } else { 0 },
    to: min(highest[min(row + reach, timed.size)] + reach, written.size) + 1,
  })
}

// Bends a corridor so that the only way on from the start of each pin is to its end.
pub fn through(columns_by_row: [Span], pinned: [Pin]) -> List<Span> {
  List.filled_by(columns_by_row.size, row => {
    next = pinned.partition_point(pin => pin.timed.to <= row)
    (behind, ahead) = (pinned.get(next - 1), pinned.get(next))
    lowest = behind?.written.to else 0
    highest = ahead?.written.from else Int.max_value()

    // A pin of several timed words is one step over these rows. A route that could stop in one of
    // them might match those words some other way, so they have no cells.
    if ahead is some(pin) and pin.timed.from < row { return Span { from: 0, to: 0 } }

    Span { from, to } = columns_by_row[row]
    first = if behind?.timed.to == row { lowest } else { Int(from).clamp(lowest, highest) }
    last = if ahead?.timed.from == row { highest } else { (to - 1).clamp(lowest, highest) }
    Span { from: first, to: last + 1 }
  })
}

// Returns the landmarks in order, and then the grid's last corner. A strikeout that was retyped is
// more like the speech than its retyping is, so its words mustn't be the ones to steer by.
fn corners(timed: [[Char]], written: [[Char]], marked: Transcript) -> List<Landmark> {
  var kept = List<Size>()
  for column, word in marked.words {
    if marked.is_playing_speech(word) { kept.push(column) }
  }

  end = Landmark { row: timed.size, column: written.size }
  usual = only_rare(same_words(timed, written), timed, written)
    .filter(landmark => not is_beside_kept_text(landmark.column, kept))

  var retyped = List<Landmark>(), from = Landmark { row: 0, column: 0 }
  for to in usual + [end] {
    for landmark in retyped_between(from, to, timed, written, kept) {
      if retyped.last() is some(last) and last.row >= landmark.row { continue }
      retyped.push(landmark)
    }

    from = to
  }

  // A retyping may begin before its first landmark, and go on after its last.
  clear = usual.filter(landmark => {
    margin = if marked.plays(marked.words[landmark.column]) { 0 } else { short_retyping }
    is_clear_of(retyped, landmark, margin)
  })

  (retyped + clear).sorted_by(landmark => landmark.row) + [end]
}

fn same_words(timed: [[Char]], written: [[Char]]) -> List<Landmark> {
  diff.items(timed, written).filter_map(change => {
    :same(row, column) = change else return none
    Landmark { row, column }
  })
}

// Keeps the words that occur just once on each side. Common ones may be from different sentences.
fn only_rare(pairs: [Landmark], timed: [[Char]], written: [[Char]]) -> List<Landmark> {
  var uses_of = Map<List<Char>, Int>()
  for key in timed { uses_of.increment(key) }
  for key in written { uses_of.increment(key) }
  pairs.filter(pair => uses_of.get(timed[pair.row]) == 2)
}

// Whether a word isn't one of the `kept` columns, but is near enough for one to be its retyping.
fn is_beside_kept_text(column: Size, kept: [Size]) -> Bool {
  is_kept = kept.get(kept.partition_point(at => at < column)) == column
  not is_kept and not within(kept, column - short_retyping, column + short_retyping + 1).is_empty()
}

fn within(sorted: [Size], from: Int, to: Int) -> [Size] {
  sorted[sorted.partition_point(at => at < from)..sorted.partition_point(at => at < to)]
}

// If the kept text between two landmarks is long, and its sound isn't between them, looks for it in
// the speech on either side.
fn retyped_between(
  from: Landmark,
  to: Landmark,
  timed: [[Char]],
  written: [[Char]],
  kept: [Size],
) -> List<Landmark> {
  passage = within(kept, from.column, to.column)
  if passage.size < short_retyping { return [] }

  // A second take has sound of its own, though the first may be more like it.
  typed = passage.map(column => written[column])
  has_room = to.column - from.column < to.row - from.row + short_retyping
  if has_room and find_passage(timed[from.row..to.row], typed) is not none { return [] }

  first_row = max(from.row - 2 * passage.size, 0)
  speech = timed[first_row..min(to.row + 2 * passage.size, timed.size)]
  pairs = find_passage(speech, typed) else return []
  only_rare(pairs, speech, typed)
    .map(pair => Landmark { row: first_row + pair.row, column: passage[pair.column] })
}

// Returns the same words that follow other same words, unless they're under a fifth of the passage.
// Text of her own, such as narration, may share a name or a phrase with the speech too.
fn find_passage(speech: [[Char]], typed: [[Char]]) -> List<Landmark>? {
  pairs = same_words(speech, typed)
  var in_phrases = List<Landmark>()
  for at in 1..pairs.size {
    (earlier, pair) = (pairs[at - 1], pairs[at])
    if pair.row == earlier.row + 1 and pair.column == earlier.column + 1 { in_phrases.push(pair) }
  }

  if in_phrases.size >= typed.size / 5 { in_phrases } else { none }
}

// Whether a landmark is in order with those of the retyped passages, and over `margin` rows away.
fn is_clear_of(retyped: [Landmark], landmark: Landmark, margin: Size) -> Bool {
  next = retyped.partition_point(other => other.row < landmark.row)
  if retyped.get(next - 1) is some(earlier) and not is_before(earlier, landmark, margin) {
    return false
  }

  later = retyped.get(next) else return true
  is_before(landmark, later, margin)
}

fn is_before(earlier: Landmark, later: Landmark, margin: Size) -> Bool {
  earlier.row + margin < later.row and earlier.column < later.column
}
