// Narrows the alignment's search to the written words near each timed one, so that its work grows
// only in step with the interview. It steers by landmarks, which are rare words that both share.
import diff
import ./likeness { Span }
import ./transcript { Transcript }

// How far the corridor strays from a straight line between two distant landmarks, in words.
const max_drift = 100

// Returns the columns to search in each row, from the row before the first timed word to the one
// after the last. They pass each landmark by `reach` words, and overlap those of the row before.
pub fn columns(timed: [[Char]], written: [[Char]], marked: Transcript, reach: Size) -> List<Span> {
  corners = landmarks(timed, written, marked) + [(timed.size, written.size)]
  var lowest = List<Int>(), highest = List<Int>(), previous = 0
  for (row, column) in corners {
    count = row + 1 - lowest.size
    for done in 1..=count {
      straight = previous + (column - previous) * done / count
      lowest.push(max(previous, straight - max_drift))
      highest.push(min(column, straight + max_drift))
    }

    previous = column
  }

  List.filled_by(timed.size + 1, row => Span {
    from: if row > reach { max(lowest[row - reach - 1] - reach, 0) } else { 0 },
    to: min(highest[min(row + reach, timed.size)] + reach, written.size) + 1,
  })
}

// Finds the words that occur just once on each side, and in the same order. A diff also pairs up
// common words, but those may be from different sentences.
fn landmarks(timed: [[Char]], written: [[Char]], marked: Transcript) -> List<(Size, Size)> {
  var uses_of = Map<List<Char>, Int>(), stretch_sizes = List.filled(marked.stretches.size, 0)
  for key in timed { uses_of.increment(key) }
  for key in written { uses_of.increment(key) }
  for word in marked.words { stretch_sizes[word.stretch] += 1 }

  diff.items(timed, written).filter_map(change => {
    :same(row, column) = change else return none
    word = marked.words[column]

    // A short strikeout may have been retyped, and the search has to reach the new words too.
    may_be_retyped = not marked.plays(word) and stretch_sizes[word.stretch] <= max_drift
    if uses_of.get(timed[row]) == 2 and not may_be_retyped { (row, column) } else { none }
  })
}
