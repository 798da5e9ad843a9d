// An alignment is a list of matches, which pair the timed words with the written ones.
import ./span { Span }

// Unmatched words are all that's left between two other matches, and either side may be empty.
pub type Fit = same | respelled | unmatched

// Timed words, and the written words that stand in their place.
pub data Match { timed: Span, written: Span, fit: Fit }

// Each word of either side is in exactly one match, and the matches are in order. Unmatched words
// in a row are all in the same one.
pub spec fn cover(matches: [Match], timed_count: Int, written_count: Int) -> Bool {
  first = matches.first() else return timed_count == 0 and written_count == 0
  last = matches[matches.size - 1]
  first.timed.from == 0
    and first.written.from == 0
    and last.timed.to == timed_count
    and last.written.to == written_count
    and every k in 1..matches.size { follows(matches[k], matches[k - 1]) }
}

pub spec fn follows(later: Match, earlier: Match) -> Bool {
  later.timed.from == earlier.timed.to
    and later.written.from == earlier.written.to
    and not (later.fit is :unmatched and earlier.fit is :unmatched)
}

// The match that has this written word.
pub fn match_of(matches: [Match], written: Size) -> Match {
  matches[matches.partition_point(earlier => earlier.written.to <= written)]
}
