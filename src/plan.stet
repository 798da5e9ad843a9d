// The whole edit: from a recording and a marked transcript to the pieces that play.
import ./alignment { Match }
import ./cuts { Piece }
import ./reading { Reading }
import ./recording { Recording }
import ./rules
import ./selection
import ./times { Frame, Ms }
import ./transcript { Transcript }

pub type Plan {
  pub readonly source: Recording,
  pub readonly reading: Reading,
  pub readonly padding: Ms,
  pub readonly frame: Frame,
  pub readonly padded: List<Piece>,  // The pieces before their cuts are moved to frames.
  pub readonly pieces: List<Piece>,
  pub readonly running_length: Ms,
}
  claim alignment.cover(@reading.matches, @source.words.size, @reading.marked.words.size)
  // No cut falls inside a timed word.
  claim every piece in @pieces { cuts.cuts_no_word(piece, @source.words) }
  claim every piece in @pieces { cuts.is_cut_in_pauses(piece, @source) }
  // Padding never brings back any part of a word that a piece leaves out.
  claim every piece in @pieces { cuts.holds_just_its_words(piece, @source.words) }
  // No piece has any of a struck word's sound.
  claim every found in @reading.matches {
    if rules.is_struck(@reading.marked, found) {
      every at, word in @source.words {
        if found.timed.from <= at < found.timed.to {
          every piece in @pieces { word.end <= piece.start or piece.end <= word.start }
        }
      }
    }
  }
  // Every kept word is heard whole, once, and in the order that the marks ask for.
  claim every found in @reading.matches {
    if rules.is_kept(@reading.marked, found) {
      every at, word in @source.words {
        if found.timed.from <= at < found.timed.to {
          any piece in @pieces { piece.start <= word.start and word.end <= piece.end }
        }
      }
    }
  }
  claim rules.plays_kept_words_once(cuts.words_played(@pieces), @reading.marked, @reading.matches)
  claim rules.is_in_asked_order(cuts.words_played(@pieces), @reading.marked, @reading.matches)
  // A piece gets the padding that was asked for where there's room, and never more.
  claim every piece in @padded { cuts.keeps_to_padding(piece, @source, @padding) }
  claim every piece in @padded { cuts.has_its_padding(piece, @source, @padding) }
  // Then each cut moves to the nearest frame in its pause.
  claim cuts.are_moved(@pieces, @padded, @source, @frame)
  claim if @frame == 1 { @pieces == @padded }
  // Neighbors that need no cut are one piece.
  claim every k in 1..@pieces.size { @pieces[k - 1].to != @pieces[k].from }
  claim @running_length == @pieces.sum(piece => piece.end - piece.start)

pub fn Plan.new(
  take source: Recording,
  take written: Transcript,
  padding: Ms,
  frame: Frame = 1,
) -> Plan {
  // Unless a mark removes something, every timed word is heard, whatever the written words are.
  claim if succeeds and result.reading.written.removes_nothing() {
    every word in result.source.words {
      any piece in result.pieces { piece.start <= word.start and word.end <= piece.end }
    }
  }

  claim if succeeds {
    identical(result.source, old source)
      and identical(result.reading.written, old written)
      and result.padding == padding
      and result.frame == frame
  }

  // An edit is only refused if words overlap.
  claim if fails {
    any pause in (old source).pauses { pause.to < pause.from }
  }

  reading = Reading(source.words, written)
  order = selection.running_order(reading.marked, reading.matches)
  padded = cuts.place(source, order, padding)
  pieces = cuts.move_to_frames(source, padded, frame)
  prove every found in reading.matches {
    if rules.is_kept(reading.marked, found) {
      every word in found.timed.from..found.timed.to { order.has(word) }
    }
  }

  prove every word in order {
    any piece in pieces {
      piece.start <= source.words[word].start and source.words[word].end <= piece.end
    }
  }

  running_length = cuts.running_length(pieces)
  Plan { source, reading, padding, frame, padded, pieces, running_length }
}

// A match's words, as the word list spells them.
pub fn Plan.said(self, found: Match) -> Text {
  found.timed.slice(@source.words).map(word => word.text).join(" ")
}
