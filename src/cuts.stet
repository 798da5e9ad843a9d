// Turns a running order of timed words into the pieces of the recording that play them.
import ./recording { Pause, Recording, TimedWord }
import ./times { Frame, Ms }

// An unbroken part of the recording, which plays the timed words in `from..to`. It's cut in pause
// `from` and in pause `to`.
pub data Piece { from: Size, to: Size, start: Ms, end: Ms } where from < to and start <= end

pub fn Piece.length(self) -> Ms { @end - @start }

// The edit needs a cut in each of these pauses, but the words on its two sides overlap.
pub data NoRoomToCut { pauses: List<Size> }

// The timed words that the pieces play, in the order that they're heard.
pub spec fn words_played(pieces: [Piece]) -> [Int] {
  claim every word in result {
    any piece in pieces { piece.from <= word < piece.to }
  }

  claim every piece in pieces {
    every word in piece.from..piece.to { result.has(word) }
  }

  last = pieces.last() else return []
  own = range_list(last.from, last.to)
  prove every word in last.from..last.to { own[word - last.from] == word and own.has(word) }
  words_played(pieces[..pieces.size - 1]) + own
}

pub spec fn cuts_no_word(piece: Piece, words: [TimedWord]) -> Bool {
  every word in words {
    not (word.start < piece.start < word.end) and not (word.start < piece.end < word.end)
  }
}

// The piece has all the sound of its own words, and none of any other word's.
pub spec fn holds_just_its_words(piece: Piece, words: [TimedWord]) -> Bool {
  piece.to <= words.size and every i, word in words {
    if piece.from <= i < piece.to {
      piece.start <= word.start and word.end <= piece.end
    } else {
      word.end <= piece.start or piece.end <= word.start
    }
  }
}

// Each end of the piece is in the silence of its pause. Both of the rules above follow from that.
pub spec fn is_cut_in_pauses(piece: Piece, source: Recording) -> Bool {
  before = source.pauses.get(piece.from) else return false
  after = source.pauses.get(piece.to) else return false
  before.from <= piece.start <= before.to <= after.from <= piece.end <= after.to
}

// The piece goes no further than `padding` beyond its own words, and stays inside the recording.
pub spec fn keeps_to_padding(piece: Piece, source: Recording, padding: Int) -> Bool {
  piece.to <= source.words.size
    and source.words[piece.from].start - piece.start <= padding
    and (any i in piece.from..piece.to { piece.end - source.words[i].end <= padding })
    and piece.end <= source.pauses[source.words.size].to
}

// Each end of the piece has all of its padding, if its pause has that much for both sides.
pub spec fn has_its_padding(piece: Piece, source: Recording, padding: Int) -> Bool {
  before = source.pauses.get(piece.from) else return false
  after = source.pauses.get(piece.to) else return false
  (before.to - before.from < 2 * padding or piece.start == before.to - padding)
    and (after.to - after.from < 2 * padding or piece.end == after.from + padding)
}

// `order` lists the timed words to play, by their positions in the recording.
pub fn place(source: Recording, order: [Size], padding: Ms) -> List<Piece> {
  require every word in order { word < source.words.size }
  claim if succeeds { words_played(result) == order }
  claim if succeeds {
    every piece in result {
      keeps_to_padding(piece, source, padding) and has_its_padding(piece, source, padding)
    }
  }

  claim if succeeds {
    every piece in result { is_cut_in_pauses(piece, source) }
  }

  // Words that follow each other in both the recording and the edit have no cut between them.
  claim if succeeds {
    every k in 1..result.size { result[k - 1].to != result[k].from }
  }

  claim fails == any at, pause in source.pauses { pause.to < pause.from and is_parted(order, at) }

  blocked = blocked_pauses(source, order)
  if not blocked.is_empty() { fail NoRoomToCut { pauses: blocked } }

  var pieces = List<Piece>(), done = 0
  while done < order.size {
    invariant if pieces.last() is some(last) and done < order.size { last.to != order[done] }

    count = count_consecutive(order, done)
    pieces.push(cut_around(source, order[done], order[done] + count, padding))
    done += count
  }

  pieces
}

// Whether the word after this pause plays without the one before it just before, or the reverse.
spec fn is_parted(order: [Int], pause: Int) -> Bool {
  any at, word in order {
    (word == pause and (at == 0 or order[at - 1] != word - 1))
      or (word + 1 == pause and (at + 1 == order.size or order[at + 1] != word + 1))
  }
}

// Lists the pauses that need a cut and have no room for one, in the order of the recording.
fn blocked_pauses(source: Recording, order: [Size]) -> List<Size> {
  claim every at, pause in source.pauses {
    result.has(at) == (pause.to < pause.from and is_parted(order, at))
  }

  claim every at in result { at < source.pauses.size }
  claim every k in 1..result.size { result[k - 1] < result[k] }

  var parted = Set<Int>()
  for at, word in order {
    invariant every pause in parted { is_parted(order, pause) }
    invariant every i in 0..at {
      (parted.has(order[i]) or (i > 0 and order[i - 1] == order[i] - 1))
        and (parted.has(order[i] + 1) or (i + 1 < order.size and order[i + 1] == order[i] + 1))
    }

    if order.get(at - 1) != word - 1 { parted.add(word) }
    if order.get(at + 1) != word + 1 { parted.add(word + 1) }
  }

  var blocked = List<Size>()
  for at, pause in source.pauses {
    invariant every k in blocked { k < at and parted.has(k) and source.pauses[k].length() < 0 }
    invariant every k in 0..at {
      if parted.has(k) and source.pauses[k].length() < 0 { blocked.has(k) }
    }

    if pause.length() < 0 and parted.has(at) { blocked.push(at) }
  }

  blocked
}

// Counts the words from position `at` of the order that also follow each other in the recording.
fn count_consecutive(order: [Size], at: Size) -> Int {
  require at < order.size
  claim 1 <= result <= order.size - at
  claim every i in at..at + result { order[i] == order[at] + i - at }
  claim at + result == order.size or order[at + result] != order[at] + result

  var count = 1
  while at + count < order.size and order[at + count] == order[at] + count { count += 1 }
  count
}

fn cut_around(source: Recording, from: Size, to: Size, padding: Ms) -> Piece {
  require from < to <= source.words.size
  proved require source.pauses[from].length() >= 0 and source.pauses[to].length() >= 0
  claim result.from == from and result.to == to
  claim keeps_to_padding(result, source, padding)
  claim has_its_padding(result, source, padding)
  claim is_cut_in_pauses(result, source)

  before = source.pauses[from]
  after = source.pauses[to]
  Piece {
    from,
    to,
    start: before.to - share(source, from, padding),
    end: after.from + share(source, to, padding),
  }
}

// A piece takes at most half of a pause between words. That keeps the cut away from the other word,
// and when a move parts two kept words, it stops the silence between them from playing twice.
fn share(source: Recording, pause: Size, padding: Ms) -> Int {
  length = source.pauses[pause].length()
  min(padding, if source.is_between_words(pause) { length / 2 } else { length })
}

// Of the multiples of `frame` in the pause, `cut` is the nearest to `time`, with a half going up.
// If there are none, it's `time` itself.
spec fn is_nearest_frame(cut: Int, time: Int, pause: Pause, frame: Frame) -> Bool {
  pause.from <= cut <= pause.to
    and (cut % frame == 0 or cut == time)
    and every other in pause.from..pause.to + 1 {
      if other % frame == 0 {
        (distance, rival) = ((cut - time).abs(), (other - time).abs())
        cut % frame == 0 and (distance < rival or (distance == rival and other <= cut))
      }
    }
}

// Whether the piece at this position begins just where the one before it ends.
pub spec fn follows_on(pieces: [Piece], at: Int) -> Bool {
  0 < at < pieces.size and pieces[at - 1].end == pieces[at].start
}

// Each piece has the same words, and each of its ends that's a cut has gone to the nearest frame.
pub spec fn are_moved(moved: [Piece], pieces: [Piece], source: Recording, frame: Frame) -> Bool {
  moved.size == pieces.size
    and every at, piece in moved { is_moved(piece, pieces, at, source, frame) }
}

spec fn is_moved(piece: Piece, pieces: [Piece], at: Int, source: Recording, frame: Frame) -> Bool {
  was = pieces.get(at) else return false
  before = source.pauses.get(was.from) else return false
  after = source.pauses.get(was.to) else return false
  piece.from == was.from
    and piece.to == was.to
    and (if follows_on(pieces, at) {
      piece.start == was.start
    } else {
      is_nearest_frame(piece.start, was.start, before, frame)
    })
    and (if follows_on(pieces, at + 1) {
      piece.end == was.end
    } else {
      is_nearest_frame(piece.end, was.end, after, frame)
    })
}

// Moves each cut to a boundary between frames, if its pause has one.
pub fn move_to_frames(source: Recording, pieces: [Piece], frame: Frame) -> List<Piece> {
  proved require every piece in pieces { is_cut_in_pauses(piece, source) }
  claim are_moved(result, pieces, source, frame)
  claim if frame == 1 { result == pieces }
  claim words_played(result) == words_played(pieces)
  claim every piece in result { is_cut_in_pauses(piece, source) }

  var moved = List<Piece>()
  for at, piece in pieces {
    invariant words_played(moved) == words_played(pieces[..at])

    var start = piece.start, end = piece.end
    if is_cut_before(pieces, at) {
      start = nearest_frame(start, source.pauses[piece.from], frame)
    }

    if is_cut_before(pieces, at + 1) { end = nearest_frame(end, source.pauses[piece.to], frame) }
    moved.push(Piece { ..piece, start, end })
  }

  moved
}

// There's no cut where a piece begins just as the one before it ends, and they're listed as one.
fn is_cut_before(pieces: [Piece], at: Size) -> Bool {
  at == 0 or at == pieces.size or pieces[at - 1].end != pieces[at].start
}

// A boundary outside the pause won't do, however near it is, since a cut there would clip a kept
// word, bring back some of a struck one or pass the recording's end.
fn nearest_frame(time: Ms, pause: Pause, frame: Frame) -> Ms {
  proved require pause.from <= time <= pause.to
  claim is_nearest_frame(result, time, pause, frame)
  claim if frame == 1 { result == time }

  back = time % frame
  ahead = frame - back
  fits_back = back <= time - pause.from
  fits_ahead = ahead <= pause.to - time
  if fits_ahead and (ahead <= back or not fits_back) { return time + ahead }
  if fits_back { time - back } else { time }
}

// Whether the edit is cut at this time of the recording.
pub spec fn is_cut_at(pieces: [Piece], time: Int) -> Bool {
  any at, piece in pieces {
    (piece.start == time and not follows_on(pieces, at))
      or (piece.end == time and not follows_on(pieces, at + 1))
  }
}

// Returns the time of each cut that isn't on a frame, with its pause.
pub fn off_frame(pieces: [Piece], frame: Frame) -> Map<Ms, Size> {
  claim every time: Ms {
    result.has(time) == (time % frame != 0 and is_cut_at(pieces, time))
  }

  var found = Map<Ms, Size>()
  for at, piece in pieces {
    invariant every time, _ in found { time % frame != 0 and is_cut_at(pieces, time) }
    invariant every k, done in pieces[..at] {
      (follows_on(pieces, k) or done.start % frame == 0 or found.has(done.start))
        and (follows_on(pieces, k + 1) or done.end % frame == 0 or found.has(done.end))
    }

    if is_cut_before(pieces, at) and piece.start % frame != 0 { found[piece.start] = piece.from }
    if is_cut_before(pieces, at + 1) and piece.end % frame != 0 { found[piece.end] = piece.to }
  }

  found
}

pub fn running_length(pieces: [Piece]) -> Ms {
  claim result == pieces.sum(piece => piece.end - piece.start)

  pieces.sum(piece => piece.length())
}

// Returns the pauses between two words that hold a cut and are shorter than `min_pause`.
pub fn tight_pauses(source: Recording, pieces: [Piece], min_pause: Ms) -> Set<Size> {
  require every piece in pieces { piece.to <= source.words.size }
  claim every k: Size {
    result.has(k)
      == (0 < k < source.words.size
        and source.pauses[k].to - source.pauses[k].from < min_pause
        and any piece in pieces { piece.from == k or piece.to == k })
  }

  var tight = Set<Size>()
  for piece in pieces {
    if is_tight(source, piece.from, min_pause) { tight.add(piece.from) }
    if is_tight(source, piece.to, min_pause) { tight.add(piece.to) }
  }

  tight
}

fn is_tight(source: Recording, pause: Size, min_pause: Ms) -> Bool {
  source.is_between_words(pause) and source.pauses[pause].length() < min_pause
}
