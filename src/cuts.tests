import server/scenarios { CommandResult }
import ./main { expect_edit }

fn recording_of(spans: [(Ms, Ms)], duration: Ms? = none) -> Recording {
  Recording(spans.map(((start, end)) => TimedWord { text: "joo", start, end }), duration)
}

// The pauses between these words last 500, 61 and 0 ms.
fn four_words(duration: Ms? = none) -> Recording {
  recording_of([(1000, 1500), (2000, 2400), (2461, 3000), (3000, 3300)], duration)
}

fn times_of(pieces: [Piece]) -> List<(Ms, Ms)> { pieces.map(piece => (piece.start, piece.end)) }

test "neighbors are one piece, however long the pause between them" {
  expect times_of(place(four_words(), [0, 1, 2, 3], 100)) == [(900, 3300)]
}

test "the last word is only padded if the recording is known to go on" {
  expect times_of(place(four_words(), [3], 100)) == [(3000, 3300)]
  expect times_of(place(four_words(9000), [3], 100)) == [(3000, 3400)]
}

test "padding stops halfway to a struck word" {
  pieces = place(four_words(), [0, 2, 3], 100)
  expect times_of(pieces) == [(900, 1600), (2431, 3300)]
  expect running_length(pieces) == 1569
  expect times_of(place(four_words(), [1], Int.max_value())) == [(1750, 2430)]
}

test "a move cuts the pause that it parts, and is warned of once" {
  pieces = place(four_words(), [2, 3, 0, 1], 100)
  expect times_of(pieces) == [(2431, 3300), (900, 2430)]
  expect tight_pauses(four_words(), pieces, 62).keys() == [2]
  expect tight_pauses(four_words(), pieces, 61).is_empty()
}

test "an edit may keep nothing" {
  expect place(four_words(), [], 100).is_empty()
  expect running_length([]) == 0
}

test "words that overlap are kept or struck together" {
  crosstalk = recording_of([(0, 900), (100, 200), (400, 500), (1000, 1100)])
  expect times_of(place(crosstalk, [0, 1, 2], 20)) == [(0, 920)]
  expect times_of(place(crosstalk, [3], 20)) == [(980, 1100)]
  expect place(crosstalk, [0], 20) fails NoRoomToCut { pauses: [1] }
  expect place(crosstalk, [2, 3], 20) fails NoRoomToCut { pauses: [2] }
  expect place(crosstalk, [2, 3, 1, 0], 20) fails NoRoomToCut { pauses: [1, 2] }
}

test "every overlap at a cut is named in one run" with scenarios {
  words = """
    start,end,word
    0.000,0.300,se
    0.500,1.010,oli
    1.000,1.300,tota
    1.500,1.820,hyvä
    1.800,2.100,niinku
    2.300,2.600,vene

    """
  stderr = """
    radio-edit: copy: can't cut at 0:00:01.000, where "oli" overlaps "tota": keep, strike or move them together
    radio-edit: copy: can't cut at 0:00:01.800, where "hyvä" overlaps "niinku": keep, strike or move them together

    """
  text = "Se oli ~~tota~~ hyvä ~~niinku~~ vene.\n"
  expect_edit(words, text, CommandResult { exit_code: 1, stderr })
}

fn framed_times(source: Recording, order: [Size], padding: Ms, frame: Frame) -> List<(Ms, Ms)> {
  times_of(move_to_frames(source, place(source, order, padding), frame))
}

test "a cut moves to the nearest frame, and a half goes up" {
  expect framed_times(four_words(), [0], 100, 40) == [(920, 1600)]
  expect framed_times(four_words(), [0], 119, 40) == [(880, 1600)]
  expect framed_times(four_words(), [0], 120, 40) == [(880, 1640)]
  expect framed_times(four_words(), [0], 119, 1) == [(881, 1619)]
}

test "a cut goes to the frame before, if the nearest is past the recording's end" {
  expect framed_times(four_words(3399), [3], 100, 40) == [(3000, 3360)]
  expect framed_times(four_words(3400), [3], 100, 40) == [(3000, 3400)]
}

test "a cut goes to the farther frame, if the nearest would clip a word" {
  expect framed_times(recording_of([(1030, 1490)], 9000), [0], 0, 40) == [(1000, 1520)]
}

test "a frame may touch a struck word, but brings none of it back" {
  touching = recording_of([(0, 1000), (1030, 1490), (1520, 2000)])
  expect framed_times(touching, [1], 100, 40) == [(1000, 1520)]
  within = recording_of([(0, 1001), (1021, 1499), (1519, 2000)])
  expect framed_times(within, [1], 100, 40) == [(1011, 1509)]
}

test "a cut doesn't pass a word that's shorter than a frame" {
  expect framed_times(recording_of([(1025, 1030), (1030, 1200)]), [0, 1], 0, 40) == [(1000, 1200)]
}

test "a cut stays where it is, if its pause has no frame" {
  expect framed_times(four_words(3319), [2, 3], 100, 250) == [(2431, 3319)]
  expect framed_times(four_words(3319), [0, 3], 100, Int.max_value()) == [(0, 1600), (3000, 3319)]
}

data Spoken { pause: u8, length: u8, rank: u8? }

test "no millisecond plays twice" (speech: List<Spoken>, padding: u8, drawn: u8) {
  var spans = List<(Ms, Ms)>(), ranked = List<(u8, Size)>(), now: Ms = 0
  for at, word in speech {
    spans.push((now + word.pause, now + word.pause + word.length))
    now = spans[at].1
    if word.rank is some(rank) { ranked.push((rank, at)) }
  }

  source = recording_of(spans)
  padded = place(source, ranked.sorted().map(pair => pair.1), padding)
  for pieces in [padded, move_to_frames(source, padded, frame: Int(drawn) + 1)] {
    var is_heard = List.filled(now, false)
    for piece in pieces {
      for time in piece.start..piece.end { is_heard[time] = true }
    }

    expect running_length(pieces) == is_heard.count(heard => heard)
  }
}
