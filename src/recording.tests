fn timed(start: Ms, end: Ms) -> TimedWord { TimedWord { text: "joo", start, end } }

fn pause_times(recording: Recording) -> List<(Ms, Ms)> {
  recording.pauses.map(pause => (pause.from, pause.to))
}

test "there's a pause around each word, in order of time" {
  words = [timed(500, 900), timed(100, 300)]
  expect pause_times(Recording(words)) == [(0, 100), (300, 500), (900, 900)]
  expect pause_times(Recording(words, 1000)) == [(0, 100), (300, 500), (900, 1000)]
  expect pause_times(Recording([])) == [(0, 0)]
}

test "there's no silence while an earlier word is still being said" {
  recording = Recording([timed(0, 900), timed(100, 200), timed(400, 500), timed(1000, 1100)])
  expect recording.pauses.map(pause => pause.length()) == [0, -800, -500, 100, 0]
}

test "a recording can't end before its speech does" {
  expect Recording([timed(0, 900)], 899) fails EndsTooEarly { speech_end: 900 }
}
