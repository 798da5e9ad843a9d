// Tests of --audio and --out, through the whole program.
import file_details
import json
import server/scenarios {
  CommandResult, check_all_or_nothing, check_concurrent, main_host, read_file_bytes, run_command,
  write_file,
}
import ./cut_list { CutList }
import ./main { expect_refusal, refused, with_tool }
import ./model { Model, ShortFrame, Speech, Tape, words_in }
import ./wav_samples { chunk_of, chunks_in, cue_chunks, letters, little, plain_header, wav_of }

// A 16-bit mono recording. At 1,025 samples a second, few times fall right on a sample.
pub fn tape_of(samples: Int) -> List<u8> {
  wav_of([chunk_of("fmt ", plain_header(1, 16, 1, 1025)), chunk_of("data", letters(2 * samples))])
}

// The speech ends at 640 ms, which is 656 of `tape_of`'s samples.
pub fn with_tape(tape: [u8], scene: fn()) {
  with_tool(() => {
    write_file("words", "start,end,word\n0.050,0.200,no\n0.400,0.640,joo\n")
    write_file("copy", "~~No~~ joo.\n")
    write_file("tape.wav", tape)
    scene()
  })
}

test "a recording's length, rounded down, serves as --duration" with scenarios {
  (samples, seconds) = each((656, "0.640"), (657, "0.640"), (686, "0.669"), (2050, "2"))
  with_tape(tape_of(samples), () => {
    printed = run_command("words copy --audio tape.wav")
    expect printed.exit_code == 0 and printed == run_command("words copy --duration {seconds}")
  })
}

test "a recording that won't do is refused, with its name and the reason" with scenarios {
  with_tape(tape_of(655), () => {
    command = "words copy --audio"
    expect run_command("{command} tape.wav")
      == refused(1, "tape.wav: it ends at 0:00:00.639, but speech goes on until 0:00:00.640")

    write_file("part.wav", tape_of(680)[..1384])
    expect run_command("{command} part.wav") == refused(1, "part.wav: it's cut short")

    write_file("tape.mp3", "ID3, and then an MP3")
    expect run_command("{command} tape.mp3") == refused(1, "tape.mp3: it isn't a WAV file")
    expect run_command("{command} lost.wav") == refused(2, "lost.wav: no such file or folder")

    write_file("tapes/one.wav", tape_of(656))
    expect run_command("{command} tapes") == refused(2, "tapes: it's a folder")
  })
}

test "--audio doesn't go with --duration" with scenarios {
  with_tape(tape_of(656), () => {
    ran = run_command("words copy --audio tape.wav --duration 0.64")
    expect ran.exit_code == 2 and ran.stdout == "" and ran.stderr.contains("leave out --duration")
  })
}

pub const write_edit = "words copy --audio tape.wav --out edit.wav"

pub fn written_edit() -> Map<Text, List<u8>> {
  chunks_in(read_file_bytes("edit.wav") else panic("no edit was written"))
}

pub fn expect_markers(markers: [(Int, Text)]) {
  chunks = written_edit()
  expect (chunks["cue "], chunks["LIST"]) == cue_chunks(markers)
}

// Gives the written edit back to the program as its recording, with padding that takes it all in.
pub fn expect_plays_whole(length: Str, ms: Int) {
  stdout = """
    Piece  Source in    Source out   Length       Plays at
        1  0:00:00.000  {length}  {length}  0:00:00.000

    Script
        1  Kesä

    Running length {length} ({ms} ms)

    No warnings

    """
  write_file("words", "start,end,word\n0.000,0.100,kesä\n")
  write_file("copy", "Kesä\n")
  expect run_command("words copy --audio edit.wav --padding 9000") == CommandResult { stdout }
}

test "--out writes the pieces back to back, and the list is printed too" with scenarios {
  words = """
    start,end,word
    0.200,0.500,se
    0.700,1.000,oli
    1.030,1.300,tota
    1.600,2.000,hyvä
    2.400,2.960,kesä

    """
  stdout = """
    Piece  Source in    Source out   Length       Plays at
        1  0:00:02.300  0:00:03.009  0:00:00.709  0:00:00.000
        2  0:00:00.100  0:00:01.015  0:00:00.915  0:00:00.709
        3  0:00:01.500  0:00:02.100  0:00:00.600  0:00:01.624

    Script
        1  Aino: Kesä.
        2  Aino: Se oli
        3  Aino: hyvä.

    Running length 0:00:02.224 (2224 ms)

    Warnings
      0:00:01.000  line 1  Too tight to cut cleanly: 30 ms between "oli" and "tota".

    """
  with_tape(tape_of(3085), () => {
    write_file("words", words)
    write_file("copy", "Aino: \{A} Se oli ~~tota~~ hyvä. \{A: Kesä.}\n")
    expect run_command(write_edit) == CommandResult { stdout }
    expect written_edit()["data"].size == 2 * 2278
    expect_markers([(0, "1"), (726, "2"), (1663, "3 tight"), (2278, "end")])
    expect_plays_whole("0:00:02.222", 2222)
  })
}

test "a field recorder's file is cut to the sample" with scenarios {
  (header, recorded) = (plain_header(1, 24, 2, 1025), letters(6 * 686))
  tape = wav_of([
    chunk_of("bext", "Haastattelu"),
    chunk_of("fmt ", header),
    chunk_of("data", recorded),
    chunk_of("iXML", "<BWFXML/>"),
  ])
  expected = `{"pieces":[{"source_in_ms":300,"source_out_ms":669,"length_ms":369,"plays_at_ms":0,`
    + `"script":[{"text":"joo."}]}],"running_length_ms":369,"warnings":[]}`
  with_tape(tape, () => {
    expect run_command("{write_edit} --fade 0 --json")
      == CommandResult { stdout: json.pretty(expected) + "\n" }
    expect written_edit()["fmt "] == header and written_edit()["data"] == recorded[6 * 308..]
  })
}

test "an edit with no pieces has no samples" with scenarios {
  with_tape(tape_of(656), () => {
    write_file("copy", "~~No joo.~~")
    expect run_command(write_edit).exit_code == 0
    expect written_edit()["data"].is_empty()
    expect_markers([(0, "end")])
  })
}

test "--out can't be an input, by any path or link" with scenarios {
  path: Path = each("words", "copy", "tape.wav")
  input = path.display()
  with_tape(tape_of(656), () => {
    write_file("folder/other", "")
    main_host().run_function(() => file_details.make_symlink(path, "link"))
    for out in ["{input}", "./{input}", "folder/../{input}", "link"] {
      expect_refusal("words copy --audio tape.wav --out {out}", 2, "overwrite the input {input}")
    }
  })
}

test "a run that's refused or can't write leaves every file as it was" with scenarios {
  has_older_edit = each(false, true)
  with_tape(tape_of(655), () => {
    if has_older_edit { write_file("edit.wav", "older") }
    expect_refusal(write_edit, 1, "tape.wav: it ends at")
    write_file("tape.wav", tape_of(680)[..1384])
    expect_refusal(write_edit, 1, "tape.wav: it's cut short")

    write_file("tape.wav", tape_of(656))
    write_file("folder/other", "")
    expect_refusal("words copy --out edit.wav", 2, "--out needs --audio")
    for out in ["missing/edit.wav", "words/edit.wav", "folder"] {
      expect_refusal("words copy --audio tape.wav --out {out}", 3, "{out}: ")
    }

    main_host().edit_disk(disk => disk.free_bytes = 100)
    expect_refusal(write_edit, 3, "edit.wav: ")
  })
}

test "--out never holds part of an edit, whatever fails" with scenarios {
  with_tape(tape_of(656), () => {
    write_file("edit.wav", "older")
    check_all_or_nothing(write_edit)
  })
}

test "two runs that write one file don't mix their edits" with scenarios {
  with_tape(tape_of(656), () => check_concurrent(write_edit, "{write_edit} --padding 0"))
}

// Returns the samples of the edit, for a recording whose every millisecond is one sample of 100.
fn faded_edit(words: Str, options: Str) -> List<Int> {
  recorded = List.filled(99, 100).flat_map(value => little(value, 2))
  write_file("tape.wav", wav_of([
    chunk_of("fmt ", plain_header(1, 16, 1, 1000)),
    chunk_of("data", recorded),
  ]))
  write_file("words", "start,end,word\n{words}")
  write_file("copy", "no joo")
  expect run_command("{write_edit} {options}").exit_code == 0
  written_edit()["data"].chunks(2).map(bytes => Int(bytes.load_le16(0)))
}

test "a fade lasts 10 ms or as asked, and is shortened to the padding" with scenarios {
  words = "0.003,0.004,no\n0.004,0.005,joo"
  with_tool(() => {
    expect faded_edit(words, "--padding 11")
      == [0, 33, 66, 100, 100, 100, 90, 80, 70, 60, 50, 40, 30, 20, 10, 0]
    expect faded_edit(words, "--padding 3 --fade 2") == [0, 50, 100, 100, 100, 100, 50, 0]
    expect faded_edit(words, "--padding 4 --fade {Int.max_value()}")
      == [0, 33, 66, 100, 100, 75, 50, 25, 0]
    expect faded_edit(words, "--padding 0") == [100, 100]
    expect faded_edit(words, "--padding 1 --fade 0") == [100, 100, 100, 100]
    expect_refusal("{write_edit} --fade -1", 2, "--fade")
  })
}

test "a word that outlasts the piece's last word isn't faded" with scenarios {
  with_tool(() => {
    expect faded_edit("0.002,0.006,no\n0.003,0.004,joo", "--padding 2")
      == [0, 50, 100, 100, 100, 100, 50, 0]
  })
}

test "both sides of a tight pause that a move parts are marked, even at the ends" with scenarios {
  with_tape(tape_of(656), () => {
    write_file("copy", "\{A} No \{A: joo}")
    expect run_command("{write_edit} --min-pause 201").exit_code == 0
    expect_markers([(0, "1 tight"), (348, "2"), (656, "end tight")])
  })
}

test "a strikeout that makes no cut has no fade and no marker" with scenarios {
  with_tape(tape_of(205), () => {
    write_file("words", "start,end,word\n0,0.1,no\n0.1,0.1,tota\n0.1,0.2,joo\n")
    write_file("copy", "no ~~tota~~ joo")
    expect run_command(write_edit).stdout.contains("Too tight")
    expect written_edit()["data"] == letters(2 * 205)
    expect_markers([(0, "1"), (205, "end")])
  })
}

test "the written file is a plain version's of the printed list" (
  speech: Speech,
  tape: Tape,
  spare_samples: u8,
  padding: u8,
  min_pause: u8,
  fade: u8,
  frame: ShortFrame?,
) with scenarios {
  model = Model(speech)
  samples = (model.end_before(speech.size) * tape.rate).ceil_div(1000) + spare_samples
  with_tape(tape.file(samples), () => {
    model.write_files()
    var options = "--json --padding {padding} --min-pause {min_pause}"
    if frame is some(length) { options += " --frame {length}" }
    ran = run_command("{write_edit} {options} --fade {fade}")
    expect ran == run_command("words copy {options} --duration {samples * 1000 / tape.rate}e-3")
    if ran.exit_code != 0 {
      expect ran.stderr.contains("overlaps") and read_file_bytes("edit.wav") is none
      return
    }

    var played = List<u8>(), markers = List<(Int, Text)>(), elapsed = 0, suffix = ""
    for at, piece in json.decode<CutList>(ran.stdout).pieces {
      words = words_in(piece)
      if model.is_tight_before(words[0], min_pause) { suffix = " tight" }
      markers.push((elapsed, "{at + 1}{suffix}"))
      suffix = if model.is_tight_before(words[words.size - 1] + 1, min_pause) {
        " tight"
      } else {
        ""
      }

      played += model.sound_of(piece, tape, fade)
      elapsed = played.size / tape.sample(0).size
    }

    expect written_edit()["data"] == played
    expect_markers(markers + [(elapsed, "end{suffix}")])
  })
}
