// Tests of --frame, through the whole program. cuts.tests has those of where a single cut goes.
import json
import server/scenarios { CommandResult, run_command, write_file }
import ./audio { expect_markers, expect_plays_whole, tape_of, with_tape, write_edit, written_edit }
import ./cut_list { CutList }
import ./main { expect_edit, expect_refusal, with_tool }
import ./model { Fate, Model, ShortFrame, Speech, Spoken, words_in }

test "--frame moves each cut to the nearest frame" with scenarios {
  words = """
    start,end,word
    0.530,0.860,miksi
    0.900,1.315,muutit
    1.700,1.900,no
    2.120,2.610,meri
    2.650,3.033,veti
    3.600,3.900,se
    3.950,4.410,riitti

    """
  stdout = """
    Piece  Source in    Source out   Length       Plays at
        1  0:00:03.520  0:00:04.520  0:00:01.000  0:00:00.000
        2  0:00:00.440  0:00:01.400  0:00:00.960  0:00:01.000
        3  0:00:02.040  0:00:03.120  0:00:01.080  0:00:01.960

    Script
        1  Aino: Se riitti.
        2  Toimittaja: Miksi muutit?
        3  Aino: Meri veti.

    Running length 0:00:03.040 (3040 ms)

    No warnings

    """
  text = "\{A}\nToimittaja: Miksi muutit?\nAino: ~~No~~ Meri veti. \{A: Se riitti.}\n"
  expect_edit(words, text, CommandResult { stdout }, "--duration 6 --frame 40")
}

test "--json has the times that --frame moved" with scenarios {
  words = """
    start,end,word
    0.250,0.600,se
    0.700,1.000,oli
    1.400,1.700,tota
    2.119,2.601,hyvä

    """
  expected = `{"pieces":[`
    + `{"source_in_ms":160,"source_out_ms":1120,"length_ms":960,"plays_at_ms":0,`
    + `"script":[{"speaker":"Aino","text":"Se oli"}]},`
    + `{"source_in_ms":2000,"source_out_ms":2720,"length_ms":720,"plays_at_ms":960,`
    + `"script":[{"speaker":"Aino","text":"hyvä."}]}],`
    + `"running_length_ms":1680,"warnings":[]}`
  result = CommandResult { stdout: json.pretty(expected) + "\n" }
  expect_edit(words, "Aino: Se oli ~~tota~~ hyvä.\n", result, "--duration 4 --json --frame 40")
}

test "--frame moves no cut past the recording's end" with scenarios {
  words = "start,end,word\n0.100,0.400,no\n0.810,1.490,hiljaista\n"
  stdout = """
    Piece  Source in    Source out   Length       Plays at
        1  0:00:00.720  0:00:01.560  0:00:00.840  0:00:00.000

    Script
        1  Hiljaista.

    Running length 0:00:00.840 (840 ms)

    No warnings

    """
  text = "~~No~~ Hiljaista.\n"
  expect_edit(words, text, CommandResult { stdout }, "--duration 1.59 --frame 40")
}

test "a tight cut that --frame moves keeps its warning" with scenarios {
  words =
    "start,end,word\n3600.455,3600.800,vene\n3600.870,3601.200,niinku\n3601.700,3602.113,upposi\n"
  stdout = """
    Piece  Source in    Source out   Length       Plays at
        1  1:00:00.300  1:00:00.840  0:00:00.540  0:00:00.000
        2  1:00:01.560  1:00:02.260  0:00:00.700  0:00:00.540

    Script
        1  Aino: Vene
        2  Aino: upposi.

    Running length 0:00:01.240 (1240 ms)

    Warnings
      1:00:00.800  line 1  Too tight to cut cleanly: 70 ms between "vene" and "niinku".

    """
  text = "Aino: Vene ~~niinku~~ upposi.\n"
  expect_edit(words, text, CommandResult { stdout }, "--duration 3700 --padding 150 --frame 20")
}

test "the sound and its markers go by the pieces that --frame moved" with scenarios {
  words = """
    start,end,word
    0.200,0.500,se
    0.700,0.950,oli
    1.200,1.300,tota
    1.600,2.000,hyvä
    2.400,2.900,kesä

    """
  stdout = """
    Piece  Source in    Source out   Length       Plays at
        1  0:00:02.320  0:00:03.000  0:00:00.680  0:00:00.000
        2  0:00:00.120  0:00:01.040  0:00:00.920  0:00:00.680
        3  0:00:01.520  0:00:02.120  0:00:00.600  0:00:01.600

    Script
        1  Aino: Kesä.
        2  Aino: Se oli
        3  Aino: hyvä.

    Running length 0:00:02.200 (2200 ms)

    No warnings

    """
  with_tape(tape_of(3085), () => {
    write_file("words", words)
    write_file("copy", "Aino: \{A} Se oli ~~tota~~ hyvä. \{A: Kesä.}\n")
    expect run_command("{write_edit} --frame 40") == CommandResult { stdout }
    expect written_edit()["data"].size == 2 * 2255
    expect_markers([(0, "1"), (697, "2"), (1640, "3"), (2255, "end")])
    expect_plays_whole("0:00:02.200", 2200)
  })
}

test "--frame needs the recording's length, and a whole number of at least 1" with scenarios {
  with_tool(() => {
    for frame in [1, 40] {
      expect_refusal("words copy --frame {frame}", 2, "--frame needs --duration or --audio")
    }

    for frame in ["0", "-40", "33.3", "40ms"] {
      expect_refusal("words copy --duration 3 --frame {frame}", 2, "--frame")
    }
  })
}

test "--frame 1 moves nothing" with scenarios {
  with_tool(() => {
    printed = run_command("words copy --duration 2.651 --frame 1")
    expect printed.exit_code == 0 and printed == run_command("words copy --duration 2.651")
  })
}

test "pieces that meet on a frame are one piece" with scenarios {
  with_tool(() => {
    write_file("words", "start,end,word\n0,0.99,no\n1,1,tota\n1.01,2,joo\n")
    write_file("copy", "no ~~tota~~ joo")
    list = json.decode<CutList>(run_command("words copy --json --duration 2 --frame 40").stdout)
    expect list.pieces.map(piece => (piece.source_in_ms, piece.source_out_ms)) == [(0, 2000)]
  })
}

test "a cut whose pause has no frame stays out of the words, with a warning" with scenarios {
  words = "start,end,word\n0.200,1.005,oli\n1.035,1.300,tota\n1.600,2.010,hyvä\n"
  stdout = """
    Piece  Source in    Source out   Length       Plays at
        1  0:00:00.120  0:00:01.020  0:00:00.900  0:00:00.000
        2  0:00:01.520  0:00:02.030  0:00:00.510  0:00:00.900

    Script
        1  Oli
        2  hyvä.

    Running length 0:00:01.410 (1410 ms)

    Warnings
      0:00:01.005  line 2  Too tight to cut cleanly: 30 ms between "oli" and "tota".
      0:00:01.020  line 2  This cut isn't on a frame, since none begins between "oli" and "tota".
      0:00:02.030  line 3  This cut isn't on a frame, since none begins between "hyvä" and the recording's end.

    """
  text = "Oli\n~~tota~~\nhyvä.\n"
  expect_edit(words, text, CommandResult { stdout }, "--duration 2.03 --frame 40")
}

test "a cut that's off its frame leaves the later cuts on theirs" with scenarios {
  words = "start,end,word\n0.500,1.005,vene\n1.035,1.300,tota\n1.700,2.200,upposi\n"
  text = "Aino: Vene ~~tota~~ upposi.\n"
  stdout = """
    Piece  Source in    Source out   Length       Plays at
        1  0:00:00.400  0:00:01.020  0:00:00.620  0:00:00.000
        2  0:00:01.600  0:00:02.320  0:00:00.720  0:00:00.620

    Script
        1  Aino: Vene
        2  Aino: upposi.

    Running length 0:00:01.340 (1340 ms)

    Warnings
      0:00:01.005  line 1  Too tight to cut cleanly: 30 ms between "vene" and "tota".
      0:00:01.020  line 1  This cut isn't on a frame, since none begins between "vene" and "tota".

    """
  expect_edit(words, text, CommandResult { stdout }, "--duration 3 --frame 40")
}

test "a strikeout that makes no cut needs no frame" with scenarios {
  with_tool(() => {
    write_file("words", "start,end,word\n0,1.01,no\n1.01,1.01,tota\n1.01,2,joo\n")
    write_file("copy", "no ~~tota~~ joo")
    expect run_command("words copy --duration 2 --frame 40") == run_command("words copy")
  })
}

fn expect_moved_list(speech: Speech, padding: u8, frame: ShortFrame, spare_ms: u8) {
  model = Model(speech)
  duration = model.end_before(speech.size) + spare_ms
  with_tool(() => {
    model.write_files()
    command = "words copy --json --padding {padding} --duration {duration}e-3"
    (plain, framed) = (run_command(command), run_command("{command} --frame {frame}"))
    if plain.exit_code != 0 {
      expect framed == plain
      return
    }

    (before, list) = (json.decode<CutList>(plain.stdout), json.decode<CutList>(framed.stdout))
    pieces = model.on_frames(before, frame, duration)
    expect list.pieces.map(piece => (piece.source_in_ms, piece.source_out_ms, words_in(piece)))
      == pieces
    expect list.running_length_ms == pieces.sum(piece => piece.1 - piece.0)

    cuts = Set.of(pieces.map(piece => piece.0) + pieces.map(piece => piece.1)).keys().sorted()
    expect list.warnings.filter(warning => warning.kind is not :off_frame) == before.warnings
    expect list.warnings.filter(warning => warning.kind is :off_frame).map(warning => warning.time)
      == cuts.filter(time => time % frame != 0)
  })
}

test "--frame moves the list's times as a plain version does, and changes nothing else" (
  speech: Speech,
  padding: u8,
  frame: ShortFrame,
  spare_ms: u8,
) with scenarios {
  expect_moved_list(speech, padding, frame, spare_ms)
}

test "--frame agrees with a plain version on any edit of three words that take no time"
    with scenarios {
  speech = List.filled_by(3, _ => Spoken { pause: each(0, 9), length: 0, fate: each(Fate.all) })
  expect_moved_list(speech, padding: each(0, 100), frame: 8, spare_ms: 9)
}
