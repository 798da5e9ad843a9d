// These tests run the real main on a simulated machine.
import file_details
import json
import tasks
import server/scenarios {
  CommandResult, check_all_or_nothing, check_concurrent, main_host, read_file_bytes, run_command,
  start_command, write_file,
}
import ./model { Fate, Model, ShortFrame, Speech, Spoken, Tape, unlike_words, words_in }
import ./wav_samples {
  Kind, chunk_of, chunks_in, cue_chunks, extensible_header, letters, little, plain_header, wav_of,
}

const word_table = """
  start,end,word
  0.50,0.80,mä
  0.85,1.10,oon
  1.40,1.70,tota
  1.73,2.10,kesä
  2.10,2.60,mökillä
  """

const marked_copy = "Minä olen ~~tota~~ kesämökillä."

fn with_tool(scene: fn()) {
  files = [("words", word_table), ("copy", marked_copy)]
  scenarios.run(main, autostart: false, files: files.map(x => (x.0, x.1.bytes)), scene)
}

fn refused(exit_code: u8, message: Str) -> CommandResult {
  CommandResult { exit_code, stderr: "radio-edit: {message}\n" }
}

// A word starts every half second, and lasts 300 ms.
pub fn table_of(speech: Str, first_start: Ms = 0) -> Text {
  var table = "start,end,word\n"
  for at, word in speech.words().list() {
    start = first_start + 500 * at
    table += "{start}e-3,{start + 300}e-3,{word}\n"
  }

  table
}

pub fn expect_edit(words: Str, text: Str, result: CommandResult, options: Str = "") {
  with_tool(() => {
    write_file("words", words)
    write_file("copy", text)
    expect run_command("words copy {options}") == result
  })
}

test "an edit is printed" with scenarios {
  stdout = """
    Piece  Source in    Source out   Length       Plays at
        1  0:00:00.400  0:00:01.200  0:00:00.800  0:00:00.000
        2  0:00:01.715  0:00:02.600  0:00:00.885  0:00:00.800

    Script
        1  Minä olen
        2  kesämökillä.

    Running length 0:00:01.685 (1685 ms)

    Warnings
      0:00:01.700  line 1  Too tight to cut cleanly: 30 ms between "tota" and "kesä".

    """
  with_tool(() => { expect run_command("words copy") == CommandResult { stdout } })
}

test "--json prints the same edit" with scenarios {
  expected = `{"pieces":[`
    + `{"source_in_ms":400,"source_out_ms":1200,"length_ms":800,"plays_at_ms":0,`
    + `"script":[{"text":"Minä olen"}]},`
    + `{"source_in_ms":1715,"source_out_ms":2600,"length_ms":885,"plays_at_ms":800,`
    + `"script":[{"text":"kesämökillä."}]}],`
    + `"running_length_ms":1685,`
    + `"warnings":[{"kind":"tight_cut","source_ms":1700,"line":1,`
    + `"message":"Too tight to cut cleanly: 30 ms between \"tota\" and \"kesä\"."}]}`
  stdout = json.pretty(expected) + "\n"
  with_tool(() => {
    expect run_command("words copy --json") == CommandResult { stdout }
  })
}

test "a kept passage is cut from a word list in Whisper's segments" with scenarios {
  words = """
    \{"segments": [
      \{"words": [
        \{"word": " miksi", "start": 1.0, "end": 1.3},
        \{"word": " muutit", "start": 1.5, "end": 1.8}
      ]},
      \{"words": [
        \{"word": " no", "start": 2.0, "end": 2.3},
        \{"word": " mä", "start": 2.5, "end": 2.8},
        \{"word": " kaipasin", "start": 3.0, "end": 3.3},
        \{"word": " merta", "start": 3.5, "end": 3.8},
        \{"word": " se", "start": 4.0, "end": 4.3},
        \{"word": " riitti", "start": 4.5, "end": 4.8}
      ]}
    ]}

    """
  text = "Toimittaja: Miksi muutit?\nAino: [[~~No~~ Minä kaipasin merta.]] Se riitti.\n"
  stdout = """
    Piece  Source in    Source out   Length       Plays at
        1  0:00:02.400  0:00:03.900  0:00:01.500  0:00:00.000

    Script
        1  Aino: Minä kaipasin merta.

    Running length 0:00:01.500 (1500 ms)

    No warnings

    """
  expect_edit(words, text, CommandResult { stdout })
}

test "a passage moves out of another, by a word list with decimal commas" with scenarios {
  words = """
    start;end;word
    1,000;1,300;miksi
    1,500;1,800;muutit
    2,000;2,300;meri
    2,500;2,800;veti
    3,000;3,300;aina
    3,500;3,800;se
    4,000;4,300;riitti

    """
  text = "\{b}\nToimittaja: Miksi muutit?\nAino: \{A: Meri \{B: veti} aina.} Se riitti. \{A}\n"
  stdout = """
    Piece  Source in    Source out   Length       Plays at
        1  0:00:02.400  0:00:02.900  0:00:00.500  0:00:00.000
        2  0:00:00.900  0:00:01.900  0:00:01.000  0:00:00.500
        3  0:00:03.400  0:00:04.300  0:00:00.900  0:00:01.500
        4  0:00:01.900  0:00:02.400  0:00:00.500  0:00:02.400
        5  0:00:02.900  0:00:03.400  0:00:00.500  0:00:02.900

    Script
        1  Aino: veti
        2  Toimittaja: Miksi muutit?
        3  Aino: Se riitti.
        4  Aino: Meri
        5  Aino: aina.

    Running length 0:00:03.400 (3400 ms)

    No warnings

    """
  expect_edit(words, text, CommandResult { stdout })
}

test "options set the padding, the shortest clean pause and the recording's end" with scenarios {
  with_tool(() => {
    expect run_command("words copy --padding 0").stdout.contains("(1470 ms)")
    expect run_command("words copy --min-pause 30").stdout.ends_with("No warnings\n")
    expect run_command("words copy --duration 2,65").stdout.contains("(1735 ms)")
    expect run_command("words copy --duration 2")
      == refused(1, "words: speech goes on until 0:00:02.600, which is past --duration")
    expect run_command("words copy --duration pitkä")
      == refused(2, "--duration must be a number of seconds")
    expect run_command("words copy --padding -1").exit_code == 2
  })
}

test "files are UTF-8, with or without a byte-order mark" with scenarios {
  latin: List<u8> = marked_copy.chars.map(c => u8(Int(c)))
  utf16: List<u8> = [0xff, 0xfe] + latin.flat_map(byte => [byte, 0])
  saved = each(latin, utf16)
  with_tool(() => {
    write_file("marked", "\u{feff}{marked_copy}")
    expect run_command("words marked") == run_command("words copy")

    write_file("saved", saved)
    expect run_command("words saved") == refused(2, "saved: it isn't UTF-8 text")
  })
}

test "a mistake is reported, and no edit is printed" with scenarios {
  with_tool(() => {
    expect run_command("words missing") == refused(2, "missing: no such file or folder")
    expect run_command("copy words")
      == refused(1, "copy: the first line must name the columns start, end and word")

    write_file("open", "Minä\nolen ~~tota")
    expect run_command("words open") == refused(1, "open: line 2: a strikeout has no closing ~~")

    write_file("crosstalk", word_table.replace("1.40", "1.00"))
    expect run_command("crosstalk copy") == refused(
      1,
      `copy: can't cut at 0:00:01.000, where "oon" overlaps "tota": `
        + "keep, strike or move them together",
    )
  })
}

fn damaged(text: Str, position: u16, new_byte: u8?) -> Text {
  var bytes = copy text.bytes
  index = Int(position) % bytes.size
  if new_byte is some(byte) { bytes[index] = byte } else { bytes.truncate(index) }
  bytes.utf8_lossy()
}

test "damaged input doesn't crash or hang the program" (
  in_words: Bool,
  position: u16,
  new_byte: u8?,
) {
  every_mark = `{A} Aino: [[Minä olen ~~tota~~,]] [yskii] {A: kesämökillä}`
  words = if in_words { damaged(word_table, position, new_byte) } else { word_table }
  text = if in_words { every_mark } else { damaged(every_mark, position, new_byte) }
  _ = tasks.isolated(limits: tasks.Limits { cpu: :total(1s), memory: 1 << 28 }, () => {
    edit_plan = Plan(Recording(word_list.parse(words)), transcript.parse(text), 100) catch _ {
      return 0
    }

    report.as_text(CutList(edit_plan, 80)).size
  })
}

test "a reader that goes away ends the tool with 141" with scenarios {
  with_tool(() => {
    process = start_command("words copy")
    process.close_output()
    expect process.wait_for_exit(1m) == 141
  })
}

test "the text and the JSON have a plain version's times and tight cuts" (
  speech: Speech,
  padding: u8,
  min_pause: u8,
) with scenarios {
  model = Model(speech)
  runs = model.runs()
  cut_before = List
    .filled_by(speech.size, at => at)
    .filter(at => at > 0 and runs.any(((from, to)) => at == from or at == to))

  with_tool(() => {
    model.write_files()
    command = "words copy --padding {padding} --min-pause {min_pause}"
    (as_text, as_json) = (run_command(command), run_command("{command} --json"))
    blocked = cut_before.filter(at => model.pause_before(at) < 0)
    if not blocked.is_empty() {
      expect as_text.exit_code == 1 and as_text.stdout == "" and as_json == as_text
      errors = as_text.stderr.lines()
      expect errors.size == blocked.size
      for line, at in blocked {
        expect errors[line].contains("can't cut at {clock(model.starts[at])}")
        expect errors[line].contains("overlaps \"{unlike_words[at]}\"")
      }

      return
    }

    list = json.decode<CutList>(as_json.stdout)
    lines = as_text.stdout.lines()
    pieces = model.pieces(padding)
    expect list.pieces.size == pieces.size and lines[pieces.size + 1] == ""
    var elapsed: Ms = 0
    for at, (start, end, script) in pieces {
      listed = list.pieces[at]
      wanted = [start, end, end - start, elapsed]
      expect [listed.source_in_ms, listed.source_out_ms, listed.length_ms, listed.plays_at_ms]
        == wanted
      expect lines[at + 1].words().list().join(" ")
        == "{at + 1} {wanted.map(time => clock(time)).join(" ")}"
      expect listed.script.map(paragraph => paragraph.text) == script
      elapsed += end - start
    }

    expect list.running_length_ms == elapsed
    expect lines.has("Running length {clock(elapsed)} ({elapsed} ms)")

    tight = cut_before.filter(at => model.pause_before(at) < min_pause)
    expect list.warnings.map(warning => warning.time) == tight.map(at => model.end_before(at))
    expect lines.filter(line => line.contains("Too tight")).map(line => "{line.trim()}")
      == tight.map(
        at => "{clock(model.end_before(at))}  line 1  Too tight to cut cleanly: {model.pause_before(at)} ms "
          + "between \"{unlike_words[at - 1]}\" and \"{unlike_words[at]}\"."
      )
  })
}

test "striking a word that takes no time doesn't make a cut" with scenarios {
  with_tool(() => {
    write_file("words", "start,end,word\n0,1,no\n1,1,tota\n1,2,joo\n")
    write_file("copy", "no ~~tota~~ joo")
    list = json.decode<CutList>(run_command("words copy --json").stdout)
    expect list.pieces.map(piece => (piece.source_in_ms, piece.source_out_ms)) == [(0, 2000)]
    expect list.warnings.map(warning => warning.kind) == [:tight_cut, :tight_cut]
  })
}

test "a struck word that takes no time begins a new line of the script" with scenarios {
  words = "start,end,word\n0.500,1.000,vene\n1.000,1.000,tota\n1.000,1.600,upposi\n"
  text = "Vene ~~tota~~ upposi.\n"
  stdout = """
    Piece  Source in    Source out   Length       Plays at
        1  0:00:00.400  0:00:01.600  0:00:01.200  0:00:00.000

    Script
        1  Vene
           upposi.

    Running length 0:00:01.200 (1200 ms)

    Warnings
      0:00:01.000  line 1  Too tight to cut cleanly: 0 ms between "vene" and "tota".
      0:00:01.000  line 1  Too tight to cut cleanly: 0 ms between "tota" and "upposi".

    """
  expect_edit(words, text, CommandResult { stdout })
}

test "a retyped word keeps its sound, though it looks like the next word too" with scenarios {
  stdout = """
    Piece  Source in    Source out   Length       Plays at
        1  0:00:00.000  0:00:01.800  0:00:01.800  0:00:00.000

    Script
        1  Sanoin että en minä tiedä

    Running length 0:00:01.800 (1800 ms)

    Warnings
      0:00:00.500  line 1  Nothing is cut for "et", which was retyped or has no timed word.
      0:00:01.000  line 1  "en minä" is taken to mean "emmä", which stays.

    """
  text = "Sanoin ~~et~~ että en minä tiedä\n"
  expect_edit(table_of("sanoin et emmä tiedä"), text, CommandResult { stdout })
}

test "a struck repeat is cut if the words around it are sure of their sound" with scenarios {
  stdout = """
    Piece  Source in    Source out   Length       Plays at
        1  0:00:00.000  0:00:00.400  0:00:00.400  0:00:00.000
        2  0:00:00.900  0:00:02.800  0:00:01.900  0:00:00.400

    Script
        1  No
        2  minä lähdin ~20 metriä.

    Running length 0:00:02.300 (2300 ms)

    No warnings

    """
  text = "No ~~mä~~ minä lähdin [~5 s] ~20 metriä.\n"
  expect_edit(table_of("no mä mä lähin 20 metriä"), text, CommandResult { stdout })
}

test "a timestamp beside a speaker's name keeps no struck word in" with scenarios {
  text = """
    [00:00] Aino: ~~No~~ joo.
    00:01 Toimittaja: Miksi muutit?
    Aino [0:00:02.0]: ~~Tota~~ meri veti.
    Toimittaja (00:03): ~~Niinku~~ selvä.

    """
  stdout = """
    Piece  Source in    Source out   Length       Plays at
        1  0:00:00.400  0:00:01.900  0:00:01.500  0:00:00.000
        2  0:00:02.400  0:00:03.400  0:00:01.000  0:00:01.500
        3  0:00:03.900  0:00:04.300  0:00:00.400  0:00:02.500

    Script
        1  Aino: joo.
           Toimittaja: Miksi muutit?
        2  Aino: meri veti.
        3  Toimittaja: selvä.

    Running length 0:00:02.900 (2900 ms)

    No warnings

    """
  words = table_of("no joo miksi muutit tota meri veti niinku selvä")
  expect_edit(words, text, CommandResult { stdout })
}

test "a word between single tildes is refused, and not played" with scenarios {
  expect_edit(
    table_of("miksi muutit se oli tota hyvä"),
    "Toimittaja: Miksi muutit?\nAino: Se oli ~tota~ hyvä.\n",
    refused(1, "copy: line 2: a lone ~ strikes nothing, so write ~~ on each side of the words"),
  )
}

test "rows for spaces and periods leave the pauses to cut in" with scenarios {
  words = """
    start,end,word
    0.000,0.300,se
    0.300,0.500,
    0.500,0.800,oli
    0.800,0.800,.
    0.800,1.000,
    1.000,1.300,tota
    1.300,1.500,
    1.500,1.800,hyvä
    1.800,1.900,.

    """
  stdout = """
    Piece  Source in    Source out   Length       Plays at
        1  0:00:00.000  0:00:00.900  0:00:00.900  0:00:00.000
        2  0:00:01.400  0:00:01.800  0:00:00.400  0:00:00.900

    Script
        1  Se oli.
        2  hyvä.

    Running length 0:00:01.300 (1300 ms)

    No warnings

    """
  expect_edit(words, "Se oli. ~~Tota~~ hyvä.\n", CommandResult { stdout })
}

test "a comma after a struck word doesn't go to the speaker before" with scenarios {
  stdout = """
    Piece  Source in    Source out   Length       Plays at
        1  0:00:00.000  0:00:00.900  0:00:00.900  0:00:00.000
        2  0:00:01.400  0:00:02.300  0:00:00.900  0:00:00.900

    Script
        1  Toimittaja: Miksi muutit
        2  Aino: meri veti.

    Running length 0:00:01.800 (1800 ms)

    No warnings

    """
  text = "Toimittaja: Miksi muutit\nAino: ~~No~~, meri veti.\n"
  expect_edit(table_of("miksi muutit no meri veti"), text, CommandResult { stdout })
}

test "a question mark doesn't move with the answer" with scenarios {
  stdout = """
    Piece  Source in    Source out   Length       Plays at
        1  0:00:00.900  0:00:02.300  0:00:01.400  0:00:00.000
        2  0:00:00.000  0:00:00.900  0:00:00.900  0:00:01.400

    Script
        1  Aino: – No meri veti.
        2  Toimittaja: Miksi muutit ?

    Running length 0:00:02.300 (2300 ms)

    No warnings

    """
  text = "\{A}\nToimittaja: Miksi muutit ?\nAino: \{A: – No meri veti.}\n"
  expect_edit(table_of("miksi muutit no meri veti"), text, CommandResult { stdout })
}

test "every overlap at a cut is named in one run" with scenarios {
  words = """
    start,end,word
    0.000,0.300,se
    0.500,1.010,oli
    1.000,1.300,tota
    1.500,1.820,hyvä
    1.800,2.100,niinku
    2.300,2.600,vene

    """
  stderr = """
    radio-edit: copy: can't cut at 0:00:01.000, where "oli" overlaps "tota": keep, strike or move them together
    radio-edit: copy: can't cut at 0:00:01.800, where "hyvä" overlaps "niinku": keep, strike or move them together

    """
  text = "Se oli ~~tota~~ hyvä ~~niinku~~ vene.\n"
  expect_edit(words, text, CommandResult { exit_code: 1, stderr })
}

test "a strikeout around an earlier one is refused" with scenarios {
  answer = each(
    "~~Mun naapuri ~~Matti Virtanen~~ varasti sen veneen.~~",
    "~~~~Mun~~ naapuri~~ Matti Virtanen varasti sen veneen.",
    "~~Mun ~~naapuri Matti Virtanen varasti sen veneen.",
  )
  expect_edit(
    table_of("miksi muutit mun naapuri matti virtanen varasti sen veneen meri veti", 1000),
    "Toimittaja: Miksi muutit?\nAino: {answer} Meri veti.\n",
    refused(1, "copy: line 2: a strikeout has no closing ~~"),
  )
}

test "a deleted sentence stays, though it begins like the strikeout after it" with scenarios {
  stdout = """
    Piece  Source in    Source out   Length       Plays at
        1  0:00:00.900  0:00:04.400  0:00:03.500  0:00:00.000
        2  0:00:05.900  0:00:06.800  0:00:00.900  0:00:03.500

    Script
        1  Aino: Muutin saareen. minä kaipasin isää sinä talvena
        2  Aino: Meri veti.

    Running length 0:00:04.400 (4400 ms)

    Warnings
      0:00:02.000  line 1  "minä kaipasin isää sinä talvena" isn't in the transcript. It stays unless it's written in and struck.

    """
  words = table_of("muutin saareen minä kaipasin isää sinä talvena mä en tiedä meri veti", 1000)
  text = "Aino: Muutin saareen. ~~{each("Minä", "Mä")} en tiedä.~~ Meri veti.\n"
  expect_edit(words, text, CommandResult { stdout })
}

test "a deleted sentence stays, though it ends like the strikeout before it" with scenarios {
  stdout = """
    Piece  Source in    Source out   Length       Plays at
        1  0:00:00.900  0:00:01.900  0:00:01.000  0:00:00.000
        2  0:00:02.900  0:00:06.300  0:00:03.400  0:00:01.000

    Script
        1  Aino: Muutin saareen.
        2  Aino: isä kuoli sinä talvena tota Meri veti.

    Running length 0:00:04.400 (4400 ms)

    Warnings
      0:00:03.000  line 1  "isä kuoli sinä talvena tota" isn't in the transcript. It stays unless it's written in and struck.

    """
  words = table_of("muutin saareen no tota isä kuoli sinä talvena tota meri veti", 1000)
  expect_edit(words, "Aino: Muutin saareen. ~~No tota~~ Meri veti.\n", CommandResult { stdout })
}

test "three words that the copy lacks are named if a strikeout cuts them" with scenarios {
  stdout = """
    Piece  Source in    Source out   Length       Plays at
        1  0:00:00.900  0:00:01.900  0:00:01.000  0:00:00.000
        2  0:00:05.400  0:00:06.300  0:00:00.900  0:00:01.000

    Script
        1  Aino: Muutin saareen.
        2  Aino: Meri veti.

    Running length 0:00:01.900 (1900 ms)

    Warnings
      0:00:03.000  line 1  "niinku tota öö" isn't in the transcript. It's cut with the strikeout around it.

    """
  words = table_of("muutin saareen kaikki oli niinku tota öö silloin halvempaa meri veti", 1000)
  text = "Aino: Muutin saareen. ~~Kaikki oli silloin halvempaa.~~ Meri veti.\n"
  with_tool(() => {
    write_file("words", words)
    write_file("copy", text)
    expect run_command("words copy") == CommandResult { stdout }
    expect run_command("words copy --json").stdout.contains(`"kind": "cut_with_strikeout"`)
  })
}

test "two such words get no warning" with scenarios {
  stdout = """
    Piece  Source in    Source out   Length       Plays at
        1  0:00:00.900  0:00:01.900  0:00:01.000  0:00:00.000
        2  0:00:04.900  0:00:05.800  0:00:00.900  0:00:01.000

    Script
        1  Aino: Muutin saareen.
        2  Aino: Meri veti.

    Running length 0:00:01.900 (1900 ms)

    No warnings

    """
  words = table_of("muutin saareen kaikki oli tota öö silloin halvempaa meri veti", 1000)
  text = "Aino: Muutin saareen. ~~Kaikki oli silloin halvempaa.~~Meri veti.\n"
  expect_edit(words, text, CommandResult { stdout })
}

test "a kept word keeps its sound, though the struck word beside it is like it" with scenarios {
  stdout = """
    Piece  Source in    Source out   Length       Plays at
        1  0:00:00.900  0:00:01.900  0:00:01.000  0:00:00.000
        2  0:00:02.400  0:00:03.800  0:00:01.400  0:00:01.000

    Script
        1  Kyl se
        2  siit sit lähti.

    Running length 0:00:02.400 (2400 ms)

    Warnings
      0:00:01.500  line 1  "se" isn't in the transcript. It stays unless it's written in and struck.
      0:00:03.000  line 1  "sit" isn't in the transcript. It stays unless it's written in and struck.

    """
  words = table_of("kyl se siis siit sit lähti", 1000)
  expect_edit(words, "Kyl ~~siis~~ siit lähti.\n", CommandResult { stdout })
}

test "a word that's retyped before a colon keeps its sound, and isn't a speaker" with scenarios {
  (retyping, struck) =
    each(("~~Aattelin~~ Ajattelin:", "Aattelin"), ("Ajattelin: ~~Aattelin:~~", "Aattelin:"))
  stdout = """
    Piece  Source in    Source out   Length       Plays at
        1  0:00:00.900  0:00:03.800  0:00:02.900  0:00:00.000

    Script
        1  Aino: Minä kaipasin merta.
           Aino: Ajattelin: nyt riittää.

    Running length 0:00:02.900 (2900 ms)

    Warnings
      0:00:0{if struck == "Aattelin" { "2.500" } else { "3.000" }}  line 2  Nothing is cut for "{struck}", which was retyped or has no timed word.

    """
  text = "Aino: Minä kaipasin merta.\n{retyping} nyt riittää.\n"
  expect_edit(table_of("mä kaipasin merta aattelin nyt riittää", 1000), text, CommandResult {
    stdout,
  })
}

test "a speaker's name that was replaced or shortened isn't printed" with scenarios {
  text = """
    Toimittaja: Miksi muutit?
    ~~Aino Virtanen~~ Tyyne: Minä kaipasin merta.
    ~~Aino:~~ Toimittaja: Entä talvi?
    Tyyne ~~Virtanen~~: Se oli pitkä.
    ~~Toimittaja: No~~ Oliko kylmä?

    """
  stdout = """
    Piece  Source in    Source out   Length       Plays at
        1  0:00:00.900  0:00:05.900  0:00:05.000  0:00:00.000
        2  0:00:06.400  0:00:07.300  0:00:00.900  0:00:05.000

    Script
        1  Toimittaja: Miksi muutit?
           Tyyne: Minä kaipasin merta.
           Toimittaja: Entä talvi?
           Tyyne: Se oli pitkä.
        2  Toimittaja: Oliko kylmä?

    Running length 0:00:05.900 (5900 ms)

    No warnings

    """
  words = table_of("miksi muutit mä kaipasin merta entä talvi se oli pitkä no oliko kylmä", 1000)
  expect_edit(words, text, CommandResult { stdout })
}

// A 16-bit mono recording. At 1,025 samples a second, few times fall right on a sample.
fn tape_of(samples: Int) -> List<u8> {
  wav_of([chunk_of("fmt ", plain_header(1, 16, 1, 1025)), chunk_of("data", letters(2 * samples))])
}

// The speech ends at 640 ms, which is 656 of `tape_of`'s samples.
fn with_tape(tape: [u8], scene: fn()) {
  with_tool(() => {
    write_file("words", "start,end,word\n0.050,0.200,no\n0.400,0.640,joo\n")
    write_file("copy", "~~No~~ joo.\n")
    write_file("tape.wav", tape)
    scene()
  })
}

test "a recording's length, rounded down, serves as --duration" with scenarios {
  (samples, seconds) = each((656, "0.640"), (657, "0.640"), (686, "0.669"), (2050, "2"))
  with_tape(tape_of(samples), () => {
    printed = run_command("words copy --audio tape.wav")
    expect printed.exit_code == 0 and printed == run_command("words copy --duration {seconds}")
  })
}

test "a recording that won't do is refused, with its name and the reason" with scenarios {
  with_tape(tape_of(655), () => {
    command = "words copy --audio"
    expect run_command("{command} tape.wav")
      == refused(1, "tape.wav: it ends at 0:00:00.639, but speech goes on until 0:00:00.640")

    write_file("part.wav", tape_of(680)[..1384])
    expect run_command("{command} part.wav") == refused(1, "part.wav: it's cut short")

    write_file("tape.mp3", "ID3, and then an MP3")
    expect run_command("{command} tape.mp3") == refused(1, "tape.mp3: it isn't a WAV file")
    expect run_command("{command} lost.wav") == refused(2, "lost.wav: no such file or folder")

    write_file("tapes/one.wav", tape_of(656))
    expect run_command("{command} tapes") == refused(2, "tapes: it's a folder")
  })
}

test "--audio doesn't go with --duration" with scenarios {
  with_tape(tape_of(656), () => {
    ran = run_command("words copy --audio tape.wav --duration 0.64")
    expect ran.exit_code == 2 and ran.stdout == "" and ran.stderr.contains("leave out --duration")
  })
}

const write_edit = "words copy --audio tape.wav --out edit.wav"

fn written_edit() -> Map<Text, List<u8>> {
  chunks_in(read_file_bytes("edit.wav") else panic("no edit was written"))
}

fn expect_markers(markers: [(Int, Text)]) {
  chunks = written_edit()
  expect (chunks["cue "], chunks["LIST"]) == cue_chunks(markers)
}

fn all_files() -> Map<Text, List<u8>> { main_host().edit_disk(disk => copy disk.files) }

// Runs a command that mustn't print a list, or make or change any file.
fn expect_refusal(command: Str, exit_code: Int, message: Str) {
  before = all_files()
  ran = run_command(command)
  expect ran.exit_code == exit_code and ran.stdout == "" and ran.stderr.contains(message)
  expect all_files() == before
}

test "--out writes the pieces back to back, and the list is printed too" with scenarios {
  words = """
    start,end,word
    0.200,0.500,se
    0.700,1.000,oli
    1.030,1.300,tota
    1.600,2.000,hyvä
    2.400,2.960,kesä

    """
  stdout = """
    Piece  Source in    Source out   Length       Plays at
        1  0:00:02.300  0:00:03.009  0:00:00.709  0:00:00.000
        2  0:00:00.100  0:00:01.015  0:00:00.915  0:00:00.709
        3  0:00:01.500  0:00:02.100  0:00:00.600  0:00:01.624

    Script
        1  Aino: Kesä.
        2  Aino: Se oli
        3  Aino: hyvä.

    Running length 0:00:02.224 (2224 ms)

    Warnings
      0:00:01.000  line 1  Too tight to cut cleanly: 30 ms between "oli" and "tota".

    """
  played_whole = """
    Piece  Source in    Source out   Length       Plays at
        1  0:00:00.000  0:00:02.222  0:00:02.222  0:00:00.000

    Script
        1  Kesä

    Running length 0:00:02.222 (2222 ms)

    No warnings

    """
  with_tape(tape_of(3085), () => {
    write_file("words", words)
    write_file("copy", "Aino: \{A} Se oli ~~tota~~ hyvä. \{A: Kesä.}\n")
    expect run_command(write_edit) == CommandResult { stdout }
    expect written_edit()["data"].size == 2 * 2278
    expect_markers([(0, "1"), (726, "2"), (1663, "3 tight"), (2278, "end")])

    write_file("words", "start,end,word\n0.000,0.100,kesä\n")
    write_file("copy", "Kesä\n")
    expect run_command("words copy --audio edit.wav --padding 9000")
      == CommandResult { stdout: played_whole }
  })
}

test "a field recorder's file is cut to the sample" with scenarios {
  (header, recorded) = (plain_header(1, 24, 2, 1025), letters(6 * 686))
  tape = wav_of([
    chunk_of("bext", "Haastattelu"),
    chunk_of("fmt ", header),
    chunk_of("data", recorded),
    chunk_of("iXML", "<BWFXML/>"),
  ])
  expected = `{"pieces":[{"source_in_ms":300,"source_out_ms":669,"length_ms":369,"plays_at_ms":0,`
    + `"script":[{"text":"joo."}]}],"running_length_ms":369,"warnings":[]}`
  with_tape(tape, () => {
    expect run_command("{write_edit} --fade 0 --json")
      == CommandResult { stdout: json.pretty(expected) + "\n" }
    expect written_edit()["fmt "] == header and written_edit()["data"] == recorded[6 * 308..]
  })
}

test "an edit with no pieces has no samples" with scenarios {
  with_tape(tape_of(656), () => {
    write_file("copy", "~~No joo.~~")
    expect run_command(write_edit).exit_code == 0
    expect written_edit()["data"].is_empty()
    expect_markers([(0, "end")])
  })
}

test "--out can't be an input, by any path or link" with scenarios {
  path: Path = each("words", "copy", "tape.wav")
  input = path.display()
  with_tape(tape_of(656), () => {
    write_file("folder/other", "")
    main_host().run_function(() => file_details.make_symlink(path, "link"))
    for out in ["{input}", "./{input}", "folder/../{input}", "link"] {
      expect_refusal("words copy --audio tape.wav --out {out}", 2, "overwrite the input {input}")
    }
  })
}

test "a run that's refused or can't write leaves every file as it was" with scenarios {
  has_older_edit = each(false, true)
  with_tape(tape_of(655), () => {
    if has_older_edit { write_file("edit.wav", "older") }
    expect_refusal(write_edit, 1, "tape.wav: it ends at")
    write_file("tape.wav", tape_of(680)[..1384])
    expect_refusal(write_edit, 1, "tape.wav: it's cut short")

    write_file("tape.wav", tape_of(656))
    write_file("folder/other", "")
    expect_refusal("words copy --out edit.wav", 2, "--out needs --audio")
    for out in ["missing/edit.wav", "words/edit.wav", "folder"] {
      expect_refusal("words copy --audio tape.wav --out {out}", 3, "{out}: ")
    }

    main_host().edit_disk(disk => disk.free_bytes = 100)
    expect_refusal(write_edit, 3, "edit.wav: ")
  })
}

test "--out never holds part of an edit, whatever fails" with scenarios {
  with_tape(tape_of(656), () => {
    write_file("edit.wav", "older")
    check_all_or_nothing(write_edit)
  })
}

test "two runs that write one file don't mix their edits" with scenarios {
  with_tape(tape_of(656), () => check_concurrent(write_edit, "{write_edit} --padding 0"))
}

// Returns the samples of the edit, for a recording whose every millisecond is one sample of 100.
fn faded_edit(words: Str, options: Str) -> List<Int> {
  recorded = List.filled(99, 100).flat_map(value => little(value, 2))
  write_file("tape.wav", wav_of([
    chunk_of("fmt ", plain_header(1, 16, 1, 1000)),
    chunk_of("data", recorded),
  ]))
  write_file("words", "start,end,word\n{words}")
  write_file("copy", "no joo")
  expect run_command("{write_edit} {options}").exit_code == 0
  written_edit()["data"].chunks(2).map(bytes => Int(bytes.load_le16(0)))
}

test "a fade lasts 10 ms or as asked, and is shortened to the padding" with scenarios {
  words = "0.003,0.004,no\n0.004,0.005,joo"
  with_tool(() => {
    expect faded_edit(words, "--padding 11")
      == [0, 33, 66, 100, 100, 100, 90, 80, 70, 60, 50, 40, 30, 20, 10, 0]
    expect faded_edit(words, "--padding 3 --fade 2") == [0, 50, 100, 100, 100, 100, 50, 0]
    expect faded_edit(words, "--padding 4 --fade {Int.max_value()}")
      == [0, 33, 66, 100, 100, 75, 50, 25, 0]
    expect faded_edit(words, "--padding 0") == [100, 100]
    expect faded_edit(words, "--padding 1 --fade 0") == [100, 100, 100, 100]
    expect_refusal("{write_edit} --fade -1", 2, "--fade")
  })
}

test "a word that outlasts the piece's last word isn't faded" with scenarios {
  with_tool(() => {
    expect faded_edit("0.002,0.006,no\n0.003,0.004,joo", "--padding 2")
      == [0, 50, 100, 100, 100, 100, 50, 0]
  })
}

test "both sides of a tight pause that a move parts are marked, even at the ends" with scenarios {
  with_tape(tape_of(656), () => {
    write_file("copy", "\{A} No \{A: joo}")
    expect run_command("{write_edit} --min-pause 201").exit_code == 0
    expect_markers([(0, "1 tight"), (348, "2"), (656, "end tight")])
  })
}

test "a strikeout that makes no cut has no fade and no marker" with scenarios {
  with_tape(tape_of(205), () => {
    write_file("words", "start,end,word\n0,0.1,no\n0.1,0.1,tota\n0.1,0.2,joo\n")
    write_file("copy", "no ~~tota~~ joo")
    expect run_command(write_edit).stdout.contains("Too tight")
    expect written_edit()["data"] == letters(2 * 205)
    expect_markers([(0, "1"), (205, "end")])
  })
}

test "the written file is a plain version's of the printed list" (
  speech: Speech,
  tape: Tape,
  spare_samples: u8,
  padding: u8,
  min_pause: u8,
  fade: u8,
  frame: ShortFrame?,
) with scenarios {
  model = Model(speech)
  samples = (model.end_before(speech.size) * tape.rate).ceil_div(1000) + spare_samples
  with_tape(tape.file(samples), () => {
    model.write_files()
    var options = "--json --padding {padding} --min-pause {min_pause}"
    if frame is some(length) { options += " --frame {length}" }
    ran = run_command("{write_edit} {options} --fade {fade}")
    expect ran == run_command("words copy {options} --duration {samples * 1000 / tape.rate}e-3")
    if ran.exit_code != 0 {
      expect ran.stderr.contains("overlaps") and read_file_bytes("edit.wav") is none
      return
    }

    var played = List<u8>(), markers = List<(Int, Text)>(), elapsed = 0, suffix = ""
    for at, piece in json.decode<CutList>(ran.stdout).pieces {
      words = words_in(piece)
      if model.is_tight_before(words[0], min_pause) { suffix = " tight" }
      markers.push((elapsed, "{at + 1}{suffix}"))
      suffix = if model.is_tight_before(words[words.size - 1] + 1, min_pause) {
        " tight"
      } else {
        ""
      }

      played += model.sound_of(piece, tape, fade)
      elapsed = played.size / tape.sample(0).size
    }

    expect written_edit()["data"] == played
    expect_markers(markers + [(elapsed, "end{suffix}")])
  })
}

test "--frame moves each cut to the nearest frame" with scenarios {
  words = """
    start,end,word
    0.530,0.860,miksi
    0.900,1.315,muutit
    1.700,1.900,no
    2.120,2.610,meri
    2.650,3.033,veti
    3.600,3.900,se
    3.950,4.410,riitti

    """
  stdout = """
    Piece  Source in    Source out   Length       Plays at
        1  0:00:03.520  0:00:04.520  0:00:01.000  0:00:00.000
        2  0:00:00.440  0:00:01.400  0:00:00.960  0:00:01.000
        3  0:00:02.040  0:00:03.120  0:00:01.080  0:00:01.960

    Script
        1  Aino: Se riitti.
        2  Toimittaja: Miksi muutit?
        3  Aino: Meri veti.

    Running length 0:00:03.040 (3040 ms)

    No warnings

    """
  text = "\{A}\nToimittaja: Miksi muutit?\nAino: ~~No~~ Meri veti. \{A: Se riitti.}\n"
  expect_edit(words, text, CommandResult { stdout }, "--duration 6 --frame 40")
}

test "the JSON has the moved times too" with scenarios {
  words = """
    start,end,word
    0.250,0.600,se
    0.700,1.000,oli
    1.400,1.700,tota
    2.119,2.601,hyvä

    """
  expected = `{"pieces":[`
    + `{"source_in_ms":160,"source_out_ms":1120,"length_ms":960,"plays_at_ms":0,`
    + `"script":[{"speaker":"Aino","text":"Se oli"}]},`
    + `{"source_in_ms":2000,"source_out_ms":2720,"length_ms":720,"plays_at_ms":960,`
    + `"script":[{"speaker":"Aino","text":"hyvä."}]}],`
    + `"running_length_ms":1680,"warnings":[]}`
  result = CommandResult { stdout: json.pretty(expected) + "\n" }
  expect_edit(words, "Aino: Se oli ~~tota~~ hyvä.\n", result, "--duration 4 --json --frame 40")
}

test "no cut moves past the recording's end" with scenarios {
  words = "start,end,word\n0.100,0.400,no\n0.810,1.490,hiljaista\n"
  stdout = """
    Piece  Source in    Source out   Length       Plays at
        1  0:00:00.720  0:00:01.560  0:00:00.840  0:00:00.000

    Script
        1  Hiljaista.

    Running length 0:00:00.840 (840 ms)

    No warnings

    """
  text = "~~No~~ Hiljaista.\n"
  expect_edit(words, text, CommandResult { stdout }, "--duration 1.59 --frame 40")
}

test "a tight cut that's moved keeps its warning" with scenarios {
  words =
    "start,end,word\n3600.455,3600.800,vene\n3600.870,3601.200,niinku\n3601.700,3602.113,upposi\n"
  stdout = """
    Piece  Source in    Source out   Length       Plays at
        1  1:00:00.300  1:00:00.840  0:00:00.540  0:00:00.000
        2  1:00:01.560  1:00:02.260  0:00:00.700  0:00:00.540

    Script
        1  Aino: Vene
        2  Aino: upposi.

    Running length 0:00:01.240 (1240 ms)

    Warnings
      1:00:00.800  line 1  Too tight to cut cleanly: 70 ms between "vene" and "niinku".

    """
  text = "Aino: Vene ~~niinku~~ upposi.\n"
  expect_edit(words, text, CommandResult { stdout }, "--duration 3700 --padding 150 --frame 20")
}

test "the sound and its markers go by the moved pieces" with scenarios {
  words = """
    start,end,word
    0.200,0.500,se
    0.700,0.950,oli
    1.200,1.300,tota
    1.600,2.000,hyvä
    2.400,2.900,kesä

    """
  stdout = """
    Piece  Source in    Source out   Length       Plays at
        1  0:00:02.320  0:00:03.000  0:00:00.680  0:00:00.000
        2  0:00:00.120  0:00:01.040  0:00:00.920  0:00:00.680
        3  0:00:01.520  0:00:02.120  0:00:00.600  0:00:01.600

    Script
        1  Aino: Kesä.
        2  Aino: Se oli
        3  Aino: hyvä.

    Running length 0:00:02.200 (2200 ms)

    No warnings

    """
  played_whole = """
    Piece  Source in    Source out   Length       Plays at
        1  0:00:00.000  0:00:02.200  0:00:02.200  0:00:00.000

    Script
        1  Kesä

    Running length 0:00:02.200 (2200 ms)

    No warnings

    """
  with_tape(tape_of(3085), () => {
    write_file("words", words)
    write_file("copy", "Aino: \{A} Se oli ~~tota~~ hyvä. \{A: Kesä.}\n")
    expect run_command("{write_edit} --frame 40") == CommandResult { stdout }
    expect written_edit()["data"].size == 2 * 2255
    expect_markers([(0, "1"), (697, "2"), (1640, "3"), (2255, "end")])

    write_file("words", "start,end,word\n0.000,0.100,kesä\n")
    write_file("copy", "Kesä\n")
    expect run_command("words copy --audio edit.wav --padding 9000")
      == CommandResult { stdout: played_whole }
  })
}

test "--frame needs the recording's length, and a whole number of at least 1" with scenarios {
  with_tool(() => {
    for frame in [1, 40] {
      expect_refusal("words copy --frame {frame}", 2, "--frame needs --duration or --audio")
    }

    for frame in ["0", "-40", "33.3", "40ms"] {
      expect_refusal("words copy --duration 3 --frame {frame}", 2, "--frame")
    }
  })
}

test "--frame 1 moves nothing" with scenarios {
  with_tool(() => {
    printed = run_command("words copy --duration 2.651 --frame 1")
    expect printed.exit_code == 0 and printed == run_command("words copy --duration 2.651")
  })
}

test "pieces that meet on a frame are one piece" with scenarios {
  with_tool(() => {
    write_file("words", "start,end,word\n0,0.99,no\n1,1,tota\n1.01,2,joo\n")
    write_file("copy", "no ~~tota~~ joo")
    list = json.decode<CutList>(run_command("words copy --json --duration 2 --frame 40").stdout)
    expect list.pieces.map(piece => (piece.source_in_ms, piece.source_out_ms)) == [(0, 2000)]
  })
}

test "a cut whose pause has no frame stays out of the words, with a warning" with scenarios {
  words = "start,end,word\n0.200,1.005,oli\n1.035,1.300,tota\n1.600,2.010,hyvä\n"
  stdout = """
    Piece  Source in    Source out   Length       Plays at
        1  0:00:00.120  0:00:01.020  0:00:00.900  0:00:00.000
        2  0:00:01.520  0:00:02.030  0:00:00.510  0:00:00.900

    Script
        1  Oli
        2  hyvä.

    Running length 0:00:01.410 (1410 ms)

    Warnings
      0:00:01.005  line 2  Too tight to cut cleanly: 30 ms between "oli" and "tota".
      0:00:01.020  line 2  This cut isn't on a frame, since none begins between "oli" and "tota".
      0:00:02.030  line 3  This cut isn't on a frame, since none begins between "hyvä" and the recording's end.

    """
  text = "Oli\n~~tota~~\nhyvä.\n"
  expect_edit(words, text, CommandResult { stdout }, "--duration 2.03 --frame 40")
}

test "a cut that's off its frame leaves the later cuts on theirs" with scenarios {
  words = "start,end,word\n0.500,1.005,vene\n1.035,1.300,tota\n1.700,2.200,upposi\n"
  text = "Aino: Vene ~~tota~~ upposi.\n"
  stdout = """
    Piece  Source in    Source out   Length       Plays at
        1  0:00:00.400  0:00:01.020  0:00:00.620  0:00:00.000
        2  0:00:01.600  0:00:02.320  0:00:00.720  0:00:00.620

    Script
        1  Aino: Vene
        2  Aino: upposi.

    Running length 0:00:01.340 (1340 ms)

    Warnings
      0:00:01.005  line 1  Too tight to cut cleanly: 30 ms between "vene" and "tota".
      0:00:01.020  line 1  This cut isn't on a frame, since none begins between "vene" and "tota".

    """
  expect_edit(words, text, CommandResult { stdout }, "--duration 3 --frame 40")
}

test "a strikeout that makes no cut needs no frame" with scenarios {
  with_tool(() => {
    write_file("words", "start,end,word\n0,1.01,no\n1.01,1.01,tota\n1.01,2,joo\n")
    write_file("copy", "no ~~tota~~ joo")
    expect run_command("words copy --duration 2 --frame 40") == run_command("words copy")
  })
}

fn expect_moved_list(speech: Speech, padding: u8, frame: ShortFrame, spare_ms: u8) {
  model = Model(speech)
  duration = model.end_before(speech.size) + spare_ms
  with_tool(() => {
    model.write_files()
    command = "words copy --json --padding {padding} --duration {duration}e-3"
    (plain, framed) = (run_command(command), run_command("{command} --frame {frame}"))
    if plain.exit_code != 0 {
      expect framed == plain
      return
    }

    (before, list) = (json.decode<CutList>(plain.stdout), json.decode<CutList>(framed.stdout))
    pieces = model.on_frames(before, frame, duration)
    expect list.pieces.map(piece => (piece.source_in_ms, piece.source_out_ms, words_in(piece)))
      == pieces
    expect list.running_length_ms == pieces.sum(piece => piece.1 - piece.0)

    cuts = Set.of(pieces.map(piece => piece.0) + pieces.map(piece => piece.1)).keys().sorted()
    expect list.warnings.filter(warning => warning.kind is not :off_frame) == before.warnings
    expect list.warnings.filter(warning => warning.kind is :off_frame).map(warning => warning.time)
      == cuts.filter(time => time % frame != 0)
  })
}

test "--frame moves the list's times as a plain version does, and changes nothing else" (
  speech: Speech,
  padding: u8,
  frame: ShortFrame,
  spare_ms: u8,
) with scenarios {
  expect_moved_list(speech, padding, frame, spare_ms)
}

test "--frame does so for any edit of three words that take no time" with scenarios {
  speech = List.filled_by(3, _ => Spoken { pause: each(0, 9), length: 0, fate: each(Fate.all) })
  expect_moved_list(speech, padding: each(0, 100), frame: 8, spare_ms: 9)
}
