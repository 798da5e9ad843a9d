// Tests of the command's options, files and output. They run the real main on a simulated machine,
// by helpers that the other tests of the whole program share.
import json
import tasks
import server/scenarios { CommandResult, main_host, run_command, start_command, write_file }
import ./model { Model, Speech, unlike_words }

const word_table = """
  start,end,word
  0.50,0.80,mä
  0.85,1.10,oon
  1.40,1.70,tota
  1.73,2.10,kesä
  2.10,2.60,mökillä
  """

const marked_copy = "Minä olen ~~tota~~ kesämökillä."

pub fn with_tool(scene: fn()) {
  files = [("words", word_table), ("copy", marked_copy)]
  scenarios.run(main, autostart: false, files: files.map(x => (x.0, x.1.bytes)), scene)
}

pub fn refused(exit_code: u8, message: Str) -> CommandResult {
  CommandResult { exit_code, stderr: "radio-edit: {message}\n" }
}

fn all_files() -> Map<Text, List<u8>> { main_host().edit_disk(disk => copy disk.files) }

// Runs a command that mustn't print a list, or make or change any file.
pub fn expect_refusal(command: Str, exit_code: Int, message: Str) {
  before = all_files()
  ran = run_command(command)
  expect ran.exit_code == exit_code and ran.stdout == "" and ran.stderr.contains(message)
  expect all_files() == before
}

// A word starts every half second, and lasts 300 ms.
pub fn table_of(speech: Str, first_start: Ms = 0) -> Text {
  var table = "start,end,word\n"
  for at, word in speech.words().list() {
    start = first_start + 500 * at
    table += "{start}e-3,{start + 300}e-3,{word}\n"
  }

  table
}

pub fn expect_edit(words: Str, text: Str, result: CommandResult, options: Str = "") {
  with_tool(() => {
    write_file("words", words)
    write_file("copy", text)
    expect run_command("words copy {options}") == result
  })
}

test "an edit is printed" with scenarios {
  stdout = """
    Piece  Source in    Source out   Length       Plays at
        1  0:00:00.400  0:00:01.200  0:00:00.800  0:00:00.000
        2  0:00:01.715  0:00:02.600  0:00:00.885  0:00:00.800

    Script
        1  Minä olen
        2  kesämökillä.

    Running length 0:00:01.685 (1685 ms)

    Warnings
      0:00:01.700  line 1  Too tight to cut cleanly: 30 ms between "tota" and "kesä".

    """
  with_tool(() => { expect run_command("words copy") == CommandResult { stdout } })
}

test "--json prints the edit as JSON" with scenarios {
  expected = `{"pieces":[`
    + `{"source_in_ms":400,"source_out_ms":1200,"length_ms":800,"plays_at_ms":0,`
    + `"script":[{"text":"Minä olen"}]},`
    + `{"source_in_ms":1715,"source_out_ms":2600,"length_ms":885,"plays_at_ms":800,`
    + `"script":[{"text":"kesämökillä."}]}],`
    + `"running_length_ms":1685,`
    + `"warnings":[{"kind":"tight_cut","source_ms":1700,"line":1,`
    + `"message":"Too tight to cut cleanly: 30 ms between \"tota\" and \"kesä\"."}]}`
  stdout = json.pretty(expected) + "\n"
  with_tool(() => {
    expect run_command("words copy --json") == CommandResult { stdout }
  })
}

test "options set the padding, the shortest clean pause and the recording's end" with scenarios {
  with_tool(() => {
    expect run_command("words copy --padding 0").stdout.contains("(1470 ms)")
    expect run_command("words copy --min-pause 30").stdout.ends_with("No warnings\n")
    expect run_command("words copy --duration 2,65").stdout.contains("(1735 ms)")
    expect run_command("words copy --duration 2")
      == refused(1, "words: speech goes on until 0:00:02.600, which is past --duration")
    expect run_command("words copy --duration pitkä")
      == refused(2, "--duration must be a number of seconds")
    expect run_command("words copy --padding -1").exit_code == 2
  })
}

test "files are UTF-8, with or without a byte-order mark" with scenarios {
  latin: List<u8> = marked_copy.chars.map(c => u8(Int(c)))
  utf16: List<u8> = [0xff, 0xfe] + latin.flat_map(byte => [byte, 0])
  saved = each(latin, utf16)
  with_tool(() => {
    write_file("marked", "\u{feff}{marked_copy}")
    expect run_command("words marked") == run_command("words copy")

    write_file("saved", saved)
    expect run_command("words saved") == refused(2, "saved: it isn't UTF-8 text")
  })
}

test "a mistake is reported, and no edit is printed" with scenarios {
  with_tool(() => {
    expect run_command("words missing") == refused(2, "missing: no such file or folder")
    expect run_command("copy words")
      == refused(1, "copy: the first line must name the columns start, end and word")

    write_file("open", "Minä\nolen ~~tota")
    expect run_command("words open") == refused(1, "open: line 2: a strikeout has no closing ~~")

    write_file("crosstalk", word_table.replace("1.40", "1.00"))
    expect run_command("crosstalk copy") == refused(
      1,
      `copy: can't cut at 0:00:01.000, where "oon" overlaps "tota": `
        + "keep, strike or move them together",
    )
  })
}

fn damaged(text: Str, position: u16, new_byte: u8?) -> Text {
  var bytes = copy text.bytes
  index = Int(position) % bytes.size
  if new_byte is some(byte) { bytes[index] = byte } else { bytes.truncate(index) }
  bytes.utf8_lossy()
}

test "damaged input doesn't crash or hang the program" (
  in_words: Bool,
  position: u16,
  new_byte: u8?,
) {
  every_mark = `{A} Aino: [[Minä olen ~~tota~~,]] [yskii] {A: kesämökillä}`
  words = if in_words { damaged(word_table, position, new_byte) } else { word_table }
  text = if in_words { every_mark } else { damaged(every_mark, position, new_byte) }
  _ = tasks.isolated(limits: tasks.Limits { cpu: :total(1s), memory: 1 << 28 }, () => {
    edit_plan = Plan(Recording(word_list.parse(words)), transcript.parse(text), 100) catch _ {
      return 0
    }

    report.as_text(CutList(edit_plan, 80)).size
  })
}

test "a reader that goes away ends the tool with 141" with scenarios {
  with_tool(() => {
    process = start_command("words copy")
    process.close_output()
    expect process.wait_for_exit(1m) == 141
  })
}

test "the text and the JSON have a plain version's times and tight cuts" (
  speech: Speech,
  padding: u8,
  min_pause: u8,
) with scenarios {
  model = Model(speech)
  runs = model.runs()
  cut_before = List
    .filled_by(speech.size, at => at)
    .filter(at => at > 0 and runs.any(((from, to)) => at == from or at == to))

  with_tool(() => {
    model.write_files()
    command = "words copy --padding {padding} --min-pause {min_pause}"
    (as_text, as_json) = (run_command(command), run_command("{command} --json"))
    blocked = cut_before.filter(at => model.pause_before(at) < 0)
    if not blocked.is_empty() {
      expect as_text.exit_code == 1 and as_text.stdout == "" and as_json == as_text
      errors = as_text.stderr.lines()
      expect errors.size == blocked.size
      for line, at in blocked {
        expect errors[line].contains("can't cut at {clock(model.starts[at])}")
        expect errors[line].contains("overlaps \"{unlike_words[at]}\"")
      }

      return
    }

    list = json.decode<CutList>(as_json.stdout)
    lines = as_text.stdout.lines()
    pieces = model.pieces(padding)
    expect list.pieces.size == pieces.size and lines[pieces.size + 1] == ""
    var elapsed: Ms = 0
    for at, (start, end, script) in pieces {
      listed = list.pieces[at]
      wanted = [start, end, end - start, elapsed]
      expect [listed.source_in_ms, listed.source_out_ms, listed.length_ms, listed.plays_at_ms]
        == wanted
      expect lines[at + 1].words().list().join(" ")
        == "{at + 1} {wanted.map(time => clock(time)).join(" ")}"
      expect listed.script.map(paragraph => paragraph.text) == script
      elapsed += end - start
    }

    expect list.running_length_ms == elapsed
    expect lines.has("Running length {clock(elapsed)} ({elapsed} ms)")

    tight = cut_before.filter(at => model.pause_before(at) < min_pause)
    expect list.warnings.map(warning => warning.time) == tight.map(at => model.end_before(at))
    expect lines.filter(line => line.contains("Too tight")).map(line => "{line.trim()}")
      == tight.map(
        at => "{clock(model.end_before(at))}  line 1  Too tight to cut cleanly: {model.pause_before(at)} ms "
          + "between \"{unlike_words[at - 1]}\" and \"{unlike_words[at]}\"."
      )
  })
}
