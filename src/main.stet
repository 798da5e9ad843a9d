// radio-edit WORDS TRANSCRIPT
//
// Exits with 0 if it printed an edit, even one with warnings, with 1 for a mistake in a file, with
// 2 for a wrong option or a file that can't be read, and with 3 for output that can't be written.
import cli
import io
import system
import ./cut_list { CutList }
import ./plan { Plan }
import ./recording { Recording }
import ./report
import ./sound
import ./times { Frame, Ms, clock }
import ./transcript { Transcript }
import ./wav { Wav }
import ./word_list

// Turns the marks on a transcript into a list of cuts for its recording.
data Options {
  words: cli.File,       // the timed words, as CSV, TSV or JSON, with start, end and word
  transcript: cli.File,  // marked with ~~strike~~, [[keep]], {A: move this} and {A} for where to
  padding: Ms = 100,     // the most silence to keep at each end of a piece
  min_pause: Ms = 80,    // warn of a cut in a pause that's shorter than this
  duration: Text?,       // the recording's length, which lets the last word be padded
  json: Bool,            // print JSON, with times in milliseconds
  audio: cli.File?,      // the recording, as a WAV, whose length serves as --duration
  out: cli.File?,        // also write the edit's sound here, as a WAV
  fade: Ms = 10,         // how long each piece of that sound fades in and out, within its padding
  frame: Frame?,         // cut on whole video frames of this length, such as 40 for 25 a second
}
  where audio is none or duration is none, "--audio has its own length, so leave out --duration",
    out is none or audio is not none, "--out needs --audio",
    frame is none or audio is not none or duration is not none,
    "--frame needs --duration or --audio"

Options is cli.Cli {
  words as "WORDS"
  transcript as "TRANSCRIPT"
  padding as "--padding MS"
  min_pause as "--min-pause MS"
  duration as "--duration SECONDS"
  audio as "--audio FILE"
  out as "--out FILE"
  fade as "--fade MS"
  frame as "--frame MS"
}

// Each message is printed on a line of its own.
data Failure { exit_code: u8, messages: List<Text> } where exit_code != 0

fn mistakes_in(file: cli.File, problems: [Text]) -> Failure {
  Failure { exit_code: 1, messages: problems.map(problem => "{file}: {problem}") }
}

fn mistake_in(file: cli.File, problem: Str) -> Failure { mistakes_in(file, [problem]) }

fn cant_start(message: Str) -> Failure { Failure { exit_code: 2, messages: [message] } }

fn cant_write(message: Str) -> Failure { Failure { exit_code: 3, messages: [message] } }

// Word processors and spreadsheets begin their UTF-8 with a byte-order mark.
fn read_text(file: cli.File) -> Text {
  text = io.read_text(file.path()) catch e { fail cant_start("{e.unquoted()}") }
  text.trim_prefix("\u{feff}")
}

fn parse_duration(given: Text?) -> Ms? {
  seconds = try given
  duration =
    times.parse_seconds(seconds) else fail cant_start("--duration must be a number of seconds")
  duration
}

// The recording's sound, and the name that it was given by.
data Audio { file: cli.File, tape: Wav }

fn open_audio(given: cli.File?) -> Audio? {
  file = try given
  tape = wav.open(file.path()) catch e {
    match e {
      wav.Problem(problem) => fail mistake_in(file, problem.message)
      io.Error(error) => fail cant_start(error.unquoted())
    }
  }

  Audio { file, tape }
}

fn read_recording(file: cli.File, duration: Ms?, audio: Audio?) -> Recording {
  text = read_text(file)
  words = word_list.parse(text) catch e { fail mistake_in(file, e.message) }
  Recording(words, audio?.tape.duration() else duration) catch e {
    problem = "speech goes on until {clock(e.speech_end)}"
    short = audio else fail mistake_in(file, "{problem}, which is past --duration")
    fail mistake_in(short.file, "it ends at {clock(short.tape.duration())}, but {problem}")
  }
}

fn read_transcript(file: cli.File) -> Transcript {
  text = read_text(file)
  transcript.parse(text) catch e { fail mistake_in(file, "line {e.line}: {e.message}") }
}

fn describe_overlap(source: Recording, pause: Size) -> Text {
  later = source.words[pause]
  earlier = source.words[..pause].max_by(word => word.end) else panic("it takes two to overlap")
  "can't cut at {clock(later.start)}, where \"{earlier.text}\" overlaps \"{later.text}\": "
    + "keep, strike or move them together"
}

fn check_apart(out: cli.File, input: cli.File) {
  claim if succeeds { io.is_same_file(out.path(), input.path()) returned false }

  // This comes first so that, if the comparison fails, it's the input that's at fault.
  _ = io.stat(out.path()) catch e { fail cant_write(e.unquoted()) }
  is_same = io.is_same_file(out.path(), input.path()) catch e { fail cant_start(e.unquoted()) }
  if is_same {
    fail cant_start("--out {out} would overwrite the input {input}")
  }
}

fn write_sound(out: cli.File, tape: Wav, list: CutList, fade: Ms) {
  sound.write(out.path(), tape, list, fade) catch e {
    match e {
      sound.Unreadable(input) => fail cant_start(input.error.unquoted())
      wav.TooLarge(_) => fail cant_write("{out}: the edit is over the 4 GiB that a WAV holds")
      io.Error(error) => fail cant_write(error.unquoted())
    }
  }
}

fn run(options: Options) -> Text {
  // The output is the list for the plan of these two files, with the options that were given.
  claim before CutList.new(planned, min_pause) {
    min_pause == options.min_pause
      and planned.padding == options.padding
      and planned.frame == (options.frame else 1)
      and (any read_recording(_, _, _) returned recorded { identical(planned.source, recorded) })
      and (any read_transcript(_) returned written { identical(planned.reading.written, written) })
  }

  claim if succeeds {
    any CutList.new(_, _) returned made {
      result == if options.json { made.as_json() } else { report.as_text(made) }
    }
  }

  // The sound is that list's. It goes only to --out, once that's known to be none of the inputs.
  claim before sound.write(path, _, listed, fade) {
    fade == options.fade
      and (any CutList.new(_, _) returned made { identical(listed, made) })
      and options.out is some(out)
      and options.audio is some(recorded)
      and path == out.path()
      and check_apart(out, options.words) returned _
      and check_apart(out, options.transcript) returned _
      and check_apart(out, recorded) returned _
  }

  claim if succeeds and options.out is not none { sound.write returned _ }

  if options.out is some(out) and options.audio is some(recorded) {
    check_apart(out, options.words)
    check_apart(out, options.transcript)
    check_apart(out, recorded)
  }

  audio = open_audio(options.audio)
  source = read_recording(options.words, parse_duration(options.duration), audio)
  written = read_transcript(options.transcript)
  edit_plan = Plan(source, written, options.padding, options.frame else 1) catch e {
    fail mistakes_in(options.transcript, e.pauses.map(pause => describe_overlap(source, pause)))
  }

  list = CutList(edit_plan, options.min_pause)
  if options.out is some(out) and audio is some(opened) {
    write_sound(out, opened.tape, list, options.fade)
  }

  if options.json { list.as_json() } else { report.as_text(list) }
}

fn main() -> u8 {
  // Unless the command line was refused or asked for help, success means that the edit was printed.
  claim if result == 0 and cli.read never failed {
    any run(_) returned printed { io.printed() == printed.bytes }
  }

  claim before io.with_stdout(_) { run returned _ }
  claim never uses files except [files.read, sound.write]

  options = cli.read<Options>("radio-edit") catch e { return cli.report(e) }
  output = run(options) catch e {
    for message in e.messages { Log.line("radio-edit: {system.unquoted_line(message)}") }
    return e.exit_code
  }

  io.with_stdout(print => print(output)) catch e {
    return io.report(3, "radio-edit: the output is incomplete: {e}")
  }

  0
}
