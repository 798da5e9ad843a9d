// Reads a list of timed words, as a table or as a speech recognizer's JSON. Entries for spaces
// and punctuation are silence, and are skipped before their times are read.
import csv
import json
import unicode
import ./likeness
import ./recording { TimedWord }
import ./times { Ms }

pub data Invalid { message: Text }

pub fn parse(text: Str) -> List<TimedWord> {
  is_json = text.trim_start().get(0) is some('{' | '[')
  words = (if is_json { parse_json(text) } else { parse_table(text) }) catch e {
    match e {
      Invalid(invalid) => fail invalid
      json.Error(problem) => fail Invalid { message: "{problem}" }
      csv.ParseError(problem) => fail Invalid { message: "{problem}" }
    }
  }

  if words.is_empty() { fail Invalid { message: "there are no timed words" } }
  words
}

fn parse_table(text: Str) -> List<TimedWord> {
  // Between tabs, quotation marks are the speaker's. Read as CSV's, they would swallow whole rows.
  separator = if has_tabbed_heading(text) { '\t' } else { csv.guess_separator(text) }
  leniency = csv.Leniency { quotes: if separator == '\t' { :off } else { :strict } }
  strict_text = csv.repair(text, separator, leniency)

  var reader = csv.named_reader(strict_text, separator)
  start = find_column(reader.names, "start")
  end = find_column(reader.names, "end")
  word = find_column(reader.names, "word")

  var words = List<TimedWord>()
  while reader.next() {
    row = reader.row
    if likeness.is_silence(row[word]) { continue }
    words.push(timed_word(row[word], row[start], row[end], place: "line {reader.line}"))
  }

  words
}

// The guess reads the first rows as CSV, so a quotation mark among them can mislead it.
fn has_tabbed_heading(text: Str) -> Bool {
  (heading, _) = text.trim_start().cut('\n')
  heading.split('\t').any(name => name.trim().equals_no_case_ascii("start"))
}

fn find_column(headings: [Text], name: Str) -> Size {
  headings.find_where(heading => heading.trim().equals_no_case_ascii(name))
    else fail Invalid { message: "the first line must name the columns start, end and word" }
}

fn parse_json(text: Str) -> List<TimedWord> {
  document = json.parse(text)
  var words = List<TimedWord>(), entries = 0
  for list in json_word_lists(document.root()) {
    for entry in list.items() {
      entries += 1
      word = entry.at("word").text()
      if likeness.is_silence(word) { continue }

      start = entry.at("start").float()
      end = entry.at("end").float()
      words.push(timed_word(word, "{start}", "{end}", place: "word {entries}"))
    }
  }

  words
}

// The words are the whole document, its member "words", or that member of each of its segments.
fn json_word_lists(root: json.Node) -> List<json.Node> {
  if root.as_list() is not none { return [root] }
  if root.at("words").has_value() or not root.at("segments").has_value() {
    return [root.at("words")]
  }

  root.at("segments").items().map(segment => segment.at("words"))
}

fn timed_word(text: Str, start_text: Str, end_text: Str, place: Str) -> TimedWord {
  start = parse_time(start_text, place)
  end = parse_time(end_text, place)
  if end < start {
    fail Invalid { message: "{place}: the word ends before it starts" }
  }

  word = unicode.trim(text)
  if word.has('\n') {
    fail Invalid { message: "{place}: the word runs over several lines" }
  }

  TimedWord { text: word, start, end }
}

fn parse_time(text: Str, place: Str) -> Ms {
  times.parse_seconds(text)
    else fail Invalid { message: "{place}: \"{text}\" isn't a time in seconds" }
}
