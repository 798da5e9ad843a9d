test "each format gives the same words" {
  first = `{"word": " Hyvää", "start": 0.5, "end": 1.2000000000000002, "probability": 0.9}`
  second = `{"word": "päivää,", "start": 1.25, "end": 2}`
  text = each(
    "start,end,word\n0.5,1.2,Hyvää\n1.25,2,\"päivää,\"\n",
    "Word;Start;End;Speaker\r\nHyvää;0,5;1,2;A\r\npäivää,;1,25;2;A\r\n",
    "start\tend\tword\n0.500\t1.200\tHyvää\n\n1.250\t2.000\tpäivää,",
    " [{first}, {second}]",
    "\{\"words\": [{first}, {second}], \"segments\": [\{\"id\": 0}]}",
    "\{\"segments\": [\{\"words\": [{first}]}, \{\"words\": [{second}]}]}",
  )

  expect parse(text) == [
    TimedWord { text: "Hyvää", start: 500, end: 1200 },
    TimedWord { text: "päivää,", start: 1250, end: 2000 },
  ]
}

test "quotation marks in a tab-separated list are part of the words" {
  words = parse("start\tend\tword\n0\t1\t\"Hei\n1\t2\tvaan\"\n")
  expect words.map(word => word.text) == ["\"Hei", "vaan\""]
}

test "a quotation mark with a row of its own doesn't hide the tabs" {
  words = parse("\nstart\tend\tword\n0\t0\t\"\n0\t1\tjoo,\n1\t2\tniin,\n")
  expect words.map(word => word.text) == ["joo,", "niin,"]
}

fn refusal(text: Str) -> Text {
  _ = parse(text) catch e { return e.message }
  "accepted"
}

test "a mistake is reported with its place" {
  expect refusal(each("", "0,1,joo")) == "the first line must name the columns start, end and word"
  expect refusal(each("start,end,word", "[]")) == "there are no timed words"
  expect refusal("start,end,word\n0,1,no\n2,1,joo") == "line 3: the word ends before it starts"
  expect refusal("start,end,word\n-1,1,joo") == `line 2: "-1" isn't a time in seconds`
  expect refusal("start,end,word\n0,1")
    == "a row has a different number of cells than the header, on line 2"
  expect refusal("start,end,word\n0,1,\"Hei\n1,2,vaan\"")
    == "line 2: the word runs over several lines"
  expect refusal(`[{"word": "joo", "start": 2, "end": 1}]`)
    == "word 1: the word ends before it starts"
  expect refusal(`[{"word": "."}, {"word": "joo", "start": 2, "end": 1}]`).starts_with("word 2:")
  expect refusal(`{"words": [{"word": "25"}]}`).contains("words[0].start")
}

table Entry | text: Str  | is_word: Bool {
  word      | "joo,"     | true
  number    | "5."       | true
  percent   | "%"        | true
  euro      | "€"        | true
  degree    | "°"        | true
  equals    | "="        | true
  hash      | "#"        | true
  empty     | ""         | false
  blank     | " \u{a0}"  | false
  invisible | "\u{200b}" | false
  period    | " ."       | false
  comma     | ","        | false
  semicolon | ";"        | false
  quote     | "\""       | false
  several   | "…?” –"    | false
  tilde     | "~"        | false
}

type Format = commas | semicolons | tabs | array | segments

// What isn't a word often has no proper times either.
data Row { entry: Entry, start: u8, length: u8, has_times: Bool }

fn Row.cells(self, no_time: Str) -> (Text, Text, Text) {
  if not @entry.is_word and not @has_times { return (no_time, no_time, @entry.text) }
  ("{@start}", "{Int(@start) + @length}", @entry.text)
}

fn written_as(format: Format, rows: [Row]) -> Text {
  objects = rows.map(row => {
    (start, end, word) = row.cells(no_time: "null")
    "\{\"start\": {start}, \"end\": {end}, \"word\": {json.encode(word)}}"
  })

  match format {
    :commas => as_table(rows, ",")
    :semicolons => as_table(rows, ";")
    :tabs => as_table(rows, "\t")
    :array => "[{objects.join(",")}]"
    :segments => "\{\"segments\": [{objects.map(one => "\{\"words\": [{one}]}").join(",")}]}"
  }
}

fn as_table(rows: [Row], separator: Str) -> Text {
  var text = ["start", "end", "word"].join(separator)
  for row in rows {
    (start, end, word) = row.cells(no_time: "")
    needs_quotes = separator != "\t" and (word.contains(separator) or word.has('"'))
    cell = if needs_quotes { "\"{word.replace("\"", "\"\"")}\"" } else { word }
    text += "\n{start}{separator}{end}{separator}{cell}"
  }

  text
}

test "a list gives just its words, whatever other entries it has" (
  format: Format,
  rows: List<Row>,
) {
  words = rows.filter(row => row.entry.is_word).map(row => TimedWord {
    text: row.entry.text,
    start: 1000 * Int(row.start),
    end: 1000 * (Int(row.start) + row.length),
  })

  if words.is_empty() {
    expect refusal(written_as(format, rows)) == "there are no timed words"
  } else {
    expect parse(written_as(format, rows)) == words
  }
}
