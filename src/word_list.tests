import server/scenarios { CommandResult }
import ./main { expect_edit }

test "each format gives the same words" {
  first = `{"word": " Hyvää", "start": 0.5, "end": 1.2000000000000002, "probability": 0.9}`
  second = `{"word": "päivää,", "start": 1.25, "end": 2}`
  text = each(
    "start,end,word\n0.5,1.2,Hyvää\n1.25,2,\"päivää,\"\n",
    "Word;Start;End;Speaker\r\nHyvää;0,5;1,2;A\r\npäivää,;1,25;2;A\r\n",
    "start\tend\tword\n0.500\t1.200\tHyvää\n\n1.250\t2.000\tpäivää,",
    " [{first}, {second}]",
    "\{\"words\": [{first}, {second}], \"segments\": [\{\"id\": 0}]}",
    "\{\"segments\": [\{\"words\": [{first}]}, \{\"words\": [{second}]}]}",
  )

  expect parse(text) == [
    TimedWord { text: "Hyvää", start: 500, end: 1200 },
    TimedWord { text: "päivää,", start: 1250, end: 2000 },
  ]
}

test "quotation marks in a tab-separated list are part of the words" {
  words = parse("start\tend\tword\n0\t1\t\"Hei\n1\t2\tvaan\"\n")
  expect words.map(word => word.text) == ["\"Hei", "vaan\""]
}

test "a quotation mark with a row of its own doesn't hide the tabs" {
  words = parse("\nstart\tend\tword\n0\t0\t\"\n0\t1\tjoo,\n1\t2\tniin,\n")
  expect words.map(word => word.text) == ["joo,", "niin,"]
}

fn refusal(text: Str) -> Text {
  _ = parse(text) catch e { return e.message }
  "accepted"
}

test "a mistake is reported with its place" {
  expect refusal(each("", "0,1,joo")) == "the first line must name the columns start, end and word"
  expect refusal(each("start,end,word", "[]")) == "there are no timed words"
  expect refusal("start,end,word\n0,1,no\n2,1,joo") == "line 3: the word ends before it starts"
  expect refusal("start,end,word\n-1,1,joo") == `line 2: "-1" isn't a time in seconds`
  expect refusal("start,end,word\n0,1")
    == "a row has a different number of cells than the header, on line 2"
  expect refusal("start,end,word\n0,1,\"Hei\n1,2,vaan\"")
    == "line 2: the word runs over several lines"
  expect refusal(`[{"word": "joo", "start": 2, "end": 1}]`)
    == "word 1: the word ends before it starts"
  expect refusal(`[{"word": "."}, {"word": "joo", "start": 2, "end": 1}]`).starts_with("word 2:")
  expect refusal(`{"words": [{"word": "25"}]}`).contains("words[0].start")
}

table Entry | text: Str  | is_word: Bool {
  word      | "joo,"     | true
  number    | "5."       | true
  percent   | "%"        | true
  euro      | "€"        | true
  degree    | "°"        | true
  equals    | "="        | true
  hash      | "#"        | true
  empty     | ""         | false
  blank     | " \u{a0}"  | false
  invisible | "\u{200b}" | false
  period    | " ."       | false
  comma     | ","        | false
  semicolon | ";"        | false
  quote     | "\""       | false
  several   | "…?” –"    | false
  tilde     | "~"        | false
}

type Format = commas | semicolons | tabs | array | segments

// What isn't a word often has no proper times either.
data Row { entry: Entry, start: u8, length: u8, has_times: Bool }

fn Row.cells(self, no_time: Str) -> (Text, Text, Text) {
  if not @entry.is_word and not @has_times { return (no_time, no_time, @entry.text) }
  ("{@start}", "{Int(@start) + @length}", @entry.text)
}

fn written_as(format: Format, rows: [Row]) -> Text {
  objects = rows.map(row => {
    (start, end, word) = row.cells(no_time: "null")
    "\{\"start\": {start}, \"end\": {end}, \"word\": {json.encode(word)}}"
  })

  match format {
    :commas => as_table(rows, ",")
    :semicolons => as_table(rows, ";")
    :tabs => as_table(rows, "\t")
    :array => "[{objects.join(",")}]"
    :segments => "\{\"segments\": [{objects.map(one => "\{\"words\": [{one}]}").join(",")}]}"
  }
}

fn as_table(rows: [Row], separator: Str) -> Text {
  var text = ["start", "end", "word"].join(separator)
  for row in rows {
    (start, end, word) = row.cells(no_time: "")
    needs_quotes = separator != "\t" and (word.contains(separator) or word.has('"'))
    cell = if needs_quotes { "\"{word.replace("\"", "\"\"")}\"" } else { word }
    text += "\n{start}{separator}{end}{separator}{cell}"
  }

  text
}

test "a list gives just its words, whatever other entries it has" (
  format: Format,
  rows: List<Row>,
) {
  words = rows.filter(row => row.entry.is_word).map(row => TimedWord {
    text: row.entry.text,
    start: 1000 * Int(row.start),
    end: 1000 * (Int(row.start) + row.length),
  })

  if words.is_empty() {
    expect refusal(written_as(format, rows)) == "there are no timed words"
  } else {
    expect parse(written_as(format, rows)) == words
  }
}

test "rows for spaces and periods leave the pauses to cut in" with scenarios {
  words = """
    start,end,word
    0.000,0.300,se
    0.300,0.500,
    0.500,0.800,oli
    0.800,0.800,.
    0.800,1.000,
    1.000,1.300,tota
    1.300,1.500,
    1.500,1.800,hyvä
    1.800,1.900,.

    """
  stdout = """
    Piece  Source in    Source out   Length       Plays at
        1  0:00:00.000  0:00:00.900  0:00:00.900  0:00:00.000
        2  0:00:01.400  0:00:01.800  0:00:00.400  0:00:00.900

    Script
        1  Se oli.
        2  hyvä.

    Running length 0:00:01.300 (1300 ms)

    No warnings

    """
  expect_edit(words, "Se oli. ~~Tota~~ hyvä.\n", CommandResult { stdout })
}

test "a kept passage is cut from a word list in Whisper's segments" with scenarios {
  words = """
    \{"segments": [
      \{"words": [
        \{"word": " miksi", "start": 1.0, "end": 1.3},
        \{"word": " muutit", "start": 1.5, "end": 1.8}
      ]},
      \{"words": [
        \{"word": " no", "start": 2.0, "end": 2.3},
        \{"word": " mä", "start": 2.5, "end": 2.8},
        \{"word": " kaipasin", "start": 3.0, "end": 3.3},
        \{"word": " merta", "start": 3.5, "end": 3.8},
        \{"word": " se", "start": 4.0, "end": 4.3},
        \{"word": " riitti", "start": 4.5, "end": 4.8}
      ]}
    ]}

    """
  text = "Toimittaja: Miksi muutit?\nAino: [[~~No~~ Minä kaipasin merta.]] Se riitti.\n"
  stdout = """
    Piece  Source in    Source out   Length       Plays at
        1  0:00:02.400  0:00:03.900  0:00:01.500  0:00:00.000

    Script
        1  Aino: Minä kaipasin merta.

    Running length 0:00:01.500 (1500 ms)

    No warnings

    """
  expect_edit(words, text, CommandResult { stdout })
}

test "a passage moves out of another, by a word list with decimal commas" with scenarios {
  words = """
    start;end;word
    1,000;1,300;miksi
    1,500;1,800;muutit
    2,000;2,300;meri
    2,500;2,800;veti
    3,000;3,300;aina
    3,500;3,800;se
    4,000;4,300;riitti

    """
  text = "\{b}\nToimittaja: Miksi muutit?\nAino: \{A: Meri \{B: veti} aina.} Se riitti. \{A}\n"
  stdout = """
    Piece  Source in    Source out   Length       Plays at
        1  0:00:02.400  0:00:02.900  0:00:00.500  0:00:00.000
        2  0:00:00.900  0:00:01.900  0:00:01.000  0:00:00.500
        3  0:00:03.400  0:00:04.300  0:00:00.900  0:00:01.500
        4  0:00:01.900  0:00:02.400  0:00:00.500  0:00:02.400
        5  0:00:02.900  0:00:03.400  0:00:00.500  0:00:02.900

    Script
        1  Aino: veti
        2  Toimittaja: Miksi muutit?
        3  Aino: Se riitti.
        4  Aino: Meri
        5  Aino: aina.

    Running length 0:00:03.400 (3400 ms)

    No warnings

    """
  expect_edit(words, text, CommandResult { stdout })
}
