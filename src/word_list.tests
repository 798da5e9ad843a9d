test "each format gives the same words" {
  first = `{"word": " Hyvää", "start": 0.5, "end": 1.2000000000000002, "probability": 0.9}`
  second = `{"word": "päivää,", "start": 1.25, "end": 2}`
  text = each(
    "start,end,word\n0.5,1.2,Hyvää\n1.25,2,\"päivää,\"\n",
    "Word;Start;End;Speaker\r\nHyvää;0,5;1,2;A\r\npäivää,;1,25;2;A\r\n",
    "start\tend\tword\n0.500\t1.200\tHyvää\n\n1.250\t2.000\tpäivää,",
    " [{first}, {second}]",
    "\{\"words\": [{first}, {second}], \"segments\": [\{\"id\": 0}]}",
    "\{\"segments\": [\{\"words\": [{first}]}, \{\"words\": [{second}]}]}",
  )

  expect parse(text) == [
    TimedWord { text: "Hyvää", start: 500, end: 1200 },
    TimedWord { text: "päivää,", start: 1250, end: 2000 },
  ]
}

test "quotation marks in a tab-separated list are part of the words" {
  words = parse("start\tend\tword\n0\t1\t\"Hei\n1\t2\tvaan\"\n")
  expect words.map(word => word.text) == ["\"Hei", "vaan\""]
}

fn refusal(text: Str) -> Text {
  _ = parse(text) catch e { return e.message }
  "accepted"
}

test "a mistake is reported with its place" {
  expect refusal(each("", "0,1,joo")) == "the first line must name the columns start, end and word"
  expect refusal(each("start,end,word", "[]")) == "there are no timed words"
  expect refusal("start,end,word\n0,1,no\n2,1,joo") == "line 3: the word ends before it starts"
  expect refusal("start,end,word\n-1,1,joo") == `line 2: "-1" isn't a time in seconds`
  expect refusal("start,end,word\n0,1")
    == "a row has a different number of cells than the header, on line 2"
  expect refusal("start,end,word\n0,1,\"Hei\n1,2,vaan\"")
    == "line 2: the word runs over several lines"
  expect refusal(`[{"word": "joo", "start": 2, "end": 1}]`)
    == "word 1: the word ends before it starts"
  expect refusal(`{"words": [{"word": "25"}]}`).contains("words[0].start")
}
