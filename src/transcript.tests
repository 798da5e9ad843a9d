// The written words that play, in their running order.
fn edited(text: Str) -> Text {
  transcript = parse(text)
  transcript.words
    .filter_map(word => transcript.stretches[word.stretch].slot.map(slot => (slot, word.text)))
    .sorted_by(pair => pair.0)
    .map(pair => pair.1)
    .join(" ")
}

test "whatever isn't struck plays" {
  expect edited("") == ""
  expect edited("a b\nc") == "a b c"
  expect edited("a ~~b\n\nc~~ d ~~e ~~f") == "a d f"
}

test "with kept passages, only they and the moved ones play" {
  expect edited("a [[b ~~c~~ d]] e [[f]]") == "b d f"
  expect edited(`{x} a [[b]] c {x: d ~~e~~}`) == "d b"
  expect edited("~~a [[b~~ c]]") == "c"
}

test "a passage plays where it's placed" {
  expect edited(`a {x: b c} d {x} e`) == "a d b c e"
  expect edited(`{Ä} a {ä: b}`) == "b a"
  expect edited(`{y} a {x: b {y: c} d} e {x}`) == "c a e b d"
  expect edited(`{x: a {y} b} c {y: d} {x}`) == "c a d b"
  expect edited(`~~a {x} b~~ c {x: d}`) == "d c"
}

test "speakers, notes and loose punctuation are told from speech" {
  expect parse("Puhuja 2: Näin: – [nauraa]\nHän sanoi: joo").words.map(word => word.role)
    == [:speaker, :speaker, :speech, :punctuation, :note, :speech, :speech, :speech]
}

fn refusal(text: Str) -> Text {
  _ = parse(text) catch e { return "{e.line}: {e.message}" }
  "accepted"
}

test "marks that don't pair up are refused" {
  expect refusal("a\n~~b\nc") == "2: a strikeout has no closing ~~"
  expect refusal("a ~~b c\nd ~~e f") == "1: a strikeout has no closing ~~"
  expect refusal(each("[[a", "[[a\n[[b]]")) == "1: a kept passage has no closing ]]"
  expect refusal("a]]") == "1: this ]] closes no kept passage"
  expect refusal("a}") == "1: this } closes no passage"
  expect refusal(`{x} {x: a`) == "1: passage x has no closing }"
}

test "a move that would lose or repeat a passage is refused" {
  expect refusal(`{x: a}`) == `1: passage x has no place: write {x} where it should go`
  expect refusal(`a {x}`) == "1: passage x is placed, but no passage has that label"
  expect refusal(`{x} {x: a} {x}`) == "1: passage x is placed twice"
  expect refusal(`{x} {x: a} {X: b}`) == "1: passage X is labeled twice"
  expect refusal(each(`{x: a {x}}`, `{y: a {x}} {x: b {y}}`))
    == "1: passage x is placed inside a passage that contains itself"
}
