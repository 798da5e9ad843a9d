import server/scenarios
import ./main { expect_edit, refused, table_of }

// The written words that play, in their running order.
fn edited(text: Str) -> Text {
  transcript = parse(text)
  transcript.words
    .filter_map(word => transcript.stretches[word.stretch].slot.map(slot => (slot, word.text)))
    .sorted_by(pair => pair.0)
    .map(pair => pair.1)
    .join(" ")
}

test "whatever isn't struck plays" {
  expect edited("") == ""
  expect edited("a b\nc") == "a b c"
  expect edited("a ~~b\n\nc~~ d ~~e ~~ f") == "a d f"
}

test "with kept passages, only they and the moved ones play" {
  expect edited("a [[b ~~c~~ d]] e [[f]]") == "b d f"
  expect edited(`{x} a [[b]] c {x: d ~~e~~}`) == "d b"
  expect edited("~~a [[b~~ c]]") == "c"
}

test "a passage plays where it's placed" {
  expect edited(`a {x: b c} d {x} e`) == "a d b c e"
  expect edited(`{Ä} a {ä: b}`) == "b a"
  expect edited(`{y} a {x: b {y: c} d} e {x}`) == "c a e b d"
  expect edited(`{x: a {y} b} c {y: d} {x}`) == "c a d b"
  expect edited(`~~a {x} b~~ c {x: d}`) == "d c"
}

test "speakers, notes and loose punctuation are told from speech" {
  expect parse("Puhuja 2: Näin: – [nauraa]\nHän sanoi: joo").words.map(word => word.role)
    == [:speaker, :speaker, :speech, :punctuation, :note, :speech, :speech, :speech]
}

fn name_in(text: Str) -> Text {
  parse(text).words.filter(word => word.role is :speaker).map(word => word.text).join(" ")
}

test "a time is only a timestamp beside a speaker's name" {
  expect edited("[00:12] Aino (00:13): 12:30 [00:14]") == "Aino: 12:30 [00:14]"
  expect edited("12:30 lähdin: joo") == "12:30 lähdin: joo"
  expect name_in("00:12: Aino: joo") == "Aino:"
  expect name_in("00:12: joo") == "00:12:"
  expect name_in(each("[00:12]: joo", "(12) Aino:", "Aino (1:x):", "Aino :", "No [hm] Aino:")) == ""
}

fn refusal(text: Str) -> Text {
  _ = parse(text) catch e { return "{e.line}: {e.message}" }
  "accepted"
}

test "marks that don't pair up are refused" {
  expect refusal("a\n~~b\nc") == "2: a strikeout has no closing ~~"
  expect refusal("a ~~b c\nd ~~e f") == "1: a strikeout has no closing ~~"
  expect refusal(each("[[a", "[[a\n[[b]]")) == "1: a kept passage has no closing ]]"
  expect refusal("a]]") == "1: this ]] closes no kept passage"
  expect refusal("a}") == "1: this } closes no passage"
  expect refusal(`{x} {x: a`) == "1: passage x has no closing }"
}

test "a ~~ directly before a word only closes a strikeout whose text touches it" {
  open = each(
    "~~a ~~b",
    "~~~~a~~ b~~",
    "a~~~~b",
    "~~a ~~[[b]]",
    "~~a\n~~b",
    "~~a [[~~b~~]] c~~",
    `~~a {x}~~b {x: c}`,
  )
  expect refusal(open) == "1: a strikeout has no closing ~~"
  expect edited(each("~~a~~b", "~~c\na.~~b", "~~a [hm]~~b", "~~a~~~~c~~b", "[[~~a]]~~[[b]]")) == "b"
  expect edited(`{x} ~~{x: a}~~b`) == "b"
  expect edited("~~a ~~, b") == ", b"
}

test "a strikeout around an earlier one is refused" with scenarios {
  answer = each(
    "~~Mun naapuri ~~Matti Virtanen~~ varasti sen veneen.~~",
    "~~~~Mun~~ naapuri~~ Matti Virtanen varasti sen veneen.",
    "~~Mun ~~naapuri Matti Virtanen varasti sen veneen.",
  )
  expect_edit(
    table_of("miksi muutit mun naapuri matti virtanen varasti sen veneen meri veti", 1000),
    "Toimittaja: Miksi muutit?\nAino: {answer} Meri veti.\n",
    refused(1, "copy: line 2: a strikeout has no closing ~~"),
  )
}

test "a strikeout that ends inside a note doesn't run on" {
  expect refusal("~~no [nauraa~~] hyvä asia [~~yskii] tota~~ joo")
    == "1: a note can't hold a mark, so put the mark outside its brackets"
}

test "however three runs of words are struck, none of them plays unless the copy is refused" {
  runs = List.filled_by(3, _ => each((0, 1), (0, 2), (0, 3), (1, 2), (1, 3), (2, 3), (3, 4)))
  space = each(" ", ", ", "\n", " [yskii] ")
  words = ["a", "”B”", "25", "ö"]
  text = List
    .filled_by(words.size, at => {
      (opened, closed) = (runs.count(run => run.0 == at), runs.count(run => run.1 == at + 1))
      "~~".repeat(opened) + words[at] + "~~".repeat(closed)
    })
    .join(space)

  times_struck = List.filled_by(words.size, at => runs.count(run => run.0 <= at < run.1))
  if times_struck.any(times => times > 1) and refusal(text).ends_with("no closing ~~") { return }

  played = edited(text)
  for at, word in words {
    expect (text, word, played.contains(word)) == (text, word, times_struck[at] == 0)
  }
}

test "a move that would lose or repeat a passage is refused" {
  expect refusal(`{x: a}`) == `1: passage x has no place: write {x} where it should go`
  expect refusal(`a {x}`) == "1: passage x is placed, but no passage has that label"
  expect refusal(`{x} {x: a} {x}`) == "1: passage x is placed twice"
  expect refusal(`{x} {x: a} {X: b}`) == "1: passage X is labeled twice"
  expect refusal(each(`{x: a {x}}`, `{y: a {x}} {x: b {y}}`))
    == "1: passage x is placed inside a passage that contains itself"
}

type Stroke = word | strike | keep | open | close | place

// One word or placement. `inside` is the innermost passage around it.
data Item { inside: Int?, word: Text = "", placed: Int? = none, is_struck: Bool, is_kept: Bool }

// Passages and placements are each numbered as they come, so either may be first.
type Draft {
  text: Text = "",
  items: List<Item> = [],
  is_striking: Bool = false,
  is_keeping: Bool = false,
  open: List<Int> = [],
  opened: Int = 0,
  placed: Int = 0,
}

fn Draft.add(edit self, stroke: Stroke) {
  item = Item { inside: @open.last(), is_struck: @is_striking, is_kept: @is_keeping }
  match stroke {
    :word => {
      word = "w{@items.size}"
      @text += " {word} "
      @items.push(Item { ..item, word })
    }
    :strike => {
      @text += "~~"
      @is_striking = not @is_striking
    }
    :keep => {
      @text += if @is_keeping { "]]" } else { "[[" }
      @is_keeping = not @is_keeping
    }
    :open => {
      @text += "\{{@opened}:"
      @open.push(@opened)
      @opened += 1
    }
    :close => if @open.pop() is not none { @text += "}" }
    :place => {
      @text += "\{{@placed}}"
      @items.push(Item { ..item, placed: @placed })
      @placed += 1
    }
  }
}

// Closes every mark, and gives every passage a place and every place a passage.
fn Draft.finish(edit self) {
  if @is_striking { @add(:strike) }
  if @is_keeping { @add(:keep) }
  while @opened < @placed { @add(:open) }
  while not @open.is_empty() { @add(:close) }
  while @placed < @opened { @add(:place) }
}

fn Draft.items_in_order(self, passage: Int?) -> List<Item> {
  @items.filter(item => item.inside == passage).flat_map(item => {
    var items: List<Item> = [item]
    if item.placed is not none { items += @items_in_order(item.placed) }
    items
  })
}

test "any mix of marks plays what a plain version does" (strokes: List<Stroke>) {
  var draft = Draft {}
  for stroke in strokes { draft.add(stroke) }
  draft.finish()

  items = draft.items_in_order(none)
  if items.size < draft.items.size {
    expect refusal(draft.text).ends_with("is placed inside a passage that contains itself")
    return
  }

  played = items.filter(item => {
    is_picked = item.is_kept or item.inside is not none or not strokes.has(:keep)
    item.placed is none and is_picked and not item.is_struck
  })

  expect edited(draft.text) == played.map(item => item.word).join(" ")
}
