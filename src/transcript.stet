// What the producer's marks ask for. The marks divide her copy into stretches, and this module
// works out which stretches play, and in what order. It knows nothing of the recording.
import unicode
import ./heading
import ./likeness
import ./marks { Mistake, Token }
import ./span { Span }
import ./written_word { Role, WrittenWord }

// The text between one mark and the next, which may have no words. `slot` is its place in the
// running order, or none if it's struck or lies outside the kept passages. It's picked if it plays,
// or would but for a strikeout. The stretches of one strikeout have the same number in `strikeout`.
// So have those of one moved or kept passage in `passage`, which is 0 outside them all.
pub data Stretch { slot: Size?, is_picked: Bool, is_moved: Bool, strikeout: Size?, passage: Size }
  where slot is none or strikeout is none

pub fn Stretch.plays(self) -> Bool { @slot is not none }

// Words and stretches are in the order that they're written, which is that of the recording.
pub data Transcript { words: List<WrittenWord>, stretches: List<Stretch> }
  where stretches.size > 0
    and every word in words { word.stretch < stretches.size }
    and every i in 1..words.size { words[i - 1].stretch <= words[i].stretch }

pub fn Transcript.plays(self, word: WrittenWord) -> Bool { @stretches[word.stretch].plays() }

pub fn Transcript.is_playing_speech(self, word: WrittenWord) -> Bool {
  word.role is :speech and @plays(word)
}

// Each mark ends a stretch and begins the next.
pub fn marks_between(earlier: WrittenWord, later: WrittenWord) -> Size {
  later.stretch - earlier.stretch
}

pub fn Transcript.strikeout_of(self, word: WrittenWord) -> Size? {
  @stretches[word.stretch].strikeout
}

pub fn Transcript.is_struck(self, at: Size) -> Bool { @strikeout_of(@words[at]) is not none }

pub fn Transcript.texts(self, words: Span) -> List<Text> {
  words.slice(@words).map(word => word.text)
}

pub fn Transcript.words_on(self, line: Int) -> Span {
  Span {
    from: @words.partition_point(word => word.line < line),
    to: @words.partition_point(word => word.line <= line),
  }
}

// The words of each strikeout that has any.
pub fn Transcript.strikeouts(self) -> List<Span> {
  var spans = List<Span>(), from: Size = 0
  for run in @words.chunks_by(word => @strikeout_of(word)) {
    if @strikeout_of(run[0]) is not none { spans.push(Span { from, to: from + run.size }) }
    from += run.size
  }

  spans
}

// The same copy, with any words of a name at these positions taken as speech.
pub fn Transcript.with_speech(self, spoken: Set<Size>) -> Transcript {
  claim result.stretches == @stretches and result.words.size == @words.size
  claim every at, word in @words {
    result.words[at] == word
      or (spoken.has(at)
        and word.role is :speaker
        and result.words[at] == WrittenWord { ..word, role: :speech })
  }

  words = List.filled_by(@words.size, at => {
    word = @words[at]
    is_spoken = spoken.has(at) and word.role is :speaker
    WrittenWord { ..word, role: if is_spoken { :speech } else { word.role } }
  })

  Transcript { words, stretches: @stretches }
}

// Whether `rest` has the same marks and the same unstruck words in the same order, and has every
// struck word that isn't at one of the `deleted` positions.
pub spec fn Transcript.lacks_only(self, deleted: Set<Size>, rest: Transcript) -> Bool {
  rest.stretches == @stretches
    and unstruck(rest.words, @stretches) == unstruck(@words, @stretches)
    and every at, word in @words { deleted.has(at) or rest.words.has(word) }
}

spec fn unstruck(words: [WrittenWord], stretches: [Stretch]) -> [WrittenWord] {
  words.filter(word => stretches.get(word.stretch)?.strikeout is none)
}

// The same copy with the struck words at these positions deleted.
pub fn Transcript.without(self, deleted: Set<Size>) -> Transcript {
  require every at, word in @words { not deleted.has(at) or @strikeout_of(word) is not none }
  claim @lacks_only(deleted, result)

  var words = List<WrittenWord>()
  for at, word in @words {
    invariant unstruck(words, @stretches) == unstruck(@words[..at], @stretches)

    if not deleted.has(at) { words.push(word) }
  }

  Transcript { words, stretches: @stretches }
}

pub spec fn Transcript.removes_nothing(self) -> Bool {
  every stretch in @stretches { stretch.slot is not none }
}

pub fn parse(text: Str) -> Transcript {
  var reader = Reader {}
  reader.begin_stretch()
  for token in marks.tokenize(text) { reader.add(token) }
  reader.check_closed()

  has_keeps = reader.stretches.any(open => open.is_kept)
  var stretches = reader.stretches.map(open => Stretch {
    slot: none,
    is_picked: open.is_kept or open.is_moved or not has_keeps,
    is_moved: open.is_moved,
    strikeout: open.strikeout,
    passage: open.passage,
  })

  for slot, at in reader.running_order() {
    if stretches[at].is_picked and stretches[at].strikeout is none { stretches[at].slot = slot }
  }

  Transcript { words: reader.words, stretches }
}

// The marks that are open around a stretch.
data OpenMarks { strikeout: Size?, is_kept: Bool, is_moved: Bool, passage: Size }

data Label { name: Text, line: Int }

fn Label.key(self) -> Text { unicode.name_key(@name) }

fn Label.mistake(self, problem: Str) -> Mistake {
  Mistake { line: @line, message: "passage {@name} {problem}" }
}

type Part = stretch(Size) | placed(Label)

data Passage { label: Label, first_stretch: Size, parts: List<Part> = [] }

type Reader {
  words: List<WrittenWord> = [],
  stretches: List<OpenMarks> = [],
  unmoved: List<Part> = [],
  passages: Map<Text, Passage> = Map(),
  placements: Map<Text, Label> = Map(),
  open_passages: List<Label> = [],
  strike_line: Int? = none,  // Where the open strikeout began.
  closed_strikeouts: Size = 0,
  keep_line: Int? = none,
  first_kept_stretch: Size = 0,
  has_space: Bool = false,  // Whether there's been a space since the last word or placement.
  touches_struck_text: Bool = false,  // Whether the open strikeout has text, with no space since.
  loosely_closed: Int? = none,  // The line of a strikeout that was just closed apart from its text.
}

fn Reader.add(edit self, token: Token) {
  line = token.line
  if token.follows_space {
    @has_space = true
    @touches_struck_text = false
    @loosely_closed = none
  }

  match token.mark {
    :word(text) => return @add_word(
      text,
      if likeness.is_punctuation(text) { :punctuation } else { :speech },
      line,
    )
    :note(text) => return @add_word(text, :note, line)
    :strike => @toggle_strike(token)
    :open_keep => {
      if @keep_line is some(opened) { fail unclosed_keep(opened) }
      @keep_line = line
      @first_kept_stretch = @stretches.size
    }
    :close_keep => {
      if @keep_line is none {
        fail Mistake { line, message: "this ]] closes no kept passage" }
      }

      @keep_line = none
    }
    :open_passage(name) => @open_passage(Label { name, line })
    :close_passage => {
      _ = @open_passages.pop() else fail Mistake { line, message: "this } closes no passage" }
    }
    :place_passage(name) => @place_passage(Label { name, line })
  }

  @begin_stretch()
}

fn Reader.add_word(edit self, text: Str, role: Role, line: Int) {
  // Such a ~~ was meant to open a strikeout. Inside another, it would bring its words back.
  if @loosely_closed.take() is some(opened) and role is :speech { fail unclosed_strike(opened) }
  @touches_struck_text = @strike_line is not none

  follows_space = replace(edit @has_space, false)
  @words.push(WrittenWord { text, role, follows_space, line, stretch: @stretches.size - 1 })
  if text.ends_with(":") {
    stretches = @stretches
    heading.mark_name(edit @words, is_struck: word => stretches[word.stretch].strikeout is not none)
  }
}

fn Reader.toggle_strike(edit self, token: Token) {
  opened = @strike_line else {
    @strike_line = token.line
    return
  }

  // Otherwise two strikeouts that were both left open would strike all the lines between them.
  looks_like_opening = token.follows_space and not token.precedes_space
  if token.line > opened and looks_like_opening { fail unclosed_strike(opened) }
  if not @touches_struck_text { @loosely_closed = opened }
  @touches_struck_text = false
  @strike_line = none
  @closed_strikeouts += 1
}

fn Reader.open_passage(edit self, label: Label) {
  if @passages.has(label.key()) { fail label.mistake("is labeled twice") }
  @passages[label.key()] = Passage { label, first_stretch: @stretches.size }
  @open_passages.push(label)
}

fn Reader.place_passage(edit self, label: Label) {
  if @placements.has(label.key()) { fail label.mistake("is placed twice") }
  @placements[label.key()] = label
  @add_part(:placed(label))
  @has_space = false
}

fn Reader.begin_stretch(edit self) {
  @add_part(:stretch(@stretches.size))
  @stretches.push(OpenMarks {
    strikeout: if @strike_line is none { none } else { @closed_strikeouts },
    is_kept: @keep_line is not none,
    is_moved: not @open_passages.is_empty(),
    passage: @current_passage(),
  })
}

// A passage is numbered by its first stretch. All of a moved one plays, so a keep doesn't divide
// it.
fn Reader.current_passage(self) -> Size {
  if @open_passages.last() is some(label) {
    passage = @passages.get(label.key()) else panic("a passage is stored when it's opened")
    return passage.first_stretch
  }

  if @keep_line is none { 0 } else { @first_kept_stretch }
}

fn Reader.add_part(edit self, part: Part) {
  if @open_passages.last() is some(label) {
    edit passage = @passages.get(label.key()) else panic("a passage is stored when it's opened")
    passage.parts.push(part)
  } else {
    @unmoved.push(part)
  }
}

fn Reader.check_closed(self) {
  if @strike_line is some(line) { fail unclosed_strike(line) }
  if @keep_line is some(line) { fail unclosed_keep(line) }
  if @open_passages.last() is some(label) { fail label.mistake("has no closing }") }
}

fn unclosed_strike(line: Int) -> Mistake {
  Mistake { line, message: "a strikeout has no closing ~~" }
}

fn unclosed_keep(line: Int) -> Mistake {
  Mistake { line, message: "a kept passage has no closing ]]" }
}

// Lists every stretch, with each labeled passage where it's placed.
fn Reader.running_order(self) -> List<Size> {
  for key, label in @placements {
    if not @passages.has(key) {
      fail label.mistake("is placed, but no passage has that label")
    }
  }

  for key, passage in @passages {
    if not @placements.has(key) {
      fail passage.label.mistake("has no place: write \{{passage.label.name}} where it should go")
    }
  }

  var order = List<Size>(), reached = Set<Text>(), pending = @unmoved.reversed()
  while pending.pop() is some(part) {
    match part {
      :stretch(stretch) => order.push(stretch)
      :placed(label) => {
        passage = @passages.get(label.key()) else panic("every placement has a passage")
        reached.add(label.key())
        pending.append(passage.parts.reversed())
      }
    }
  }

  for key, label in @placements {
    if not reached.has(key) {
      fail label.mistake("is placed inside a passage that contains itself")
    }
  }

  order
}
