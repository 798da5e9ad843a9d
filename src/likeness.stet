// Decides whether two spellings could be the same speech.
import unicode
import ./edit_distance
import ./span { Span }

// The most words that may be one word on the other side.
pub const max_compound: u8 = 4

// Signs such as % count as punctuation in Unicode, but they're read aloud.
fn is_sounded(c: Char) -> Bool {
  unicode.is_letter(c)
    or unicode.is_digit(c)
    or c is '%' | '&' | '§' | '@' | '+'
    or unicode.category(c) is :currency_symbol | :other_number
}

pub fn is_punctuation(word: Str) -> Bool { not word.chars.any(is_sounded) }

// Whether an entry of the word list stands for no sound. A sign such as = or ° is often only
// punctuation in a transcript, but if it has a time of its own, it was read aloud.
pub fn is_silence(entry: Str) -> Bool { not entry.chars.any(c => is_sounded(c) or is_sign(c)) }

fn is_sign(c: Char) -> Bool {
  c is '#' | '‰' or (c != '~' and unicode.category(c) is :math_symbol | :other_symbol)
}

pub fn ends_in_punctuation(word: Str) -> Bool { word.chars.last() is some(c) and not is_sounded(c) }

// A word without its case and punctuation. A sign such as = that stands alone is its own key, since
// the word list may give it a time.
fn key(word: Str) -> Text {
  var sounded = ""
  for c in unicode.name_key(word).chars {
    if is_sounded(c) { sounded.push_char(c) }
  }

  if sounded.is_empty() { word } else { sounded }
}

// The keys of a list of words, end to end, so that several words can be compared as one compound.
pub type Spellings { letters: List<Char>, starts: List<Size> }

pub fn Spellings.new(words: [Text]) -> Spellings {
  var letters = List<Char>(), starts: List<Size> = [0]
  for word in words {
    letters.append(key(word).char_list())
    starts.push(letters.size)
  }

  Spellings { letters, starts }
}

pub fn Spellings.count(self) -> Size { @starts.size - 1 }

pub fn Spellings.keys(self) -> List<[Char]> { List.filled_by(@count(), at => @joined(at, at + 1)) }

pub fn Spellings.as_one(self, words: Span) -> [Char] { @joined(words.from, words.to) }

pub fn Spellings.joined(self, from: Size, to: Size) -> [Char] {
  @letters[@starts[from]..@starts[to]]
}

// 0 is the same spelling, and 5 means that half of the letters differ.
pub type Difference = Int where 0 <= it <= 5

// Compares two runs of words as if each were one word. Returns none if they aren't alike, which
// is when over half of the letters differ, or over a third for a compound.
pub fn difference(a: Spellings, a_span: Span, b: Spellings, b_span: Span) -> Difference? {
  a_letters = a.as_one(a_span)
  b_letters = b.as_one(b_span)
  longer = max(a_letters.size, b_letters.size)
  is_compound = a_span.count() > 1 or b_span.count() > 1
  edits = try edit_distance.at_most(
    a_letters,
    b_letters,
    if is_compound { longer / 3 } else { longer / 2 },
  )
  if has_spare_word(a, a_span, b_letters, edits) or has_spare_word(b, b_span, a_letters, edits) {
    return none
  }

  if edits == 0 { 0 } else { 1 + 8 * edits / longer }
}

// The same, for a few words that have no `Spellings` yet.
pub fn between(a: [Text], b: [Text]) -> Difference? {
  difference(Spellings(a), Span { from: 0, to: a.size }, Spellings(b), Span { from: 0, to: b.size })
}

// Whether at most two thirds of the letters differ. That's too little to call the words a match.
pub fn is_faintly_alike(a: Spellings, a_span: Span, b: Spellings, b_span: Span) -> Bool {
  a_letters = a.as_one(a_span)
  b_letters = b.as_one(b_span)
  longer = max(a_letters.size, b_letters.size)
  edit_distance.at_most(a_letters, b_letters, longer * 2 / 3) is not none
}

// A word at either end is no part of a compound if the rest are closer to it without that word.
// Otherwise a long word would swallow a short neighbor.
fn has_spare_word(words: Spellings, span: Span, compound: [Char], edits: Int) -> Bool {
  if span.count() < 2 or edits == 0 { return false }
  [words.joined(span.from + 1, span.to), words.joined(span.from, span.to - 1)].any(
    rest => edit_distance.at_most(rest, compound, edits - 1) is not none
  )
}
