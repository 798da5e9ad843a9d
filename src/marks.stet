// Splits a marked transcript into its words and its marks.
import unicode

// A mistake in the marks, which the producer has to mend.
pub data Mistake { line: Int, message: Text }

pub type Mark =
  | word(Text)
  | note(Text)           // [laughs]
  | strike               // ~~, which both opens and closes
  | open_keep            // [[
  | close_keep           // ]]
  | open_passage(Text)   // {A:
  | close_passage        // }
  | place_passage(Text)  // {A}

pub data Token { mark: Mark, line: Int, follows_space: Bool, precedes_space: Bool }

pub fn tokenize(text: Str) -> List<Token> {
  var tokens = List<Token>()
  for index, line_text in with_plain_line_breaks(text).lines() {
    var rest = line_text
    loop {
      (space, unread) = unicode.split_prefix_where(rest, c => c.is_space())
      if unread.is_empty() { break }
      follows_space = not space.is_empty() or rest.size == line_text.size
      (mark, size) = first_mark(unread, line: index + 1)
      rest = unread[size..]
      precedes_space = rest.chars.first().map(c => c.is_space()) else true
      tokens.push(Token { mark, line: index + 1, follows_space, precedes_space })
    }
  }

  tokens
}

// Word processors end lines and pages in all of these ways.
fn with_plain_line_breaks(text: Str) -> Text {
  var plain = text.replace("\r\n", "\n")
  for line_break in ["\r", "\u{b}", "\u{c}", "\u{85}", "\u{2028}", "\u{2029}"] {
    plain = plain.replace(line_break, "\n")
  }

  plain
}

// Returns the mark that the text begins with, and its size in bytes.
fn first_mark(text: Str, line: Int) -> (Mark, Int) {
  match text.bytes {
    ['~', '~', ..] => (:strike, 2)
    ['[', '[', ..] => (:open_keep, 2)
    [']', ']', ..] => (:close_keep, 2)
    ['[', ..] => first_note(text, line)
    [']', ..] => fail Mistake {
      line,
      message: "this ] closes no note, and a kept passage ends with ]]",
    }
    ['{', ..] => first_label(text, line)
    ['}', ..] => (:close_passage, 1)
    else => first_word(text, line)
  }
}

// A note has to end before the next bracket or line, or a forgotten ] would hide other marks.
fn first_note(text: Str, line: Int) -> (Mark, Int) {
  (inside, rest) = unicode.split_prefix_where(text[1..], c => c is not '[' | ']')
  if not rest.starts_with("]") {
    fail Mistake { line, message: "a note has no closing ] on its line" }
  }

  if inside.contains("~~") or inside.has('{') or inside.has('}') {
    fail Mistake { line, message: "a note can't hold a mark, so put the mark outside its brackets" }
  }

  (:note("[{inside}]"), inside.size + 2)
}

fn first_label(text: Str, line: Int) -> (Mark, Int) {
  (label, rest) = unicode.split_prefix_where(
    text[1..],
    c => unicode.is_letter(c) or unicode.is_digit(c) or c is '-' | '_',
  )
  if not label.is_empty() {
    if rest.starts_with(":") { return (:open_passage(label), label.size + 2) }
    if rest.starts_with("}") { return (:place_passage(label), label.size + 2) }
  }

  fail Mistake { line, message: `a { needs a label of one word, as in {A: the passage} or {A}` }
}

fn first_word(text: Str, line: Int) -> (Mark, Int) {
  for (at, c) in unicode.char_indices(text) {
    if c.is_space() or c is '[' | ']' | '{' | '}' or text[at..].starts_with("~~") {
      return (:word(text[..at]), at)
    }

    // Chat programs strike text as ~tota~, but ~20 is a rough number.
    if c == '~' and not (text[at + 1..].chars.first() is some(next) and unicode.is_digit(next)) {
      fail Mistake {
        line,
        message: "a lone ~ strikes nothing, so write ~~ on each side of the words",
      }
    }
  }

  (:word(text), text.size)
}
