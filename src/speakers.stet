// Finds the speaker's name that begins a line, among the notes and timestamps around it.
import unicode
import ./transcript { WrittenWord }

// Takes a line's words as far as a colon. If they're capitalized words, with notes and timestamps
// before or after them, returns the name and the notes. Timestamps are left out, so that they can't
// sway the alignment.
pub fn read_heading(words: [WrittenWord]) -> List<WrittenWord>? {
  var heading = List<WrittenWord>(), name_end: Size? = none, follows_name = false
  for word in words {
    // The colon may only stand alone after a note or a timestamp.
    if word.text == ":" and (follows_name or name_end is none) { return none }

    // A time that has no name beside it, as in "00:12: Joo", stands for one.
    spelled = word.text.trim_suffix(":")
    text = if words.size == 1 and is_time(spelled) { spelled } else { without_timestamps(spelled) }
    follows_name = word.role is :speech and not text.is_empty()
    if text.is_empty() { continue }

    if word.role is :note {
      heading.push(word)
      continue
    }

    is_parted = name_end is some(end) and end < heading.size
    if word.role is not :speech or not is_capitalized(text) or is_parted { return none }
    heading.push(WrittenWord { ..word, text, role: :speaker })
    name_end = heading.size
  }

  heading[(try name_end) - 1].text += ":"
  heading
}

// A number counts too, as in "Puhuja 2:".
fn is_capitalized(word: Str) -> Bool {
  word.chars.first() is some(c) and (unicode.is_upper(c) or c.is_digit())
}

// Nothing is left of a word that's just a timestamp. One in round brackets may also touch a name.
fn without_timestamps(word: Str) -> Str {
  if is_time(word) or is_time_in(word, "[", "]") { return "" }

  var rest = word
  if rest.find(')') is some(at) and is_time_in(rest[..at + 1], "(", ")") { rest = rest[at + 1..] }
  if rest.find_last('(') is some(at) and is_time_in(rest[at..], "(", ")") { rest = rest[..at] }
  rest
}

fn is_time_in(text: Str, open: Str, close: Str) -> Bool {
  text.strip_prefix(open)?.strip_suffix(close) is some(inside) and is_time(inside.trim())
}

// Digits with colons, such as 00:12, and perhaps a fraction after a point or a comma.
fn is_time(text: Str) -> Bool {
  (whole, fraction) = text.cut(if text.has(',') { ',' } else { '.' })
  whole.has(':') and whole.split(':').all(part => is_digits(part)) and is_digits(fraction else "0")
}

fn is_digits(text: Str) -> Bool {
  not text.is_empty() and text.bytes.all(byte => byte.is_digit())
}
