// Reads the heading that begins a line: a speaker's name, and the notes and timestamps around it.
// It goes by looks alone, since the copy isn't aligned yet.
import unicode
import ./written_word { WrittenWord }

// Takes the words of the copy as far as one that ends in a colon. If that's the end of a heading,
// gives the words of its name their role.
pub fn mark_name(edit words: List<WrittenWord>, is_struck: fn(WrittenWord) -> Bool) {
  line = words[words.size - 1].line
  first = words.partition_point(word => word.line < line)
  from = first + (after_struck_name(words[first..], is_struck) else 0)
  heading = parse(words[from..], begins_line: from == first, is_struck) else return
  words.truncate(from)
  words.append(heading)
}

// If a line opens with a struck name, returns where a new one could follow.
fn after_struck_name(line: [WrittenWord], is_struck: fn(WrittenWord) -> Bool) -> Size? {
  typed = try line.find_where(word => word.is_speech_or_name() and not is_struck(word))
  if not line[..typed].any(word => word.role is :speaker) { return none }
  1 + try line[..typed].find_last_where(word => word.role is not :note)
}

// Takes a line's words as far as a colon. If they're capitalized words, with notes and timestamps
// before or after them, returns the name and the notes. Timestamps are left out, so that they can't
// sway the alignment.
fn parse(
  words: [WrittenWord],
  begins_line: Bool,
  is_struck: fn(WrittenWord) -> Bool,
) -> List<WrittenWord>? {
  var heading = List<WrittenWord>(), name_end: Size? = none, follows_name = false
  for word in words {
    // A strikeout may part a name's end from the rest of it, or from its colon.
    touches_name = follows_name and not word.follows_space
    if word.text == ":" and touches_name and is_struck(heading[heading.size - 1]) {
      return heading + [word]
    }

    // Otherwise the colon may only stand alone after a note or a timestamp.
    if word.text == ":" and (follows_name or name_end is none) { return none }

    // A time that has no name beside it, as in "00:12: Joo", stands for one.
    spelled = word.text.trim_suffix(":")
    text = if begins_line and words.size == 1 and is_time(spelled) {
      spelled
    } else {
      without_timestamps(spelled)
    }

    follows_name = word.role is :speech and not text.is_empty()
    if text.is_empty() { continue }

    if word.role is :note {
      heading.push(word)
      continue
    }

    is_parted = name_end is some(end) and end < heading.size
    is_name = is_capitalized(text) or (touches_name and is_struck(word))
    if word.role is not :speech or not is_name or is_parted { return none }
    heading.push(WrittenWord { ..word, text, role: :speaker })
    name_end = heading.size
  }

  heading[(try name_end) - 1].text += ":"
  heading
}

// A number counts too, as in "Puhuja 2:".
pub fn is_capitalized(word: Str) -> Bool {
  word.chars.first() is some(c) and (unicode.is_upper(c) or c.is_digit())
}

// Nothing is left of a word that's just a timestamp. One in round brackets may also touch a name.
fn without_timestamps(word: Str) -> Str {
  if is_time(word) or is_time_in(word, "[", "]") { return "" }

  var rest = word
  if rest.find(')') is some(at) and is_time_in(rest[..at + 1], "(", ")") { rest = rest[at + 1..] }
  if rest.find_last('(') is some(at) and is_time_in(rest[at..], "(", ")") { rest = rest[..at] }
  rest
}

fn is_time_in(text: Str, open: Str, close: Str) -> Bool {
  text.strip_prefix(open)?.strip_suffix(close) is some(inside) and is_time(inside.trim())
}

// Digits with colons, such as 00:12, and perhaps a fraction after a point or a comma.
fn is_time(text: Str) -> Bool {
  (whole, fraction) = text.cut(if text.has(',') { ',' } else { '.' })
  whole.has(':') and whole.split(':').all(part => is_digits(part)) and is_digits(fraction else "0")
}

fn is_digits(text: Str) -> Bool {
  not text.is_empty() and text.bytes.all(byte => byte.is_digit())
}
