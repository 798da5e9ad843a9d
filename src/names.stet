// Finds the speakers' names in a copy, and works out the parts of each. It goes by the roles, the
// colons and the marks, and knows nothing of the recording.
import ./heading { is_capitalized }
import ./likeness { max_compound }
import ./span { Span }
import ./transcript { Transcript }
import ./written_word { WrittenWord }

pub data Name {
  line: Int,
  words: Span,
  typed: List<Size>,       // Those of its words that aren't struck.
  has_loose_colon: Bool,   // Whether a mark parts it from its colon, as in "~~Aino~~:".
  before: Struck?,         // What a line's second name follows, as in "~~Aino:~~ Tyyne:".
  after: Struck?,          // What follows it with a colon, as in "Tyyne: ~~Aino:~~".
  new_label: List<Size>?,  // If it's struck whole, the words that may have been typed in its place.
}

// Struck words beside a name, which read as another name or else as speech.
pub data Struck { words: Span, is_name: Bool }

pub fn Name.is_struck_whole(self) -> Bool { @typed.is_empty() }

pub fn all(marked: Transcript) -> List<Name> {
  ending_in(marked, Span { from: 0, to: marked.words.size })
}

// For the names in this part of the copy, returns the positions of any old name that was struck
// after the new one.
pub fn replaced_in(marked: Transcript, part: Span) -> List<Size> {
  ending_in(marked, part).flat_map(name => {
    if name.after is some(struck) and struck.is_name { struck.words.positions() } else { [] }
  })
}

fn ending_in(marked: Transcript, part: Span) -> List<Name> {
  var found = List<Name>()
  for last in part.from..part.to {
    if marked.words[last].role is not :speaker or goes_on(marked.words, last) { continue }

    var from = last
    while from > 0 and goes_on(marked.words, from - 1) { from -= 1 }
    found.push(Name(marked, Span { from, to: last + 1 }))
  }

  found
}

// Whether this word and the next are in one name.
fn goes_on(words: [WrittenWord], at: Size) -> Bool {
  word = words[at]
  next = words.get(at + 1) else return false
  word.role is :speaker
    and next.role is :speaker
    and word.line == next.line
    and not word.ends_in_colon()
}

fn Name.new(marked: Transcript, words: Span) -> Name {
  line = marked.words[words.from].line
  whole_line = marked.words_on(line)
  earlier = Span { from: whole_line.from, to: words.from }
  later = Span { from: words.to, to: whole_line.to }
  typed = words.positions().filter(at => not marked.is_struck(at))
  Name {
    line,
    words,
    typed,
    has_loose_colon: precedes_colon(marked, words.to - 1),
    before: struck_before(marked, earlier),
    after: struck_after(marked, later),
    new_label: if typed.is_empty() { first_label(marked, later) } else { none },
  }
}

fn precedes_colon(marked: Transcript, at: Size) -> Bool { marked.words.get(at + 1)?.text == ":" }

// The last name or run of speech in the words before a name. A heading only allows struck ones.
fn struck_before(marked: Transcript, earlier: Span) -> Struck? {
  words = earlier.slice(marked.words)
  last = try words.find_last_where(word => word.is_speech_or_name())
  role = words[last].role
  first = words[..last].find_last_where(word => word.role != role).map(other => other + 1) else 0
  Struck {
    words: Span { from: earlier.from + first, to: earlier.from + last + 1 },
    is_name: role is :speaker,
  }
}

// The first speech after a name, if it's struck, ends in a colon and is no longer than a compound.
fn struck_after(marked: Transcript, later: Span) -> Struck? {
  from = later.from + try later.slice(marked.words).find_where(word => word.is_speech_or_name())
  for at in from..min(from + max_compound, later.to) {
    if marked.words[at].role is not :speech or not marked.is_struck(at) { break }
    if marked.words[at].ends_in_colon() or precedes_colon(marked, at) {
      words = Span { from, to: at + 1 }
      return Struck { words, is_name: reads_as_name(marked, words) }
    }
  }

  none
}

// Struck words are no name if speech with a colon retypes them, as in "~~Aattelin:~~ Ajattelin:".
fn reads_as_name(marked: Transcript, struck: Span) -> Bool {
  next = marked.words[struck.to..].first_where(word => word.is_speech_or_name())
  is_typed_again = next is some(word) and word.role is :speech and word.ends_in_colon()
  not is_typed_again and struck.slice(marked.words).all(word => is_capitalized(word.text))
}

// The unstruck words up to a colon, even if they aren't a name, as "Ainon äiti:" isn't. Capitalized
// speech makes no label by itself, since it would be a name unless it had been found to be spoken.
fn first_label(marked: Transcript, later: Span) -> List<Size>? {
  var typed = List<Size>(), is_label = false
  for at in later.from..later.to {
    word = marked.words[at]
    if word.is_speech_or_name() and not marked.is_struck(at) {
      typed.push(at)
      if word.role is :speaker or not is_capitalized(word.text) { is_label = true }
    }

    if is_label and word.ends_in_colon() { return typed }
  }

  none
}
