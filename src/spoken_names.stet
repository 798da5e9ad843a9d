// Once the copy is aligned, tells speakers' names from speech that only looks like them.
import ./alignment { Match }
import ./likeness { max_compound }
import ./names { Name }
import ./recording { TimedWord }
import ./span { Span }
import ./transcript { Transcript }

// Returns the positions of the words to take as speech. A name is speech if it retypes struck
// words, and then so are they. If its place leaves a doubt, like sound there is enough.
pub fn find(timed: [TimedWord], marked: Transcript, matches: [Match]) -> List<Size> {
  var spoken = List<Span>()
  for name in names.all(marked) {
    retyped = retyped_by(name, marked, matches)
    if not retyped.is_empty()
        or (is_doubtful(name) and has_like_sound(timed, marked, matches, name.words.from)) {
      spoken += retyped + [name.words]
    }
  }

  spoken.flat_map(span => span.positions())
}

// A struck word or compound, and the name or speech that it's a part of.
data Original { part: Span, whole: Span }

// All that a name could be the retyping of: the end of what's struck before it, its own struck
// words, and what's struck after it.
fn originals(name: Name) -> List<Original> {
  var found = List<Original>()
  if name.before?.words is some(whole) {
    found += parts(whole).filter(part => part.to == whole.to).map(part => Original { part, whole })
  }

  for part in parts(name.words) {
    if typed_count(name, part) == 0 { found.push(Original { part, whole: name.words }) }
  }

  if name.after?.words is some(whole) { found.push(Original { part: whole, whole }) }
  found
}

// Returns each name or run of speech that has struck words which this name retypes.
fn retyped_by(name: Name, marked: Transcript, matches: [Match]) -> List<Span> {
  typed = parts(name.words).filter(part => typed_count(name, part) == part.count())
  originals(name)
    .filter(struck => typed.any(part => is_retyping(marked, matches, struck.part, part)))
    .map(struck => struck.whole)
}

// Each word, and each run of words that could be a compound.
fn parts(whole: Span) -> List<Span> {
  var spans = List<Span>()
  for from in whole.from..whole.to {
    for to in from + 1..=min(from + max_compound, whole.to) { spans.push(Span { from, to }) }
  }

  spans
}

fn typed_count(name: Name, part: Span) -> Size {
  name.typed.partition_point(at => at < part.to) - name.typed.partition_point(at => at < part.from)
}

// Whether the struck words are in the word list there, and the typed ones are like them. If the two
// are spelled the same, either may have been given the sound.
fn is_retyping(marked: Transcript, matches: [Match], struck: Span, typed: Span) -> Bool {
  is_struck_said = is_exact(matches, struck)
  if not is_struck_said and not is_exact(matches, typed) { return false }
  difference = likeness.between(marked.texts(struck), marked.texts(typed)) else return false
  is_struck_said or difference == 0
}

fn is_exact(matches: [Match], written: Span) -> Bool {
  written.positions().all(at => alignment.match_of(matches, at).fit is :same)
}

// "~~Ajattelin~~:" and "~~Aino: No~~ Ajattelin:" may as well be speech that she corrected.
fn is_doubtful(name: Name) -> Bool {
  (name.is_struck_whole() and name.has_loose_colon) or name.before?.is_name == false
}

// Whether a written word is like the first timed word that's left unmatched in its place.
fn has_like_sound(timed: [TimedWord], marked: Transcript, matches: [Match], at: Size) -> Bool {
  found = alignment.match_of(matches, at)
  found.fit is :unmatched
    and found.timed.count() > 0
    and likeness.between([timed[found.timed.from].text], [marked.words[at].text]) is not none
}
