// Says who speaks each line, once the copy is aligned.
import ./alignment { Match }
import ./names { Name }
import ./transcript { Transcript }

// Returns the speaker of each line that names one. Words that match timed ones are speech, and
// struck ones only count if she typed no others.
pub fn by_line(marked: Transcript, matches: [Match]) -> Map<Int, Text> {
  var named = Map<Int, Text>()
  for name in names.all(marked) {
    if name.is_struck_whole() and (named.has(name.line) or is_replaced(name, matches)) { continue }

    words = if name.is_struck_whole() { name.words.positions() } else { name.typed }
    shown = words.filter(at => is_unmatched(matches, at))
    if shown.is_empty() { continue }
    named[name.line] = shown.map(at => marked.words[at].text.trim_suffix(":")).join(" ")
  }

  named
}

// A new label that has like sound is speech, and replaces nothing.
fn is_replaced(name: Name, matches: [Match]) -> Bool {
  name.new_label is some(label) and label.all(at => is_unmatched(matches, at))
}

fn is_unmatched(matches: [Match], at: Size) -> Bool {
  alignment.match_of(matches, at).fit is :unmatched
}
