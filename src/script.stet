// The script of the edit: what each piece says, in the producer's spelling.
import ./align { Match }
import ./likeness
import ./plan { Plan }
import ./selection
import ./transcript { Transcript, WrittenWord }

pub data Paragraph { speaker: Text?, text: Text }

// Returns the paragraphs of each piece. A new one begins with each line of the transcript.
pub fn of_pieces(edit_plan: Plan) -> List<List<Paragraph>> {
  var writer = Writer {
    by_word: List.filled(edit_plan.source.words.size + 1, []),
    line: edit_plan.marked.words.first()?.line else 1,
  }

  for at in 0..edit_plan.matches.size { writer.add_match(edit_plan, at) }
  edit_plan.pieces.map(
    piece => paragraphs(writer.by_word[piece.from..piece.to].flat_map(shown => copy shown))
  )
}

data Fragment { text: Text, line: Int, speaker: Text? }

fn paragraphs(fragments: [Fragment]) -> List<Paragraph> {
  fragments.chunks_by(fragment => (fragment.line, fragment.speaker)).map(run => Paragraph {
    speaker: run[0].speaker,
    text: run.map(fragment => fragment.text).join(" "),
  })
}

// Goes through the transcript in its own order, so a passage keeps its speaker wherever it moves.
type Writer {
  by_word: List<List<Fragment>>,  // A match's text goes with its first timed word.
  last_heard: Size? = none,       // The latest timed word that plays and has text.
  speaker: Text? = none,
  speaker_line: Int? = none,
  line: Int,
}

fn Writer.add_match(edit self, edit_plan: Plan, at: Size) {
  marked = edit_plan.marked
  found = edit_plan.matches[at]
  first = found.timed.from
  is_heard = found.timed.count() > 0 and edit_plan.plays(at)
  is_as_written = is_heard and writes_what_is_heard(marked, found)

  for word in marked.words[found.written.from..found.written.to] {
    role: transcript.Role = if found.fit is :unmatched { word.role } else { :speech }
    @line = word.line
    match role {
      :speech => if is_as_written { @add_speech(first, word.text) }
      :punctuation => if marked.plays(word) { @add_punctuation(first, word) }
      :speaker => @name_speaker(word)
      :note => {}
    }
  }

  if is_heard and not is_as_written { @add_speech(first, edit_plan.said(found)) }
}

// The script follows the recording where the copy leaves out or strikes some of what's heard.
fn writes_what_is_heard(marked: Transcript, found: Match) -> Bool {
  words = selection.spoken_words(marked, found)
  words.all(word => marked.plays(word)) and found.timed.count() <= words.size * align.max_compound
}

fn Writer.name_speaker(edit self, word: WrittenWord) {
  name = word.text.trim_suffix(":")
  @speaker = if @speaker is some(begun) and @speaker_line == word.line {
    "{begun} {name}"
  } else {
    "{name}"
  }

  @speaker_line = word.line
}

fn Writer.add(edit self, timed_word: Size, text: Str) {
  @by_word[timed_word].push(Fragment { text, line: @line, speaker: @speaker })
}

fn Writer.add_speech(edit self, timed_word: Size, text: Str) {
  @add(timed_word, text)
  @last_heard = timed_word
}

// The period in "joo ~~tota~~." goes with "joo", unless that has punctuation of its own.
fn Writer.add_punctuation(edit self, timed_word: Size, word: WrittenWord) {
  if word.follows_space { return @add(timed_word, word.text) }
  heard = @last_heard else return
  edit fragment = @by_word[heard].last() else panic("the word that was last heard has text")
  if not likeness.ends_in_punctuation(fragment.text) { fragment.text += word.text }
}
