// The script of the edit: what each piece says, in the producer's spelling.
import ./alignment { Match }
import ./likeness { max_compound }
import ./plan { Plan }
import ./reading { Reading }
import ./selection
import ./speakers
import ./transcript { Transcript }
import ./written_word { Role, WrittenWord }

pub data Paragraph { speaker: Text?, text: Text }

// Returns the paragraphs of each piece. A new one begins with each line of the transcript.
pub fn of_pieces(edit_plan: Plan) -> List<List<Paragraph>> {
  reading = edit_plan.reading
  var writer = Writer {
    by_word: List.filled(edit_plan.source.words.size, []),
    speaker_by_line: speakers.by_line(reading.marked, reading.matches),
    line: reading.marked.words.first()?.line else 1,
  }

  for at in 0..reading.matches.size { writer.add_match(edit_plan, at) }
  edit_plan.pieces.map(
    piece => paragraphs(writer.by_word[piece.from..piece.to].flat_map(shown => copy shown))
  )
}

data Fragment { text: Text, line: Int, speaker: Text? }

fn paragraphs(fragments: [Fragment]) -> List<Paragraph> {
  fragments.chunks_by(fragment => (fragment.line, fragment.speaker)).map(run => Paragraph {
    speaker: run[0].speaker,
    text: run.map(fragment => fragment.text).join(" "),
  })
}

// Punctuation only goes with a word that has the same place.
data Place { line: Int, speaker: Text?, passage: Size }

// Goes through the transcript in its own order, so a passage keeps its speaker wherever it moves.
type Writer {
  by_word: List<List<Fragment>>,  // A match's text goes with its first timed word.
  last_heard: Map<Place, (Size, Size)> = Map(),  // Where each place's latest text is in `by_word`.
  leading: Map<Place, Text> = Map(),  // Punctuation that's waiting for a word to go before.
  speaker_by_line: Map<Int, Text>,
  speaker: Text? = none,
  line: Int,
}

fn Writer.add_match(edit self, edit_plan: Plan, at: Size) {
  marked = edit_plan.reading.marked
  found = edit_plan.reading.matches[at]
  words = found.written.slice(marked.words)
  is_heard = found.timed.count() > 0 and edit_plan.reading.plays(at)
  if not is_heard or writes_what_is_heard(marked, found) {
    return @add_words(marked, found, words, shows_speech: is_heard)
  }

  // What was said takes the place of the words that stand for it, ahead of their punctuation.
  end = words.find_last_where(word => selection.is_spoken(word, found)).map(last => last + 1)
    else words.size
  @add_words(marked, found, words[..end], shows_speech: false)
  @add_speech(found.timed.from, edit_plan.said(found), passage_of(edit_plan.reading, at))
  @add_words(marked, found, words[end..], shows_speech: false)
}

fn Writer.add_words(
  edit self,
  marked: Transcript,
  found: Match,
  words: [WrittenWord],
  shows_speech: Bool,
) {
  for word in words {
    role: Role = if found.fit is :unmatched { word.role } else { :speech }
    passage = marked.stretches[word.stretch].passage
    @line = word.line
    match role {
      :speech => if shows_speech { @add_speech(found.timed.from, word.text, passage) }
      :punctuation => if marked.plays(word) { @add_punctuation(word, passage) }
      :speaker => if @speaker_by_line.get(word.line) is some(name) { @speaker = name }
      :note => {}
    }
  }
}

// The passage that a match's sound plays in.
fn passage_of(reading: Reading, at: Size) -> Size {
  slot = selection.slot_of(reading.marked, reading.matches, at)
  around = selection.stretches_around(reading.marked, reading.matches[at])
  around.first_where(stretch => stretch.slot == slot)?.passage
    else panic("sound takes the slot of a stretch in or beside its text")
}

// The script follows the recording where the copy leaves out or strikes some of what's heard.
fn writes_what_is_heard(marked: Transcript, found: Match) -> Bool {
  words = selection.spoken_words(marked, found)
  words.all(word => marked.plays(word)) and found.timed.count() <= words.size * max_compound
}

fn Writer.place(self, passage: Size) -> Place { Place { line: @line, speaker: @speaker, passage } }

fn Writer.add_speech(edit self, timed_word: Size, speech: Str, passage: Size) {
  place = @place(passage)
  text = (@leading.swap_remove(place) else "") + speech
  @last_heard[place] = (timed_word, @by_word[timed_word].size)
  @by_word[timed_word].push(Fragment { text, line: @line, speaker: @speaker })
}

// The period in "joo ~~tota~~." goes with "joo", unless that has punctuation of its own. With no
// word before it, only punctuation that stands apart waits for the next.
fn Writer.add_punctuation(edit self, word: WrittenWord, passage: Size) {
  place = @place(passage)
  (timed_word, at) = @last_heard.get(place) else {
    if word.follows_space { @leading.get_or_insert(place, "") += "{word.text} " }
    return
  }

  edit text = @by_word[timed_word][at].text
  if word.follows_space {
    text += " {word.text}"
  } else if not likeness.ends_in_punctuation(text) {
    text += word.text
  }
}
