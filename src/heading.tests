import server/scenarios { CommandResult }
import ./main { expect_edit, table_of }
import ./samples { heard, list_of }

table Name | written: Str {
  one_word | "Aino"
  numbered | "Puhuja 2"
}

// Some of these are hard to align, so that anything extra in the copy could tip the result.
table Utterance | said: Str      | written: Str {
  plain         | "miksi muutit" | "Miksi muutit?"
  struck        | "no joo"       | "~~No~~, joo."
  retyped       | "et emmä"      | "~~et~~ että en minä"
  reworded      | "kakskyt viis" | "~~25~~"
  deleted       | "se ei ole"    | "– ei"
  added         | ""             | "Niin ~~kai~~"
  number        | "0012"         | ""
}

table Time   | written: Str {
  short      | "00:12"
  long       | "1:02:03.5"
  with_comma | "00:00:12,345"
}

type Brackets = bare | round | square
type Position = before | after | touching_before | touching_after | on_both_sides

data Turn { name: Name, utterance: Utterance, time: Time, brackets: Brackets, position: Position }

type Turns = List<Turn> where it.size <= 16

fn Turn.stamped_name(self) -> Text {
  (name, time) = (@name.written, @time.written)
  stamp = match @brackets {
    :bare => "{time}"
    :round => "({time})"
    :square => "[{time}]"
  }

  least_space = if @brackets is :bare { " " } else { "" }
  match @position {
    :before => "{stamp} {name}"
    :after => "{name} {stamp}"
    :touching_before => "{stamp}{least_space}{name}"
    :touching_after => "{name}{least_space}{stamp}"
    :on_both_sides => "{stamp} {name} {stamp}"
  }
}

test "timestamps beside speakers' names change nothing in the edit" (turns: Turns) {
  speech = turns.map(turn => turn.utterance.said).join(" ")
  plain = turns.map(turn => "{turn.name.written}: {turn.utterance.written}").join("\n")
  stamped = turns.map(turn => "{turn.stamped_name()}: {turn.utterance.written}").join("\n")
  expect list_of(speech, stamped, min_pause: 501) == list_of(speech, plain, min_pause: 501)
}

test "notes beside a speaker's name leave it a name" {
  before = each("", "[nauraa] ", "[nauraa]", "00:12 [nauraa] [puhelimessa] ")
  after = each("", " [nauraa]", "[nauraa]", " [nauraa] ", " [nauraa] (00:12)")
  name = each(Name.all).written
  expect list_of("no joo", "{before}{name}{after}: ~~No~~ joo")
    == list_of("no joo", "{name}: ~~No~~ joo")
}

test "a timestamp beside a speaker's name keeps no struck word in" with scenarios {
  text = """
    [00:00] Aino: ~~No~~ joo.
    00:01 Toimittaja: Miksi muutit?
    Aino [0:00:02.0]: ~~Tota~~ meri veti.
    Toimittaja (00:03): ~~Niinku~~ selvä.

    """
  stdout = """
    Piece  Source in    Source out   Length       Plays at
        1  0:00:00.400  0:00:01.900  0:00:01.500  0:00:00.000
        2  0:00:02.400  0:00:03.400  0:00:01.000  0:00:01.500
        3  0:00:03.900  0:00:04.300  0:00:00.400  0:00:02.500

    Script
        1  Aino: joo.
           Toimittaja: Miksi muutit?
        2  Aino: meri veti.
        3  Toimittaja: selvä.

    Running length 0:00:02.900 (2900 ms)

    No warnings

    """
  words = table_of("no joo miksi muutit tota meri veti niinku selvä")
  expect_edit(words, text, CommandResult { stdout })
}

test "a speaker's name after a lone CR doesn't take a struck word's sound" {
  expect heard("miksi no joo", "Toimittaja: Miksi?\rAino: ~~No~~ joo") == "miksi joo"
}
