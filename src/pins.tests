import server/scenarios { CommandResult }
import ./main { expect_edit, table_of }

test "a kept passage begins at its first word's own sound, after a lookalike" with scenarios {
  words = table_of("kyl se siis siit sit lähti", 1000)
  text = "Kyl siis [[siit lähti.]]\n"
  stdout = """
    Piece  Source in    Source out   Length       Plays at
        1  0:00:02.400  0:00:03.800  0:00:01.400  0:00:00.000

    Script
        1  siit sit lähti.

    Running length 0:00:01.400 (1400 ms)

    Warnings
      0:00:03.000  line 1  "sit" isn't in the transcript. It stays unless it's written in and struck.

    """
  expect_edit(words, text, CommandResult { stdout })
}
