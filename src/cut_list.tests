import server/scenarios { CommandResult, run_command, write_file }
import ./main { expect_edit, with_tool }

test "striking a word that takes no time doesn't make a cut" with scenarios {
  with_tool(() => {
    write_file("words", "start,end,word\n0,1,no\n1,1,tota\n1,2,joo\n")
    write_file("copy", "no ~~tota~~ joo")
    list = json.decode<CutList>(run_command("words copy --json").stdout)
    expect list.pieces.map(piece => (piece.source_in_ms, piece.source_out_ms)) == [(0, 2000)]
    expect list.warnings.map(warning => warning.kind) == [:tight_cut, :tight_cut]
  })
}

test "a struck word that takes no time begins a new line of the script" with scenarios {
  words = "start,end,word\n0.500,1.000,vene\n1.000,1.000,tota\n1.000,1.600,upposi\n"
  text = "Vene ~~tota~~ upposi.\n"
  stdout = """
    Piece  Source in    Source out   Length       Plays at
        1  0:00:00.400  0:00:01.600  0:00:01.200  0:00:00.000

    Script
        1  Vene
           upposi.

    Running length 0:00:01.200 (1200 ms)

    Warnings
      0:00:01.000  line 1  Too tight to cut cleanly: 0 ms between "vene" and "tota".
      0:00:01.000  line 1  Too tight to cut cleanly: 0 ms between "tota" and "upposi".

    """
  expect_edit(words, text, CommandResult { stdout })
}
