// Tests of several commands together, by the real main. Each command's own are beside its module.
import server/scenarios {
  CommandResult, check_concurrent, read_file_bytes, run_command, write_file,
}
import ./composer
import ./first_writer
import ./machine { on_machine, refusal, write_book }
import ./samples { file_of }

test "an index in the first version of the format gives the same answers" with scenarios {
  command = each(
    "show book 2",
    "show book 2 --abc",
    "find book D E F# A B",
    "hum book --seed 1",
    "export book",
    "export book --abc",
  )

  on_machine(() => {
    tunes = composer.collection(9, 3)
    write_file("book", file_of(tunes))
    expected = run_command(command)
    write_file("book", first_writer.file(tunes))
    expect run_command(command) == expected and expected.exit_code == 0
  })
}

test "a damaged index is refused" with scenarios {
  command =
    each("show book 1", "find book D E", "find book D E F G A B c d e f", "hum book", "export book")
  on_machine(() => {
    write_book()
    var file = read_file_bytes("book") else panic("it was just written")
    file[file.size / 2] ^= 1
    write_file("book", file)
    expect run_command(command) == refusal(3, "the index is damaged: its checksum is wrong")

    write_file("book", "")
    expect run_command(command) == refusal(3, "this isn't a tune index, or its start is damaged")
  })
}

table Concurrent | arguments: Str {
  build          | "build book --tunes 1"
  build_another  | "build book --tunes 1 --seed 2"
  show           | "show book 1"
}

test "two commands at once act as if one ran after the other" (
  first: Concurrent,
  second: Concurrent,
) with scenarios {
  on_machine(() => {
    write_book()
    check_concurrent(first.arguments, second.arguments)
  })
}

fn add_set() -> CommandResult {
  parts = [
    "L:1/0\n",
    "X:1\nT:The Hare\nM:6/8\nL:1/8\nK:D\nDEF ABA|dBA FED|\n",
    "X:2\nT:Needs It\nM:6/8\nK:G\nGAB cde|\n",
    "X:3\nT:The Wren\nM:2/4\nL:1/8\nK:F\nGA BG|:FG Ac|dc AF|GA BG:|F2\n",
    "X:4\nT:The Lark\nM:2/4\nL:1/8\nK:G\nGA cd|ed BG|\n",
  ]

  write_file("set.abc", parts.join("\n"))
  run_command("add t.fm set.abc")
}

test "tunes that are added around a skipped one are shown and hummed" with scenarios {
  on_machine(() => {
    expect add_set() == CommandResult {
      exit_code: 1,
      stdout: "Added The Hare (tune 1, jig in 6/8)\n"
        + "Added The Wren (tune 2, polka in 2/4)\n"
        + "Added The Lark (tune 3, polka in 2/4)\n",
      stderr: "set.abc:10: can't use the L: at the top of the file (line 14)\n",
    }

    expect run_command("show t.fm 2") == CommandResult {
      stdout: "The Wren (tune 2, polka in 2/4)\n"
        + "     1 | G4  A4  Bb4 G4  | F4  G4  A4  C5  | D5  C5  A4  F4  | G4  A4  Bb4 G4  |\n"
        + "     5 | F4  G4  A4  C5  | D5  C5  A4  F4  | G4  A4  Bb4 G4  | F4  F4  |\n",
    }

    expect run_command("hum t.fm --seed 1") == CommandResult {
      stdout: "Ab4 Bb4 Db5 E5 F5 Eb5 C5 Ab4\n",
      stderr: "Hummed from bar 1 of The Lark (tune 3, polka in 2/4).\n",
    }

    write_file("bare.abc", " X:1\nT:Indented\nM:6/8\nK:G\nGAB cde|\n")
    expect run_command("add t.fm bare.abc")
      == refusal(2, "\"bare.abc\" has no X: line, so it has no tunes in ABC")
  })
}

test "an added tune is found in each playing of a repeat" with scenarios {
  shown = [
    "4 matches in 3 tunes, showing the likeliest 2.",
    "",
    "1. The Wren (tune 2, polka in 2/4)",
    "   From bar 2 (again from 5), 3 semitones higher than you had it.",
    "     1 | G4  A4  Bb4 G4  | F4  G4  A4  C5  | D5  C5  A4  F4  | G4  A4  Bb4 G4  |",
    "                           ~~  ~~  ~~  ~~    ~~",
    "",
    "2. The Hare (tune 1, jig in 6/8)",
    "   From bar 1, in your key.",
    "     1 | D4  E4  F#4 A4  B4  A4  | D5  B4  A4  F#4 E4  D4  |",
    "         ~~  ~~  ~~~ ~~  ~~",
  ]

  on_machine(() => {
    expect add_set().exit_code == 1
    expect run_command("find t.fm 'D E F# A B' --top 2")
      == CommandResult { stdout: shown.join("\n") + "\n" }
    expect run_command("find t.fm d e f# a b a --wrong 2 --list")
      == CommandResult { stdout: "1 1 0\n2 5 0\n2 17 0\n3 1 1\n" }
    expect run_command("find t.fm F# E D G A Bb") == refusal(1, "no tune matches with --wrong 1")
    expect run_command("find t.fm D E H")
      == refusal(2, "\"H\" isn't a note: write them as D4, F#4 or Bb3, from C0 to B9")
  })
}
