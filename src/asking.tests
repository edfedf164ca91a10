import server/scenarios { run_command, write_file }
import ./machine { on_machine, refusal, write_book }
import ./samples { file_of, matches_in, notes }
import ./tune { Tune }

test "show prints a whole tune" with scenarios {
  on_machine(() => {
    write_book()
    expect run_command("show book 2").stdout.lines() == [
      "The Wren (tune 2, polka in 2/4)",
      "     1 | F4  G4  A4  C5  | D5  C5  A4  F4  | G4  A4  Bb4 G4  | F4  G4  A4  C5  |",
    ]

    expect run_command("show book 4") == refusal(2, "there's no tune 4: the last is 3")
    expect run_command("show book 0").exit_code == 2
    expect run_command("show lost 1") == refusal(2, "\"lost\": no such file or folder")
  })
}

test "find ranks the tunes, and underlines each match in its bars" with scenarios {
  on_machine(() => {
    write_book()
    expect run_command("find book D E F# A B").stdout.lines() == [
      "3 matches in 3 tunes.",
      "",
      "1. The Hare (tune 1, jig in 6/8)",
      "   From bar 1, in your key.",
      "     1 | D4  E4  F#4 A4  B4  A4  | D5  B4  A4  F#4 E4  D4  |",
      "         ~~  ~~  ~~~ ~~  ~~",
      "",
      "2. The Wren (tune 2, polka in 2/4)",
      "   From bar 1, 3 semitones higher than you had it.",
      "     1 | F4  G4  A4  C5  | D5  C5  A4  F4  | G4  A4  Bb4 G4  |",
      "         ~~  ~~  ~~  ~~    ~~",
      "",
      "3. The Lark (tune 3, polka in 2/4)",
      "   From bar 1, 5 semitones higher than you had it. Your note 3 is 1 semitone flat.",
      "     1 | G4  A4  C5  D5  | E5  D5  B4  G4  |",
      "         ~~  ~~  ^^  ~~    ~~",
    ]
  })
}

test "find takes an allowance, a number of tunes to show, or a list" with scenarios {
  on_machine(() => {
    write_book()
    expect run_command("find book 'D E F# A B' --list").stdout == "1 1 0\n2 1 0\n3 1 1\n"
    expect run_command("find book F G A c --list --wrong 0").stdout == "1 1 0\n2 1 0\n2 13 0\n"

    shown = run_command("find book d e f# a b --top 1").stdout
    expect shown.starts_with("3 matches in 3 tunes, showing the likeliest 1.\n")
    expect shown.contains("12 semitones lower") and not shown.contains("Wren")
  })
}

test "find says when nothing matches, or the notes can't be read" with scenarios {
  on_machine(() => {
    write_book()
    expect run_command("find book C0 C9 C0 C9") == refusal(1, "no tune matches with --wrong 1")
    expect run_command("find book D H")
      == refusal(2, "\"H\" isn't a note: write them as D4, F#4 or Bb3, from C0 to B9")
    expect run_command("find book ' '") == refusal(2, "there are no notes to look for")
    expect run_command("find book D --wrong -1").exit_code == 2
  })
}

test "find names the tune that hum was thinking of" (seed: u8) with scenarios {
  on_machine(() => {
    write_book()
    hummed = run_command("hum book --seed {seed}")
    heading =
      hummed.stderr.cut_text(" of ").1?.strip_suffix(".\n") else panic("no source was given")

    // It needn't be first, since the slip may have brought the notes closer to another tune.
    expect run_command("find book '{hummed.stdout}'").stdout.contains(". {heading}\n")
    expect run_command("hum book --seed {seed}") == hummed
  })
}

// Each is narrow enough to be tried in place, and the drone then matches too often for that.
test "a search in place prints what one in memory does, even if it gives up" with scenarios {
  fragment = each("D D D D D D D D D D", "D E F# A B A d B A F#")
  on_machine(() => {
    file = file_of([
      Tune { title: "The Hare", metre: :jig, notes: notes("D E F# A B A  d B A F# E D") },
      Tune { title: "Drone", metre: :reel, notes: notes("G ".repeat(max_notes)) },
      Tune { title: "Echo", metre: :reel, notes: notes("A A A A A A A A A A B ".repeat(300)) },
    ])

    write_file("book", file)
    expect run_command("find book {fragment} --list").stdout
      == report.listing(matches_in(index_file.decode(file), notes(fragment), 1))
  })
}
