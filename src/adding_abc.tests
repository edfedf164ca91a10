// What `add` makes of a file of ABC, and what it tells the user, by the real main.
import server/scenarios { CommandResult, run_command, write_file }
import ./machine { on_machine }

fn session_abc() -> Text {
  lines = [
    "Tunes from the Tuesday session",
    "",
    "X:1",
    "T: The Kesh",
    "T:The Kesh Jig",
    "R:jig",
    "M:6/8",
    "L:1/8",
    "K:Gmaj",
    `|:"G"~G3 GAB|"D"A3 ABd|edd gdd|edB dBA| % the A part`,
    "~G3 GAB|A3 ABd|edd gdB|1 AGF G2D:|2 AGF G3||",
    "",
    "X:2",
    "T:Cooley's",
    "M:C|",
    "K:Edor",
    `D2|:EBBA B2 EB|(3Bcd AB dBAG|F>DAD {c}BDAD|FDFA dAFD:|`,
  ]

  lines.join("\n") + "\n"
}

fn odd_abc() -> Text {
  tunes = [
    "X:1\nT:Accidents\nM:3/4\nL:1/4\nK:F\n"
      + "z B =B | B ^F f | F ^C2- | C C B,/c'/ |\nK:D Mixolydian\nc F z ||\nA3/2 B/ c :|\n",
    "X:2\nT:Double Stops\nM:4/4\nK:D\n[DA]2 FA dAFA|\n\n",
    "X:3\nT:Three-Two\nM:3/2\nK:G\nGABc defg|\n\n",
    "X:4\nT:Quick Polka\nM:2/4\nK:Amix\nA2Bc d2e2|f3e c2A2::g4 f2e2|[1 a8:|[2 A8|]\n\n",
    "X:5\nT:Accidents\nM:3/4\nK:C\n"
      + "_B4 =B2|_B2 ^F2 f2|F2 ^C4|^C2 =C2 _B,c'|c2 ^F4|A3B c2|A3B c2|\n",
  ]

  tunes.join("").replace("\n", "\r\n")
}

test "add starts an index, and the other commands treat its tunes like any others" with scenarios {
  is_empty_file = each(true, false)
  on_machine(() => {
    if is_empty_file { write_file("mine.fm", "") }
    write_file("session.abc", session_abc())
    expect run_command("add mine.fm session.abc") == CommandResult {
      stdout: "Added The Kesh (tune 1, jig in 6/8)\nAdded Cooley's (tune 2, reel in 4/4)\n",
    }

    expect run_command("find mine.fm D4 D4 E4 F#4 E4 E4 F4 E4 F#4 A4 B4 A4").stdout.lines() == [
      "4 matches in 1 tune.",
      "",
      "1. The Kesh (tune 1, jig in 6/8)",
      "   From bar 1, 5 semitones higher than you had it. Your note 7 is 1 semitone sharp.",
      "     1 | G4  G4  G4  G4  A4  B4  | A4  A4  A4  A4  B4  D5  |",
      "                 ~~  ~~  ~~  ~~    ~~  ~~  ^^  ~~  ~~  ~~",
      "     3 | E5  D5  D5  G5  D5  D5  | E5  D5  B4  D5  B4  A4  |",
      "         ~~  ~~",
      "   From bar 5, 5 semitones higher than you had it. Your note 7 is 1 semitone sharp.",
      "     4 | E5  D5  B4  D5  B4  A4  | G4  G4  G4  G4  A4  B4  |",
      "                                           ~~  ~~  ~~  ~~",
      "     6 | A4  A4  A4  A4  B4  D5  | E5  D5  D5  G5  D5  B4  |",
      "         ~~  ~~  ^^  ~~  ~~  ~~    ~~  ~~",
      "     8 | A4  G4  F#4 G4  G4  D4  |",
      "   From bar 9, 5 semitones higher than you had it. Your note 7 is 1 semitone sharp.",
      "     8 | A4  G4  F#4 G4  G4  D4  | G4  G4  G4  G4  A4  B4  |",
      "                                           ~~  ~~  ~~  ~~",
      "    10 | A4  A4  A4  A4  B4  D5  | E5  D5  D5  G5  D5  D5  |",
      "         ~~  ~~  ^^  ~~  ~~  ~~    ~~  ~~",
      "    12 | E5  D5  B4  D5  B4  A4  |",
      "   From bar 13, 5 semitones higher than you had it. Your note 7 is 1 semitone sharp.",
      "    12 | E5  D5  B4  D5  B4  A4  | G4  G4  G4  G4  A4  B4  |",
      "                                           ~~  ~~  ~~  ~~",
      "    14 | A4  A4  A4  A4  B4  D5  | E5  D5  D5  G5  D5  B4  |",
      "         ~~  ~~  ^^  ~~  ~~  ~~    ~~  ~~",
      "    16 | A4  G4  F#4 G4  G4  G4  |",
    ]
  })
}

test "add says which tunes it had or skipped, and adds the rest" with scenarios {
  on_machine(() => {
    write_file("session.abc", session_abc())
    write_file("odd.abc", odd_abc())
    expect run_command("add mine.fm session.abc").exit_code == 0
    outcome = run_command("add mine.fm session.abc odd.abc")
    expect outcome.exit_code == 1
    expect outcome.stdout.lines() == [
      "Already have The Kesh (tune 1, jig in 6/8)",
      "Already have Cooley's (tune 2, reel in 4/4)",
      "Added Accidents (tune 3, waltz in 3/4)",
      "Added Quick Polka (tune 4, polka in 2/4)",
      "Already have Accidents (tune 3, waltz in 3/4)",
    ]

    expect outcome.stderr.lines() == [
      `odd.abc:10: can't read "[DA]2" (line 14)`,
      `odd.abc:16: can't use the metre "3/2" (line 18)`,
    ]

    expect run_command("export mine.fm").stdout.lines() == [
      "1\tThe Kesh\t6/8\t"
        + "G4 G4 G4 G4 A4 B4 A4 A4 A4 A4 B4 D5 E5 D5 D5 G5 D5 D5 E5 D5 B4 D5 B4 A4 "
        + "G4 G4 G4 G4 A4 B4 A4 A4 A4 A4 B4 D5 E5 D5 D5 G5 D5 B4 A4 G4 F#4 G4 G4 D4 "
        + "G4 G4 G4 G4 A4 B4 A4 A4 A4 A4 B4 D5 E5 D5 D5 G5 D5 D5 E5 D5 B4 D5 B4 A4 "
        + "G4 G4 G4 G4 A4 B4 A4 A4 A4 A4 B4 D5 E5 D5 D5 G5 D5 B4 A4 G4 F#4 G4 G4 G4",
      "2\tCooley's\t4/4\t"
        + "D4 D4 D4 D4 D4 D4 D4 D4 E4 B4 B4 A4 B4 B4 E4 B4 B4 C#5 A4 B4 D5 B4 A4 G4 "
        + "F#4 D4 A4 D4 B4 D4 A4 D4 F#4 D4 F#4 A4 D5 A4 F#4 D4 E4 B4 B4 A4 B4 B4 E4 B4 "
        + "B4 C#5 A4 B4 D5 B4 A4 G4 F#4 D4 A4 D4 B4 D4 A4 D4 F#4 D4 F#4 A4 D5 A4 F#4 D4",
      "3\tAccidents\t3/4\t"
        + "Bb4 Bb4 Bb4 Bb4 B4 B4 Bb4 Bb4 Gb4 Gb4 F5 F5 F4 F4 Db4 Db4 Db4 Db4 Db4 Db4 C4 C4 Bb3 C6 "
        + "C5 C5 Gb4 Gb4 Gb4 Gb4 A4 A4 A4 B4 C5 C5 A4 A4 A4 B4 C5 C5",
      "4\tQuick Polka\t2/4\t"
        + "A4 B4 D5 E5 F#5 F#5 C#5 A4 A4 B4 D5 E5 F#5 F#5 C#5 A4 G5 G5 F#5 E5 A5 A5 A5 A5 "
        + "G5 G5 F#5 E5 A4 A4 A4 A4",
    ]
  })
}

test "music outside a tune is reported, and a tune that it may belong to is skipped"
    with scenarios {
  two = [
    "X:1\nT:Two Parts\nM:6/8\nK:G\nGAB cde|\n\nfga gfe|\n",
    "X:2\nT:Whole\nM:6/8\nK:G\nGAB AGF|\n",
    " X:3\nT:Indented\nM:C|\nK:G\ngfed cBAG|\n",
    "X:4\nT:Last\nM:6/8\nK:D\nDEF GAB|\n",
    "Learned on a Tuesday % slow | fast\nN:jig | reel\n",
  ]

  on_machine(() => {
    write_file("two.abc", two.join("\n"))
    expect run_command("add t.fm two.abc") == CommandResult {
      exit_code: 1,
      stdout: "Added Whole (tune 1, jig in 6/8)\nAdded Last (tune 2, jig in 6/8)\n",
      stderr: "two.abc:1: it may go on after a blank line (line 7)\n"
        + "two.abc:7: this music is outside any tune, so it wasn't added\n"
        + "two.abc:19: this music is outside any tune, so it wasn't added\n",
    }

    write_file(
      "lost.abc",
      "T:No Number\nM:3/4\nL:1/4\nK:G\nG A B|\n\nX:1\nT:Plain Waltz\nM:3/4\nK:G\nGA Bc de|\n",
    )

    expect run_command("add t.fm lost.abc") == CommandResult {
      exit_code: 1,
      stdout: "Added Plain Waltz (tune 3, waltz in 3/4)\n",
      stderr: "lost.abc:5: this music is outside any tune, so it wasn't added\n",
    }

    expect run_command("export t.fm").stdout.lines() == [
      "1\tWhole\t6/8\tG4 A4 B4 A4 G4 F#4",
      "2\tLast\t6/8\tD4 E4 F#4 G4 A4 B4",
      "3\tPlain Waltz\t3/4\tG4 A4 B4 C5 D5 E5",
    ]
  })
}

test "a file with music and no X: line is refused" with scenarios {
  on_machine(() => {
    write_file("a.abc", " X:1\nT:a\nM:6/8\nK:G\nGAB|\n")
    expect run_command("add t.fm a.abc") == CommandResult {
      exit_code: 2,
      stderr: "folktune: \"a.abc\" has no X: line, so it has no tunes in ABC\n",
    }
  })
}

test "a file's own L: is the default for its tunes, and for no other file's" with scenarios {
  slow = [
    "M:C|\nL:1/2\nL:1/4\n",
    "X:1\nT:Slow Waltz\nM:3/4\nK:G\nG A B|c d e|\n",
    "L:1/16\n",
    "X:2\nT:Slow Polka\nM:2/4\nK:G\nG A|\nL:1/8\nBc de|\n",
  ]

  on_machine(() => {
    write_file("slow.abc", slow.join("\n"))
    write_file("plain.abc", "X:1\nT:Plain Waltz\nM:3/4\nK:G\nGA Bc de|\n")
    expect run_command("add t.fm plain.abc").exit_code == 0
    expect run_command("add t.fm slow.abc plain.abc") == CommandResult {
      stdout: "Added Slow Waltz (tune 2, waltz in 3/4)\n"
        + "Added Slow Polka (tune 3, polka in 2/4)\n"
        + "Already have Plain Waltz (tune 1, waltz in 3/4)\n",
    }

    expect run_command("export t.fm").stdout.lines() == [
      "1\tPlain Waltz\t3/4\tG4 A4 B4 C5 D5 E5",
      "2\tSlow Waltz\t3/4\tG4 G4 A4 A4 B4 B4 C5 C5 D5 D5 E5 E5",
      "3\tSlow Polka\t2/4\tG4 G4 A4 A4 B4 C5 D5 E5",
    ]
  })
}

test "a file's L: that can't be used skips just the tunes that need it" with scenarios {
  length = each("1/0", "", "quick", "9223372036854775807")
  tunes = [
    "X:1\nT:Needs It\nM:6/8\nK:G\nz\nL:1/8\nGAB|\n",
    "X:2\nT:Has Its Own\nM:6/8\nK:G\n|: \"G\"\nL:1/8\nGAB AGF:|\n",
  ]

  on_machine(() => {
    write_file("a.abc", "L:1/4\nL:{length}\n" + tunes.join("\n"))
    expect run_command("add t.fm a.abc") == CommandResult {
      exit_code: 1,
      stdout: "Added Has Its Own (tune 1, jig in 6/8)\n",
      stderr: "a.abc:3: can't use the L: at the top of the file (line 7)\n",
    }
  })
}

test "a tune in sixteenths is added with a warning, just once" with scenarios {
  warning = "quick.abc:1: 16 of 16 notes are quicker than an eighth, so some may be lost\n"
  (added, had) =
    ("Added Quick (tune 1, polka in 2/4)\n", "Already have Quick (tune 1, polka in 2/4)\n")
  on_machine(() => {
    write_file("quick.abc", "X:1\nT:Quick\nM:2/4\nK:G\nGABc defg|agfe dcBA|\n")
    write_file("again.abc", "\nX:1\nT:Quick\nM:2/4\nK:G\nGABc defg|agfe dcBA|\n")
    expect run_command("add t.fm quick.abc again.abc")
      == CommandResult { stdout: added + had, stderr: warning }
    expect run_command("add t.fm quick.abc") == CommandResult { stdout: had }
    expect run_command("export t.fm").stdout == "1\tQuick\t2/4\tG4 B4 D5 F#5 A5 F#5 D5 B4\n"
  })
}

test "the warning begins at a quarter of the notes, as they're written" with scenarios {
  (music, count) = each(
    ("(3ABc def gab gfe", "3 of 12"),
    ("(3ABc def gab gfed", ""),
    ("|:A/z/ B \{gab}c d:|", "1 of 4"),
    ("|:A/z/:| B c d-d", ""),
    ("(3A2B2c2 A>B A<B", ""),
  )

  warning = "a.abc:6: {count} notes are quicker than an eighth, so some may be lost\n"
  on_machine(() => {
    write_file("a.abc", "X:1\nT:Skipped\nM:2/4\nK:G\nGABc [CE]\nX:2\nT:t\nM:C\nK:G\n{music}\n")
    expect run_command("add t.fm a.abc") == CommandResult {
      exit_code: 1,
      stdout: "Added t (tune 1, reel in 4/4)\n",
      stderr: "a.abc:1: can't read \"[CE]\" (line 5)\n{if count == "" { "" } else { warning }}",
    }
  })
}

test "a tune in sixteenths keeps every note, if it's rewritten as README.md shows" with scenarios {
  on_machine(() => {
    write_file("a.abc", "X:1\nT:Quick\nM:4/4\nL:1/8\nK:G\nGABc defg|agfe dcBA|\n")
    expect run_command("add t.fm a.abc")
      == CommandResult { stdout: "Added Quick (tune 1, reel in 4/4)\n" }
    expect run_command("find t.fm G A B c d e f# g a g f# e d c B A --list").stdout == "1 1 0\n"
  })
}

test "a title's tabs become spaces, and its direction marks are dropped" with scenarios {
  on_machine(() => {
    write_file("tab.abc", "X:1\nT:The\tKesh \u{200f}\nM:4/4\nK:G\n=FGA^f gfed|=F^FFf FGFG|\n")
    expect run_command("add k.fm tab.abc")
      == CommandResult { stdout: "Added The Kesh (tune 1, reel in 4/4)\n" }
    write_file("back.abc", run_command("export k.fm --abc").stdout)
    expect run_command("add k.fm back.abc")
      == CommandResult { stdout: "Already have The Kesh (tune 1, reel in 4/4)\n" }
  })
}
