// These tests run the real main on a simulated machine.
import file_details
import server/scenarios {
  CommandResult, check_all_or_nothing, check_concurrent, main_host, read_file, read_file_bytes,
  run_command, write_file,
}
import ./composer
import ./first_writer
import ./machine { listing, on_machine, refusal, write_book }
import ./samples { file_of }

test "an index in the first version of the format gives the same answers" with scenarios {
  command = each(
    "show book 2",
    "show book 2 --abc",
    "find book D E F# A B",
    "hum book --seed 1",
    "export book",
    "export book --abc",
  )

  on_machine(() => {
    tunes = composer.collection(9, 3)
    write_file("book", file_of(tunes))
    expected = run_command(command)
    write_file("book", first_writer.file(tunes))
    expect run_command(command) == expected and expected.exit_code == 0
  })
}

test "a damaged index is refused" with scenarios {
  command =
    each("show book 1", "find book D E", "find book D E F G A B c d e f", "hum book", "export book")
  on_machine(() => {
    write_book()
    var file = read_file_bytes("book") else panic("it was just written")
    file[file.size / 2] ^= 1
    write_file("book", file)
    expect run_command(command) == refusal(3, "the index is damaged: its checksum is wrong")

    write_file("book", "")
    expect run_command(command) == refusal(3, "this isn't a tune index, or its start is damaged")
  })
}

table Concurrent | arguments: Str {
  build          | "build book --tunes 1"
  build_another  | "build book --tunes 1 --seed 2"
  show           | "show book 1"
}

test "two commands at once act as if one ran after the other" (
  first: Concurrent,
  second: Concurrent,
) with scenarios {
  on_machine(() => {
    write_book()
    check_concurrent(first.arguments, second.arguments)
  })
}

fn session_abc() -> Text {
  lines = [
    "Tunes from the Tuesday session",
    "",
    "X:1",
    "T: The Kesh",
    "T:The Kesh Jig",
    "R:jig",
    "M:6/8",
    "L:1/8",
    "K:Gmaj",
    `|:"G"~G3 GAB|"D"A3 ABd|edd gdd|edB dBA| % the A part`,
    "~G3 GAB|A3 ABd|edd gdB|1 AGF G2D:|2 AGF G3||",
    "",
    "X:2",
    "T:Cooley's",
    "M:C|",
    "K:Edor",
    `D2|:EBBA B2 EB|(3Bcd AB dBAG|F>DAD {c}BDAD|FDFA dAFD:|`,
  ]

  lines.join("\n") + "\n"
}

fn odd_abc() -> Text {
  tunes = [
    "X:1\nT:Accidents\nM:3/4\nL:1/4\nK:F\n"
      + "z B =B | B ^F f | F ^C2- | C C B,/c'/ |\nK:D Mixolydian\nc F z ||\nA3/2 B/ c :|\n",
    "X:2\nT:Double Stops\nM:4/4\nK:D\n[DA]2 FA dAFA|\n\n",
    "X:3\nT:Three-Two\nM:3/2\nK:G\nGABc defg|\n\n",
    "X:4\nT:Quick Polka\nM:2/4\nK:Amix\nA2Bc d2e2|f3e c2A2::g4 f2e2|[1 a8:|[2 A8|]\n\n",
    "X:5\nT:Accidents\nM:3/4\nK:C\n"
      + "_B4 =B2|_B2 ^F2 f2|F2 ^C4|^C2 =C2 _B,c'|c2 ^F4|A3B c2|A3B c2|\n",
  ]

  tunes.join("").replace("\n", "\r\n")
}

test "add starts an index, and the other commands treat its tunes like any others" with scenarios {
  is_empty_file = each(true, false)
  on_machine(() => {
    if is_empty_file { write_file("mine.fm", "") }
    write_file("session.abc", session_abc())
    expect run_command("add mine.fm session.abc") == CommandResult {
      stdout: "Added The Kesh (tune 1, jig in 6/8)\nAdded Cooley's (tune 2, reel in 4/4)\n",
    }

    expect run_command("find mine.fm D4 D4 E4 F#4 E4 E4 F4 E4 F#4 A4 B4 A4").stdout.lines() == [
      "4 matches in 1 tune.",
      "",
      "1. The Kesh (tune 1, jig in 6/8)",
      "   From bar 1, 5 semitones higher than you had it. Your note 7 is 1 semitone sharp.",
      "     1 | G4  G4  G4  G4  A4  B4  | A4  A4  A4  A4  B4  D5  |",
      "                 ~~  ~~  ~~  ~~    ~~  ~~  ^^  ~~  ~~  ~~",
      "     3 | E5  D5  D5  G5  D5  D5  | E5  D5  B4  D5  B4  A4  |",
      "         ~~  ~~",
      "   From bar 5, 5 semitones higher than you had it. Your note 7 is 1 semitone sharp.",
      "     4 | E5  D5  B4  D5  B4  A4  | G4  G4  G4  G4  A4  B4  |",
      "                                           ~~  ~~  ~~  ~~",
      "     6 | A4  A4  A4  A4  B4  D5  | E5  D5  D5  G5  D5  B4  |",
      "         ~~  ~~  ^^  ~~  ~~  ~~    ~~  ~~",
      "     8 | A4  G4  F#4 G4  G4  D4  |",
      "   From bar 9, 5 semitones higher than you had it. Your note 7 is 1 semitone sharp.",
      "     8 | A4  G4  F#4 G4  G4  D4  | G4  G4  G4  G4  A4  B4  |",
      "                                           ~~  ~~  ~~  ~~",
      "    10 | A4  A4  A4  A4  B4  D5  | E5  D5  D5  G5  D5  D5  |",
      "         ~~  ~~  ^^  ~~  ~~  ~~    ~~  ~~",
      "    12 | E5  D5  B4  D5  B4  A4  |",
      "   From bar 13, 5 semitones higher than you had it. Your note 7 is 1 semitone sharp.",
      "    12 | E5  D5  B4  D5  B4  A4  | G4  G4  G4  G4  A4  B4  |",
      "                                           ~~  ~~  ~~  ~~",
      "    14 | A4  A4  A4  A4  B4  D5  | E5  D5  D5  G5  D5  B4  |",
      "         ~~  ~~  ^^  ~~  ~~  ~~    ~~  ~~",
      "    16 | A4  G4  F#4 G4  G4  G4  |",
    ]
  })
}

test "add says which tunes it had or skipped, and adds the rest" with scenarios {
  on_machine(() => {
    write_file("session.abc", session_abc())
    write_file("odd.abc", odd_abc())
    expect run_command("add mine.fm session.abc").exit_code == 0
    outcome = run_command("add mine.fm session.abc odd.abc")
    expect outcome.exit_code == 1
    expect outcome.stdout.lines() == [
      "Already have The Kesh (tune 1, jig in 6/8)",
      "Already have Cooley's (tune 2, reel in 4/4)",
      "Added Accidents (tune 3, waltz in 3/4)",
      "Added Quick Polka (tune 4, polka in 2/4)",
      "Already have Accidents (tune 3, waltz in 3/4)",
    ]

    expect outcome.stderr.lines() == [
      `odd.abc:10: can't read "[DA]2" (line 14)`,
      `odd.abc:16: can't use the metre "3/2" (line 18)`,
    ]

    expect run_command("export mine.fm").stdout.lines() == [
      "1\tThe Kesh\t6/8\t"
        + "G4 G4 G4 G4 A4 B4 A4 A4 A4 A4 B4 D5 E5 D5 D5 G5 D5 D5 E5 D5 B4 D5 B4 A4 "
        + "G4 G4 G4 G4 A4 B4 A4 A4 A4 A4 B4 D5 E5 D5 D5 G5 D5 B4 A4 G4 F#4 G4 G4 D4 "
        + "G4 G4 G4 G4 A4 B4 A4 A4 A4 A4 B4 D5 E5 D5 D5 G5 D5 D5 E5 D5 B4 D5 B4 A4 "
        + "G4 G4 G4 G4 A4 B4 A4 A4 A4 A4 B4 D5 E5 D5 D5 G5 D5 B4 A4 G4 F#4 G4 G4 G4",
      "2\tCooley's\t4/4\t"
        + "D4 D4 D4 D4 D4 D4 D4 D4 E4 B4 B4 A4 B4 B4 E4 B4 B4 C#5 A4 B4 D5 B4 A4 G4 "
        + "F#4 D4 A4 D4 B4 D4 A4 D4 F#4 D4 F#4 A4 D5 A4 F#4 D4 E4 B4 B4 A4 B4 B4 E4 B4 "
        + "B4 C#5 A4 B4 D5 B4 A4 G4 F#4 D4 A4 D4 B4 D4 A4 D4 F#4 D4 F#4 A4 D5 A4 F#4 D4",
      "3\tAccidents\t3/4\t"
        + "Bb4 Bb4 Bb4 Bb4 B4 B4 Bb4 Bb4 Gb4 Gb4 F5 F5 F4 F4 Db4 Db4 Db4 Db4 Db4 Db4 C4 C4 Bb3 C6 "
        + "C5 C5 Gb4 Gb4 Gb4 Gb4 A4 A4 A4 B4 C5 C5 A4 A4 A4 B4 C5 C5",
      "4\tQuick Polka\t2/4\t"
        + "A4 B4 D5 E5 F#5 F#5 C#5 A4 A4 B4 D5 E5 F#5 F#5 C#5 A4 G5 G5 F#5 E5 A5 A5 A5 A5 "
        + "G5 G5 F#5 E5 A4 A4 A4 A4",
    ]
  })
}

test "add puts a tune after the composed ones, and keeps a file that's no index" with scenarios {
  pedlar = "X:7\nT:The Pedlar, in D\nM:C\nK:D\nz4 DEFG|AFFG Aded|cede cBAG|\n"
  on_machine(() => {
    write_file("pedlar.abc", pedlar)
    expect run_command("build t.fm --tunes 3 --seed 9").exit_code == 0
    expect run_command("add t.fm pedlar.abc")
      == CommandResult { stdout: "Added The Pedlar, in D (tune 4, reel in 4/4)\n" }
    expect run_command("find t.fm A4 F#4 F#4 G4 A4 D5 E5 D5 C#5 E5 D5 E5 --list").stdout
      == "1 1 0\n1 33 0\n1 65 0\n1 97 0\n4 9 0\n"

    expect run_command("add pedlar.abc pedlar.abc")
      == refusal(3, "this isn't a tune index, or its start is damaged")
    expect read_file("pedlar.abc") == pedlar
  })
}

// Writes NAME.abc, which has a tune for each letter of its name.
fn write_abc(name: Str) {
  tunes = name.char_list().map(letter => "X:1\nT:{letter}\nM:6/8\nK:C\n{letter}GE\n")
  write_file("{name}.abc", tunes.join("\n"))
}

// Runs a command that mustn't change any file.
fn run_harmless(command: Str) -> CommandResult {
  (files, book) = (listing(), read_file_bytes("book"))
  outcome = run_command(command)
  expect listing() == files and read_file_bytes("book") == book
  outcome
}

test "adding the same files again doesn't write the index" with scenarios {
  on_machine(() => {
    write_book()
    write_abc("aba")
    (a, b) = ("a (tune 4, jig in 6/8)\n", "b (tune 5, jig in 6/8)\n")
    expect run_command("add book aba.abc").stdout == "Added {a}Added {b}Already have {a}"
    expect run_harmless("add book aba.abc")
      == CommandResult { stdout: "Already have {a}Already have {b}Already have {a}" }
  })
}

test "if every tune is skipped, no index is started or written" with scenarios {
  name = each("book", "missing", "empty")
  on_machine(() => {
    write_book()
    write_file("empty", "")
    write_file("bad.abc", "\nX:1\nT:t\nM:\u{1b}[2J")
    expect run_harmless("add {name} bad.abc") == CommandResult {
      exit_code: 1,
      stderr: "bad.abc:2: can't use the metre \"\u{fffd}[2J\" (line 4)\n",
    }
  })
}

test "add changes nothing if a file or the index can't be used" with scenarios {
  (arguments, exit_code, message) = each(
    ("book a.abc lost.abc", 2, "\"lost.abc\": no such file or folder"),
    ("new a.abc sets/list", 2, "\"sets/list\" has no X: line, so it has no tunes in ABC"),
    ("sets a.abc", 2, "\"sets\" isn't an ordinary file"),
    ("lost/new a.abc", 2, "\"lost/new\": no such file or folder"),
    ("sets/list a.abc", 3, "this isn't a tune index, or its start is damaged"),
    ("cut a.abc", 3, "the index is damaged: its checksum is wrong"),
  )

  on_machine(() => {
    write_book()
    write_abc("a")
    write_file("sets/list", "T:a\n")
    write_file("cut", (read_file_bytes("book") else panic("it was just written"))[..100])
    expect run_harmless("add {arguments}") == refusal(u8(exit_code), message)
  })
}

test "an index that can't be written is only refused if a tune is new" with scenarios {
  is_folder = each(true, false)
  on_machine(() => {
    write_book()
    write_abc("a")
    write_abc("ab")
    expect run_command("add book a.abc").exit_code == 0
    main_host().run_function(() => {
      if is_folder { file_details.chmod(".", 0o555) } else { file_details.chmod("book", 0o444) }
    })

    expect run_harmless("add book ab.abc") == refusal(2, "\"book\": access is denied")
    expect run_harmless("add book a.abc")
      == CommandResult { stdout: "Already have a (tune 4, jig in 6/8)\n" }
  })
}

test "an index is filled to its limit, and no further" {
  tunes = composer.collection(1, 4)
  had = file_of(tunes[..2])
  expect with_tunes(had, tunes[..3] + tunes[..3], 3).0 == file_of(tunes[..3])
  expect with_tunes(had, tunes, 3) fails Mistake {
    message: "an index can't have more than 3 tunes",
  }
}

test "an index in the first version is saved in the second, if a tune is new" {
  tunes = composer.collection(9, 3)
  had = first_writer.file(tunes[..2])
  expect with_tunes(had, tunes[1..], max_tunes).0 == file_of(tunes)
  expect with_tunes(had, tunes[..2], max_tunes).0 == had
}

test "any tunes that are added come back, after those that were there" (
  had: List<Tune>,
  mine: List<Tune>,
) {
  (file, places) = with_tunes(file_of(had), mine, max_tunes)
  tunes = tunes_in(file)
  expect tunes[..had.size] == had and places.map(placed => tunes[placed.number]) == mine
  expect with_tunes(file, mine, max_tunes).0 == file
}

test "whatever fails during an add, the index has all of the new tunes or none" with scenarios {
  name = each("book", "new")
  on_machine(() => {
    write_book()
    write_abc("ab")
    check_all_or_nothing("add {name} ab.abc", reads: ["export {name}"])
  })
}

test "two adds at once act as if one ran after the other" with scenarios {
  (name, other) = (each("book", "new"), each("ab", "bc"))
  on_machine(() => {
    write_book()
    write_abc("ab")
    write_abc("bc")
    check_concurrent("add {name} ab.abc", "add {name} {other}.abc")
  })
}

test "a build and an add at once act as if one ran after the other" with scenarios {
  name = each("book", "new")
  (build, add) = ("build {name} --tunes 1", "add {name} ab.abc")
  (first, second) = each((build, add), (add, build))
  on_machine(() => {
    write_book()
    write_abc("ab")
    check_concurrent(first, second)
  })
}

fn add_set() -> CommandResult {
  parts = [
    "L:1/0\n",
    "X:1\nT:The Hare\nM:6/8\nL:1/8\nK:D\nDEF ABA|dBA FED|\n",
    "X:2\nT:Needs It\nM:6/8\nK:G\nGAB cde|\n",
    "X:3\nT:The Wren\nM:2/4\nL:1/8\nK:F\nGA BG|:FG Ac|dc AF|GA BG:|F2\n",
    "X:4\nT:The Lark\nM:2/4\nL:1/8\nK:G\nGA cd|ed BG|\n",
  ]

  write_file("set.abc", parts.join("\n"))
  run_command("add t.fm set.abc")
}

test "tunes that are added around a skipped one are shown and hummed" with scenarios {
  on_machine(() => {
    expect add_set() == CommandResult {
      exit_code: 1,
      stdout: "Added The Hare (tune 1, jig in 6/8)\n"
        + "Added The Wren (tune 2, polka in 2/4)\n"
        + "Added The Lark (tune 3, polka in 2/4)\n",
      stderr: "set.abc:10: can't use the L: at the top of the file (line 14)\n",
    }

    expect run_command("show t.fm 2") == CommandResult {
      stdout: "The Wren (tune 2, polka in 2/4)\n"
        + "     1 | G4  A4  Bb4 G4  | F4  G4  A4  C5  | D5  C5  A4  F4  | G4  A4  Bb4 G4  |\n"
        + "     5 | F4  G4  A4  C5  | D5  C5  A4  F4  | G4  A4  Bb4 G4  | F4  F4  |\n",
    }

    expect run_command("hum t.fm --seed 1") == CommandResult {
      stdout: "Ab4 Bb4 Db5 E5 F5 Eb5 C5 Ab4\n",
      stderr: "Hummed from bar 1 of The Lark (tune 3, polka in 2/4).\n",
    }

    write_file("bare.abc", " X:1\nT:Indented\nM:6/8\nK:G\nGAB cde|\n")
    expect run_command("add t.fm bare.abc")
      == refusal(2, "\"bare.abc\" has no X: line, so it has no tunes in ABC")
  })
}

test "an added tune is found in each playing of a repeat" with scenarios {
  shown = [
    "4 matches in 3 tunes, showing the likeliest 2.",
    "",
    "1. The Wren (tune 2, polka in 2/4)",
    "   From bar 2 (again from 5), 3 semitones higher than you had it.",
    "     1 | G4  A4  Bb4 G4  | F4  G4  A4  C5  | D5  C5  A4  F4  | G4  A4  Bb4 G4  |",
    "                           ~~  ~~  ~~  ~~    ~~",
    "",
    "2. The Hare (tune 1, jig in 6/8)",
    "   From bar 1, in your key.",
    "     1 | D4  E4  F#4 A4  B4  A4  | D5  B4  A4  F#4 E4  D4  |",
    "         ~~  ~~  ~~~ ~~  ~~",
  ]

  on_machine(() => {
    expect add_set().exit_code == 1
    expect run_command("find t.fm 'D E F# A B' --top 2")
      == CommandResult { stdout: shown.join("\n") + "\n" }
    expect run_command("find t.fm d e f# a b a --wrong 2 --list")
      == CommandResult { stdout: "1 1 0\n2 5 0\n2 17 0\n3 1 1\n" }
    expect run_command("find t.fm F# E D G A Bb") == refusal(1, "no tune matches with --wrong 1")
    expect run_command("find t.fm D E H")
      == refusal(2, "\"H\" isn't a note: write them as D4, F#4 or Bb3, from C0 to B9")
  })
}
