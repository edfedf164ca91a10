import ./readings { only_reading, read_as, skipped }

// Reads one tune, from the lines after its X:.
fn reading(lines: [u8]) -> Reading { only_reading(concat(["X:1\n", lines])) }

test "the first T:, trimmed and without its comment, is the title" {
  (field, title) = each(
    ("T: \tSí  Bheag \u{a0}", "Sí  Bheag"),
    ("T:Kesh % from Pat", "Kesh"),
    (`T:100\% Irish`, "100% Irish"),
    ("T:{"é".repeat(127)}a ", "{"é".repeat(127)}a"),
  )

  expect reading(concat([field, "\nT:", [0xff], "\nM:3/4\nK:C\nA"])) == read_as(title, :waltz, "A")
}

test "a title is cleaned before it's trimmed and measured" {
  longest = "a".repeat(max_title_size)
  (field, expected) = each(
    ("\u{200f} a\t\tb\u{1b}\u{fffd}\r \u{202e}\u{a0}", read_as("a  b\u{fffd}", :jig, "A")),
    ("\u{200e} {longest}\u{7f}", read_as(longest, :jig, "A")),
    ("a\t{longest[1..]}", skipped("its title is longer than 255 bytes (line 2)")),
    ("\u{200f}\t\u{0}", skipped("its title is empty (line 2)")),
  )

  expect reading("T:{field}\nM:6/8\nK:C\nA") == expected
}

test "the unit is an eighth, or a sixteenth in 2/4, unless L: gives another" {
  metre = each(Metre.all)
  expect reading("T:t\nM: {metre.signature} % c\nK:C\nA2B2")
    == read_as("t", metre, if metre is :polka { "A B" } else { "A A B B" })
  expect reading("T:t\nL:1/8\nM:{metre.signature}\nK:C\nAB") == read_as("t", metre, "A B")
}

test "a later K: or L: applies from there, and a repeat keeps what it was written with" {
  expect reading("T:t\nM:C\nK:G\nF8|:F\nK:F\nL:1/4\nM:4/4\nF:|^F\nK:Bb\nL:1\nF/8B/8")
    == read_as("t", :reel, "F# ".repeat(8) + "F# F F F# F F F# F# F# Bb")
}

test "other fields are ignored, but not music that looks like one" {
  fields = concat(["R:jig\nC:|", [0xff], "\nQ:1/4=120\nK:C\nP:A\nw:| la\nB:Ryan's\n+:more\n"])
  expect reading(concat(["T:t\nM:2/4\nL:1/8\n", fields, "A4|\nB:|\nc::"]))
    == read_as("t", :polka, "A A A A B A A A A B c c")
}

test "a tune is skipped, with the reason" {
  (lines, reason) = each(
    ("M:C\nK:C\nA", "it has no T:"),
    ("T:t\nK:C", "it has no M:"),
    ("T:t\nM:C", "it has no K:"),
    ("T:t\nM:C\nK:C\n|z4|", "it has no notes"),
    ("T:t\nK:C\nA", "there's no M: before the music (line 4)"),
    ("T:t\nM:C\nA\nK:C", "there's no K: before the music (line 4)"),
    ("T: % none", "its title is empty (line 2)"),
    ("T:{"é".repeat(128)}", "its title is longer than 255 bytes (line 2)"),
    ("M:2/2", "can't use the metre \"2/2\" (line 2)"),
    ("K:D clef=bass", "can't use the key \"D clef=bass\" (line 2)"),
    ("L:1/0", "can't use the note length \"1/0\" (line 2)"),
    ("L:9223372036854775807", "it's longer than 4,096 eighth notes (line 2)"),
    ("T:t\nV:1", "it has voices (line 3)"),
    ("T:t\nM:6/8\nK:C\nA\nM:9/8", "its metre changes (line 6)"),
    ("T:t\nM:C\nK:C\nA[CEG] B", "can't read \"[CEG]\" (line 5)"),
    ("T:t\nM:C\nK:C\nC,,,,,", "it has a note outside C0 to B9"),
    ("T:t\nM:C\nK:C\nA2049:|", "it's longer than 4,096 eighth notes"),
  )

  expect reading(lines) == skipped(reason)
  expect reading(concat(["T:S", [0xed]])) == skipped("its title isn't UTF-8 (line 2)")
}
