import ./readings { read_as, skipped }

fn of_entries(take entries: List<Entry>) -> Collection {
  Collection { stray_at_top: none, entries }
}

test "a tune runs from its X: line to a blank line, another X: or the file's end" {
  lines = [
    "My tunes [2027]", "L:1/4", "X:1", "T:One", "M:6/8", "K:C", "A", "% more", "B", " \t",
    "c [CEG]", "X: 9", "T:Two", "M:C", "K:C", "d", "X:", "X:2", "K:C", "M:C|", "e", "T:Four",
  ]

  expect read(lines.join(each("\n", "\r\n")) + each("", "\n", "\r\n")) == of_entries([
    Entry { line: 3, reading: read_as("One", :jig, "A A B B") },
    Entry { line: 12, reading: read_as("Two", :reel, "d d") },
    Entry { line: 17, reading: skipped("it has no T:") },
    Entry { line: 18, reading: read_as("Four", :reel, "e e") },
  ])

  expect read("T:Nothing\n X:1\n") == of_entries([]) and read("") == of_entries([])
}

test "a tune with a flaw of its own keeps that reason, if stray music follows it" {
  expect read("X:1\nT:t\nV:1\nA|\n\nB|\nc|")
    == of_entries([Entry { line: 1, reading: skipped("it has voices (line 3)"), stray_after: 6 }])
}

test "a byte order mark doesn't hide a tune" {
  expect read("\u{feff}X:1\nT:A\nM:C\nK:C\nA\n\n".repeat(2))
    == of_entries([1, 7].map(line => Entry { line, reading: read_as("A", :reel, "A") }))
}
