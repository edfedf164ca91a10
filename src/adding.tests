// What `add` does to an index.
import file_details
import server/scenarios {
  CommandResult, check_all_or_nothing, check_concurrent, main_host, read_file, read_file_bytes,
  run_command, write_file,
}
import ./composer
import ./first_writer
import ./machine { listing, on_machine, refusal, write_book }
import ./samples { file_of }

// Writes NAME.abc, which has a tune for each letter of its name.
fn write_abc(name: Str) {
  tunes = name.char_list().map(letter => "X:1\nT:{letter}\nM:6/8\nK:C\n{letter}GE\n")
  write_file("{name}.abc", tunes.join("\n"))
}

// Runs a command that mustn't change any file.
fn run_harmless(command: Str) -> CommandResult {
  (files, book) = (listing(), read_file_bytes("book"))
  outcome = run_command(command)
  expect listing() == files and read_file_bytes("book") == book
  outcome
}

test "add puts a tune after the composed ones, and keeps a file that's no index" with scenarios {
  pedlar = "X:7\nT:The Pedlar, in D\nM:C\nK:D\nz4 DEFG|AFFG Aded|cede cBAG|\n"
  on_machine(() => {
    write_file("pedlar.abc", pedlar)
    expect run_command("build t.fm --tunes 3 --seed 9").exit_code == 0
    expect run_command("add t.fm pedlar.abc")
      == CommandResult { stdout: "Added The Pedlar, in D (tune 4, reel in 4/4)\n" }
    expect run_command("find t.fm A4 F#4 F#4 G4 A4 D5 E5 D5 C#5 E5 D5 E5 --list").stdout
      == "1 1 0\n1 33 0\n1 65 0\n1 97 0\n4 9 0\n"

    expect run_command("add pedlar.abc pedlar.abc")
      == refusal(3, "this isn't a tune index, or its start is damaged")
    expect read_file("pedlar.abc") == pedlar
  })
}

test "adding the same files again doesn't write the index" with scenarios {
  on_machine(() => {
    write_book()
    write_abc("aba")
    (a, b) = ("a (tune 4, jig in 6/8)\n", "b (tune 5, jig in 6/8)\n")
    expect run_command("add book aba.abc").stdout == "Added {a}Added {b}Already have {a}"
    expect run_harmless("add book aba.abc")
      == CommandResult { stdout: "Already have {a}Already have {b}Already have {a}" }
  })
}

test "an index in the first version is saved in the second, if a tune is new" {
  tunes = composer.collection(9, 3)
  had = first_writer.file(tunes[..2])
  expect with_tunes(had, tunes[1..], max_tunes).0 == file_of(tunes)
  expect with_tunes(had, tunes[..2], max_tunes).0 == had
}

test "any tunes that are added come back, after those that were there" (
  had: List<Tune>,
  mine: List<Tune>,
) {
  (file, places) = with_tunes(file_of(had), mine, max_tunes)
  tunes = tunes_in(file)
  expect tunes[..had.size] == had and places.map(placed => tunes[placed.number]) == mine
  expect with_tunes(file, mine, max_tunes).0 == file
}

test "if every tune is skipped, no index is started or written" with scenarios {
  name = each("book", "missing", "empty")
  on_machine(() => {
    write_book()
    write_file("empty", "")
    write_file("bad.abc", "\nX:1\nT:t\nM:\u{1b}[2J")
    expect run_harmless("add {name} bad.abc") == CommandResult {
      exit_code: 1,
      stderr: "bad.abc:2: can't use the metre \"\u{fffd}[2J\" (line 4)\n",
    }
  })
}

test "add changes nothing if a file or the index can't be used" with scenarios {
  (arguments, exit_code, message) = each(
    ("book a.abc lost.abc", 2, "\"lost.abc\": no such file or folder"),
    ("new a.abc sets/list", 2, "\"sets/list\" has no X: line, so it has no tunes in ABC"),
    ("sets a.abc", 2, "\"sets\" isn't an ordinary file"),
    ("lost/new a.abc", 2, "\"lost/new\": no such file or folder"),
    ("sets/list a.abc", 3, "this isn't a tune index, or its start is damaged"),
    ("cut a.abc", 3, "the index is damaged: its checksum is wrong"),
  )

  on_machine(() => {
    write_book()
    write_abc("a")
    write_file("sets/list", "T:a\n")
    write_file("cut", (read_file_bytes("book") else panic("it was just written"))[..100])
    expect run_harmless("add {arguments}") == refusal(u8(exit_code), message)
  })
}

test "an index that can't be written is only refused if a tune is new" with scenarios {
  is_folder = each(true, false)
  on_machine(() => {
    write_book()
    write_abc("a")
    write_abc("ab")
    expect run_command("add book a.abc").exit_code == 0
    main_host().run_function(() => {
      if is_folder { file_details.chmod(".", 0o555) } else { file_details.chmod("book", 0o444) }
    })

    expect run_harmless("add book ab.abc") == refusal(2, "\"book\": access is denied")
    expect run_harmless("add book a.abc")
      == CommandResult { stdout: "Already have a (tune 4, jig in 6/8)\n" }
  })
}

test "an index is filled to its limit, and no further" {
  tunes = composer.collection(1, 4)
  had = file_of(tunes[..2])
  expect with_tunes(had, tunes[..3] + tunes[..3], 3).0 == file_of(tunes[..3])
  expect with_tunes(had, tunes, 3) fails Mistake {
    message: "an index can't have more than 3 tunes",
  }
}

test "whatever fails during an add, the index has all of the new tunes or none" with scenarios {
  name = each("book", "new")
  on_machine(() => {
    write_book()
    write_abc("ab")
    check_all_or_nothing("add {name} ab.abc", reads: ["export {name}"])
  })
}

test "two adds at once act as if one ran after the other" with scenarios {
  (name, other) = (each("book", "new"), each("ab", "bc"))
  on_machine(() => {
    write_book()
    write_abc("ab")
    write_abc("bc")
    check_concurrent("add {name} ab.abc", "add {name} {other}.abc")
  })
}

test "a build and an add at once act as if one ran after the other" with scenarios {
  name = each("book", "new")
  (build, add) = ("build {name} --tunes 1", "add {name} ab.abc")
  (first, second) = each((build, add), (add, build))
  on_machine(() => {
    write_book()
    write_abc("ab")
    check_concurrent(first, second)
  })
}
