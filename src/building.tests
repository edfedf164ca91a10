import file_details
import sim
import server/scenarios {
  CommandResult, check_all_or_nothing, main_host, read_file, read_file_bytes, run_command,
  write_file,
}
import ./machine { listing, on_machine, refusal, write_book }

fn not_replaced(name: Str) -> CommandResult {
  advice = "choose another name, or remove it first"
  refusal(2, "\"{name}\" isn't a tune index, so it wasn't replaced: {advice}")
}

test "build saves the tunes that its seed composes" with scenarios {
  on_machine(() => {
    expect run_command("build new --tunes 3 --seed 9").stdout.starts_with("Indexed 3 tunes (")
    for number, tune in composer.collection(9, 3) {
      expect run_command("show new {number + 1}").stdout == report.whole_tune(number, tune)
    }

    expect run_command("build new --tunes 0").exit_code == 2
  })
}

test "build leaves a file that isn't an index as it was" with scenarios {
  (name, options, text) = each(
    ("tunes.txt", "", "1\tThe Kesh\t6/8\tG4 G4 G4 G4 A4 B4 A4 A4 A4 A4 B4 D5\n"),
    ("short.fm", "--tunes 1", "FOLKTUN"),
    ("sets/list.txt", "--tunes 1000000", "FOLK TUNES to learn\nFOLKTUNE\n"),
  )

  on_machine(() => {
    write_file(name, text)
    expect run_command("build {name} {options}") == not_replaced(name)
    expect read_file(name) == text
    expect run_command("show {name} 1")
      == refusal(3, "this isn't a tune index, or its start is damaged")
  })
}

test "build replaces an empty file, an index, and one that's cut short" with scenarios {
  three = "Indexed 3 tunes (704 notes) in 1,661 bytes: 18.88 bits a note, with the titles.\n"
  one = "Indexed 1 tune (432 notes) in 1,524 bytes: 28.22 bits a note, with the titles.\n"
  on_machine(() => {
    write_file("new.fm", "")
    expect run_command("build new.fm --tunes 3 --seed 9") == CommandResult { stdout: three }
    expect run_command("build new.fm --tunes 1") == CommandResult { stdout: one }
    expect run_command("show new.fm 2") == refusal(2, "there's no tune 2: the last is 1")

    write_file("cut.fm", "FOLKTUNE")
    expect run_command("build cut.fm --tunes 1") == CommandResult { stdout: one }
  })
}

// How much of "FOLKTUNE" a file begins with.
type Likeness = Int where 0 <= it <= 8

test "build keeps any file of mine, and gives any other the index that a new name gets" (
  likeness: Likeness,
  rest: List<u8>,
  is_linked: Bool,
) with scenarios {
  contents = concat(["FOLKTUNE"[..likeness], rest])
  name = if is_linked { "link" } else { "old" }
  on_machine(() => {
    write_file("old", contents)
    main_host().run_function(() => file_details.make_symlink("old", "link"))
    before = listing()
    outcome = run_command("build {name} --tunes 1")

    if contents.is_empty() or contents.starts_with("FOLKTUNE") {
      expect outcome.exit_code == 0 and outcome == run_command("build new --tunes 1")
      expect read_file_bytes("old") == read_file_bytes("new")
    } else {
      expect outcome == not_replaced(name)
      expect read_file_bytes("old") == contents and listing() == before
    }
  })
}

test "build leaves a file that it may write but can't read" with scenarios {
  text = each("my notes", "FOLKTUNE")
  on_machine(() => {
    write_file("old", text)
    main_host().run_function(() => file_details.chmod("old", 0o200))
    before = listing()
    expect run_command("build old --tunes 1") == refusal(2, "\"old\": access is denied")
    expect listing() == before
  })
}

test "build keeps a file that appears after it has found the name free" with scenarios {
  on_machine(() => {
    (outcome, _) = sim.pause_at_file_operation(
      2,
      1m,
      () => run_command("build new --tunes 1"),
      _ => write_file("new", "my notes"),
    )

    expect outcome == not_replaced("new") and read_file("new") == "my notes"
  })
}

test "whatever fails during a build, the index is the old one or the new one" with scenarios {
  on_machine(() => {
    write_book()
    check_all_or_nothing("build book --tunes 1", reads: ["show book 1"])
  })
}
