// These tests run the real main on a simulated machine.
import server/scenarios {
  CommandResult, check_all_or_nothing, check_concurrent, read_file_bytes, run_command, write_file,
}
import ./samples { notes }

// Runs a test's commands on a machine where the file "book" is an index of three short tunes.
fn with_book(scene: fn()) {
  scenarios.run(main, autostart: false, () => {
    write_file("book", index_file.encode(Tunebook.of([
      Tune { title: "The Hare", metre: :jig, notes: notes("D E F# A B A  d B A F# E D") },
      Tune {
        title: "The Wren",
        metre: :polka,
        notes: notes("F G A c  d c A F  G A Bb G  F G A c"),
      },
      Tune { title: "The Lark", metre: :polka, notes: notes("G A c d  e d B G") },
    ])))

    scene()
  })
}

fn refusal(exit_code: u8, message: Str) -> CommandResult {
  CommandResult { exit_code, stderr: "folktune: {message}\n" }
}

test "show prints a whole tune" with scenarios {
  with_book(() => {
    expect run_command("show book 2").stdout.lines() == [
      "The Wren (tune 2, polka in 2/4)",
      "     1 | F4  G4  A4  C5  | D5  C5  A4  F4  | G4  A4  Bb4 G4  | F4  G4  A4  C5  |",
    ]

    expect run_command("show book 4") == refusal(2, "there's no tune 4: the last is 3")
    expect run_command("show book 0").exit_code == 2
    expect run_command("show lost 1") == refusal(2, "\"lost\": no such file or folder")
  })
}

test "build saves the tunes that its seed composes" with scenarios {
  with_book(() => {
    expect run_command("build new --tunes 3 --seed 9").stdout.starts_with("Indexed 3 tunes (")
    for number, tune in composer.collection(9, 3) {
      expect run_command("show new {number + 1}").stdout == report.whole_tune(number, tune)
    }

    expect run_command("build new --tunes 0").exit_code == 2
  })
}

test "build's check notices other tunes, and a bad file" {
  tunes = composer.collection(1, 2)
  file = index_file.encode(Tunebook.of(tunes))
  expect gives_back(file, tunes)
  expect not gives_back(file, tunes.reversed()) and not gives_back(file[1..], tunes)
}

test "a damaged index is refused" with scenarios {
  command = "show book 1"
  with_book(() => {
    var file = read_file_bytes("book") else panic("it was just written")
    file[file.size / 2] ^= 1
    write_file("book", file)
    expect run_command(command) == refusal(3, "the index is damaged: its checksum is wrong")

    write_file("book", "")
    expect run_command(command) == refusal(3, "this isn't a tune index, or its start is damaged")
  })
}

test "whatever fails during a build, the index is the old one or the new one" with scenarios {
  with_book(() => check_all_or_nothing("build book --tunes 1", reads: ["show book 1"]))
}

table Concurrent | arguments: Str {
  build          | "build book --tunes 1"
  build_another  | "build book --tunes 1 --seed 2"
  show           | "show book 1"
}

test "two commands at once act as if one ran after the other" (
  first: Concurrent,
  second: Concurrent,
) with scenarios {
  with_book(() => check_concurrent(first.arguments, second.arguments))
}
