// Helpers for the tests that run the real main on a simulated machine.
import io
import server/scenarios { CommandResult, main_host, write_file }
import ./main
import ./samples { file_of, notes }
import ./tune { Tune }

// Runs a test's commands on a machine that starts with no files.
pub fn on_machine(scene: fn()) { scenarios.run(main.main, autostart: false, scene) }

// Writes the file "book", which is an index of three short tunes.
pub fn write_book() {
  write_file("book", file_of([
    Tune { title: "The Hare", metre: :jig, notes: notes("D E F# A B A  d B A F# E D") },
    Tune { title: "The Wren", metre: :polka, notes: notes("F G A c  d c A F  G A Bb G  F G A c") },
    Tune { title: "The Lark", metre: :polka, notes: notes("G A c d  e d B G") },
  ]))
}

pub fn refusal(exit_code: u8, message: Str) -> CommandResult {
  CommandResult { exit_code, stderr: "folktune: {message}\n" }
}

// The name, size, time and identity of everything in the working folder.
pub fn listing() -> List<io.Entry> { main_host().run_function(() => io.list(".")) }
