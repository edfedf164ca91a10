// The folktune command: its command line, the rules that hold for every run, and its exit codes.
import cli
import io
import system
import ./adding { MusicLeftOut }
import ./asking { Allowance, NoMatch, Query }
import ./building
import ./damage { Damage }
import ./exporting
import ./first_format
import ./index_file
import ./mistake { Mistake }
import ./tune { Count }
import ./tunebook

// Finds half-remembered fragments among thousands of folk tunes, generated or your own.
type Command =
  | build(index: cli.File, Build)              // compose the tunes, and save their index
  | add(index: cli.File, files: Files)         // add your own tunes, from ABC files
  | find(index: cli.File, notes: Words, Find)  // look for a fragment, such as D4 F#4 Bb4
  | hum(index: cli.File, Hum)                  // make up a half-remembered fragment to look for
  | show(index: cli.File, tune: Count, Print)  // print a whole tune, by its number
  | export(index: cli.File, Print)             // print every tune, one to a line

data Build {
  tunes: Count = 20_000,  // how many to compose
  seed: u64 = 1,          // the same seed gives the same tunes
}

data Find {
  wrong: Allowance = 1,  // how many notes may be wrong
  top: Count = 5,        // how many tunes to show
  list: Bool,            // list every match instead: its tune, first note and count of wrong notes
}

data Hum {
  seed: u64?,  // the same seed gives the same fragment
}

data Print {
  abc: Bool,  // print in ABC notation instead, for programs that play it or make sheet music
}

type Files = List<cli.File> where it.size > 0
type Words = List<Text> where it.size > 0

Command is cli.Cli
Build is cli.Cli
Find is cli.Cli
Hum is cli.Cli
Print is cli.Cli

// No command gets at an index except by the functions that are proved to check its checksum.
claim never uses tunebook.open except [index_file.open, index_file.decode]
claim never uses first_format.read except [index_file.upgrade]

// A file is read again after that check, so it's only opened in place while it's being watched.
claim before index_file.open(_) inside io.File.fail_if_changed { true }

// No command writes a file except by saving it, and only where its latest look found nothing of the
// user's: no ordinary file, an empty one, or one that begins as an index does. The two functions
// that take turns with other runs claim as much of the bytes that they replace.
claim never uses files except [files.read, io.save, building.save_in_turn, adding.add_to_index]
claim before io.save(path, _, _) { building.was_seen_replaceable(path.display()) }

fn run(command: Command) {
  match command {
    :build(index, options) => building.build(index.path(), options.tunes, options.seed)
    :add(index, files) => adding.add(index.path(), files)
    :find(index, words, Find { wrong, top, list }) => {
      asking.ask(index.path(), :find(Query { words, allowance: wrong, top, as_list: list }))
    }
    :hum(index, options) => {
      asking.ask(index.path(), :hum(options.seed else Random.bytes(8).load_le64(0)))
    }
    :show(index, number, options) => asking.ask(index.path(), :show(number, options.abc))
    :export(index, options) => exporting.export(index.path(), options.abc)
  }
}

fn main() -> u8 {
  command = cli.read<Command>("folktune") catch e { return cli.report(e) }
  run(command) catch e {
    return match e {
      NoMatch(miss) => complain(1, "no tune matches with --wrong {miss.allowance}")
      MusicLeftOut(_) => 1
      Mistake(mistake) => complain(2, mistake.message)
      io.Error(error) => if error.reason is :closed { 141 } else { complain(2, "{error}") }
      Damage(damage) => complain(3, damage.message)
    }
  }

  0
}

fn complain(exit_code: u8, message: Str) -> u8 {
  io.report(exit_code, "folktune: {system.unquoted_line(message)}")
}
