// The folktune command.
part adding

import cli
import cores
import io
import parallel
import random
import system
import ./abc
import ./abc_writer
import ./building
import ./damage { Damage }
import ./disk { TooManyReads }
import ./first_format
import ./humming
import ./index_file { Current }
import ./merging { Placed }
import ./mistake { Mistake }
import ./pitch { Pitch }
import ./report
import ./round_trip
import ./search
import ./source { Memory, Source }
import ./tune { Count, Tune, max_notes, max_tunes }
import ./tunebook { Contents, OpenBook, Tunebook, batch_size }

// Finds half-remembered fragments among thousands of folk tunes, generated or your own.
type Command =
  | build(index: cli.File, Build)              // compose the tunes, and save their index
  | add(index: cli.File, files: Files)         // add your own tunes, from ABC files
  | find(index: cli.File, notes: Words, Find)  // look for a fragment, such as D4 F#4 Bb4
  | hum(index: cli.File, Hum)                  // make up a half-remembered fragment to look for
  | show(index: cli.File, tune: Count, Print)  // print a whole tune, by its number
  | export(index: cli.File, Print)             // print every tune, one to a line

data Build {
  tunes: Count = 20_000,  // how many to compose
  seed: u64 = 1,          // the same seed gives the same tunes
}

data Find {
  wrong: Allowance = 1,  // how many notes may be wrong
  top: Count = 5,        // how many tunes to show
  list: Bool,            // list every match instead: its tune, first note and count of wrong notes
}

data Hum {
  seed: u64?,  // the same seed gives the same fragment
}

data Print {
  abc: Bool,  // print in ABC notation instead, for programs that play it or make sheet music
}

type Files = List<cli.File> where it.size > 0
type Words = List<Text> where it.size > 0
type Allowance = Int where 0 <= it <= max_notes

Command is cli.Cli
Build is cli.Cli
Find is cli.Cli
Hum is cli.Cli
Print is cli.Cli

// No command gets at an index except by the functions that are proved to check its checksum.
claim never uses tunebook.open except [index_file.open, index_file.decode]
claim never uses first_format.read except [index_file.upgrade]

// A file is read again after that check, so it's only opened in place while it's being watched.
claim before index_file.open(_) inside io.File.fail_if_changed { true }

// No command writes a file except by saving it, and only where its latest look found nothing of the
// user's: no ordinary file, an empty one, or one that begins as an index does. The two functions
// that take turns with other runs claim as much of the bytes that they replace.
claim never uses files except [files.read, io.save, building.save_in_turn, add_to_index]
claim before io.save(path, _, _) { building.was_seen_replaceable(path.display()) }

data NoMatch { allowance: Allowance }

// What a command wants to know from an index.
type Question = find(Words, Find) | hum(seed: u64) | show(Count, Print)

// Nothing is printed until the whole answer is known, so a question can be asked again.
type Answer = no_match(Allowance) | text(Text) | hummed(source: Text, notes: Text)

fn ask(path: Path, question: Question) {
  file = io.open(path)
  match answer_in_place(file, question) else answer_in_memory(file, question) {
    :no_match(allowance) => fail NoMatch { allowance }
    :text(text) => io.write_stdout(text)

    // Only the notes go to standard output, so that they can be passed straight to `find`.
    :hummed(source, notes) => {
      io.print_error(source)
      io.write_stdout(notes)
    }
  }
}

// Returns none if the file should be read whole instead. That's also what's done if it's damaged,
// old, changing or a pipe, so only that way has to deal with them.
fn answer_in_place(file: io.File, question: Question) -> Answer? {
  // An answer only counts if the file still has the size and the time that it had before its check.
  claim if succeeds and result is not none { io.File.fail_if_changed returned _ }

  if question is :find(words, options) and not is_narrow(words, options) { return none }
  file.fail_if_changed(() => answer(index_file.open(file), question)) catch e {
    match e {
      Mistake(mistake) => fail mistake
      Damage(_) | io.Error(_) | TooManyReads(_) => return none
    }
  }
}

// Whether a search is likely to have few branches and few matches.
fn is_narrow(words: [Text], options: Find) -> Bool {
  options.wrong <= 2 and words.sum(each => each.words().count()) >= 8 + 2 * options.wrong
}

fn answer_in_memory(file: io.File, question: Question) -> Answer {
  loaded = index_file.load(file)
  current = Current.of(loaded.contents())
  answer(index_file.decode(current.bytes()), question)
}

fn answer<S: Source>(book: Tunebook<S>, question: Question) -> Answer {
  match question {
    :find(words, options) => find(book, parse_fragment(words), options)
    :hum(seed) => hum(book, seed)
    :show(number, options) => show(book, number, options)
  }
}

fn find<S: Source>(book: Tunebook<S>, fragment: [Pitch], options: Find) -> Answer {
  batches = search.find(book, fragment, options.wrong)
  if batches.all(batch => batch.is_empty()) { return :no_match(options.wrong) }
  if options.list {
    return :text(report.listing(search.in_order(batches.flatten())))
  }

  :text(report.likeliest(book, fragment, batches, options.top))
}

// The notes may be separate arguments, or share one.
fn parse_fragment(arguments: [Text]) -> List<Pitch> {
  fragment = arguments.join(" ").words().map(word => {
    pitch.parse(word) else fail Mistake {
      message: "\"{word}\" isn't a note: write them as D4, F#4 or Bb3, from C0 to B9",
    }
  })

  if fragment.is_empty() { fail Mistake { message: "there are no notes to look for" } }
  fragment
}

fn hum<S: Source>(book: Tunebook<S>, seed: u64) -> Answer {
  if book.size() == 0 { fail Mistake { message: "the index has no tunes" } }
  var rng = random.new(seed)
  number = rng.below(book.size())
  tune = book.tune(number)
  hummed = humming.hum(tune.notes, edit rng)
  :hummed(report.hum_source(number, tune, hummed), report.note_line(hummed.notes))
}

fn show<S: Source>(book: Tunebook<S>, number: Count, options: Print) -> Answer {
  if number > book.size() {
    fail Mistake { message: "there's no tune {number}: the last is {book.size()}" }
  }

  tune = book.tune(number - 1)
  if options.abc { return :text(abc_writer.write(number - 1, tune)) }
  :text(report.whole_tune(number - 1, tune))
}

fn export(path: Path, options: Print) {
  cores.use_huge_pages()
  loaded = index_file.load(io.open(path))
  current = Current.of(loaded.contents())
  book = index_file.decode(current.bytes())

  // A round keeps every core busy, without holding all the output at once.
  round_size = 8 * batch_size
  open = OpenBook.of(book)
  for start in 0..book.size() by round_size {
    texts = parallel.filled_by(min(round_size, book.size() - start).ceil_div(batch_size), batch => {
      first = start + batch * batch_size
      tunes = open.batch(first)
      if options.abc { report.export_abc(first, tunes) } else { report.export_lines(first, tunes) }
    })

    for text in texts { io.write_stdout(text) }
  }
}

fn run(command: Command) {
  match command {
    :build(index, options) => building.build(index.path(), options.tunes, options.seed)
    :add(index, files) => add(index.path(), files)
    :find(index, words, options) => ask(index.path(), :find(words, options))
    :hum(index, options) => ask(index.path(), :hum(options.seed else Random.bytes(8).load_le64(0)))
    :show(index, number, options) => ask(index.path(), :show(number, options))
    :export(index, options) => export(index.path(), options)
  }
}

fn main() -> u8 {
  command = cli.read<Command>("folktune") catch e { return cli.report(e) }
  run(command) catch e {
    return match e {
      NoMatch(miss) => complain(1, "no tune matches with --wrong {miss.allowance}")
      SomeSkipped(_) => 1
      Mistake(mistake) => complain(2, mistake.message)
      io.Error(error) => if error.reason is :closed { 141 } else { complain(2, "{error}") }
      Damage(damage) => complain(3, damage.message)
    }
  }

  0
}

fn complain(exit_code: u8, message: Str) -> u8 {
  io.report(exit_code, "folktune: {system.unquoted_line(message)}")
}
