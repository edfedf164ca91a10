// The find, hum and show commands. Each asks an index one question, which is answered from the file
// in place if that's quicker, and otherwise from a copy in memory.
import io
import random
import ./abc_writer
import ./damage { Damage }
import ./disk { TooManyReads }
import ./humming
import ./index_file { Current }
import ./mistake { Mistake }
import ./pitch { Pitch }
import ./report
import ./search
import ./source { Source }
import ./tune { Count, max_notes }
import ./tunebook { Tunebook }

pub type Question = find(Query) | hum(seed: u64) | show(number: Count, as_abc: Bool)

// `words` are the notes as the user gave them. `top` is how many tunes to show, unless every match
// is to be listed.
pub data Query { words: List<Text>, allowance: Allowance, top: Count, as_list: Bool }

// How many notes may be wrong.
pub type Allowance = Int where 0 <= it <= max_notes

pub data NoMatch { allowance: Allowance }

// Nothing is printed until the whole answer is known, so a question can be asked again.
type Answer = no_match(Allowance) | text(Text) | hummed(source: Text, notes: Text)

pub fn ask(path: Path, question: Question) {
  file = io.open(path)
  match answer_in_place(file, question) else answer_in_memory(file, question) {
    :no_match(allowance) => fail NoMatch { allowance }
    :text(text) => io.write_stdout(text)

    // Only the notes go to standard output, so that they can be passed straight to `find`.
    :hummed(source, notes) => {
      io.print_error(source)
      io.write_stdout(notes)
    }
  }
}

// Returns none if the file should be read whole instead. That's also what's done if it's damaged,
// old, changing or a pipe, so only that way has to deal with them.
fn answer_in_place(file: io.File, question: Question) -> Answer? {
  // An answer only counts if the file still has the size and the time that it had before its check.
  claim if succeeds and result is not none { io.File.fail_if_changed returned _ }

  if question is :find(query) and not is_narrow(query) { return none }
  file.fail_if_changed(() => answer(index_file.open(file), question)) catch e {
    match e {
      Mistake(mistake) => fail mistake
      Damage(_) | io.Error(_) | TooManyReads(_) => return none
    }
  }
}

// These only choose how the file is read, and never change an answer. A fragment of fewer notes
// tends to match in many places, and a larger allowance makes the search branch widely.
const fewest_narrow_notes = 8
const most_narrow_allowance = 2

// A wrong note disturbs two intervals, so it takes two more notes to make up for one.
const notes_per_wrong_note = 2

// Whether a search is likely to have few branches and few matches.
fn is_narrow(query: Query) -> Bool {
  notes = query.words.sum(each => each.words().count())
  query.allowance <= most_narrow_allowance
    and notes >= fewest_narrow_notes + notes_per_wrong_note * query.allowance
}

fn answer_in_memory(file: io.File, question: Question) -> Answer {
  loaded = index_file.load(file)
  current = Current.of(loaded.contents())
  answer(index_file.decode(current.bytes()), question)
}

fn answer<S: Source>(book: Tunebook<S>, question: Question) -> Answer {
  match question {
    :find(query) => find(book, query)
    :hum(seed) => hum(book, seed)
    :show(number, as_abc) => show(book, number, as_abc)
  }
}

fn find<S: Source>(book: Tunebook<S>, query: Query) -> Answer {
  fragment = parse_fragment(query.words)
  batches = search.find(book, fragment, query.allowance)
  if batches.all(batch => batch.is_empty()) { return :no_match(query.allowance) }
  if query.as_list {
    return :text(report.listing(search.in_order(batches.flatten())))
  }

  :text(report.likeliest(book, fragment, batches, query.top))
}

// The notes may be separate arguments, or share one.
fn parse_fragment(arguments: [Text]) -> List<Pitch> {
  fragment = arguments.join(" ").words().map(word => {
    pitch.parse(word) else fail Mistake {
      message: "\"{word}\" isn't a note: write them as D4, F#4 or Bb3, from C0 to B9",
    }
  })

  if fragment.is_empty() { fail Mistake { message: "there are no notes to look for" } }
  fragment
}

fn hum<S: Source>(book: Tunebook<S>, seed: u64) -> Answer {
  if book.size() == 0 { fail Mistake { message: "the index has no tunes" } }
  var rng = random.new(seed)
  number = rng.below(book.size())
  tune = book.tune(number)
  hummed = humming.hum(tune.notes, edit rng)
  :hummed(report.hum_source(number, tune, hummed), report.note_line(hummed.notes))
}

fn show<S: Source>(book: Tunebook<S>, number: Count, as_abc: Bool) -> Answer {
  if number > book.size() {
    fail Mistake { message: "there's no tune {number}: the last is {book.size()}" }
  }

  tune = book.tune(number - 1)
  if as_abc { return :text(abc_writer.write(number - 1, tune)) }
  :text(report.whole_tune(number - 1, tune))
}
