// The add command. An FM-index can't be added to in place, so every tune is recovered from it, and
// it's made again with the new ones at the end.
import cli
import cores
import io
import ./abc
import ./damage { Damage }
import ./index_file { Current }
import ./merging { Placed }
import ./mistake { Mistake }
import ./report
import ./round_trip
import ./tune { Count, Tune, max_tunes }
import ./tunebook { OpenBook }

// A tune was skipped or there was stray music, and the user has been told where.
pub data MusicLeftOut {}

pub fn add(path: Path, files: [cli.File]) {
  var gathered = Gathered {}
  for file in files { gathered.add_file(file.text(), io.read(file.path())) }

  check_addable(path)
  cores.use_huge_pages()
  places = add_to_index(path, gathered.tunes) catch io.Error(error) {
    // Taking a turn needs the right to write, though nothing may have to be written.
    if error.reason is not :denied | :read_only { fail error }
    places_if_all_there(path, gathered.tunes) else fail error
  }

  // These come first, since standard output's reader may go away.
  for complaint in gathered.complaints { io.print_error(complaint) }
  for warning in gathered.warnings {
    if places[warning.position].is_new { io.print_error(warning.text) }
  }

  io.write_stdout(report.added(gathered.tunes, places))
  if not gathered.complaints.is_empty() { fail MusicLeftOut {} }
}

// The tunes in the user's files, and what there is to say about the files.
data Gathered { tunes: List<Tune> = [], complaints: List<Text> = [], warnings: List<Warning> = [] }

// It's about the tune at this position among those gathered, and is only given if that one is new.
data Warning { position: Size, text: Text }

fn Gathered.add_file(edit self, name: Str, contents: [u8]) {
  found = abc.read(contents)
  if found.entries.is_empty() {
    fail Mistake { message: "\"{name}\" has no X: line, so it has no tunes in ABC" }
  }

  if found.stray_at_top is some(line) { @complaints.push(report.stray_music(name, line)) }
  for entry in take found.entries {
    match take entry.reading {
      :tune(tune, quick) => {
        if quick is some(notes) {
          text = report.quick_notes(name, entry.line, notes)
          @warnings.push(Warning { position: @tunes.size, text })
        }

        @tunes.push(tune)
      }
      :skipped(flaw) => @complaints.push(report.skipped(name, entry.line, flaw))
    }

    if entry.stray_after is some(line) { @complaints.push(report.stray_music(name, line)) }
  }
}

// Refuses what can't be added to, without opening a pipe or reading all of some other file.
fn check_addable(path: Path) {
  stat = io.stat(path) else return
  if stat.kind is not :file {
    fail Mistake { message: "\"{path.display()}\" isn't an ordinary file" }
  }

  if io.is_same_file(path, "/dev/stdout") {
    fail Mistake { message: "\"{path.display()}\" is also standard output, which would damage it" }
  }

  if stat.size > 0 and not index_file.begins_as_index(path) { fail Damage.not_an_index }
}

data NothingToStart {}

// Other adds wait from before the file is read until it has been replaced, all at once.
fn add_to_index(path: Path, mine: [Tune]) -> List<Placed> {
  claim never uses files except [io.update]

  var places = List<Placed>()
  io.update(path, had => {
    claim if succeeds { is_addition(had else [], mine, result, places) }

    if had is none and mine.is_empty() { fail NothingToStart {} }
    (file, placed) = with_tunes(had else [], mine, max_tunes)
    places = placed
    file  // If these are the bytes that it had, it isn't written.
  }) catch NothingToStart(_) {}

  places
}

fn places_if_all_there(path: Path, mine: [Tune]) -> List<Placed>? {
  had = io.read(path) catch io.Error { reason: :missing, .. } { [] }
  (_, places) = with_tunes(had, mine, max_tunes)
  if places.any(placed => placed.is_new) { none } else { places }
}

// The file is an index, in either version, and this is one of its tunes.
spec fn has_tune_at(file: [u8], number: Size, tune: Tune) -> Bool {
  if index_file.is_first_version(file) {
    index_file.upgrade(file) returns upgraded and decodes_with(upgraded, number, tune)
  } else {
    decodes_with(file, number, tune)
  }
}

spec fn decodes_with(file: [u8], number: Size, tune: Tune) -> Bool {
  index_file.decode(file) returns book
    and number < book.size()
    and book.has_tune(book.source, number, tune)
}

spec fn is_addition(had: [u8], mine: [Tune], file: [u8], places: [Placed]) -> Bool {
  // Nothing is replaced but an empty file or an undamaged index.
  (had.is_empty() or (had.starts_with("FOLKTUNE") and index_file.is_sealed(had)))
    // Each tune that was there still is, with its number.
    and (every number: Size, tune: Tune {
      if has_tune_at(had, number, tune) { has_tune_at(file, number, tune) }
    })
    // Each of the user's is there, with the number that they're told.
    and places.size == mine.size
    and (every at, placed in places { has_tune_at(file, placed.number, mine[at]) })
    // If they were all there already, nothing changes.
    and if every tune in mine {
      any number: Size { has_tune_at(had, number, tune) }
    } {
      file == had and every placed in places { not placed.is_new }
    }
}

// Returns the index that `had` becomes, and where each of `mine` is in it.
fn with_tunes(had: [u8], mine: [Tune], most_tunes: Count) -> (List<u8>, List<Placed>) {
  claim if succeeds { is_addition(had, mine, result.0, result.1) }

  var tunes = tunes_in(had)
  count = tunes.size
  places = merging.merge(edit tunes, mine)
  if tunes.size == count { return (copy had, places) }
  if tunes.size > most_tunes {
    fail Mistake { message: "an index can't have more than {most_tunes.with_commas()} tunes" }
  }

  // The index only grows by a tune that it didn't have.
  prove any placed in places { placed.is_new }
  prove any tune in mine {
    every number: Size { not has_tune_at(had, number, tune) }
  }

  (round_trip.checked_index(tunes), places)
}

fn tunes_in(file: [u8]) -> List<Tune> {
  claim if succeeds {
    every number: Size, tune: Tune {
      has_tune_at(file, number, tune) == (result.get(number) == tune)
    }
  }

  claim if succeeds and file.size > 0 {
    file.starts_with("FOLKTUNE") and index_file.is_sealed(file)
  }

  if file.is_empty() { return [] }
  current = Current.of(file)
  decode_all(current.bytes())
}

fn decode_all(file: [u8]) -> List<Tune> {
  claim if succeeds {
    every number: Size, tune: Tune {
      decodes_with(file, number, tune) == (result.get(number) == tune)
    }
  }

  book = index_file.decode(file)
  open = OpenBook.of(book)
  var tunes = List<Tune>()
  while tunes.size < book.size() {
    invariant every number, tune in tunes { book.has_tune(book.source, number, tune) }

    tunes.append(open.batch(tunes.size))
  }

  prove every number: Size, tune: Tune {
    if number < tunes.size and book.has_tune(book.source, number, tune) { tune == tunes[number] }
  } by {
    if number < tunes.size and book.has_tune(book.source, number, tune) {
      tunebook.has_one_tune(book, book, book.source, number, tune, tunes[number])
    }
  }

  tunes
}
