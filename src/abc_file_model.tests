// Compares the reader with a slow model of a whole file. A file is drawn as tunes and stretches of
// text, so the model knows what each line is without reading it.
import ./abc
import ./pitch { Pitch }
import ./tune { Tune }

table Line     | written: Str          | is_music: Bool {
  blank        | " \t"                 | false
  prose        | "From Pat % a | b"    | false
  comment      | " % GAB|"             | false
  metre        | "M:C|"                | false
  words        | "+:la | la"           | false
  title        | "T:A | B"             | false
  inset_title  | "\t T:Lost"           | false
  inset_number | " X:2"                | false
  bars         | "GAB cde| % 2nd part" | true
  inset_bars   | "  |:GAB"             | true
  repeat_end   | "G:|"                 | true
  quarters     | "L: 1/4 % slow"       | false
  sixteenths   | "L:1/16"              | false
  bad_length   | "L:1/0"               | false
  inset_length | " L:1/2"              | false
  inset_metre  | " M:C|"               | true
}

type Stretch = List<Line> where it.size <= 5

// Where a tune has an L:1/8 of its own.
type OwnLength = nowhere | before_music | between_notes

// A tune, and any text between it and the next.
data Entry { is_polka: Bool, own_length: OwnLength, has_chord: Bool, after: Stretch? }

type Entries = List<Entry> where it.size <= 4

data Book { opening: Stretch, entries: Entries }

// A file's lines, and what should be found at each line that has something: a tune, or none for a
// complaint.
data Model { lines: List<Text> = [], found: List<(Int, Tune?)> = [] }

fn Model.of(book: Book) -> Model {
  var model = Model {}
  model.add_stretch(book.opening)
  top = book.opening[..book.opening.find(:title) else book.opening.size]
  file_length = top.filter(line => line is :quarters | :sixteenths | :bad_length).last()
  for entry in book.entries { model.add_entry(entry, file_length) }
  model
}

fn Model.add_stretch(edit self, stretch: [Line]) {
  if stretch.find_where(line => line.is_music) is some(at) {
    @found.push((@lines.size + at + 1, none))
  }

  for line in stretch { @lines.push(line.written) }
}

fn Model.add_entry(edit self, entry: Entry, file_length: Line?) {
  is_cut_short = entry.after is some(after)
    and after.first_where(line => line.is_music or line is :title | :inset_title) is some(first)
    and first.is_music

  @found.push((@lines.size + 1, if is_cut_short { none } else { entry.tune(file_length) }))
  @lines.append(entry.written())
  if entry.after is some(after) { @add_stretch([Line.blank] + after) }
}

fn Entry.written(self) -> List<Text> {
  var lines: List<Text> = ["X:1", "T:t", if @is_polka { "M:2/4" } else { "M:6/8" }, "K:C"]
  if @own_length is :before_music { lines.push("L:1/8") }
  lines.push("G2")
  if @own_length is :between_notes { lines.push("L:1/8") }
  lines.push(if @has_chord { "[CE]" } else { "A2" })
  lines
}

// Each note is two units long, so it has an eighth for each sixteenth in its unit.
fn Entry.tune(self, file_length: Line?) -> Tune? {
  if @has_chord { return none }
  by_default: Int? = match file_length {
    none => if @is_polka { 1 } else { 2 }
    some(:quarters) => 4
    some(:sixteenths) => 1
    else => none
  }

  first = if @own_length is :before_music { 2 } else { try by_default }
  second = if @own_length is :nowhere { first } else { 2 }
  notes = List.filled(first, Pitch(55)) + List.filled(second, Pitch(57))
  Tune { title: "t", metre: if @is_polka { :polka } else { :jig }, notes }
}

test "any file gives the tunes and the complaints that the model does" (book: Book) {
  model = Model.of(book)
  collection = abc.read(model.lines.join("\n"))
  var found = List<(Int, Tune?)>()
  if collection.stray_at_top is some(line) { found.push((line, none)) }
  for entry in collection.entries {
    found.push((entry.line, if entry.reading is :tune(tune, _) { tune } else { none }))
    if entry.stray_after is some(line) { found.push((line, none)) }
  }

  expect found == model.found
}
