// Compares the reader with a slow model of a whole file. A file is drawn as tunes and stretches of
// text, so the model knows what each line is without reading it.
import ./abc
import ./tune { Tune }

table Line     | written: Str          | is_music: Bool {
  blank        | " \t"                 | false
  prose        | "From Pat % a | b"    | false
  comment      | " % GAB|"             | false
  metre        | "M:C|"                | false
  words        | "+:la | la"           | false
  title        | "T:A | B"             | false
  inset_title  | "\t T:Lost"           | false
  inset_number | " X:2"                | false
  bars         | "GAB cde| % 2nd part" | true
  inset_bars   | "  |:GAB"             | true
  repeat_end   | "G:|"                 | true
  inset_metre  | " M:C|"               | true
}

type Stretch = List<Line> where it.size <= 5

// A tune, and any text between it and the next.
data Entry { has_chord: Bool, after: Stretch? }

type Entries = List<Entry> where it.size <= 4

data Book { opening: Stretch, entries: Entries }

// A file's lines, and what should be found at each line that has something: a tune, or none for a
// complaint.
data Model { lines: List<Text> = [], found: List<(Int, Tune?)> = [] }

fn Model.of(book: Book) -> Model {
  var model = Model {}
  model.add_stretch(book.opening)
  for entry in book.entries { model.add_entry(entry) }
  model
}

fn Model.add_stretch(edit self, stretch: [Line]) {
  if stretch.find_where(line => line.is_music) is some(at) {
    @found.push((@lines.size + at + 1, none))
  }

  for line in stretch { @lines.push(line.written) }
}

fn Model.add_entry(edit self, entry: Entry) {
  is_cut_short = entry.after is some(after)
    and after.first_where(line => line.is_music or line is :title | :inset_title) is some(first)
    and first.is_music

  tune = Tune { title: "t", metre: :jig, notes: [55, 57] }
  @found.push((@lines.size + 1, if entry.has_chord or is_cut_short { none } else { tune }))
  @lines.append(["X:1", "T:t", "M:6/8", "K:C", if entry.has_chord { "[CE]" } else { "G" }, "A"])
  if entry.after is some(after) { @add_stretch([Line.blank] + after) }
}

test "any file gives the tunes and the complaints that the model does" (book: Book) {
  model = Model.of(book)
  found = abc.read(model.lines.join("\n")).map(each => {
    (each.line, if each.reading is :tune(tune) { tune } else { none })
  })

  expect found == model.found
}
