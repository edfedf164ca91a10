// A collection of tunes, kept only as an FM-index of their intervals and a small catalogue.
import cursor { Cursor }
import ./catalogue { Entry }
import ./damage { Damage }
import ./fm_index { Index }
import ./intervals
import ./strings { Length, Shape, Strings }
import ./tune { Tune, max_notes, max_tunes }

// Tune n is string n of the index. With its separator, a string has one symbol for each note, so
// an offset in the string is also the position of a note.
pub type Tunebook { pub readonly entries: List<Entry>, pub readonly index: Index }
  where entries.size == index.sizes.size

pub fn Tunebook.of(tunes: [Tune]) -> Tunebook {
  require tunes.size <= max_tunes

  shapes =
    tunes.map(tune => Shape { size: Length(tune.notes.size), period: fm_index.sample_spacing })
  strings = Strings.of(shapes, number => intervals.of(tunes[number].notes))
  entries = tunes.map(tune => {
    Entry { title: tune.title, metre: tune.metre, opening: tune.notes[0] }
  })

  Tunebook { entries, index: Index.of(strings) }
}

pub fn Tunebook.size(self) -> Size { @entries.size }

// Tunes are numbered from 0 here, and from 1 for the user.
pub fn Tunebook.tune(self, number: Size) -> Tune {
  require number < @size()

  entry = @entries[number]
  notes = intervals.melody(entry.opening, @index.extract(number)) else fail Damage.inconsistent
  Tune { title: entry.title, metre: entry.metre, notes }
}

pub fn Tunebook.write(self, edit out: List<u8>) {
  catalogue.write(@entries, edit out)
  @index.write(edit out)
}

pub fn Tunebook.read(edit input: Cursor) -> Tunebook {
  entries = catalogue.read(edit input)
  index = Index.read(edit input, entries.size, max_notes)
  Tunebook { entries, index }
}
