// A collection of tunes, kept only as an FM-index of their intervals and a small catalogue.
import ./damage { Damage }
import ./fm_index { Index }
import ./intervals
import ./pitch { Pitch }
import ./suffixes { separator }
import ./tune { Metre, Tune, max_tunes }

pub data Entry { title: Text, metre: Metre, opening: Pitch }

// Tune n is string n of the index. With its separator, a string has one symbol for each note, so
// an offset in the string is also the position of a note.
pub type Tunebook { pub readonly catalogue: List<Entry>, pub readonly index: Index }
  where catalogue.size == index.sizes.size

pub fn Tunebook.of(tunes: [Tune]) -> Tunebook {
  require tunes.size <= max_tunes

  var text = List<u8>()
  for tune in tunes {
    text.extend(intervals.of(tune.notes))
    text.push(separator)
  }

  catalogue = tunes.map(tune => {
    Entry { title: tune.title, metre: tune.metre, opening: tune.notes[0] }
  })

  Tunebook { catalogue, index: Index.of(text) }
}

pub fn Tunebook.size(self) -> Size { @catalogue.size }

// Tunes are numbered from 0 here, and from 1 for the user.
pub fn Tunebook.tune(self, number: Size) -> Tune {
  require number < @size()

  entry = @catalogue[number]
  notes = intervals.melody(entry.opening, @index.extract(number)) else fail Damage.inconsistent
  Tune { title: entry.title, metre: entry.metre, notes }
}
