// Helpers that several modules' tests share.
import ./index_file
import ./pitch { Pitch }
import ./search { Match }
import ./source { Source }
import ./tune { Metre, Tune }
import ./tunebook { Contents, Tunebook }

pub fn notes(names: Str) -> List<Pitch> {
  names.words().map(word => pitch.parse(word) else panic("not a note"))
}

// A tune in each metre, which together fill several blocks. The tests of both versions of the
// format pin a checksum of their file.
pub fn long_tunes() -> List<Tune> {
  tunes = Metre.all.map(metre => Tune {
    title: metre.name,
    metre,
    notes: List.filled_by(3000, at => Pitch(at * (at + metre.notes_per_bar) % 23)),
  })

  tunes.sorted_by(tune => tune.title)
}

pub fn file_of(tunes: [Tune]) -> List<u8> { index_file.encode(Contents.of(tunes)) }

pub fn matches_in<S: Source>(book: Tunebook<S>, fragment: [Pitch], allowance: Size) -> List<Match> {
  search.in_order(search.find(book, fragment, allowance).flatten())
}
