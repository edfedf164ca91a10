// Helpers that several modules' tests share.
import ./index_file
import ./pitch { Pitch }
import ./search { Match }
import ./source { Source }
import ./tune { Tune }
import ./tunebook { Contents, Tunebook }

pub fn notes(names: Str) -> List<Pitch> {
  names.words().map(word => pitch.parse(word) else panic("not a note"))
}

pub fn file_of(tunes: [Tune]) -> List<u8> { index_file.encode(Contents.of(tunes)) }

pub fn matches_in<S: Source>(book: Tunebook<S>, fragment: [Pitch], allowance: Size) -> List<Match> {
  search.in_order(search.find(book, fragment, allowance).flatten())
}
