// Helpers that several modules' tests share.
import ./index_file
import ./pitch { Pitch }
import ./tune { Tune }
import ./tunebook { Contents }

pub fn notes(names: Str) -> List<Pitch> {
  names.words().map(word => pitch.parse(word) else panic("not a note"))
}

pub fn file_of(tunes: [Tune]) -> List<u8> { index_file.encode(Contents.of(tunes)) }
