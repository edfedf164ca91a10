// Helpers that several modules' tests share.
import ./pitch { Pitch }

pub fn notes(names: Str) -> List<Pitch> {
  names.words().map(word => pitch.parse(word) else panic("not a note"))
}
