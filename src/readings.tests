// Helpers that the tests of reading ABC share.
import ./abc { Collection, Entry }
import ./abc_tune { Reading }
import ./flaw { Flaw }
import ./samples { notes }
import ./tune { Metre, Tune }

// Reads a file that has to have just one tune, and no stray music.
pub fn only_reading(file: [u8]) -> Reading {
  Collection { stray_at_top: none, entries: [Entry { reading, stray_after: none, .. }] } =
    abc.read(file) else panic("there's just one tune")

  reading
}

pub fn read_as(title: Str, metre: Metre, names: Str) -> Reading {
  :tune(Tune { title, metre, notes: notes(names) }, none)
}

pub fn skipped(reason: Str) -> Reading { :skipped(Flaw { reason }) }
