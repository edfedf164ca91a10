// Why one of the user's tunes has to be skipped.

pub data Flaw { reason: Text }

// A field's value isn't one that can be read.
pub fn cannot_use(what: Str, value: [u8]) -> Flaw {
  Flaw { reason: "can't use the {what} \"{value.utf8_lossy()}\"" }
}
