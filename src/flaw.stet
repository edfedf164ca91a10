// Why one of the user's tunes has to be skipped.

pub data Flaw { reason: Text }
