// Why an index can't be used.

pub table Damage | message: Str {
  inconsistent   | "the index is damaged: its parts contradict each other"
}
