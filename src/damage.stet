// Why an index can't be used.

pub table Damage | message: Str {
  not_an_index   | "this isn't a tune index, or its start is damaged"
  bad_checksum   | "the index is damaged: its checksum is wrong"
  other_version  | "the index is from another version of this program, so build it again"
  inconsistent   | "the index is damaged: its parts contradict each other"
}
