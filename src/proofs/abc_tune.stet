// The lemmas that the claim on titles rests on.
part of abc_tune

// The prover knows that trimming a text leaves a run of its bytes, but not of its characters.
proof fn has_chars_of_part(whole: Str, part: Str) {
  require any start in 0..whole.size + 1 { is_at(whole, part, start) }

  claim every char in part.chars.remaining() { whole.chars.remaining().has(char) }

  prove every start in 0..whole.size + 1 {
    if is_at(whole, part, start) { has_codes(whole, part) }
  } by {
    if is_at(whole, part, start) { has_codes_at(whole, part, start) }
  }

  codes_are_chars(whole)
  codes_are_chars(part)
}

proof fn has_codes_at(whole: Str, part: Str, start: Int) {
  require is_at(whole, part, start)

  claim has_codes(whole, part)

  if part.size > 0 {
    utf8_chars_cut(whole, start)
    utf8_chars_join(part, whole.bytes[start + part.size..])
  }
}

proof fn codes_are_chars(text: Str) {
  claim every char: Char {
    text.chars.remaining().has(char) == utf8_chars(text).has(Int(char))
  }
}

spec fn is_at(whole: Str, part: Str, start: Int) -> Bool {
  0 <= start <= whole.size - part.size and whole.bytes[start..start + part.size] == part.bytes
}

spec fn has_codes(whole: Str, part: Str) -> Bool {
  every code in utf8_chars(part) { utf8_chars(whole).has(code) }
}
