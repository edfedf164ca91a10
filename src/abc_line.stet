// Tells a line of ABC that's a field, such as T:The Kesh, from one that's music.

// A line of music can start with a note or a rest that ends a repeat, as G:| does, and so look like
// a field. It's taken for music wherever there may be any.
pub fn is_field(line: [u8], may_be_music: Bool) -> Bool {
  [name, ':', ..] = line else return false
  (name.is_letter() or name == '+') and not (may_be_music and starts_as_repeat_end(line))
}

fn starts_as_repeat_end(line: [u8]) -> Bool {
  line is ['A'..='G' | 'a'..='g' | 'x' | 'z' | 'Z', ':', '|' | ':', ..]
}

// Outside a tune, music is known by its bar lines.
pub fn looks_like_music(line: [u8]) -> Bool {
  line.cut('%').0.has('|') and not is_field(line, may_be_music: true)
}

pub fn value_of(field: [u8]) -> List<u8> { without_comment(field[2..]).trim() }

// A percent sign starts a comment, unless it has a backslash before it.
fn without_comment(value: [u8]) -> List<u8> {
  var kept = List<u8>()
  for byte in value {
    if byte == '%' {
      if not kept.ends_with("\\") { break }
      _ = kept.pop()
    }

    kept.push(byte)
  }

  kept
}
