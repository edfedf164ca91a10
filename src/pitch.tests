test parse {
  "C4"  => 48
  "F#4" => 54
  "Bb3" => 46
  "D"   => 50
  "d"   => 62
  "d4"  => 50
  "b"   => 71
  "bb"  => 70
  "Cb4" => 47
  "C0"  => 0
  "B9"  => 119
}

test "what isn't a note is refused" {
  expect parse(each("", "H", "4", "C10", "C-1", "C##", "C4#", "Cb0", "B#9", "é")) is none
}

test "every pitch reads back from its name" {
  for pitch in 0..=highest {
    for spelling in Spelling.all { expect parse(name(Pitch(pitch), spelling)) == Pitch(pitch) }
  }
}
