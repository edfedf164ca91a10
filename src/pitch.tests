import ./samples { notes }

test parse {
  "C4"  => 48
  "F#4" => 54
  "Bb3" => 46
  "D"   => 50
  "d"   => 62
  "d4"  => 50
  "b"   => 71
  "bb"  => 70
  "Cb4" => 47
  "C0"  => 0
  "B9"  => 119
}

test "what isn't a note is refused" {
  expect parse(each("", "H", "4", "C10", "C-1", "C##", "C4#", "Cb0", "B#9", "é")) is none
}

test "every pitch reads back from its name" {
  for pitch in 0..=highest {
    for spelling in Spelling.all { expect parse(name(Pitch(pitch), spelling)) == Pitch(pitch) }
  }
}

test "a tune is spelled as its key would be" {
  expect spelling_for(notes("D E F# G A B c# d")) == :sharps
  expect spelling_for(notes("E F# G# A B c# d# e")) == :sharps
  expect spelling_for(notes("F G A Bb c d e f")) == :flats
  expect spelling_for(notes("G A Bb c d eb f g")) == :flats
}

test "a major scale is in its own key" {
  key = each("C", "G", "D", "A", "E", "B", "F", "Bb", "Eb", "Ab", "Db")
  scale = [0, 2, 4, 5, 7, 9, 11].map(step => Pitch(notes(key)[0] + step))
  expect signature_for(scale).major_key() == key
}

test "of the signatures that fit equally well, the simplest wins, and then the one with sharps" {
  expect signature_for(notes("C D E G A")).major_key() == "C"
  expect signature_for(notes("Bb C D")).major_key() == "F"
  expect signature_for(notes("F# Bb")).major_key() == "B"
  expect signature_for(notes("F# Bb C E")).major_key() == "G"
}
