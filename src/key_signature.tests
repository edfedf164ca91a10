import ./samples { notes }

test parse {
  "G"            => Signature { sharps: 1 }
  "Bb"           => Signature { sharps: -2 }
  "F#m"          => Signature { sharps: 3 }
  "Bb m"         => Signature { sharps: -5 }
  "Ador"         => Signature { sharps: 1 }
  "D Mixolydian" => Signature { sharps: 1 }
  "EMIN"         => Signature { sharps: 1 }
}

test "anything but a letter and a mode is refused" {
  expect parse(each("", "none", "HP", "g", "GM", "Gmi", "G##", "D =c", "Dmix ^g", "G bass")) is none
}

test "every mode on every note has that mode's steps" {
  (mode, steps) = each(
    ("", "2212221"),
    ("maj", "2212221"),
    (" Ionian", "2212221"),
    ("dor", "2122212"),
    ("phr", "1222122"),
    ("lyd", "2221221"),
    ("mix", "2212212"),
    ("m", "2122122"),
    (" minor", "2122122"),
    ("aeo", "2122122"),
    ("loc", "1221222"),
  )

  letters = "ABCDEFG".repeat(2)
  for first in 0..7 {
    for (sign, raised) in [("", 0), ("#", 1), ("b", -1)] {
      signature = parse("{letters[first..=first]}{sign}{mode}") else panic("it's a key")
      expect signature.change_to(letters[first]) == raised
      scale = letters.bytes[first..=first + 7].map(letter => {
        Int(pitch.parse([letter]) else panic("it's a note")) + signature.change_to(letter)
      })

      expect List.filled_by(7, at => "{(scale[at + 1] - scale[at]).floor_mod(12)}").join("")
        == steps
    }
  }
}

test "a tune is spelled as its key would be" {
  expect best_fit(notes("D E F# G A B c# d")).spelling() == :sharps
  expect best_fit(notes("E F# G# A B c# d# e")).spelling() == :sharps
  expect best_fit(notes("F G A Bb c d e f")).spelling() == :flats
  expect best_fit(notes("G A Bb c d eb f g")).spelling() == :flats
}

test "a major scale is in its own key" {
  key = each("C", "G", "D", "A", "E", "B", "F", "Bb", "Eb", "Ab", "Db")
  scale = [0, 2, 4, 5, 7, 9, 11].map(step => Pitch(notes(key)[0] + step))
  expect best_fit(scale).major_key() == key
}

test "of the signatures that fit equally well, the simplest wins, and then the one with sharps" {
  expect best_fit(notes("C D E G A")).major_key() == "C"
  expect best_fit(notes("Bb C D")).major_key() == "F"
  expect best_fit(notes("F# Bb")).major_key() == "B"
  expect best_fit(notes("F# Bb C E")).major_key() == "G"
}
