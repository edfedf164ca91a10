import ./pitch

test parse {
  "G"            => Signature { sharps: 1 }
  "Bb"           => Signature { sharps: -2 }
  "F#m"          => Signature { sharps: 3 }
  "Bb m"         => Signature { sharps: -5 }
  "Ador"         => Signature { sharps: 1 }
  "D Mixolydian" => Signature { sharps: 1 }
  "EMIN"         => Signature { sharps: 1 }
}

test "anything but a letter and a mode is refused" {
  expect parse(each("", "none", "HP", "g", "GM", "Gmi", "G##", "D =c", "Dmix ^g", "G bass")) is none
}

test "every mode on every note has that mode's steps" {
  (mode, steps) = each(
    ("", "2212221"),
    ("maj", "2212221"),
    (" Ionian", "2212221"),
    ("dor", "2122212"),
    ("phr", "1222122"),
    ("lyd", "2221221"),
    ("mix", "2212212"),
    ("m", "2122122"),
    (" minor", "2122122"),
    ("aeo", "2122122"),
    ("loc", "1221222"),
  )

  letters = "ABCDEFG".repeat(2)
  for first in 0..7 {
    for (sign, raised) in [("", 0), ("#", 1), ("b", -1)] {
      signature = parse("{letters[first..=first]}{sign}{mode}") else panic("it's a key")
      expect signature.change_to(letters[first]) == raised
      scale = letters.bytes[first..=first + 7].map(letter => {
        Int(pitch.parse([letter]) else panic("it's a note")) + signature.change_to(letter)
      })

      expect List.filled_by(7, at => "{(scale[at + 1] - scale[at]).floor_mod(12)}").join("")
        == steps
    }
  }
}
