import ./samples { notes }

fn polka() -> Tune {
  Tune {
    title: "Steps",
    metre: :polka,
    notes: notes("D E F# G  A B c# d  d c# B A  G F# E D  D F# A d  A F# D"),
  }
}

test "a whole tune is written in numbered lines, even if its last bar is short" {
  expect whole(polka()).lines() == [
    "     1 | D4  E4  F#4 G4  | A4  B4  C#5 D5  | D5  C#5 B4  A4  | G4  F#4 E4  D4  |",
    "     5 | D4  F#4 A4  D5  | A4  F#4 D4  |",
  ]
}

test "a passage is underlined, with a bar on each side" {
  expect around(polka(), Passage { start: 9, underlines: [:wrong, :right, :right] }).lines() == [
    "     2 | A4  B4  C#5 D5  | D5  C#5 B4  A4  | G4  F#4 E4  D4  |",
    "                               ^^^ ~~  ~~",
  ]
}

test "the bars around a passage stop at the ends of the tune" {
  expect surroundings(polka(), Passage { start: 0, underlines: [:right] }) == (0, 8)
  expect surroundings(polka(), Passage { start: 22, underlines: [:right] }) == (16, 23)
}
