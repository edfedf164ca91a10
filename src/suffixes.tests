import random

fn plain_sort(text: [u8]) -> List<u32> {
  starts = List.filled_by(text.size, start => u32(start))
  starts.sorted_by(start => text[start..].cut(separator).0)
}

test "the order, worked by hand" {
  expect sort([2, 1, 0, 1, 0]) == [2, 4, 1, 3, 0]
  expect sort([]) == []
}

test "any text sorts as it does plainly" (symbols: List<u8>) {
  text = symbols + [separator]
  expect sort(text) == plain_sort(text)
}

// Long ties are what take the sort through several keys, in both large groups and small ones.
test "strings that repeat themselves and each other sort as they do plainly" (seed: u8) {
  var rng = random.new(seed), text = List<u8>()
  phrases = List.filled_by(3, _ => List.filled_by(rng.between(1, 9), _ => u8(rng.between(1, 2))))
  for _ in 0..20 {
    for _ in 0..rng.below(7) { text.extend(phrases[rng.below(3)]) }
    text.push(separator)
  }

  expect sort(text) == plain_sort(text)
}
