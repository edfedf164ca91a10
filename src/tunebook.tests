import ./composer
import ./index_file
import ./pitch { Pitch }
import ./samples { file_of }

fn expect_recovered(tunes: [Tune]) {
  file = file_of(tunes)
  book = index_file.decode(file)
  expect List.filled_by(book.size(), number => book.tune(number)) == tunes
  expect OpenBook.of(book).batch(0) == tunes.first_items(batch_size)
}

test "any tunes come back note for note" (tunes: List<Tune>) { expect_recovered(tunes) }

test "composed tunes come back, from more than one block of the index" {
  expect_recovered(composer.collection(1, 70))
}

test "so do the shortest tune, the longest, and the widest leaps" {
  expect_recovered([
    Tune { title: "One Note", metre: :jig, notes: [60] },
    Tune { title: "Drone", metre: :reel, notes: List.filled(max_notes, Pitch(50)) },
    Tune { title: "Leaps", metre: :polka, notes: [0, pitch.highest, 0] },
  ])
}

// The proofs allow Tunebook.tune to refuse a file that build's check has passed. It mustn't.
test "every tune comes back alone, from several batches and groups of blocks" {
  set_time_limit(120s)
  expect_recovered(composer.collection(4, 2 * batch_size + 1))
}
