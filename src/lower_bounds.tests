import ./index_file
import ./samples { file_of, notes }
import ./tune { Tune }

fn bounds_in(melodies: [Str], fragment: Str) -> List<Int> {
  file = file_of(melodies.map(names => Tune { title: "", metre: :jig, notes: notes(names) }))
  book = index_file.decode(file)
  var reader = book.index.reader(book.source)
  of(edit reader, notes(fragment))
}

test "each piece that doesn't occur adds one, from the note where it ends" {
  expect bounds_in(["G A B c d"], "C D E F G") == [0, 0, 0, 0, 0, 0]
  expect bounds_in(["C C"], "C D E F G") == [0, 0, 1, 1, 2, 2]
  expect bounds_in(["C D", "E F"], "C D E F G A B") == [0, 0, 0, 1, 1, 1, 2, 2]
  expect bounds_in(["C D E F"], "C D E F c d") == [0, 0, 0, 0, 0, 1, 1]
}

test "a piece may end at any note of a long fragment" {
  right = each(1..20)
  bounds = bounds_in(["D ".repeat(30)], "C ".repeat(right) + "G ".repeat(20 - right))
  expect bounds == List.filled_by(21, note => Int(note > right))
}
