import ./index_file
import ./samples { file_of, matches_in, notes }

test "a tune's closest matches come first, and those in the same bars are shown once" {
  melody = notes("C C C C  D E G A  C C C C" + "  D E F# A  C C C C".repeat(2))
  file = file_of([Tune { title: "Round", metre: :polka, notes: melody }])
  book = index_file.decode(file)
  fragment = notes("D E F# A")
  matches = matches_in(book, fragment, 1).filter(found => found.start % 4 == 0)
  expect likeliest(book, fragment, [matches], 1).lines().filter(line => line.contains("From")) == [
    "   From bar 4 (again from 6), in your key.",
    "   From bar 2, in your key. Your note 3 is 1 semitone flat.",
  ]
}
