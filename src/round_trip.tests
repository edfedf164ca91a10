import ./composer
import ./samples { file_of, notes }

test "the check notices other tunes, and a bad file" {
  tunes = composer.collection(1, 2)
  file = file_of(tunes)
  expect gives_back(file, tunes)
  expect not gives_back(file, tunes.reversed()) and not gives_back(file[1..], tunes)
  expect not gives_back(file, tunes[..1]) and not gives_back(file, tunes + tunes)
}

test "the check notices one wrong note or title, on each side of a batch's edge" {
  var tunes = List.filled(batch_size + 2, Tune { title: "Hey", metre: :jig, notes: notes("D E G") })
  file = file_of(tunes)
  expect gives_back(file, tunes)

  edit tune = tunes[each(0, batch_size - 1, batch_size, batch_size + 1)]
  if each(true, false) { tune.notes[2] += 1 } else { tune.title = "Ho" }
  expect not gives_back(file, tunes)
}
