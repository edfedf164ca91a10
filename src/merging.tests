// With so few tunes, each differs from some other in just its title, its metre or its notes.
fn tune_for(bits: (Bool, Bool, Bool)) -> Tune {
  Tune {
    title: if bits.0 { "Hey" } else { "hey" },
    metre: if bits.1 { :jig } else { :waltz },
    notes: if bits.2 { [50, 52] } else { [51, 53] },
  }
}

test "merging agrees with looking for each tune in turn" (
  had: List<(Bool, Bool, Bool)>,
  added: List<(Bool, Bool, Bool)>,
) {
  mine = added.map(bits => tune_for(bits))
  var tunes = had.map(bits => tune_for(bits)), model = copy tunes
  expected = mine.map(tune => {
    placed = Placed { number: model.find(tune) else model.size, is_new: not model.has(tune) }
    model.push_unique(tune)
    placed
  })

  expect merge(edit tunes, mine) == expected and tunes == model
  expect merge(edit tunes, mine) == expected.map(placed => Placed { ..placed, is_new: false })
  expect tunes == model
}
