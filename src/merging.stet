// Puts the user's tunes after those that are already in a collection, each just once.
import ./tune { Tune }

// Where one of the user's tunes is in the collection, counting from 0.
pub data Placed { number: Size, is_new: Bool }

pub fn merge(edit tunes: List<Tune>, mine: [Tune]) -> List<Placed> {
  // No tune is changed, lost or renumbered.
  claim tunes.size >= (old tunes).size and every number, tune in old tunes { tunes[number] == tune }

  // Each of the user's is at the number that's given for it.
  claim result.size == mine.size
    and every at, placed in result { tunes.get(placed.number) == mine[at] }

  // Just those that weren't there, even from this run, are new. Only they are added, in order.
  claim every at, placed in result {
    placed.is_new == not ((old tunes).has(mine[at]) or mine[..at].has(mine[at]))
  }

  claim tunes.size == (old tunes).size + result.count(placed => placed.is_new)
  claim every at, placed in result {
    if placed.is_new {
      placed.number == (old tunes).size + result[..at].count(each => each.is_new)
    }
  }

  var numbers = numbers_of(mine, tunes), places = List<Placed>()
  for at, tune in mine {
    invariant every known, number in numbers { tunes.get(number) == known }
    invariant every each in mine {
      numbers.has(each) == ((old tunes).has(each) or mine[..at].has(each))
    }

    if numbers.get(tune) is some(number) {
      places.push(Placed { number, is_new: false })
    } else {
      places.push(Placed { number: tunes.size, is_new: true })
      numbers[tune] = tunes.size
      tunes.push(tune)
    }
  }

  places
}

// Finds where each of `wanted` first comes in `tunes`. The others aren't copied, as there may be
// a million of them.
fn numbers_of(wanted: [Tune], tunes: [Tune]) -> Map<Tune, Size> {
  claim every tune, number in result { tunes.get(number) == tune }
  claim every tune in wanted {
    if tunes.has(tune) { result.has(tune) }
  }

  is_wanted = Set.of(wanted)
  var numbers = Map<Tune, Size>()
  for number, tune in tunes {
    if is_wanted.has(tune) and not numbers.has(tune) { numbers[tune] = number }
  }

  numbers
}
