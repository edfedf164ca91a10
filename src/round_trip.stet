// Makes an index, and checks that it gives its tunes back before anyone can save it.
//
// Making an index isn't proved, but recovering tunes from one is. So this check is what the rule
// that every tune comes back rests on.
import parallel
import ./damage { Damage }
import ./disk { Disk }
import ./index_file
import ./source { Memory, Source }
import ./tune { Tune }
import ./tunebook { Contents, OpenBook, Tunebook, batch_size }

pub fn checked_index(tunes: [Tune]) -> List<u8> {
  claim not index_file.is_first_version(result)
  claim index_file.decode(result) returns book
    and book.size() == tunes.size
    and every number, tune in tunes { book.has_tune(book.source, number, tune) }

  file = index_file.encode(Contents.of(tunes))
  if not gives_back(file, tunes) { panic("the new index doesn't give its tunes back") }
  file
}

pub fn gives_back(file: [u8], tunes: [Tune]) -> Bool {
  claim if result {
    index_file.decode(file) returns book
      and book.size() == tunes.size
      and every number, tune in tunes { book.has_tune(book.source, number, tune) }
  }

  {
    book = index_file.decode(file)
    if book.size() != tunes.size { return false }
    open = OpenBook.of(book)
    agreements = parallel.filled_by(book.size().ceil_div(batch_size), batch => {
      gives_back_batch(open, tunes, batch)
    })

    prove every number, tune in tunes {
      not agreements[number / batch_size] or book.has_tune(book.source, number, tune)
    }

    not agreements.has(false)
  } catch _ {
    false
  }
}

fn gives_back_batch(open: OpenBook, tunes: [Tune], batch: Size) -> Bool {
  claim every number, tune in tunes {
    if result and number / batch_size == batch {
      open.book.has_tune(open.book.source, number, tune)
    }
  }

  found = open.batch(batch * batch_size) catch Damage(_) { return false }
  found == tunes.chunk_up_to(batch, batch_size)
}

// That check takes the way that `export` does, which is several times quicker for a whole book, but
// it holds for `show`, `find` and `hum` too. Each way of opening a file claims `is_book_of`, and
// each way of recovering a tune claims `has_tune`.
pub proof fn every_way_gives_back(file: Memory, tunes: [Tune], number: Size, tune: Tune) {
  require gives_back(file.bytes, tunes)

  claim every book: Tunebook<Memory> {
    if index_file.is_book_of(book, file) and book.has_tune(file, number, tune) {
      tunes.get(number) == tune
    }
  } by {
    gives_back_to(book, file, tunes, number, tune)
  }

  claim every book: Tunebook<Disk> {
    if index_file.is_book_of(book, file) and book.has_tune(file, number, tune) {
      tunes.get(number) == tune
    }
  } by {
    gives_back_to(book, file, tunes, number, tune)
  }
}

proof fn gives_back_to<S: Source>(
  book: Tunebook<S>,
  file: Memory,
  tunes: [Tune],
  number: Size,
  tune: Tune,
) {
  require gives_back(file.bytes, tunes)
  require index_file.is_book_of(book, file), book.has_tune(file, number, tune)

  claim tunes.get(number) == tune

  if index_file.decode(file.bytes) returns checked {
    tunebook.has_one_tune(book, checked, file, number, tune, tunes[number])
  }
}
