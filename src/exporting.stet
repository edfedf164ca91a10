// The export command.
import cores
import io
import parallel
import ./index_file { Current }
import ./report
import ./tunebook { OpenBook, batch_size }

pub fn export(path: Path, as_abc: Bool) {
  cores.use_huge_pages()
  loaded = index_file.load(io.open(path))
  current = Current.of(loaded.contents())
  book = index_file.decode(current.bytes())

  // A round keeps every core busy, without holding all the output at once.
  round_size = 8 * batch_size
  open = OpenBook.of(book)
  for start in 0..book.size() by round_size {
    texts = parallel.filled_by(min(round_size, book.size() - start).ceil_div(batch_size), batch => {
      first = start + batch * batch_size
      tunes = open.batch(first)
      if as_abc { report.export_abc(first, tunes) } else { report.export_lines(first, tunes) }
    })

    for text in texts { io.write_stdout(text) }
  }
}
