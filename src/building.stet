// The build command, which replaces an index but never one of the user's other files.
import cores
import io
import ./composer
import ./index_file
import ./mistake { Mistake }
import ./report
import ./round_trip
import ./tune { Count }

pub fn build(path: Path, count: Count, seed: u64) {
  // A file is only saved once it has given every tune back.
  claim before io.save(_, saved, _) { round_trip.gives_back(file: saved) returned true }
  claim before save_in_turn(_, saved) { round_trip.gives_back(file: saved) returned true }
  claim never uses files except [io.save, save_in_turn, io.is_same_file, check_replaceable]

  // A file of the user's may appear while the index is being made, so a look before that won't do.
  claim before io.save(_, _, _) {
    after round_trip.gives_back(_, _) returned _ { was_seen_replaceable(path.display()) }
  }

  check_replaceable(path)  // So that a refusal comes at once.
  cores.use_huge_pages()
  tunes = composer.collection(seed, count)
  file = round_trip.checked_index(tunes)

  // If the index goes to standard output, anything else that's printed would become part of it.
  is_printed = io.is_same_file(path, "/dev/stdout")
  check_replaceable(path)
  io.save(path, file) catch io.Error { reason: :busy, .. } { save_in_turn(path, file) }
  if not is_printed { io.write_stdout(report.built(tunes, file.size)) }
}

// Waits for any `add` that's at work on the file. That takes reading it, which a save doesn't.
fn save_in_turn(path: Path, file: [u8]) {
  claim never uses files except [io.update]

  io.update(path, had => {
    claim if succeeds {
      result == file and if had is some(bytes) { bytes.is_empty() or bytes.starts_with("FOLKTUNE") }
    }

    if had is some(bytes) and bytes.size > 0 and not bytes.starts_with(index_file.magic) {
      fail not_replaceable(path)
    }

    copy file
  })
}

// Fails if `path` leads to an ordinary file that has something in it, and that doesn't begin as an
// index does or can't be read. Pipes and devices aren't opened.
fn check_replaceable(path: Path) {
  claim if succeeds { was_seen_replaceable(path.display()) }

  stat = io.stat(path) else return
  if stat.kind is not :file or stat.size == 0 { return }
  if not index_file.begins_as_index(path) { fail not_replaceable(path) }
}

fn not_replaceable(path: Path) -> Mistake {
  Mistake {
    message: "\"{path.display()}\" isn't a tune index, so it wasn't replaced: "
      + "choose another name, or remove it first",
  }
}

// The latest look at this name found no ordinary file, an empty one, or one that begins as an index
// does.
pub spec fn was_seen_replaceable(name: Str) -> Bool {
  last io.stat(path) returned found
    and path.display() == name
    and if found is some(stat) and stat.kind is :file and stat.size != 0 {
      last io.File.read_exact(file, 0, _) returned some(start)
        and file.name == name
        and start == "FOLKTUNE".bytes
    }
}
