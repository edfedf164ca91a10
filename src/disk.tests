import random
import system { FakeDisk }

with Fs, system.Disk, FileInfo, FileControl = FakeDisk.new()

test "a file is loaded whole, on each side of the size that gets huge pages" {
  var rng = random.new(1)
  contents = rng.bytes(each(0, 5, huge_page / 4 - 1, huge_page / 4, huge_page))
  Fs.files["book"] = copy contents
  loaded = load(io.open("book"), contents.first_items(3)) else panic("that's how it starts")
  expect loaded.contents() == contents
}

test "a file with another start isn't loaded" {
  Fs.files["book"] = copy each("", "FO", "FOLD", "A FOLK").bytes
  expect load(io.open("book"), "FOLK") is none
}
