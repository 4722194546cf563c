import system { FakeDisk }

fn disk_with_masters() -> FakeDisk {
  var disk = FakeDisk.new()
  disk.write_file(
    "m/history.txt",
    "market USA\nfinished folder shipped\nedition one\nedition two replaces one\n",
  )
  disk.write_file("m/one", "water 70%")
  disk.write_file("m/two", "water 71%")
  disk
}

with Fs, Disk, FileInfo, FileControl = disk_with_masters()

test "only the very same bytes are recognized" {
  (text, expected) = each(
    ("water 70%", some(0)),
    ("water 71%", some(1)),
    ("water 72%", none),
    ("water 70%\n", none),
    ("", none),
  )
  io.save("copy", text)
  expect load("m").recognize(io.open("copy")) == expected
}

test "editions that contents can't tell apart are refused" {
  io.save("m/two", "water 70%")
  expect load("m") fails BadMasters { message: "two has the same bytes as one, so list only one" }
  io.save("m/two", "")
  expect load("m") fails BadMasters {
    message: "two is empty, so every empty file would be a copy of it",
  }
}

test "a missing edition is refused" {
  io.remove("m/one")
  expect load("m") fails io.Error { path: "m/one", reason: :missing, .. }
}

test "a mistake in the history is reported with its file and line" {
  io.save("m/history.txt", "market USA\nmarket usa")
  expect load("m") fails BadMasters { message: "m/history.txt:2: usa is already a market" }
}

// This is longer than one read, and differs from another only in the byte at `at`.
fn artwork(at: Int) -> List<u8> {
  List.filled_by(300_000, index => u8(if index == at { 1 } else { 0 }))
}

test "every byte of a large edition is compared, and passed on" {
  io.save("m/one", artwork(1))
  masters = load("m")
  at = each(0, 1, 65_536, 299_999)
  io.save("copy", artwork(at))
  expect masters.recognize(io.open("copy")) == if at == 1 { some(0) } else { none }

  var passed_on = List<u8>()
  masters.read_edition(0, chunk => passed_on.extend(chunk))
  expect passed_on == artwork(1)
}

test "reading an edition fails if it has changed since it was loaded, even into another" {
  masters = load("m")
  io.save("m/two", each("water 70%", "water 72%", "water 71%!", ""))
  expect masters.read_edition(1, _ => {}) fails io.Error { path: "m/two", reason: :changed, .. }
}

test "a file is identified by its contents, even if they aren't an edition's" {
  io.save("other", "water 72%")
  known = [contents_of(io.open("m/one")), contents_of(io.open("other"))]
  (text, expected) = each(("water 72%", some(known[1])), ("water 71%", none), ("water", none))
  io.save("copy", text)
  expect identify(io.open("copy"), known) == expected
}
