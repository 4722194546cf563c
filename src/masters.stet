// The folder of master files, and how a copy of one is recognized.
import io
import json { Json }
import sha256 { Sha256 }
import system
import ./catalog { Catalog }
import ./history { EditionId }
import ./likeness { Nearest }
import ./office

const history_file = "history.txt"

// Stands for a file's bytes, so that artwork of any size needn't be held in memory.
pub data Contents { size: Int, digest: [u8; 32] }

pub Contents is Json { digest as "sha256" }

// Passes a file's bytes to `each_chunk`, and returns what they were.
fn read_through<E>(file: io.File, each_chunk: fn([u8]) fails E | io.Error) -> Contents {
  claim every bytes: List<u8> {
    if succeeds and io.holds(file.name, bytes) { describes(result, bytes) }
  }

  var hash = Sha256.new(), input = file.reader()
  while input.fill(1) > 0 {
    invariant input.name == file.name and input.end == system.no_limit
    invariant every bytes: List<u8> {
      if io.holds(file.name, bytes) {
        input.position() <= bytes.size and hash.has_input(bytes[..input.position()])
      }
    }

    spec earlier = hash
    hash.add(input.buffered())
    prove every bytes: List<u8> {
      if io.holds(file.name, bytes) { hash.has_input(bytes[..input.position()] + input.buffered()) }
    } by {
      hash.add_appends_input(earlier, bytes[..input.position()], input.buffered())
    }

    each_chunk(input.buffered())
    input.skip(input.buffered().size)
  }

  prove every bytes: List<u8> {
    if io.holds(file.name, bytes) { hash.digest_spec() == sha256.sha256_of(bytes) }
  } by {
    hash.digest_matches_spec(bytes)
  }

  Contents { size: input.position(), digest: hash.digest() }
}

spec fn describes(contents: Contents, bytes: [u8]) -> Bool {
  contents.size == bytes.size and contents.digest == sha256.sha256_of(bytes)
}

fn contents_of(file: io.File) -> Contents {
  file.fail_if_changed(() => read_through(file, _ => {}))
}

// Returns which of the `candidates` the file has, if any. They needn't be in the history.
pub fn identify(file: io.File, candidates: [Contents]) -> Contents? {
  claim if succeeds and result is some(found) {
    candidates.has(found) and any contents_of(_) returned hashed { hashed == found }
  }

  // If the file holds still, all of its bytes have that size and SHA-256.
  claim never uses files except [files.read]
  claim every bytes: List<u8> {
    if succeeds and io.holds(file.name, bytes) and result is some(found) { describes(found, bytes) }
  }

  size = file.size()
  if not candidates.any(candidate => candidate.size == size) { return none }

  found = contents_of(file)
  if candidates.has(found) { found } else { none }
}

// `contents` has an item for each edition.
pub type Masters {
  pub readonly folder: io.Folder,
  pub readonly catalog: Catalog,
  pub readonly contents: List<Contents> = [],
  by_size: Map<Int, List<EditionId>> = Map(),
  index: likeness.Index = likeness.Index.new(),
}

pub data BadMasters { message: Text }

// The file at this path was opened, and found to have these contents.
spec fn was_read(path: Str, contents: Contents) -> Bool {
  any io.Folder.open(_, opened) returned file {
    opened == path
      and any contents_of(hashed) returned found { hashed.name == file.name and found == contents }
  }
}

// Linux was asked whether each edition's file is open for writing, and never said that one was.
pub spec fn seemed_whole(masters: Masters) -> Bool {
  (every edition in masters.catalog.history.editions {
    io.Folder.is_open_for_writing(path: edition.file) returned _
  }) and every io.Folder.is_open_for_writing(_, _) returned answer { answer != true }
}

// Refuses an edition that's open for writing, since its upload may have stalled.
pub fn load(path: Path) -> Masters {
  claim if succeeds { seemed_whole(result) }

  load_checking(path, check_closed)
}

// Takes each edition as it is, though it may be only a part of one.
pub fn load_even_if_open(path: Path) -> Masters {
  load_checking(path, (_, _) => {})
}

// Calls `check` with the masters' folder and each edition's file, before and after reading it.
fn load_checking<E>(path: Path, check: fn(io.Folder, Str) fails E) -> Masters {
  // Each edition stands for what was read from its own file.
  claim if succeeds {
    result.contents.size == result.catalog.history.editions.size
      and every id, edition in result.catalog.history.editions {
        was_read(edition.file, result.contents[id])
      }
  }

  folder = io.Folder.open_to_read(path)
  listed = catalog.parse(folder.read_text(history_file)) catch catalog.Mistake(mistake) {
    line = if mistake.line_number is some(number) { ":{number}" } else { "" }
    fail BadMasters { message: "{folder.name_of(history_file)}{line}: {mistake.message}" }
  }

  var masters = Masters { folder, catalog: listed }
  for at, edition in listed.history.editions {
    invariant identical(masters.catalog, listed) and masters.contents.size == at

    masters.add(edition.file, check)
  }

  masters
}

fn Masters.add<E>(edit self, file: Str, check: fn(io.Folder, Str) fails E) {
  claim identical(@catalog, old @catalog)
  claim if succeeds {
    @contents.size == old @contents.size + 1
      and (old @contents).is_prefix_of(@contents)
      and was_read(file, @contents[@contents.size - 1])
  }

  // An upload may end or begin while the file is being read.
  opened = @folder.open(file)
  check(@folder, file)
  contents = contents_of(opened)
  check(@folder, file)

  if contents.size == 0 {
    fail BadMasters { message: "{file} is empty, so every empty file would be a copy of it" }
  }

  if @edition_with(contents) is some(twin) {
    twin_file = @catalog.file_of(twin)
    fail BadMasters { message: "{file} has the same bytes as {twin_file}, so list only one" }
  }

  @by_size.get_or_insert(contents.size, []).push(@contents.size)
  @contents.push(contents)

  text = office.text_of(opened)
  @index.add(text?.size else contents.size, add => read_to_compare(opened, text, add))
}

fn check_closed(folder: io.Folder, file: Str) {
  if folder.is_open_for_writing(file) == true {
    path = folder.name_of(file)
    fail BadMasters { message: "{path} is open for writing, so it may not be whole yet" }
  }
}

// An office document is compared by its `text`, and any other file by its bytes.
fn read_to_compare(file: io.File, text: List<u8>?, add: fn([u8])) {
  if text is some(bytes) { add(bytes) } else { file.read_with(add) }
}

// If this is false, no file of that size is an exact copy.
pub fn Masters.has_edition_of_size(self, size: Int) -> Bool { @by_size.has(size) }

pub fn Masters.edition_with(self, contents: Contents) -> EditionId? {
  claim if result is some(edition) { @contents[edition] == contents }

  for edition in try @by_size.get(contents.size) {
    if @contents[edition] == contents { return edition }
  }

  none
}

// Returns the edition that this file is an exact copy of.
pub fn Masters.recognize(self, file: io.File) -> EditionId? {
  claim if succeeds and result is some(edition) {
    any contents_of(_) returned found { found == @contents[edition] }
  }

  // If the file holds still, all of its bytes have that edition's size and SHA-256.
  claim never uses files except [files.read]
  claim every bytes: List<u8> {
    if succeeds and io.holds(file.name, bytes) and result is some(edition) {
      describes(@contents[edition], bytes)
    }
  }

  if @has_edition_of_size(file.size()) { @edition_with(contents_of(file)) } else { none }
}

// Returns the edition that this file seems to be an edited copy of.
pub fn Masters.nearest(self, file: io.File) -> Nearest? {
  text = office.text_of(file)
  @index.nearest(text?.size else file.size(), add => read_to_compare(file, text, add))
}

// Passes on an edition's bytes, and then fails if they weren't the ones that were loaded.
pub fn Masters.read_edition(self, edition: EditionId, add: fn([u8]) fails io.Error) {
  claim read_through.calls.size <= 1
  claim if succeeds {
    any read_through(_, _) returned passed_on { passed_on == @contents[edition] }
  }

  file = @folder.open(@catalog.file_of(edition))
  if read_through(file, add) != @contents[edition] { fail file.error(:changed) }
}
