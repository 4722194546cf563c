// The folder in which each apply leaves a record of what it replaced.
//
// A record has a heading that gives its drive, a line of JSON for each copy, and a last line if the
// run got to its end. Each line is on the disk before the next is written, so a crash can only tear
// the last one.
import io
import json { Json }
import system
import ./disk
import ./masters { Contents }
import ./paths { DrivePath }
import ./tree { Drive, from_masters }

const heading = "supersede set out to replace these copies on the drive "
const heading_without_drive = "supersede set out to replace these copies at "  // in older records
const ending = "The run ended at "

// One copy, by its path from the drive's top. The history may later rename or drop an edition, so
// an undo goes by the contents.
pub data Entry {
  path: Text,
  market: Text,
  old_edition: Text,
  new_edition: Text,
  old_contents: Contents,
  new_contents: Contents,
}

pub Entry is Json { is_saved = true }

pub fn Entry.folder(self) -> DrivePath { DrivePath(@path).parent() }
pub fn Entry.name(self) -> Text { DrivePath(@path).last_name() }

// `path` has no links in it, so one that's changed during a run can't lead a record elsewhere.
// `drive` is the real path of today's drive.
pub type Records { pub readonly path: Path, pub readonly drive: Text }

pub data BadRecords { message: Text }

// Finds the folder that the history's records line names.
pub fn find(line: Str, masters_folder: io.Folder, drive: Drive) -> Records {
  {
    real_path = disk.resolved(from_masters(masters_folder, line))
    path = disk.io_path(real_path)
    if io.stat(path)?.kind != :folder { fail io.error(path, :not_folder) }
    is_on_drive = drive.place_of(real_path) is not none
    if is_on_drive or io.is_within(path, system.any_path(masters_folder.name)) {
      fail BadRecords { message: "records {line}: it has to be outside MASTERS and the drive" }
    }

    Records { path, drive: Text(drive.real_path) }
  } catch io.Error(cause) {
    fail BadRecords { message: "records {line}: {cause.reason}" }
  }
}

// This run's record, and how many of its bytes are known to be on the disk.
pub data Written { number: Int, size: Int }

// The cores share this, and only change it while they have the folder's lock.
pub type Progress { so_far: Written? = none }

pub fn Progress.new() -> Progress { Progress {} }
fn Progress.written(self) -> Written? { @so_far }
fn Progress.note(edit self, written: Written) { @so_far = written }

pub locked port Recording = Progress { written, note }

// Adds a copy to this run's record, which it begins if there's none yet.
pub fn Records.add(self, entry: Entry) {
  claim if succeeds {
    any Records.add_line(_, line) returned _ { json.means(line, entry) }
  }

  @add_line(line_for(entry))
}

fn line_for(entry: Entry) -> Text {
  claim json.means(result, entry)

  "{json.encode(entry)}\n"
}

// Ends this run's record and returns its number, if it has one.
pub fn Records.finish(self) -> Int? {
  written = try Recording.written()

  // Without this line, it's like the record of a run that was killed, and has every copy too.
  @add_line("{ending}{Clock.now()}\n") catch _ {}
  written.number
}

fn Records.add_line(self, line: Str) {
  claim never uses files except [
    files.read,
    io.Folder.open_to_edit,
    io.Folder.lock,
    io.Folder.save_new,
    io.Folder.open_appender,
    io.Appender.add,
    io.Appender.sync,
  ]

  // It only succeeds once the line has been written and then synced.
  claim if succeeds { io.Appender.sync returned _ }
  claim before io.Appender.sync(_) {
    any io.Appender.add(_, added) returned _ { added == line.bytes }
  }

  folder = io.Folder.open_to_edit(@path)
  _lock = folder.lock()
  written = Recording.written() else begin(folder, @drive)
  Recording.note(written)

  name = name_of(written.number)
  var record = folder.open_appender(name)

  // What follows a torn line couldn't be read, and what follows a failed sync may be lost.
  if record.size != written.size { fail folder.error(name, :changed) }
  record.add(line)
  record.sync()
  Recording.note(Written { ..written, size: record.size })
}

// Saves a record that has only its heading, under the next number.
fn begin(folder: io.Folder, drive: Text) -> Written {
  text = "{heading}{json.encode(drive)} at {Clock.now()}\n"
  var number = folder.list_names().filter_map(name => number_of(name)).max() else 0
  loop {
    number = number.checked_add(1) else fail folder.error(name_of(number), :too_large)

    // The folder's lock may not reach other machines, whose runs may want the same number.
    folder.save_new(name_of(number), text) catch io.Error { reason: :exists, .. } { continue }

    return Written { number, size: text.size }
  }
}

fn name_of(number: Int) -> Text { "{number}.txt" }

fn number_of(name: Str) -> Int? {
  number = try name.trim_suffix(".txt").to_int()
  if number > 0 and name == name_of(number) { number } else { none }
}

// Returns the copies that a run recorded, unless that was on another drive.
pub fn Records.read(self, number: Int) -> List<Entry> {
  claim if succeeds {
    any parse(_) returned record {
      record.entries == result and (record.drive is none or record.drive == @drive)
    }
  }

  name = name_of(number)
  bytes = io.Folder.open_to_read(@path).read(name) catch cause {
    fail BadRecords { message: "can't undo run {number}: {cause.unquoted()}" }
  }

  record = parse(bytes) catch Damage(damage) {
    place = "line {damage.line_number} of {@path.display()}/{name}"
    fail BadRecords { message: "can't undo run {number}: {place} can't be read" }
  }

  if record.drive is some(drive) and drive != @drive {
    reason = "its drive was {drive}, but the history's drive is {@drive}"
    fail BadRecords { message: "can't undo run {number}: {reason}" }
  }

  record.entries
}

data Record { drive: Text?, entries: List<Entry> }

data Damage { line_number: Int }

// It takes bytes, since a crash may have torn the record in the middle of a character.
fn parse(record: [u8]) -> Record {
  (first, rest) = record.cut('\n')
  drive = drive_in(first)
  if drive is none and not first.starts_with(heading_without_drive) {
    fail Damage { line_number: 1 }
  }

  lines = (rest else []).trim_end().split('\n').list()
  decoded = lines.map(line => entry_in(line))

  // A line that a crash tore is about a copy that hadn't been replaced yet.
  has_ended = lines.last() is some(last) and last.starts_with(ending)
  whole = decoded.find_last_where(entry => entry is not none) else -1
  count = if has_ended { lines.size - 1 } else { whole + 1 }

  var entries = List<Entry>()
  for at, entry in decoded[..count] { entries.push(entry else fail Damage { line_number: at + 2 }) }

  Record { drive, entries }
}

fn drive_in(first_line: [u8]) -> Text? {
  rest = try first_line.strip_prefix(heading)
  quoted = rest[..(try rest.find_last('"')) + 1]
  json.try_decode<Text>(try quoted.utf8())
}

fn entry_in(line: [u8]) -> Entry? {
  claim every entry: Entry {
    if line.utf8() is some(text) and json.means(text, entry) { result == entry }
  }

  json.try_decode<Entry>(try line.utf8())
}
