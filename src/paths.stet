// How paths are spelled. Nothing here reads the disk.
//
// A path's type says where it begins. One that's plain text is as a person wrote it or will read
// it, on the command line, in the history, in a record or in the report.

// A path from the top of the drive, which is itself "".
pub type DrivePath = distinct Text

pub fn DrivePath.join(self, name: Str) -> DrivePath {
  DrivePath(if self == "" { Text(name) } else { "{Str(self)}/{name}" })
}

pub fn DrivePath.parent(self) -> DrivePath { DrivePath(before_last_name(Str(self))) }
pub fn DrivePath.last_name(self) -> Str { last_name(Str(self)) }
pub fn DrivePath.names(self) -> List<Text> { split(Str(self)) }

// For a/b, returns a and a/b.
pub fn DrivePath.way(self) -> List<DrivePath> { way_to(Str(self), path => DrivePath(path)) }

// Whether `other` is this folder, or anywhere below it.
pub fn DrivePath.holds(self, other: DrivePath) -> Bool { within(Str(self), Str(other)) is not none }

// A path from /.
pub type AbsolutePath = distinct Text

// `below` is a name or a path, or "" for this folder itself.
pub fn AbsolutePath.join(self, below: Str) -> AbsolutePath {
  if below.is_empty() { self } else { AbsolutePath("{Str(self).trim_suffix("/")}/{below}") }
}

pub fn AbsolutePath.parent(self) -> AbsolutePath {
  folder = before_last_name(Str(self))
  AbsolutePath(if folder.is_empty() { "/" } else { folder })
}

pub fn AbsolutePath.last_name(self) -> Str { last_name(Str(self)) }
pub fn AbsolutePath.names(self) -> List<Text> { split(Str(self)) }

// For /a/b, returns /a and /a/b.
pub fn AbsolutePath.way(self) -> List<AbsolutePath> {
  way_to(Str(self), path => AbsolutePath(path))
}

// Whether `other` is this folder, or anywhere below it.
pub fn AbsolutePath.holds(self, other: AbsolutePath) -> Bool {
  within(Str(self), Str(other)) is not none
}

// Returns the rest of a path that's in `folder`, or "" for the folder itself. The two have to begin
// at the same place.
pub fn within(folder: Str, path: Str) -> Text? {
  if path == folder { return "" }
  if folder.is_empty() { return Text(path) }
  Text(try path.strip_prefix("{folder.trim_suffix("/")}/"))
}

pub fn split(path: Str) -> List<Text> {
  path.split('/').filter(name => not name.is_empty()).map(name => Text(name))
}

fn last_name(path: Str) -> Str { path.cut_last('/').1 else path }

fn before_last_name(path: Str) -> Str {
  if path.has('/') { path.cut_last('/').0 } else { "" }
}

fn way_to<T: Owned>(path: Str, typed: fn(take Text) -> T) -> List<T> {
  root = if path.starts_with("/") { "/" } else { "" }
  parts = split(path)
  List.filled_by(parts.size, at => typed(root + parts[..at + 1].join("/")))
}
