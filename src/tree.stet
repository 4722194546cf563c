// Opens the drive, which is all that's searched, and the tree, which is the part that may change.
import io
import system
import ./disk { leads_to, made_absolute, resolved }
import ./paths { join, last_name, split, way_to }

// Where the search begins, which is the top of TREE itself if the history names no drive. Paths
// that aren't absolute are below this, which is itself "".
// - `given_path`: the absolute way to `top` that the user gave, which may go through links.
// - `real_path`: the way with no links in it.
pub type Drive { pub readonly top: io.Folder, given_path: Text, pub readonly real_path: Text }

fn Drive.new(take top: io.Folder) -> Drive {
  Drive { given_path: made_absolute(top.name), real_path: resolved(top.name), top }
}

// Whether both paths still lead to `top`, and the real one still has no link in it.
fn Drive.is_in_place(self) -> Bool {
  resolved(@given_path) == @real_path and leads_to(@real_path, @top)
}

pub fn Drive.absolute(self, path: Str) -> Text { "{@real_path.trim_suffix("/")}/{path}" }

// Returns none if this real path is outside the drive.
pub fn Drive.place_of(self, real_path: Str) -> Text? { paths.within(@real_path, real_path) }

// Returns the top's own name, or both if it's a link, and then those on the way down to `path`.
pub fn Drive.location(self, path: Str) -> List<Text> {
  var location = split(join(last_name(@given_path), last_name(@real_path)))
  location.dedup()
  location + split(path)
}

// Returns the names on an absolute path, from where it first comes to the drive.
fn Drive.names_on(self, path: Str) -> List<Text> {
  for at, folder in way_to(path) {
    if @place_of(resolved(folder)) is not none { return copy split(path)[at..] }
  }

  []
}

// The part of the drive that may change.
// - `place`: where `top` is in the drive.
// - `given_path`: the absolute way to it that the user gave.
// - `given_names`: the names that are only on that way, as a link's is.
// - `enclosing`: the absolute path of each folder on the given ways to both tops, and of those that
//   any of them is in.
pub type Tree {
  top: io.Folder,
  pub readonly drive: Drive,
  pub readonly place: Text,
  given_path: Text,
  pub readonly given_names: List<Text> = [],
  pub readonly enclosing: Set<Text>,
}

pub data BadDrive { message: Text }

pub fn Tree.open_to_read(path: Path) -> Tree { Tree(io.Folder.open_to_read(path), path) }
pub fn Tree.open_to_edit(path: Path) -> Tree { Tree(io.Folder.open_to_edit(path), path) }

fn Tree.new(take top: io.Folder, path: Path) -> Tree {
  drive = Drive(io.Folder.open_to_read(path))
  given_path = drive.given_path
  Tree { top, place: "", given_path, enclosing: folders_around(given_path), drive }
}

// Returns this tree as a part of the drive at `path`, which is absolute or from `masters`.
pub fn Tree.on_drive(take self, path: Str, masters: io.Folder) -> Tree {
  absolute = from_masters(masters, path)
  drive = Drive(io.Folder.open_to_read(system.any_path(made_absolute(absolute)))) catch e {
    fail BadDrive { message: "drive {path}: {e.reason}" }
  }

  place = drive.place_of(@drive.real_path) else fail BadDrive {
    message: "TREE has to be in the history's drive, which is {drive.real_path}",
  }

  location = drive.location(place)
  given_names = drive.names_on(@given_path).filter(name => not location.has(name))
  enclosing = @enclosing.union(folders_around(drive.given_path))
  Tree { top: take @top, drive, place, given_path: @given_path, given_names, enclosing }
}

// Makes a path in the history absolute.
pub fn from_masters(masters: io.Folder, path: Str) -> Text {
  // The way that MASTERS was given mustn't lend the drive a name.
  if path.starts_with("/") { Text(path) } else { "{resolved(masters.name)}/{path}" }
}

fn folders_around(given_path: Str) -> Set<Text> {
  var folders = Set<Text>()
  for folder in way_to(given_path) {
    folders.add(folder)
    folders.extend(way_to(resolved(folder)))
  }

  folders
}

// Whether the paths to the tree and to the drive still lead to the folders that were opened.
pub fn Tree.is_in_place(self) -> Bool { @drive.is_in_place() and leads_to(@given_path, @top) }

pub fn Tree.has(self, path: Str) -> Bool { paths.within(@place, path) is not none }

// `top` takes paths from TREE. No other module sees one of those.
fn Tree.from_top(self, path: Str) -> Text {
  paths.within(@place, path) else panic("only the tree's own folders are visited")
}

// Returns each folder below the tree's top on the way down to `path`, which is the last.
pub fn Tree.way_down_to(self, path: Str) -> List<Text> {
  way_to(@from_top(path)).map(below => join(@place, below))
}

// Opens a folder in the tree, without following any link.
pub fn Tree.with_folder<T: Owned>(self, path: Str, f: fn(io.Folder) -> T fails io.Error) -> T {
  if path == @place { f(@top) } else { f(@top.subfolder(@from_top(path))) }
}

pub fn Tree.list_names(self, path: Str) -> List<Text> { @top.list_names(@from_top(path)) }

// Returns a path in the tree as the user would type it.
pub fn Tree.name_of(self, path: Str) -> Text { @top.name_of(@from_top(path)) }

pub fn Tree.error(self, path: Str, reason: system.FsError) -> io.Error {
  @top.error(@from_top(path), reason)
}

// If an error from the drive is about a part of the tree, this names it as the user would.
pub fn Tree.as_typed(self, cause: io.Error) -> io.Error {
  below = paths.within(@drive.top.name_of(@place), cause.path) else return cause
  io.Error { ..cause, path: @top.name_of(below) }
}
