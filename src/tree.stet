// Opens the drive, which is all that's searched, and the tree, which is the part that may change.
import io
import system
import ./disk
import ./paths { AbsolutePath, DrivePath }

// Where the search begins, which is the top of TREE itself if the history names no drive.
// - `given_path`: the way to `top` that the user gave, which may go through links.
// - `real_path`: the way with no links in it.
pub type Drive {
  pub readonly top: io.Folder,
  given_path: AbsolutePath,
  pub readonly real_path: AbsolutePath,
}

fn Drive.new(take top: io.Folder) -> Drive {
  Drive { given_path: disk.made_absolute(top.name), real_path: disk.real_path(top.name), top }
}

// Whether both paths still lead to `top`, and the real one still has no link in it.
fn Drive.is_in_place(self) -> Bool {
  disk.resolved(@given_path) == @real_path and disk.leads_to(@real_path, @top)
}

pub fn Drive.absolute(self, path: DrivePath) -> AbsolutePath { @real_path.join(Str(path)) }

// Returns none if this real path is outside the drive.
pub fn Drive.place_of(self, real_path: AbsolutePath) -> DrivePath? {
  DrivePath(try paths.within(Str(@real_path), Str(real_path)))
}

// Returns the top's own name, or both if it's a link, and then those on the way down to `path`.
pub fn Drive.location(self, path: DrivePath) -> List<Text> {
  var location = [@given_path, @real_path].map(top => Text(top.last_name()))
  location.dedup()
  location.filter(name => not name.is_empty()) + path.names()  // A top that's / has no name.
}

// Returns the names on a path, from where it first comes to the drive.
fn Drive.names_on(self, path: AbsolutePath) -> List<Text> {
  for at, folder in path.way() {
    if @place_of(disk.resolved(folder)) is not none { return copy path.names()[at..] }
  }

  []
}

// The part of the drive that may change.
// - `place`: where `top` is in the drive.
// - `given_path`: the way to it that the user gave.
// - `given_names`: the names that are only on that way, as a link's is.
// - `enclosing`: each folder on the given ways to both tops, and those that any of them is in.
pub type Tree {
  top: io.Folder,
  pub readonly drive: Drive,
  pub readonly place: DrivePath,
  given_path: AbsolutePath,
  pub readonly given_names: List<Text> = [],
  pub readonly enclosing: Set<AbsolutePath>,
}

pub data BadDrive { message: Text }

pub fn Tree.open_to_read(path: Path) -> Tree { Tree(io.Folder.open_to_read(path), path) }
pub fn Tree.open_to_edit(path: Path) -> Tree { Tree(io.Folder.open_to_edit(path), path) }

fn Tree.new(take top: io.Folder, path: Path) -> Tree {
  drive = Drive(io.Folder.open_to_read(path))
  given_path = drive.given_path
  Tree { top, place: "", given_path, enclosing: folders_around(given_path), drive }
}

// Returns this tree as a part of the drive at `path`, which is absolute or from `masters`.
pub fn Tree.on_drive(take self, path: Str, masters: io.Folder) -> Tree {
  written = Str(from_masters(masters, path))
  drive = Drive(io.Folder.open_to_read(disk.io_path(disk.made_absolute(written)))) catch e {
    fail BadDrive { message: "drive {path}: {e.reason}" }
  }

  place = drive.place_of(@drive.real_path) else fail BadDrive {
    message: "TREE has to be in the history's drive, which is {drive.real_path}",
  }

  location = drive.location(place)
  given_names = drive.names_on(@given_path).filter(name => not location.has(name))
  enclosing = @enclosing.union(folders_around(drive.given_path))
  Tree { top: take @top, drive, place, given_path: @given_path, given_names, enclosing }
}

// Makes a path in the history absolute.
pub fn from_masters(masters: io.Folder, path: Str) -> AbsolutePath {
  // The way that MASTERS was given mustn't lend the drive a name.
  if path.starts_with("/") { AbsolutePath(path) } else { disk.real_path(masters.name).join(path) }
}

fn folders_around(given_path: AbsolutePath) -> Set<AbsolutePath> {
  var folders = Set<AbsolutePath>()
  for folder in given_path.way() {
    folders.add(folder)
    folders.extend(disk.resolved(folder).way())
  }

  folders
}

// Whether the paths to the tree and to the drive still lead to the folders that were opened.
pub fn Tree.is_in_place(self) -> Bool { @drive.is_in_place() and disk.leads_to(@given_path, @top) }

pub fn Tree.has(self, path: DrivePath) -> Bool { @place.holds(path) }

// `top` takes paths from TREE. No other module sees one of those.
fn Tree.from_top(self, path: DrivePath) -> Text {
  paths.within(Str(@place), Str(path)) else panic("only the tree's own folders are visited")
}

// Returns each folder below the tree's top on the way down to `path`, which is the last.
pub fn Tree.way_down_to(self, path: DrivePath) -> List<DrivePath> {
  path.way()[@place.names().size..]
}

// Opens a folder in the tree, without following any link.
pub fn Tree.with_folder<T: Owned>(
  self,
  path: DrivePath,
  f: fn(io.Folder) -> T fails io.Error,
) -> T {
  if path == @place { f(@top) } else { f(@top.subfolder(@from_top(path))) }
}

pub fn Tree.list_names(self, path: DrivePath) -> List<Text> { @top.list_names(@from_top(path)) }

// Returns a path in the tree as the user would type it.
pub fn Tree.name_of(self, path: DrivePath) -> Text { @top.name_of(@from_top(path)) }

pub fn Tree.error(self, path: DrivePath, reason: system.FsError) -> io.Error {
  @top.error(@from_top(path), reason)
}

// If an error from the drive is about a part of the tree, this names it as the user would.
pub fn Tree.as_typed(self, cause: io.Error) -> io.Error {
  below = paths.within(@drive.top.name_of(Str(@place)), cause.path) else return cause
  io.Error { ..cause, path: @top.name_of(below) }
}
