// What a search found on the drive, and what that says of a folder or a copy.
import io
import ./catalog { FinishedNames }
import ./disk { is_same }
import ./paths { AbsolutePath, DrivePath }
import ./shipments { Status, status_of, status_of_tree }
import ./tree { Tree }

// Why a folder couldn't be listed, or a link followed. `folder` is that one, or the one that the
// link is in, and is none if that's outside the drive.
pub data Failure { folder: DrivePath?, cause: io.Error }

// What's on the drive. The first three lists only have the tree's folders.
// - `open`: the folders that aren't in a finished shipment.
// - `finished`: the outermost finished shipments.
// - `maybe_finished`: the outermost folders that may be, each with the name that couldn't be read.
// - `linked`: the files and folders that a finished shipment shows through a symbolic link.
// - `open_links`: the links that aren't in a shipment, by the file or folder that they lead to.
// - `failures`: nothing below a folder that couldn't be listed is in the other lists.
// - `unmatched`: the history's finished names that matched nothing, and so may be mistyped.
// - `stats`: how each folder was before it was listed, even outside the drive.
pub data Survey {
  open: List<DrivePath> = [],
  finished: List<DrivePath> = [],
  maybe_finished: List<(DrivePath, Text)> = [],
  linked: Set<DrivePath> = Set(),
  open_links: Map<DrivePath, List<DrivePath>> = Map(),
  failures: List<Failure> = [],
  unmatched: FinishedNames = FinishedNames {},
  stats: Map<AbsolutePath, io.Stat> = Map(),
}

// Fails unless `folder` is the one that the survey found at `path`, and is still there and outside
// the finished shipments. In a large tree, the survey may have been a while ago.
pub fn Survey.check_still_open(
  self,
  tree: Tree,
  finished: FinishedNames,
  path: DrivePath,
  folder: io.Folder,
) {
  if status_of_tree(finished, tree) is not :open { fail tree.error(tree.place, :changed) }

  for below in tree.way_down_to(path) {
    if status_of(finished, below.last_name(), tree.list_names(below)) is not :open {
      fail tree.error(below, :changed)
    }
  }

  // Those names say nothing of `folder` if it, or any above it, has made way for another.
  if not tree.is_in_place() { fail tree.error(tree.place, :changed) }

  opened = folder.stat()
  surveyed = @stats.get(tree.drive.absolute(path))
  if not (is_same(tree.drive.top.stat(Str(path)), opened) and is_same(surveyed, opened)) {
    fail tree.error(path, :changed)
  }
}

// The status of each of the tree's folders that's in a survey's lists.
pub type Statuses { by_folder: Map<DrivePath, Status> }

pub fn Survey.statuses(self) -> Statuses {
  var by_folder = Map<DrivePath, Status>()
  for folder in @open { by_folder[folder] = :open }
  for folder in @finished { by_folder[folder] = :finished }
  for (folder, name) in @maybe_finished { by_folder[folder] = :maybe_finished(name) }

  Statuses { by_folder }
}

// Returns the status of the shipment that a folder is in, or else its own, if it was listed.
pub fn Statuses.of(self, folder: DrivePath) -> Status? {
  for above in [DrivePath("")] + folder.way() {
    if @by_folder.get(above) is some(status) and status is not :open { return status }
  }

  @by_folder.get(folder)
}

// Whether replacing a file would change what a finished shipment's symbolic link shows.
pub type Linkage = unlinked | linked | unknown

// Nothing was hidden from the survey, and no shipment links to this file or to a folder above it.
pub spec fn Survey.rules_out_links(self, path: DrivePath) -> Bool {
  @failures.is_empty() and every target in @linked { not is_at_or_below(path, target) }
}

spec fn is_at_or_below(path: DrivePath, top: DrivePath) -> Bool {
  (text, start) = (Str(path), Str(top))
  text.starts_with(start) and (text.size == start.size or text[start.size] == '/')
}

pub fn Survey.linkage(self, path: DrivePath) -> Linkage {
  claim (result is :unlinked) == @rules_out_links(path)

  if @is_linked(path) { return :linked }

  // Any folder that couldn't be listed may hold a shipment, whose links could lead anywhere.
  if @failures.is_empty() { :unlinked } else { :unknown }
}

fn Survey.is_linked(self, path: DrivePath) -> Bool {
  claim result == any target in @linked { is_at_or_below(path, target) }

  var rest = Str(path)
  while not @linked.has(DrivePath(rest)) {
    invariant is_at_or_below(path, DrivePath(rest))
    invariant every target in @linked {
      Str(target).size <= rest.size or not is_at_or_below(path, target)
    }

    (above, some(_)) = rest.cut_last('/') else return false
    rest = above
  }

  true
}

// Returns each link outside the shipments through which this file can be reached: those to it or to
// a folder above it, and in turn those that lead to such a link.
pub fn Survey.open_links_to(self, path: DrivePath) -> List<DrivePath> {
  var found = Set<DrivePath>(), pending: List<DrivePath> = [path]
  while pending.pop() is some(reached) {
    for target in reached.way() {
      for link in @open_links.get(target) else continue {
        if found.add(link) { pending.push(link) }
      }
    }
  }

  found.keys()
}
