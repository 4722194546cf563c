// The tree of buyers' folders, and which parts of it are finished shipments.
import io
import system
import ./catalog { FinishedNames }
import ./disk { is_loop, is_same, kind_at, resolved, visible_names }
import ./names { is_among }
import ./paths { join, last_name, parent, way_to }
import ./tree { Drive, Tree }

fn may_be_among(name: Str, patterns: [names.Pattern]) -> Bool {
  not names.is_legible(name) and patterns.any(pattern => pattern.may_match(name))
}

// A folder is `doubtful` if this name, which isn't UTF-8, may say that it's a finished shipment.
// It's then spared just as one is.
pub type Status = open | finished | doubtful(name: Text)

// Judges a folder by its own name and entries, and not by the folders above it.
fn status_of(finished: FinishedNames, name: Str, entries: [Text]) -> Status {
  if is_among(name, finished.folders) or entries.any(entry => is_among(entry, finished.markers)) {
    return :finished
  }

  if may_be_among(name, finished.folders) { return :doubtful(name) }
  marker = entries.first_where(entry => may_be_among(entry, finished.markers)) else return :open
  :doubtful(marker)
}

// Judges the whole tree, by its top and the folders above that.
fn status_of_tree(finished: FinishedNames, tree: Tree) -> Status {
  for path in tree.enclosing {
    status = status_of(finished, last_name(path), visible_names(path))
    if status is not :open { return status }
  }

  :open
}

// Fails unless `folder` is the one that the survey found at `path`, and is still there and outside
// the finished shipments. In a large tree, the survey may have been a while ago.
pub fn check_still_open(
  tree: Tree,
  finished: FinishedNames,
  survey: Survey,
  path: Str,
  folder: io.Folder,
) {
  if status_of_tree(finished, tree) is not :open { fail tree.error(tree.place, :changed) }

  for below in tree.way_down_to(path) {
    if status_of(finished, last_name(below), tree.list_names(below)) is not :open {
      fail tree.error(below, :changed)
    }
  }

  // Those names say nothing of `folder` if it, or any above it, has made way for another.
  if not tree.is_in_place() { fail tree.error(tree.place, :changed) }

  opened = folder.stat()
  surveyed = survey.stats.get(tree.drive.absolute(path))
  if not (is_same(tree.drive.top.stat(path), opened) and is_same(surveyed, opened)) {
    fail tree.error(path, :changed)
  }
}

// Why a folder couldn't be listed, or a link followed. `folder` is that one, or the one that the
// link is in, and is none if that's outside the drive.
pub data Failure { folder: Text?, cause: io.Error }

// What's on the drive. The first three lists only have the tree's folders.
// - `open`: the folders that aren't in a finished shipment.
// - `finished`: the outermost finished shipments.
// - `doubtful`: the outermost folders that may be ones, each with the name that couldn't be read.
// - `linked`: the files and folders that a finished shipment shows through a symbolic link.
// - `open_links`: the links that aren't in a shipment, by the file or folder that they lead to.
// - `failures`: nothing below a folder that couldn't be listed is in the other lists.
// - `unmatched`: the history's finished names that matched nothing, and so may be mistyped.
// - `stats`: how each folder was before it was listed, even outside the drive, by absolute path.
pub data Survey {
  open: List<Text> = [],
  finished: List<Text> = [],
  doubtful: List<(Text, Text)> = [],
  linked: Set<Text> = Set(),
  open_links: Map<Text, List<Text>> = Map(),
  failures: List<Failure> = [],
  unmatched: FinishedNames = FinishedNames {},
  stats: Map<Text, io.Stat> = Map(),
}

// Whether a folder may have had its entries changed since a search `began`.
fn Survey.may_be_stale(self, began: Moment) -> Bool {
  // One that had only just changed can change again and keep its time, for up to 2 seconds on FAT.
  recently = system.FileTime.of(began - 3s)
  @stats.any((path, before) => {
    before.modified >= recently or (io.stat(system.any_path(path)) catch _ { none }) != before
  })
}

fn Survey.add_links_of(edit self, other: Survey) {
  @linked.add_all(other.linked)
  for target, links in other.open_links {
    edit known = @open_links.get_or_insert(target, [])
    if known != links { known.extend(links) }
  }
}

// Whether it says nothing of the tree at `place`, not even why it couldn't come there.
fn Survey.has_missed(self, place: Str) -> Bool {
  is_explained = @failures.any(failure => {
    failure.folder is some(folder) and paths.within(folder, place) is not none
  })

  @open.is_empty() and @finished.is_empty() and @doubtful.is_empty() and not is_explained
}

fn Survey.add(edit self, folder: Str, status: Status) {
  match status {
    :open => @open.push(folder)
    :finished => @finished.push(folder)
    :doubtful(name) => @doubtful.push((folder, name))
  }
}

// The status of each of the tree's folders that's in a survey's lists.
pub type Statuses { by_folder: Map<Text, Status> }

pub fn Survey.statuses(self) -> Statuses {
  var by_folder = Map<Text, Status>()
  for folder in @open { by_folder[folder] = :open }
  for folder in @finished { by_folder[folder] = :finished }
  for (folder, name) in @doubtful { by_folder[folder] = :doubtful(name) }

  Statuses { by_folder }
}

// Returns the status of the shipment that a folder is in, or else its own, if it was listed.
pub fn Statuses.of(self, folder: Str) -> Status? {
  for above in [Text("")] + way_to(folder) {
    if @by_folder.get(above) is some(status) and status is not :open { return status }
  }

  @by_folder.get(folder)
}

// Removes the patterns that match this name.
fn cross_off(edit patterns: List<names.Pattern>, name: Str) {
  if patterns.is_empty() { return }

  folded = names.fold(name)
  patterns.retain(pattern => not pattern.matches(folded))
}

// Lists the drive's folders in order of their names, without following links or entering `masters`.
pub fn survey_drive(tree: Tree, finished: FinishedNames, masters: io.Stat) -> Survey {
  // A folder that can't be listed, or a shipment's link that can't be followed, is never passed
  // over.
  claim if succeeds and result.failures.is_empty() {
    io.Folder.list never failed and look_through never failed
  }

  whole = status_of_tree(finished, tree)
  if whole is not :open {
    var survey = Survey { unmatched: finished }
    survey.add(tree.place, whole)
    for path in tree.enclosing {
      cross_off(edit survey.unmatched.folders, last_name(path))
      for name in visible_names(path) { cross_off(edit survey.unmatched.markers, name) }
    }

    return survey
  }

  began = Clock.now()
  first = walk_once(tree, finished, masters)
  if not first.failures.is_empty() or not first.may_be_stale(began) { return first }

  // A search can miss a folder that's moved while it runs, and not notice. But one move can't hide
  // a link from two searches. If it was only a file that was saved, they find the same.
  var second = walk_once(tree, finished, masters)
  second.add_links_of(first)
  second
}

fn walk_once(tree: Tree, finished: FinishedNames, masters: io.Stat) -> Survey {
  claim if succeeds and result.failures.is_empty() {
    io.Folder.list never failed and look_through never failed
  }

  drive = tree.drive
  var survey = Survey { unmatched: finished }, shipped_links = List<Text>()
  survey.stats[drive.absolute("")] = drive.top.stat() else fail drive.top.error("", :missing)

  var pending: List<(Text, Bool)> = [("", false)]
  while pending.pop() is some((folder, is_below_shipment)) {
    entries = drive.top.list(folder) catch e {
      survey.failures.push(Failure { folder, cause: tree.as_typed(e) })
      continue
    }

    var is_finished = is_below_shipment
    if not is_below_shipment {
      status = status_of(finished, last_name(folder), entries.map(entry => entry.name))
      if tree.has(folder) { survey.add(folder, status) }
      is_finished = status is not :open
    }

    for entry in reverse entries {
      cross_off(edit survey.unmatched.markers, entry.name)
      if entry.stat.kind is :folder | :link { cross_off(edit survey.unmatched.folders, entry.name) }

      if entry.stat.kind is :folder and not entry.stat.is_same_file(masters) {
        below = join(folder, entry.name)
        survey.stats[drive.absolute(below)] = entry.stat
        pending.push((below, is_finished))
      } else if entry.stat.kind is :link {
        is_shipped = is_finished or status_of(finished, entry.name, []) is not :open
        link = join(folder, entry.name)
        if is_shipped { shipped_links.push(link) } else { note_open_link(drive, link, edit survey) }
      }
    }
  }

  follow_links(drive, shipped_links, edit survey)

  // A disk that ignores case may list the tree under another spelling, which mustn't pass for
  // having no copies.
  if survey.has_missed(tree.place) {
    survey.failures.push(Failure { folder: tree.place, cause: tree.error(tree.place, :missing) })
  }

  survey
}

// Whether replacing a file would change what a finished shipment's symbolic link shows.
pub type Linkage = unlinked | linked | unknown

// Nothing was hidden from the survey, and no shipment links to this file or to a folder above it.
pub spec fn Survey.rules_out_links(self, path: Str) -> Bool {
  @failures.is_empty() and every target in @linked { not is_at_or_below(path, target) }
}

spec fn is_at_or_below(path: Str, top: Str) -> Bool {
  path.starts_with(top) and (path.size == top.size or path[top.size] == '/')
}

pub fn Survey.linkage(self, path: Str) -> Linkage {
  claim (result is :unlinked) == @rules_out_links(path)

  if @is_linked(path) { return :linked }

  // Any folder that couldn't be listed may hold a shipment, whose links could lead anywhere.
  if @failures.is_empty() { :unlinked } else { :unknown }
}

fn Survey.is_linked(self, path: Str) -> Bool {
  claim result == any target in @linked { is_at_or_below(path, target) }

  var rest = path
  while not @linked.has(rest) {
    invariant is_at_or_below(path, rest)
    invariant every target in @linked {
      target.size <= rest.size or not is_at_or_below(path, target)
    }

    (above, some(_)) = rest.cut_last('/') else return false
    rest = above
  }

  true
}

fn note_open_link(drive: Drive, link: Str, edit survey: Survey) {
  target = target_of(drive, drive.absolute(link)) catch e {
    // A broken link, or one into somebody's private folder, shouldn't hold every copy.
    if e.reason is not :denied | :invalid {
      survey.failures.push(Failure { folder: parent(link), cause: e })
    }

    return
  }

  below = drive.place_of(target else return) else return
  survey.open_links.get_or_insert(below, []).push(link)
}

// Returns each link outside the shipments through which this file can be reached: those to it or to
// a folder above it, and in turn those that lead to such a link.
pub fn Survey.open_links_to(self, path: Str) -> List<Text> {
  var found = Set<Text>(), pending: List<Text> = [path]
  while pending.pop() is some(reached) {
    for target in way_to(reached) {
      for link in @open_links.get(target) else continue {
        if found.add(link) { pending.push(link) }
      }
    }
  }

  found.keys()
}

// Notes where the `shipped` links lead, and then the links in any folder that they lead to. That's
// searched even if it's outside the drive or among the masters, since its links may lead back.
fn follow_links(drive: Drive, shipped: [Text], edit survey: Survey) {
  var pending = shipped.reversed().map(link => drive.absolute(link)), seen = Set<Text>()
  while pending.pop() is some(path) {
    if not seen.add(path) { continue }

    look_through(drive, path, edit pending, edit survey) catch cause {
      survey.failures.push(Failure { folder: folder_at(drive, path), cause })
    }
  }
}

// Returns the drive's folder that's at an absolute path, or else the one that holds what's there.
fn folder_at(drive: Drive, path: Str) -> Text? {
  kind = kind_at(path) catch _ { none }
  drive.place_of(if kind == :folder { path } else { parent(path) })
}

// Notes where a link leads, or adds the links and folders in a folder to `pending`. It fails if
// that's gone since it was listed, since it may only have been renamed.
fn look_through(drive: Drive, path: Str, edit pending: List<Text>, edit survey: Survey) {
  claim if succeeds { io.list never failed and target_of never failed }

  place = system.any_path(path)
  if kind_at(path) == :folder {
    _ = survey.stats.get_or_insert(path, io.stat(place) else fail io.error(place, :missing))
    for entry in reverse io.list(place) {
      if entry.stat.kind is :folder | :link { pending.push("{path}/{entry.name}") }
    }
  } else if target_of(drive, path) is some(target) {
    if drive.place_of(target) is some(below) { survey.linked.add(below) }
    if kind_at(target) == :folder { pending.push(target) }
  } else if kind_at(path) is none {
    fail io.error(place, :missing)
  }
}

// Returns the absolute path at which a link ends up, or none if that's nowhere. It's also none for
// a link to a folder above itself or to the whole drive, which is only a shortcut.
fn target_of(drive: Drive, link: Str) -> Text? {
  target = resolved(link) catch io.Error(e) {
    // A loop is `invalid`, but so is a path that's too long, which other programs can still follow.
    if e.reason is :missing | :not_folder or (e.reason is :invalid and is_loop(link)) {
      return none
    }

    fail e
  }

  holder = "{parent(link)}/"
  is_shortcut = [holder, drive.absolute("")].any(folder => paths.within(target, folder) is not none)
  if is_shortcut { none } else { target }
}
