// The tree of buyers' folders, and which parts of it are finished shipments.
import io
import system
import ./catalog { FinishedNames }
import ./disk { is_loop, is_same, kind_at, leads_to, made_absolute, resolved, visible_names }
import ./names { is_among }
import ./paths { join, last_name, parent, split, way_to }

// Where the search begins, which is the top of TREE itself if the history names no drive. Paths
// that aren't absolute are below this, which is itself "".
// - `given_path`: the absolute way to `top` that the user gave, which may go through links.
// - `real_path`: the way with no links in it.
type Drive { top: io.Folder, given_path: Text, real_path: Text }

fn Drive.new(take top: io.Folder) -> Drive {
  Drive { given_path: made_absolute(top.name), real_path: resolved(top.name), top }
}

// Whether both paths still lead to `top`, and the real one still has no link in it.
fn Drive.is_in_place(self) -> Bool {
  resolved(@given_path) == @real_path and leads_to(@real_path, @top)
}

// Returns the top's own name, or both if it's a link, and then those on the way down to `folder`.
fn Drive.location(self, folder: Str) -> List<Text> {
  var location = split(join(last_name(@given_path), last_name(@real_path)))
  location.dedup()
  location + split(folder)
}

// Returns the names on an absolute path, from where it first comes to the drive.
fn Drive.names_on(self, path: Str) -> List<Text> {
  for at, folder in way_to(path) {
    if paths.within(@real_path, resolved(folder)) is not none { return copy split(path)[at..] }
  }

  []
}

// The part of the drive that may change.
// - `place`: where `top` is in the drive.
// - `given_path`: the absolute way to it that the user gave.
// - `given_names`: the names that are only on that way, as a link's is.
// - `enclosing`: the absolute path of each folder on the given ways to both tops, and of those that
//   any of them is in.
pub type Tree {
  top: io.Folder,
  drive: Drive,
  pub readonly place: Text,
  given_path: Text,
  pub readonly given_names: List<Text> = [],
  enclosing: Set<Text>,
}

pub data BadDrive { message: Text }

pub fn Tree.open_to_read(path: Path) -> Tree { Tree(io.Folder.open_to_read(path), path) }
pub fn Tree.open_to_edit(path: Path) -> Tree { Tree(io.Folder.open_to_edit(path), path) }

fn Tree.new(take top: io.Folder, path: Path) -> Tree {
  drive = Drive(io.Folder.open_to_read(path))
  given_path = drive.given_path
  Tree { top, place: "", given_path, enclosing: folders_around(given_path), drive }
}

// Returns this tree as a part of the drive at `path`, which is absolute or from `masters`.
pub fn Tree.on_drive(take self, path: Str, masters: io.Folder) -> Tree {
  absolute = from_masters(masters, path)
  drive = Drive(io.Folder.open_to_read(system.any_path(made_absolute(absolute)))) catch e {
    fail BadDrive { message: "drive {path}: {e.reason}" }
  }

  place = paths.within(drive.real_path, @drive.real_path) else fail BadDrive {
    message: "TREE has to be in the history's drive, which is {drive.real_path}",
  }

  location = drive.location(place)
  given_names = drive.names_on(@given_path).filter(name => not location.has(name))
  enclosing = @enclosing.union(folders_around(drive.given_path))
  Tree { top: take @top, drive, place, given_path: @given_path, given_names, enclosing }
}

// Makes a path in the history absolute.
pub fn from_masters(masters: io.Folder, path: Str) -> Text {
  // The way that MASTERS was given mustn't lend the drive a name.
  if path.starts_with("/") { Text(path) } else { "{resolved(masters.name)}/{path}" }
}

pub fn Tree.drive_path(self) -> Str { @drive.real_path }

pub fn Tree.is_on_drive(self, real_path: Str) -> Bool {
  paths.within(@drive.real_path, real_path) is not none
}

fn folders_around(given_path: Str) -> Set<Text> {
  var folders = Set<Text>()
  for folder in way_to(given_path) {
    folders.add(folder)
    folders.extend(way_to(resolved(folder)))
  }

  folders
}

pub fn Tree.has(self, path: Str) -> Bool { paths.within(@place, path) is not none }

fn Tree.below_top(self, path: Str) -> Text {
  paths.within(@place, path) else panic("only the tree's own folders are visited")
}

// Returns a path in the tree as the user would type it.
pub fn Tree.name_of(self, path: Str) -> Text { @top.name_of(@below_top(path)) }

// Opens a folder in the tree, without following any link.
pub fn Tree.with_folder<T: Owned>(self, path: Str, f: fn(io.Folder) -> T fails io.Error) -> T {
  if path == @place { f(@top) } else { f(@top.subfolder(@below_top(path))) }
}

pub fn Tree.location(self, path: Str) -> List<Text> { @drive.location(path) }

fn may_be_among(name: Str, patterns: [names.Pattern]) -> Bool {
  not names.is_legible(name) and patterns.any(pattern => pattern.may_match(name))
}

// A folder is `doubtful` if this name, which isn't UTF-8, may say that it's a finished shipment.
// It's then spared just as one is.
pub type Status = open | finished | doubtful(name: Text)

// Judges a folder by its own name and entries, and not by the folders above it.
fn status_of(finished: FinishedNames, name: Str, entries: [Text]) -> Status {
  if is_among(name, finished.folders) or entries.any(entry => is_among(entry, finished.markers)) {
    return :finished
  }

  if may_be_among(name, finished.folders) { return :doubtful(name) }
  marker = entries.first_where(entry => may_be_among(entry, finished.markers)) else return :open
  :doubtful(marker)
}

// Judges the whole tree, by its top and the folders above that.
fn Tree.status(self, finished: FinishedNames) -> Status {
  for path in @enclosing {
    status = status_of(finished, last_name(path), visible_names(path))
    if status is not :open { return status }
  }

  :open
}

// Fails unless `folder` is the one that the survey found at `path`, and is still there and outside
// the finished shipments. In a large tree, the survey may have been a while ago.
pub fn Tree.check_still_open(
  self,
  finished: FinishedNames,
  survey: Survey,
  path: Str,
  folder: io.Folder,
) {
  if @status(finished) is not :open { fail @top.error("", :changed) }

  var below = ""
  for name in split(@below_top(path)) {
    below = join(below, name)
    if status_of(finished, name, @top.list_names(below)) is not :open {
      fail @top.error(below, :changed)
    }
  }

  // Those names say nothing of `folder` if it, or any above it, has made way for another.
  if not (@drive.is_in_place() and leads_to(@given_path, @top)) { fail @top.error("", :changed) }

  opened = folder.stat()
  surveyed = survey.stats.get(@absolute(path))
  if not (is_same(@drive.top.stat(path), opened) and is_same(surveyed, opened)) {
    fail @top.error(below, :changed)
  }
}

// Why a folder couldn't be listed, or a link followed. `folder` is that one, or the one that the
// link is in, and is none if that's outside the drive.
pub data Failure { folder: Text?, cause: io.Error }

// What's on the drive. The first three lists only have the tree's folders.
// - `open`: the folders that aren't in a finished shipment.
// - `finished`: the outermost finished shipments.
// - `doubtful`: the outermost folders that may be ones, each with the name that couldn't be read.
// - `linked`: the files and folders that a finished shipment shows through a symbolic link.
// - `open_links`: the links that aren't in a shipment, by the file or folder that they lead to.
// - `failures`: nothing below a folder that couldn't be listed is in the other lists.
// - `unmatched`: the history's finished names that matched nothing, and so may be mistyped.
// - `stats`: how each folder was before it was listed, even outside the drive, by absolute path.
pub data Survey {
  open: List<Text> = [],
  finished: List<Text> = [],
  doubtful: List<(Text, Text)> = [],
  linked: Set<Text> = Set(),
  open_links: Map<Text, List<Text>> = Map(),
  failures: List<Failure> = [],
  unmatched: FinishedNames = FinishedNames {},
  stats: Map<Text, io.Stat> = Map(),
}

// Whether a folder may have had its entries changed since a search `began`.
fn Survey.may_be_stale(self, began: Moment) -> Bool {
  // One that had only just changed can change again and keep its time, for up to 2 seconds on FAT.
  recently = system.FileTime.of(began - 3s)
  @stats.any((path, before) => {
    before.modified >= recently or (io.stat(system.any_path(path)) catch _ { none }) != before
  })
}

fn Survey.add_links_of(edit self, other: Survey) {
  @linked.add_all(other.linked)
  for target, links in other.open_links {
    edit known = @open_links.get_or_insert(target, [])
    if known != links { known.extend(links) }
  }
}

// Whether it says nothing of the tree at `place`, not even why it couldn't come there.
fn Survey.has_missed(self, place: Str) -> Bool {
  is_explained = @failures.any(failure => {
    failure.folder is some(folder) and paths.within(folder, place) is not none
  })

  @open.is_empty() and @finished.is_empty() and @doubtful.is_empty() and not is_explained
}

fn Survey.add(edit self, folder: Str, status: Status) {
  match status {
    :open => @open.push(folder)
    :finished => @finished.push(folder)
    :doubtful(name) => @doubtful.push((folder, name))
  }
}

// The status of each of the tree's folders that's in a survey's lists.
pub type Statuses { by_folder: Map<Text, Status> }

pub fn Survey.statuses(self) -> Statuses {
  var by_folder = Map<Text, Status>()
  for folder in @open { by_folder[folder] = :open }
  for folder in @finished { by_folder[folder] = :finished }
  for (folder, name) in @doubtful { by_folder[folder] = :doubtful(name) }

  Statuses { by_folder }
}

// Returns the status of the shipment that a folder is in, or else its own, if it was listed.
pub fn Statuses.of(self, folder: Str) -> Status? {
  for above in [Text("")] + way_to(folder) {
    if @by_folder.get(above) is some(status) and status is not :open { return status }
  }

  @by_folder.get(folder)
}

// Removes the patterns that match this name.
fn cross_off(edit patterns: List<names.Pattern>, name: Str) {
  if patterns.is_empty() { return }

  folded = names.fold(name)
  patterns.retain(pattern => not pattern.matches(folded))
}

// Lists the drive's folders in order of their names, without following links or entering `masters`.
pub fn Tree.survey(self, finished: FinishedNames, masters: io.Stat) -> Survey {
  // A folder that can't be listed, or a shipment's link that can't be followed, is never passed
  // over.
  claim if succeeds and result.failures.is_empty() {
    io.Folder.list never failed and Tree.look_through never failed
  }

  whole = @status(finished)
  if whole is not :open {
    var survey = Survey { unmatched: finished }
    survey.add(@place, whole)
    for path in @enclosing {
      cross_off(edit survey.unmatched.folders, last_name(path))
      for name in visible_names(path) { cross_off(edit survey.unmatched.markers, name) }
    }

    return survey
  }

  began = Clock.now()
  first = @search(finished, masters)
  if not first.failures.is_empty() or not first.may_be_stale(began) { return first }

  // A search can miss a folder that's moved while it runs, and not notice. But one move can't hide
  // a link from two searches. If it was only a file that was saved, they find the same.
  var second = @search(finished, masters)
  second.add_links_of(first)
  second
}

fn Tree.search(self, finished: FinishedNames, masters: io.Stat) -> Survey {
  claim if succeeds and result.failures.is_empty() {
    io.Folder.list never failed and Tree.look_through never failed
  }

  var survey = Survey { unmatched: finished }, shipped_links = List<Text>()
  survey.stats[@absolute("")] = @drive.top.stat() else fail @drive.top.error("", :missing)

  var pending: List<(Text, Bool)> = [("", false)]
  while pending.pop() is some((folder, is_below_shipment)) {
    entries = @drive.top.list(folder) catch e {
      survey.failures.push(Failure { folder, cause: @as_typed(e) })
      continue
    }

    var is_finished = is_below_shipment
    if not is_below_shipment {
      status = status_of(finished, last_name(folder), entries.map(entry => entry.name))
      if @has(folder) { survey.add(folder, status) }
      is_finished = status is not :open
    }

    for entry in reverse entries {
      cross_off(edit survey.unmatched.markers, entry.name)
      if entry.stat.kind is :folder | :link { cross_off(edit survey.unmatched.folders, entry.name) }

      if entry.stat.kind is :folder and not entry.stat.is_same_file(masters) {
        below = join(folder, entry.name)
        survey.stats[@absolute(below)] = entry.stat
        pending.push((below, is_finished))
      } else if entry.stat.kind is :link {
        is_shipped = is_finished or status_of(finished, entry.name, []) is not :open
        link = join(folder, entry.name)
        if is_shipped { shipped_links.push(link) } else { @note_open_link(link, edit survey) }
      }
    }
  }

  @follow_links(shipped_links, edit survey)

  // A disk that ignores case may list the tree under another spelling, which mustn't pass for
  // having no copies.
  if survey.has_missed(@place) {
    survey.failures.push(Failure { folder: @place, cause: @top.error("", :missing) })
  }

  survey
}

// If an error is about a part of the tree, this names it as the user would.
fn Tree.as_typed(self, cause: io.Error) -> io.Error {
  below = paths.within(@drive.top.name_of(@place), cause.path) else return cause
  io.Error { ..cause, path: @top.name_of(below) }
}

// Whether replacing a file would change what a finished shipment's symbolic link shows.
pub type Linkage = unlinked | linked | unknown

// Nothing was hidden from the survey, and no shipment links to this file or to a folder above it.
pub spec fn Survey.rules_out_links(self, path: Str) -> Bool {
  @failures.is_empty() and every target in @linked { not is_at_or_below(path, target) }
}

spec fn is_at_or_below(path: Str, top: Str) -> Bool {
  path.starts_with(top) and (path.size == top.size or path[top.size] == '/')
}

pub fn Survey.linkage(self, path: Str) -> Linkage {
  claim (result is :unlinked) == @rules_out_links(path)

  if @is_linked(path) { return :linked }

  // Any folder that couldn't be listed may hold a shipment, whose links could lead anywhere.
  if @failures.is_empty() { :unlinked } else { :unknown }
}

fn Survey.is_linked(self, path: Str) -> Bool {
  claim result == any target in @linked { is_at_or_below(path, target) }

  var rest = path
  while not @linked.has(rest) {
    invariant is_at_or_below(path, rest)
    invariant every target in @linked {
      target.size <= rest.size or not is_at_or_below(path, target)
    }

    (above, some(_)) = rest.cut_last('/') else return false
    rest = above
  }

  true
}

fn Tree.note_open_link(self, link: Str, edit survey: Survey) {
  target = @target_of(@absolute(link)) catch e {
    // A broken link, or one into somebody's private folder, shouldn't hold every copy.
    if e.reason is not :denied | :invalid {
      survey.failures.push(Failure { folder: parent(link), cause: e })
    }

    return
  }

  below = paths.within(@drive.real_path, target else return) else return
  survey.open_links.get_or_insert(below, []).push(link)
}

// Returns each link outside the shipments through which this file can be reached: those to it or to
// a folder above it, and in turn those that lead to such a link.
pub fn Survey.open_links_to(self, path: Str) -> List<Text> {
  var found = Set<Text>(), pending: List<Text> = [path]
  while pending.pop() is some(reached) {
    for target in way_to(reached) {
      for link in @open_links.get(target) else continue {
        if found.add(link) { pending.push(link) }
      }
    }
  }

  found.keys()
}

// Notes where the `shipped` links lead, and then the links in any folder that they lead to. That's
// searched even if it's outside the drive or among the masters, since its links may lead back.
fn Tree.follow_links(self, shipped: [Text], edit survey: Survey) {
  var pending = shipped.reversed().map(link => @absolute(link)), seen = Set<Text>()
  while pending.pop() is some(path) {
    if not seen.add(path) { continue }

    @look_through(path, edit pending, edit survey) catch cause {
      survey.failures.push(Failure { folder: @folder_at(path), cause })
    }
  }
}

// Returns the drive's folder that's at an absolute path, or else the one that holds what's there.
fn Tree.folder_at(self, path: Str) -> Text? {
  kind = kind_at(path) catch _ { none }
  paths.within(@drive.real_path, if kind == :folder { path } else { parent(path) })
}

// Notes where a link leads, or adds the links and folders in a folder to `pending`. It fails if
// that's gone since it was listed, since it may only have been renamed.
fn Tree.look_through(self, path: Str, edit pending: List<Text>, edit survey: Survey) {
  claim if succeeds { io.list never failed and Tree.target_of never failed }

  place = system.any_path(path)
  if kind_at(path) == :folder {
    _ = survey.stats.get_or_insert(path, io.stat(place) else fail io.error(place, :missing))
    for entry in reverse io.list(place) {
      if entry.stat.kind is :folder | :link { pending.push("{path}/{entry.name}") }
    }
  } else if @target_of(path) is some(target) {
    if paths.within(@drive.real_path, target) is some(below) { survey.linked.add(below) }
    if kind_at(target) == :folder { pending.push(target) }
  } else if kind_at(path) is none {
    fail io.error(place, :missing)
  }
}

// Returns the absolute path at which a link ends up, or none if that's nowhere. It's also none for
// a link to a folder above itself or to the whole drive, which is only a shortcut.
fn Tree.target_of(self, link: Str) -> Text? {
  target = resolved(link) catch io.Error(e) {
    // A loop is `invalid`, but so is a path that's too long, which other programs can still follow.
    if e.reason is :missing | :not_folder or (e.reason is :invalid and is_loop(link)) {
      return none
    }

    fail e
  }

  holder = "{parent(link)}/"
  is_shortcut = [holder, @absolute("")].any(folder => paths.within(target, folder) is not none)
  if is_shortcut { none } else { target }
}

fn Tree.absolute(self, path: Str) -> Text { "{@drive.real_path.trim_suffix("/")}/{path}" }
