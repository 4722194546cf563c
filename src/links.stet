// Follows the symbolic links that a search meets, and notes in its survey where they lead.
import io
import ./disk { io_path, is_loop, kind_at, resolved }
import ./paths { AbsolutePath, DrivePath }
import ./survey { Failure, Survey }
import ./tree { Drive }

// Notes where a link that isn't in a shipment leads.
pub fn note_open_link(drive: Drive, link: DrivePath, edit survey: Survey) {
  target = target_of(drive, drive.absolute(link)) catch e {
    // A broken link, or one into somebody's private folder, shouldn't hold every copy.
    if e.reason is not :denied | :invalid {
      survey.failures.push(Failure { folder: link.parent(), cause: e })
    }

    return
  }

  below = drive.place_of(target else return) else return
  survey.open_links.get_or_insert(below, []).push(link)
}

// Notes where the `shipped` links lead, and then the links in any folder that they lead to. That's
// searched even if it's outside the drive or among the masters, since its links may lead back.
pub fn follow_shipped_links(drive: Drive, shipped: [DrivePath], edit survey: Survey) {
  var pending = shipped.reversed().map(link => drive.absolute(link)), seen = Set<AbsolutePath>()
  while pending.pop() is some(path) {
    if not seen.add(path) { continue }

    look_through(drive, path, edit pending, edit survey) catch cause {
      survey.failures.push(Failure { folder: folder_at(drive, path), cause })
    }
  }
}

// Returns the drive's folder that's at this path, or else the one that holds what's there.
fn folder_at(drive: Drive, path: AbsolutePath) -> DrivePath? {
  kind = kind_at(path) catch _ { none }
  drive.place_of(if kind == :folder { path } else { path.parent() })
}

// Notes where a link leads, or adds the links and folders in a folder to `pending`. It fails if
// that's gone since it was listed, since it may only have been renamed.
fn look_through(
  drive: Drive,
  path: AbsolutePath,
  edit pending: List<AbsolutePath>,
  edit survey: Survey,
) {
  claim if succeeds { io.list never failed and target_of never failed }

  place = io_path(path)
  if kind_at(path) == :folder {
    _ = survey.stats.get_or_insert(path, io.stat(place) else fail io.error(place, :missing))
    for entry in reverse io.list(place) {
      if entry.stat.kind is :folder | :link { pending.push(path.join(entry.name)) }
    }
  } else if target_of(drive, path) is some(target) {
    if drive.place_of(target) is some(below) { survey.linked.add(below) }
    if kind_at(target) == :folder { pending.push(target) }
  } else if kind_at(path) is none {
    fail io.error(place, :missing)
  }
}

// Returns the real path at which a link ends up, or none if that's nowhere. It's also none for
// a link to a folder above itself or to the whole drive, which is only a shortcut.
fn target_of(drive: Drive, link: AbsolutePath) -> AbsolutePath? {
  target = resolved(link) catch io.Error(e) {
    // A loop is `invalid`, but so is a path that's too long, which other programs can still follow.
    if e.reason is :missing | :not_folder or (e.reason is :invalid and is_loop(link)) {
      return none
    }

    fail e
  }

  is_shortcut = target.holds(link.parent()) or target.holds(drive.real_path)
  if is_shortcut { none } else { target }
}
