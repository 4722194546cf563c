// Searches the drive for its folders, its finished shipments and its symbolic links.
import io
import system
import ./catalog { FinishedNames }
import ./disk { io_path, visible_names }
import ./links
import ./names
import ./paths { DrivePath }
import ./shipments { Status, status_of, status_of_tree }
import ./survey { Failure, Survey }
import ./tree { Tree }

// Lists the drive's folders in order of their names, without following links or entering `masters`.
pub fn survey_drive(tree: Tree, finished: FinishedNames, masters: io.Stat) -> Survey {
  // A folder that can't be listed, or a shipment's link that can't be followed, is never passed
  // over.
  claim if succeeds and result.failures.is_empty() {
    io.Folder.list never failed and links.look_through never failed
  }

  whole = status_of_tree(finished, tree)
  if whole is not :open {
    var survey = Survey { unmatched: finished }
    add_folder(edit survey, tree.place, whole)
    for path in tree.enclosing {
      cross_off(edit survey.unmatched.folders, path.last_name())
      for name in visible_names(path) { cross_off(edit survey.unmatched.markers, name) }
    }

    return survey
  }

  began = Clock.now()
  first = walk_once(tree, finished, masters)
  if not first.failures.is_empty() or not may_be_stale(first, began) { return first }

  // A search can miss a folder that's moved while it runs, and not notice. But one move can't hide
  // a link from two searches. If it was only a file that was saved, they find the same.
  var second = walk_once(tree, finished, masters)
  add_links(edit second, first)
  second
}

// Goes through the drive once, and then follows the shipments' links.
fn walk_once(tree: Tree, finished: FinishedNames, masters: io.Stat) -> Survey {
  claim if succeeds and result.failures.is_empty() {
    io.Folder.list never failed and links.look_through never failed
  }

  drive = tree.drive
  var survey = Survey { unmatched: finished }, shipped_links = List<DrivePath>()
  survey.stats[drive.real_path] = drive.top.stat() else fail drive.top.error("", :missing)

  var pending: List<(DrivePath, Bool)> = [("", false)]
  while pending.pop() is some((folder, is_below_shipment)) {
    entries = drive.top.list(Str(folder)) catch e {
      survey.failures.push(Failure { folder, cause: tree.as_typed(e) })
      continue
    }

    var is_finished = is_below_shipment
    if not is_below_shipment {
      status = status_of(finished, folder.last_name(), entries.map(entry => entry.name))
      if tree.has(folder) { add_folder(edit survey, folder, status) }
      is_finished = status is not :open
    }

    for entry in reverse entries {
      cross_off(edit survey.unmatched.markers, entry.name)
      if entry.stat.kind is :folder | :link { cross_off(edit survey.unmatched.folders, entry.name) }

      if entry.stat.kind is :folder and not entry.stat.is_same_file(masters) {
        below = folder.join(entry.name)
        survey.stats[drive.absolute(below)] = entry.stat
        pending.push((below, is_finished))
      } else if entry.stat.kind is :link {
        is_shipped = is_finished or status_of(finished, entry.name, []) is not :open
        link = folder.join(entry.name)
        if is_shipped {
          shipped_links.push(link)
        } else {
          links.note_open_link(drive, link, edit survey)
        }
      }
    }
  }

  links.follow_shipped_links(drive, shipped_links, edit survey)

  // A disk that ignores case may list the tree under another spelling, which mustn't pass for
  // having no copies.
  if has_missed(survey, tree.place) {
    survey.failures.push(Failure { folder: tree.place, cause: tree.error(tree.place, :missing) })
  }

  survey
}

// Whether a folder may have had its entries changed since a search `began`.
fn may_be_stale(survey: Survey, began: Moment) -> Bool {
  // One that had only just changed can change again and keep its time, for up to 2 seconds on FAT.
  recently = system.FileTime.of(began - 3s)
  survey.stats.any((path, before) => {
    before.modified >= recently or (io.stat(io_path(path)) catch _ { none }) != before
  })
}

fn add_links(edit survey: Survey, other: Survey) {
  survey.linked.add_all(other.linked)
  for target, more in other.open_links {
    edit known = survey.open_links.get_or_insert(target, [])
    if known != more { known.extend(more) }
  }
}

// Whether a survey says nothing of the tree at `place`, not even why it couldn't come there.
fn has_missed(survey: Survey, place: DrivePath) -> Bool {
  is_explained =
    survey.failures.any(failure => { failure.folder is some(folder) and folder.holds(place) })

  survey.open.is_empty()
    and survey.finished.is_empty()
    and survey.maybe_finished.is_empty()
    and not is_explained
}

fn add_folder(edit survey: Survey, folder: DrivePath, status: Status) {
  match status {
    :open => survey.open.push(folder)
    :finished => survey.finished.push(folder)
    :maybe_finished(name) => survey.maybe_finished.push((folder, name))
  }
}

// Removes the patterns that match this name.
fn cross_off(edit patterns: List<names.Pattern>, name: Str) {
  if patterns.is_empty() { return }

  folded = names.fold(name)
  patterns.retain(pattern => not pattern.matches(folded))
}
