// Judges whether a folder is a finished shipment, by the history's finished names.
import ./catalog { FinishedNames }
import ./disk { visible_names }
import ./names { is_among }
import ./tree { Tree }

// A folder is `maybe_finished` if this name, which isn't UTF-8, may say that it's a finished
// shipment. It's then spared just as one is.
pub type Status = open | finished | maybe_finished(name: Text)

// Judges a folder by its own name and entries, and not by the folders above it.
pub fn status_of(finished: FinishedNames, name: Str, entries: [Text]) -> Status {
  if is_among(name, finished.folders) or entries.any(entry => is_among(entry, finished.markers)) {
    return :finished
  }

  if may_be_among(name, finished.folders) { return :maybe_finished(name) }
  marker = entries.first_where(entry => may_be_among(entry, finished.markers)) else return :open
  :maybe_finished(marker)
}

// Judges the whole tree, by its top and the folders above that.
pub fn status_of_tree(finished: FinishedNames, tree: Tree) -> Status {
  for path in tree.enclosing {
    status = status_of(finished, path.last_name(), visible_names(path))
    if status is not :open { return status }
  }

  :open
}

fn may_be_among(name: Str, patterns: [names.Pattern]) -> Bool {
  not names.is_legible(name) and patterns.any(pattern => pattern.may_match(name))
}
