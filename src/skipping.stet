// Which folders the history's skip lines leave alone.
//
// They're still surveyed. A shipment or a buyer may link from one to a copy that isn't skipped.
import ./names { Pattern }

// `folder` is a path below the top of the search, whose own name isn't in it.
pub fn is_skipped(patterns: [Pattern], folder: Str) -> Bool {
  if patterns.is_empty() or folder.is_empty() { return false }

  folder.split('/').any(name => names.is_legible(name) and names.is_among(name, patterns))
}
