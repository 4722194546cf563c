// Which folders the history's skip lines leave alone.
//
// They're still surveyed. A shipment or a buyer may link from one to a copy that isn't skipped.
import ./names { Pattern }
import ./paths { DrivePath }

spec fn is_skip_name(patterns: [Pattern], name: Str) -> Bool {
  names.is_legible(name) and any pattern in patterns { pattern.matches(names.fold(name)) }
}

// The top's own name isn't in `folder`, and so skips nothing.
pub fn is_skipped(patterns: [Pattern], folder: DrivePath) -> Bool {
  claim result
    == (folder != "" and any name in Str(folder).split('/').list() { is_skip_name(patterns, name) })

  if patterns.is_empty() or folder == "" { return false }

  way_down = Str(folder).split('/').list()
  way_down.any(name => names.is_legible(name) and names.is_among(name, patterns))
}

// A folder is skipped just when the one above it is, or its own name matches. So nothing in a
// backup is left open, and no backup hides a folder beside or above it.
pub proof fn skips_all_below_and_no_more(patterns: [Pattern], above: DrivePath, name: Str) {
  require not name.is_empty() and not name.has('/')
  claim not is_skipped(patterns, "")
  claim is_skipped(patterns, above.join(name))
    == (is_skipped(patterns, above) or is_skip_name(patterns, name))

  parts_join(Str(above), '/', name)
}
