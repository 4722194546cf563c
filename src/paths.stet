// How paths are spelled. Nothing here reads the disk.

// Joins a name to a folder's path, which may be "".
pub fn join(folder: Str, name: Str) -> Text {
  if folder.is_empty() { name } else { "{folder}/{name}" }
}

pub fn split(path: Str) -> List<Text> {
  path.split('/').filter(name => not name.is_empty()).map(name => Text(name))
}

pub fn parent(path: Str) -> Str {
  if path.has('/') { path.cut_last('/').0 } else { "" }
}

pub fn last_name(path: Str) -> Str { path.cut_last('/').1 else path }

// For a/b, returns a and a/b. For /a/b, it's /a and /a/b.
pub fn way_to(path: Str) -> List<Text> {
  root = if path.starts_with("/") { "/" } else { "" }
  parts = split(path)
  List.filled_by(parts.size, at => root + parts[..at + 1].join("/"))
}

// Returns the rest of a path that's in `folder`, or "" for the folder itself.
pub fn within(folder: Str, path: Str) -> Text? {
  if path == folder { return "" }
  if folder.is_empty() { return Text(path) }
  Text(try path.strip_prefix("{folder.trim_suffix("/")}/"))
}
