// Asks the disk about a path, wherever that leads. Nothing here changes anything.
import file_details
import io
import system
import ./paths { AbsolutePath }

// Returns the path in the form that `io` takes.
pub fn io_path(path: AbsolutePath) -> Path { system.any_path(Str(path)) }

// Returns the way to what's at `path` that has no link in it.
pub fn resolved(path: AbsolutePath) -> AbsolutePath { real_path(Str(path)) }

// The same for a path that's `written` either from / or from the working folder.
pub fn real_path(written: Str) -> AbsolutePath {
  AbsolutePath(io.real_path(system.any_path(written)))
}

// Returns a path with no . or .. in it, and keeps the links that it goes through.
pub fn made_absolute(written: Str) -> AbsolutePath {
  var way = if written.starts_with("/") { AbsolutePath("/") } else { real_path(".") }
  for name in paths.split(written) {
    if name == ".." {
      if kind_at(way) == :link { way = resolved(way) }
      way = way.parent()
    } else if name != "." {
      way = way.join(name)
    }
  }

  way
}

// Doesn't follow a link at the end of the path.
pub fn kind_at(path: AbsolutePath) -> system.FileKind? {
  file_details.metadata(io_path(path), follow: false)?.kind
}

pub fn leads_to(path: AbsolutePath, folder: io.Folder) -> Bool {
  is_same(io.stat(io_path(path)), folder.stat())
}

pub fn is_same(first: io.Stat?, second: io.Stat?) -> Bool {
  first is some(one) and second is some(other) and one.is_same_file(other)
}

// A folder such as /home may only let us pass through it, and then its own name has to do.
pub fn visible_names(folder: AbsolutePath) -> List<Text> {
  io.list_names(io_path(folder)) catch io.Error { reason: :denied, .. } { [] }
}

// Linux gives up on a path after this many links.
const max_links = 40

// Whether a link only ever leads to another link.
pub fn is_loop(link: AbsolutePath) -> Bool {
  var path = link
  for _ in 0..=max_links {
    if kind_at(path) != :link { return false }

    path = next_after(path)
  }

  true
}

// Returns the path that a link holds, which may have more links in it.
fn next_after(link: AbsolutePath) -> AbsolutePath {
  next = system.decode_file_name(file_details.link_target(io_path(link)))
  folder = resolved(link.parent())
  if next.starts_with("/") { AbsolutePath(next) } else { folder.join(next) }
}
