// Asks the disk about a path, wherever that leads. Nothing here changes anything.
import file_details
import io
import system
import ./paths { split }

// Returns the absolute path of what's there, with no link in it.
pub fn resolved(path: Str) -> Text { io.real_path(system.any_path(path)) }

// Returns an absolute path with no . or .. in it, and keeps the links that it goes through.
pub fn made_absolute(path: Str) -> Text {
  var way = split(if path.starts_with("/") { "" } else { resolved(".") })
  for name in split(path) {
    if name == ".." {
      left = "/{way.join("/")}"
      if kind_at(left) == :link { way = split(resolved(left)) }
      _ = way.pop()
    } else if name != "." {
      way.push(name)
    }
  }

  "/{way.join("/")}"
}

// Doesn't follow a link at the end of the path.
pub fn kind_at(path: Str) -> system.FileKind? {
  file_details.metadata(system.any_path(path), follow: false)?.kind
}

pub fn leads_to(path: Str, folder: io.Folder) -> Bool {
  is_same(io.stat(system.any_path(path)), folder.stat())
}

pub fn is_same(first: io.Stat?, second: io.Stat?) -> Bool {
  first is some(one) and second is some(other) and one.is_same_file(other)
}

// A folder such as /home may only let us pass through it, and then its own name has to do.
pub fn visible_names(folder: Str) -> List<Text> {
  io.list_names(system.any_path(folder)) catch io.Error { reason: :denied, .. } { [] }
}

// Linux gives up on a path after this many links.
const max_links = 40

// Whether a link only ever leads to another link.
pub fn is_loop(link: Str) -> Bool {
  var path = Text(link)
  for _ in 0..=max_links {
    if kind_at(path) != :link { return false }

    path = next_after(path)
  }

  true
}

// Returns the absolute path that a link holds, which may have more links in it.
fn next_after(link: Str) -> Text {
  next = system.decode_file_name(file_details.link_target(system.any_path(link)))
  folder = resolved("{link.cut_last('/').0}/")
  if next.starts_with("/") { next } else { "{folder}/{next}" }
}
