// Reads the parts of a zip file, as far as office documents need: no zip64, and no encryption.
// Each call returns none for anything else, or for damage, and fails only if the disk does.
import io
import ./inflate

pub type Part {
  pub readonly name: Text,
  pub readonly size: Size,
  method: u16,
  packed_size: Size,
  header_at: Size,
}

const local_signature = "PK\u{3}\u{4}"
const entry_signature = "PK\u{1}\u{2}"
const end_signature = "PK\u{5}\u{6}"
const end_record_size = 22
const max_comment_size = 0xffff

// The sizes in a file can't be trusted, so nothing is allocated for bytes that it doesn't have.
fn read_range(file: io.File, at: Size, size: Size) -> List<u8>? {
  if at + size > file.size() { none } else { file.read_exact(at, size) }
}

pub fn list_parts(file: io.File) -> List<Part>? {
  if try read_range(file, 0, 4) != local_signature.bytes { return none }

  file_size = file.size()
  tail_size = min(file_size, end_record_size + max_comment_size)
  tail = try read_range(file, file_size - tail_size, tail_size)
  for at in reverse 0..tail.size - end_record_size + 1 {
    if tail[at..].starts_with(end_signature) {
      directory = try read_range(file, try tail.le32(at + 16), try tail.le32(at + 12))
      parts = try parse_directory(directory)

      // Parts that share their bytes could have the file read once for each of them.
      return if parts.sum(part => part.packed_size) > file_size { none } else { parts }
    }
  }

  none
}

fn parse_directory(directory: [u8]) -> List<Part>? {
  var parts = List<Part>(), at = 0
  while at < directory.size {
    entry = directory[at..]
    if not entry.starts_with(entry_signature) { return none }

    name_end = 46 + Int(try entry.le16(28))
    parts.push(Part {
      name: (try entry.slice(46, name_end)).utf8_lossy(),
      size: try entry.le32(24),
      method: try entry.le16(10),
      packed_size: try entry.le32(20),
      header_at: try entry.le32(42),
    })

    at += name_end + Int(try entry.le16(30)) + Int(try entry.le16(32))
  }

  parts
}

const stored = 0
const deflated = 8

pub fn read_part(file: io.File, part: Part) -> List<u8>? {
  header = try read_range(file, part.header_at, 30)
  data_at = part.header_at + 30 + Int(try header.le16(26)) + Int(try header.le16(28))
  packed = try read_range(file, data_at, part.packed_size)
  if part.method == deflated { return inflate.inflate(packed, part.size) }
  if part.method == stored and packed.size == part.size { packed } else { none }
}
