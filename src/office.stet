// Gets the text out of an Excel, Word, OpenDocument or Hancom (.hwpx) file. They're compressed, so
// one small edit changes most of their bytes, and only their text shows what they were copied from.
import glob
import html
import io
import ./zip

// A small file can unpack to gigabytes. One with more XML or text than this is compared by its
// bytes.
const max_bytes = 64 << 20

const shared_strings_part = "xl/sharedStrings.xml"

const body_parts = [
  "xl/worksheets/*.xml", "word/document.xml", "content.xml", "Contents/section*.xml",
]

// Returns none if the file isn't such a document, or has no text.
pub fn text_of(file: io.File) -> List<u8>? {
  parts = try zip.list_parts(file)
  strings = parts.first_where(part => part.name == shared_strings_part)
  bodies =
    parts.filter(part => body_parts.any(pattern => glob.matches_wildcard(pattern, part.name)))
  if (strings?.size else 0) + bodies.sum(part => part.size) > max_bytes { return none }

  shared = if strings is some(part) { shared_strings(try zip.read_part(file, part)) } else { [] }
  var text = List<u8>()
  for part in bodies { add_body(edit text, try zip.read_part(file, part), shared) }
  if text.size > max_bytes or text.trim().is_empty() { none } else { text }
}

// Calls `f` with what's inside each tag's brackets, and with the text that follows that tag.
fn each_tag(xml: [u8], f: fn([u8], [u8])) {
  for piece in xml.split('<') {
    if piece.cut('>') is (tag, some(text)) {
      if text.has('&') {
        f(tag, html.unescape(text.utf8_lossy()))  // XML's references are among HTML's.
      } else {
        f(tag, if text.trim().is_empty() { [] } else { text })
      }
    }
  }
}

// Whether the tag ends an element with this name, in any namespace.
fn closes(tag: [u8], name: Str) -> Bool {
  tag.strip_prefix("/") is some(full_name) and is_called(full_name, name)
}

// Whether the tag is all of an element with this name, as `<si/>` is.
fn is_empty_element(tag: [u8], name: Str) -> Bool {
  tag.strip_suffix("/") is some(inside) and is_called(inside.cut(' ').0, name)
}

fn is_called(full_name: [u8], name: Str) -> Bool {
  (full_name.cut(':').1 else full_name) == name.bytes
}

// Excel keeps each distinct text once, and a cell has only its position in this list.
fn shared_strings(xml: [u8]) -> List<List<u8>> {
  var strings = List<List<u8>>(), current = List<u8>()
  each_tag(xml, (tag, text) => {
    if closes(tag, "si") or is_empty_element(tag, "si") { strings.push(replace(edit current, [])) }
    current.extend(text)
  })

  strings
}

// Adds a line for each paragraph or row. It stops adding once `out` is over the limit, which many
// cells that share one long text could take it to.
fn add_body(edit out: List<u8>, xml: [u8], shared: [List<u8>]) {
  var is_shared_cell = false
  each_tag(xml, (tag, text) => {
    if out.size > max_bytes { return }

    if tag.contains(` t="s"`) and not is_empty_element(tag, "c") { is_shared_cell = true }
    if is_shared_cell and text.to_int() is some(at) and shared.get(at) is some(string) {
      out.extend(string)
    } else {
      out.extend(text)
    }

    if closes(tag, "c") {
      out.push('\t')
      is_shared_cell = false
    } else if closes(tag, "row") or closes(tag, "p") {
      out.push('\n')
    }
  })
}
