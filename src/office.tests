import system { FakeDisk }

with Fs, Disk, FileInfo, FileControl = FakeDisk.new()

// Makes a zip file whose parts are stored as they are. test/documents.py tries compressed ones.
fn zip_of(parts: [(Str, Str)]) -> List<u8> {
  var out = List<u8>(), directory = List<u8>()
  for (name, text) in parts {
    var fields = List.filled(14, u8(0))  // From the version that's needed to the checksum.
    for _ in 0..2 { fields.put_le32(u32(text.size)) }
    fields.put_le32(u32(name.size))
    directory.append(concat(["PK\u{1}\u{2}\0\0", fields, [0; 10], u32(out.size).le_bytes(), name]))
    out.append(concat(["PK\u{3}\u{4}", fields, name, text]))
  }

  sizes = concat([u32(directory.size).le_bytes(), u32(out.size).le_bytes()])
  concat([out, directory, "PK\u{5}\u{6}", [0; 8], sizes, [0; 2]])
}

fn text_in(bytes: [u8]) -> Text? {
  io.save("file", bytes)
  (try text_of(io.open("file"))).into_text()
}

fn workbook() -> List<u8> {
  zip_of([
    ("xl/styles.xml", "<styles>not text</styles>"),
    (
      "xl/worksheets/sheet1.xml",
      `<row><c r="A1" t="s"><v>1</v></c><c><v>0</v></c></row><row><c t="s"><v>0</v></c></row>`,
    ),
    (
      "xl/sharedStrings.xml",
      "<?xml?>\n<si><t>정제수</t></si><si><r><t>Gly</t></r><t>cerin</t></si>",
    ),
  ])
}

test "a workbook's cells are read by rows, with their shared texts" {
  expect text_in(workbook()) == "Glycerin\t0\t\n정제수\t\n"
}

test "a document's paragraphs are read without their formatting" {
  part = each("word/document.xml", "content.xml", "Contents/section0.xml")
  xml = `<w:p><w:t>Wa</w:t><w:b/><w:t x="y">ter</w:t></w:p> <w:p><w:t>70%</w:t></w:p>`
  expect text_in(zip_of([(part, xml)])) == "Water\n70%\n"
}

test "other files have no text to compare" {
  expect text_in(each("", "PK", "Water 70%")) is none
  expect text_in(zip_of([("photo.jpg", "<p>x</p>")])) is none
  expect text_in(zip_of([("content.xml", "<p></p>")])) is none
}

test "no damage causes a panic" (position: u16, byte: u8?) {
  var bytes = workbook()
  at = Int(position) % bytes.size
  if byte is some(value) { bytes[at] = value } else { bytes.truncate(at) }
  _ = text_in(bytes)
}

test "a text is the same however its XML spells it" {
  (empty, water) =
    each(("<si></si>", "&#51221;&#xC81C;수 &amp; &quot;"), ("<si/>", `정제수 &#38; "`))
  book = zip_of([
    ("xl/worksheets/sheet1.xml", `<c t="s"/><c><v>0</v></c><c t="s"><v>1</v></c>`),
    ("xl/sharedStrings.xml", "{empty}<si><t>{water}</t></si>"),
  ])
  expect text_in(book) == "0\t정제수 & \"\t"
}

test "a file is read only a few times over, whatever its directory says" (
  count: u8,
  packed_size: u16,
  is_shared_text: Bool,
) {
  name = if is_shared_text { "xl/sharedStrings.xml" } else { "content.xml" }
  var bytes = zip_of([(name, "\u{3}\0" + "x".repeat(Int(packed_size)))])
  directory_at = Int(bytes.le32(bytes.size - 6) else panic("it has an end record"))
  var entry = copy bytes[directory_at..bytes.size - 22]
  entry[10] = 8  // It's compressed, and unpacks to nothing.
  for at in 24..28 { entry[at] = 0 }

  bytes.truncate(directory_at)
  for _ in 0..count { bytes.extend(entry) }
  sizes = concat([u32(entry.size * Int(count)).le_bytes(), u32(directory_at).le_bytes()])
  bytes.append(concat(["PK\u{5}\u{6}", [0; 8], sizes, [0; 2]]))
  expect text_in(bytes) is none

  read_count = Disk.read_at.calls.sum(call => if call.result is :ok(size) { Int(size) } else { 0 })
  expect 0 < read_count <= 4 * bytes.size
}
