import codec

fn from_hex(text: Str) -> List<u8> {
  codec.from_hex(text.replace("\n", "")) else panic("it's hex")
}

// zlib packed the samples in this file. This one holds `rows()`, with codes of its own.
const packed_rows = """
  ed554b1283200cdd7b8a1ec0852140e038ed053ae3a6333d7d1d9bd76afd81d29d6c84e4e58504e4b5f7c7a5a9abb6fb
  507dbdf513db4d741afba92ec8eb4ad7c67dd66a613fb0802d8e6c6af5f6c7aaf640133bb8671cd8889df56103b2e055
  bf98453ff85700d81dad6250b5d940a1ed6e1387bc9c8044a14d1216a76d12d18a779c8c47953e23028769b362908932
  a3908db3e390d1ee8844279b5db1f8837606e38abaddf1f85be400038a088738d0487b90051599c33ca82b1660c24951
  112e3c24ae101b9e0f2ac687def9828ce861594e3c1be1ada86c20a914be9aea879a1a79aca961a2a912a79a2a6e4e53
  85e73555784953c52d8baac435510d6e5d54236f89aadf16550a29a2ca89a26a435df656e4ddcaea798e73fc61bc00
  """

fn rows() -> Text {
  List.filled_by(60, n => "row {n * n % 97},{"ab".repeat(n % 40)}\n").join("") + "z".repeat(600)
}

test "each kind of block unpacks" {
  expect inflate(from_hex("010500faff7761746572"), 5) == "water".bytes
  expect inflate(from_hex("2b4f2c492d52280793afd7ec0100"), 15) == "water water 물".bytes
  expect inflate(from_hex(packed_rows), rows().size) == rows().bytes
}

test "data of another size than was promised is refused" {
  expect inflate(from_hex(packed_rows), rows().size + each(-1000, -1, 1)) is none
}

test "data that's cut short is refused" {
  packed = from_hex(packed_rows)
  for size in 0..packed.size { expect inflate(packed[..size], rows().size) is none }
}

test "no damage causes a panic" (position: u16, byte: u8, junk: List<u8>) {
  var packed = from_hex(packed_rows)
  packed[Int(position) % packed.size] = byte
  _ = inflate(packed, rows().size)
  _ = inflate(junk, 1000)
}
