// Decompresses DEFLATE (RFC 1951), which is how office documents store their parts.
import cursor
import cursor/low_bits { Reader }

data Damaged {}

// Returns none unless the data is valid and unpacks to exactly `size` bytes.
pub fn inflate(packed: [u8], size: Size) -> List<u8>? {
  var bits = low_bits.reader(packed), out = List<u8>()
  read_blocks(edit bits, edit out, size) catch _ { return none }
  if out.size == size { out } else { none }
}

fn read_blocks(edit bits: Reader, edit out: List<u8>, size: Size) fails Damaged | cursor.Error {
  loop {
    is_last = bits.unsigned(1) == 1
    match bits.unsigned(2) {
      0 => read_stored(edit bits, edit out)
      1 => read_coded(edit bits, edit out, size, fixed_codes)
      2 => {
        codes = read_codes(edit bits)
        read_coded(edit bits, edit out, size, codes)
      }
      else => fail Damaged {}
    }

    if is_last { return }
  }
}

fn read_stored(edit bits: Reader, edit out: List<u8>) {
  _ = bits.align()
  count = bits.unsigned(16)
  if bits.unsigned(16) != 0xffff - count { fail Damaged {} }
  for _ in 0..count { out.push(u8(bits.unsigned(8))) }
}

const max_code_bits = 15

// A Huffman code: how many symbols have each length, and those symbols from the shortest on.
type Code { counts: [Int; 16], symbols: List<Int> }

fn Code.new(lengths: [Int]) -> Code {
  var code = Code { counts: [0; 16], symbols: [] }
  for bit_count in 1..=max_code_bits {
    for symbol, length in lengths {
      if length == bit_count {
        code.counts[length] += 1
        code.symbols.push(symbol)
      }
    }
  }

  code
}

fn Code.read_symbol(self, edit bits: Reader) -> Int {
  // `rank` is the position of the bits so far among the codes of their length.
  var upcoming = bits.peek(), rank = 0, shorter = 0
  for length in 1..=max_code_bits {
    rank = rank * 2 + Int(upcoming & 1)
    upcoming >>= 1
    if rank < @counts[length] {
      bits.skip(length)
      return @symbols[shorter + rank]
    }

    rank -= @counts[length]
    shorter += @counts[length]
  }

  fail Damaged {}
}

type Codes { literals: Code, distances: Code }

table fixed_length(symbol: Int) -> Int {
  144..=255 => 9
  256..=279 => 7
  else      => 8
}

const fixed_codes = Codes {
  literals: Code(List.filled_by(288, symbol => fixed_length(symbol))),
  distances: Code(List.filled(30, 5)),
}

const length_order = [16, 17, 18, 0, 8, 7, 9, 6, 10, 5, 11, 4, 12, 3, 13, 2, 14, 1, 15]

fn read_codes(edit bits: Reader) -> Codes {
  literal_count = bits.unsigned(5) + 257
  total = literal_count + bits.unsigned(5) + 1
  var header_lengths = [0; 19]
  listed = bits.unsigned(4) + 4
  for symbol in length_order[..listed] { header_lengths[symbol] = bits.unsigned(3) }

  header = Code(header_lengths)
  var lengths = List<Int>()
  while lengths.size < total {
    match header.read_symbol(edit bits) {
      16 => lengths.grow_by(3 + bits.unsigned(2), lengths.last() else fail Damaged {})
      17 => lengths.grow_by(3 + bits.unsigned(3), 0)
      18 => lengths.grow_by(11 + bits.unsigned(7), 0)
      length => lengths.push(length)
    }
  }

  if lengths.size > total { fail Damaged {} }
  Codes { literals: Code(lengths[..literal_count]), distances: Code(lengths[literal_count..]) }
}

const end_of_block = 256

fn read_coded(edit bits: Reader, edit out: List<u8>, size: Size, codes: Codes) {
  while out.size <= size {
    symbol = codes.literals.read_symbol(edit bits)
    if symbol == end_of_block { return }
    if symbol < end_of_block {
      out.push(u8(symbol))
      continue
    }

    length = read_length(edit bits, symbol - 257)
    distance = read_distance(edit bits, codes.distances)
    if distance > out.size { fail Damaged {} }
    for _ in 0..length { out.push(out[out.size - distance]) }
  }

  fail Damaged {}
}

fn read_length(edit bits: Reader, slot: Int) -> Int {
  if slot < 8 { return 3 + slot }
  if slot == 28 { return 258 }
  if slot > 28 { fail Damaged {} }
  extra = slot / 4 - 1
  3 + ((4 + slot % 4) << extra) + bits.unsigned(extra)
}

fn read_distance(edit bits: Reader, code: Code) -> Int {
  slot = code.read_symbol(edit bits)
  if slot < 4 { return 1 + slot }
  if slot > 29 { fail Damaged {} }
  extra = slot / 2 - 1
  1 + ((2 + slot % 2) << extra) + bits.unsigned(extra)
}
