// Compares flat files, such as uncompressed artwork in a few colors. A few bytes of one say almost
// nothing, since any other in those colors has them too.
//
// So a file is read in strokes, and one ends at each byte that brings a new color. Its outline
// counts how often it has each series of 64 strokes. An edit only changes the series that it's in.
import ./hashing { mixed }

// A long stretch of one color is cut into strokes of this many bytes, which any pixel's size
// divides.
const longest_stroke = 240

// An outline with more series than this keeps a selection, which is picked by their hashes.
const max_series = 8192

// A series counts no more than this many times, so that a blank background says little.
const max_count = 256

// A file is flat if its strokes end in few different ways, both in all and for its size.
const max_endings = 1 << 16
const bytes_per_ending = 64

// - `counts`: by their hashes, the series whose hashes are at most `limit`.
// - `recent` and `earlier`: the last 8 bytes, and the 8 before those.
// - `stroke` and `series`: their hashes so far.
// - `endings`: the 8 bytes at each stroke's end, for as long as the file may be flat.
pub type Outline {
  size: Int,
  counts: Map<u64, Int> = Map(),
  limit: u64 = u64.max_value(),
  is_after_cr: Bool = false,
  recent: u64 = 0,
  earlier: u64 = 0,
  stroke: u64 = 0,
  stroke_size: Int = 0,
  series: u64 = 0,
  endings: Set<u64> = Set(),
}

// `size` is that of the whole file.
pub fn Outline.new(size: Int) -> Outline { Outline { size } }

// Once this is false, it stays so.
pub fn Outline.is_flat(self) -> Bool { @endings.size <= min(max_endings, @size / bytes_per_ending) }

pub fn Outline.add(edit self, bytes: [u8]) {
  for byte in bytes {
    // An editor may have changed the line endings, but any other CR may be a color.
    if @is_after_cr and byte != '\n' { @add_byte('\r') }
    @is_after_cr = byte == '\r'
    if not @is_after_cr { @add_byte(byte) }
  }
}

fn Outline.add_byte(edit self, byte: u8) {
  is_new_color = @changes_color(byte)
  @earlier = (@earlier <<% 8) | (@recent >> 56)
  @recent = (@recent <<% 8) | u64(byte)
  @stroke = hashing.extended(@stroke, byte)
  @stroke_size += 1
  if is_new_color or @stroke_size == longest_stroke { @end_stroke() }
}

type PixelSize = Int where 1 <= it <= 8

// The size of a pixel isn't known, so each of these is tried. They also cover 1 and 2 bytes.
const pixel_sizes: [PixelSize; 4] = [3, 4, 6, 8]

const bits_per_byte = 8

fn Outline.changes_color(self, byte: u8) -> Bool {
  // Red and green have the same bytes in another order, so only a streak shows where they meet.
  not pixel_sizes.any(size => @repeats(byte, size))
    or pixel_sizes.any(size => @breaks_streak(byte, size))
}

// Returns the 8 bytes that were the most recent one pixel ago.
fn Outline.before_pixel(self, size: PixelSize) -> u64 {
  bits = bits_per_byte * size
  if bits == 64 { @earlier } else { (@earlier <<% (64 - bits)) | (@recent >> bits) }
}

fn Outline.repeats(self, byte: u8, size: PixelSize) -> Bool {
  byte == u8.wrap(@recent >> (bits_per_byte * (size - 1)))
}

// Whether the last 8 bytes each repeated the pixel before, and this one doesn't.
fn Outline.breaks_streak(self, byte: u8, size: PixelSize) -> Bool {
  @before_pixel(size) == @recent and not @repeats(byte, size)
}

fn Outline.end_stroke(edit self) {
  if @is_flat() { @endings.add(@recent) }

  // After 64 more, this stroke has been shifted out.
  @series = (@series <<% 1) +% mixed(@stroke)
  (@stroke, @stroke_size) = (0, 0)

  hash = mixed(@series)
  if hash > @limit { return }

  edit count = @counts.get_or_insert(hash, 0)
  count = min(count + 1, max_count)
  if @counts.size > max_series {
    limit = @limit >> 1
    @counts.retain((kept, _) => kept <= limit)
    @limit = limit
  }
}

// Returns the share of the fuller outline's series that both have.
pub fn Outline.share_with(self, other: Outline) -> F64 {
  limit = min(@limit, other.limit)
  var shared = 0
  for hash, count in @counts { shared += min(count, other.counts.get(hash) else continue) }

  if shared == 0 { return 0.0 }
  F64(shared) / F64(max(@total_up_to(limit), other.total_up_to(limit)))
}

fn Outline.total_up_to(self, limit: u64) -> Int {
  var total = 0
  for hash, count in @counts {
    if hash <= limit { total += count }
  }

  total
}
