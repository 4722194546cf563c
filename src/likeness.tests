import random

fn index_of(editions: [List<u8>]) -> Index {
  var index = Index.new()
  for bytes in editions { index.add(bytes.size, add => add(bytes)) }
  index
}

fn nearest_to(index: Index, bytes: [u8], chunk_size: Int = 4096) -> Nearest? {
  index.nearest(bytes.size, add => {
    for chunk in bytes.chunks(chunk_size) { add(chunk) }
  })
}

fn noise(seed: Int, size: Int) -> List<u8> {
  var rng = random.new(u64(seed))
  List.filled_by(size, _ => u8(rng.below(256)))
}

fn overwritten(bytes: [u8], at: Int, text: Str) -> List<u8> {
  concat([bytes[..at], text, bytes[at + text.size..]])
}

test "a file is large once it's too large for the finest grain" {
  expect pieces.grain_for(min_large_size - 1) == pieces.finest_grain
  expect pieces.grain_for(min_large_size) > pieces.finest_grain
}

test "an edit is traced to the edition that it began as, at any size" {
  // 32,770 bytes is just under a change of grain, so the edited copy is on the other side.
  size = each(600, 32_770, 300_000)
  first = noise(1, size)
  editions = [
    first,
    overwritten(first, size / 3, "for the US"),
    overwritten(first, size / 3, "for Japan"),
  ]
  source = each(0..3)
  edited = concat(["A buyer's note\n", editions[source]])
  nearest = nearest_to(index_of(editions), edited) else panic("it's like them all")
  expect nearest.edition == source and 90 <= nearest.percent < 100
}

test "another file isn't like an edition, even if both are mostly blank" {
  blank = List.filled(each(0, 20_000), each(u8(0), u8(255)))
  expect nearest_to(index_of([blank + noise(1, 5000)]), blank + noise(2, 5000)) is none
}

test "a file is like an edition only if they share about half" {
  edition = noise(1, 10_000)
  index = index_of([edition])
  expect nearest_to(index, concat([edition[..6000], noise(2, 4000)])) is not none
  expect nearest_to(index, concat([edition[..4000], noise(2, 6000)])) is none
  expect nearest_to(index, edition[..4000]) is none and nearest_to(index, []) is none
}

test "line endings make no difference" {
  sheet = "Water,70.0\nGlycerin,12.5\nNiacinamide,2.0\n"
  expect nearest_to(index_of([copy sheet.bytes]), sheet.replace("\n", "\r\n"))
    == Nearest { edition: 0, percent: 100 }
}

test "how a file is read makes no difference" (bytes: List<u8>, note: List<u8>, chunk_size: u8) {
  index = index_of([bytes])
  expect nearest_to(index, note + bytes, Int(chunk_size) + 1) == nearest_to(index, note + bytes)
}

// Returns a drawing with this many shapes, each of about 500 bytes.
fn drawing(seed: Int, shape_count: Int) -> Text {
  var rng = random.new(u64(seed)), text = ""
  for _ in 0..shape_count {
    text.add("<path fill=\"{["pink", "gold", "teal"][rng.below(3)]}\" d=\"M")
    for _ in 0..20 + rng.below(100) { text.add(" {rng.below(500)}.{rng.below(100)}") }
    text.add("z\"/>\n")
  }

  text
}

test "large artwork is still like its edition when one of its colors is changed" {
  artwork = drawing(1, 5000)
  expect nearest_to(index_of([copy artwork.bytes]), artwork.replace("pink", "plum"))?.edition == 0
}

// Returns about `size` bytes of a picture, a drawing or a table. Each seed gives another document.
fn document(kind: Int, seed: Int, size: Int) -> List<u8> {
  if kind == 0 { return noise(seed, size) }
  if kind == 1 { return drawing(seed, size / 500).into_bytes() }

  var rng = random.new(u64(seed)), text = ""
  while text.size < size {
    text.add("{["Water", "Glycerin", "Niacinamide"][rng.below(3)]},{rng.below(100_000)},0.")
    text.add("{rng.below(100)}\n")
  }

  text.into_bytes()
}

test "how alike two files are doesn't depend on their size" {
  set_time_limit(120s)
  (kind, size) = (each(0..3), each(5000, 40_000, 300_000, 2_200_000))
  first = document(kind, 1, size)
  editions = [first, overwritten(first, first.size / 3, drawing(3, size / 20_000 + 1))]
  index = index_of(editions)
  for source, edition in editions {
    for spacing in [300, 3000] {
      var edited = copy edition
      for at in 0..edited.size by spacing { edited[at] = '#' }
      nearest = nearest_to(index, edited) else panic("it keeps over 99% of its bytes")
      expect nearest.edition == source and 60 <= nearest.percent < 100
    }
  }

  expect nearest_to(index, document(kind, 2, size)) is none
}

const black: [u8] = [0, 0, 0]
const pink: [u8] = [250, 190, 200]
const white: [u8] = [255, 255, 255]

// Returns an uncompressed picture, each of whose squares has one of the colors at random.
fn checkered(seed: Int, colors: [List<u8>], width: Int, height: Int, square: Int) -> List<u8> {
  var rng = random.new(seed), picture = concat(["P6 {width} {height} 255\n"])
  for _ in 0..height / square {
    var row = List<u8>()
    for _ in 0..width / square {
      color = colors[rng.below(colors.size)]
      for _ in 0..square { row.extend(color) }
    }

    for _ in 0..square { picture.extend(row) }
  }

  picture
}

test "a label in two flat colors is like its own edition, and an unrelated one like none" {
  set_time_limit(120s)
  colors: List<List<u8>> = [black, each(pink, white)]
  labels = [1, 2, 3].map(seed => checkered(seed, colors, 1200, 900, 4))
  index = index_of(labels[..2])
  expect nearest_to(index, overwritten(labels[0], labels[0].size - 3, "\u{1}\u{1}\u{1}"))?.edition
    == 0
  expect nearest_to(index, labels[2]) is none
}

type Design = squares | lettering | bars | box | bands

// Returns a label's rows, with the number of each pixel's color. Each seed gives another label.
fn draw(design: Design, seed: Int, width: Int, height: Int, scale: Int) -> List<List<u8>> {
  var rng = random.new(seed)
  marks = List.filled_by(width * height, _ => u8(rng.below(256)))
  font = noise(0, 26 * 48)
  (left, top) = (1 + rng.below(width / 3), 1 + rng.below(height / 3))
  List.filled_by(height, y => List.filled_by(width, x => {
    (across, down) = (x / scale, y / scale)
    match design {
      :squares => marks[down * width + across] % 2
      :lettering => if across % 6 == 5 or down % 8 == 7 {
        0
      } else {
        letter = Int(marks[down / 8 * width + across / 6]) % 26
        font[letter * 48 + down % 8 * 6 + across % 6] % 2
      }
      :bars => marks[across] % 2
      :box => if left <= x < width - top and top <= y < height - left { 1 } else { 0 }
      :bands => marks[down] % 2
    }
  }))
}

fn painted(rows: [List<u8>], colors: [List<u8>]) -> List<u8> {
  var picture = concat(["A picture of {rows[0].size} by {rows.size}\n"])
  for row in rows {
    for pixel in row { picture.extend(colors[pixel]) }
  }

  picture
}

fn check_artwork(design: Design, seed: Int) {
  var rng = random.new(seed)
  pixel_size = [1, 3, 4, 6][rng.below(4)]
  colors = [0, 1, 2].map(at => List.filled_by(pixel_size, _ => u8(at * 80 + 14 + rng.below(80))))
  (width, height, scale) = (300 + rng.below(300), 300 + rng.below(100), 1 + rng.below(5))
  [first, second, other] = [1, 2, 3].map(
    _ => draw(design, rng.below(1 << 40), width, height, scale)
  ) else panic("there are three")

  // The next edition only has a small mark added.
  var next = copy first
  for y in 100..120 {
    for x in 0..8 { next[y][y + x] = 2 }
  }

  editions = [first, second, next]
  index = index_of(editions.map(rows => painted(rows, colors)))
  for source, rows in editions {
    var edited = copy rows
    edited[rng.below(height)][rng.below(width)] = 2
    note = if rng.chance(0.5) { "A buyer's note\n" } else { "" }
    nearest = nearest_to(index, concat([note, painted(edited, colors)]))
    expect nearest?.edition == source and (nearest?.percent else 0) < 100
  }

  // Two labels with a box or with bands may well be mostly the same.
  if design is not :box | :bands { expect nearest_to(index, painted(other, colors)) is none }
}

test "any flat artwork is like its own edition once a pixel is changed, and like no other" (
  design: Design,
  seed: Int,
) {
  set_time_limit(120s)
  check_artwork(design, seed)
}

test "artwork whose color changes at nearly every pixel is traced too" {
  check_artwork(:squares, -3)
}

test "artwork is traced whichever two colors it has, even if their bytes are alike" {
  set_time_limit(120s)
  levels: [u8] = [0, '\r', 255]
  width = each(1, 2)
  colors = [each(0..27), each(0..27)].map(color => {
    [1, 3, 9].flat_map(place => List.filled(width, levels[color / place % 3]))
  })

  if colors[0] >= colors[1] { return }

  labels = [1, 2].map(seed => checkered(seed, colors, 120, 120, 3))
  index = index_of(labels[..1])
  nearest = nearest_to(index, overwritten(labels[0], labels[0].size / 2, "dot"))
  expect (nearest?.percent else 0) >= 90 and nearest_to(index, labels[1]) is none
}

test "line endings make no difference in a large file that's flat" {
  rows = draw(:squares, 1, 300, 300, 4)
  text = rows
    .map(row => row.map(pixel => if pixel == 0 { Text(" ") } else { Text("#") }).join(""))
    .join("\n")
  nearest = nearest_to(index_of([copy text.bytes]), text.replace("\n", "\r\n"), each(1, 4096))
  expect (nearest?.percent else 0) >= 99
}

test "a flat picture under 32 KB keeps its percentage, even beside a larger edition" {
  edition = checkered(1, [black, white], 100, 120, 1)
  expect nearest_to(index_of([edition]), edition[..28_000]) == Nearest { edition: 0, percent: 79 }
}
