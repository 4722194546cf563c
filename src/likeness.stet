// Finds the edition that a file is most like. This only feeds the report, and never a replacement.
//
// Files are cut into pieces wherever their last few bytes say so. An edit therefore changes only
// the pieces around it, even if it moves all the rest. Two files are as alike as the share of the
// larger one's pieces that both have.
//
// A large file is cut in two ways. Its long pieces notice even one edit, and so tell close editions
// apart, but many small edits spoil them all. Those leave most short pieces whole, so it also keeps
// a selection of these, picked by their hashes so that every file picks the same ones.
//
// Neither way suits a large edition that's flat, so that's compared by its outline.
import ./hashing
import ./history { EditionId }
import ./outlines { Outline }

// A file that's less alike than this is taken for another document.
const min_likeness = 0.5

// Pieces are 2^grain bytes long on average. Larger files get longer ones, so that an edition of any
// size has a few thousand at most.
type Grain = Int where 3 <= it <= 48

const finest_grain: Grain = 3

fn grain_for(size: Int) -> Grain {
  var grain = finest_grain
  while (size >> grain) > 4096 { grain += 3 }
  grain
}

fn is_small(size: Int) -> Bool { grain_for(size) == finest_grain }

// Shorter pieces than these would be found in any large document of the same kind.
const selection_grain: Grain = 5

// A selection of fewer bytes than this could agree with another by chance.
const min_selection_weight = 1000

// Either keeps every piece of this grain, or selects about as many from the short pieces.
data Method { grain: Grain, selects: Bool }

fn methods_for(size: Int) -> List<Method> {
  grain = grain_for(size)
  every_piece = Method { grain, selects: false }
  if grain > selection_grain {
    [every_piece, Method { grain, selects: true }]
  } else {
    [every_piece]
  }
}

fn Method.piece_grain(self) -> Grain {
  if @selects { selection_grain } else { @grain }
}

// `pieces` gives each distinct piece's weight by its hash, so a blank background counts only once.
type Cutter {
  method: Method,
  pieces: Map<u64, Int> = Map(),
  recent: u64 = 0,
  piece_hash: u64 = 0,
  piece_size: Int = 0,
}

fn Cutter.add(edit self, bytes: [u8]) {
  // In a small file every piece counts, so its pieces look back less far, and end with their lines.
  is_fine = @method.grain == finest_grain
  window: u64 = if is_fine { 0xffff_ffff } else { u64.max_value() }
  threshold = u64.max_value() >> @method.piece_grain()
  for byte in bytes {
    if byte == '\r' { continue }  // An editor may have changed the line endings.

    @recent = (@recent <<% 8) | u64(byte)
    @piece_hash = hashing.extended(@piece_hash, byte)
    @piece_size += 1

    // With the 1, a run of zeros isn't cut at every byte.
    is_boundary = hashing.scattered((@recent & window) +% 1) <= threshold
    if is_boundary or (is_fine and byte == '\n') { @cut() }
  }
}

fn Cutter.cut(edit self) {
  if @piece_size == 0 { return }

  grain = @method.piece_grain()
  if @piece_hash <= u64.max_value() >> (@method.grain - grain) {
    // A very long piece is a repeated pattern, which says little about the document.
    @pieces[@piece_hash ^ u64(grain)] = min(@piece_size, 4 << grain)
  }

  (@piece_hash, @piece_size) = (0, 0)
}

fn Cutter.weight(self) -> Int { @pieces.values().sum() }

// Takes in one file's bytes, by each method that it will be compared by.
pub type Sample { size: Int, cutters: List<Cutter>, outline: Outline?, is_edition: Bool = false }

pub fn Sample.for_edition(size: Int) -> Sample {
  Sample {
    size,
    cutters: methods_for(size).map(method => Cutter { method }),
    outline: if is_small(size) { none } else { Outline(size) },
    is_edition: true,
  }
}

pub fn Sample.add(edit self, bytes: [u8]) {
  for edit cutter in @cutters { cutter.add(bytes) }

  // Most editions soon show that they aren't flat, and then need no outline.
  for part in bytes.chunks(1024) {
    edit outline = @outline else return
    outline.add(part)
    if @is_edition and not outline.is_flat() { @outline = none }
  }
}

// One edition, as one method cuts it.
data Cutting { edition: EditionId, size: Int, method: Method, weight: Int }

// `holders` gives the positions of the cuttings that have each piece, and `outlines` has the
// editions that are large and flat.
pub type Index {
  edition_count: Size = 0,
  cuttings: List<Cutting> = [],
  holders: Map<u64, List<Size>> = Map(),
  outlines: Map<EditionId, Outline> = Map(),
}

pub data Nearest { edition: EditionId, percent: Int }

pub fn Index.new() -> Index { Index {} }

// Adds the next edition, whose sample came from `Sample.for_edition`.
pub fn Index.add(edit self, take sample: Sample) {
  for edit cutter in sample.cutters {
    cutter.cut()
    weight = cutter.weight()
    if cutter.method.selects and weight < min_selection_weight { continue }

    for hash, _ in cutter.pieces { @holders.get_or_insert(hash, []).push(@cuttings.size) }
    @cuttings.push(Cutting {
      edition: @edition_count,
      size: sample.size,
      method: cutter.method,
      weight,
    })
  }

  if sample.outline is some(outline) { @outlines[@edition_count] = outline }
  @edition_count += 1
}

// A file that's over twice an edition's size, or under half, isn't taken for a copy of it.
fn are_comparable(size: Int, other: Int) -> Bool { size / 2 <= other and other / 2 <= size }

// A small file is always compared by its pieces.
fn goes_by_outline(size: Int, edition: Outline) -> Bool {
  not is_small(size) and are_comparable(size, edition.size)
}

fn Index.goes_by_pieces(self, size: Int, cutting: Cutting) -> Bool {
  are_comparable(size, cutting.size) and (is_small(size) or not @outlines.has(cutting.edition))
}

// Returns an empty sample for a file of this size, or none if it can't be like any edition.
pub fn Index.sample_for(self, size: Int) -> Sample? {
  var methods = List<Method>()
  for cutting in @cuttings {
    if @goes_by_pieces(size, cutting) { methods.push_unique(cutting.method) }
  }

  needs_outline = @outlines.any((_, edition) => goes_by_outline(size, edition))
  if methods.is_empty() and not needs_outline { return none }

  outline = if needs_outline { some(Outline(size)) } else { none }
  Sample { size, cutters: methods.map(method => Cutter { method }), outline }
}

// The share that a file has in common with an edition, by each method.
data Score { of_all: F64 = 0.0, of_selection: F64 = 0.0, of_outline: F64 = 0.0 }

// Neither a selection nor an outline can show that nothing differs.
fn Score.likeness(self) -> F64 { max(@of_all, min(max(@of_selection, @of_outline), 0.99)) }

fn Index.scores(self, take sample: Sample) -> List<Score> {
  var scores = List.filled(@edition_count, Score {})
  for edit cutter in sample.cutters {
    cutter.cut()
    var shared = List.filled(@cuttings.size, 0)
    for hash, weight in cutter.pieces {
      for at in @holders.get(hash) else continue { shared[at] += weight }
    }

    total = cutter.weight()
    for at, cutting in @cuttings {
      if shared[at] > 0
          and cutting.method == cutter.method
          and @goes_by_pieces(sample.size, cutting) {
        edit score = scores[cutting.edition]
        share = F64(shared[at]) / F64(max(total, cutting.weight))
        if cutter.method.selects { score.of_selection = share } else { score.of_all = share }
      }
    }
  }

  if sample.outline is some(own) {
    for edition, outline in @outlines {
      if goes_by_outline(sample.size, outline) {
        scores[edition].of_outline = own.share_with(outline)
      }
    }
  }

  scores
}

// Returns the edition that's most like the file, if any is like enough. In a tie it's the later
// one.
pub fn Index.nearest(self, take sample: Sample) -> Nearest? {
  var best: Nearest? = none, best_rank = 0.0
  for edition, score in @scores(sample) {
    // Close editions often have the same selection, and then the long pieces decide.
    rank = score.likeness() + score.of_all + score.of_outline
    if score.likeness() >= min_likeness and rank >= best_rank {
      percent = (score.likeness() * 100.0).floor().to_int() else panic("a score is from 0 to 1")
      (best, best_rank) = (Nearest { edition, percent }, rank)
    }
  }

  best
}
