// Finds the edition that a file is most like. This only feeds the report, and never a replacement.
//
// Files are cut into pieces wherever their last few bytes say so. An edit therefore changes only
// the pieces around it, even if it moves all the rest. Two files are as alike as the share of the
// larger one's pieces that both have.
import ./history { EditionId }

// A file that's less alike than this is taken for another document.
const min_likeness = 0.5

// Pieces are 2^grain bytes long on average. Larger files get longer ones, so that an edition of any
// size has a few thousand at most.
type Grain = Int where 3 <= it <= 48

const finest_grain: Grain = 3

fn grain_for(size: Int) -> Grain {
  var grain = finest_grain
  while (size >> grain) > 4096 { grain += 3 }
  grain
}

// `pieces` gives each distinct piece's weight by its hash, so a blank background counts only once.
type Cutter {
  grain: Grain,
  pieces: Map<u64, Int> = Map(),
  recent: u64 = 0,
  piece_hash: u64 = 0,
  piece_size: Int = 0,
}

fn Cutter.add(edit self, bytes: [u8]) {
  // In a small file every piece counts, so its pieces look back less far, and end with their lines.
  is_fine = @grain == finest_grain
  window: u64 = if is_fine { 0xffff_ffff } else { u64.max_value() }
  threshold = u64.max_value() >> @grain
  for byte in bytes {
    if byte == '\r' { continue }  // An editor may have changed the line endings.

    @recent = (@recent <<% 8) | u64(byte)
    @piece_hash = (@piece_hash +% u64(byte) +% 1) *% 0x2545_f491_4f6c_dd1d
    @piece_size += 1

    // With the 1, a run of zeros isn't cut at every byte.
    is_boundary = ((@recent & window) +% 1) *% 0x9e37_79b9_7f4a_7c15 <= threshold
    if is_boundary or (is_fine and byte == '\n') { @cut() }
  }
}

fn Cutter.cut(edit self) {
  if @piece_size == 0 { return }

  // A very long piece is a repeated pattern, which says little about the document.
  @pieces[@piece_hash ^ u64(@grain)] = min(@piece_size, 4 << @grain)
  (@piece_hash, @piece_size) = (0, 0)
}

fn Cutter.weight(self) -> Int { @pieces.values().sum() }

// Takes in one file's bytes, at each grain that it will be compared at.
pub type Sample { size: Int, cutters: List<Cutter> }

pub fn Sample.for_edition(size: Int) -> Sample {
  Sample { size, cutters: [Cutter { grain: grain_for(size) }] }
}

pub fn Sample.add(edit self, bytes: [u8]) {
  for edit cutter in @cutters { cutter.add(bytes) }
}

data Indexed { size: Int, grain: Grain, weight: Int }

pub type Index { editions: List<Indexed> = [], holders: Map<u64, List<EditionId>> = Map() }

pub data Nearest { edition: EditionId, percent: Int }

pub fn Index.new() -> Index { Index {} }

// Adds the next edition, whose sample came from `Sample.for_edition`.
pub fn Index.add(edit self, take sample: Sample) {
  edit cutter = sample.cutters[0]
  cutter.cut()
  for hash, _ in cutter.pieces { @holders.get_or_insert(hash, []).push(@editions.size) }
  @editions.push(Indexed { size: sample.size, grain: cutter.grain, weight: cutter.weight() })
}

// A file that's over twice an edition's size, or under half, isn't taken for a copy of it.
fn are_comparable(size: Int, other: Int) -> Bool { size / 2 <= other and other / 2 <= size }

// Returns an empty sample for a file of this size, or none if it can't be like any edition.
pub fn Index.sample_for(self, size: Int) -> Sample? {
  var grains = List<Grain>()
  for edition in @editions {
    if are_comparable(size, edition.size) { grains.push_unique(edition.grain) }
  }

  if grains.is_empty() { return none }
  Sample { size, cutters: grains.map(grain => Cutter { grain }) }
}

// Returns the edition that's most like the file, if any is like enough. In a tie it's the later
// one.
pub fn Index.nearest(self, take sample: Sample) -> Nearest? {
  var scores = List.filled(@editions.size, 0.0)
  for edit cutter in sample.cutters {
    cutter.cut()
    var shared = List.filled(@editions.size, 0)
    for hash, weight in cutter.pieces {
      for id in @holders.get(hash) else continue { shared[id] += weight }
    }

    total = cutter.weight()
    for id, edition in @editions {
      if shared[id] > 0
          and edition.grain == cutter.grain
          and are_comparable(sample.size, edition.size) {
        scores[id] = F64(shared[id]) / F64(max(total, edition.weight))
      }
    }
  }

  var best: EditionId? = none, best_score = min_likeness
  for id, score in scores {
    if score >= best_score { (best, best_score) = (id, score) }
  }

  percent = (best_score * 100.0).floor().to_int() else panic("a score is from 0 to 1")
  Nearest { edition: try best, percent }
}
