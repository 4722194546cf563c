// Cuts a file into pieces wherever its last few bytes say so. An edit therefore changes only the
// pieces around it, even if it moves all the rest.
import ./hashing

// Pieces are 2^grain bytes long on average. Larger files get longer ones, so that an edition of any
// size has a few thousand at most.
pub type Grain = Int where 3 <= it <= 48

pub const finest_grain: Grain = 3
const most_pieces = 4096

pub fn grain_for(size: Int) -> Grain {
  var grain = finest_grain
  while (size >> grain) > most_pieces { grain += 3 }
  grain
}

// - `grain`: that of the pieces that it cuts.
// - `limit`: it only keeps the pieces whose hashes are at most this.
// - `weights`: each distinct piece's weight by its hash, so a blank background counts only once.
pub type Cutter {
  grain: Grain,
  limit: u64,
  pub readonly weights: Map<u64, Int> = Map(),
  recent: u64 = 0,
  piece_hash: u64 = 0,
  piece_size: Int = 0,
}

pub fn Cutter.keeping_all(grain: Grain) -> Cutter { Cutter { grain, limit: u64.max_value() } }

// Shorter pieces than these would be found in any large document of the same kind.
pub const selection_grain: Grain = 5

// Keeps about as many short pieces as there would be of this grain. They're picked by their hashes,
// so that every file picks the same ones.
pub fn Cutter.selecting(grain: Grain) -> Cutter {
  Cutter { grain: selection_grain, limit: u64.max_value() >> (grain - selection_grain) }
}

pub fn Cutter.add(edit self, bytes: [u8]) {
  // In a small file every piece counts, so its pieces look back less far, and end with their lines.
  is_fine = @grain == finest_grain
  window: u64 = if is_fine { 0xffff_ffff } else { u64.max_value() }
  threshold = u64.max_value() >> @grain
  for byte in bytes {
    if byte == '\r' { continue }  // An editor may have changed the line endings.

    @recent = (@recent <<% 8) | u64(byte)
    @piece_hash = hashing.extended(@piece_hash, byte)
    @piece_size += 1

    // With the 1, a run of zeros isn't cut at every byte.
    is_boundary = hashing.scattered((@recent & window) +% 1) <= threshold
    if is_boundary or (is_fine and byte == '\n') { @cut() }
  }
}

// Ends a piece. Call it after the file's last bytes.
pub fn Cutter.cut(edit self) {
  if @piece_size == 0 { return }

  if @piece_hash <= @limit {
    // A very long piece is a repeated pattern, which says little about the document.
    @weights[@piece_hash ^ u64(@grain)] = min(@piece_size, 4 << @grain)
  }

  (@piece_hash, @piece_size) = (0, 0)
}

pub fn Cutter.total_weight(self) -> Int { @weights.values().sum() }
