// Finds the edition that a file is most like. This only feeds the report, and never a replacement.
import ./history { EditionId }
import ./outlines { Outline }
import ./pieces { Cutter, Grain }

// A file that's less alike than this is taken for another document.
const min_likeness = 0.5

// A file is large from 32 KB up, or to be exact, once it's too large for the finest grain.
const min_large_size = 32 * 1024 + 8

// A way to compare a file with an edition. Each finds the share of the larger one that both have.
// - `all_pieces` notices even one edit, and so tells close editions apart. But a large file has
//   long pieces, and many small edits spoil them all.
// - `selection` has some of a large file's short pieces, most of which such edits leave whole.
// - `outline` takes the place of both if the file is large and the edition is flat.
type Method = all_pieces(Grain) | selection(Grain) | outline

// Returns the methods that may turn out to suit an edition of this size.
fn methods_for(size: Int) -> List<Method> {
  grain = pieces.grain_for(size)
  var methods: List<Method> = [:all_pieces(grain)]
  if grain > pieces.selection_grain { methods.push(:selection(grain)) }
  if size >= min_large_size { methods.push(:outline) }
  methods
}

// What one method makes of a file's bytes.
data Sample { method: Method, reading: Reading }

type Reading = pieces(Cutter) | outline(Outline)

fn Sample.new(method: Method, size: Int) -> Sample {
  reading: Reading = match method {
    :all_pieces(grain) => :pieces(Cutter.keeping_all(grain))
    :selection(grain) => :pieces(Cutter.selecting(grain))
    :outline => :outline(Outline(size))
  }

  Sample { method, reading }
}

fn Sample.add(edit self, bytes: [u8]) {
  match edit @reading {
    :pieces(cutter) => cutter.add(bytes)
    :outline(outline) => outline.add(bytes)
  }
}

// Whether the method may suit an edition, by what it has seen of it so far.
fn Sample.may_suit_edition(self) -> Bool {
  match @reading {
    :pieces(_) => true
    :outline(outline) => outline.is_flat()
  }
}

// How a file compares with one edition.
// - `likeness`: the most that any method found, which is what the report gives.
// - `closeness`: the share by the method that best tells close editions apart.
data Score { likeness: F64 = 0.0, closeness: F64 = 0.0 }

// Neither a selection nor an outline can show that nothing differs.
const max_inexact_likeness = 0.99

fn Score.add(edit self, method: Method, share: F64) {
  likeness = if method is :all_pieces(_) { share } else { min(share, max_inexact_likeness) }
  @likeness = max(@likeness, likeness)

  // An edition is compared by just one of these two.
  if method is :all_pieces(_) | :outline { @closeness = share }
}

// Close editions often have the same likeness, since their selections are the same or their
// outlines both reach the limit above. Then the long pieces decide, or the outline's full share.
fn Score.rank(self) -> F64 { @likeness + @closeness }

// An edition, as one method sums it up.
data Profile { edition: EditionId, size: Int, is_flat: Bool, summary: Summary }

// The pieces themselves are in `Group.holders`.
type Summary = pieces(total_weight: Int) | outline(Outline)

// Whether a file of this size is compared with the edition by this profile.
fn Profile.applies_to(self, size: Int) -> Bool {
  // A file that's over twice an edition's size, or under half, isn't taken for a copy of it.
  size / 2 <= @size
    and @size / 2 <= size
    and (@summary is :outline(_)) == (@is_flat and size >= min_large_size)
}

// The editions that one method suits. `holders` gives the positions of those that have each piece.
type Group { method: Method, profiles: List<Profile> = [], holders: Map<u64, List<Size>> = Map() }

// A selection of fewer bytes than this could agree with another by chance.
const min_selection_weight = 1000

fn Group.add(edit self, edition: EditionId, size: Int, is_flat: Bool, take reading: Reading) {
  summary: Summary = match take reading {
    :pieces(cutter) => :pieces(@keep_pieces(cutter) else return)
    :outline(outline) => :outline(outline)
  }

  @profiles.push(Profile { edition, size, is_flat, summary })
}

// Keeps the next profile's pieces and returns their weight, unless they're too few to go by.
fn Group.keep_pieces(edit self, take cutter: Cutter) -> Int? {
  cutter.cut()
  total_weight = cutter.total_weight()
  if @method is :selection(_) and total_weight < min_selection_weight { return none }

  for hash, _ in cutter.weights { @holders.get_or_insert(hash, []).push(@profiles.size) }
  total_weight
}

fn Group.compare_pieces(self, size: Int, take cutter: Cutter, edit scores: [Score]) {
  cutter.cut()
  var shared = List.filled(@profiles.size, 0)
  for hash, weight in cutter.weights {
    for at in @holders.get(hash) else continue { shared[at] += weight }
  }

  own_weight = cutter.total_weight()
  for at, profile in @profiles {
    if shared[at] > 0 and profile.summary is :pieces(weight) and profile.applies_to(size) {
      scores[profile.edition].add(@method, F64(shared[at]) / F64(max(own_weight, weight)))
    }
  }
}

fn Group.compare_outline(self, size: Int, own: Outline, edit scores: [Score]) {
  for profile in @profiles {
    if profile.summary is :outline(outline) and profile.applies_to(size) {
      scores[profile.edition].add(@method, own.share_with(outline))
    }
  }
}

pub type Index { edition_count: Size = 0, groups: Map<Method, Group> = Map() }

pub fn Index.new() -> Index { Index {} }

// Most editions soon show that they aren't flat, so they're read in parts of this many bytes.
const part_size = 1024

// Adds the next edition, whose bytes `read` passes to the function that it's given.
pub fn Index.add<E>(edit self, size: Int, read: fn(fn([u8])) fails E) {
  var samples = methods_for(size).map(method => Sample(method, size))
  read(bytes => {
    for part in bytes.chunks(part_size) {
      for edit sample in samples { sample.add(part) }
      samples.retain(sample => sample.may_suit_edition())
    }
  })

  is_flat = samples.any(sample => sample.method is :outline)
  for Sample { method, reading } in take samples {
    @groups.get_or_insert(method, Group { method }).add(@edition_count, size, is_flat, reading)
  }

  @edition_count += 1
}

pub data Nearest { edition: EditionId, percent: Int }

// Returns the edition that's most like a file, if any is like enough. In a tie it's the later one.
// `read` passes on the file's bytes, and isn't called unless some edition is near its size.
pub fn Index.nearest<E>(self, size: Int, read: fn(fn([u8])) fails E) -> Nearest? {
  var samples = List<Sample>()
  for method, group in @groups {
    if group.profiles.any(profile => profile.applies_to(size)) {
      samples.push(Sample(method, size))
    }
  }

  if samples.is_empty() { return none }

  read(bytes => {
    for edit sample in samples { sample.add(bytes) }
  })

  var scores = List.filled(@edition_count, Score {})
  for Sample { method, reading } in take samples {
    group = @groups.get(method) else panic("each sample is for a group")
    match take reading {
      :pieces(cutter) => group.compare_pieces(size, cutter, edit scores)
      :outline(outline) => group.compare_outline(size, outline, edit scores)
    }
  }

  best_of(scores)
}

fn best_of(scores: [Score]) -> Nearest? {
  var best: Nearest? = none, best_rank = 0.0
  for edition, score in scores {
    if score.likeness >= min_likeness and score.rank() >= best_rank {
      percent = (score.likeness * 100.0).floor().to_int() else panic("a score is from 0 to 1")
      (best, best_rank) = (Nearest { edition, percent }, score.rank())
    }
  }

  best
}
