// Decides what an undo does with each copy in a record.
import ./history { EditionId }
import ./masters { Contents, Masters }
import ./records { Entry }
import ./shipments { Status }
import ./survey { Linkage }

// What's known of a recorded copy today.
// - `status`: that of its folder. It's none if the search didn't come there, as when it's in
//   MASTERS.
// - `contents`: the entry's old or new contents, if it's a plain file that has one of them.
pub data CopyFacts { status: Status?, contents: Contents?, linkage: Linkage }

// Permission to give one copy the `edition` that has its old bytes. Only `judge` gives it.
pub type Reversal { pub readonly entry: Entry, pub readonly edition: EditionId }

pub type Verdict =
  | finished
  | maybe_finished(name: Text)
  | original
  | changed
  | edition_lost
  | linked
  | held
  | restore(Reversal)

pub fn judge(masters: Masters, entry: Entry, facts: CopyFacts) -> Verdict {
  // A copy is restored just when it has what the run gave it, its folder was found to be open, no
  // shipment can be linked to it, and its old bytes were found among the masters.
  claim (result is :restore(_))
    == (facts.contents == entry.new_contents
      and entry.new_contents != entry.old_contents
      and facts.status == :open
      and facts.linkage is :unlinked
      and masters.edition_with(entry.old_contents) is not none)

  // It only gets back what it had.
  claim if result is :restore(chosen) {
    chosen.entry == entry and masters.contents[chosen.edition] == entry.old_contents
  }

  // No copy that still has the run's edition passes as needing nothing, outside a shipment.
  claim if result is :original { facts.contents == entry.old_contents }
  claim (result is :finished) == (facts.status == :finished)

  if facts.status == :finished { return :finished }
  if facts.status is some(:maybe_finished(name)) { return :maybe_finished(name) }
  if facts.contents == entry.old_contents { return :original }
  if facts.contents != entry.new_contents { return :changed }

  edition = masters.edition_with(entry.old_contents) else return :edition_lost
  match facts.linkage {
    :linked => :linked
    :unknown => :held

    // If a search that missed nothing didn't come to its folder, it's no longer a buyer's copy.
    :unlinked => if facts.status is none { :changed } else { :restore(Reversal { entry, edition }) }
  }
}
