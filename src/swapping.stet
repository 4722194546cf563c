// The only code that changes the tree. In an undo, a copy's successor is the edition that it had.
//
// A copy is never written in place, since a finished shipment may be a hard link to it. Its
// successor is written beside it, and the two then trade names in one step. A crash can leave a
// hidden file, whose suffix says what it may hold:
// - .new: all or part of a successor, and never anyone's work.
// - .swap: a whole successor, or else whatever had the copy's name when they traded.
import file_details
import io
import ./history { EditionId }
import ./job { Job }
import ./masters { Contents, Masters, identify }
import ./paths { DrivePath }
import ./reversals { Reversal }
import ./survey { Survey }
import ./verdicts { Replacement }

const hidden_prefix = ".supersede-"
const token_digits = 16

pub table Hidden | suffix: Str {
  draft          | ".new"
  traded         | ".swap"
}

// Returns which of this program's hidden files the name is, if any.
pub fn hidden_kind(name: Str) -> Hidden? {
  rest = try name.strip_prefix(hidden_prefix)
  for kind in Hidden.all {
    if rest.strip_suffix(kind.suffix) is some(token) and is_token(token) { return kind }
  }

  none
}

fn is_token(text: Str) -> Bool {
  text.size == token_digits and text.bytes.all(digit => digit.to_digit(16) is not none)
}

// Permission to give the copy `name` the bytes of `successor`, if it has the `expected` contents.
pub type Trade {
  pub readonly name: Text,
  pub readonly expected: Contents,
  pub readonly successor: EditionId,
}

pub fn Trade.replacing(masters: Masters, replacement: Replacement) -> Trade {
  claim result.name == replacement.name and result.successor == replacement.successor
  claim result.expected == masters.contents[replacement.outdated]

  Trade {
    name: replacement.name,
    expected: masters.contents[replacement.outdated],
    successor: replacement.successor,
  }
}

pub fn Trade.reversing(reversal: Reversal) -> Trade {
  Trade {
    name: reversal.entry.name(),
    expected: reversal.entry.new_contents,
    successor: reversal.edition,
  }
}

// The successor was read out in full, and a draft was written and then given this name.
spec fn holds_successor(name: Str, trade: Trade) -> Bool {
  Masters.read_edition(edition: trade.successor) returned _
    and any io.Folder.stage_with(at: draft) returned _ {
      io.Folder.rename(from: draft, to: name) returned _
    }
}

// Replaces a copy in `folder`, which is at `path` in the tree. Call `sweep` afterward.
pub fn swap_in(job: Job, path: DrivePath, folder: io.Folder, trade: Trade) {
  // Nothing takes the copy's name until it's been checked, and so has its shipment.
  claim before io.Folder.swap(_, _, to, _) {
    to == trade.name
      and check_untouched(name: trade.name, expected: trade.expected) returned _
      and Survey.check_still_open(path: path) returned _
  }

  claim before io.Folder.rename(_, _, to, _, _) {
    to.ends_with(Hidden.traded.suffix) and to.starts_with(hidden_prefix)
      or (to == trade.name
        and check_untouched(name: trade.name, expected: trade.expected) returned _
        and Survey.check_still_open(path: path) returned _)
  }

  // What takes the name is the one draft, whose bytes came from one reading of the chosen
  // successor.
  claim Masters.read_edition.calls.size <= 1 and io.Folder.stage_with.calls.size <= 1
  claim before io.Folder.swap(_, from, _, _) { holds_successor(from, trade) }
  claim before io.Folder.rename(_, from, to, _, _) {
    to.ends_with(Hidden.traded.suffix) and to.starts_with(hidden_prefix)
      or holds_successor(from, trade)
  }

  // The copy is never moved away or removed. All that's removed is the old edition, once it has the
  // hidden name and has been checked there.
  claim before io.Folder.rename(_, from, _, _, _) { from.starts_with(hidden_prefix) }
  claim before io.Folder.remove(_, removed, _) {
    removed.starts_with(hidden_prefix)
      and check_untouched(name: removed, expected: trade.expected) returned _
  }

  // It only reports success once that has happened.
  claim if succeeds {
    io.Folder.swap(to: trade.name) returned true and io.Folder.swap.calls.size == 1
      or io.Folder.rename(to: trade.name) returned _
  }

  name = trade.name

  // A folder's lock may not reach other machines, so no two runs use the same names.
  stem = "{hidden_prefix}{Random.below(1 << 60).hex(token_digits)}"
  draft = "{stem}{Hidden.draft.suffix}"
  traded = "{stem}{Hidden.traded.suffix}"

  folder.stage_with(name, at: draft, durable: false, fill: add => {
    job.masters.read_edition(trade.successor, add)
  })

  // The system narrows the mode if this user can't keep the group, which would lock colleagues out.
  if permissions_of(folder, draft) != permissions_of(folder, name) {
    fail folder.error(name, :denied)
  }

  folder.rename(draft, traded)  // This also syncs the contents.

  checked = folder.stat(name)
  check_untouched(folder, name, trade.expected)
  job.survey.check_still_open(job.tree, job.masters.catalog.finished, path, folder)
  if not folder.swap(traded, name) {
    // This disk can't trade names, as NFS can't, so a last look has to do.
    if folder.stat(name) != checked { fail folder.error(name, :changed) }
    folder.rename(traded, name, durable: false)  // A sync just before it would leave a wider gap.
    return folder.sync()
  }

  // Someone may have saved the copy since the check, and then it goes back.
  check_untouched(folder, traded, trade.expected) catch cause {
    _ = folder.swap(traded, name)
    fail folder.error(name, cause.reason)
  }

  // The copy is replaced whatever happens here. If the old one stays, `sweep` will say why.
  folder.remove(traded, durable: false) catch _ {}
}

fn permissions_of(folder: io.Folder, name: Str) -> Int {
  metadata = file_details.metadata_in(folder, name) else fail folder.error(name, :missing)
  metadata.mode & 0o777
}

// Fails unless the file still has exactly these contents, and nobody is about to write to it.
fn check_untouched(folder: io.Folder, name: Str, expected: Contents) {
  claim if succeeds {
    any identify(_, _) returned found { found == expected }
  }

  if folder.is_open_for_writing(name) == true { fail folder.error(name, :busy) }
  if identify(folder.open(name), [expected]) is none { fail folder.error(name, :changed) }
}

// Whether a hidden file is only a draft, or has one of the `disposable` contents.
pub fn is_disposable(folder: io.Folder, name: Str, disposable: [Contents]) -> Bool {
  claim if succeeds and result and hidden_kind(name) != :draft {
    any identify(_, _) returned found { found is some(contents) and disposable.has(contents) }
  }

  match hidden_kind(name) {
    none => false
    some(:draft) => true
    some(:traded) => folder.is_open_for_writing(name) != true
      and identify(folder.open(name), disposable) is not none
  }
}

// Removes a hidden file that this run or an earlier one left, unless it holds someone's edit.
// Returns whether it did.
pub fn sweep(folder: io.Folder, name: Str, disposable: [Contents]) -> Bool {
  claim before io.Folder.remove(_, removed, _) {
    hidden_kind(removed) is not none
      and is_disposable(name: removed, disposable: disposable) returned true
  }

  if not is_disposable(folder, name, disposable) { return false }
  folder.remove(name)
  true
}
