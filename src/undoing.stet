// Undoes a recorded run, one folder at a time.
import io
import ./history { EditionId }
import ./job { Job }
import ./masters { Contents }
import ./paths { DrivePath }
import ./records { BadRecords, Entry }
import ./report { Event, Outcome }
import ./reversals { CopyFacts }
import ./shipments { Status }
import ./swapping { Trade }
import ./visit

// A folder in the tree, and the record's entries for the copies that were in it.
pub data Listed { path: DrivePath, status: Status?, entries: List<Entry> }

// Returns the contents that the run gave these copies, which the history may no longer have.
fn Listed.handed_out(self) -> List<Contents> { @entries.map(entry => entry.new_contents) }

// Returns the folders in the tree in which run `number` recorded a copy.
pub fn folders_of(job: Job, number: Int) -> List<Listed> {
  kept = job.records
    else fail BadRecords { message: "can't undo run {number}: the history has no \"records\" line" }

  by_folder = kept.read(number).group_by(entry => entry.folder())
  statuses = job.survey.statuses()
  by_folder.filter_map((path, its_entries) => {
    if not job.tree.has(path) { return none }
    Listed { path, status: statuses.of(path), entries: its_entries }
  })
}

// Reports on the folder's recorded copies. With `apply`, it gives them back what they had.
pub fn restore_in(job: Job, listed: Listed, apply: Bool) -> List<Event> {
  // Nothing changes in a folder that the search didn't find to be open, not even a hidden file.
  claim if listed.status != :open {
    swapping.swap_in never called and swapping.sweep never called
  }

  // A copy is only traded as its entry says, and not if a shipment may link to it.
  claim before swapping.swap_in(path: path, trade: chosen) {
    path == listed.path and any entry in listed.entries { reverses(job, path, chosen, entry) }
  }

  // A hidden file that may hold a copy is only removed if it's an edition, or the run handed it
  // out.
  claim before swapping.sweep(disposable: allowed) {
    allowed == job.masters.contents + listed.handed_out()
  }

  // What's in a shipment isn't read.
  if listed.status is some(:finished | :maybe_finished(_)) { return unread_events(job, listed) }

  visit.in_folder(
    job,
    listed.path,
    apply: apply and listed.status == :open,
    disposable: job.masters.contents + listed.handed_out(),
    examine: folder => examine(job, listed, folder),
    carry_out: (folder, edit outcome) => restore_copy(job, listed.path, folder, edit outcome),
  ) catch cause {
    if is_gone(cause) { return unread_events(job, listed) }
    listed.entries.map(entry => failure_of(job, entry, cause))
  }
}

fn restore_copy(job: Job, path: DrivePath, folder: io.Folder, edit outcome: Outcome) {
  :undoable(reversal) = outcome else return
  swapping.swap_in(job, path, folder, Trade.reversing(reversal))
  outcome = :restored(reversal)
}

fn failure_of(job: Job, entry: Entry, cause: io.Error) -> Event {
  report.failure(job.tree.name_of(DrivePath(entry.path)), cause)
}

spec fn reverses(job: Job, path: DrivePath, trade: Trade, entry: Entry) -> Bool {
  trade.name == entry.name()
    and trade.expected == entry.new_contents
    and can_restore(job, path, entry, trade.successor)
}

// This edition has the entry's old contents, and no shipment can be linked to its copy.
spec fn can_restore(job: Job, path: DrivePath, entry: Entry, edition: EditionId) -> Bool {
  job.masters.contents.get(edition) == entry.old_contents
    and job.survey.rules_out_links(path.join(entry.name()))
}

spec fn is_justified(job: Job, listed: Listed, event: Event) -> Bool {
  if event.outcome is :undoable(chosen) {
    listed.entries.has(chosen.entry) and can_restore(job, listed.path, chosen.entry, chosen.edition)
  }
}

// A symbolic link is never followed, so what's behind one counts as gone too.
fn is_gone(cause: io.Error) -> Bool { cause.reason is :missing | :not_folder | :link }

fn unread_events(job: Job, listed: Listed) -> List<Event> {
  listed.entries.map(entry => event_for(job, listed, entry, none))
}

fn examine(job: Job, listed: Listed, folder: io.Folder) -> List<Event> {
  claim if succeeds {
    every event in result { is_justified(job, listed, event) }
  }

  // A disk that ignores case would also open a file that's been renamed, and linked to by that
  // name.
  files = Map.of(folder.list(), found => (found.name, found.stat))

  var events = List<Event>()
  for entry in listed.entries {
    name = entry.name()
    contents = identify_copy(folder, name, files.get(name), entry) catch cause {
      events.push(failure_of(job, entry, cause))
      continue
    }

    events.push(event_for(job, listed, entry, contents))
  }

  events
}

// Returns the entry's old or new contents, if the copy is a plain file that has one of them.
fn identify_copy(folder: io.Folder, name: Str, stat: io.Stat?, entry: Entry) -> Contents? {
  candidates = [entry.old_contents, entry.new_contents]
  found = try stat
  if found.kind is not :file or candidates.all(other => other.size != found.size) { return none }

  masters.identify(folder.open(name), candidates) catch cause {
    if is_gone(cause) { none } else { fail cause }
  }
}

fn event_for(job: Job, listed: Listed, entry: Entry, contents: Contents?) -> Event {
  claim if listed.entries.has(entry) { is_justified(job, listed, result) }

  place = listed.path.join(entry.name())
  facts = CopyFacts { status: listed.status, contents, linkage: job.survey.linkage(place) }
  outcome: Outcome = match reversals.judge(job.masters, entry, facts) {
    :finished => :finished
    :maybe_finished(name) => :maybe_finished(:recorded_copy, name)
    :original => :original
    :changed => :changed(entry.new_edition)
    :edition_lost => :failed("the history no longer has {entry.old_edition}")
    :linked => :linked(entry.new_edition)
    :held => :held(entry.new_edition)
    :restore(reversal) => :undoable(reversal)
  }

  Event { path: job.tree.name_of(place), outcome }
}
