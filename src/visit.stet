// The steps that an apply and an undo both take in a folder. They differ only in how they examine
// its files, and in what they do about each.
import io
import ./job { Job }
import ./masters { Contents }
import ./paths { DrivePath }
import ./report { Event, Outcome }
import ./swapping { is_disposable, sweep }

// Returns what `examine` finds in the folder, and what became of its hidden files. It fails only if
// it has nothing to report, and otherwise the folder's failure is one more event.
// - `apply`: without it, nothing changes.
// - `disposable`: what a hidden file may hold, and not be anybody's edit.
// - `carry_out`: makes the trade that an outcome calls for, if any, and then updates the outcome.
pub fn in_folder(
  job: Job,
  path: DrivePath,
  apply: Bool,
  disposable: [Contents],
  examine: fn(io.Folder) -> List<Event> fails io.Error,
  carry_out: fn(io.Folder, edit Outcome) fails io.Error,
) -> List<Event> {
  var events = List<Event>()
  job.tree.with_folder(path, folder => {
    if apply {
      change(folder, disposable, examine, carry_out, edit events)
    } else {
      events = examine(folder)
      each_hidden_file(folder, edit events, name => is_disposable(folder, name, disposable))
    }
  }) catch cause {
    if events.is_empty() { fail cause }
    events.push(report.failure(job.tree.name_of(path), cause))
  }

  events
}

fn change(
  folder: io.Folder,
  disposable: [Contents],
  examine: fn(io.Folder) -> List<Event> fails io.Error,
  carry_out: fn(io.Folder, edit Outcome) fails io.Error,
  edit events: List<Event>,
) {
  // It's the folder that's locked, because another run may have been given a different top.
  _lock = folder.lock()
  events = examine(folder)
  for edit event in events {
    carry_out(folder, edit event.outcome) catch cause { event = report.failure(event.path, cause) }
  }

  each_hidden_file(folder, edit events, name => sweep(folder, name, disposable))

  // This also covers an earlier run that was killed before its sync.
  if not events.is_empty() { folder.sync() }
}

// Reports each of this program's hidden files for which `can_go` returns false.
fn each_hidden_file(
  folder: io.Folder,
  edit events: List<Event>,
  can_go: fn(Str) -> Bool fails io.Error,
) {
  for name in folder.list_names() {
    if swapping.hidden_kind(name) is none { continue }

    path = folder.name_of(name)
    is_harmless = can_go(name) catch cause {
      events.push(report.failure(path, cause))
      continue
    }

    if not is_harmless { events.push(Event { path, outcome: :rescued }) }
  }
}
