// Finds the copies in each folder that's neither skipped nor in a finished shipment, and replaces
// the outdated ones.
import io
import ./folder_signs { ExactCopy, FolderFacts, OpenLink }
import ./job { Job }
import ./paths { DrivePath }
import ./records { Entry, Records }
import ./report { Event, Outcome }
import ./skipping
import ./survey { Failure }
import ./swapping { Trade }
import ./verdicts { Replacement }
import ./visit

pub fn skips(job: Job, folder: DrivePath) -> Bool {
  skipping.is_skipped(job.masters.catalog.skipped, folder)
}

fn skips_failure(job: Job, failure: Failure) -> Bool {
  // If the whole tree is skipped, it has no copies for a failure elsewhere to hold.
  skips(job, job.tree.place) or (failure.folder is some(folder) and skips(job, folder))
}

pub fn folders_to_visit(job: Job) -> List<DrivePath> {
  claim every path in result { not skips(job, path) }
  claim every path in job.survey.open { result.has(path) or skips(job, path) }

  job.survey.open.filter(path => not skips(job, path))
}

// Returns an event for each folder that won't be visited, unless it's skipped.
pub fn survey_events(job: Job) -> List<Event> {
  spared = job.survey.finished.map(path => (path, Outcome.finished))
    + job.survey.maybe_finished.map(((path, name)) => (path, Outcome.maybe_finished(:folder, name)))
  failures = job.survey.failures.filter(failure => not skips_failure(job, failure))

  var events = List<Event>()
  for (path, outcome) in spared {
    if not skips(job, path) { events.push(Event { path: job.tree.name_of(path), outcome }) }
  }

  events + report.search_failures(failures)
}

// These get no line, but hold the copies as any failure does.
pub fn skipped_failures(job: Job) -> List<Failure> {
  job.survey.failures.filter(failure => skips_failure(job, failure))
}

// Reports on the folder's files in order of their paths. With `apply`, it replaces what's outdated.
pub fn replace_in(job: Job, path: DrivePath, apply: Bool) -> List<Event> {
  // No copy is touched if a shipment was found to link to it, or if the survey missed anything.
  claim before swapping.swap_in(trade: chosen) {
    job.survey.rules_out_links(path.join(chosen.name))
  }

  // With a records line, it's in the record first, with the contents that it has and those it gets.
  claim before swapping.swap_in(trade: chosen) {
    job.records is none
      or any Records.add(_, entry) returned _ {
        entry.path == Str(path.join(chosen.name))
          and entry.old_contents == chosen.expected
          and entry.new_contents == job.masters.contents[chosen.successor]
      }
  }

  // A hidden file that may hold a copy is only removed if it's an edition.
  claim before swapping.sweep(disposable: allowed) { allowed == job.masters.contents }

  var events = visit.in_folder(
    job,
    path,
    apply,
    disposable: job.masters.contents,
    examine: folder => examine(job, path, folder),
    carry_out: (folder, edit outcome) => replace_copy(job, path, folder, edit outcome),
  ) catch cause {
    [report.failure(job.tree.name_of(path), cause)]
  }

  events.sort_by(event => event.path[..])
  events
}

fn replace_copy(job: Job, path: DrivePath, folder: io.Folder, edit outcome: Outcome) {
  :outdated(replacement) = outcome else return
  if job.records is some(kept) { kept.add(entry_for(job, path, replacement)) }
  swapping.swap_in(job, path, folder, Trade.replacing(job.masters, replacement))
  outcome = :replaced(replacement)
}

fn entry_for(job: Job, path: DrivePath, replacement: Replacement) -> Entry {
  catalog = job.masters.catalog
  Entry {
    path: Text(path.join(replacement.name)),
    market: catalog.markets[replacement.market].title,
    old_edition: catalog.file_of(replacement.outdated),
    new_edition: catalog.file_of(replacement.successor),
    old_contents: job.masters.contents[replacement.outdated],
    new_contents: job.masters.contents[replacement.successor],
  }
}

// If this event calls for a replacement, no shipment can be linked to that copy.
spec fn is_unlinked(job: Job, path: DrivePath, event: Event) -> Bool {
  if event.outcome is :outdated(chosen) { job.survey.rules_out_links(path.join(chosen.name)) }
}

spec fn has_true_linkage(job: Job, path: DrivePath, found: ExactCopy) -> Bool {
  found.linkage is not :unlinked or job.survey.rules_out_links(path.join(found.name))
}

fn examine(job: Job, path: DrivePath, folder: io.Folder) -> List<Event> {
  claim if succeeds {
    every event in result { is_unlinked(job, path, event) }
  }

  var events = List<Event>()
  var facts = FolderFacts {
    location: job.tree.drive.location(path),
    given_names: job.tree.given_names,
    copies: [],
  }

  for entry in folder.list() {
    invariant every found in facts.copies { has_true_linkage(job, path, found) }

    if entry.stat.kind is not :file or swapping.hidden_kind(entry.name) is not none { continue }

    examine_file(job, path, folder, entry.name, edit facts, edit events) catch cause {
      if cause.reason is :missing { continue }  // It was removed after the folder was listed.

      events.push(report.failure(folder.name_of(entry.name), cause))
      if job.masters.has_edition_of_size(entry.stat.size) { facts.unreadable.push(entry.name) }
    }
  }

  // allow(slow-guard): it goes through every copy anyway, so testing its `require` costs little.
  judged = verdicts.judge_folder(job.masters.catalog, facts)
  for at, found in facts.copies {
    outcome: Outcome = match judged[at] {
      :current => :current
      :misfiled(market) => :misfiled(found.edition, market)
      :linked => :linked(job.masters.catalog.file_of(found.edition))
      :held => :held(job.masters.catalog.file_of(found.edition))
      :replace(replacement) => :outdated(replacement)
      :unclear(finding, signs) => :unclear(found.edition, finding, signs)
    }

    events.push(Event { path: folder.name_of(found.name), outcome })
  }

  events
}

// Adds an exact copy to the facts, or reports one that looks edited.
fn examine_file(
  job: Job,
  path: DrivePath,
  folder: io.Folder,
  name: Str,
  edit facts: FolderFacts,
  edit events: List<Event>,
) {
  file = folder.open(name)
  if job.masters.recognize(file) is some(edition) {
    place = path.join(name)
    facts.copies.push(ExactCopy {
      name,
      edition,
      linkage: job.survey.linkage(place),
      open_links: job.survey.open_links_to(place).map(link => {
        OpenLink {
          path: Text(link),
          location: job.tree.drive.location(link),
          is_beside: link.parent() == path,
        }
      }),
    })
  } else if job.masters.nearest(file) is some(nearest) {
    events.push(Event { path: folder.name_of(name), outcome: :edited(nearest) })
  }
}
