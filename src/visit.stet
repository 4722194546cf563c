// Does the work in one folder that isn't skipped, or in a finished shipment.
import io
import ./gathering { ExactCopy, FolderFacts, OpenLink }
import ./masters { Masters }
import ./paths { DrivePath }
import ./records { Entry, Records }
import ./report { Event, Outcome }
import ./skipping
import ./survey { Failure, Survey }
import ./swapping { Trade }
import ./tree { Tree }
import ./verdicts { Replacement }

pub data Job { masters: Masters, tree: Tree, survey: Survey, records: Records? }

pub fn Job.skips(self, folder: DrivePath) -> Bool {
  skipping.is_skipped(@masters.catalog.skipped, folder)
}

fn Job.skips_failure(self, failure: Failure) -> Bool {
  // If the whole tree is skipped, it has no copies for a failure elsewhere to hold.
  @skips(@tree.place) or (failure.folder is some(folder) and @skips(folder))
}

pub fn Job.folders_to_visit(self) -> List<DrivePath> {
  claim every path in result { not @skips(path) }
  claim every path in @survey.open { result.has(path) or @skips(path) }

  @survey.open.filter(path => not @skips(path))
}

// Returns an event for each folder that won't be visited, unless it's skipped.
pub fn Job.survey_events(self) -> List<Event> {
  finished = @survey.finished.filter(path => not @skips(path))
  doubtful = @survey.doubtful.filter(((path, _)) => not @skips(path))
  finished.map(path => Event { path: @tree.name_of(path), outcome: :finished })
    + doubtful.map(((path, name)) => Event { path: @tree.name_of(path), outcome: :doubtful(name) })
    + failure_events(@survey.failures.filter(failure => not @skips_failure(failure)))
}

// These get no line, but hold the copies as any failure does.
pub fn Job.skipped_failures(self) -> List<Failure> {
  @survey.failures.filter(failure => @skips_failure(failure))
}

pub fn failure_events(failures: [Failure]) -> List<Event> {
  failures.map(failure => report.failure(failure.cause.path, failure.cause))
}

// Says what would become of the folder's files.
pub fn Job.preview(self, path: DrivePath) -> List<Event> {
  @in_folder(path, (folder, edit events) => {
    @examine(path, folder, edit events)
    each_hidden_file(
      folder,
      edit events,
      name => swapping.is_disposable(@masters, folder, name, []),
    )
  })
}

// Replaces the folder's outdated copies.
pub fn Job.update(self, path: DrivePath) -> List<Event> {
  // No copy is touched if a shipment was found to link to it, or if the survey missed anything.
  claim before swapping.swap_in(trade: chosen) { @survey.rules_out_links(path.join(chosen.name)) }

  // With a records line, it's in the record first, with the contents that it has and those it gets.
  claim before swapping.swap_in(trade: chosen) {
    @records is none
      or any Records.add(_, entry) returned _ {
        entry.path == Str(path.join(chosen.name))
          and entry.old_contents == chosen.expected
          and entry.new_contents == @masters.contents[chosen.successor]
      }
  }

  @in_folder(path, (folder, edit events) => {
    // It's the folder that's locked, because another run may have been given a different top.
    _lock = folder.lock()
    @examine(path, folder, edit events)
    for edit event in events {
      :outdated(replacement) = copy event.outcome else continue
      {
        if @records is some(kept) { kept.add(@entry_for(path, replacement)) }
        trade = Trade.replacing(@masters, replacement)
        swapping.swap_in(@masters, @tree, @survey, path, folder, trade)
      } catch cause {
        event = report.failure(event.path, cause)
        continue
      }

      event.outcome = :replaced(replacement)
    }

    each_hidden_file(folder, edit events, name => swapping.sweep(@masters, folder, name, []))

    // This also covers an earlier run that was killed before its sync.
    if not events.is_empty() { folder.sync() }
  })
}

fn Job.entry_for(self, path: DrivePath, replacement: Replacement) -> Entry {
  catalog = @masters.catalog
  Entry {
    path: Text(path.join(replacement.name)),
    market: catalog.markets[replacement.market].title,
    old_edition: catalog.file_of(replacement.outdated),
    new_edition: catalog.file_of(replacement.successor),
    old_contents: @masters.contents[replacement.outdated],
    new_contents: @masters.contents[replacement.successor],
  }
}

// Returns the events that `work` adds, in order of their paths, even if it goes on to fail.
fn Job.in_folder(
  self,
  path: DrivePath,
  work: fn(io.Folder, edit List<Event>) fails io.Error,
) -> List<Event> {
  var events = List<Event>()
  @tree.with_folder(path, folder => work(folder, edit events)) catch cause {
    events.push(report.failure(@tree.name_of(path), cause))
  }

  events.sort_by(event => event.path[..])
  events
}

// If this event calls for a replacement, no shipment can be linked to that copy.
spec fn Job.is_unlinked(self, path: DrivePath, event: Event) -> Bool {
  if event.outcome is :outdated(chosen) { @survey.rules_out_links(path.join(chosen.name)) }
}

spec fn Job.has_true_linkage(self, path: DrivePath, found: ExactCopy) -> Bool {
  found.linkage is not :unlinked or @survey.rules_out_links(path.join(found.name))
}

fn Job.examine(self, path: DrivePath, folder: io.Folder, edit events: List<Event>) {
  proved require events.is_empty()
  claim every event in events { @is_unlinked(path, event) }

  var facts = FolderFacts {
    location: @tree.drive.location(path),
    given_names: @tree.given_names,
    copies: [],
  }

  for entry in folder.list() {
    invariant every found in facts.copies { @has_true_linkage(path, found) }

    if entry.stat.kind is not :file or swapping.hidden_kind(entry.name) is not none { continue }

    @examine_file(path, folder, entry.name, edit facts, edit events) catch cause {
      if cause.reason is :missing { continue }  // It was removed after the folder was listed.

      events.push(report.failure(folder.name_of(entry.name), cause))
      if @masters.has_edition_of_size(entry.stat.size) { facts.unreadable.push(entry.name) }
    }
  }

  judged = verdicts.judge_folder(@masters.catalog, facts)
  for at, found in facts.copies {
    outcome: Outcome = match judged[at] {
      :current => :current
      :misfiled(market) => :misfiled(found.edition, market)
      :linked => :linked(@masters.catalog.file_of(found.edition))
      :held => :held(@masters.catalog.file_of(found.edition))
      :replace(replacement) => :outdated(replacement)
      :unclear(finding, signs) => :unclear(found.edition, finding, signs)
    }

    events.push(Event { path: folder.name_of(found.name), outcome })
  }
}

// Adds an exact copy to the facts, or reports one that looks edited.
fn Job.examine_file(
  self,
  path: DrivePath,
  folder: io.Folder,
  name: Str,
  edit facts: FolderFacts,
  edit events: List<Event>,
) {
  file = folder.open(name)
  if @masters.recognize(file) is some(edition) {
    place = path.join(name)
    facts.copies.push(ExactCopy {
      name,
      edition,
      linkage: @survey.linkage(place),
      open_links: @survey.open_links_to(place).map(link => {
        OpenLink {
          path: Text(link),
          location: @tree.drive.location(link),
          is_beside: link.parent() == path,
        }
      }),
    })
  } else if @masters.nearest(file) is some(nearest) {
    events.push(Event { path: folder.name_of(name), outcome: :edited(nearest) })
  }
}

// Reports each of this program's hidden files for which `can_go` returns false.
pub fn each_hidden_file(
  folder: io.Folder,
  edit events: List<Event>,
  can_go: fn(Str) -> Bool fails io.Error,
) {
  for name in folder.list_names() {
    if swapping.hidden_kind(name) is none { continue }

    path = folder.name_of(name)
    is_harmless = can_go(name) catch cause {
      events.push(report.failure(path, cause))
      continue
    }

    if not is_harmless { events.push(Event { path, outcome: :rescued }) }
  }
}
