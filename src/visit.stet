// Does the work in one folder that isn't in a finished shipment.
import io
import ./masters { Masters }
import ./report { Event, Outcome }
import ./shipments { Tree, join }
import ./verdicts { ExactCopy, FolderFacts }

// Says what would become of the folder's files.
pub fn preview(masters: Masters, tree: Tree, path: Str) -> List<Event> {
  tree.with_folder(path, folder => examine(masters, tree, path, folder)) catch e {
    [report.failure(tree.top.name_of(path), e)]
  }
}

fn examine(masters: Masters, tree: Tree, path: Str, folder: io.Folder) -> List<Event> {
  var events = List<Event>()
  var facts = FolderFacts { location: tree.location(path), copies: [] }
  for entry in folder.list() {
    if entry.stat.kind is not :file or not masters.has_edition_of_size(entry.stat.size) { continue }

    recognized = masters.recognize(folder.open(entry.name)) catch e {
      events.push(report.failure(folder.name_of(entry.name), e))
      facts.unreadable.push(entry.name)
      continue
    }

    if recognized is some(edition) { facts.copies.push(ExactCopy { name: entry.name, edition }) }
  }

  evidence = verdicts.gather_signs(masters.catalog, facts)
  for at, found in facts.copies {
    outcome: Outcome = match verdicts.judge(masters.catalog, found, evidence[at]) {
      :current => :current
      :replace(replacement) => :outdated(replacement)
      :unclear(finding, signs) => :unclear(found.edition, finding, signs)
    }

    events.push(Event { path: folder.name_of(found.name), outcome })
  }

  events.sorted_by(event => event.path[..])
}
