// The steps that an apply and an undo both take in a folder.
import io
import ./report { Event }
import ./swapping

// Reports each of this program's hidden files for which `can_go` returns false.
pub fn each_hidden_file(
  folder: io.Folder,
  edit events: List<Event>,
  can_go: fn(Str) -> Bool fails io.Error,
) {
  for name in folder.list_names() {
    if swapping.hidden_kind(name) is none { continue }

    path = folder.name_of(name)
    is_harmless = can_go(name) catch cause {
      events.push(report.failure(path, cause))
      continue
    }

    if not is_harmless { events.push(Event { path, outcome: :rescued }) }
  }
}
