// The folder in which each apply leaves a record of what it replaced.
import io
import system
import ./shipments { Tree }

// `path` has no links in it, so one that's changed during a run can't lead a record elsewhere.
pub type Records { path: Path }

pub data BadRecords { message: Text }

// Finds the folder that the history's records line names.
pub fn find(line: Str, masters: io.Folder, tree: Tree) -> Records {
  {
    real_path = io.real_path(system.any_path(shipments.from_masters(masters, line)))
    path = system.any_path(real_path)
    if io.stat(path)?.kind != :folder { fail io.error(path, :not_folder) }
    if tree.is_on_drive(real_path) or io.is_within(path, system.any_path(masters.name)) {
      fail BadRecords { message: "records {line}: it has to be outside MASTERS and the drive" }
    }

    Records { path }
  } catch io.Error(cause) {
    fail BadRecords { message: "records {line}: {cause.reason}" }
  }
}
