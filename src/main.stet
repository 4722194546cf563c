// supersede [--apply] MASTERS TREE
//
// Finds the copies of outdated master files in a tree, whatever they're called, and replaces them.
import cli
import cores
import io
import system
import ./masters { BadMasters, Masters }
import ./report { Event, Report }
import ./shipments { Tree }
import ./visit

// The cores share this many folders at a time, and then those folders' lines are printed.
const folders_per_batch = 64

// Finds copies of outdated master files, and replaces each with its successor.
data Options {
  apply: Bool,        // replace the copies, and don't just list them
  masters: cli.File,  // the folder with history.txt and every edition
  tree: cli.File,     // the folder to search
}

Options is cli.Cli { masters as "MASTERS", tree as "TREE" }

data OutputLost { cause: io.Error }

fn print(text: Str) {
  io.write_stdout(text) catch cause { fail OutputLost { cause } }
}

fn run(options: Options) -> u8 {
  originals = masters.load(options.masters.path())
  if io.is_within(options.tree.path(), options.masters.path()) {
    fail BadMasters { message: "TREE can't be inside MASTERS, since nothing there may change" }
  }

  top = options.tree.path()
  tree = if options.apply { Tree.open_to_edit(top) } else { Tree.open_to_read(top) }
  masters_stat = originals.folder.stat() else fail originals.folder.error("", :missing)
  survey = tree.survey(originals.catalog.finished, masters_stat)

  var results = Report.new()
  finished = survey.finished.map(path => Event { path: tree.top.name_of(path), outcome: :finished })
  failures = survey.failures.map(cause => report.failure(cause.path, cause))
  print(results.add(originals.catalog, finished + failures))
  for batch in survey.open.chunks(folders_per_batch) {
    visits = if options.apply {
      cores.map(batch, path => visit.update(originals, tree, path))
    } else {
      cores.map(batch, path => visit.preview(originals, tree, path))
    }

    for events in visits { print(results.add(originals.catalog, events)) }
  }

  print(results.summary())
  results.exit_code()
}

fn report_error(exit_code: u8, message: Str) -> u8 {
  io.report(exit_code, "supersede: {system.unquoted_line(message)}")
}

fn main() -> u8 {
  options = cli.read<Options>("supersede") catch e { return cli.report(e) }
  run(options) catch e {
    match e {
      BadMasters(problem) => report_error(2, problem.message)
      io.Error(cause) => report_error(2, cause.unquoted())
      OutputLost(lost) => report_error(3, "stopped, since the report was lost: {lost.cause.reason}")
    }
  }
}
