// supersede [--apply] [--undo N] MASTERS TREE
//
// Finds the copies of outdated master files in a tree, whatever they're called, and replaces them.
import cli
import cores
import io
import system
import ./job { Job }
import ./masters { BadMasters }
import ./records { BadRecords, Progress, Recording, Records }
import ./replacing
import ./report { Event, Report }
import ./search
import ./swapping
import ./tree { BadDrive, Tree }
import ./undoing { Listed }
import ./visit

// No file but the run's own record is ever opened for writing or saved over, so its other hard
// links keep their bytes.
claim never uses files except [
  files.read,
  io.Folder.open_to_edit,
  io.Folder.lock,
  io.Folder.stage_with,
  io.Folder.rename,
  io.Folder.swap,
  io.Folder.remove,
  io.Folder.sync,
  Records.add_line,
]

// Only these two, whose claims say when they may, can move or remove a file.
claim never uses files except [
  files.read,
  io.Folder.open_to_edit,
  io.Folder.lock,
  io.Folder.sync,
  swapping.swap_in,
  swapping.sweep,
  Records.add_line,
]

// Every change is made through an open folder, which no path or link can lead out of.
claim never uses io.Folder.open_to_edit except [run]

// The cores share this many folders at a time, and then those folders' lines are printed.
const folders_per_batch = 64

// Finds copies of outdated master files, and replaces each with its successor.
data Options {
  apply: Bool,        // replace the copies, and don't just list them
  undo: Int?,         // give back what the copies had before run N
  masters: cli.File,  // the folder with history.txt and every edition
  tree: cli.File,     // the folder to search
}

Options is cli.Cli { undo as "--undo N", masters as "MASTERS", tree as "TREE" }

data OutputLost { cause: io.Error }

fn print(text: Str) {
  io.write_stdout(text) catch cause { fail OutputLost { cause } }
}

fn prepare(options: Options) -> Job {
  // No buyer gets a master that Linux said was still being written.
  claim if succeeds and options.undo is none { masters.seemed_whole(result.masters) }

  // An undo knows the checksum of each edition that it needs, so a part of one can't fool it.
  folder = options.masters.path()
  originals = if options.undo is none {
    masters.load(folder)
  } else {
    masters.load_even_if_open(folder)
  }

  top = options.tree.path()
  if io.is_within(top, folder) {
    fail BadMasters { message: "TREE can't be inside MASTERS, since nothing there may change" }
  }

  var tree = if options.apply { Tree.open_to_edit(top) } else { Tree.open_to_read(top) }
  if originals.catalog.drive is some(drive) { tree = tree.on_drive(drive, originals.folder) }

  var record_folder: Records? = none
  if originals.catalog.records is some(line) {
    record_folder = records.find(line, originals.folder, tree.drive)
  }

  masters_stat = originals.folder.stat() else fail originals.folder.error("", :missing)
  survey = search.survey_drive(tree, originals.catalog.finished, masters_stat)
  Job { masters: originals, tree, survey, records: record_folder }
}

fn run(options: Options) -> u8 {
  // Nothing changes without --apply.
  claim if not options.apply {
    visit.change never called and swapping.swap_in never called and Records.add_line never called
  }

  claim never uses files except [
    files.read,
    io.Folder.open_to_edit,
    visit.change,
    swapping.swap_in,
    Records.add_line,
  ]

  // With it, the tree only changes by way of the two functions whose claims say when it may.
  claim never uses files except [
    files.read,
    io.Folder.open_to_edit,
    replacing.replace_in,
    undoing.restore_in,
    Records.finish,
  ]

  // TREE is then opened to edit, and so is the folder that was found for the records.
  claim before io.Folder.open_to_edit(path) {
    options.apply
      and (path.bytes == options.tree.path().bytes
        or any records.find(_, _, _) returned found { path.bytes == found.path.bytes })
  }

  // Only an undo changes anything in a skipped folder.
  claim if options.undo is none { undoing.restore_in never called }
  claim before replacing.replace_in(job, path) { not replacing.skips(job, path) }

  // An undo isn't recorded.
  claim if options.undo is not none { Records.add_line never called }

  job = prepare(options)
  to_undo = if options.undo is some(number) { some(undoing.folders_of(job, number)) } else { none }
  if not options.apply { warn(report.warnings(job.survey.unmatched)) }

  var results = Report.new()
  if to_undo is some(folders) {
    undo(job, folders, options.apply, edit results)
  } else {
    replace_copies(job, options.apply, edit results)
  }

  print(results.summary())
  results.exit_code()
}

fn replace_copies(job: Job, apply: Bool, edit results: Report) {
  show(job, replacing.survey_events(job), edit results)
  with Recording = Progress.new() {
    for batch in replacing.folders_to_visit(job).chunks(folders_per_batch) {
      for events in cores.map(batch, path => replacing.replace_in(job, path, apply)) {
        show(job, events, edit results)
      }
    }

    if apply and job.records is some(kept) and kept.finish() is some(number) {
      print("recorded as run {number}\n")
    }
  }

  if results.has_held_copies() {
    warn(replacing.skipped_failures(job).map(failure => report.warning_of_skipped(failure.cause)))
  }
}

fn undo(job: Job, folders: [Listed], apply: Bool, edit results: Report) {
  claim if not apply { visit.change never called and swapping.swap_in never called }

  show(job, report.search_failures(job.survey.failures), edit results)
  var events = cores.map(folders, listed => undoing.restore_in(job, listed, apply)).join([])

  // One folder's paths may sort among another's.
  events.sort_by(event => event.path[..])
  show(job, events, edit results)
}

fn show(job: Job, events: [Event], edit results: Report) {
  print(results.add(job.masters.catalog, events))
}

fn warn(warnings: [Text]) {
  for warning in warnings { io.print_error("supersede: {warning}") }
}

fn report_error(exit_code: u8, message: Str) -> u8 {
  io.report(exit_code, "supersede: {system.unquoted_line(message)}")
}

fn main() -> u8 {
  options = cli.read<Options>("supersede") catch e { return cli.report(e) }
  run(options) catch e {
    match e {
      BadMasters(problem) => report_error(2, problem.message)
      BadDrive(problem) => report_error(2, problem.message)
      BadRecords(problem) => report_error(2, problem.message)
      io.Error(cause) => report_error(2, cause.unquoted())
      OutputLost(lost) => report_error(3, "stopped, since the report was lost: {lost.cause.reason}")
    }
  }
}
