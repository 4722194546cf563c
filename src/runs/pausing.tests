// Helpers for tests in which something happens in the middle of a run.
import io
import sim
import system
import server/scenarios { CommandResult, main_host, run_command, start_command, wait }
import ./scene { names_in_tree, text_of }

// No run that's paused makes more file operations than this.
pub const most_operations = 260

// Has `meanwhile` happen just before this one of `run`'s file operations. Its result is none if the
// run ended first.
pub fn paused_at<R, T>(
  operation: Int,
  run: concurrent fn() -> R,
  meanwhile: concurrent fn() -> T,
) -> (R, T?) {
  (result, seen) = sim.pause_at_file_operation(operation, 1m, run, _ => meanwhile())
  if operation == most_operations { expect seen is none }  // So no operation was left out.
  (result, seen)
}

// The test is run again for each of the command's file operations, and `meanwhile` happens just
// before that one. Returns both results, or none if the command ended first.
pub fn interrupted<T>(command: Str, meanwhile: concurrent fn() -> T) -> (CommandResult, T)? {
  (result, seen) = paused_at(each(1..=most_operations), () => run_command(command), meanwhile)
  (result, try seen)
}

// Has `meanwhile` happen while a command waits for its turn at `folder`.
pub fn run_delayed_at(folder: Str, command: Str, meanwhile: fn()) -> CommandResult {
  lock = main_host().run_function(() => io.lock(system.any_path("{folder}/")))
  process = start_command(command)
  wait(1s)
  meanwhile()
  _ = take lock

  exit_code = process.wait_for_exit(1m) else panic("the lock was let go")
  CommandResult { exit_code, stdout: process.stdout(), stderr: process.stderr() }
}

// Whether a copy still has this text, and no successor is ready to take its name.
pub fn is_before_trade(path: Path, text: Str) -> Bool {
  text_of(path) == text and not names_in_tree().any(name => name.ends_with(".swap"))
}

// Saves a file as an editor does, either in place or by renaming a new one over it.
pub fn save_edit(path: Path, text: Str, is_in_place: Bool) {
  main_host().run_function(() => {
    if is_in_place {
      file = io.open_to_write(path)
      file.resize(0)
      file.add(text)
    } else {
      io.save(path, text)
    }
  })
}
