// Runs the real main on a simulated machine, while somebody renames folders.
import io
import sim
import system
import server/scenarios { CommandResult, main_host, run_command, start_command, wait }
import ./scene { edit_history, link, move, sheet, text_of, with_files, with_records }

fn make_folder(path: Str) {
  main_host().run_function(() => io.make_folders(system.any_path(path)))
}

// Has `meanwhile` happen while a command waits for its turn at `folder`.
fn run_delayed_at(folder: Str, command: Str, meanwhile: fn()) -> CommandResult {
  lock = main_host().run_function(() => io.lock(system.any_path("{folder}/")))
  process = start_command(command)
  wait(1s)
  meanwhile()
  _ = take lock

  exit_code = process.wait_for_exit(1m) else panic("the lock was let go")
  CommandResult { exit_code, stdout: process.stdout(), stderr: process.stderr() }
}

test "a TREE that's renamed as a shipment and made again keeps its bytes" with scenarios {
  with_files([("t/Acme_US/a", sheet)], () => {
    result = run_delayed_at("t/Acme_US", "--apply m t/Acme_US", () => {
      move("t/Acme_US", "t/Acme_US 선적완료")
      make_folder("t/Acme_US")
    })

    expect text_of("t/Acme_US 선적완료/a") == sheet
    expect result.exit_code == 3 and result.stdout.ends_with("\n1 failed\n")
  })
}

type Run = apply | apply_on_drive | undo

// Runs a scene with the options of a run that sets out to change each of these copies.
fn with_run(run: Run, drive: Str, copies: [Str], scene: fn(Str)) {
  with_records(copies.map(path => (path, sheet)), () => {
    edit_history("drive ../t", "drive ../{drive}")
    match run {
      :apply => edit_history("drive ../{drive}\nrecords ../r", "")
      :apply_on_drive => {}
      :undo => expect run_command("--apply m {drive}").exit_code == 0
    }

    scene(if run is :undo { "--apply --undo 1" } else { "--apply" })
  })
}

test "whichever folder above a copy becomes a shipment during a run, the copy keeps its bytes"
    with scenarios {
  set_time_limit(120s)
  home = "nas/t/Acme/US"
  with_run(each(Run.all), "nas/t", ["{home}/a"], options => {
    before = text_of(system.any_path("{home}/a"))
    tree = each("nas/t", "nas/t/Acme", home)
    folder = each("nas", "nas/t", "nas/t/Acme", home)
    shipment = each("{folder} 선적완료", "{folder}-sent/shipped/17")
    left_behind = each("nothing", "folders", "link")
    result = run_delayed_at(home, "{options} m {tree}", () => {
      make_folder("{folder}-sent/shipped")
      move(folder, shipment)
      if left_behind == "folders" { make_folder(home) }
      if left_behind == "link" { link(folder, to: shipment) }
    })

    expect text_of(system.any_path("{shipment}{home.trim_prefix(folder)}/a")) == before
    expect result.exit_code == 3 and result.stdout.ends_with("\n1 failed\n")
  })
}

test "a copy keeps its bytes if the link that TREE was given by becomes a shipment" with scenarios {
  with_run(each(Run.all), "t", ["t/US/a"], options => {
    before = text_of("t/US/a")
    link("orders/US", to: "t/US")
    folder = each("orders", "orders/US")
    result = run_delayed_at("t/US", "{options} m orders/US", () => {
      move(folder, "{folder} 선적완료")
      make_folder("orders/US")
    })

    expect text_of("t/US/a") == before
    expect result.exit_code == 3 and result.stdout.ends_with("\n1 failed\n")
  })
}

const most_operations = 320

// Has `meanwhile` happen just before this one of a command's file operations. Returns none if the
// command ended first.
fn run_paused_at(operation: Int, command: Str, meanwhile: concurrent fn()) -> CommandResult? {
  (result, seen) =
    sim.pause_at_file_operation(operation, 1m, () => run_command(command), _ => meanwhile())
  if operation == most_operations { expect seen is none }  // So no operation was left out.
  if seen is none { none } else { result }
}

test "a shipment that's renamed during the search keeps what its link shows" with scenarios {
  set_time_limit(120s)
  with_files([("t/US/a", sheet)], () => {
    link("t/US/PO1 선적완료/a", to: "t/US/a")
    result = run_paused_at(each(1..=most_operations), "--apply m t", () => {
      move("t/US/PO1 선적완료", "t/US/PO1 선적완료 paid")
    }) else return

    expect text_of("t/US/PO1 선적완료 paid/a") == sheet
    expect result.stdout.contains("linked    t/US/a:")
      or result.stdout.contains("held      t/US/a:")
  })
}
