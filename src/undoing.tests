// Runs the real main on a simulated machine, to undo what an earlier run recorded.
import system
import server/scenarios { main_host, run_command, write_file }
import ./scene {
  edit_history, link, marker_in_cp949, previewed, refused, set_mode, sheet, sheet_us2, text_of,
  with_records,
}

// Runs a scene after run 1 has replaced a copy of `sheet` at each of these paths.
fn after_run(paths: [Str], scene: fn()) {
  with_records([], () => {
    for path in paths { write_file(path, sheet) }
    expect run_command("--apply m t").stdout.ends_with("run 1\n{paths.size} replaced\n")
    scene()
  })
}

fn move(from: Str, to: Str) {
  main_host().run_function(() => io.rename(system.any_path(from), system.any_path(to)))
}

fn undoable(path: Str) -> Text { "undoable  {path}: sheet-us2 -> sheet" }
fn changed(path: Str) -> Text { "changed   {path}: it's no longer sheet-us2" }

test "a preview takes the record's copies in TREE, in order of their paths" with scenarios {
  paths: List<Str> = ["t/US/A", "t/US/B-1/a", "t/US/B/a", "t/US/b\n"]
  after_run(paths + ["t/US 2/a", "t/JP/a"], () => {
    write_file("t/US/unlisted", sheet_us2)
    lines = paths.map(path => undoable(path.replace("\n", "\u{fffd}"))) + ["4 undoable"]
    expect run_command("--undo 1 m t/US") == previewed(1, lines.map(line => line[..]))
    expect text_of("t/US/A") == sheet_us2
  })
}

test "a TREE that has none of the record's copies has nothing to undo" with scenarios {
  after_run(["t/US/a"], () => {
    write_file("t/JP/a", sheet_us2)
    expect run_command("--undo 1 m t/JP") == previewed(0, ["no copies found"])
  })
}

test "a copy is changed if it or a folder above it is gone, or is something else" with scenarios {
  after_run(["t/US/Acme/a"], () => {
    path = each("t/US/Acme/a", "t/US/Acme", "t/US")
    move(path, "t/moved")
    match each("nothing", "link", "file", "folder") {
      "link" => link(path, to: "t/moved")
      "file" => write_file(path, sheet_us2.replace("4.0", "4.1"))
      "folder" => write_file("{path}/x", "")
      else => {}
    }

    expect run_command("--undo 1 m t") == previewed(1, [changed("t/US/Acme/a"), "1 changed"])
  })
}

test "a copy in a shipment is finished, even if it's gone or the shipment is above TREE"
    with scenarios {
  after_run(["t/US/1/docs/a"], () => {
    write_file(each("t/DONE", "t/US/1/DONE", "t/US/1/docs/DONE"), "")
    if each(true, false) { move("t/US/1/docs/a", "gone") }

    lines: List<Str> = ["finished  t/US/1/docs/a: left as it was shipped", "1 finished"]
    expect run_command("--undo 1 m {each("t", "t/US/1/docs")}")
      == previewed(0, lines, met: ["DONE"])
  })
}

test "a copy is held if its folder may be a finished shipment" with scenarios {
  after_run(["t/US/1/a"], () => {
    write_file("t/US/{marker_in_cp949()}", "")
    result = run_command("--undo 1 m t")
    expect result.exit_code == 1 and result.stdout.ends_with("can't be read\n1 held\n")
    expect result.stdout.starts_with("held      t/US/1/a: it may be in a finished shipment")
  })
}

test "a folder that can't be listed holds the copies that could be restored" with scenarios {
  after_run(["t/US/a", "t/US/b", "t/US/c", "t/US/closed/a"], () => {
    write_file("t/US/b", sheet)
    set_mode("t/US/c", 0)
    set_mode("t/US/closed", 0)
    expect run_command("--undo 1 m t") == previewed(3, [
      "failed    t/US/closed: access is denied",
      "held      t/US/a: sheet-us2, but a shipment may link to it from what couldn't be read",
      "failed    t/US/c: access is denied",
      "failed    t/US/closed/a: t/US/closed: access is denied",
      "1 held, 3 failed, 1 original",
    ])
  })
}

test "an undo is refused without a record that can be read" with scenarios {
  after_run(["t/US/a"], () => {
    write_file("r/2.txt", "a note\n")
    write_file("r/3.txt", text_of("r/1.txt"))
    set_mode("r/3.txt", 0)
    (number, reason) = each(
      (2, "line 1 of /here/r/2.txt can't be read"),
      (3, "/here/r/3.txt: access is denied"),
      (0, "/here/r/0.txt: no such file or folder"),
      (1, `the history has no "records" line`),
    )
    if number == 1 { edit_history("records ../r", "") }

    expect run_command("--undo {number} m t") == refused("can't undo run {number}: {reason}")
  })
}
