// Skipped folders, and how they meet shipments, failures and undos.
import system
import server/scenarios { CommandResult, run_command, write_file }
import ./example_scene {
  example_history, finished_line, old_copies, old_sheet, us_sheet, warned, with_example,
}
import ./pausing { interrupted, is_before_trade }
import ./scene {
  edit_history, hard_link, held_line, link, make_folder, marker_in_cp949, move, names_in_records,
  names_in_tree, previewed, printed, refused, set_mode, sheet, sheet_us2, text_of, with_backups,
  with_records,
}

const skip_line = "skip folder .svn *백업*"

// Runs a scene with `lines` in the history, and a copy of old.txt at each of these paths.
fn with_copies(lines: Str, paths: [Str], scene: fn()) {
  with_example(example_history("{finished_line}\n{lines}"), old_copies(paths), scene)
}

const backups: List<Str> = ["t/US/2025 백업본/Nova/a.txt", "t/US/Acme/.svn/a.txt", "t/백업/a.txt"]

// Runs a scene on a drive with records, whose backups have old, edited and current copies.
fn with_three_backups(scene: fn()) {
  with_copies("drive ../t\nrecords ../r\n{skip_line}", backups + ["t/US/Acme/a.txt"], () => {
    write_file("r/README.txt", "Records of past runs\n")
    write_file("t/백업/b.txt", old_sheet.replace("70", "71"))
    write_file("t/백업/now/a.txt", us_sheet)
    scene()
  })
}

fn backups_are_old() -> Bool {
  backups.all(path => text_of(system.any_path(path)) == old_sheet)
}

test "backups are skipped, and an undo gets back what an earlier run replaced in them"
    with scenarios {
  with_three_backups(() => {
    expect run_command("m t")
      == warned(1, ["outdated  t/US/Acme/a.txt: old.txt -> us.txt (USA)", "1 outdated"])
    expect run_command("--apply m t") == printed(0, [
      "replaced  t/US/Acme/a.txt: old.txt -> us.txt (USA)",
      "recorded as run 1",
      "1 replaced",
    ])
    expect backups_are_old()
    expect text_of("r/1.txt").count("a.txt") == 1 and text_of("r/1.txt").contains("US/Acme/a.txt")

    edit_history(skip_line, "")
    expect run_command("--apply m t") == printed(1, [
      "replaced  t/US/2025 백업본/Nova/a.txt: old.txt -> us.txt (USA)",
      "replaced  t/US/Acme/.svn/a.txt: old.txt -> us.txt (USA)",
      "unclear   t/백업/a.txt: old.txt, but nothing gives its market",
      "edited    t/백업/b.txt: 57% like old.txt",
      "recorded as run 2",
      "2 replaced, 1 edited, 1 unclear, 2 current",
    ])

    edit_history("records ../r", "records ../r\n{skip_line}")
    expect run_command("--apply --undo 2 m t") == printed(0, [
      "restored  t/US/2025 백업본/Nova/a.txt: us.txt -> old.txt",
      "restored  t/US/Acme/.svn/a.txt: us.txt -> old.txt",
      "2 restored",
    ])
    expect backups_are_old()

    expect run_command("--apply m 't/US/2025 백업본/Nova'") == printed(0, ["no copies found"])
    expect backups_are_old()
    expect names_in_records() == ["1.txt", "2.txt", "README.txt"]
  })
}

test "backups are skipped if TREE is given by way of a link inside itself" with scenarios {
  with_three_backups(() => {
    link("t/US/Acme/up", to: "t/US")
    expect run_command("--apply m t/US/Acme/up") == printed(0, [
      "replaced  t/US/Acme/up/Acme/a.txt: old.txt -> us.txt (USA)",
      "recorded as run 1",
      "1 replaced",
    ])
    expect backups_are_old() and text_of("t/US/Acme/a.txt") == us_sheet
  })
}

test "a skip name matches a folder's whole name, and hides the shipments below it" with scenarios {
  paths: List<Str> = [
    "t/JP/backup",
    "t/US/BACKUP/a.txt",
    "t/US/BACKUP/shipped/a.txt",
    "t/US/Old 2024/a.txt",
    "t/US/backups/a.txt",
    "t/US/shipped/backup/a.txt",
  ]
  with_copies("skip folder backup\nskip folder \"old ????\"", paths, () => {
    expect run_command("m t") == printed(1, [
      "finished  t/US/shipped: left as it was shipped",
      "outdated  t/JP/backup: old.txt -> jp.txt (Japan)",
      "outdated  t/US/backups/a.txt: old.txt -> us.txt (USA)",
      "2 outdated, 1 finished",
    ])
  })
}

test "without a drive line, TREE's own name and those above it skip nothing" with scenarios {
  with_copies(skip_line, ["t/백업/US/a.txt", "t/백업/US/.svn/a.txt"], () => {
    expect run_command("m {each("t/백업", "t/백업/US")}")
      == warned(1, ["outdated  t/백업/US/a.txt: old.txt -> us.txt (USA)", "1 outdated"])
  })
}

test "a comma between skip names is refused" with scenarios {
  with_copies("skip folder .svn, backup", ["t/US/.svn/a.txt"], () => {
    expect run_command("--apply m t") == refused(
      `m/history.txt:4: ".svn," has a comma: put spaces between names, or ? for a real comma`
    )
    expect text_of("t/US/.svn/a.txt") == old_sheet
  })
}

fn replaced(path: Str) -> CommandResult {
  printed(0, ["replaced  {path}: sheet -> sheet-us2 (USA)", "recorded as run 1", "1 replaced"])
}

test "nothing in a skipped folder is read, reported or cleared away" with scenarios {
  files: [(Str, Str)] = [
    ("t/US/backup/.supersede-0000000000000001.new", ""),
    ("t/US/backup/.supersede-0000000000000002.swap", "an edit"),
    ("t/US/backup/1/DONE", ""),
    ("t/US/backup/2/{marker_in_cp949()}", ""),
    ("t/US/backup/closed", sheet),
  ]
  with_backups(files, () => {
    set_mode("t/US/backup/closed", 0)
    expect run_command("m t") == previewed(0, ["no copies found"], met: ["DONE"])
    expect run_command("--apply m t") == printed(0, ["no copies found"])
    expect names_in_tree().size == files.size
  })
}

test "a backup's hard link keeps its bytes when the copy is replaced" with scenarios {
  with_backups([("t/US/backup/a", sheet)], () => {
    hard_link("t/US/a", to: "t/US/backup/a")
    expect run_command("--apply m t") == replaced("t/US/a")
    expect text_of("t/US/backup/a") == sheet
  })
}

test "a skipped folder that's named as a marker still finishes its parent" with scenarios {
  with_backups([("t/US/a", sheet), ("t/US/DONE/a", sheet)], () => {
    edit_history("backup", "DONE")
    expect run_command("--apply m t")
      == printed(0, ["finished  t/US: left as it was shipped", "1 finished"])
  })
}

test "only the real names below the drive's top skip a folder" with scenarios {
  with_backups([("t/US/a", sheet)], () => {
    edit_history("skip folder backup", "skip folder backup t here")
    tree = each("backup", "t/미국/backup", "t/US/backup/up")
    link(tree, to: "t/US")
    expect run_command("--apply m {tree}") == replaced("{tree}/a")
  })
}

test "a TREE that's really in a skipped folder has no copies, whatever else is so" with scenarios {
  with_backups([("t/US/backup/1/a", sheet), ("t/JP/a", sheet)], () => {
    link("t/US/docs", to: "t/US/backup/1")
    write_file(each("t/US/invoice", "t/US/DONE", "t/US/backup/1/DONE"), "")
    set_mode(each("t/JP", "t/US"), each(0o755, 0o100))
    expect run_command("--apply m {each("t/US/backup", "t/US/backup/1", "t/US/docs")}")
      == printed(0, ["no copies found"])
  })
}

fn held_back_by(path: Str) -> CommandResult {
  stderr = "supersede: warning: a skipped folder holds copies back: {path}: access is denied\n"
  CommandResult { ..printed(1, [held_line, "1 held"]), stderr }
}

test "a skipped folder that can't be listed gets no line, but may hide a shipment's link"
    with scenarios {
  with_backups([("t/US/a", sheet)], () => {
    link("t/backup/shipped/a", to: "t/US/a")
    closed = each("t/backup", "t/backup/shipped")
    set_mode(closed, 0o100)
    expect run_command("--apply m t") == held_back_by(closed)
    expect run_command("--apply m t/US") == held_back_by("/here/{closed}")
    expect text_of("t/backup/shipped/a") == sheet

    write_file("t/US/a", sheet_us2)
    expect run_command("--apply m t") == printed(0, ["1 current"])
  })
}

test "a shipment's link that can't be followed only gets a line outside the skipped folders"
    with scenarios {
  with_backups([("t/US/a", sheet), ("private/a", "")], () => {
    (path, is_skipped) = each(("t/JP/backup/shipped/a", true), ("t/JP/shipped/backup", false))
    link(path, to: "private/a")
    set_mode("private", 0)
    expect run_command("--apply m t/US")
      == if is_skipped {
        held_back_by("/here/{path}")
      } else {
        printed(3, ["failed    /here/{path}: access is denied", held_line, "1 held, 1 failed"])
      }
  })
}

test "a closed folder that's skipped gets no line even if a shipment links to it" with scenarios {
  with_backups([("t/US/a", sheet), ("t/backup/a", sheet)], () => {
    link("t/shipped", to: "t/backup")
    set_mode("t/backup", 0o100)
    result = run_command("--apply m t")
    expect result.exit_code == 1 and result.stdout == "{held_line}\n1 held\n"
  })
}

test "an undo reports what failed in a skipped folder, and works in a TREE that's skipped"
    with scenarios {
  with_records([("t/US/backup/a", sheet), ("t/backup/invoice", "")], () => {
    expect run_command("--apply m t") == replaced("t/US/backup/a")
    edit_history("drive", "skip folder backup\ndrive")

    set_mode("t/backup", 0o100)
    expect run_command("--apply --undo 1 m t") == printed(3, [
      "failed    t/backup: access is denied",
      "held      t/US/backup/a: sheet-us2, but a shipment may link to it from what couldn't be read",
      "1 held, 1 failed",
    ])

    set_mode("t/backup", 0o755)
    expect run_command("--apply --undo 1 m t/US/backup")
      == printed(0, ["restored  t/US/backup/a: sheet-us2 -> sheet", "1 restored"])
  })
}

test "a folder that becomes a backup while a successor is being written keeps its bytes"
    with scenarios {
  set_time_limit(120s)
  with_backups([("t/US/Acme/a", sheet)], () => {
    (_, is_in_time) = interrupted("--apply m {each("t", "t/US/Acme")}", () => {
      is_early = is_before_trade("t/US/Acme/a", sheet)
      move("t/US/Acme", "t/US/backup")
      make_folder("t/US/Acme")
      is_early
    }) else return

    if is_in_time { expect text_of("t/US/backup/a") == sheet }
  })
}
