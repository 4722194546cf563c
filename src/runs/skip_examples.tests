// The owner's own examples of skipped folders, run through the real main.
import system
import server/scenarios { run_command, write_file }
import ./example_scene {
  example_history, finished_line, old_copies, old_sheet, us_sheet, warned, with_example,
}
import ./scene { edit_history, link, names_in_records, printed, refused, text_of }

const skip_line = "skip folder .svn *백업*"

// Runs a scene with `lines` in the history, and a copy of old.txt at each of these paths.
fn with_copies(lines: Str, paths: [Str], scene: fn()) {
  with_example(example_history("{finished_line}\n{lines}"), old_copies(paths), scene)
}

const backups: List<Str> = ["t/US/2025 백업본/Nova/a.txt", "t/US/Acme/.svn/a.txt", "t/백업/a.txt"]

// Runs a scene on a drive with records, whose backups have old, edited and current copies.
fn with_three_backups(scene: fn()) {
  with_copies("drive ../t\nrecords ../r\n{skip_line}", backups + ["t/US/Acme/a.txt"], () => {
    write_file("r/README.txt", "Records of past runs\n")
    write_file("t/백업/b.txt", old_sheet.replace("70", "71"))
    write_file("t/백업/now/a.txt", us_sheet)
    scene()
  })
}

fn backups_are_old() -> Bool {
  backups.all(path => text_of(system.any_path(path)) == old_sheet)
}

test "backups are skipped, and an undo gets back what an earlier run replaced in them"
    with scenarios {
  with_three_backups(() => {
    expect run_command("m t")
      == warned(1, ["outdated  t/US/Acme/a.txt: old.txt -> us.txt (USA)", "1 outdated"])
    expect run_command("--apply m t") == printed(0, [
      "replaced  t/US/Acme/a.txt: old.txt -> us.txt (USA)",
      "recorded as run 1",
      "1 replaced",
    ])
    expect backups_are_old()
    expect text_of("r/1.txt").count("a.txt") == 1 and text_of("r/1.txt").contains("US/Acme/a.txt")

    edit_history(skip_line, "")
    expect run_command("--apply m t") == printed(1, [
      "replaced  t/US/2025 백업본/Nova/a.txt: old.txt -> us.txt (USA)",
      "replaced  t/US/Acme/.svn/a.txt: old.txt -> us.txt (USA)",
      "unclear   t/백업/a.txt: old.txt, but nothing gives its market",
      "edited    t/백업/b.txt: 57% like old.txt",
      "recorded as run 2",
      "2 replaced, 1 edited, 1 unclear, 2 current",
    ])

    edit_history("records ../r", "records ../r\n{skip_line}")
    expect run_command("--apply --undo 2 m t") == printed(0, [
      "restored  t/US/2025 백업본/Nova/a.txt: us.txt -> old.txt",
      "restored  t/US/Acme/.svn/a.txt: us.txt -> old.txt",
      "2 restored",
    ])
    expect backups_are_old()

    expect run_command("--apply m 't/US/2025 백업본/Nova'") == printed(0, ["no copies found"])
    expect backups_are_old()
    expect names_in_records() == ["1.txt", "2.txt", "README.txt"]
  })
}

test "backups are skipped if TREE is given by way of a link inside itself" with scenarios {
  with_three_backups(() => {
    link("t/US/Acme/up", to: "t/US")
    expect run_command("--apply m t/US/Acme/up") == printed(0, [
      "replaced  t/US/Acme/up/Acme/a.txt: old.txt -> us.txt (USA)",
      "recorded as run 1",
      "1 replaced",
    ])
    expect backups_are_old() and text_of("t/US/Acme/a.txt") == us_sheet
  })
}

test "a skip name matches a folder's whole name, and hides the shipments below it" with scenarios {
  paths: List<Str> = [
    "t/JP/backup",
    "t/US/BACKUP/a.txt",
    "t/US/BACKUP/shipped/a.txt",
    "t/US/Old 2024/a.txt",
    "t/US/backups/a.txt",
    "t/US/shipped/backup/a.txt",
  ]
  with_copies("skip folder backup\nskip folder \"old ????\"", paths, () => {
    expect run_command("m t") == printed(1, [
      "finished  t/US/shipped: left as it was shipped",
      "outdated  t/JP/backup: old.txt -> jp.txt (Japan)",
      "outdated  t/US/backups/a.txt: old.txt -> us.txt (USA)",
      "2 outdated, 1 finished",
    ])
  })
}

test "without a drive line, TREE's own name and those above it skip nothing" with scenarios {
  with_copies(skip_line, ["t/백업/US/a.txt", "t/백업/US/.svn/a.txt"], () => {
    expect run_command("m {each("t/백업", "t/백업/US")}")
      == warned(1, ["outdated  t/백업/US/a.txt: old.txt -> us.txt (USA)", "1 outdated"])
  })
}

test "a comma between skip names is refused" with scenarios {
  with_copies("skip folder .svn, backup", ["t/US/.svn/a.txt"], () => {
    expect run_command("--apply m t") == refused(
      `m/history.txt:4: ".svn," has a comma: put spaces between names, or ? for a real comma`
    )
    expect text_of("t/US/.svn/a.txt") == old_sheet
  })
}
