// A finished shipment keeps what its hard and symbolic links show. renames.tests moves such links
// during a run.
import io
import system
import server/scenarios { main_host, read_file, run_command }
import ./example_scene { after_mistake, buyers_texts, draft, drive_lines, old_sheet, with_history }
import ./scene {
  hard_link, held_line, link, move, printed, relative_link, set_mode, sheet, sheet_jp, sheet_us2,
  text_of, with_backups, with_files,
}

test "a shipment and a master keep their bytes when a hard link to them is updated" with scenarios {
  with_files([("t/US/1/DONE", ""), ("t/JP/invoice", "")], () => {
    main_host().edit_disk(disk => disk.supports_swaps = each(true, false))
    for path in ["t/US/a", "t/US/1/a", "t/JP/a"] { hard_link(path, to: "m/sheet") }

    expect run_command("--apply m t").exit_code == 0
    expect read_file("t/US/a") == sheet_us2 and read_file("t/JP/a") == sheet_jp

    expect text_of("t/US/1/a") == sheet and text_of("m/sheet") == sheet
  })
}

test "a shipment's hard link keeps its bytes when the copy is restored" with scenarios {
  after_mistake(() => {
    hard_link("t/US/shipped/a.txt", to: "t/US/Acme/a.txt")

    expect run_command("--apply --undo 1 m t").exit_code == 0
    expect buyers_texts().all(text => text == old_sheet) and text_of("t/US/shipped/a.txt") == draft
  })
}

test "a copy that a shipment links to isn't restored" with scenarios {
  after_mistake(() => {
    link("t/US/shipped/a.txt", to: "t/US/Acme/a.txt")
    expect run_command("--apply --undo 1 m t/US/Acme") == printed(1, [
      "linked    t/US/Acme/a.txt: draft.txt, but a finished shipment links to it",
      "1 linked",
    ])
    expect text_of("t/US/shipped/a.txt") == draft
  })
}

test "a run on one folder heeds a shipment's link from elsewhere on the drive" with scenarios {
  with_history(drive_lines, [("t/US/a.txt", old_sheet)], () => {
    link("t/shipped/a.txt", to: each("t/US/a.txt", "t/US"))
    expect run_command("--apply m t/US") == printed(1, [
      "linked    t/US/a.txt: old.txt, but a finished shipment links to it",
      "1 linked",
    ])
  })
}

test "a shipment keeps what it links to, even from a skipped folder or by way of one"
    with scenarios {
  with_backups([("t/US/a", sheet), ("t/backup/1/DONE", "")], () => {
    link("t/US/backup/a", to: "t/US/a")
    link(each("t/backup/shipped/a", "t/backup/1/a", "t/shipped"), to: each("t/US/a", "t/US/backup"))
    expect run_command("--apply m {each("t", "t/US")}")
      == printed(1, ["linked    t/US/a: sheet, but a finished shipment links to it", "1 linked"])
  })
}

test "a shipment keeps its bytes if its links come back from a folder that isn't searched"
    with scenarios {
  (masters, away) = each(("m", "archive/17"), ("t/m", "t/m/17"))
  with_files([("t/US/a", sheet), ("{away}/invoice", "")], () => {
    if masters == "t/m" {
      for name in main_host().run_function(() => io.list_names("m")) {
        move("m/{name}", "t/m/{name}")
      }
    }

    link("t/US/shipped", to: away)
    link("{away}/a", to: "t/US/a")

    expect run_command("--apply {masters} t")
      == printed(1, ["linked    t/US/a: sheet, but a finished shipment links to it", "1 linked"])
    expect text_of("t/US/shipped/a") == sheet
  })
}

test "a TREE that's reached through a shipment's link is finished" with scenarios {
  with_files([("t/work/US/a", sheet), ("t/shipped/invoice", "")], () => {
    relative_link("t/shipped/docs", to: "../work")
    expect run_command("--apply m t/shipped/docs")
      == printed(0, ["finished  t/shipped/docs: left as it was shipped", "1 finished"])
    expect read_file("t/work/US/a") == sheet
  })
}

test "nothing is replaced while a shipment's links may be hidden" with scenarios {
  (path, closed) = each(
    ("t/US/shipped/a", "t/US/shipped"),
    ("t/US/shipped/1/a", "t/US/shipped/1"),
    ("t/US/marked/a", "t/US/marked"),
    ("t/US/2026/shipped/a", "t/US/2026"),
  )
  files: [(Str, Str)] = [("t/US/a", sheet), ("t/US/marked/DONE", ""), ("{path}.txt", "")]
  with_files(files, () => {
    link(path, to: "t/US/a")
    set_mode(closed, 0o100)

    result = run_command("--apply m t")
    expect text_of(system.any_path(path)) == sheet
    expect result.exit_code == 3
    expect result.stdout.lines().filter(line => not line.starts_with("finished")).first_items(2)
      == ["failed    {closed}: access is denied", held_line]
  })
}

test "nothing is replaced while a shipment's link can't be followed" with scenarios {
  with_files([("t/US/a", sheet), ("t/shipped/x", ""), ("private/x", "")], () => {
    link("t/shipped/a", to: "private/a")
    link("private/a", to: "t/US/a")
    set_mode("private", 0)

    expect run_command("--apply m t") == printed(3, [
      "finished  t/shipped: left as it was shipped",
      "failed    /here/t/shipped/a: access is denied",
      held_line,
      "1 held, 1 failed, 1 finished",
    ])
    expect read_file("t/US/a") == sheet
  })
}

test "nothing is replaced while a shipment links to a folder that can't be listed" with scenarios {
  with_files([("t/US/a", sheet), ("archive/17/invoice", "")], () => {
    link("t/shipped", to: "archive")
    set_mode("archive/17", 0o100)

    expect run_command("--apply m t")
      == printed(3, ["failed    /here/archive/17: access is denied", held_line, "1 held, 1 failed"])
  })
}

test "nothing is replaced if a shipment's link ends at a path that's too long to spell"
    with scenarios {
  half = List.filled(9, "가".repeat(80)).join("/")
  with_files([("t/US/a", sheet), ("t/US/{half}/a", ""), ("far/{half}/a", sheet)], () => {
    move("far", "t/US/{half}/far")
    relative_link("t/US/{half}/on", to: "far/{half}")
    relative_link("t/shipped/a", to: "../US/{half}/on/a")

    expect text_of("t/shipped/a") == sheet
    result = run_command("--apply m t")
    expect text_of("t/shipped/a") == sheet
    expect result.exit_code == 3 and result.stdout.lines().has(held_line)
  })
}
