// Runs the real main on a simulated machine, to undo what an earlier run recorded.
import file_details
import io
import system
import tasks
import unicode
import server/scenarios { main_host, power_loss, run_command, write_file }
import ./example_scene {
  after_mistake, buyers_texts, draft, history_with_records, jp_sheet, old_sheet, us_sheet,
  usual_editions, warned, with_example, write_history,
}
import ./pausing { interrupted, is_before_trade, save_edit }
import ./scene {
  edit_history, hard_link, link, marker_in_cp949, move, names_in_records, names_in_tree, previewed,
  printed, refused, set_mode, sheet, sheet_us, sheet_us2, text_of, with_records,
}

test "a mistaken run is undone, and the corrected one is recorded after it" with scenarios {
  after_mistake(() => {
    note = "Call Nova about the price\n"
    write_history(usual_editions)
    write_file("t/US/Nova/a.txt", note)
    write_file("t/US/PO7/SHIPPED.txt", "by sea\n")
    changed = "changed   t/US/Nova/a.txt: it's no longer draft.txt"
    finished = "finished  t/US/PO7/a.txt: left as it was shipped"

    expect run_command("--undo 1 m t") == warned(1, [
      "undoable  t/JP/Sakura/a.txt: us.txt -> old.txt",
      "undoable  t/JP/Ume/a.txt: us.txt -> old.txt",
      "undoable  t/US/Acme/a.txt: draft.txt -> old.txt",
      changed,
      finished,
      "3 undoable, 1 changed, 1 finished",
    ])

    expect buyers_texts() == [us_sheet, us_sheet, draft, note, draft]

    expect run_command("--apply --undo 1 m t/JP") == printed(0, [
      "restored  t/JP/Sakura/a.txt: us.txt -> old.txt",
      "restored  t/JP/Ume/a.txt: us.txt -> old.txt",
      "2 restored",
    ])
    expect buyers_texts() == [old_sheet, old_sheet, draft, note, draft]

    expect run_command("--apply --undo 1 m t") == printed(1, [
      "restored  t/US/Acme/a.txt: draft.txt -> old.txt",
      changed,
      finished,
      "1 restored, 1 changed, 2 original, 1 finished",
    ])
    expect buyers_texts() == [old_sheet, old_sheet, old_sheet, note, draft]
    expect names_in_records() == ["1.txt", "README.txt"]

    expect run_command("--apply m t") == printed(0, [
      "finished  t/US/PO7: left as it was shipped",
      "replaced  t/JP/Sakura/a.txt: old.txt -> jp.txt (Japan)",
      "replaced  t/JP/Ume/a.txt: old.txt -> jp.txt (Japan)",
      "replaced  t/US/Acme/a.txt: old.txt -> us.txt (USA)",
      "recorded as run 2",
      "3 replaced, 1 finished",
    ])

    write_history("edition us.txt for USA\nedition jp.txt for Japan")
    expect run_command("--apply --undo 2 m t/US")
      == printed(3, ["failed    t/US/Acme/a.txt: the history no longer has old.txt", "1 failed"])
    expect run_command("--apply --undo 37 m t")
      == refused("can't undo run 37: /here/r/37.txt: no such file or folder")
    expect buyers_texts() == [jp_sheet, jp_sheet, us_sheet, note, draft]
    expect names_in_records() == ["1.txt", "2.txt", "README.txt"]
  })
}

// Runs a scene after run 1 has replaced a copy of `sheet` at each of these paths.
fn after_run(paths: [Str], scene: fn()) {
  with_records([], () => {
    for path in paths { write_file(path, sheet) }
    expect run_command("--apply m t").stdout.ends_with("run 1\n{paths.size} replaced\n")
    scene()
  })
}

fn undoable(path: Str) -> Text { "undoable  {path}: sheet-us2 -> sheet" }
fn changed(path: Str) -> Text { "changed   {path}: it's no longer sheet-us2" }

test "a preview takes the record's copies in TREE, in order of their paths" with scenarios {
  paths: List<Str> = ["t/US/A", "t/US/B-1/a", "t/US/B/a", "t/US/b\n"]
  after_run(paths + ["t/US 2/a", "t/JP/a"], () => {
    write_file("t/US/unlisted", sheet_us2)
    lines = paths.map(path => undoable(path.replace("\n", "\u{fffd}"))) + ["4 undoable"]
    expect run_command("--undo 1 m t/US") == previewed(1, lines.map(line => line[..]))
    expect text_of("t/US/A") == sheet_us2
  })
}

test "a TREE that has none of the record's copies has nothing to undo" with scenarios {
  after_run(["t/US/a"], () => {
    write_file("t/JP/a", sheet_us2)
    expect run_command("--undo 1 m t/JP") == previewed(0, ["no copies found"])
  })
}

test "a copy is changed if it or a folder above it is gone, or is something else" with scenarios {
  after_run(["t/US/Acme/a"], () => {
    path = each("t/US/Acme/a", "t/US/Acme", "t/US")
    move(path, "t/moved")
    match each("nothing", "link", "file", "folder") {
      "link" => link(path, to: "t/moved")
      "file" => write_file(path, sheet_us2.replace("4.0", "4.1"))
      "folder" => write_file("{path}/x", "")
      else => {}
    }

    expect run_command("--undo 1 m t") == previewed(1, [changed("t/US/Acme/a"), "1 changed"])
  })
}

test "a copy in a shipment is finished, even if it's gone or the shipment is above TREE"
    with scenarios {
  after_run(["t/US/1/docs/a"], () => {
    write_file(each("t/DONE", "t/US/1/DONE", "t/US/1/docs/DONE"), "")
    if each(true, false) { move("t/US/1/docs/a", "gone") }

    lines: List<Str> = ["finished  t/US/1/docs/a: left as it was shipped", "1 finished"]
    expect run_command("--undo 1 m {each("t", "t/US/1/docs")}")
      == previewed(0, lines, met: ["DONE"])
  })
}

test "a copy is held if its folder may be a finished shipment" with scenarios {
  after_run(["t/US/1/a"], () => {
    write_file("t/US/{marker_in_cp949()}", "")
    result = run_command("--undo 1 m t")
    expect result.exit_code == 1 and result.stdout.ends_with("can't be read\n1 held\n")
    expect result.stdout.starts_with("held      t/US/1/a: it may be in a finished shipment")
  })
}

test "a folder that can't be listed holds the copies that could be restored" with scenarios {
  after_run(["t/US/a", "t/US/b", "t/US/c", "t/US/closed/a"], () => {
    write_file("t/US/b", sheet)
    set_mode("t/US/c", 0)
    set_mode("t/US/closed", 0)
    expect run_command("--undo 1 m t") == previewed(3, [
      "failed    t/US/closed: access is denied",
      "held      t/US/a: sheet-us2, but a shipment may link to it from what couldn't be read",
      "failed    t/US/c: access is denied",
      "failed    t/US/closed/a: t/US/closed: access is denied",
      "1 held, 3 failed, 1 original",
    ])
  })
}

test "an undo is refused without a record that can be read" with scenarios {
  after_run(["t/US/a"], () => {
    write_file("r/2.txt", "a note\n")
    write_file("r/3.txt", text_of("r/1.txt"))
    set_mode("r/3.txt", 0)
    (number, reason) = each(
      (2, "line 1 of /here/r/2.txt can't be read"),
      (3, "/here/r/3.txt: access is denied"),
      (0, "/here/r/0.txt: no such file or folder"),
      (1, `the history has no "records" line`),
    )
    if number == 1 { edit_history("records ../r", "") }

    expect run_command("--undo {number} m t") == refused("can't undo run {number}: {reason}")
  })
}

fn restored(path: Str) -> Text { "restored  {path}: sheet-us2 -> sheet" }

fn drop_new_edition() { edit_history("edition sheet-us2 replaces sheet-us", "") }

test "a copy gets its bytes and keeps its mode, whatever has become of names and markets"
    with scenarios {
  after_run(["t/US/a"], () => {
    move("m/sheet", "m/first")
    write_file("m/sheet", "another document")
    write_file(
      "m/history.txt",
      "market Japan\nfinished marker X\ndrive ../t\nrecords ../r\nedition sheet\nedition first",
    )
    link("t/non-Japan/a", to: "t/US/a")
    set_mode("t/US/a", 0o440)

    expect run_command("--apply --undo 1 m t") == printed(0, [restored("t/US/a"), "1 restored"])
    expect text_of("t/US/a") == sheet
    expect main_host().run_function(() => file_details.metadata("t/US/a", false)?.mode) == 0o440
  })
}

test "an undo does what its preview says if TREE is given by way of a link that's inside it"
    with scenarios {
  after_run(["t/US/Acme/a"], () => {
    link("t/US/Acme/up", to: "t/US")
    path = "t/US/Acme/up/Acme/a"
    expect run_command("--undo 1 m t/US/Acme/up") == previewed(1, [undoable(path), "1 undoable"])
    expect run_command("--apply --undo 1 m t/US/Acme/up")
      == printed(0, [restored(path), "1 restored"])
    expect text_of("t/US/Acme/a") == sheet
  })
}

test "a copy that a later run replaced again is changed, until that run is undone" with scenarios {
  after_run(["t/US/a"], () => {
    write_file("m/sheet-us3", "a third edition")
    edit_history("drive", "edition sheet-us3 replaces sheet-us2\ndrive")
    expect run_command("--apply m t").exit_code == 0

    expect run_command("--apply --undo 1 m t") == printed(1, [changed("t/US/a"), "1 changed"])
    expect run_command("--apply --undo 2 m t").exit_code == 0
    expect run_command("--apply --undo 1 m t") == printed(0, [restored("t/US/a"), "1 restored"])
    expect text_of("t/US/a") == sheet
  })
}

test "a copy that has become a master isn't restored" with scenarios {
  after_run(["t/US/sheet-us2"], () => {
    edit_history("drive ../t\nrecords ../r", "drive ..\nrecords ../../r")
    move("t/US", "gone")
    move("m", "t/US")
    leftover = "t/US/.supersede-0000000000000001.new"
    write_file(leftover, "")

    expect run_command("--apply --undo 1 t/US t")
      == printed(1, [changed("t/US/sheet-us2"), "1 changed"])
    expect text_of("t/US/sheet-us2") == sheet_us2 and names_in_tree().has(leftover[2..])
  })
}

test "a copy that someone has open for writing isn't restored" with scenarios {
  after_run(["t/US/a"], () => {
    file = main_host().run_function(() => io.open_to_write("t/US/a"))
    expect run_command("--apply --undo 1 m t")
      == printed(3, ["failed    t/US/a: it's busy", "1 failed"])
    expect text_of(system.any_path(file.name)) == sheet_us2 and names_in_tree() == ["US/a"]
  })
}

test "an undo removes what a crash left, unless it holds someone's edit" with scenarios {
  after_run(["t/US/a"], () => {
    drop_new_edition()
    write_file("t/US/a", sheet)
    write_file("t/US/.supersede-0000000000000001.swap", sheet_us2)
    write_file("t/US/.supersede-0000000000000002.swap", "an edit")
    lines: List<Str> = [
      "rescued   t/US/.supersede-0000000000000002.swap: "
        + "someone saved this over a copy while it was being replaced",
      "1 rescued, 1 original",
    ]
    expect run_command("--undo 1 m t") == previewed(1, lines) and names_in_tree().size == 3
    expect run_command("--apply --undo 1 m t") == printed(1, lines)
    expect names_in_tree() == ["US/.supersede-0000000000000002.swap", "US/a"]
  })
}

test "whatever fails in an undo, the copy is whole, and the next finishes the work" with scenarios {
  set_time_limit(120s)
  after_run(["t/US/a"], () => {
    drop_new_edition()
    can_swap = each(true, false)
    main_host().edit_disk(disk => disk.supports_swaps = can_swap)
    hard_link("t/shipped/a", to: "t/US/a")
    main_host().run_function(() => io.sync_tree("."))

    result = simulate(() => run_command("--apply --undo 1 m t"))
    if result.exit_code == 0 { power_loss() }
    expect text_of("t/US/a") == sheet or (text_of("t/US/a") == sheet_us2 and result.exit_code != 0)

    expect run_command("--apply --undo 1 m t").exit_code == 0
    expect text_of("t/US/a") == sheet and text_of("t/shipped/a") == sheet_us2
    expect names_in_tree() == ["US/a", "shipped/a"]
  })
}

test "whatever fails in an apply, undoing its record gives back all that it replaced"
    with scenarios {
  set_time_limit(120s)
  with_records([("t/US/a", sheet), ("t/미국/b", sheet_us)], () => {
    main_host().run_function(() => io.sync_tree("."))
    _ = simulate(() => run_command("--apply m t"))
    power_loss()

    for name in names_in_records() {
      number = name.trim_suffix(".txt").to_int() else continue
      expect run_command("--apply --undo {number} m t").exit_code == 0
    }

    expect text_of("t/US/a") == sheet and text_of("t/미국/b") == sheet_us
  })
}

test "an edit that's saved at any moment of an undo is kept" with scenarios {
  set_time_limit(120s)
  after_run(["t/US/a"], () => {
    edited = sheet_us2.replace("70.0", "69.9")
    is_in_place = each(true, false)
    _ = interrupted("--apply --undo 1 m t", () => save_edit("t/US/a", edited, is_in_place))
      else return

    expect text_of("t/US/a") == edited and names_in_tree() == ["US/a"]
  })
}

test "a shipment that's finished while the old edition is being written keeps its bytes"
    with scenarios {
  set_time_limit(120s)
  after_run(["t/US/a"], () => {
    (_, is_in_time) = interrupted("--apply --undo 1 m t", () => {
      write_file("t/DONE", "")
      is_before_trade("t/US/a", sheet_us2)
    }) else return

    if is_in_time { expect text_of("t/US/a") == sheet_us2 }
  })
}

test "undos at the same time restore each copy once, beside an apply" with scenarios {
  set_time_limit(120s)
  after_run(["t/US/a", "t/US/b", "t/US/Acme/a"], () => {
    write_file("t/JP/a", sheet)
    commands = ["--apply --undo 1 m t", "--apply --undo 1 m t/US", "--apply m t/JP"]
    results = simulate(only: [], () => tasks.map_index(3, at => run_command(commands[at])))
    expect results.all(result => result.exit_code == 0)
    expect results.sum(result => result.stdout.count("restored  t/")) == 3
    expect results[2].stdout.ends_with("recorded as run 2\n1 replaced\n")
    expect [text_of("t/US/a"), text_of("t/US/b"), text_of("t/US/Acme/a")].all(text => text == sheet)
  })
}

test "an undo is refused while the drive line leads to another folder" with scenarios {
  with_example(history_with_records(usual_editions), [("t/US/a.txt", old_sheet)], () => {
    write_file("r/README.txt", "Records of past runs\n")
    for path in ["t/US/US/a.txt", "t2/US/a.txt"] { write_file(path, us_sheet) }
    expect run_command("--apply m t/US") == printed(0, [
      "replaced  t/US/a.txt: old.txt -> us.txt (USA)",
      "recorded as run 1",
      "1 replaced, 1 current",
    ])

    for (options, drive) in [("", "t/US"), ("--apply", "t/US"), ("--apply", "t2")] {
      write_history(usual_editions)
      edit_history("drive ../t", "drive ../{drive}")
      expect run_command("{options} --undo 1 m {drive}") == refused(
        "can't undo run 1: its drive was /here/t, but the history's drive is /here/{drive}"
      )
    }

    edit_history("drive ../t2", "drive ../t/US/..")
    expect run_command("--apply --undo 1 m t")
      == printed(0, ["restored  t/US/a.txt: us.txt -> old.txt", "1 restored"])
    expect text_of("t/US/a.txt") == old_sheet
    expect text_of("t/US/US/a.txt") == us_sheet and text_of("t2/US/a.txt") == us_sheet
  })
}

// Each of these folders can be the drive, by way of the link `drive`.
fn drives() -> List<Text> {
  cp949 = system.decode_file_name([0xc0, 0xcf])
  ["t", "t/US", "t2", "T", "x/t", "t ", "t\" at \n", "미국", unicode.nfd("미국"), "{cp949}/t"]
}

fn point_drive_at(folder: Str) {
  main_host().run_function(() => io.remove("drive"))
  link("drive", to: folder)
}

test "a run is undone on the folder that was its drive, and on no other" with scenarios {
  set_time_limit(120s)
  with_records([], () => {
    edit_history("drive ../t", "drive ../drive")
    (first, second) = (each(drives()), each(drives()))
    main_host().run_function(() => {
      for drive in drives() {
        io.make_folders(system.any_path("{drive}/US"))
        io.save(system.any_path("{drive}/US/a"), if drive == first { sheet } else { sheet_us2 })
      }
    })

    point_drive_at(first)
    expect run_command("--apply m drive").exit_code == 0
    point_drive_at(second)
    expect run_command("--undo 1 m drive").exit_code == if first == second { 1 } else { 2 }
    expect run_command("--apply --undo 1 m drive").exit_code == if first == second { 0 } else { 2 }
    for drive in drives() {
      is_restored = drive == first and drive == second
      expect text_of(system.any_path("{drive}/US/a")) == if is_restored { sheet } else { sheet_us2 }
    }
  })
}

test "a run is undone on a drive that has moved, once its record says so" with scenarios {
  after_run(["t/US/a"], () => {
    move("t", "새 드라이브")
    link("t", to: "새 드라이브")
    expect run_command("--apply --undo 1 m t") == refused(
      "can't undo run 1: its drive was /here/t, but the history's drive is /here/새 드라이브"
    )

    write_file("r/1.txt", text_of("r/1.txt").replace("/here/t", "/here/새 드라이브"))
    expect run_command("--apply --undo 1 m t") == printed(0, [restored("t/US/a"), "1 restored"])
  })
}

test "a record that an earlier build wrote is undone" with scenarios {
  record = [
    `supersede set out to replace these copies on the drive "/here/t" at 2027-01-09T08:33:36.4287Z`,
    `{"path":"US/a.txt","market":"USA","old_edition":"old.txt","new_edition":"us.txt",`
      + `"old_contents":{"size":50,"sha256":"MmjqWxl3qvXOsqvOSzTD0L9VRrcpqWhM9v+mk2cm/dY="},`
      + `"new_contents":{"size":22,"sha256":"1IsKh9kcrWzXFA6ONUBPG8P8f3fQ9liwjSCk6sitTzc="}}`,
    "The run ended at 2027-01-09T08:33:36.4305Z\n",
  ].join("\n")
  files: [(Str, Str)] = [("r/1.txt", record), ("t/US/a.txt", us_sheet)]
  with_example(history_with_records(usual_editions), files, () => {
    expect run_command("--apply --undo 1 m t")
      == printed(0, ["restored  t/US/a.txt: us.txt -> old.txt", "1 restored"])
    expect text_of("t/US/a.txt") == old_sheet
  })
}

test "a record from before they gave their drive is undone on today's" with scenarios {
  after_run(["t/US/a"], () => {
    (_, some(rest)) = text_of("r/1.txt").cut('\n') else panic("it has a heading")
    write_file(
      "r/1.txt",
      "supersede set out to replace these copies at 2027-01-08T09:00:00Z\n{rest}",
    )
    drive = each("t", "moved")
    if drive != "t" { move("t", drive) }

    edit_history("drive ../t", "drive ../{drive}")
    expect run_command("--apply --undo 1 m {drive}")
      == printed(0, [restored("{drive}/US/a"), "1 restored"])
  })
}
