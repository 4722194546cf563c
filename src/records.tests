// Runs the real main on a simulated machine, with a records line in the history.
import server/scenarios { main_host, run_command, write_file }
import ./scene {
  edit_history, link, printed, refused, set_mode, sheet, sheet_us2, text_of, with_records,
}

fn names_in_records() -> List<Text> { main_host().run_function(() => io.list_names("r")) }

test "the records have to be in a folder outside the masters and the drive" with scenarios {
  inside = "it has to be outside MASTERS and the drive"
  (path, reason) = each(
    ("runs", inside),
    (".", inside),
    ("/here/t", inside),
    ("../t/JP", inside),
    ("../to-drive", inside),
    ("../to-masters", inside),
    ("../missing", "no such file or folder"),
    ("../notes", "it isn't a folder"),
  )
  with_records([("t/US/a", sheet), ("t/JP/x", ""), ("m/runs/x", ""), ("notes", "")], () => {
    link("to-drive", to: "t/JP")
    link("to-masters", to: "m/runs")
    edit_history("records ../r", "records {path}")
    expect run_command(each("m t", "--apply m t/US")) == refused("records {path}: {reason}")
    expect text_of("t/US/a") == sheet
  })
}

test "a record gives the time, and each copy's path on the drive, market and editions"
    with scenarios {
  with_records([("t/미국/Acme/전성분", sheet), ("t/미국/b", sheet_us2), ("t/JP/a", sheet)], () => {
    expect run_command("--apply m t/미국") == printed(0, [
      "replaced  t/미국/Acme/전성분: sheet -> sheet-us2 (USA)",
      "recorded as run 1",
      "1 replaced, 1 current",
    ])

    record = text_of("r/1.txt")
    [first, entry, last] = record.lines() else panic("it has three lines")
    minute = "{Clock.now()}".first_bytes("2027-01-09T02:15".size)
    expect first.starts_with("{heading}{minute}") and last.starts_with("{ending}{minute}")
    expect entry.starts_with(
      `{"path":"미국/Acme/전성분","market":"USA","old_edition":"sheet","new_edition":"sheet-us2",`
    )
  })
}

test "a preview, or an apply that has nothing to replace, writes no record" with scenarios {
  with_records([("t/US/a", sheet), ("t/Nova/a", sheet)], () => {
    expect not run_command(each("m t", "--apply m t/Nova")).stdout.contains("recorded")
    expect names_in_records().is_empty()
  })
}

test "a record's number is one more than the highest, whatever else is there" with scenarios {
  (others, number) = each(
    ("README.txt 007.txt 0.txt -3.txt +4.txt 5 6.txt.bak .txt 99999999999999999999.txt", 1),
    ("1.txt 2.txt", 3),
    ("9.txt 10.txt 2.txt", 11),
  )
  with_records([("t/US/a", sheet)], () => {
    for name in others.words() { write_file("r/{name}", "a note") }
    expect run_command("--apply m t").stdout.ends_with("recorded as run {number}\n1 replaced\n")
    expect text_of("r/{name_of(number)}").contains("US/a")
    for name in others.words() { expect text_of("r/{name}") == "a note" }
  })
}

test "a copy that can't be recorded stays" with scenarios {
  with_records([("t/US/a", sheet)], () => {
    (mode, name) = each((0o555, "r/1.txt"), (0, "r"))
    set_mode("r", mode)
    expect run_command("m t").exit_code == 1
    expect run_command("--apply m t")
      == printed(3, ["failed    t/US/a: /here/{name}: access is denied", "1 failed"])
    expect text_of("t/US/a") == sheet
  })
}

test "a copy stays if the numbers have run out" with scenarios {
  with_records([("t/US/a", sheet), ("r/{Int.max_value()}.txt", "")], () => {
    expect run_command("--apply m t").exit_code == 3
    expect text_of("t/US/a") == sheet
  })
}

test "the records may be behind a link, or above the drive, and MASTERS may be in TREE"
    with scenarios {
  (path, record) = each(("/here/r/", "r/1.txt"), ("../out", "r/1.txt"), ("../..", "1.txt"))
  with_records([("t/US/a", sheet)], () => {
    link("t/out", to: "r")
    edit_history("drive ../t\nrecords ../r", "drive ..\nrecords {path}")
    main_host().run_function(() => io.rename("m", "t/m"))
    expect run_command("--apply t/m t").exit_code == 0
    expect text_of(system.any_path(record)).contains("US/a")
  })
}
