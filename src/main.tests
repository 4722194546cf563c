// These tests run the real main on a simulated machine.
import file_details
import server/scenarios {
  CommandResult, main_host, read_file, run_command, start_command, write_file,
}
import ./runs/scene {
  hard_link, held_line, label_us, link, move, names_in_tree, previewed, printed, relative_link,
  set_mode, sheet, sheet_jp, sheet_us, sheet_us2, text_of, with_files,
}

test "copies are found under any name, and each is reported with its successor" with scenarios {
  files: [(Str, Str)] = [
    ("t/Acme/art.svg", label_us),
    ("t/Acme/전성분.txt", sheet),
    ("t/Acme/선적완료/전성분.txt", sheet),
    ("t/Nova/a", sheet),
    ("t/일본/Sakura/INCI final (2)", sheet),
    ("t/일본/Sakura/invoice", "1,000 jars"),
    ("t/일본/Ume/a", sheet_us),
  ]
  with_files(files, () => {
    expect run_command("m t")
      == previewed(
        1,
        [
          "finished  t/Acme/선적완료: left as it was shipped",
          "outdated  t/Acme/전성분.txt: sheet -> sheet-us2 (USA)",
          "unclear   t/Nova/a: sheet, but nothing gives its market",
          "outdated  t/일본/Sakura/INCI final (2): sheet -> sheet-jp (Japan)",
          `unclear   t/일본/Ume/a: sheet-us, but its market is in doubt: "일본" says Japan, "a" says USA`,
          "2 outdated, 2 unclear, 1 current, 1 finished",
        ],
        met: ["*선적완료*"],
      )
  })
}

test "a tree with nothing to do exits with 0" with scenarios {
  with_files([("t/US/a", sheet_us2), ("empty/a", "")], () => {
    expect run_command("m t") == previewed(0, ["1 current"])
    expect run_command("m empty") == previewed(0, ["no copies found"])
  })
}

test "a neighbor that can't be read is reported, and leaves the market unclear" with scenarios {
  with_files([("t/US/a", sheet), ("t/US/b", sheet_jp)], () => {
    set_mode("t/US/b", 0)
    expect run_command("m t") == previewed(3, [
      `unclear   t/US/a: sheet, but its market is in doubt: "US" says USA, "b" can't be read`,
      "failed    t/US/b: access is denied",
      "1 unclear, 1 failed",
    ])
  })
}

test "a file's name can't forge a line" with scenarios {
  with_files([("t/a\ncurrent", sheet)], () => {
    expect run_command("m t").stdout.lines().size == 2
  })
}

test "a run that can't start says why, and exits with 2" with scenarios {
  (arguments, message) = each(
    ("m missing", "missing: no such file or folder"),
    ("t m", "t/history.txt: no such file or folder"),
    ("m m", "TREE can't be inside MASTERS, since nothing there may change"),
  )
  with_files([("t/a", sheet)], () => {
    expect run_command(arguments)
      == CommandResult { exit_code: 2, stderr: "supersede: {message}\n" }
  })
}

test "a run stops if its report is lost" with scenarios {
  with_files([("t/a", sheet)], () => {
    process = start_command("m t")
    process.close_output()
    expect process.wait_for_exit(1m) == 3
  })
}

test "only --apply replaces a copy, which keeps its name and its mode" with scenarios {
  with_files([("t/US/a", sheet), ("t/JP/a", sheet), ("t/Nova/a", sheet)], () => {
    set_mode("t/US/a", 0o440)
    expect run_command("m t").exit_code == 1
    expect read_file("t/US/a") == sheet

    expect run_command("--apply m t") == printed(1, [
      "replaced  t/JP/a: sheet -> sheet-jp (Japan)",
      "unclear   t/Nova/a: sheet, but nothing gives its market",
      "replaced  t/US/a: sheet -> sheet-us2 (USA)",
      "2 replaced, 1 unclear",
    ])
    expect read_file("t/US/a") == sheet_us2 and read_file("t/JP/a") == sheet_jp
    expect read_file("t/Nova/a") == sheet
    expect main_host().run_function(() => file_details.metadata("t/US/a", false)?.mode) == 0o440
    expect names_in_tree() == ["JP/a", "Nova/a", "US/a"]
  })
}

test "a shipment and a master keep their bytes when a hard link to them is updated" with scenarios {
  with_files([("t/US/1/DONE", ""), ("t/JP/invoice", "")], () => {
    main_host().edit_disk(disk => disk.supports_swaps = each(true, false))
    for path in ["t/US/a", "t/US/1/a", "t/JP/a"] { hard_link(path, to: "m/sheet") }

    expect run_command("--apply m t").exit_code == 0
    expect read_file("t/US/a") == sheet_us2 and read_file("t/JP/a") == sheet_jp

    expect text_of("t/US/1/a") == sheet and text_of("m/sheet") == sheet
  })
}

test "a copy that someone has open for writing is left" with scenarios {
  with_files([("t/US/a", sheet)], () => {
    file = main_host().run_function(() => io.open_to_write("t/US/a"))
    expect run_command("--apply m t") == printed(3, ["failed    t/US/a: it's busy", "1 failed"])
    expect read_file(file.name) == sheet and names_in_tree() == ["US/a"]
  })
}

test "what a crash left is removed, unless it holds someone's edit" with scenarios {
  files: [(Str, Str)] = [
    ("t/.supersede-0000000000000001.new", "Snail cr"),
    ("t/.supersede-0000000000000002.swap", sheet),
    ("t/.supersede-0000000000000003.swap", "an edit"),
    ("t/.supersede-notes.new", "not ours"),
  ]
  with_files(files, () => {
    lines: List<Str> = [
      "rescued   t/.supersede-0000000000000003.swap: "
        + "someone saved this over a copy while it was being replaced",
      "1 rescued",
    ]
    expect run_command("m t") == previewed(1, lines) and names_in_tree().size == 4
    expect run_command("--apply m t") == printed(1, lines)
    expect names_in_tree() == [".supersede-0000000000000003.swap", ".supersede-notes.new"]
  })
}

test "an edited copy is left, and reported with its nearest edition" with scenarios {
  edited = sheet_us.replace("0.1%", "0.2%")
  with_files(
    [("t/US/a", edited), ("t/US/b", sheet_jp + "確認済\n"), ("t/US/shipped/a", edited)],
    () => {
      expect run_command("--apply m t") == printed(1, [
        "finished  t/US/shipped: left as it was shipped",
        "edited    t/US/a: 92% like sheet-us",
        "edited    t/US/b: 90% like sheet-jp",
        "2 edited, 1 finished",
      ])
      expect read_file("t/US/a") == edited
    },
  )
}

test "nothing is replaced while a shipment's links may be hidden" with scenarios {
  (path, closed) = each(
    ("t/US/shipped/a", "t/US/shipped"),
    ("t/US/shipped/1/a", "t/US/shipped/1"),
    ("t/US/marked/a", "t/US/marked"),
    ("t/US/2026/shipped/a", "t/US/2026"),
  )
  files: [(Str, Str)] = [("t/US/a", sheet), ("t/US/marked/DONE", ""), ("{path}.txt", "")]
  with_files(files, () => {
    link(path, to: "t/US/a")
    set_mode(closed, 0o100)

    result = run_command("--apply m t")
    expect text_of(system.any_path(path)) == sheet
    expect result.exit_code == 3
    expect result.stdout.lines().filter(line => not line.starts_with("finished")).first_items(2)
      == ["failed    {closed}: access is denied", held_line]
  })
}

test "nothing is replaced while a shipment's link can't be followed" with scenarios {
  with_files([("t/US/a", sheet), ("t/shipped/x", ""), ("private/x", "")], () => {
    link("t/shipped/a", to: "private/a")
    link("private/a", to: "t/US/a")
    set_mode("private", 0)

    expect run_command("--apply m t") == printed(3, [
      "finished  t/shipped: left as it was shipped",
      "failed    /here/t/shipped/a: access is denied",
      held_line,
      "1 held, 1 failed, 1 finished",
    ])
    expect read_file("t/US/a") == sheet
  })
}

test "a shipment keeps its bytes if its links come back from a folder that isn't searched"
    with scenarios {
  (masters, away) = each(("m", "archive/17"), ("t/m", "t/m/17"))
  with_files([("t/US/a", sheet), ("{away}/invoice", "")], () => {
    if masters == "t/m" {
      for name in main_host().run_function(() => io.list_names("m")) {
        move("m/{name}", "t/m/{name}")
      }
    }

    link("t/US/shipped", to: away)
    link("{away}/a", to: "t/US/a")

    expect run_command("--apply {masters} t")
      == printed(1, ["linked    t/US/a: sheet, but a finished shipment links to it", "1 linked"])
    expect text_of("t/US/shipped/a") == sheet
  })
}

test "nothing is replaced while a shipment links to a folder that can't be listed" with scenarios {
  with_files([("t/US/a", sheet), ("archive/17/invoice", "")], () => {
    link("t/shipped", to: "archive")
    set_mode("archive/17", 0o100)

    expect run_command("--apply m t")
      == printed(3, ["failed    /here/archive/17: access is denied", held_line, "1 held, 1 failed"])
  })
}

test "nothing is replaced if a shipment's link ends at a path that's too long to spell"
    with scenarios {
  half = List.filled(9, "가".repeat(80)).join("/")
  with_files([("t/US/a", sheet), ("t/US/{half}/a", ""), ("far/{half}/a", sheet)], () => {
    move("far", "t/US/{half}/far")
    relative_link("t/US/{half}/on", to: "far/{half}")
    relative_link("t/shipped/a", to: "../US/{half}/on/a")

    expect text_of("t/shipped/a") == sheet
    result = run_command("--apply m t")
    expect text_of("t/shipped/a") == sheet
    expect result.exit_code == 3 and result.stdout.lines().has(held_line)
  })
}

test "a TREE that's reached through a shipment's link is finished" with scenarios {
  with_files([("t/work/US/a", sheet), ("t/shipped/invoice", "")], () => {
    relative_link("t/shipped/docs", to: "../work")
    expect run_command("--apply m t/shipped/docs")
      == printed(0, ["finished  t/shipped/docs: left as it was shipped", "1 finished"])
    expect read_file("t/work/US/a") == sheet
  })
}

test "TREE's name is a sign of the market even if it's a link" with scenarios {
  with_files([("disk/a", sheet), ("disk/b", label_us)], () => {
    relative_link("일본", to: "disk")
    expect run_command("--apply m 일본") == printed(1, [
      `unclear   일본/a: sheet, but its market is in doubt: "일본" says Japan, "b" says USA`,
      "misfiled  일본/b: label-us isn't for Japan",
      "1 unclear, 1 misfiled",
    ])
  })
}

test "a shipment whose name has a backslash is finished" with scenarios {
  name = each(`sent\2026`, "出荷\u{ff3c}済")
  with_files([("t/US/{name}/a", sheet)], () => {
    write_file("m/history.txt", "{text_of("m/history.txt")}\nfinished folder '{name}'")
    expect run_command("--apply m t")
      == printed(0, ["finished  t/US/{name}: left as it was shipped", "1 finished"])
  })
}

test "a copy stays if another market's folder links to it" with scenarios {
  with_files([("t/US/a", sheet), ("t/JP/invoice", "")], () => {
    relative_link("t/JP/a", to: "../US/a")
    expect run_command("--apply m t") == printed(1, [
      `unclear   t/US/a: sheet, but its market is in doubt: "US" says USA, "JP/a" says Japan`,
      "1 unclear",
    ])
    expect text_of("t/JP/a") == sheet
  })
}

test "a link from the same market or to a closed folder stops nothing" with scenarios {
  with_files([("t/US/a", sheet), ("t/Nova/b", sheet), ("private/x", "")], () => {
    relative_link("t/for 미국", to: "US/a")
    relative_link("t/Nova/US docs", to: "../US")
    relative_link("t/US/b", to: "../Nova/b")
    relative_link("t/JP", to: "../private/x")
    set_mode("private", 0)

    expect run_command("--apply m t") == printed(1, [
      "unclear   t/Nova/b: sheet, but nothing gives its market",
      "replaced  t/US/a: sheet -> sheet-us2 (USA)",
      "1 replaced, 1 unclear",
    ])
  })
}

test "a link that names no market keeps a copy, even by way of a folder or of other links"
    with scenarios {
  target = each("../US", "../US/latest", "../미국")
  with_files([("t/US/a", sheet), ("t/Nova/invoice", ""), ("t/미국/invoice", "")], () => {
    relative_link("t/US/latest", to: "a")
    relative_link("t/미국/a", to: "../US/a")
    relative_link("t/Nova/docs", to: target)

    expect run_command("--apply m t") == printed(1, [
      `unclear   t/US/a: sheet, but its market is in doubt: "US" says USA, `
        + `"Nova/docs" links to it and names no market`,
      "1 unclear",
    ])
  })
}

test "a broken link outside the shipments stops nothing" with scenarios {
  with_files([("t/US/a", sheet)], () => {
    target = each("nothing", "link", "link/a", "x".repeat(300))
    relative_link("t/link", to: target)
    expect run_command("--apply m t")
      == printed(0, ["replaced  t/US/a: sheet -> sheet-us2 (USA)", "1 replaced"])
  })
}
