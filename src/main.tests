// These tests run the real main on a simulated machine.
import file_details
import server/scenarios {
  CommandResult, main_host, read_file, run_command, start_command, write_file,
}
import ./runs/scene {
  label_us, names_in_tree, previewed, printed, relative_link, set_mode, sheet, sheet_jp, sheet_us,
  sheet_us2, text_of, with_files,
}

test "copies are found under any name, and each is reported with its successor" with scenarios {
  files: [(Str, Str)] = [
    ("t/Acme/art.svg", label_us),
    ("t/Acme/전성분.txt", sheet),
    ("t/Acme/선적완료/전성분.txt", sheet),
    ("t/Nova/a", sheet),
    ("t/일본/Sakura/INCI final (2)", sheet),
    ("t/일본/Sakura/invoice", "1,000 jars"),
    ("t/일본/Ume/a", sheet_us),
  ]
  with_files(files, () => {
    expect run_command("m t")
      == previewed(
        1,
        [
          "finished  t/Acme/선적완료: left as it was shipped",
          "outdated  t/Acme/전성분.txt: sheet -> sheet-us2 (USA)",
          "unclear   t/Nova/a: sheet, but nothing gives its market",
          "outdated  t/일본/Sakura/INCI final (2): sheet -> sheet-jp (Japan)",
          `unclear   t/일본/Ume/a: sheet-us, but its market is in doubt: "일본" says Japan, "a" says USA`,
          "2 outdated, 2 unclear, 1 current, 1 finished",
        ],
        met: ["*선적완료*"],
      )
  })
}

test "a tree with nothing to do exits with 0" with scenarios {
  with_files([("t/US/a", sheet_us2), ("empty/a", "")], () => {
    expect run_command("m t") == previewed(0, ["1 current"])
    expect run_command("m empty") == previewed(0, ["no copies found"])
  })
}

test "a neighbor that can't be read is reported, and leaves the market unclear" with scenarios {
  with_files([("t/US/a", sheet), ("t/US/b", sheet_jp)], () => {
    set_mode("t/US/b", 0)
    expect run_command("m t") == previewed(3, [
      `unclear   t/US/a: sheet, but its market is in doubt: "US" says USA, "b" can't be read`,
      "failed    t/US/b: access is denied",
      "1 unclear, 1 failed",
    ])
  })
}

test "a file's name can't forge a line" with scenarios {
  with_files([("t/a\ncurrent", sheet)], () => {
    expect run_command("m t").stdout.lines().size == 2
  })
}

test "a run that can't start says why, and exits with 2" with scenarios {
  (arguments, message) = each(
    ("m missing", "missing: no such file or folder"),
    ("t m", "t/history.txt: no such file or folder"),
    ("m m", "TREE can't be inside MASTERS, since nothing there may change"),
  )
  with_files([("t/a", sheet)], () => {
    expect run_command(arguments)
      == CommandResult { exit_code: 2, stderr: "supersede: {message}\n" }
  })
}

test "a run stops if its report is lost" with scenarios {
  with_files([("t/a", sheet)], () => {
    process = start_command("m t")
    process.close_output()
    expect process.wait_for_exit(1m) == 3
  })
}

test "only --apply replaces a copy, which keeps its name and its mode" with scenarios {
  with_files([("t/US/a", sheet), ("t/JP/a", sheet), ("t/Nova/a", sheet)], () => {
    set_mode("t/US/a", 0o440)
    expect run_command("m t").exit_code == 1
    expect read_file("t/US/a") == sheet

    expect run_command("--apply m t") == printed(1, [
      "replaced  t/JP/a: sheet -> sheet-jp (Japan)",
      "unclear   t/Nova/a: sheet, but nothing gives its market",
      "replaced  t/US/a: sheet -> sheet-us2 (USA)",
      "2 replaced, 1 unclear",
    ])
    expect read_file("t/US/a") == sheet_us2 and read_file("t/JP/a") == sheet_jp
    expect read_file("t/Nova/a") == sheet
    expect main_host().run_function(() => file_details.metadata("t/US/a", false)?.mode) == 0o440
    expect names_in_tree() == ["JP/a", "Nova/a", "US/a"]
  })
}

test "a copy that someone has open for writing is left" with scenarios {
  with_files([("t/US/a", sheet)], () => {
    file = main_host().run_function(() => io.open_to_write("t/US/a"))
    expect run_command("--apply m t") == printed(3, ["failed    t/US/a: it's busy", "1 failed"])
    expect read_file(file.name) == sheet and names_in_tree() == ["US/a"]
  })
}

test "what a crash left is removed, unless it holds someone's edit" with scenarios {
  files: [(Str, Str)] = [
    ("t/.supersede-0000000000000001.new", "Snail cr"),
    ("t/.supersede-0000000000000002.swap", sheet),
    ("t/.supersede-0000000000000003.swap", "an edit"),
    ("t/.supersede-notes.new", "not ours"),
  ]
  with_files(files, () => {
    lines: List<Str> = [
      "rescued   t/.supersede-0000000000000003.swap: "
        + "someone saved this over a copy while it was being replaced",
      "1 rescued",
    ]
    expect run_command("m t") == previewed(1, lines) and names_in_tree().size == 4
    expect run_command("--apply m t") == printed(1, lines)
    expect names_in_tree() == [".supersede-0000000000000003.swap", ".supersede-notes.new"]
  })
}

test "an edited copy is left, and reported with its nearest edition" with scenarios {
  edited = sheet_us.replace("0.1%", "0.2%")
  with_files(
    [("t/US/a", edited), ("t/US/b", sheet_jp + "確認済\n"), ("t/US/shipped/a", edited)],
    () => {
      expect run_command("--apply m t") == printed(1, [
        "finished  t/US/shipped: left as it was shipped",
        "edited    t/US/a: 92% like sheet-us",
        "edited    t/US/b: 90% like sheet-jp",
        "2 edited, 1 finished",
      ])
      expect read_file("t/US/a") == edited
    },
  )
}

test "TREE's name is a sign of the market even if it's a link" with scenarios {
  with_files([("disk/a", sheet), ("disk/b", label_us)], () => {
    relative_link("일본", to: "disk")
    expect run_command("--apply m 일본") == printed(1, [
      `unclear   일본/a: sheet, but its market is in doubt: "일본" says Japan, "b" says USA`,
      "misfiled  일본/b: label-us isn't for Japan",
      "1 unclear, 1 misfiled",
    ])
  })
}

test "a shipment whose name has a backslash is finished" with scenarios {
  name = each(`sent\2026`, "出荷\u{ff3c}済")
  with_files([("t/US/{name}/a", sheet)], () => {
    write_file("m/history.txt", "{text_of("m/history.txt")}\nfinished folder '{name}'")
    expect run_command("--apply m t")
      == printed(0, ["finished  t/US/{name}: left as it was shipped", "1 finished"])
  })
}
