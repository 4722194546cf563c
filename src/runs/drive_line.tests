// With a drive line, a run on part of the drive heeds all of it.
import server/scenarios { read_file, run_command, write_file }
import ./example_scene {
  drive_lines, finished_line, in_doubt, jp_sheet, old_copies, old_sheet, us_sheet, with_history,
}
import ./scene { link, printed, refused, set_mode }

test "a run on one folder heeds the market that's named above it" with scenarios {
  files: [(Str, Str)] = [
    ("t/일본/Sakura/label.txt", us_sheet),
    ("t/일본/Sakura/sheet.txt", old_sheet),
  ]
  with_history(drive_lines, files, () => {
    expect run_command("--apply m t/일본/Sakura") == printed(1, [
      "misfiled  t/일본/Sakura/label.txt: us.txt isn't for Japan",
      in_doubt("t/일본/Sakura/sheet.txt", `"일본" says Japan, "label.txt" says USA`),
      "1 unclear, 1 misfiled",
    ])
  })
}

test "a run on one folder changes and reports nothing else on the drive" with scenarios {
  paths: List<Str> = [
    "t/미국/Acme/a.txt", "t/미국/Nova/a.txt", "t/미국/Nova/shipped/a.txt", "t/일본/b.txt",
  ]
  with_history(drive_lines, old_copies(paths), replaced: [paths[0]], () => {
    expect run_command("--apply m t/미국/Acme")
      == printed(0, ["replaced  t/미국/Acme/a.txt: old.txt -> us.txt (USA)", "1 replaced"])
    expect run_command("m t") == printed(1, [
      "finished  t/미국/Nova/shipped: left as it was shipped",
      "outdated  t/미국/Nova/a.txt: old.txt -> us.txt (USA)",
      "outdated  t/일본/b.txt: old.txt -> jp.txt (Japan)",
      "2 outdated, 1 current, 1 finished",
    ])
  })
}

test "a drive has to be one folder, with TREE's real path in it" with scenarios {
  outside = "TREE has to be in the history's drive, which is /here/t"
  (lines, tree, message) = each(
    ("drive ../t", "t2/US", outside),
    ("drive /here/t/", ".", outside),
    ("drive ../t", "t/out", outside),
    ("drive ../t/US/a.txt", "t", "drive ../t/US/a.txt: it isn't a folder"),
    ("drive t", "t", "drive t: no such file or folder"),
    ("drive ../t\ndrive ../t", "t", `m/history.txt:5: there can only be one "drive" line`),
  )
  files: [(Str, Str)] = [("t/US/a.txt", old_sheet), ("t2/US/a.txt", old_sheet)]
  with_history("{finished_line}\n{lines}", files, () => {
    link("t/out", to: "t2/US")
    expect run_command("--apply m {tree}") == refused(message)
  })
}

test "the path that's given as TREE can rule a market out on a drive" with scenarios {
  (path, target, tree, sign) = each(
    ("일본", "t/US", "일본", `"일본" says Japan`),
    ("일본", "t", "일본/US", `"일본" says Japan`),
    ("t/non-US/top", "t", "t/non-US/top/US", `"non-US" may exclude USA`),
  )
  with_history(drive_lines, [("t/US/a.txt", old_sheet)], () => {
    link(path, to: target)
    expect run_command("--apply m {tree}")
      == printed(1, [in_doubt("{tree}/a.txt", "\"US\" says USA, {sign}"), "1 unclear"])
  })
}

test "neither TREE's given name nor MASTERS' can settle a market that the drive doesn't"
    with scenarios {
  with_history(drive_lines, [("t/Acme/a.txt", old_sheet), ("t/Ume/a.txt", jp_sheet)], () => {
    link("US", to: "t")
    expect run_command("--apply m US") == printed(1, [
      "unclear   US/Acme/a.txt: old.txt, but nothing gives its market",
      "misfiled  US/Ume/a.txt: jp.txt isn't for USA",
      "1 unclear, 1 misfiled",
    ])

    for name in ["history.txt", "old.txt", "us.txt", "jp.txt"] {
      text = read_file("m/{name}") else panic("it's a master")
      write_file("t/m/{name}", text.replace("drive ../t", "drive .."))
    }

    expect run_command("--apply US/m t/Acme")
      == printed(1, ["unclear   t/Acme/a.txt: old.txt, but nothing gives its market", "1 unclear"])
  })
}

test "the drive's own name is a sign, even if it's a link" with scenarios {
  path = "t/Acme/a.txt"
  with_history("{finished_line}\ndrive /here/미국", [(path, old_sheet)], replaced: [path], () => {
    link("미국", to: "t")
    expect run_command("--apply m t/Acme").exit_code == 0
  })
}

test "a folder that can't be listed holds the copies, wherever it is on the drive" with scenarios {
  (closed, shown) = each(("t/JP", "/here/t/JP"), ("t/US/private", "t/US/private"))
  with_history(drive_lines, [("t/US/a.txt", old_sheet), ("{closed}/a.txt", old_sheet)], () => {
    set_mode(closed, 0o100)
    expect run_command("--apply m t/US") == printed(3, [
      "failed    {shown}: access is denied",
      "held      t/US/a.txt: old.txt, but a shipment may link to it from what couldn't be read",
      "1 held, 1 failed",
    ])
  })
}

test "nothing is replaced below a folder of the drive that may hide a marker" with scenarios {
  with_history(drive_lines, [("t/po/US/a.txt", old_sheet)], () => {
    set_mode("t/po", 0o100)
    expect run_command("--apply m t/po/US")
      == printed(3, ["failed    /here/t/po: access is denied", "1 failed"])
  })
}

test "an apply does what its preview says if TREE is given by way of a link that's inside it"
    with scenarios {
  path = "t/US/a.txt"
  with_history(each(finished_line, drive_lines), [(path, old_sheet)], replaced: [path], () => {
    link("t/US/self", to: "t/US")
    link("docs", to: "t/US/self")
    tree = each("t/US/self", "docs")
    details = "{tree}/a.txt: old.txt -> us.txt (USA)"
    expect run_command("m {tree}").stdout == "outdated  {details}\n1 outdated\n"
    expect run_command("--apply m {tree}") == printed(0, ["replaced  {details}", "1 replaced"])
  })
}
