// A symbolic link outside the shipments can put a copy's market in doubt.
import server/scenarios { run_command }
import ./example_scene { drive_lines, finished_line, in_doubt, jp_sheet, old_sheet, with_history }
import ./scene { link, printed, relative_link, set_mode, sheet, text_of, with_backups, with_files }

test "a copy stays if another market's folder links to it" with scenarios {
  with_files([("t/US/a", sheet), ("t/JP/invoice", "")], () => {
    relative_link("t/JP/a", to: "../US/a")
    expect run_command("--apply m t") == printed(1, [
      `unclear   t/US/a: sheet, but its market is in doubt: "US" says USA, "JP/a" says Japan`,
      "1 unclear",
    ])
    expect text_of("t/JP/a") == sheet
  })
}

test "a name that rules a market out doesn't see its edition through a link" with scenarios {
  (path, markets) = each(
    ("non-US/sheet", "USA"),
    ("US/not for US", "USA"),
    ("US/except JP/sheet", "Japan"),
    ("미국 일본 제외/sheet", "USA or Japan"),
  )
  with_history(finished_line, [("t/US/a.txt", old_sheet)], () => {
    link("t/{path}", to: "t/US/a.txt")
    signs = "\"US\" says USA, \"{path}\" may exclude {markets}"
    expect run_command("--apply m t") == printed(1, [in_doubt("t/US/a.txt", signs), "1 unclear"])
  })
}

test "a link from a skipped folder can still rule a copy's market out" with scenarios {
  (path, meaning) = each(("non-US/backup/a", "may exclude USA"), ("backup/JP/a", "says Japan"))
  with_backups([("t/US/a", sheet)], () => {
    link("t/{path}", to: "t/US/a")
    signs = "\"US\" says USA, \"{path}\" {meaning}"
    expect run_command("--apply m t")
      == printed(1, ["unclear   t/US/a: sheet, but its market is in doubt: {signs}", "1 unclear"])
  })
}

const no_market_sign = `"US" says USA, "Sakura/sheet" links to it and names no market`

test "a copy stays if a buyer whose path names no market links to it" with scenarios {
  with_history(finished_line, [("t/US/a.txt", old_sheet), ("t/Sakura/label.txt", jp_sheet)], () => {
    link("t/Sakura/sheet", to: "t/US/a.txt")
    expect run_command("--apply m t")
      == printed(1, [in_doubt("t/US/a.txt", no_market_sign), "1 unclear, 1 current"])
  })
}

test "a run on one folder heeds a buyer's link from elsewhere on the drive" with scenarios {
  with_history(drive_lines, [("t/US/a.txt", old_sheet)], () => {
    link("t/Sakura/sheet", to: "t/US/a.txt")
    expect run_command("--apply m {each("t", "t/US")}")
      == printed(1, [in_doubt("t/US/a.txt", no_market_sign), "1 unclear"])
  })
}

test "a link that names no market keeps a copy, even by way of a folder or of other links"
    with scenarios {
  target = each("../US", "../US/latest", "../미국")
  with_files([("t/US/a", sheet), ("t/Nova/invoice", ""), ("t/미국/invoice", "")], () => {
    relative_link("t/US/latest", to: "a")
    relative_link("t/미국/a", to: "../US/a")
    relative_link("t/Nova/docs", to: target)

    expect run_command("--apply m t") == printed(1, [
      `unclear   t/US/a: sheet, but its market is in doubt: "US" says USA, `
        + `"Nova/docs" links to it and names no market`,
      "1 unclear",
    ])
  })
}

test "a link that names the copy's market, or is beside it, stops nothing" with scenarios {
  (tree, path, copy_path) = each(
    ("t", "t/미국/Nova/sheet", "t/US/a.txt"),
    ("t", "t/Acme/latest", "t/Acme/a_US.txt"),
    ("t", "t/latest", "t/a_US.txt"),
    ("t/US", "t/US/Nova/sheet", "t/US/a.txt"),
  )
  with_history(finished_line, [(copy_path, old_sheet)], replaced: [copy_path], () => {
    link(path, to: copy_path)
    expect run_command("--apply m {tree}")
      == printed(0, ["replaced  {copy_path}: old.txt -> us.txt (USA)", "1 replaced"])
  })
}

test "a link from the same market or to a closed folder stops nothing" with scenarios {
  with_files([("t/US/a", sheet), ("t/Nova/b", sheet), ("private/x", "")], () => {
    relative_link("t/for 미국", to: "US/a")
    relative_link("t/Nova/US docs", to: "../US")
    relative_link("t/US/b", to: "../Nova/b")
    relative_link("t/JP", to: "../private/x")
    set_mode("private", 0)

    expect run_command("--apply m t") == printed(1, [
      "unclear   t/Nova/b: sheet, but nothing gives its market",
      "replaced  t/US/a: sheet -> sheet-us2 (USA)",
      "1 replaced, 1 unclear",
    ])
  })
}

test "a broken link outside the shipments stops nothing" with scenarios {
  with_files([("t/US/a", sheet)], () => {
    target = each("nothing", "link", "link/a", "x".repeat(300))
    relative_link("t/link", to: target)
    expect run_command("--apply m t")
      == printed(0, ["replaced  t/US/a: sheet -> sheet-us2 (USA)", "1 replaced"])
  })
}
