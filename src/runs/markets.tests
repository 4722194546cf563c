// A copy's market comes from the names on its path, and from its neighbors.
import server/scenarios { CommandResult, read_file, run_command, write_file }
import ./example_scene {
  example_history, finished_in_korean, finished_line, in_doubt, jp_sheet, old_copies, old_sheet,
  us_sheet, warned, with_example, with_history,
}
import ./scene {
  label_us, previewed, printed, relative_link, set_mode, sheet, sheet_jp, with_files,
}

test "a name that rules a market out doesn't get its edition" with scenarios {
  paths: List<Str> = [
    "t/Acme/label_US.txt",
    "t/Acme/label_non-US.txt",
    "t/US/not signed/a.txt",
    "t/non-US/a.txt",
    "t/미국 제외/a.txt",
    "t/일본외/a.txt",
    "t/해외_미국/a.txt",
  ]
  with_history(finished_line, old_copies(paths), () => {
    expect run_command("m t") == warned(1, [
      "outdated  t/Acme/label_US.txt: old.txt -> us.txt (USA)",
      in_doubt("t/Acme/label_non-US.txt", `"label_non-US.txt" may exclude USA`),
      "outdated  t/US/not signed/a.txt: old.txt -> us.txt (USA)",
      in_doubt("t/non-US/a.txt", `"non-US" may exclude USA`),
      in_doubt("t/미국 제외/a.txt", `"미국 제외" may exclude USA`),
      in_doubt("t/일본외/a.txt", `"일본외" may exclude Japan`),
      "outdated  t/해외_미국/a.txt: old.txt -> us.txt (USA)",
      "3 outdated, 4 unclear",
    ])
  })
}

test "a symbol after a market's name doesn't hide it" with scenarios {
  files: [(Str, Str)] = [
    ("t/JP№1/a.txt", old_sheet),
    ("t/US/JP™/a.txt", old_sheet),
    ("t/US/JapanⅡ/a.txt", old_sheet),
    ("t/ＪＰ/a.txt", old_sheet),
  ]
  with_history(finished_in_korean, files, () => {
    doubt = `old.txt, but its market is in doubt: "US" says USA`
    expect CommandResult { ..run_command("m t"), stderr: "" } == printed(1, [
      "outdated  t/JP№1/a.txt: old.txt -> jp.txt (Japan)",
      "unclear   t/US/JP™/a.txt: {doubt}, \"JP™\" says Japan",
      "unclear   t/US/JapanⅡ/a.txt: {doubt}, \"JapanⅡ\" says Japan",
      "outdated  t/ＪＰ/a.txt: old.txt -> jp.txt (Japan)",
      "2 outdated, 2 unclear",
    ])
  })
}

test "a current edition in another market's folder is misfiled" with scenarios {
  files: [(Str, Str)] = [
    ("t/JP/a.txt", us_sheet),
    ("t/JP/shipped/a.txt", us_sheet),
    ("t/Nova/a.txt", us_sheet),
    ("t/Ume/label_US.txt", jp_sheet),
    ("t/US_JP/a.txt", us_sheet),
    ("t/non-US/a.txt", jp_sheet),
  ]
  with_history(finished_line, files, () => {
    expect run_command(each("--apply m t", "m t")) == printed(1, [
      "finished  t/JP/shipped: left as it was shipped",
      "misfiled  t/JP/a.txt: us.txt isn't for Japan",
      "misfiled  t/Ume/label_US.txt: jp.txt isn't for USA",
      "2 misfiled, 3 current, 1 finished",
    ])
  })
}

test "TREE's name is a sign of the market even if it's a link" with scenarios {
  with_files([("disk/a", sheet), ("disk/b", label_us)], () => {
    relative_link("일본", to: "disk")
    expect run_command("--apply m 일본") == printed(1, [
      `unclear   일본/a: sheet, but its market is in doubt: "일본" says Japan, "b" says USA`,
      "misfiled  일본/b: label-us isn't for Japan",
      "1 unclear, 1 misfiled",
    ])
  })
}

test "a neighbor that can't be read is reported, and leaves the market unclear" with scenarios {
  with_files([("t/US/a", sheet), ("t/US/b", sheet_jp)], () => {
    set_mode("t/US/b", 0)
    expect run_command("m t") == previewed(3, [
      `unclear   t/US/a: sheet, but its market is in doubt: "US" says USA, "b" can't be read`,
      "failed    t/US/b: access is denied",
      "1 unclear, 1 failed",
    ])
  })
}

test "neighbors give a market, or put it in doubt" with scenarios {
  paths: List<Str> = [
    "t/Acme/sheet.txt",
    "t/Both/label_JP.txt",
    "t/Both/label_US.txt",
    "t/Both/sheet.txt",
    "t/Russia/focus.txt",
  ]
  with_history(finished_line, old_copies(paths) + [("t/Acme/label.txt", jp_sheet)], () => {
    expect run_command("m t") == warned(1, [
      "outdated  t/Acme/sheet.txt: old.txt -> jp.txt (Japan)",
      "outdated  t/Both/label_JP.txt: old.txt -> jp.txt (Japan)",
      "outdated  t/Both/label_US.txt: old.txt -> us.txt (USA)",
      in_doubt("t/Both/sheet.txt", `"label_JP.txt" says Japan, "label_US.txt" says USA`),
      "unclear   t/Russia/focus.txt: old.txt, but nothing gives its market",
      "3 outdated, 2 unclear, 1 current",
    ])
  })
}

test "copies skip to the end of their market's branch, with one branch for the rest"
    with scenarios {
  editions = """
    edition old.txt
    edition us.txt for USA replaces old.txt
    edition rest.txt replaces old.txt
    edition us2.txt replaces us.txt
    edition jp.txt for Japan replaces rest.txt
    """
  rest_sheet: Str = "Snail essence\nWater 66%\nPanthenol 5%\n"
  us2_sheet: Str = "Aqua 65%\nSqualane 17%\nNo scent\n"

  // Each file's path, and its text before and after the run.
  files: [(Str, Str, Str)] = [
    ("m/rest.txt", rest_sheet, rest_sheet),
    ("m/us2.txt", us2_sheet, us2_sheet),
    ("t/EU/a.txt", old_sheet, rest_sheet),
    ("t/JP/a.txt", old_sheet, jp_sheet),
    ("t/Nova/a.txt", us_sheet, us2_sheet),
    ("t/US/a.txt", old_sheet, us2_sheet),
    ("t/Ume/a.txt", rest_sheet, rest_sheet),
    ("t/유럽향/a.txt", rest_sheet, rest_sheet),
  ]
  with_example(example_history("market EU 유럽*\n{finished_line}", editions), [], () => {
    for (path, before, _) in files { write_file(path, before) }
    expect run_command("--apply m t") == printed(1, [
      "replaced  t/EU/a.txt: old.txt -> rest.txt (EU)",
      "replaced  t/JP/a.txt: old.txt -> jp.txt (Japan)",
      "replaced  t/Nova/a.txt: us.txt -> us2.txt (USA)",
      "replaced  t/US/a.txt: old.txt -> us2.txt (USA)",
      "unclear   t/Ume/a.txt: rest.txt, but nothing gives its market",
      "4 replaced, 1 unclear, 1 current",
    ])
    for (path, _, after) in files { expect read_file(path) == after }
  })
}
