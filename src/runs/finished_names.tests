// The history's finished names make a folder a shipment, and a slip in one doesn't go unnoticed.
import unicode
import server/scenarios { CommandResult, run_command, write_file }
import ./example_scene { drive_lines, finished_in_korean, old_sheet, us_sheet, with_history }
import ./scene { printed, refused, sheet, text_of, with_files }

test "a comma between finished names is refused" with scenarios {
  with_history("finished folder sent, shipped", [("t/US/sent/a.txt", old_sheet)], () => {
    expect run_command("--apply m t") == refused(
      `m/history.txt:3: "sent," has a comma: put spaces between names, or ? for a real comma`
    )
  })
}

test "a preview warns of a finished name that matched nothing" with scenarios {
  files: [(Str, Str)] = [("t/US/a.txt", us_sheet), ("t/US/sent/a.txt", old_sheet)]
  with_history("finished folder sent shiped", files, () => {
    stdout = "finished  t/US/sent: left as it was shipped\n1 current, 1 finished\n"
    stderr = "supersede: warning: finished folder \"shiped\" matched nothing\n"
    expect run_command("m t") == CommandResult { exit_code: 0, stdout, stderr }
    expect run_command("--apply m t") == CommandResult { exit_code: 0, stdout }
  })
}

test "no slip in a finished name leaves its shipment open without a word" with scenarios {
  set_time_limit(120s)
  kind = each("folder", "marker")
  sign = each(",;.:+&x\u{ff0c}\u{3001}".char_list())
  slip = each("sent{sign}", "{sign}sent", "sent{sign}shipped")
  files: [(Str, Str)] = [("t/US/sent/a.txt", old_sheet), ("t/JP/shipped/a.txt", old_sheet)]
  with_history("finished {kind} '{slip}' shipped", files, () => {
    message = run_command("m t").stderr
    expect message.contains("\"{slip}\"") and not message.contains("\"shipped\"")
  })
}

test "a finished name that matches elsewhere on the drive isn't warned of" with scenarios {
  with_history(drive_lines, [("t/US/a.txt", us_sheet), ("t/JP/shipped/a.txt", old_sheet)], () => {
    expect run_command("m t/US") == printed(0, ["1 current"])
  })
}

test "a shipment whose name has a backslash is finished" with scenarios {
  name = each(`sent\2026`, "出荷\u{ff3c}済")
  with_files([("t/US/{name}/a", sheet)], () => {
    write_file("m/history.txt", "{text_of("m/history.txt")}\nfinished folder '{name}'")
    expect run_command("--apply m t")
      == printed(0, ["finished  t/US/{name}: left as it was shipped", "1 finished"])
  })
}

test "a lone Hangul letter after a finished name doesn't hide it" with scenarios {
  shipments: List<Text> = [
    "t/US/PO1 선적완료ㄳ",
    "t/US/PO2 선적완료ㄺ",
    "t/US/PO3 {unicode.nfd("선적완료")}ㄳ",
  ]
  paths = shipments.map(shipment => "{shipment}/a.txt") + ["t/US/PO4/a.txt"]
  files = paths.map(path => (path[..], old_sheet))
  with_history(finished_in_korean, files, replaced: ["t/US/PO4/a.txt"], scene: () => {
    expect run_command("--apply m t") == printed(0, [
      "finished  {shipments[0]}: left as it was shipped",
      "finished  {shipments[1]}: left as it was shipped",
      "finished  {shipments[2]}: left as it was shipped",
      "replaced  t/US/PO4/a.txt: old.txt -> us.txt (USA)",
      "1 replaced, 3 finished",
    ])
  })
}

test "a lone Hangul letter doesn't hide a marker, a backup or a market" with scenarios {
  lines = "{finished_in_korean}\nfinished marker *완료*.txt\nskip folder *옛자료*"
  files: [(Str, Str)] = [
    ("t/US/PO1/a.txt", old_sheet),
    ("t/US/PO1/완료ㄳ.txt", "Sent\n"),
    ("t/US/옛자료ㄳ/a.txt", old_sheet),
    ("t/오사카ㄳ/a.txt", old_sheet),
  ]
  with_history(lines, files, japan: "오사카*", scene: () => {
    expect CommandResult { ..run_command("m t"), stderr: "" } == printed(1, [
      "finished  t/US/PO1: left as it was shipped",
      "outdated  t/오사카ㄳ/a.txt: old.txt -> jp.txt (Japan)",
      "1 outdated, 1 finished",
    ])
  })
}

test "a marker finishes a shipment, and a TREE inside it" with scenarios {
  files: [(Str, Str)] = [
    ("t/US/PO1/b-l 17.PDF", "by sea\n"),
    ("t/US/PO1/docs/a.txt", old_sheet),
    ("t/US/PO2/B-L 18.txt", "draft\n"),
    ("t/US/PO2/a.txt", old_sheet),
  ]
  with_history(`finished marker "B-L *.pdf"`, files, replaced: ["t/US/PO2/a.txt"], () => {
    expect run_command("--apply m t") == printed(0, [
      "finished  t/US/PO1: left as it was shipped",
      "replaced  t/US/PO2/a.txt: old.txt -> us.txt (USA)",
      "1 replaced, 1 finished",
    ])
    expect run_command("--apply m t/US/PO1/docs")
      == printed(0, ["finished  t/US/PO1/docs: left as it was shipped", "1 finished"])
  })
}
