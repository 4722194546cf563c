// The report and the exit codes, from the real main on a simulated machine. runs/ has the other
// tests of whole runs.
import server/scenarios { CommandResult, read_file, run_command, start_command }
import ./runs/example_scene {
  example_history, finished_line, old_sheet, usual_editions, with_example,
}
import ./runs/scene {
  label_us, previewed, printed, refused, sheet, sheet_jp, sheet_us, sheet_us2, with_files,
}

test "copies are found under any name, and each is reported with its successor" with scenarios {
  files: [(Str, Str)] = [
    ("t/Acme/art.svg", label_us),
    ("t/Acme/전성분.txt", sheet),
    ("t/Acme/선적완료/전성분.txt", sheet),
    ("t/Nova/a", sheet),
    ("t/일본/Sakura/INCI final (2)", sheet),
    ("t/일본/Sakura/invoice", "1,000 jars"),
    ("t/일본/Ume/a", sheet_us),
  ]
  with_files(files, () => {
    expect run_command("m t")
      == previewed(
        1,
        [
          "finished  t/Acme/선적완료: left as it was shipped",
          "outdated  t/Acme/전성분.txt: sheet -> sheet-us2 (USA)",
          "unclear   t/Nova/a: sheet, but nothing gives its market",
          "outdated  t/일본/Sakura/INCI final (2): sheet -> sheet-jp (Japan)",
          `unclear   t/일본/Ume/a: sheet-us, but its market is in doubt: "일본" says Japan, "a" says USA`,
          "2 outdated, 2 unclear, 1 current, 1 finished",
        ],
        met: ["*선적완료*"],
      )
  })
}

test "a tree with nothing to do exits with 0" with scenarios {
  with_files([("t/US/a", sheet_us2), ("empty/a", "")], () => {
    expect run_command("m t") == previewed(0, ["1 current"])
    expect run_command("m empty") == previewed(0, ["no copies found"])
  })
}

test "a file's name can't forge a line" with scenarios {
  with_files([("t/a\ncurrent", sheet)], () => {
    expect run_command("m t").stdout.lines().size == 2
  })
}

test "a run that can't start says why, and exits with 2" with scenarios {
  (arguments, message) = each(
    ("m missing", "missing: no such file or folder"),
    ("t m", "t/history.txt: no such file or folder"),
    ("m m", "TREE can't be inside MASTERS, since nothing there may change"),
  )
  with_files([("t/a", sheet)], () => {
    expect run_command(arguments)
      == CommandResult { exit_code: 2, stderr: "supersede: {message}\n" }
  })
}

test "two successors in one market, or two editions with the same bytes, are refused"
    with scenarios {
  (line, text, message) = each(
    (
      "edition next.txt for USA replaces old.txt",
      "Aqua 65%\nSqualane 17%\nNo scent\n",
      "m/history.txt:7: old.txt is already replaced by us.txt in the same market",
    ),
    (
      "edition next.txt replaces us.txt",
      old_sheet,
      "next.txt has the same bytes as old.txt, so list only one",
    ),
  )
  history = example_history(finished_line, "{usual_editions}\n{line}")
  with_example(history, [("m/next.txt", text), ("t/US/a.txt", old_sheet)], () => {
    expect run_command("--apply m t") == refused(message)
    expect read_file("t/US/a.txt") == old_sheet
  })
}

test "a run stops if its report is lost" with scenarios {
  with_files([("t/a", sheet)], () => {
    process = start_command("m t")
    process.close_output()
    expect process.wait_for_exit(1m) == 3
  })
}

test "an edited copy is left, and reported with its nearest edition" with scenarios {
  edited = sheet_us.replace("0.1%", "0.2%")
  with_files(
    [("t/US/a", edited), ("t/US/b", sheet_jp + "確認済\n"), ("t/US/shipped/a", edited)],
    () => {
      expect run_command("--apply m t") == printed(1, [
        "finished  t/US/shipped: left as it was shipped",
        "edited    t/US/a: 92% like sheet-us",
        "edited    t/US/b: 90% like sheet-jp",
        "2 edited, 1 finished",
      ])
      expect read_file("t/US/a") == edited
    },
  )
}
