// The owner's own examples of recording and undoing, run through the real main.
import server/scenarios { run_command, write_file }
import ./example_scene {
  after_mistake, buyers_texts, draft, history_with_records, jp_sheet, old_sheet, us_sheet,
  usual_editions, warned, with_example, write_history,
}
import ./scene { edit_history, names_in_records, printed, refused, text_of }

test "a mistaken run is undone, and the corrected one is recorded after it" with scenarios {
  after_mistake(() => {
    note = "Call Nova about the price\n"
    write_history(usual_editions)
    write_file("t/US/Nova/a.txt", note)
    write_file("t/US/PO7/SHIPPED.txt", "by sea\n")
    changed = "changed   t/US/Nova/a.txt: it's no longer draft.txt"
    finished = "finished  t/US/PO7/a.txt: left as it was shipped"

    expect run_command("--undo 1 m t") == warned(1, [
      "undoable  t/JP/Sakura/a.txt: us.txt -> old.txt",
      "undoable  t/JP/Ume/a.txt: us.txt -> old.txt",
      "undoable  t/US/Acme/a.txt: draft.txt -> old.txt",
      changed,
      finished,
      "3 undoable, 1 changed, 1 finished",
    ])

    expect buyers_texts() == [us_sheet, us_sheet, draft, note, draft]

    expect run_command("--apply --undo 1 m t/JP") == printed(0, [
      "restored  t/JP/Sakura/a.txt: us.txt -> old.txt",
      "restored  t/JP/Ume/a.txt: us.txt -> old.txt",
      "2 restored",
    ])
    expect buyers_texts() == [old_sheet, old_sheet, draft, note, draft]

    expect run_command("--apply --undo 1 m t") == printed(1, [
      "restored  t/US/Acme/a.txt: draft.txt -> old.txt",
      changed,
      finished,
      "1 restored, 1 changed, 2 original, 1 finished",
    ])
    expect buyers_texts() == [old_sheet, old_sheet, old_sheet, note, draft]
    expect names_in_records() == ["1.txt", "README.txt"]

    expect run_command("--apply m t") == printed(0, [
      "finished  t/US/PO7: left as it was shipped",
      "replaced  t/JP/Sakura/a.txt: old.txt -> jp.txt (Japan)",
      "replaced  t/JP/Ume/a.txt: old.txt -> jp.txt (Japan)",
      "replaced  t/US/Acme/a.txt: old.txt -> us.txt (USA)",
      "recorded as run 2",
      "3 replaced, 1 finished",
    ])

    write_history("edition us.txt for USA\nedition jp.txt for Japan")
    expect run_command("--apply --undo 2 m t/US")
      == printed(3, ["failed    t/US/Acme/a.txt: the history no longer has old.txt", "1 failed"])
    expect run_command("--apply --undo 37 m t")
      == refused("can't undo run 37: /here/r/37.txt: no such file or folder")
    expect buyers_texts() == [jp_sheet, jp_sheet, us_sheet, note, draft]
    expect names_in_records() == ["1.txt", "2.txt", "README.txt"]
  })
}

test "records inside the masters are refused" with scenarios {
  after_mistake(() => {
    write_history(usual_editions, records: "runs")
    write_file("m/runs/README.txt", "Records of past runs\n")
    write_file("t/US/a.txt", old_sheet)
    expect run_command("--apply m t")
      == refused("records runs: it has to be outside MASTERS and the drive")
    expect text_of("t/US/a.txt") == old_sheet
  })
}

test "a second apply replaces nothing, and so isn't recorded" with scenarios {
  after_mistake(() => {
    expect run_command("--apply m t") == printed(0, ["5 current"])
    expect names_in_records() == ["1.txt", "README.txt"]
  })
}

test "an undo is refused while the drive line leads to another folder" with scenarios {
  with_example(history_with_records(usual_editions), [("t/US/a.txt", old_sheet)], () => {
    write_file("r/README.txt", "Records of past runs\n")
    for path in ["t/US/US/a.txt", "t2/US/a.txt"] { write_file(path, us_sheet) }
    expect run_command("--apply m t/US") == printed(0, [
      "replaced  t/US/a.txt: old.txt -> us.txt (USA)",
      "recorded as run 1",
      "1 replaced, 1 current",
    ])

    for (options, drive) in [("", "t/US"), ("--apply", "t/US"), ("--apply", "t2")] {
      write_history(usual_editions)
      edit_history("drive ../t", "drive ../{drive}")
      expect run_command("{options} --undo 1 m {drive}") == refused(
        "can't undo run 1: its drive was /here/t, but the history's drive is /here/{drive}"
      )
    }

    edit_history("drive ../t2", "drive ../t/US/..")
    expect run_command("--apply --undo 1 m t")
      == printed(0, ["restored  t/US/a.txt: us.txt -> old.txt", "1 restored"])
    expect text_of("t/US/a.txt") == old_sheet
    expect text_of("t/US/US/a.txt") == us_sheet and text_of("t2/US/a.txt") == us_sheet
  })
}
