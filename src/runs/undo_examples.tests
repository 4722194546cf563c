// The owner's own examples of recording and undoing, run through the real main.
import system
import server/scenarios { run_command, write_file }
import ./example_scene {
  drive_lines, example_history, jp_sheet, old_sheet, us_sheet, usual_editions, warned, with_example,
}
import ./scene { edit_history, hard_link, link, names_in_records, printed, refused, text_of }

const draft = "DRAFT, do not send\n"

const mistaken_editions = """
  edition old.txt
  edition us.txt for Japan replaces old.txt
  edition draft.txt for USA replaces old.txt
  """

const buyers: List<Text> = ["JP/Sakura", "JP/Ume", "US/Acme", "US/Nova", "US/PO7"]

fn history_with(editions: Str, records: Str = "../r") -> Text {
  example_history("{drive_lines}\nfinished marker SHIPPED.txt\nrecords {records}", editions)
}

fn write_history(editions: Str, records: Str = "../r") {
  write_file("m/history.txt", history_with(editions, records))
}

fn copies() -> List<Text> {
  buyers.map(buyer => text_of(system.any_path("t/{buyer}/a.txt")))
}

// Runs a scene after run 1, whose history gave each market the wrong edition.
fn after_mistake(scene: fn()) {
  with_example(history_with(mistaken_editions), [("m/draft.txt", draft)], () => {
    write_file("r/README.txt", "Records of past runs\n")
    for buyer in buyers { write_file("t/{buyer}/a.txt", old_sheet) }

    expect run_command("--apply m t") == printed(0, [
      "replaced  t/JP/Sakura/a.txt: old.txt -> us.txt (Japan)",
      "replaced  t/JP/Ume/a.txt: old.txt -> us.txt (Japan)",
      "replaced  t/US/Acme/a.txt: old.txt -> draft.txt (USA)",
      "replaced  t/US/Nova/a.txt: old.txt -> draft.txt (USA)",
      "replaced  t/US/PO7/a.txt: old.txt -> draft.txt (USA)",
      "recorded as run 1",
      "5 replaced",
    ])
    scene()
  })
}

test "a mistaken run is undone, and the corrected one is recorded after it" with scenarios {
  after_mistake(() => {
    note = "Call Nova about the price\n"
    write_history(usual_editions)
    write_file("t/US/Nova/a.txt", note)
    write_file("t/US/PO7/SHIPPED.txt", "by sea\n")
    changed = "changed   t/US/Nova/a.txt: it's no longer draft.txt"
    finished = "finished  t/US/PO7/a.txt: left as it was shipped"

    expect run_command("--undo 1 m t") == warned(1, [
      "undoable  t/JP/Sakura/a.txt: us.txt -> old.txt",
      "undoable  t/JP/Ume/a.txt: us.txt -> old.txt",
      "undoable  t/US/Acme/a.txt: draft.txt -> old.txt",
      changed,
      finished,
      "3 undoable, 1 changed, 1 finished",
    ])

    expect copies() == [us_sheet, us_sheet, draft, note, draft]

    expect run_command("--apply --undo 1 m t/JP") == printed(0, [
      "restored  t/JP/Sakura/a.txt: us.txt -> old.txt",
      "restored  t/JP/Ume/a.txt: us.txt -> old.txt",
      "2 restored",
    ])
    expect copies() == [old_sheet, old_sheet, draft, note, draft]

    expect run_command("--apply --undo 1 m t") == printed(1, [
      "restored  t/US/Acme/a.txt: draft.txt -> old.txt",
      changed,
      finished,
      "1 restored, 1 changed, 2 original, 1 finished",
    ])
    expect copies() == [old_sheet, old_sheet, old_sheet, note, draft]
    expect names_in_records() == ["1.txt", "README.txt"]

    expect run_command("--apply m t") == printed(0, [
      "finished  t/US/PO7: left as it was shipped",
      "replaced  t/JP/Sakura/a.txt: old.txt -> jp.txt (Japan)",
      "replaced  t/JP/Ume/a.txt: old.txt -> jp.txt (Japan)",
      "replaced  t/US/Acme/a.txt: old.txt -> us.txt (USA)",
      "recorded as run 2",
      "3 replaced, 1 finished",
    ])

    write_history("edition us.txt for USA\nedition jp.txt for Japan")
    expect run_command("--apply --undo 2 m t/US")
      == printed(3, ["failed    t/US/Acme/a.txt: the history no longer has old.txt", "1 failed"])
    expect run_command("--apply --undo 37 m t")
      == refused("can't undo run 37: /here/r/37.txt: no such file or folder")
    expect copies() == [jp_sheet, jp_sheet, us_sheet, note, draft]
    expect names_in_records() == ["1.txt", "2.txt", "README.txt"]
  })
}

test "records inside the masters are refused" with scenarios {
  after_mistake(() => {
    write_history(usual_editions, records: "runs")
    write_file("m/runs/README.txt", "Records of past runs\n")
    write_file("t/US/a.txt", old_sheet)
    expect run_command("--apply m t")
      == refused("records runs: it has to be outside MASTERS and the drive")
    expect text_of("t/US/a.txt") == old_sheet
  })
}

test "a shipment's hard link keeps its bytes when the copy is restored" with scenarios {
  after_mistake(() => {
    hard_link("t/US/shipped/a.txt", to: "t/US/Acme/a.txt")

    expect run_command("--apply --undo 1 m t").exit_code == 0
    expect copies().all(text => text == old_sheet) and text_of("t/US/shipped/a.txt") == draft
  })
}

test "a copy that a shipment links to isn't restored" with scenarios {
  after_mistake(() => {
    link("t/US/shipped/a.txt", to: "t/US/Acme/a.txt")
    expect run_command("--apply --undo 1 m t/US/Acme") == printed(1, [
      "linked    t/US/Acme/a.txt: draft.txt, but a finished shipment links to it",
      "1 linked",
    ])
    expect text_of("t/US/shipped/a.txt") == draft
  })
}

test "a second apply replaces nothing, and so isn't recorded" with scenarios {
  after_mistake(() => {
    expect run_command("--apply m t") == printed(0, ["5 current"])
    expect names_in_records() == ["1.txt", "README.txt"]
  })
}

test "an undo is refused while the drive line leads to another folder" with scenarios {
  with_example(history_with(usual_editions), [("t/US/a.txt", old_sheet)], () => {
    write_file("r/README.txt", "Records of past runs\n")
    for path in ["t/US/US/a.txt", "t2/US/a.txt"] { write_file(path, us_sheet) }
    expect run_command("--apply m t/US") == printed(0, [
      "replaced  t/US/a.txt: old.txt -> us.txt (USA)",
      "recorded as run 1",
      "1 replaced, 1 current",
    ])

    for (options, drive) in [("", "t/US"), ("--apply", "t/US"), ("--apply", "t2")] {
      write_history(usual_editions)
      edit_history("drive ../t", "drive ../{drive}")
      expect run_command("{options} --undo 1 m {drive}") == refused(
        "can't undo run 1: its drive was /here/t, but the history's drive is /here/{drive}"
      )
    }

    edit_history("drive ../t2", "drive ../t/US/..")
    expect run_command("--apply --undo 1 m t")
      == printed(0, ["restored  t/US/a.txt: us.txt -> old.txt", "1 restored"])
    expect text_of("t/US/a.txt") == old_sheet
    expect text_of("t/US/US/a.txt") == us_sheet and text_of("t2/US/a.txt") == us_sheet
  })
}
