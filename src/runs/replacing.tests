// How a copy is replaced, even while the machine fails or other people change the tree.
import file_details
import io
import tasks
import server/scenarios { main_host, power_loss, read_file, run_command, write_file }
import ./example_scene { finished_line, old_sheet, with_history }
import ./pausing { interrupted, is_before_trade, most_operations, paused_at, save_edit }
import ./scene {
  hard_link, marker_in_cp949, move, names_in_tree, previewed, printed, set_mode, sheet, sheet_jp,
  sheet_us, sheet_us2, text_of, with_files,
}

test "only --apply replaces a copy, which keeps its name and its mode" with scenarios {
  with_files([("t/US/a", sheet), ("t/JP/a", sheet), ("t/Nova/a", sheet)], () => {
    set_mode("t/US/a", 0o440)
    expect run_command("m t").exit_code == 1
    expect read_file("t/US/a") == sheet

    expect run_command("--apply m t") == printed(1, [
      "replaced  t/JP/a: sheet -> sheet-jp (Japan)",
      "unclear   t/Nova/a: sheet, but nothing gives its market",
      "replaced  t/US/a: sheet -> sheet-us2 (USA)",
      "2 replaced, 1 unclear",
    ])
    expect read_file("t/US/a") == sheet_us2 and read_file("t/JP/a") == sheet_jp
    expect read_file("t/Nova/a") == sheet
    expect main_host().run_function(() => file_details.metadata("t/US/a", false)?.mode) == 0o440
    expect names_in_tree() == ["JP/a", "Nova/a", "US/a"]
  })
}

test "a copy that someone has open for writing is left" with scenarios {
  with_files([("t/US/a", sheet)], () => {
    file = main_host().run_function(() => io.open_to_write("t/US/a"))
    expect run_command("--apply m t") == printed(3, ["failed    t/US/a: it's busy", "1 failed"])
    expect read_file(file.name) == sheet and names_in_tree() == ["US/a"]
  })
}

test "what a crash left is removed, unless it holds someone's edit" with scenarios {
  files: [(Str, Str)] = [
    ("t/.supersede-0000000000000001.new", "Snail cr"),
    ("t/.supersede-0000000000000002.swap", sheet),
    ("t/.supersede-0000000000000003.swap", "an edit"),
    ("t/.supersede-notes.new", "not ours"),
  ]
  with_files(files, () => {
    lines: List<Str> = [
      "rescued   t/.supersede-0000000000000003.swap: "
        + "someone saved this over a copy while it was being replaced",
      "1 rescued",
    ]
    expect run_command("m t") == previewed(1, lines) and names_in_tree().size == 4
    expect run_command("--apply m t") == printed(1, lines)
    expect names_in_tree() == [".supersede-0000000000000003.swap", ".supersede-notes.new"]
  })
}

test "what a crash left is cleared away by the run that replaces the copy" with scenarios {
  rescued: Str = "US/.supersede-0000000000000003.swap"
  files: [(Str, Str)] = [("t/{rescued}", "Call Nova about the price\n"), ("t/US/a.txt", old_sheet)]
  with_history(finished_line, files, replaced: ["t/US/a.txt"], () => {
    write_file("t/US/.supersede-0000000000000001.new", "Aqua 6")
    write_file("t/US/.supersede-0000000000000002.swap", old_sheet)
    expect run_command("--apply m t") == printed(1, [
      "rescued   t/{rescued}: someone saved this over a copy while it was being replaced",
      "replaced  t/US/a.txt: old.txt -> us.txt (USA)",
      "1 replaced, 1 rescued",
    ])
    expect names_in_tree() == [rescued, "US/a.txt"]
  })
}

test "neither MASTERS inside TREE nor a copy that was saved with CR LF is replaced" with scenarios {
  from_windows = old_sheet.replace("\n", "\r\n")
  files: [(Str, Str)] = [("t/US/a.txt", from_windows), ("t/US/b.txt", old_sheet)]
  with_history(finished_line, files, replaced: ["t/US/b.txt"], () => {
    move("m", "t/m")
    expect run_command("--apply t/m t") == printed(1, [
      "edited    t/US/a.txt: 100% like old.txt",
      "replaced  t/US/b.txt: old.txt -> us.txt (USA)",
      "1 replaced, 1 edited",
    ])
    move("t/m", "m")
  })
}

test "whatever fails, each copy is whole, and the next run finishes the work" with scenarios {
  set_time_limit(120s)
  with_files([("t/US/a", sheet), ("t/US/b", sheet_us), ("t/US/shipped/x", "")], () => {
    can_swap = each(true, false)
    main_host().edit_disk(disk => disk.supports_swaps = can_swap)
    hard_link("t/US/shipped/a", to: "t/US/a")
    main_host().run_function(() => io.sync_tree("t"))

    result = simulate(() => run_command("--apply m t"))
    if result.exit_code == 0 { power_loss() }
    expect text_of("t/US/a") == sheet_us2 or (text_of("t/US/a") == sheet and result.exit_code != 0)
    expect text_of("t/US/b") == sheet_us2
      or (text_of("t/US/b") == sheet_us and result.exit_code != 0)
    expect text_of("t/US/shipped/a") == sheet

    expect run_command("--apply m t").exit_code == 0
    expect text_of("t/US/a") == sheet_us2 and text_of("t/US/b") == sheet_us2
    expect names_in_tree() == ["US/a", "US/b", "US/shipped/a", "US/shipped/x"]
  })
}

test "an edit that's saved at any moment of a run is kept" with scenarios {
  set_time_limit(120s)
  with_files([("t/US/a", sheet)], () => {
    edited = sheet.replace("70.0", "69.9")
    is_in_place = each(true, false)
    _ = interrupted("--apply m t", () => save_edit("t/US/a", edited, is_in_place)) else return

    expect text_of("t/US/a") == edited
    expect names_in_tree() == ["US/a"]
  })
}

test "a master that's overwritten during a run is never handed out" with scenarios {
  set_time_limit(120s)
  with_files([("t/US/a", sheet)], () => {
    (_, was_loaded) = interrupted("--apply m t", () => {
      is_staging = names_in_tree().size > 1
      write_file("m/sheet-us2", "a draft")
      is_staging
    }) else return

    if was_loaded {
      expect text_of("t/US/a") == sheet or text_of("t/US/a") == sheet_us2
    }
  })
}

test "a shipment that's finished while its successor is being written keeps its bytes"
    with scenarios {
  set_time_limit(120s)
  with_files([("t/US/1/a", sheet)], () => {
    marker = each(none, some("DONE"), some(marker_in_cp949()))
    (_, is_in_time) = interrupted("--apply m t", () => {
      is_early = is_before_trade("t/US/1/a", sheet)
      if marker is some(name) {
        write_file("t/US/{name}", "")
      } else {
        move("t/US/1", "t/US/shipped")
      }

      is_early
    }) else return

    if is_in_time {
      expect read_file(if marker is none { "t/US/shipped/a" } else { "t/US/1/a" }) == sheet
    }
  })
}

test "runs at the same time replace each copy once, even from different tops" with scenarios {
  set_time_limit(120s)
  with_files([("t/US/a", sheet), ("t/US/b", sheet), ("t/JP/a", sheet)], () => {
    tops = ["t", "t", "t/US"]
    results =
      simulate(only: [], () => tasks.map_index(3, at => run_command("--apply m {tops[at]}")))
    expect results.all(result => result.exit_code == 0)
    expect results.sum(result => result.stdout.count("replaced  t/")) == 3
    expect text_of("t/US/a") == sheet_us2 and text_of("t/US/b") == sheet_us2
    expect text_of("t/JP/a") == sheet_jp
    expect names_in_tree() == ["JP/a", "US/a", "US/b"]
  })
}

test "on a disk that can't trade names, only an edit in the last instant is lost" with scenarios {
  set_time_limit(120s)
  with_files([], () => {
    main_host().edit_disk(disk => disk.supports_swaps = false)
    var lost_count = 0
    for operation in 1..=most_operations {
      write_file("t/US/a", sheet)
      (_, edit_made) = paused_at(
        operation,
        () => run_command("--apply m t"),
        () => write_file("t/US/a", "an edit"),
      )
      if edit_made is not none and read_file("t/US/a") != "an edit" { lost_count += 1 }
    }

    // That's the one just before the rename, which no program could see.
    expect lost_count == 1
  })
}
