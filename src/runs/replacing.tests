// Runs the real main while the machine fails, and while other people change the tree.
import file_details
import io
import tasks
import server/scenarios { main_host, power_loss, read_file, run_command, write_file }
import ./pausing { interrupted, is_before_trade, most_operations, paused_at, save_edit }
import ./scene {
  hard_link, marker_in_cp949, move, names_in_tree, printed, sheet, sheet_jp, sheet_us, sheet_us2,
  text_of, with_files,
}

test "whatever fails, each copy is whole, and the next run finishes the work" with scenarios {
  set_time_limit(120s)
  with_files([("t/US/a", sheet), ("t/US/b", sheet_us), ("t/US/shipped/x", "")], () => {
    can_swap = each(true, false)
    main_host().edit_disk(disk => disk.supports_swaps = can_swap)
    hard_link("t/US/shipped/a", to: "t/US/a")
    main_host().run_function(() => io.sync_tree("t"))

    result = simulate(() => run_command("--apply m t"))
    if result.exit_code == 0 { power_loss() }
    expect text_of("t/US/a") == sheet_us2 or (text_of("t/US/a") == sheet and result.exit_code != 0)
    expect text_of("t/US/b") == sheet_us2
      or (text_of("t/US/b") == sheet_us and result.exit_code != 0)
    expect text_of("t/US/shipped/a") == sheet

    expect run_command("--apply m t").exit_code == 0
    expect text_of("t/US/a") == sheet_us2 and text_of("t/US/b") == sheet_us2
    expect names_in_tree() == ["US/a", "US/b", "US/shipped/a", "US/shipped/x"]
  })
}

test "an edit that's saved at any moment of a run is kept" with scenarios {
  set_time_limit(120s)
  with_files([("t/US/a", sheet)], () => {
    edited = sheet.replace("70.0", "69.9")
    is_in_place = each(true, false)
    _ = interrupted("--apply m t", () => save_edit("t/US/a", edited, is_in_place)) else return

    expect text_of("t/US/a") == edited
    expect names_in_tree() == ["US/a"]
  })
}

test "a master that's overwritten during a run is never handed out" with scenarios {
  set_time_limit(120s)
  with_files([("t/US/a", sheet)], () => {
    (_, was_loaded) = interrupted("--apply m t", () => {
      is_staging = names_in_tree().size > 1
      write_file("m/sheet-us2", "a draft")
      is_staging
    }) else return

    if was_loaded {
      expect text_of("t/US/a") == sheet or text_of("t/US/a") == sheet_us2
    }
  })
}

test "a shipment that's finished while its successor is being written keeps its bytes"
    with scenarios {
  set_time_limit(120s)
  with_files([("t/US/1/a", sheet)], () => {
    marker = each(none, some("DONE"), some(marker_in_cp949()))
    (_, is_in_time) = interrupted("--apply m t", () => {
      is_early = is_before_trade("t/US/1/a", sheet)
      if marker is some(name) {
        write_file("t/US/{name}", "")
      } else {
        move("t/US/1", "t/US/shipped")
      }

      is_early
    }) else return

    if is_in_time {
      expect read_file(if marker is none { "t/US/shipped/a" } else { "t/US/1/a" }) == sheet
    }
  })
}

test "runs at the same time replace each copy once, even from different tops" with scenarios {
  set_time_limit(120s)
  with_files([("t/US/a", sheet), ("t/US/b", sheet), ("t/JP/a", sheet)], () => {
    tops = ["t", "t", "t/US"]
    results =
      simulate(only: [], () => tasks.map_index(3, at => run_command("--apply m {tops[at]}")))
    expect results.all(result => result.exit_code == 0)
    expect results.sum(result => result.stdout.count("replaced  t/")) == 3
    expect text_of("t/US/a") == sheet_us2 and text_of("t/US/b") == sheet_us2
    expect text_of("t/JP/a") == sheet_jp
    expect names_in_tree() == ["JP/a", "US/a", "US/b"]
  })
}

test "on a disk that can't trade names, only an edit in the last instant is lost" with scenarios {
  set_time_limit(120s)
  with_files([], () => {
    main_host().edit_disk(disk => disk.supports_swaps = false)
    var lost_count = 0
    for operation in 1..=most_operations {
      write_file("t/US/a", sheet)
      (_, edit_made) = paused_at(
        operation,
        () => run_command("--apply m t"),
        () => write_file("t/US/a", "an edit"),
      )
      if edit_made is not none and read_file("t/US/a") != "an edit" { lost_count += 1 }
    }

    // That's the one just before the rename, which no program could see.
    expect lost_count == 1
  })
}

data Access { user: Int, group: Int, mode: Int }

fn access_to(path: Path) -> Access {
  found = main_host().run_function(() => file_details.metadata(path, false))
    else panic("the file is there")
  Access { user: found.user, group: found.group, mode: found.mode }
}

const me = 1000
const colleague = 1001
const my_group = 50
const other_group = 60

// Gives the copy t/US/a this access, in a folder that anyone may change, and then becomes `user`.
fn with_copy(access: Access, user: Int, scene: fn()) {
  with_files([("t/US/a", sheet)], () => {
    main_host().run_function(() => {
      file_details.chmod("t/US", 0o777)
      file_details.chown("t/US/a", access.user, access.group)
      file_details.chmod("t/US/a", access.mode)
    })

    main_host().edit_disk(disk => (disk.user, disk.group) = (user, my_group))
    scene()
  })
}

test "an ordinary user keeps a copy's group and mode, and becomes its owner" with scenarios {
  before = Access { user: each(me, colleague), group: my_group, mode: each(0o660, 0o440, 0o664) }
  with_copy(before, me, () => {
    // New files here would otherwise get the folder's group.
    main_host().edit_disk(disk => disk.user = 0)
    main_host().run_function(() => {
      file_details.chown("t/US", none, other_group)
      file_details.chmod("t/US", 0o2777)
    })

    main_host().edit_disk(disk => disk.user = me)
    expect run_command("--apply m t").exit_code == 0
    expect text_of("t/US/a") == sheet_us2
    expect access_to("t/US/a") == Access { ..before, user: me }
  })
}

test "a copy stays if its group would lose access, since the user isn't in it" with scenarios {
  before = Access { user: each(me, colleague), group: other_group, mode: each(0o664, 0o674) }
  with_copy(before, me, () => {
    expect run_command("--apply m t")
      == printed(3, ["failed    t/US/a: access is denied", "1 failed"])
    expect text_of("t/US/a") == sheet and access_to("t/US/a") == before
    expect names_in_tree() == ["US/a"]
  })
}

test "a group that has no more access than everyone needn't be kept" with scenarios {
  mode = each(0o644, 0o666)
  with_copy(Access { user: colleague, group: other_group, mode }, me, () => {
    expect run_command("--apply m t").exit_code == 0
    expect text_of("t/US/a") == sheet_us2
    expect access_to("t/US/a") == Access { user: me, group: my_group, mode }
  })
}

test "root keeps a copy's owner too" with scenarios {
  before = Access { user: colleague, group: other_group, mode: 0o640 }
  with_copy(before, 0, () => {
    expect run_command("--apply m t").exit_code == 0
    expect text_of("t/US/a") == sheet_us2 and access_to("t/US/a") == before
  })
}

test "a copy stays if the user may not change its folder" with scenarios {
  with_copy(Access { user: me, group: my_group, mode: 0o644 }, 0, () => {
    main_host().run_function(() => {
      file_details.chown("t/US", me, my_group)
      file_details.chmod("t/US", 0o555)
    })

    main_host().edit_disk(disk => disk.user = me)
    result = run_command("--apply m t")
    expect result.exit_code == 3 and result.stdout.ends_with("access is denied\n1 failed\n")
    expect text_of("t/US/a") == sheet and names_in_tree() == ["US/a"]
  })
}

// Linux tells nobody else. README.md gives this limit.
test "only root and a copy's owner notice that it's open for writing" with scenarios {
  (user, is_noticed) = each((0, true), (colleague, true), (me, false))
  with_copy(Access { user: colleague, group: my_group, mode: 0o664 }, user, () => {
    file = main_host().run_function(() => io.open_to_write("t/US/a"))
    expect run_command("--apply m t").exit_code == if is_noticed { 3 } else { 0 }
    expect read_file(file.name) == if is_noticed { sheet } else { sheet_us2 }
  })
}
