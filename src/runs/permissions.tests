// Who may replace a copy, and what access it has afterward.
import file_details
import io
import server/scenarios { main_host, read_file, run_command }
import ./scene { names_in_tree, printed, sheet, sheet_us2, text_of, with_files }

data Access { user: Int, group: Int, mode: Int }

fn access_to(path: Path) -> Access {
  found = main_host().run_function(() => file_details.metadata(path, false))
    else panic("the file is there")
  Access { user: found.user, group: found.group, mode: found.mode }
}

const me = 1000
const colleague = 1001
const my_group = 50
const other_group = 60

// Gives the copy t/US/a this access, in a folder that anyone may change, and then becomes `user`.
fn with_copy(access: Access, user: Int, scene: fn()) {
  with_files([("t/US/a", sheet)], () => {
    main_host().run_function(() => {
      file_details.chmod("t/US", 0o777)
      file_details.chown("t/US/a", access.user, access.group)
      file_details.chmod("t/US/a", access.mode)
    })

    main_host().edit_disk(disk => (disk.user, disk.group) = (user, my_group))
    scene()
  })
}

test "an ordinary user keeps a copy's group and mode, and becomes its owner" with scenarios {
  before = Access { user: each(me, colleague), group: my_group, mode: each(0o660, 0o440, 0o664) }
  with_copy(before, me, () => {
    // New files here would otherwise get the folder's group.
    main_host().edit_disk(disk => disk.user = 0)
    main_host().run_function(() => {
      file_details.chown("t/US", none, other_group)
      file_details.chmod("t/US", 0o2777)
    })

    main_host().edit_disk(disk => disk.user = me)
    expect run_command("--apply m t").exit_code == 0
    expect text_of("t/US/a") == sheet_us2
    expect access_to("t/US/a") == Access { ..before, user: me }
  })
}

test "a copy stays if its group would lose access, since the user isn't in it" with scenarios {
  before = Access { user: each(me, colleague), group: other_group, mode: each(0o664, 0o674) }
  with_copy(before, me, () => {
    expect run_command("--apply m t")
      == printed(3, ["failed    t/US/a: access is denied", "1 failed"])
    expect text_of("t/US/a") == sheet and access_to("t/US/a") == before
    expect names_in_tree() == ["US/a"]
  })
}

test "a group that has no more access than everyone needn't be kept" with scenarios {
  mode = each(0o644, 0o666)
  with_copy(Access { user: colleague, group: other_group, mode }, me, () => {
    expect run_command("--apply m t").exit_code == 0
    expect text_of("t/US/a") == sheet_us2
    expect access_to("t/US/a") == Access { user: me, group: my_group, mode }
  })
}

test "root keeps a copy's owner too" with scenarios {
  before = Access { user: colleague, group: other_group, mode: 0o640 }
  with_copy(before, 0, () => {
    expect run_command("--apply m t").exit_code == 0
    expect text_of("t/US/a") == sheet_us2 and access_to("t/US/a") == before
  })
}

test "a copy stays if the user may not change its folder" with scenarios {
  with_copy(Access { user: me, group: my_group, mode: 0o644 }, 0, () => {
    main_host().run_function(() => {
      file_details.chown("t/US", me, my_group)
      file_details.chmod("t/US", 0o555)
    })

    main_host().edit_disk(disk => disk.user = me)
    result = run_command("--apply m t")
    expect result.exit_code == 3 and result.stdout.ends_with("access is denied\n1 failed\n")
    expect text_of("t/US/a") == sheet and names_in_tree() == ["US/a"]
  })
}

// Linux tells nobody else. README.md gives this limit.
test "only root and a copy's owner notice that it's open for writing" with scenarios {
  (user, is_noticed) = each((0, true), (colleague, true), (me, false))
  with_copy(Access { user: colleague, group: my_group, mode: 0o664 }, user, () => {
    file = main_host().run_function(() => io.open_to_write("t/US/a"))
    expect run_command("--apply m t").exit_code == if is_noticed { 3 } else { 0 }
    expect read_file(file.name) == if is_noticed { sheet } else { sheet_us2 }
  })
}
