// Runs the real main on a simulated machine, while a master is being written.
import file_details
import io
import system
import server/scenarios { main_host, run_command, start_command, wait }
import ./pausing { most_operations, paused_at }
import ./scene {
  names_in_records, printed, refused, sheet, sheet_us2, text_of, with_files, with_records,
}

// Begins to write a master afresh, and leaves it open.
fn begin_upload(name: Str, first_part: [u8]) -> io.File {
  main_host().run_function(() => {
    file = io.open_to_write(system.any_path("m/{name}"))
    file.resize(0)
    file.add(first_part)
    file
  })
}

test "an apply is refused until the successor's upload has ended" with scenarios {
  with_files([("t/US/a", sheet)], () => {
    upload = begin_upload("sheet-us2", sheet_us2[..12])
    result = run_command("--apply m t")
    expect text_of("t/US/a") == sheet
    expect result.exit_code == 2 and result.stderr.contains("sheet-us2")

    main_host().run_function(() => upload.add(sheet_us2[12..]))
    _ = take upload
    expect run_command("--apply m t")
      == printed(0, ["replaced  t/US/a: sheet -> sheet-us2 (USA)", "1 replaced"])
    expect text_of("t/US/a") == sheet_us2
  })
}

test "an apply or its preview is refused, however much of whichever edition is there"
    with scenarios {
  with_records([("t/US/a", sheet)], () => {
    name = each("sheet", "sheet-us", "sheet-us2", "sheet-jp", "label-us")
    whole = text_of(system.any_path("m/{name}"))
    _upload = begin_upload(name, whole.bytes[..each(0, 12, whole.size)])
    expect run_command(each("m t", "--apply m t"))
      == refused("m/{name} is open for writing, so it may not be whole yet")
    expect text_of("t/US/a") == sheet
    expect names_in_records().is_empty()
  })
}

// Has `meanwhile` happen before each of a run's file operations in turn. The copy then has to have
// the whole successor, or else stay as it was.
fn check_paused_runs<T>(run: concurrent fn() -> Int?, meanwhile: concurrent fn() -> T) {
  (exit_code, _) = paused_at(each(1..=most_operations), run, meanwhile)
  expect text_of("t/US/a") == if exit_code == 0 { sheet_us2 } else { sheet }
}

test "a buyer gets a whole master or none, whenever its upload begins" with scenarios {
  set_time_limit(120s)
  with_files([("t/US/a", sheet)], () => {
    check_paused_runs(
      () => run_command("--apply m t").exit_code,
      () => begin_upload("sheet-us2", sheet_us2[..12]),
    )
  })
}

test "a run is refused or hands out the whole master, whenever its upload ends" with scenarios {
  set_time_limit(120s)
  with_files([("t/US/a", sheet)], () => {
    check_paused_runs(
      () => {
        upload = begin_upload("sheet-us2", sheet_us2[..12])
        process = start_command("--apply m t")
        wait(10s)
        main_host().run_function(() => upload.add(sheet_us2[12..]))
        _ = take upload

        exit_code = process.wait_for_exit(1m)
        expect exit_code == 0 or exit_code == 2
        exit_code
      },
      () => wait(20s),
    )
  })
}

test "a master that's only being read, or another file in MASTERS, refuses nothing" with scenarios {
  with_files([("t/US/a", sheet)], () => {
    _reading = main_host().run_function(() => io.open("m/sheet-us2"))
    _upload = begin_upload("next year's sheet", "Snail")
    expect run_command("--apply m t").exit_code == 0 and text_of("t/US/a") == sheet_us2
  })
}

// Linux tells nobody else. README.md gives this limit.
test "only root and a master's owner notice that it's open for writing" with scenarios {
  (user, is_noticed) = each((0, true), (1001, true), (1000, false))
  with_files([("t/US/a", sheet_us2)], () => {
    _upload = begin_upload("sheet-us2", sheet_us2)
    main_host().run_function(() => file_details.chown("m/sheet-us2", 1001, none))
    main_host().edit_disk(disk => disk.user = user)
    expect run_command("--apply m t").exit_code == if is_noticed { 2 } else { 0 }
  })
}

test "an undo goes on during an upload, and only gives back a whole edition" with scenarios {
  with_records([("t/US/a", sheet)], () => {
    expect run_command("--apply m t").exit_code == 0
    (name, part, exit_code) =
      each(("sheet-us2", sheet_us2[..12], 0), ("sheet", sheet, 0), ("sheet", sheet[..12], 3))
    _upload = begin_upload(name, part)
    expect run_command("--undo 1 m t").exit_code == max(exit_code, 1)
    expect run_command("--apply --undo 1 m t").exit_code == exit_code
    expect text_of("t/US/a") == if exit_code == 0 { sheet } else { sheet_us2 }
  })
}
