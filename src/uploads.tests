// Runs the real main on a simulated machine, while a master is being written.
import io
import system
import server/scenarios { main_host, run_command }
import ./scene { printed, sheet, sheet_us2, text_of, with_files }

// Begins to write a master afresh, and leaves it open.
fn begin_upload(name: Str, first_part: [u8]) -> io.File {
  main_host().run_function(() => {
    file = io.open_to_write(system.any_path("m/{name}"))
    file.resize(0)
    file.add(first_part)
    file
  })
}

test "an apply is refused until the successor's upload has ended" with scenarios {
  with_files([("t/US/a", sheet)], () => {
    upload = begin_upload("sheet-us2", sheet_us2[..12])
    result = run_command("--apply m t")
    expect text_of("t/US/a") == sheet
    expect result.exit_code == 2 and result.stderr.contains("sheet-us2")

    main_host().run_function(() => upload.add(sheet_us2[12..]))
    _ = take upload
    expect run_command("--apply m t")
      == printed(0, ["replaced  t/US/a: sheet -> sheet-us2 (USA)", "1 replaced"])
    expect text_of("t/US/a") == sheet_us2
  })
}
