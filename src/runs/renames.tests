// Runs the real main on a simulated machine, while somebody renames folders.
import io
import system
import server/scenarios { main_host, run_command, wait, write_file }
import ./pausing { interrupted, run_delayed_at }
import ./scene {
  edit_history, link, make_folder, move, relative_link, sheet, sheet_us2, text_of, with_files,
  with_records,
}

test "a TREE that's renamed as a shipment and made again keeps its bytes" with scenarios {
  with_files([("t/Acme_US/a", sheet)], () => {
    result = run_delayed_at("t/Acme_US", "--apply m t/Acme_US", () => {
      move("t/Acme_US", "t/Acme_US 선적완료")
      make_folder("t/Acme_US")
    })

    expect text_of("t/Acme_US 선적완료/a") == sheet
    expect result.exit_code == 3 and result.stdout.ends_with("\n1 failed\n")
  })
}

type Run = apply | apply_on_drive | undo

// Runs a scene with the options of a run that sets out to change each of these copies.
fn with_run(run: Run, drive: Str, copies: [Str], scene: fn(Str)) {
  with_records(copies.map(path => (path, sheet)), () => {
    edit_history("drive ../t", "drive ../{drive}")
    match run {
      :apply => edit_history("drive ../{drive}\nrecords ../r", "")
      :apply_on_drive => {}
      :undo => expect run_command("--apply m {drive}").exit_code == 0
    }

    scene(if run is :undo { "--apply --undo 1" } else { "--apply" })
  })
}

test "whichever folder above a copy becomes a shipment during a run, the copy keeps its bytes"
    with scenarios {
  set_time_limit(120s)
  home = "nas/t/Acme/US"
  with_run(each(Run.all), "nas/t", ["{home}/a"], options => {
    before = text_of(system.any_path("{home}/a"))
    tree = each("nas/t", "nas/t/Acme", home)
    folder = each("nas", "nas/t", "nas/t/Acme", home)
    shipment = each("{folder} 선적완료", "{folder}-sent/shipped/17")
    left_behind = each("nothing", "folders", "link")
    result = run_delayed_at(home, "{options} m {tree}", () => {
      make_folder("{folder}-sent/shipped")
      move(folder, shipment)
      if left_behind == "folders" { make_folder(home) }
      if left_behind == "link" { link(folder, to: shipment) }
    })

    expect text_of(system.any_path("{shipment}{home.trim_prefix(folder)}/a")) == before
    expect result.exit_code == 3 and result.stdout.ends_with("\n1 failed\n")
  })
}

test "a copy keeps its bytes if the link that TREE was given by becomes a shipment" with scenarios {
  with_run(each(Run.all), "t", ["t/US/a"], options => {
    before = text_of("t/US/a")
    link("orders/US", to: "t/US")
    folder = each("orders", "orders/US")
    result = run_delayed_at("t/US", "{options} m orders/US", () => {
      move(folder, "{folder} 선적완료")
      make_folder("orders/US")
    })

    expect text_of("t/US/a") == before
    expect result.exit_code == 3 and result.stdout.ends_with("\n1 failed\n")
  })
}

test "a shipment that's renamed during the search keeps what its link shows" with scenarios {
  set_time_limit(120s)
  with_files([("t/US/a", sheet)], () => {
    link("t/US/PO1 선적완료/a", to: "t/US/a")
    (result, _) = interrupted("--apply m t", () => {
      move("t/US/PO1 선적완료", "t/US/PO1 선적완료 paid")
    }) else return

    expect text_of("t/US/PO1 선적완료 paid/a") == sheet
    expect result.stdout.contains("linked    t/US/a:")
      or result.stdout.contains("held      t/US/a:")
  })
}

// The search may go by the folders' times, so it has to meet both new ones and old ones.
fn let_time_pass() { wait(each(0s, 1m)) }

// A shipment shows t/US/a through the link at `path`, and then `from` is moved to `to`. The search
// comes to t/A first, and to t/Z last. Both t/A/marked and the folder `archive` are shipments.
table Move   | path: Str            | from: Str         | to: Str {
  shipment   | "t/Z/선적완료/a"     | "t/Z/선적완료"    | "t/Z/선적완료 paid"
  above      | "t/A/Acme/shipped/a" | "t/A/Acme"        | "t/A/Acme 2026"
  below      | "t/A/marked/docs/a"  | "t/A/marked/docs" | "t/A/marked/sent"
  link       | "t/A/marked/a"       | "t/A/marked/a"    | "t/A/marked/b"
  backward   | "t/Z/shipped/a"      | "t/Z/shipped"     | "t/A/shipped"
  forward    | "t/A/shipped/a"      | "t/A/shipped"     | "t/Z/shipped"
  outside    | "archive/17/docs/a"  | "archive/17/docs" | "archive/17/sent"
  outside_up | "archive/17/docs/a"  | "archive/17/docs" | "archive/docs"
}

test "whatever is moved at any moment of a run, a shipment's link shows the same bytes"
    with scenarios {
  set_time_limit(120s)
  moved = each(Move.all)
  with_run(each(Run.apply, :undo), "t", ["t/US/a"], options => {
    before = text_of("t/US/a")
    for path in ["t/A/marked/DONE", "t/Z/invoice", "archive/invoice"] { write_file(path, "") }
    link("t/US/shipped", to: "archive")
    link(moved.path, to: "t/US/a")
    is_made_again = moved is :shipment | :above and each(true, false)
    let_time_pass()
    (result, _) = interrupted("{options} m t", () => {
      move(moved.from, moved.to)
      if is_made_again { make_folder(moved.from) }
    }) else return

    expect text_of(system.any_path(moved.path.replace(moved.from, moved.to))) == before
    expect result.stdout.contains("linked    t/US/a:")
      or result.stdout.contains("held      t/US/a:")
  })
}

test "a shipment keeps what it shows if its buyer's folder takes another's name during a run"
    with scenarios {
  set_time_limit(120s)
  (first, second) = each(("t/US/A", "t/US/B"), ("t/US/B", "t/US/A"))
  with_run(each(Run.apply, :undo), "t", ["{first}/a", "{second}/a"], options => {
    before = text_of("t/US/A/a")
    relative_link("{second}/shipped/a", to: "../a")

    write_file("{first}/a", "an edit")
    let_time_pass()
    _ = interrupted("{options} m t", () => {
      move(first, "{first} 2026")
      move(second, first)
    }) else return

    expect text_of(system.any_path("{first}/shipped/a")) == before
  })
}

test "another market's link keeps its copy, whenever its folder is moved" with scenarios {
  set_time_limit(120s)
  with_files([("t/US/a", sheet), ("t/A/invoice", "")], () => {
    link("t/Z/JP/a", to: "t/US/a")
    to = each("t/Z/JP 2026", "t/A/JP")
    let_time_pass()
    _ = interrupted("--apply m t", () => move("t/Z/JP", to)) else return

    expect text_of(system.any_path("{to}/a")) == sheet
  })
}

test "a colleague who saves a file or makes a folder during a run holds nothing back"
    with scenarios {
  set_time_limit(120s)
  with_run(each(Run.apply, :undo), "t", ["t/US/a"], options => {
    for path in ["t/US/b", "t/shipped/b"] { write_file(path, "an invoice") }
    link("t/shipped/link", to: "t/US/b")
    path = each("t/US/b", "t/shipped/b", "t/new/b")
    let_time_pass()
    (result, _) = interrupted("{options} m t", () => {
      make_folder(path.cut_last('/').0)
      main_host().run_function(() => io.save(system.any_path(path), "a new invoice"))
    }) else return

    expect result.exit_code == 0
    expect text_of("t/US/a") == if options == "--apply" { sheet_us2 } else { sheet }
  })
}
