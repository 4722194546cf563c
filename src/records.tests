// Runs the real main on a simulated machine, with a records line in the history.
import tasks
import server/scenarios { main_host, power_loss, read_file_bytes, run_command, write_file }
import ./runs/example_scene { after_mistake, old_sheet, usual_editions, write_history }
import ./runs/scene {
  edit_history, link, move, names_in_records, printed, refused, set_mode, sheet, sheet_jp,
  sheet_us2, text_of, with_records,
}

test "the records have to be in a folder outside the masters and the drive" with scenarios {
  inside = "it has to be outside MASTERS and the drive"
  (path, reason) = each(
    ("runs", inside),
    (".", inside),
    ("/here/t", inside),
    ("../t/JP", inside),
    ("../to-drive", inside),
    ("../to-masters", inside),
    ("../missing", "no such file or folder"),
    ("../notes", "it isn't a folder"),
  )
  with_records([("t/US/a", sheet), ("t/JP/x", ""), ("m/runs/x", ""), ("notes", "")], () => {
    link("to-drive", to: "t/JP")
    link("to-masters", to: "m/runs")
    edit_history("records ../r", "records {path}")
    expect run_command(each("m t", "--apply m t/US")) == refused("records {path}: {reason}")
    expect text_of("t/US/a") == sheet
  })
}

test "records inside the masters are refused" with scenarios {
  after_mistake(() => {
    write_history(usual_editions, records: "runs")
    write_file("m/runs/README.txt", "Records of past runs\n")
    write_file("t/US/a.txt", old_sheet)
    expect run_command("--apply m t")
      == refused("records runs: it has to be outside MASTERS and the drive")
    expect text_of("t/US/a.txt") == old_sheet
  })
}

test "a record gives its drive, the time, and each copy's path on the drive, market and editions"
    with scenarios {
  with_records([("t/미국/Acme/전성분", sheet), ("t/미국/b", sheet_us2), ("t/JP/a", sheet)], () => {
    expect run_command("--apply m t/미국") == printed(0, [
      "replaced  t/미국/Acme/전성분: sheet -> sheet-us2 (USA)",
      "recorded as run 1",
      "1 replaced, 1 current",
    ])

    record = text_of("r/1.txt")
    [first, entry, last] = record.lines() else panic("it has three lines")
    minute = "{Clock.now()}".first_bytes("2027-01-09T02:15".size)
    expect first.starts_with("{heading}\"/here/t\" at {minute}")
      and last.starts_with("{ending}{minute}")
    expect entry.starts_with(
      `{"path":"미국/Acme/전성분","market":"USA","old_edition":"sheet","new_edition":"sheet-us2",`
    )
  })
}

test "a preview, or an apply that has nothing to replace, writes no record" with scenarios {
  with_records([("t/US/a", sheet), ("t/Nova/a", sheet)], () => {
    expect not run_command(each("m t", "--apply m t/Nova")).stdout.contains("recorded")
    expect names_in_records().is_empty()
  })
}

test "a second apply replaces nothing, and so isn't recorded" with scenarios {
  after_mistake(() => {
    expect run_command("--apply m t") == printed(0, ["5 current"])
    expect names_in_records() == ["1.txt", "README.txt"]
  })
}

test "a record's number is one more than the highest, whatever else is there" with scenarios {
  (others, number) = each(
    ("README.txt 007.txt 0.txt -3.txt +4.txt 5 6.txt.bak .txt 99999999999999999999.txt", 1),
    ("1.txt 2.txt", 3),
    ("9.txt 10.txt 2.txt", 11),
  )
  with_records([("t/US/a", sheet)], () => {
    for name in others.words() { write_file("r/{name}", "a note") }
    expect run_command("--apply m t").stdout.ends_with("recorded as run {number}\n1 replaced\n")
    expect text_of("r/{name_of(number)}").contains("US/a")
    for name in others.words() { expect text_of("r/{name}") == "a note" }
  })
}

test "a copy that can't be recorded stays" with scenarios {
  with_records([("t/US/a", sheet)], () => {
    (mode, name) = each((0o555, "r/1.txt"), (0, "r"))
    set_mode("r", mode)
    expect run_command("m t").exit_code == 1
    expect run_command("--apply m t")
      == printed(3, ["failed    t/US/a: /here/{name}: access is denied", "1 failed"])
    expect text_of("t/US/a") == sheet
  })
}

test "a copy stays if the numbers have run out" with scenarios {
  with_records([("t/US/a", sheet), ("r/{Int.max_value()}.txt", "")], () => {
    expect run_command("--apply m t").exit_code == 3
    expect text_of("t/US/a") == sheet
  })
}

test "the records may be behind a link, or above the drive, and MASTERS may be in TREE"
    with scenarios {
  (path, record) = each(("/here/r/", "r/1.txt"), ("../out", "r/1.txt"), ("../..", "1.txt"))
  with_records([("t/US/a", sheet)], () => {
    link("t/out", to: "r")
    edit_history("drive ../t\nrecords ../r", "drive ..\nrecords {path}")
    move("m", "t/m")
    expect run_command("--apply t/m t").exit_code == 0
    expect text_of(system.any_path(record)).contains("US/a")
  })
}

fn record_of(entries: [Entry]) -> Text {
  "{heading}\"/t\" at noon\n" + entries.map(entry => line_for(entry)).join("")
}

const last_line = "The run ended at one\n"

test "a record reads back, whatever is in its names" (entries: List<Entry>, has_ended: Bool) {
  expect parse(record_of(entries) + if has_ended { last_line } else { "" })
    == Record { drive: "/t", entries }
}

fn entry_at(path: Str) -> Entry {
  contents = Contents { size: 1, digest: [0; 32] }
  Entry {
    path,
    market: "USA",
    old_edition: "a",
    new_edition: "b",
    old_contents: contents,
    new_contents: contents,
  }
}

test "a record that's torn anywhere in its last line gives the entries before that" {
  whole = [entry_at("US/a\n{ending}"), entry_at("미국/\"b\"")]
  line = each(line_for(entry_at("일본/c")), Text(last_line))
  torn = line.bytes[..each(0..line.size - 1)]
  junk = each("", "\0\0\0\n", "older\nbytes")
  expect parse(concat([record_of(whole), torn, junk])).entries == whole
}

test "other damage is refused, with its line" {
  record = record_of([entry_at("US/a"), entry_at("US/b")])
  (damaged, line_number) = each(
    (Text(""), 1),
    (Text("Records of past runs\n"), 1),
    (record.replace(`"/t"`, each("", "/t", `"/t`, `/t"`, `"/"t"`)), 1),
    (record.replace(`"US/a"`, "US/a"), 2),
    (record.replace(`"US/b"`, "US/b") + last_line, 3),
  )
  expect parse(damaged) fails Damage(damage) and damage.line_number == line_number
}

// Returns the paths in each record, in order of the records' names.
fn recorded_paths() -> List<List<Text>> {
  names_in_records().filter(name => number_of(name) is not none).map(name => {
    parse(read_file_bytes("r/{name}") else panic("it was listed")).entries.map(entry => entry.path)
  })
}

test "whatever fails, each copy that was replaced is in the record" with scenarios {
  set_time_limit(120s)
  paths: List<Str> = ["JP/a", "US/a", "US/b"]
  with_records([("t/JP/a", sheet), ("t/US/a", sheet), ("t/US/b", sheet)], () => {
    main_host().run_function(() => io.sync_tree("."))
    result = simulate(() => run_command("--apply m t"))
    replaced = paths.filter(path => text_of(system.any_path("t/{path}")) != sheet)
    power_loss()

    expect result.exit_code != 0 or replaced == paths
    if not replaced.is_empty() {
      expect recorded_paths().any(record => replaced.all(path => record.has(path)))
    }
  })
}

test "runs at the same time get different numbers, and each records just its own copies"
    with scenarios {
  set_time_limit(120s)
  with_records([("t/US/a", sheet), ("t/US/b", sheet), ("t/JP/a", sheet), ("t/a_JP", sheet)], () => {
    tops = ["t", "t/JP", "t/US"]
    results =
      simulate(only: [], () => tasks.map_index(3, at => run_command("--apply m {tops[at]}")))
    expect results.all(result => result.exit_code == 0)
    expect text_of("t/US/b") == sheet_us2 and text_of("t/JP/a") == sheet_jp

    var numbers = List<Int>()
    for result in results {
      lines = result.stdout.lines()
      replaced = lines.filter_map(line => (try line.strip_prefix("replaced  t/")).cut(':').0)
      if replaced.is_empty() { continue }

      number = lines[lines.size - 2].trim_prefix("recorded as run ").to_int() else panic("it says")
      expect recorded_paths()[number - 1].sorted() == replaced.map(path => Text(path)).sorted()
      numbers.push_unique(number)
    }

    expect recorded_paths().size == numbers.size and recorded_paths().sum(paths => paths.size) == 4
  })
}
