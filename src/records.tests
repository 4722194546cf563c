// Runs the real main on a simulated machine, with a records line in the history.
import server/scenarios { run_command }
import ./scene { edit_history, link, refused, sheet, text_of, with_records }

test "the records have to be in a folder outside the masters and the drive" with scenarios {
  inside = "it has to be outside MASTERS and the drive"
  (path, reason) = each(
    ("runs", inside),
    (".", inside),
    ("/here/t", inside),
    ("../t/JP", inside),
    ("../to-drive", inside),
    ("../to-masters", inside),
    ("../missing", "no such file or folder"),
    ("../notes", "it isn't a folder"),
  )
  with_records([("t/US/a", sheet), ("t/JP/x", ""), ("m/runs/x", ""), ("notes", "")], () => {
    link("to-drive", to: "t/JP")
    link("to-masters", to: "m/runs")
    edit_history("records ../r", "records {path}")
    expect run_command(each("m t", "--apply m t/US")) == refused("records {path}: {reason}")
    expect text_of("t/US/a") == sheet
  })
}
