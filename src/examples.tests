// The owner's own examples, run through the real main on a simulated machine.
import server/scenarios { CommandResult, read_file, run_command, write_file }
import ./main

const old_sheet = "Snail cream\nWater 70%\n"
const us_sheet = "Aqua 68%\nSqualane 14%\n"
const jp_sheet = "カタツムリ\n水 68%\n"

// Runs a scene among these files, with `lines` in the history. None of the files may change, except
// that those in `replaced` have to end up as the US edition.
fn with_history(lines: Str, files: [(Str, Str)], replaced: [Str] = [], scene: fn()) {
  history = """
    market USA US 미국*
    market Japan JP 일본*
    {lines}
    edition old.txt
    edition us.txt for USA replaces old.txt
    edition jp.txt for Japan replaces old.txt
    """
  masters: [(Str, Str)] = [
    ("m/history.txt", history),
    ("m/old.txt", old_sheet),
    ("m/us.txt", us_sheet),
    ("m/jp.txt", jp_sheet),
  ]
  scenarios.run(main.main, autostart: false, () => {
    for (path, text) in masters + files { write_file(path, text) }
    scene()
    for (path, text) in masters + files {
      expect read_file(path) == if replaced.has(path) { us_sheet } else { text }
    }
  })
}

fn refused(message: Str) -> CommandResult {
  CommandResult { exit_code: 2, stderr: "supersede: {message}\n" }
}

test "a comma between finished names is refused" with scenarios {
  with_history("finished folder sent, shipped", [("t/US/sent/a.txt", old_sheet)], () => {
    expect run_command("--apply m t") == refused(
      `m/history.txt:3: "sent," has a comma: put spaces between names, or ? for a real comma`
    )
  })
}

test "a preview warns of a finished name that matched nothing" with scenarios {
  files: [(Str, Str)] = [("t/US/a.txt", us_sheet), ("t/US/sent/a.txt", old_sheet)]
  with_history("finished folder sent shiped", files, () => {
    stdout = "finished  t/US/sent: left as it was shipped\n1 current, 1 finished\n"
    stderr = "supersede: warning: finished folder \"shiped\" matched nothing\n"
    expect run_command("m t") == CommandResult { exit_code: 0, stdout, stderr }
    expect run_command("--apply m t") == CommandResult { exit_code: 0, stdout }
  })
}

test "no slip in a finished name leaves its shipment open without a word" with scenarios {
  set_time_limit(120s)
  kind = each("folder", "marker")
  sign = each(",;.:+&x\u{ff0c}\u{3001}".char_list())
  slip = each("sent{sign}", "{sign}sent", "sent{sign}shipped")
  files: [(Str, Str)] = [("t/US/sent/a.txt", old_sheet), ("t/JP/shipped/a.txt", old_sheet)]
  with_history("finished {kind} '{slip}' shipped", files, () => {
    message = run_command("m t").stderr
    expect message.contains("\"{slip}\"") and not message.contains("\"shipped\"")
  })
}
