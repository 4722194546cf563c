// The owner's own examples, run through the real main on a simulated machine.
import server/scenarios { CommandResult, read_file, run_command, write_file }
import ./main

const old_sheet = "Snail cream\nWater 70%\n"
const us_sheet = "Aqua 68%\nSqualane 14%\n"
const jp_sheet = "カタツムリ\n水 68%\n"

// Runs a scene among these files, with `lines` in the history. None of the files may change, except
// that those in `replaced` have to end up as the US edition.
fn with_history(lines: Str, files: [(Str, Str)], replaced: [Str] = [], scene: fn()) {
  history = """
    market USA US 미국*
    market Japan JP 일본*
    {lines}
    edition old.txt
    edition us.txt for USA replaces old.txt
    edition jp.txt for Japan replaces old.txt
    """
  masters: [(Str, Str)] = [
    ("m/history.txt", history),
    ("m/old.txt", old_sheet),
    ("m/us.txt", us_sheet),
    ("m/jp.txt", jp_sheet),
  ]
  scenarios.run(main.main, autostart: false, () => {
    for (path, text) in masters + files { write_file(path, text) }
    scene()
    for (path, text) in masters + files {
      expect read_file(path) == if replaced.has(path) { us_sheet } else { text }
    }
  })
}

fn refused(message: Str) -> CommandResult {
  CommandResult { exit_code: 2, stderr: "supersede: {message}\n" }
}

test "a comma between finished names is refused" with scenarios {
  with_history("finished folder sent, shipped", [("t/US/sent/a.txt", old_sheet)], () => {
    expect run_command("--apply m t") == refused(
      `m/history.txt:3: "sent," has a comma: put spaces between names, or ? for a real comma`
    )
  })
}
