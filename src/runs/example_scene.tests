// The masters in the owner's own examples, for tests that run the real main on a simulated machine.
import system
import server/scenarios { CommandResult, read_file, run_command, write_file }
import ../main
import ./scene { printed, text_of }

pub const old_sheet = "Snail cream\nWater 70%\nGlycerin 12%\nNiacinamide 2%\n"
pub const us_sheet = "Aqua 68%\nSqualane 14%\n"
pub const jp_sheet = "カタツムリ\n水 68%\n"

pub const finished_line = "finished folder shipped"
pub const finished_in_korean = "{finished_line} *선적완료*"
pub const drive_lines = "{finished_line}\ndrive ../t"

pub const usual_editions = """
  edition old.txt
  edition us.txt for USA replaces old.txt
  edition jp.txt for Japan replaces old.txt
  """

// Returns a history that has `lines` from its third line on.
pub fn example_history(lines: Str, editions: Str = usual_editions) -> Text {
  "market USA US 미국*\nmarket Japan JP 일본*\n{lines}\n{editions}\n"
}

fn example_masters(history: Str) -> List<(Str, Str)> {
  [
    ("m/history.txt", history),
    ("m/old.txt", old_sheet),
    ("m/us.txt", us_sheet),
    ("m/jp.txt", jp_sheet),
  ]
}

// Runs a scene on a machine that has these masters in m, with this history, and these files.
pub fn with_example(history: Str, files: [(Str, Str)], scene: fn()) {
  scenarios.run(main.main, autostart: false, () => {
    for (path, text) in example_masters(history) + files { write_file(path, text) }
    scene()
  })
}

// The same, with `lines` in the history. None of the files may change, except that those in
// `replaced` have to end up as the US edition.
pub fn with_history(
  lines: Str,
  files: [(Str, Str)],
  replaced: [Str] = [],
  japan: Str = "일본*",
  scene: fn(),
) {
  history = example_history(lines).replace("일본*", japan)
  with_example(history, files, () => {
    scene()
    for (path, text) in example_masters(history) + files {
      expect read_file(path) == if replaced.has(path) { us_sheet } else { text }
    }
  })
}

pub fn old_copies(paths: [Str]) -> List<(Str, Str)> { paths.map(path => (path, old_sheet)) }

// What a preview prints if its search met no folder that's called shipped.
pub fn warned(exit_code: Int, lines: [Str]) -> CommandResult {
  stderr = "supersede: warning: finished folder \"shipped\" matched nothing\n"
  CommandResult { ..printed(exit_code, lines), stderr }
}

pub fn in_doubt(path: Str, signs: Str) -> Text {
  "unclear   {path}: old.txt, but its market is in doubt: {signs}"
}

pub const draft = "DRAFT, do not send\n"

const mistaken_editions = """
  edition old.txt
  edition us.txt for Japan replaces old.txt
  edition draft.txt for USA replaces old.txt
  """

const buyers: List<Text> = ["JP/Sakura", "JP/Ume", "US/Acme", "US/Nova", "US/PO7"]

pub fn history_with_records(editions: Str, records: Str = "../r") -> Text {
  example_history("{drive_lines}\nfinished marker SHIPPED.txt\nrecords {records}", editions)
}

pub fn write_history(editions: Str, records: Str = "../r") {
  write_file("m/history.txt", history_with_records(editions, records))
}

pub fn buyers_texts() -> List<Text> {
  buyers.map(buyer => text_of(system.any_path("t/{buyer}/a.txt")))
}

// Runs a scene after run 1, whose history gave each market the wrong edition.
pub fn after_mistake(scene: fn()) {
  with_example(history_with_records(mistaken_editions), [("m/draft.txt", draft)], () => {
    write_file("r/README.txt", "Records of past runs\n")
    for buyer in buyers { write_file("t/{buyer}/a.txt", old_sheet) }

    expect run_command("--apply m t") == printed(0, [
      "replaced  t/JP/Sakura/a.txt: old.txt -> us.txt (Japan)",
      "replaced  t/JP/Ume/a.txt: old.txt -> us.txt (Japan)",
      "replaced  t/US/Acme/a.txt: old.txt -> draft.txt (USA)",
      "replaced  t/US/Nova/a.txt: old.txt -> draft.txt (USA)",
      "replaced  t/US/PO7/a.txt: old.txt -> draft.txt (USA)",
      "recorded as run 1",
      "5 replaced",
    ])
    scene()
  })
}
