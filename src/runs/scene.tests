// The masters and the helpers for tests that run the real main on a simulated machine.
import file_details
import io
import system
import server/scenarios { CommandResult, main_host, write_file }
import ../main

const history_text = """
  market USA US 미국
  market Japan JP 일본
  finished folder shipped *선적완료*
  finished marker DONE 완료.txt
  edition sheet
  edition sheet-us for USA replaces sheet
  edition sheet-jp for Japan replaces sheet
  edition sheet-us2 replaces sheet-us
  edition label-us for USA
  """

pub const sheet = "Snail cream\nWater 70.0%\nGlycerin 12.5%\nNiacinamide 2.0%\nFragrance 0.3%\n"

pub const sheet_us =
  "Snail cream\nWater 70.0%\nGlycerin 12.5%\nNiacinamide 2.0%\nLimonene (FDA) 0.1%\n"

pub const sheet_us2 =
  "Snail cream\nWater 70.0%\nGlycerin 12.5%\nNiacinamide 4.0%\nNo scent, per MoCRA\n"

pub const sheet_jp = "カタツムリクリーム\n水 70.0%\nグリセリン 12.5%\nナイアシンアミド 2.0%\n"
pub const label_us = "<svg>NET WT 1.7 OZ, distributed in the United States</svg>"

// 완료.txt, as an old Windows program names it.
pub fn marker_in_cp949() -> Text { system.decode_file_name([0xbf, 0xcf, 0xb7, 0xe1]) + ".txt" }

// Runs a scene on a machine that has the masters in m, and these files.
pub fn with_files(files: [(Str, Str)], scene: fn()) {
  scenarios.run(main.main, autostart: false, () => {
    write_file("m/history.txt", history_text)
    write_file("m/sheet", sheet)
    write_file("m/sheet-us", sheet_us)
    write_file("m/sheet-us2", sheet_us2)
    write_file("m/sheet-jp", sheet_jp)
    write_file("m/label-us", label_us)
    for (path, text) in files { write_file(path, text) }
    scene()
  })
}

// The same, with t as the drive, and its runs recorded in r.
pub fn with_records(files: [(Str, Str)], scene: fn()) {
  with_files(files, () => {
    write_file("m/history.txt", "{history_text}\ndrive ../t\nrecords ../r\n")
    make_folder("r")
    scene()
  })
}

// Runs a scene in which t is the drive, and folders that are called backup are skipped.
pub fn with_backups(files: [(Str, Str)], scene: fn()) {
  with_records(files, () => {
    edit_history("drive", "skip folder backup\ndrive")
    scene()
  })
}

pub fn edit_history(from: Str, to: Str) {
  expect text_of("m/history.txt").contains(from)
  write_file("m/history.txt", text_of("m/history.txt").replace(from, to))
}

pub const held_line =
  "held      t/US/a: sheet, but a shipment may link to it from what couldn't be read"

pub fn printed(exit_code: Int, lines: [Str]) -> CommandResult {
  CommandResult { exit_code, stdout: lines.join("\n") + "\n" }
}

// What a run without --apply prints, if the search met only these of the history's finished names.
pub fn previewed(exit_code: Int, lines: [Str], met: [Str] = []) -> CommandResult {
  CommandResult { ..printed(exit_code, lines), stderr: warnings(met) }
}

pub fn warnings(met: [Str]) -> Text {
  var text = ""
  for kind_and_name in ["folder shipped", "folder *선적완료*", "marker DONE", "marker 완료.txt"] {
    (kind, some(name)) = kind_and_name.cut(' ') else panic("it has a space")
    if not met.has(name) {
      text.add("supersede: warning: finished {kind} \"{name}\" matched nothing\n")
    }
  }

  text
}

// Lists everything below t, so that a test sees any hidden file that was left.
pub fn names_in_tree() -> List<Text> {
  main_host().run_function(() => {
    io.walk("t", _ => true).filter(entry => entry.stat.kind is not :folder).map(entry => entry.name)
  })
}

pub fn names_in_records() -> List<Text> { main_host().run_function(() => io.list_names("r")) }

// Unlike `read_file`, this follows links, and finds a file by any of its names.
pub fn text_of(path: Path) -> Text { main_host().run_function(() => io.read_text(path)) }

pub fn make_folder(path: Str) {
  main_host().run_function(() => io.make_folders(system.any_path(path)))
}

// Makes a symbolic link at `path`, and the folders above it. It holds the absolute path of `to`.
pub fn link(path: Str, to: Str) { relative_link(path, to: "/here/{to}") }

// The same, but the link holds `to` just as it's written.
pub fn relative_link(path: Str, to: Str) {
  make_folder("./{path}".cut_last('/').0)
  main_host().run_function(() => {
    file_details.make_symlink(system.any_path(to), system.any_path(path))
  })
}

pub fn hard_link(path: Str, to: Str) {
  make_folder("./{path}".cut_last('/').0)
  main_host().run_function(() => {
    file_details.make_hard_link(system.any_path(to), system.any_path(path))
  })
}

pub fn move(from: Str, to: Str) {
  main_host().run_function(() => io.rename(system.any_path(from), system.any_path(to)))
}

pub fn set_mode(path: Str, mode: Int) {
  main_host().run_function(() => file_details.chmod(system.any_path(path), mode))
}

pub fn refused(message: Str) -> CommandResult {
  CommandResult { exit_code: 2, stderr: "supersede: {message}\n" }
}
