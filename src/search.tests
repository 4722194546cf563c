import file_details
import system { FakeDisk }
import ./survey { Linkage }

with Fs, Disk, FileInfo, FileControl = FakeDisk.new()

fn rules() -> FinishedNames {
  FinishedNames { folders: [names.Pattern("*선적완료*")], markers: [names.Pattern("B-L *.pdf")] }
}

fn only_markers() -> FinishedNames { FinishedNames { ..rules(), folders: [] } }
fn only_folders() -> FinishedNames { FinishedNames { ..rules(), markers: [] } }

// It leaves out the folders' stats, which renames.tests tries.
fn survey_of(top: Path, files: [Str]) -> Survey {
  for file in files { Fs.write_file(file, "x") }
  io.make_folders("t/masters")
  masters = io.stat("t/masters") else panic("it was just made")
  Survey { ..survey_drive(Tree.open_to_read(top), rules(), masters), stats: Map() }
}

test "a shipment is finished by its name or by a marker, with all that's below it" {
  survey = survey_of("t", ["t/a/3월 선적완료/docs/x", "t/a/new/x", "t/b/b-l 17.PDF", "t/b/docs/x"])
  expect survey == Survey { open: ["", "a", "a/new"], finished: ["a/3월 선적완료", "b"] }
}

test "a tree that's inside a finished shipment is finished" {
  expect survey_of("t/선적완료/docs", ["t/선적완료/docs/x"])
    == Survey { finished: [""], unmatched: only_markers() }
  expect survey_of("t/b/docs", ["t/b/docs/x", "t/b/B-L 1.pdf"])
    == Survey { finished: [""], unmatched: only_folders() }
}

test "a finished name has matched even if that's inside another shipment" {
  file = each("t/선적완료/a/B-L 1.pdf", "t/a/B-L 1.pdf/선적완료/x")
  expect survey_of("t", [file]).unmatched == FinishedNames {}
}

test "the masters and linked folders aren't entered" {
  io.make_folders("t")
  file_details.make_symlink("/here/elsewhere", "t/link")
  expect survey_of("t", ["t/masters/old/x", "elsewhere/x"])
    == Survey { open: [""], unmatched: rules() }
}

test "a folder that can't be listed might be finished, so nothing below it is open" {
  Fs.write_file("t/a/b/x", "x")
  file_details.chmod("t/a", 0o300)
  survey = survey_of("t", ["t/c/x"])
  expect survey.open == ["", "c"]
  expect survey.failures.map(failure => failure.cause.path) == ["t/a"]
}

test "what a shipment's links show is found, however many links lead there" {
  for folder in ["t/선적완료", "t/docs", "t/work"] { io.make_folders(system.any_path(folder)) }
  for (link, target) in [
    ("t/선적완료/sheet", "/here/t/alias"),
    ("t/alias", "/here/t/work/a"),
    ("t/선적완료/docs", "/here/t/docs"),
    ("t/docs/label", "/here/t/work/b"),
    ("t/work/old 선적완료", "/here/t/work/c"),
    ("t/work/unshipped", "/here/t/work/d"),
    ("t/선적완료/up", "/here/t"),
    ("t/선적완료/dangling", "/here/t/nothing"),
    ("t/선적완료/loop", "/here/t/선적완료/loop"),
    ("t/선적완료/there", "../work/back"),
    ("t/work/back", "../선적완료/there"),
  ] {
    file_details.make_symlink(system.any_path(target), system.any_path(link))
  }

  survey = survey_of("t", ["t/work/a", "t/work/b", "t/work/c/x", "t/work/d"])
  expect survey.linked == Set.of(["work/a", "docs", "work/b", "work/c"])
  expect survey.failures.is_empty()
  expect survey.linkage("work/c/x") is :linked and survey.linkage("work/cc") is :unlinked
}

fn shipped_in_cp949() -> Text {
  system.decode_file_name([0xbc, 0xb1, 0xc0, 0xfb, 0xbf, 0xcf, 0xb7, 0xe1])
}

test "a tree may be finished if the name of a folder above it may say so" {
  name = shipped_in_cp949()
  expect survey_of("t/{name}/US", ["t/{name}/US/x"])
    == Survey { maybe_finished: [("", name)], unmatched: rules() }
}

test "the links in what may be a shipment are followed, and so is a link that may be named as one" {
  name = shipped_in_cp949()
  for folder in ["t/{name}", "t/work"] { io.make_folders(system.any_path(folder)) }
  file_details.make_symlink("/here/t/work/a", "t/{name}/a")
  file_details.make_symlink("/here/t/work/b", "t/work/{name}")
  expect survey_of("t", ["t/work/a", "t/work/b/x"]) == Survey {
    open: ["", "work", "work/b"],
    maybe_finished: [(DrivePath(name), name)],
    linked: Set.of(["work/a", "work/b"]),
    unmatched: rules(),
  }
}

// Makes a folder below `top`, and returns a short way to it. Its real path may be too long to use.
fn deep_folder(top: Str, depth: Int) -> Text {
  name = "가".repeat(80)
  io.make_folders(system.any_path(top))
  var way = Text(top)
  for level in 0..depth {
    io.make_folders(system.any_path("{way}/{name}"))
    step = "{top.replace("/", "-")}-{level}"
    file_details.make_symlink(system.any_path("{way}/{name}"), system.any_path(step))
    way = step
  }

  way
}

test "a copy that a shipment shows is never taken for unlinked, however deep either is" {
  depths = [0, 1, 16, 17, 18]  // A path stops fitting at 17.
  (link_depth, copy_depth) = (each(depths), each(depths))
  link = system.any_path("{deep_folder("t/선적완료", link_depth)}/a")
  target = "{deep_folder("t/work", copy_depth)}/a"
  io.make_folders("t/masters")
  io.save(system.any_path(target), "x")
  file_details.make_symlink(system.any_path("/here/{target}"), link)
  expect io.read_text(link) == "x"

  path = "work/{"{"가".repeat(80)}/".repeat(copy_depth)}a"
  expect survey_of("t", []).linkage(DrivePath(path))
    == if max(link_depth, copy_depth) < 17 { Linkage.linked } else { Linkage.unknown }
}

test "a tree is judged by the folders on its path, whichever of them are links" {
  (folders, is_finished) = each(
    (["a", "b", "미국"], false),
    (["선적완료", "b", "미국"], true),
    (["a", "선적완료", "미국"], true),
    (["a", "b", "미국 선적완료"], true),
    (["marked", "b", "미국"], true),
    (["a", "marked", "미국"], true),
  )
  var path = each("/here", ".", "old 선적완료/..")
  io.make_folders("old 선적완료")
  for at, name in folders {
    path.add("/{name}")
    if each(true, false) {
      io.make_folders("disk/{at}")
      file_details.make_symlink(system.any_path("/here/disk/{at}"), system.any_path(path))
    } else {
      io.make_folders(system.any_path(path))
    }

    if name == "marked" { io.save(system.any_path("{path}/B-L 1.pdf"), "x") }
  }

  io.make_folders(system.any_path("{path}/below"))
  top = system.any_path(path + each("", "/", "/.", "/below/.."))
  expect survey_of(top, []).finished == if is_finished { [""] } else { [] }
  expect Tree.open_to_read(top).drive.location("").has(folders[2])
}

test "a tree that the search of its drive never comes to is a failure" {
  for folder in ["t/US", "m"] { io.make_folders(system.any_path(folder)) }
  tree = Tree.open_to_read("t/US").on_drive("../t", io.Folder.open_to_read("m"))

  // It's passed over here because it's taken for the masters, as a second mount of them would be.
  survey = survey_drive(tree, rules(), io.stat("t/US") else panic("it was just made"))
  expect survey.open.is_empty() and survey.failures.map(failure => failure.cause.path) == ["t/US"]
}

test "a failure elsewhere on the drive doesn't explain a tree that the search never comes to" {
  for folder in ["t/US", "t/backup", "m"] { io.make_folders(system.any_path(folder)) }
  file_details.chmod("t/backup", 0)
  tree = Tree.open_to_read("t/US").on_drive("../t", io.Folder.open_to_read("m"))
  survey = survey_drive(tree, rules(), io.stat("t/US") else panic("it was just made"))
  expect survey.failures.map(failure => failure.cause.path) == ["/here/t/backup", "t/US"]
}
