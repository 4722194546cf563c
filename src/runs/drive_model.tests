// Compares whole runs with a plain model, on generated histories and on generated trees that have
// links, illegible names, and closed and skipped folders. The model calls none of the program's
// code.
import file_details
import io
import random { Rng }
import system
import server/scenarios { main_host, run_command, write_file }
import ../history_model { Country, Story }
import ../main
import ./scene { marker_in_cp949, text_of, warnings }

// A name, and all that it says.
data Name {
  text: Text,
  countries: List<Country> = [],
  is_negated: Bool = false,
  is_legible: Bool = true,
  is_shipment: Bool = false,  // on a folder, or a link
  is_marker: Bool = false,
}

// Each Int is a position in `Drive.nodes`, except for an edition.
type Kind =
  | folder
  | exact(edition: Int)
  | edited(edition: Int)
  | hard_link(edition: Int, to: Text)
  | symbolic_link(to: Int)

// `line` has the positions of the folders above it, from the top down, and then its own. The tree's
// top is at position 0, and a line that begins anywhere else is outside the tree.
data Node { name: Name, kind: Kind, path: Text, line: List<Int> }

// `closed` is a folder that can't be listed. The skip lines name the `backups`, of whatever kind.
data Drive { story: Story, nodes: List<Node>, closed: Int? = none, backups: List<Int> = [] }

fn edition_text(edition: Int) -> Text { "Snail cream\nWater\nGlycerin\nEdition {edition}\n" }

fn Node.edition(self) -> Int? {
  if @kind is :exact(edition) | :hard_link(edition, _) { edition } else { none }
}

fn Node.is_beside(self, other: Node) -> Bool {
  @line[..@line.size - 1] == other.line[..other.line.size - 1]
}

// ---- What should happen

fn Drive.is_shipped(self, node: Node) -> Bool {
  node.line.any(above => {
    @nodes[above].kind is :folder | :symbolic_link(_) and @nodes[above].name.is_shipment
      or @nodes.any(other => other.name.is_marker and other.line[other.line.size - 2] == above)
  })
}

fn Drive.is_skipped(self, node: Node) -> Bool {
  node.line[1..].any(above => {
    @backups.has(above) and @nodes[above].kind is :folder and @nodes[above].name.is_legible
  })
}

fn Drive.end_of(self, at: Int) -> Int {
  if @nodes[at].kind is :symbolic_link(to) { @end_of(to) } else { at }
}

// Whether this is a link to the top, or to a folder above itself.
fn Drive.is_shortcut(self, at: Int) -> Bool { @end_of(at) == 0 or @nodes[at].line.has(@end_of(at)) }

// Whether someone who browses the finished shipments can come to this node.
fn Drive.is_shown(self, node: Node) -> Bool {
  var shown = Set<Int>()
  for _ in @nodes {
    for at, link in @nodes {
      is_seen = @is_shipped(link) or link.line.any(above => shown.has(above))
      if is_seen and not @is_shortcut(at) { shown.add(@end_of(at)) }
    }
  }

  @is_shipped(node) or node.line.any(above => shown.has(above))
}

fn Drive.named_in(self, name: Name) -> List<Country> {
  name.countries.filter(country => @story.countries.has(country))
}

fn Drive.is_excluding(self, name: Name) -> Bool {
  name.is_negated and not @named_in(name).is_empty()
}

fn Drive.country_of(self, node: Node) -> Country? {
  copies = @nodes.filter(other => other.is_beside(node) and other.edition() is not none)
  folders = node.line[..node.line.size - 1].map(above => @nodes[above])
  if (folders + copies).any(other => not other.name.is_legible) { return none }

  heeded = copies.filter(other => {
    other.path == node.path or @named_in(other.name).is_empty() or @named_in(node.name).is_empty()
  })

  if (folders + heeded).any(other => @is_excluding(other.name)) { return none }

  named = (folders + heeded).flat_map(other => @named_in(other.name))
  editions = heeded.filter_map(other => other.edition())
  if named.is_empty() and editions.all(edition => @story.is_for_the_rest(edition)) { return none }

  possible = @story.countries.filter(country => {
    named.all(other => other == country)
      and editions.all(edition => @story.is_for(edition, country))
  })

  if possible.size == 1 { possible[0] } else { none }
}

// Returns each link in the tree by which someone can come to this node.
fn Drive.links_that_lead_to(self, node: Node) -> List<Node> {
  var passed = Set.of(node.line), found = List<Node>()
  for _ in @nodes {
    for at, link in @nodes {
      if link.line[0] == 0 and not @is_shortcut(at) and passed.has(@end_of(at)) and passed.add(at) {
        passed.extend(link.line)
        found.push(link)
      }
    }
  }

  found
}

fn Drive.speaks_against(self, name: Name, country: Country) -> Bool {
  not name.is_legible or @is_excluding(name) or @named_in(name).any(other => other != country)
}

// Whether some buyer who sees this node through a link may be in another country.
fn Drive.is_seen_abroad(self, node: Node, country: Country) -> Bool {
  @links_that_lead_to(node).any(link => {
    names = link.line.map(above => @nodes[above].name)
    names.any(name => @speaks_against(name, country))
      or (names.all(name => @named_in(name).is_empty()) and not link.is_beside(node))
  })
}

// Returns the edition that a run should put in this node's place, if any.
fn Drive.successor_of(self, node: Node) -> Int? {
  edition = try node.edition()
  country = try @country_of(node)
  if @is_skipped(node) { return none }
  if @closed is not none or @is_shown(node) or @is_seen_abroad(node, country) { return none }

  latest = @story.latest(edition, country)
  if latest == edition { none } else { latest }
}

// Returns the successor in a run with a drive line, whose TREE is the folder or the link at
// position `tree`.
fn Drive.successor_from(self, tree: Int, node: Node) -> Int? {
  successor = try @successor_of(node)
  country = try @country_of(node)
  is_spared = not node.line.has(@end_of(tree))
    or @is_shipped(@nodes[tree])
    or @nodes[tree].line.any(above => @speaks_against(@nodes[above].name, country))
  if is_spared { none } else { successor }
}

// Whether a run should report that nothing replaces this copy, but it's not for its buyer.
fn Drive.is_misfiled(self, node: Node) -> Bool {
  edition = node.edition() else return false
  if @is_shipped(node) or @is_skipped(node) { return false }
  if node.line.any(above => above == @closed) { return false }

  names = node.line.map(above => @nodes[above].name)
  [country] = Set.of(names.flat_map(name => @named_in(name))).keys() else return false
  not names.any(name => @is_excluding(name))
    and not @story.is_for(edition, country)
    and @story.countries.all(other => @story.latest(edition, other) == edition)
}

fn Drive.finished_names_met(self) -> List<Str> {
  var met = List<Str>()
  for node in @nodes {
    above = node.line[..node.line.size - 1]
    if node.line[0] != 0 or above.any(folder => folder == @closed) { continue }

    // Nothing is listed below a top that's itself a shipment.
    if @is_shipped(@nodes[0]) and not (node.name.is_marker and above.size == 1) { continue }

    if node.name.text == "DONE" { met.push("DONE") }
    if node.name.text.contains("선적완료") and node.kind is :folder | :symbolic_link(_) {
      met.push("*선적완료*")
    }
  }

  met
}

// ---- Drawing a drive

fn draw_name(edit rng: Rng, at: Int, is_folder: Bool) -> Name {
  one = Country.all[rng.below(4)]
  other = Country.all[rng.below(4)]
  match rng.below(if is_folder { 16 } else { 50 }) {
    0..=2 => Name { text: "{one.title} {at}", countries: [one] }
    3..=5 => Name { text: "{at}_{one.alias}", countries: [one] }
    6 => Name { text: "{one.alias}, {other.title} {at}", countries: [one, other] }
    7..=8 => Name { text: "{at} 선적완료", is_shipment: true }
    9 => match rng.below(2) {
      0 => Name { text: in_cp949([0xc0, 0xcf], at), is_legible: false }
      else => Name {
        text: in_cp949([0xbc, 0xb1, 0xc0, 0xfb, 0xbf, 0xcf, 0xb7, 0xe1], at),
        is_legible: false,
        is_shipment: true,
      }
    }
    10 if not is_folder => Name { text: "DONE", is_marker: true }
    11 if not is_folder => Name { text: marker_in_cp949(), is_legible: false, is_marker: true }
    12 => Name {
      text: ["non-{one.title} {at}", "{at} {one.alias} 제외", "{one.alias} 외 {at}"][at % 3],
      countries: [one],
      is_negated: true,
    }
    13 => Name { text: "not signed {at}", is_negated: true }
    else => Name { text: "Jerusalem {at}" }
  }
}

fn in_cp949(bytes: [u8], at: Int) -> Text { "{system.decode_file_name(bytes)} {at}" }

fn Drive.draw_kind(self, edit rng: Rng) -> Kind {
  edition = rng.below(1 + rng.below(@story.size()))  // Older ones are likelier.
  other = rng.below(@nodes.size)
  match rng.below(10) {
    0 => :edited(edition)
    1..=3 => :symbolic_link(other)
    4..=5 => match @nodes[other].edition() {
      some(same) => :hard_link(same, @nodes[other].path)
      none => :hard_link(edition, "m/e{edition}")
    }
    else => :exact(edition)
  }
}

// Adds a node whose name says nothing, and returns its position.
fn Drive.add_plain(edit self, parent: Int, kind: Kind) -> Int {
  at = @nodes.size
  name = Name { text: "plain {at}" }
  above = copy @nodes[parent]
  @nodes.push(Node { path: "{above.path}/{name.text}", line: above.line + [at], name, kind })
  at
}

// Adds folders outside the tree, with links that lead to them, between them and back.
fn Drive.draw_outside(edit self, edit rng: Rng, folder_count: Int) {
  var outside: List<Int> = [@nodes.size]
  @nodes.push(Node { name: Name { text: "o" }, kind: :folder, path: "o", line: copy outside })
  for _ in 0..rng.below(4) {
    folder = @add_plain(outside[rng.below(outside.size)], :folder)
    outside.push(folder)
    for _ in 0..1 + rng.below(3) {
      _ = @add_plain(folder, :symbolic_link(rng.below(@nodes.size)))
    }

    _ = @add_plain(rng.below(folder_count), :symbolic_link(outside[rng.below(outside.size)]))
  }
}

// Adds links to some of the copies that would be replaced, since few others happen to lead to one.
fn Drive.draw_links_to_copies(edit self, edit rng: Rng, folder_count: Int) {
  for to in 0..@nodes.size {
    if @successor_of(@nodes[to]) is none or rng.chance(0.5) { continue }

    _ = @add_plain(rng.below(folder_count), :symbolic_link(to))
  }
}

fn draw_drive(seed: Int) -> Drive {
  var rng = random.new(seed)
  story = history_model.draw_story(edit rng)
  top = Node { name: Name { text: "t" }, kind: :folder, path: "t", line: [0] }
  var drive = Drive { story, nodes: [top] }
  folder_count = 3 + rng.below(8)
  for _ in 0..folder_count + rng.below(24) {
    at = drive.nodes.size
    kind: Kind = if at < folder_count { :folder } else { drive.draw_kind(edit rng) }
    name = draw_name(edit rng, at, kind is :folder)
    parent = drive.nodes[rng.below(min(at, folder_count))]
    node = Node { path: "{parent.path}/{name.text}", line: parent.line + [at], name, kind }
    if drive.nodes.all(other => other.path != node.path) { drive.nodes.push(node) }
  }

  if rng.chance(0.05) { drive.closed = rng.between(1, folder_count - 1) }
  drive.draw_outside(edit rng, folder_count)
  drive.draw_links_to_copies(edit rng, folder_count)
  if rng.chance(0.5) {
    for at in 0..drive.nodes.size {
      if rng.chance(0.25) { drive.backups.push(at) }
    }
  }

  drive
}

// ---- Running the program on it

fn Drive.history(self) -> Text {
  var text = @story.text()
  for at in @backups {
    name = @nodes[at].name
    pattern = if name.is_legible { name.text.replace(",", "?") } else { "* {at}" }
    text.add("skip folder '{pattern}'\n")
  }

  text
}

fn Drive.write(self) {
  write_file("m/history.txt", @history())
  for edition in 0..@story.size() { write_file("m/e{edition}", edition_text(edition)) }
  write_nodes(@nodes, @nodes)
}

fn write_nodes(nodes: [Node], all: [Node]) {
  main_host().run_function(() => {
    for node in nodes {
      path = system.any_path(node.path)
      match node.kind {
        :folder => io.make_folders(path)
        :exact(edition) => io.save(path, edition_text(edition))
        :edited(edition) => io.save(path, edition_text(edition).replace("Water", "Aqua."))
        :hard_link(_, to) => file_details.make_hard_link(system.any_path(to), path)
        :symbolic_link(to) =>
          file_details.make_symlink(system.any_path("/here/{all[to].path}"), path)
      }
    }
  })
}

// Returns every name in the masters and the tree, with a file's text or a link's target.
fn snapshot() -> Map<Text, Text> {
  main_host().run_function(() => {
    entries = io.walk(".", _ => true)
    Map.of(entries, entry => {
      path = system.any_path(entry.name)
      (
        entry.name,
        match entry.stat.kind {
          :file => io.read_text(path)
          :link => "-> {system.decode_file_name(file_details.link_target(path))}"
          else => ""
        },
      )
    })
  })
}

// Runs the program, and returns how many lines of its report begin with `word`.
fn Drive.run(self, arguments: Str, word: Str) -> Int {
  @set_closed_mode(0o100)
  result = run_command(arguments)
  @set_closed_mode(0o755)
  (usual, about_held) = result.stderr.cut_text("supersede: warning: a skipped folder holds")
  expect usual == if word == "outdated" { warnings(@finished_names_met()) } else { "" }

  closed_is_skipped = @closed is some(closed) and @is_skipped(@nodes[closed])
  expect (about_held is not none) == (closed_is_skipped and result.stdout.contains(" held"))
  for node in @nodes {
    if @is_skipped(node) { expect not result.stdout.contains(" {node.path}: ") }
  }

  // Nothing is listed below a top that's itself a shipment.
  meets_closed_folder = @closed is not none and not closed_is_skipped and not @is_shipped(@nodes[0])
  expect if meets_closed_folder { result.exit_code == 3 } else { result.exit_code is 0 | 1 }

  misfiled_count = @nodes.count(node => @is_misfiled(node))
  expect result.stdout.lines().count(line => line.starts_with("misfiled")) == misfiled_count
  expect misfiled_count == 0 or result.exit_code != 0
  result.stdout.lines().count(line => line.starts_with(word))
}

fn Drive.set_closed_mode(self, mode: Int) {
  folder = @nodes[@closed else return]
  main_host().run_function(() => file_details.chmod(system.any_path(folder.path), mode))
}

fn check_runs(drive: Drive) {
  drive.write()
  before = snapshot()
  var expected = copy before, changed_count = 0
  for node in drive.nodes {
    expected[node.path] = edition_text(drive.successor_of(node) else continue)
    changed_count += 1
  }

  expect drive.run("m t", "outdated") == changed_count
  expect snapshot() == before
  expect drive.run("--apply m t", "replaced") == changed_count
  expect snapshot() == expected
  expect drive.run("--apply m t", "replaced") == 0
  expect snapshot() == expected
}

test "runs on any drive report and change just what the model says" (seed: Int, can_swap: Bool)
    with scenarios {
  set_time_limit(120s)
  scenarios.run(main.main, autostart: false, () => {
    main_host().edit_disk(disk => disk.supports_swaps = can_swap)
    check_runs(draw_drive(seed))
  })
}

// Runs the program with `tree` as TREE, and returns its lines about copies.
fn Drive.verdicts(self, options: Str, tree: Str) -> List<Text> {
  @set_closed_mode(0o100)
  result = run_command("{options} m '{tree}'")
  @set_closed_mode(0o755)
  expect result.exit_code != 2 or result.stderr.ends_with("access is denied\n")

  lines =
    result.stdout.lines().filter(line => line.contains(": ") and not line.starts_with("failed"))
  expect lines.all(line => line[10..].starts_with(tree))
  lines.filter(line => line.contains(": e")).map(line => Text(line))
}

test "a run on part of a drive does just what a run on all of it would do there" (seed: Int)
    with scenarios {
  set_time_limit(120s)
  drive = draw_drive(seed)
  scenarios.run(main.main, autostart: false, () => {
    drive.write()
    write_file("m/history.txt", "{drive.history()}drive ../t")

    // A command line here can only be UTF-8.
    trees = List.filled_by(drive.nodes.size, at => at).filter(at => {
      end = drive.nodes[drive.end_of(at)]
      end.kind is :folder
        and end.line[0] == 0
        and drive.nodes[at].line.all(above => drive.nodes[above].name.is_legible)
    })

    whole = drive.verdicts("", "t")
    for tree in trees {
      node = drive.nodes[tree]
      if node.kind is :folder {
        expect drive.verdicts("", node.path)
          == whole.filter(line => line[10..].starts_with("{node.path}/"))
      }
    }

    var expected = snapshot()
    for tree in reverse trees {
      for node in drive.nodes {
        expected[node.path] = edition_text(drive.successor_from(tree, node) else continue)
      }

      _ = drive.verdicts("--apply", drive.nodes[tree].path)
      expect snapshot() == expected
    }
  })
}

// Returns the drive as it is some time after a run, with more links, and perhaps a new shipment or
// a closed folder.
fn Drive.draw_later(self, edit rng: Rng) -> Drive {
  var later = copy self
  folders = @nodes.filter(node => node.kind is :folder and node.line[0] == 0)
  for to, node in @nodes {
    if @successor_of(node) is none or rng.chance(0.5) { continue }

    folder = folders[rng.below(folders.size)]
    _ = later.add_plain(folder.line[folder.line.size - 1], :symbolic_link(to))
  }

  marked = folders[rng.below(folders.size)]
  path = "{marked.path}/DONE"
  if rng.chance(0.5) and @nodes.all(node => node.path != path) {
    name = Name { text: "DONE", is_marker: true }
    later.nodes.push(Node { name, kind: :edited(0), path, line: marked.line + [later.nodes.size] })
  }

  if rng.chance(0.05) { later.closed = rng.between(1, folders.size - 1) }
  later
}

test "an undo gives back just what the run took, where nothing has happened to it since" (seed: Int)
    with scenarios {
  set_time_limit(120s)
  var rng = random.new(seed)
  drawn = draw_drive(seed)
  drive = Drive { ..drawn, closed: none, backups: [] }
  replaced = drive.nodes.filter(node => drive.successor_of(node) is not none)
  if replaced.is_empty() { return }

  later = drive.draw_later(edit rng)
  var edited = List<Text>()
  for node in replaced {
    if rng.chance(0.2) { edited.push(node.path) }
  }

  scenarios.run(main.main, autostart: false, () => {
    drive.write()
    write_file("m/history.txt", "{drive.story.text()}drive ../t\nrecords ../r")
    write_file("r/README.txt", "")
    expect drive.run("--apply m t", "replaced") == replaced.size

    // Any skip lines only come after the run, and make no difference.
    write_file("m/history.txt", "{drawn.history()}drive ../t\nrecords ../r")
    write_nodes(later.nodes[drive.nodes.size..], later.nodes)
    for path in edited { write_file(path, "an edit") }

    var expected = snapshot()
    _ = later.verdicts("--undo 1", "t")
    expect snapshot() == expected

    // A replaced copy's folders all have legible names. The last of these is the whole tree.
    for tree in reverse replaced[0].line[..replaced[0].line.size - 1] {
      for node in replaced {
        is_spared = edited.has(node.path) or later.is_shown(node) or later.closed is not none
        if node.line.has(tree) and not is_spared {
          expected[node.path] = edition_text(node.edition() else panic("it's an exact copy"))
        }
      }

      _ = later.verdicts("--apply --undo 1", drive.nodes[tree].path)
      expect snapshot() == expected
    }
  })
}

test "a closed folder doesn't matter if the whole tree is finished" with scenarios {
  drive = draw_drive(2_097_197)
  expect drive.closed is not none and drive.is_shipped(drive.nodes[0])
  scenarios.run(main.main, autostart: false, () => check_runs(drive))
}

test "the drives that are drawn often have each case that matters" {
  var counts = Map<Text, Int>()
  for seed in 0..200 {
    drive = draw_drive(seed)
    for node in drive.nodes {
      edition = node.edition() else continue
      country = drive.country_of(node) else {
        counts.increment(if drive.is_misfiled(node) { "misfiled" } else { "unclear" })
        continue
      }

      if drive.story.latest(edition, country) == edition { continue }

      counts.increment(
        if drive.is_skipped(node) {
          "skipped"
        } else if drive.is_shipped(node) {
          "shipped"
        } else if drive.is_shown(node) {
          "linked"
        } else if drive.closed is not none {
          "held"
        } else if drive.is_seen_abroad(node, country) {
          "seen abroad"
        } else if not drive.links_that_lead_to(node).is_empty() {
          "seen at home"
        } else if node.kind is :hard_link(_, _) {
          "hard link replaced"
        } else {
          "replaced"
        }
      )
    }
  }

  expect counts.size == 10 and counts.all((_, count) => count >= 10)
}

test "runs follow the model where a skipped folder is closed, or links to a copy" with scenarios {
  set_time_limit(120s)
  is_closed = each(true, false)
  var found_count = 0
  for seed in 0..2000 {
    drive = draw_drive(seed)
    is_wanted = if is_closed {
      drive.closed is some(closed) and drive.is_skipped(drive.nodes[closed])
    } else {
      drive.nodes.any(node => {
        node.edition() is not none
          and not drive.is_skipped(node)
          and drive.links_that_lead_to(node).any(link => drive.is_skipped(link))
      })
    }

    if not is_wanted { continue }

    scenarios.run(main.main, autostart: false, () => check_runs(drive))
    found_count += 1
    if found_count == 10 { break }
  }

  expect found_count == 10
}
