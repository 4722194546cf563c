const head = "market USA 미국*\nmarket Japan\nfinished folder shipped\nedition first\n"

test "a history is read with its comments, quotes and Windows line endings" {
  catalog = parse(
    "\u{feff}# Creams\r\n{head}\r\nedition \"new #2.txt\" replaces first for usa # ok\r\n"
      + "finished marker 'B-L *' DONE\r\nmarket EU"
  )
  expect catalog.markets.map(market => market.title) == ["USA", "Japan", "EU"]
  expect catalog.finished.folders.size == 1 and catalog.finished.markers.size == 2
  expect catalog.history.editions[0].markets == [0, 1, 2]
  expect catalog.file_of(catalog.history.latest(0, 0)) == "new #2.txt"
  expect catalog.history.latest(0, 1) == 0
}

fn mistake_in(text: Str) -> Text {
  _ = parse(text) catch e { return "{e.line_number else 0}: {e.message}" }
  "none"
}

test "each mistake is reported with its line" {
  (lines, expected) = each(
    ("edition 'a", "5: a quote is left open"),
    ("market usa", "5: usa is already a market"),
    ("market EU *", "5: \"*\" has no letters or digits"),
    ("finished folder done/", "5: \"done/\" has to be a single name, with no slash"),
    ("skip folder old/", "5: \"old/\" has to be a single name, with no slash"),
    ("skip folder ''", "5: \"\" has to be a single name, with no slash"),
    ("edition first", "5: first is already an edition"),
    ("edition a for Mars", "5: Mars isn't a market"),
    ("edition a replaces a", "5: a isn't an earlier edition"),
    ("edition a for replaces first", "5: nothing follows \"for\""),
    ("edition a replaces", "5: nothing follows \"replaces\""),
    ("edition a b", "5: expected \"for\" or \"replaces\", or quotes around a name with spaces"),
    ("edition a for USA\nedition b for Japan replaces a", "6: a isn't for any of these markets"),
    (
      "edition a replaces first\nedition b for USA replaces first",
      "6: first is already replaced by a in the same market",
    ),
    ("drive ../t\ndrive ../t", "6: there can only be one \"drive\" line"),
    ("records a\ndrive ../t\nrecords a", "7: there can only be one \"records\" line"),
    ("records ../r", "0: a \"records\" line needs a \"drive\" line"),
    ("records", unknown_line),
    ("finished shipped", unknown_line),
    ("skip folder", unknown_line),
    ("skip marker .svn", unknown_line),
    ("drive", unknown_line),
    ("drive /srv/our drive", unknown_line),
  )
  expect mistake_in(head + lines) == expected
}

const unknown_line =
  "5: expected market NAME, finished folder NAME, finished marker NAME, skip folder NAME, "
    + "drive PATH, records PATH or edition FILE"

test "a history has to have a market, a rule for finished shipments and an edition" {
  keyword = each("market", "finished", "edition")
  rest = head.lines().filter(line => not line.starts_with(keyword)).join("\n")
  expect mistake_in(rest) == "0: there has to be at least one \"{keyword}\" line"
}

test "no order of words makes the parser panic" (lines: List<List<u8>>) {
  words = ["edition", "market", "finished", "marker", "for", "replaces", "first", "USA", "a", "''"]
  text = lines.map(line => line.map(pick => words[Int(pick) % words.size]).join(" ")).join("\n")
  _ = mistake_in(head + text)
}

test "a finished or skip name is refused just when it has a comma, for which ? can stand" {
  kind = each("finished folder", "finished marker", "skip folder")
  sign = each(",\u{ff0c}\u{fe50};._".char_list())
  name = each("{sign}", "sent{sign}", "{sign}sent", "Acme{sign} Inc")
  is_comma = sign is ',' | '\u{ff0c}' | '\u{fe50}'
  expect mistake_in("{head}{kind} done '{name}'").starts_with("5: \"{name}\"") == is_comma
  expect Pattern(name.replace("{sign}", "?")).matches(names.fold(name))
}
