// Reads history.txt, which lists the markets, what marks a finished shipment, and the editions, and
// may say which folders are skipped, where the drive begins and where runs are recorded.
import shlex
import ./history { Conflict, EditionId, History, Market }
import ./names { Pattern, Phrase }

// A market's name in the history and in reports, and what it's called in the tree.
pub data MarketNames { title: Text, phrases: List<Phrase> }

// A folder is a finished shipment if its own name is among `folders`, or if it directly holds
// something whose name is among `markers`.
pub data FinishedNames { folders: List<Pattern> = [], markers: List<Pattern> = [] }

// `skipped` has the names of the folders that only an undo may change. `drive` is the path of the
// drive's top, and `records` that of the folder where runs are recorded. Each is absolute or from
// the masters' folder.
pub data Catalog {
  markets: List<MarketNames>,
  finished: FinishedNames,
  skipped: List<Pattern>,
  drive: Text?,
  records: Text?,
  history: History,
}

// `line_number` is none if the mistake is that a line is missing.
pub data Mistake { line_number: Int?, message: Text }

data BadLine { message: Text }

fn bad_line(message: Str) -> BadLine { BadLine { message } }

pub fn parse(text: Str) -> Catalog {
  var markets = List<MarketNames>(), finished = FinishedNames {}, skipped = List<Pattern>()
  var edition_lines = List<(Int, List<Text>)>()
  var drive: Text? = none, records: Text? = none
  for index, line in text.lines() {
    {
      words = shlex.split(line, skip_comments: true) else fail bad_line("a quote is left open")
      match words {
        [] => {}
        ["market", _, ..] => markets.push(parse_market(words[1..], markets))
        ["finished", "folder", _, ..] => finished.folders.append(parse_patterns(words[2..]))
        ["finished", "marker", _, ..] => finished.markers.append(parse_patterns(words[2..]))
        ["skip", "folder", _, ..] => skipped.append(parse_patterns(words[2..]))
        ["drive", _] if drive is not none => fail bad_line("there can only be one \"drive\" line")
        ["drive", path] => drive = path
        ["records", _] if records is not none =>
          fail bad_line("there can only be one \"records\" line")
        ["records", path] => records = path
        ["edition", _, ..] => edition_lines.push((index + 1, copy words[1..]))
        else => fail bad_line(
          "expected market NAME, finished folder NAME, finished marker NAME, skip folder NAME, "
            + "drive PATH, records PATH or edition FILE"
        )
      }
    } catch e {
      fail Mistake { line_number: index + 1, message: e.message }
    }
  }

  if markets.is_empty() { fail missing_line("market") }

  // Without one, every past shipment would be rewritten.
  if finished.folders.is_empty() and finished.markers.is_empty() { fail missing_line("finished") }
  if edition_lines.is_empty() { fail missing_line("edition") }

  // A record's paths are from the drive's top.
  if records is not none and drive is none {
    fail Mistake { line_number: none, message: "a \"records\" line needs a \"drive\" line" }
  }

  var catalog = Catalog {
    history: History(markets.size),
    markets,
    finished,
    skipped,
    drive,
    records,
  }

  for (line_number, words) in edition_lines {
    catalog.add_edition(words[0], words[1..]) catch e {
      fail Mistake { line_number, message: e.message }
    }
  }

  catalog
}

fn missing_line(keyword: Str) -> Mistake {
  Mistake { line_number: none, message: "there has to be at least one \"{keyword}\" line" }
}

fn find_market(markets: [MarketNames], title: Str) -> Market? {
  markets.find_where(market => names.fold(market.title) == names.fold(title))
}

fn parse_market(words: [Text], earlier: [MarketNames]) -> MarketNames {
  title = words[0]
  if find_market(earlier, title) is not none { fail bad_line("{title} is already a market") }

  var phrases = List<Phrase>()
  for word in words {
    phrases.push(Phrase.parse(word) else fail bad_line("\"{word}\" has no letters or digits"))
  }

  MarketNames { title, phrases }
}

fn parse_patterns(words: [Text]) -> List<Pattern> {
  // These slips would match nothing, and so leave their folders unprotected.
  if words.first_where(word => word.is_blank() or word.has('/')) is some(word) {
    fail bad_line("\"{word}\" has to be a single name, with no slash")
  }

  if words.first_where(word => names.fold(word).has(',')) is some(word) {
    fail bad_line("\"{word}\" has a comma: put spaces between names, or ? for a real comma")
  }

  words.map(word => Pattern(word))
}

fn Catalog.find_edition(self, file: Str) -> EditionId? {
  claim if result is some(edition) { edition < @history.editions.size }

  @history.editions.find_where(edition => edition.file == file)
}

// `clauses` are the words after the file: `for MARKET...` and `replaces FILE...`, in either order.
fn Catalog.add_edition(edit self, file: Str, clauses: [Text]) {
  if @find_edition(file) is not none { fail bad_line("{file} is already an edition") }

  var chosen = List<Market>(), predecessors = List<EditionId>(), keyword = ""
  for at, word in clauses {
    if is_keyword(word) {
      if at + 1 == clauses.size or is_keyword(clauses[at + 1]) {
        fail bad_line("nothing follows \"{word}\"")
      }

      keyword = word
    } else if keyword == "for" {
      chosen.push_unique(find_market(@markets, word) else fail bad_line("{word} isn't a market"))
    } else if keyword == "replaces" {
      predecessor = @find_edition(word) else fail bad_line("{word} isn't an earlier edition")
      predecessors.push_unique(predecessor)
    } else {
      fail bad_line("expected \"for\" or \"replaces\", or quotes around a name with spaces")
    }
  }

  @history.add(file, chosen, predecessors) catch conflict { fail bad_line(@explain(conflict)) }
}

fn is_keyword(word: Str) -> Bool { word is "for" | "replaces" }

fn Catalog.explain(self, conflict: Conflict) -> Text {
  match conflict {
    :already_replaced(predecessor, successor) =>
      "{@file_of(predecessor)} is already replaced by {@file_of(successor)} in the same market"
    :no_shared_market(predecessor) => "{@file_of(predecessor)} isn't for any of these markets"
  }
}

pub fn Catalog.file_of(self, edition: EditionId) -> Str { @history.editions[edition].file }
