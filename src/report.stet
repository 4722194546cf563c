// What happened to each file, and how that's told to the user.
import io
import printf
import ./catalog { Catalog, FinishedNames }
import ./history { EditionId, Market }
import ./likeness { Nearest }
import ./reversals { Reversal }
import ./signs { Finding, Sign }
import ./survey { Failure }
import ./verdicts { Replacement }

pub type Outcome =
  | current
  | outdated(Replacement)
  | replaced(Replacement)
  | edited(Nearest)
  | unclear(EditionId, Finding, List<Sign>)
  | misfiled(EditionId, Market)
  | linked(edition: Text)
  | held(edition: Text)
  | rescued
  | finished
  | maybe_finished(Subject, name: Text)
  | failed(Text)
  // Only an undo has these.
  | original
  | undoable(Reversal)
  | restored(Reversal)
  | changed(edition: Text)

// A folder that may be a finished shipment gets one line, but an undo gives each of its copies one.
pub type Subject = folder | recorded_copy

// `path` is the file or folder as the user would type it.
pub data Event { path: Text, outcome: Outcome }

pub fn failure(path: Str, cause: io.Error) -> Event {
  // The error names another file if, say, it was the master that couldn't be read.
  Event {
    path,
    outcome: :failed(if cause.path == path { "{cause.reason}" } else { cause.unquoted() }),
  }
}

pub fn search_failures(failures: [Failure]) -> List<Event> {
  failures.map(found => failure(found.cause.path, found.cause))
}

pub fn warnings(unmatched: FinishedNames) -> List<Text> {
  unmatched.folders.map(name => "warning: finished folder \"{name.text}\" matched nothing")
    + unmatched.markers.map(name => "warning: finished marker \"{name.text}\" matched nothing")
}

pub fn warning_of_skipped(cause: io.Error) -> Text {
  printf.replace_control_chars("warning: a skipped folder holds copies back: {cause.unquoted()}")
}

// The kinds of outcome, in the summary's order. A run exits with the highest code that it met.
table Kind | exit_code: u8 {
  replaced | 0
  restored | 0
  outdated | 1
  undoable | 1
  changed  | 1
  edited   | 1
  unclear  | 1
  misfiled | 1
  linked   | 1
  held     | 1
  rescued  | 1
  failed   | 3
  current  | 0
  original | 0
  finished | 0
}

fn Outcome.kind(self) -> Kind {
  match self {
    :current => :current
    :outdated(_) => :outdated
    :replaced(_) => :replaced
    :linked(_) => :linked
    :held(_) | :maybe_finished(:recorded_copy, _) => :held
    :rescued => :rescued
    :edited(_) => :edited
    :unclear(_, _, _) | :maybe_finished(:folder, _) => :unclear
    :misfiled(_, _) => :misfiled
    :finished => :finished
    :failed(_) => :failed
    :original => :original
    :undoable(_) => :undoable
    :restored(_) => :restored
    :changed(_) => :changed
  }
}

pub type Report { counts: Map<Kind, Int> = Map() }

pub fn Report.new() -> Report { Report {} }

// Counts the events, and returns a line for each that's worth one.
pub fn Report.add(edit self, catalog: Catalog, events: [Event]) -> Text {
  var lines = ""
  for event in events {
    kind = event.outcome.kind()
    @counts.increment(kind)
    details = describe(catalog, event.outcome) else continue

    // Anyone can name a file, and a name mustn't be able to forge a line.
    lines.add(printf.replace_control_chars("{kind.name.pad_end(9)} {event.path}: {details}"))
    lines.push('\n')
  }

  lines
}

pub fn Report.summary(self) -> Text {
  parts = Kind.all.filter_map(kind => "{try @counts.get(kind)} {kind.name}")
  if parts.is_empty() { "no copies found\n" } else { "{parts.join(", ")}\n" }
}

pub fn Report.has_held_copies(self) -> Bool { @counts.has(:held) }

pub fn Report.exit_code(self) -> u8 { @counts.keys().map(kind => kind.exit_code).max() else 0 }

fn describe(catalog: Catalog, outcome: Outcome) -> Text? {
  match outcome {
    :current | :original => none
    :outdated(replacement) | :replaced(replacement) => describe_replacement(catalog, replacement)
    :edited(nearest) => "{nearest.percent}% like {catalog.file_of(nearest.edition)}"
    :unclear(edition, finding, evidence) =>
      "{catalog.file_of(edition)}, but {describe_doubt(catalog, finding, evidence)}"
    :misfiled(edition, market) =>
      "{catalog.file_of(edition)} isn't for {catalog.markets[market].title}"
    :linked(edition) => "{edition}, but a finished shipment links to it"
    :held(edition) => "{edition}, but a shipment may link to it from what couldn't be read"
    :rescued => "someone saved this over a copy while it was being replaced"
    :finished => "left as it was shipped"
    :maybe_finished(:folder, name) => "it may be a finished shipment, but \"{name}\" can't be read"
    :maybe_finished(:recorded_copy, name) =>
      "it may be in a finished shipment, but \"{name}\" can't be read"
    :failed(reason) => reason
    :undoable(reversal) | :restored(reversal) =>
      "{reversal.entry.new_edition} -> {reversal.entry.old_edition}"
    :changed(edition) => "it's no longer {edition}"
  }
}

fn describe_replacement(catalog: Catalog, replacement: Replacement) -> Text {
  outdated = catalog.file_of(replacement.outdated)
  successor = catalog.file_of(replacement.successor)
  "{outdated} -> {successor} ({catalog.markets[replacement.market].title})"
}

fn describe_doubt(catalog: Catalog, finding: Finding, evidence: [Sign]) -> Text {
  if finding is :no_sign { return "nothing gives its market" }

  telling = evidence.filter(sign => sign.is_positive or sign.allows.size < catalog.markets.size)
  "its market is in doubt: {telling.map(sign => describe_sign(catalog, sign)).join(", ")}"
}

fn describe_sign(catalog: Catalog, sign: Sign) -> Text {
  meaning: Text = match sign.doubt {
    none => "says {either(catalog, sign.allows)}"
    some(:unreadable) => "can't be read"
    some(:may_exclude(markets)) => "may exclude {either(catalog, markets)}"
    some(:links_from_no_market) => "links to it and names no market"
  }

  "\"{sign.source}\" {meaning}"
}

fn either(catalog: Catalog, markets: [Market]) -> Text {
  markets.map(market => catalog.markets[market].title).join(" or ")
}
