// Generates histories, and says what they mean by README.md's rules. The model calls none of the
// program's code, and works each answer out from the lines alone.
import random { Rng }
import ./catalog

pub table Country | title: Str | alias: Str {
  usa             | "USA"      | "미국"
  japan           | "Japan"    | "JP"
  vietnam         | "Vietnam"  | "베트남"
  hong_kong       | "HK"       | "Hong Kong"
}

// One `edition` line. The edition at position 3 is called e3.
data Line { chosen: List<Country>, replaces: List<Int> }

pub type Story { pub readonly countries: List<Country>, lines: List<Line> = [] }

pub fn Story.size(self) -> Int { @lines.size }

pub fn Story.is_for(self, edition: Int, country: Country) -> Bool {
  line = @lines[edition]
  if not line.chosen.is_empty() { return line.chosen.has(country) }
  line.replaces.is_empty() or line.replaces.any(earlier => @next(earlier, country) == edition)
}

// The first line that asks for an edition's place in a market gets it.
fn Story.next(self, edition: Int, country: Country) -> Int? {
  if not @is_for(edition, country) { return none }
  @lines.find_where(line => {
    line.replaces.has(edition) and (line.chosen.is_empty() or line.chosen.has(country))
  })
}

pub fn Story.latest(self, edition: Int, country: Country) -> Int {
  if @next(edition, country) is some(later) { @latest(later, country) } else { edition }
}

pub fn Story.is_for_the_rest(self, edition: Int) -> Bool {
  line = @lines[edition]
  line.chosen.is_empty()
    and (line.replaces.is_empty() or line.replaces.any(earlier => @is_for_the_rest(earlier)))
}

// The last line has to get each place that it names a market for, and at least one.
fn Story.ends_well(self) -> Bool {
  last = @lines.size - 1
  @lines[last].replaces.all(earlier => {
    @countries.any(country => @next(earlier, country) == last)
      and @lines[last].chosen.all(country => {
        not @is_for(earlier, country) or @next(earlier, country) == last
      })
  })
}

pub fn Story.text(self) -> Text {
  var text = "finished folder shipped *선적완료*\nfinished marker DONE 완료.txt\n"
  for country in @countries { text.add("market {country.title} '{country.alias}'\n") }
  for edition, line in @lines {
    text.add("edition e{edition}")
    for country in line.chosen { text.add(" for {country.title}") }
    if not line.replaces.is_empty() { text.add(" replaces") }
    for earlier in line.replaces { text.add(" e{earlier}") }
    text.add("\n")
  }

  text
}

// Returns the story with one more line, which may be a mistake.
fn Story.continued(self, edit rng: Rng) -> Story {
  var line = Line { chosen: [], replaces: [] }
  for _ in 0..rng.below(3) {
    line.chosen.push_unique(@countries[rng.below(@countries.size)])
  }

  for _ in 0..[0, 1, 1, 1, 2, 3][rng.below(6)] {
    if not @lines.is_empty() { line.replaces.push_unique(rng.below(@lines.size)) }
  }

  Story { ..self, lines: @lines + [line] }
}

// Returns a history with no mistakes.
pub fn draw_story(edit rng: Rng) -> Story {
  var story = Story { countries: copy Country.all[..1 + rng.below(4)] }
  for _ in 0..2 + rng.below(10) {
    longer = story.continued(edit rng)
    if longer.ends_well() { story = longer }
  }

  story
}

test "a history is accepted, and read, just as the model says" (seed: Int) {
  var rng = random.new(seed)
  story = draw_story(edit rng).continued(edit rng)
  if not story.ends_well() {
    expect catalog.parse(story.text()) fails mistake
      and mistake.line_number == story.text().lines().size
    return
  }

  history = catalog.parse(story.text()).history
  expect history.editions.size == story.size()
  for id, edition in history.editions {
    expect edition.file == "e{id}" and edition.is_general == story.is_for_the_rest(id)
    for market, country in story.countries {
      expect edition.markets.has(market) == story.is_for(id, country)
      expect history.latest(id, market) == story.latest(id, country)
    }
  }
}
