// Compares whole runs with a plain model of how names and neighbors give a market, on generated
// trees with a fixed history. The model calls none of the program's code.
import server/scenarios { read_file, run_command, write_file }
import ./scene { label_us, names_in_tree, sheet, sheet_jp, sheet_us, sheet_us2, with_files }

table Place | path: Str               | says_us: Bool | says_japan: Bool | is_shipped: Bool {
  unnamed   | "t/Acme"                | false         | false            | false
  us        | "t/미국/Nova"           | true          | false            | false
  japan     | "t/Ume JP"              | false         | true             | false
  both      | "t/미국/Japan"          | true          | true             | false
  shipped   | "t/미국/Nova/shipped/1" | true          | false            | true
  marked    | "t/Ume JP/2"            | false         | true             | true
}

table Name | text: Str  | says_us: Bool | says_japan: Bool {
  a        | "a"        | false         | false
  b        | "russia"   | false         | false
  us       | "a_US"     | true          | false
  japan    | "일본.txt" | false         | true
}

// The last two columns are what a buyer in each market should end up with.
table Body | text: Str | is_exact: Bool | says_us: Bool | says_japan: Bool | in_us: Str
    | in_japan: Str {
  first  | sheet        | true  | false | false | sheet_us2    | sheet_jp
  us     | sheet_us     | true  | true  | false | sheet_us2    | sheet_us
  us2    | sheet_us2    | true  | true  | false | sheet_us2    | sheet_us2
  japan  | sheet_jp     | true  | false | true  | sheet_jp     | sheet_jp
  label  | label_us     | true  | true  | false | label_us     | label_us
  edited | edited_sheet | false | false | false | edited_sheet | edited_sheet
}

const edited_sheet = "Snail cream\nWater 70.1%\nGlycerin 12.5%\nNiacinamide 2.0%\nFragrance 0.3%\n"

data Placed { place: Place, name: Name, body: Body }

fn Placed.path(self) -> Text { "{@place.path}/{@name.text}" }
fn Placed.is_named(self) -> Bool { @name.says_us or @name.says_japan }

fn expected_text(file: Placed, all: [Placed]) -> Text {
  heeded = all.filter(other => {
    other.place == file.place
      and other.body.is_exact
      and (other == file or not (other.is_named() and file.is_named()))
  })

  says_us = file.place.says_us or heeded.any(other => other.name.says_us or other.body.says_us)
  says_japan =
    file.place.says_japan or heeded.any(other => other.name.says_japan or other.body.says_japan)
  if file.place.is_shipped or says_us == says_japan { return file.body.text }
  if says_us { file.body.in_us } else { file.body.in_japan }
}

test "a run leaves what the model says, and a second changes nothing" (drawn: List<Placed>)
    with scenarios {
  set_time_limit(120s)
  files = Map.of(drawn, file => (file.path(), file)).values()
  with_files([("t/Ume JP/2/DONE", "")], () => {
    for file in files { write_file(file.path(), file.body.text) }
    for _ in 0..2 {
      expect run_command("--apply m t").exit_code is 0 | 1
      for file in files { expect read_file(file.path()) == expected_text(file, files) }
      expect names_in_tree().size == files.size + 1
    }
  })
}
