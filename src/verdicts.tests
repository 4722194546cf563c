import system

const history_text = """
  market USA US 미국
  market Canada
  market Japan JP 일본
  finished folder shipped
  edition sheet
  edition sheet-us for USA replaces sheet
  edition sheet-jp for Japan replaces sheet
  edition label-us for USA
  edition label-us2 replaces label-us
  edition label-na for USA Canada
  """

// Judges a folder's copies, which are written as NAME=EDITION, and says what the first becomes.
fn outcome(location: Str, copies: Str, unreadable: [Text] = []) -> Text {
  listed = catalog.parse(history_text)
  facts = FolderFacts {
    location: location.split('/').map(name => Text(name)),
    copies: copies.words().map(word => {
      (name, file) = word.cut('=')
      edition = listed.history.editions.find_where(edition => file == edition.file)
      ExactCopy { name, edition: edition else panic("it's an edition") }
    }),
    unreadable: copy unreadable,
  }

  match judge_folder(listed, facts)[0] {
    :current => "current"
    :misfiled(market) => "misfiled in {listed.markets[market].title}"
    :linked => "linked"
    :held => "held"
    :replace(replacement) => listed.file_of(replacement.successor)
    :unclear(finding, _) => "{finding}"
  }
}

test "any folder above a copy, or its own name, gives its market" {
  expect outcome("미국/Acme/2026", "a=sheet") == "sheet-us"
  expect outcome("buyers/Sakura (JP)", "a=sheet") == "sheet-jp"
  expect outcome("buyers", "a_일본.txt=sheet") == "sheet-jp"
  expect outcome("Canada", "a=sheet") == "current"
}

test "a neighbor gives the market, and so does a copy that was issued for just one" {
  expect outcome("Acme", "a=sheet b=label-us") == "sheet-us"
  expect outcome("Acme", "a=sheet b_JP=sheet") == "sheet-jp"
  expect outcome("Acme", "a=label-us") == "label-us2"
}

test "the market is unclear if nothing gives it, or only narrows it down" {
  expect outcome("Acme", "a=sheet b=sheet") == "no_sign"
  expect outcome("Acme", "a=sheet b=label-na") == "several"
}

test "the market is unclear if anything disagrees" {
  expect outcome("USA/Japan", "a=sheet") == "conflict"
  expect outcome("US and JP", "a=sheet") == "conflict"
  expect outcome("Japan", "a=sheet b=label-us") == "conflict"
  expect outcome("Japan", "a=label-us") == "conflict"
  expect outcome("Japan", "a_US=sheet") == "conflict"
  expect outcome("Acme", "about_us=sheet b=sheet-jp") == "conflict"
}

test "copies that are named for different markets can share a folder" {
  expect outcome("Acme", "a_US=sheet b_JP=sheet-jp c=sheet") == "sheet-us"
  expect outcome("Acme", "c=sheet a_US=sheet b_JP=sheet") == "conflict"
  expect outcome("Acme", "a_US=sheet-jp") == "misfiled in USA"
  expect outcome("Acme", "a_JP=label-us") == "conflict"
}

test "a name that may exclude a market counts as one that mentions two" {
  name = each("non-US", "US_JP")
  expect outcome("USA/{name}", "a=sheet") == "conflict"
  expect outcome("USA", "{name}=sheet") == "conflict"
  expect outcome("USA", "a=sheet {name}=sheet") == "conflict"
  expect outcome("USA", "a_US=sheet {name}=sheet") == "sheet-us"
}

test "the market is unclear if a neighbor or a folder's name can't be read" {
  expect outcome("USA", "a=sheet", unreadable: ["b"]) == "conflict"
  japan_in_cp949 = system.decode_file_name([0xc0, 0xcf, 0xba, 0xbb])
  expect outcome("USA/{japan_in_cp949}", "a=sheet") == "conflict"
}

test "the market is unclear if the name of a copy or of its neighbor can't be read" {
  for_japan_in_cp949 = system.decode_file_name([0xc0, 0xcf, 0xba, 0xbb, 0xbf, 0xeb])
  expect outcome("USA", "{for_japan_in_cp949}=sheet") == "conflict"
  expect outcome("USA", "US_{for_japan_in_cp949}=sheet") == "conflict"
  expect outcome("USA", "a=sheet {for_japan_in_cp949}=sheet") == "conflict"
  expect outcome("USA", "a_US=sheet {for_japan_in_cp949}=sheet-jp") == "conflict"
}

test "an edition that nothing replaces is current, unless it's filed under another market" {
  expect outcome(each("Acme", "USA", "Canada", "Japan/US", "non-JP"), "a=label-na") == "current"
  expect outcome("Acme", "a=label-na b_JP=sheet-jp") == "current"
  expect outcome("Japan", "a_US=label-na") == "current"
  expect outcome("Japan/Ume JP", "a_일본=label-na") == "misfiled in Japan"

  illegible = system.decode_file_name([0xc0, 0xfc])
  expect outcome("Japan/{illegible}", "{illegible}=label-na") == "misfiled in Japan"
}
