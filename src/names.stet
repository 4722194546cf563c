// Compares the names of files and folders as people read them, whatever their case. Hangul that a
// Mac has saved as separate letters equals the same Hangul in syllables.
import glob
import system
import unicode

pub fn fold(name: Str) -> Text {
  // Nearly every name is ASCII and whole Hangul syllables, which need none of Unicode's tables.
  is_plain = name.chars.all(char => char is ' '..='~' | '가'..='힣')
  if is_plain { name.trim().lower_ascii() } else { unicode.name_key(respelled(name)) }
}

// This is NFKC, which gives full-width letters and the like their usual forms, except that it would
// also make one syllable of 료ㄳ.
fn respelled(name: Str) -> Text {
  var done = "", pending = ""
  for char in name.chars {
    if lone_final(char) is some(letter) {
      done.add("{unicode.nfkc(replace(edit pending, ""))}{letter}")
    } else {
      pending.push_char(char)
    }
  }

  done + unicode.nfkc(pending)
}

// If this is a lone Hangul letter that NFKC takes for a syllable's last, returns it at full width.
fn lone_final(char: Char) -> Char? {
  letter = if char is 'ﾡ'..='ﾾ' { try Char.of(u32(Int(char) - Int('ﾡ') + Int('ㄱ'))) } else { char }
  if letter is 'ㄳ' | 'ㄵ' | 'ㄶ' | 'ㄺ'..='ㄿ' { letter } else { none }
}

// Whether a name from a listing is valid UTF-8 on the disk.
pub fn is_legible(name: Str) -> Bool { system.raw_name_bytes(name).utf8() is not none }

// A whole name, in which `*` stands for any text, and `?` for one character.
pub type Pattern { pub readonly text: Text, folded: Text }

pub fn Pattern.new(text: Str) -> Pattern {
  // `glob` would take a backslash for an escape, even one that was full-width before it was folded.
  Pattern { text, folded: fold(text).replace(`\`, `\\`) }
}

pub fn Pattern.matches(self, folded_name: Str) -> Bool {
  glob.matches_wildcard(@folded, folded_name)
}

pub fn is_among(name: Str, patterns: [Pattern]) -> Bool {
  folded = fold(name)
  patterns.any(pattern => pattern.matches(folded))
}

// Stands for any character outside ASCII.
const unknown_char = '\u{fffd}'

// Whether a name that isn't UTF-8 could match in its own encoding, whichever that is. All that can
// be compared is its ASCII, and how many other characters it has in each place.
pub fn Pattern.may_match(self, illegible_name: Str) -> Bool {
  var outline = ""
  for char in @folded.chars {
    outline.push_char(if Int(char) < 0x80 { char } else { unknown_char })
  }

  bytes = system.raw_name_bytes(illegible_name)
  [true, false].any(has_pairs => glob.matches_wildcard(outline, outline_of(bytes, has_pairs)))
}

// CP949 and the other East Asian encodings have pairs of bytes, whose second may look like a
// letter.
fn outline_of(bytes: [u8], has_pairs: Bool) -> Text {
  var outline = "", may_end_pair = false
  for byte in bytes {
    if may_end_pair and byte >= 0x40 {
      may_end_pair = false
    } else {
      outline.push_char(if byte < 0x80 { Char(byte) } else { unknown_char })
      may_end_pair = has_pairs and byte >= 0x80
    }
  }

  outline.trim().lower_ascii()
}

// Whole words that follow each other somewhere in a name, so that "us" isn't found in "Russia".
pub type Phrase { words: List<Pattern> }

// Returns none if the text has no words. A `*` at either end of a word stands for the rest of it.
pub fn Phrase.parse(text: Str) -> Phrase? {
  parts = split_words(text, keeps_stars: true)
  if parts.all(word => word.trim_chars("*").is_empty()) { return none }
  Phrase { words: parts.map(word => Pattern(word)) }
}

pub fn Phrase.is_in(self, name_readings: [List<Text>]) -> Bool {
  for name_words in name_readings {
    for start in 0..name_words.size - @words.size + 1 {
      if @begins(name_words[start..]) { return true }
    }
  }

  false
}

fn Phrase.begins(self, name_words: [Text]) -> Bool {
  for at, word in @words {
    if not word.matches(name_words[at]) { return false }
  }

  true
}

// Returns a name's folded words. One also ends where the script changes, as in "2026미국PO".
fn words(name: Str) -> List<Text> { split_words(name, keeps_stars: false) }

// Returns a name's words. Folding turns some symbols into letters, which suits ⓊⓈ but not JP™, so a
// name that has any is also read with gaps in their place.
pub fn readings(name: Str) -> List<List<Text>> {
  if not name.chars.any(char => is_symbol(char)) { return [words(name)] }

  var with_gaps = ""
  for char in name.chars {
    with_gaps.push_char(if is_symbol(char) { ' ' } else { char })
  }

  [words(name), words(with_gaps)]
}

// Whether it's a sign or a numeral outside ASCII, such as ™, № or Ⅱ.
fn is_symbol(char: Char) -> Bool {
  Int(char) >= 0x80
    and (unicode.is_punctuation_or_symbol(char)
      or unicode.category(char) is :letter_number | :other_number)
}

// Whether a name has a word that may turn the rest of it around, as in "non-US" or "미국 제외".
pub fn has_excluding_word(name: Str) -> Bool {
  readings(name).join([]).any(word => {
    word is "non" | "not" | "except" | "excluding" | "비"
      or word.contains("제외")
      or (word.ends_with("외") and not word.ends_with("해외"))
  })
}

type CharKind = digit | latin | other_letter

fn kind_of(char: Char) -> CharKind? {
  if unicode.is_digit(char) { return :digit }
  if not unicode.is_letter(char) { return none }
  if unicode.script(char) is :latin { :latin } else { :other_letter }
}

fn split_words(name: Str, keeps_stars: Bool) -> List<Text> {
  var found = List<Text>(), word = ""
  var previous: CharKind? = none
  for char in fold(name).chars {
    kind = kind_of(char)
    is_in_word = kind is not none or (keeps_stars and char == '*')
    changes_kind = kind is not none and previous is not none and kind != previous
    if (changes_kind or not is_in_word) and not word.is_empty() {
      found.push(replace(edit word, ""))
    }

    if is_in_word { word.push_char(char) }
    previous = kind
  }

  if not word.is_empty() { found.push(word) }
  found
}
