import codec

fn has(name: Str, phrase: Str) -> Bool {
  parsed = Phrase.parse(phrase) else panic("the phrase has words")
  parsed.is_in(readings(name))
}

expect words("2026미국PO_final (2).AI") == ["2026", "미국", "po", "final", "2", "ai"]

test "a phrase is found only as whole words, in order" {
  expect has("Acme (US)", "us") and has("label_us2.ai", "US")
  expect not has("Russia", "us") and not has("인도네시아", "인도")
  expect has("Hong-Kong office", "hong kong")
  expect not has("Kong Hong", "hong kong") and not has("Hong", "hong kong") and not has("", "us")
}

test "a star stands for the rest of a word" {
  expect has("미국향 라벨", "미국*") and has("미국", "미국*")
  expect not has("미국향 라벨", "미국")
}

test "a Mac's Hangul and full-width letters are the same names" {
  expect has(unicode.nfd("미국"), "미국") and has("미국", unicode.nfd("미국"))
  expect has("ＵＳＡ", "usa")
  expect Pattern("*선적완료*").matches(fold(unicode.nfd("3월 선적완료건")))
}

test "a pattern has to match the whole name" {
  expect Pattern("Shipped").matches(fold("SHIPPED"))
  expect not Pattern("shipped").matches(fold("unshipped"))
}

test has_excluding_word {
  "NON-US"                   => true
  "US (not final)"           => true
  "all except US"            => true
  "ｅｘｃｌｕｄｉｎｇ_US"    => true
  "비US"                     => true
  "미국제외분"               => true
  "해외제외"                 => true
  "미국 외"                  => true
  unicode.nfd("일본외 2026") => true
  "US notes, Canon"          => false
  "US exceptions"            => false
  "미국 비건"                => false
  "미국 외주"                => false
  "해외_미국"                => false
  "미국해외"                 => false
  ""                         => false
}

fn may_match(pattern: Str, hex: Str) -> Bool {
  bytes = codec.from_hex(hex) else panic("it's hex")
  Pattern(pattern).may_match(system.decode_file_name(bytes))
}

test may_match {
  "완료.txt", "bfcfb7e12e545854"           => true  // 완료.TXT in CP949
  "*선적완료*", "33bff920bcb1c0fbbfcfb7e1" => true  // 3월 선적완료
  "똠.txt", "8c632e747874"                 => true  // The second byte of 똠 is a c.
  "出荷済", "8f6f89d78dcf"                 => true  // Shift JIS
  "expédié", "657870e96469e9"              => true  // Latin-1
  "완료.txt", "bfcfb7e12e706466"           => false  // 완료.pdf
  "완료.txt", "c0fcbcbabad02e747874"       => false  // 전성분.txt
  "*선적완료*", "c0cfbabb20bfeb"           => true  // 일본 용, which might have one byte a character
  "*선적완료*", "c0cf20babb"               => false  // 일 본
  "DONE", "bfcfb7e1"                       => false  // 완료
}

expect Phrase.parse(each("", "--", "*")) is none

test "folding a name agrees with Unicode's, apart from a few lone Hangul letters" (name: Text) {
  for sample in [name, " A{name}가힣 "] {
    usual = unicode.name_key(unicode.nfkc(sample))
    if sample.chars.any(char => "ㄳㄵㄶㄺㄻㄼㄽㄾㄿﾣﾥﾦﾪﾫﾬﾭﾮﾯ".contains("{char}")) {
      expect unicode.nfkc(fold(sample)) == unicode.nfkc(usual)
    } else {
      expect fold(sample) == usual
    }
  }
}

test "a name matches itself, even with a star for a part of it" (before: Text, after: Text) {
  for code in 0x21..=0x7e {
    for char in [Char(u8(code)), Char.of(u32(code + 0xfee0)) else panic("it's full-width")] {
      name = "{before}_{char}_{after}"
      for pattern in [name, "*{char}_{after}", "{before}_{char}*"] {
        expect Pattern(pattern).matches(fold(name))
      }
    }
  }
}

test "a name in another encoding may match itself" (code: u8) {
  char = Char(0x21 + code % 94)
  expect may_match("완료_{char}_", "bfcfb7e15f{Int(char).hex(2)}5f")
}

// Returns each character outside ASCII in Unicode's first two planes, which have all its symbols.
fn all_chars() -> List<Char> {
  List.filled_by(0x2_0000 - 0x80, at => at + 0x80).filter_map(code => Char.of(u32(code)))
}

// An accent, a letter of a Mac's Hangul or a half-width voicing mark belongs to what's before it.
fn is_part_of_another(char: Char) -> Bool {
  unicode.category(char).label.starts_with("M") or char is '\u{1100}'..='\u{11ff}' | 'ﾞ' | 'ﾟ'
}

test "no character of its own hides the name beside it" {
  set_time_limit(120s)
  name = each(Text("선적완료"), unicode.nfd("선적완료"), Text("sale"))
  patterns = [Pattern("*{name}*")]
  expect all_chars().filter(char => {
    not is_part_of_another(char) and not is_among("{char}{name}{char}", patterns)
  }) == []
}

test "only a letter or a digit can hide the word beside it" {
  set_time_limit(120s)
  others = all_chars().filter(char => {
    not (unicode.is_letter(char) or unicode.is_digit(char) or is_part_of_another(char))
      and unicode.category(char) is not :unassigned | :private_use
  })

  word = each("JP", "ＪＰ", "오사카", "日本", "82")
  expect others.filter(char => not has("{word}{char}", word) or not has("{char}{word}", word)) == []
  expect others.filter(char => not has_excluding_word("US non{char}")) == []
}

test "a lone Hangul letter is one character, at either width" {
  letters = all_chars().filter(char => char is 'ㄱ'..='ㅣ' | 'ﾡ'..='ﾾ')
  for letter in letters {
    expect is_among("완료{letter}", [Pattern("완료?")])
    for other in letters {
      expect is_among("완료{letter}", [Pattern("완료{other}")])
        == (unicode.nfkd("{letter}") == unicode.nfkd("{other}"))
    }
  }
}

test "symbols that spell a name still match it" {
  (name, phrase) = each(("ⓊⓈ", "US"), ("Zone Ⅱ", "Zone II"), ("EUⅡ", "EUⅡ"), ("\u{2f47}本", "日本"))
  expect has(name, phrase)
}

test "a symbol on the end of a word doesn't make up another" {
  (name, phrase) = each(("Acme™", "TM"), ("PO№1", "NO"), ("EUⅠ", "EUⅡ"))
  expect not has(name, phrase)
}
