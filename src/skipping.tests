import system
import unicode

// 백업, as an old Windows program names it.
fn backup_in_cp949() -> Text { system.decode_file_name([0xb9, 0xe9, 0xbe, 0xf7]) }

fn skips(pattern: Str, folder: Str) -> Bool {
  is_skipped([Pattern("x"), Pattern(pattern)], DrivePath(folder))
}

test skips {
  ".svn", "US/.SVN"                       => true
  ".svn", ".svn/US/Acme"                  => true
  ".svn", "US/a.svn"                      => false
  "*백업*", unicode.nfd("2025 백업본/US") => true
  "old*2024", "old/2024"                  => false
  "old?2024", "old/2024"                  => false
  "*", ""                                 => false
  "*", "US"                               => true
  "*", backup_in_cp949()                  => false
  "백업", backup_in_cp949()               => false
  "old*", "old {backup_in_cp949()}"       => false
  "old", "old/{backup_in_cp949()}"        => true
  "old", "{backup_in_cp949()}/old"        => true
}
