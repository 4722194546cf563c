test within {
  "/t", "/t/US/a" => "US/a"
  "/t", "/t"      => ""
  "/t", "/t2/a"   => none
  "/t/US", "/t"   => none
  "/", "/t"       => "t"
  "t/", "t/a"     => "a"
  "", "US/a"      => "US/a"
}

expect DrivePath("a/b").way() == ["a", "a/b"] and DrivePath("").way() == []
expect AbsolutePath("/a/b").way() == ["/a", "/a/b"]

test "each kind of path has its own top" {
  expect DrivePath("").join("US") == "US" and DrivePath("US").parent() == ""
  expect AbsolutePath("/").join("t") == "/t" and AbsolutePath("/t").parent() == "/"
  expect AbsolutePath("/t").join("") == "/t"
}
