test within {
  "/t", "/t/US/a" => "US/a"
  "/t", "/t"      => ""
  "/t", "/t2/a"   => none
  "/t/US", "/t"   => none
  "/", "/t"       => "t"
  "t/", "t/a"     => "a"
  "", "US/a"      => "US/a"
}

expect way_to("a/b") == ["a", "a/b"] and way_to("/a/b") == ["/a", "/a/b"] and way_to("") == []

test "each kind of path has its own top" {
  expect DrivePath("").join("US") == "US" and DrivePath("US").parent() == ""
  expect AbsolutePath("/").join("t") == "/t" and AbsolutePath("/t").parent() == "/"
  expect AbsolutePath("/t").join("") == "/t"
}
