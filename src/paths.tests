test within {
  "/t", "/t/US/a" => "US/a"
  "/t", "/t"      => ""
  "/t", "/t2/a"   => none
  "/t/US", "/t"   => none
  "/", "/t"       => "t"
  "t/", "t/a"     => "a"
  "", "US/a"      => "US/a"
}

expect way_to("a/b") == ["a", "a/b"] and way_to("/a/b") == ["/a", "/a/b"] and way_to("") == []
