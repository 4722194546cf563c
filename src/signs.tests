fn points_to(markets: [Market]) -> Sign { Sign { source: "", allows: copy markets } }
fn leaves(markets: [Market]) -> Sign { Sign { ..points_to(markets), is_positive: false } }

test "signs that agree on one market settle it" {
  expect find_market([points_to([1])]) == :clear(1)
  expect find_market([points_to([0, 1]), points_to([1, 2])]) == :clear(1)
  expect find_market([leaves([1, 2]), points_to([0, 1])]) == :clear(1)
}

test "ruling out the other markets isn't enough" {
  expect find_market([]) == :no_sign
  expect find_market([leaves([1])]) == :no_sign
}

test "one sign against outweighs any number for" {
  expect find_market([points_to([0]), points_to([0]), points_to([1])]) == :conflict
  expect find_market([points_to([0]), leaves([1, 2])]) == :conflict
}

expect find_market([points_to([0, 1])]) == :several
