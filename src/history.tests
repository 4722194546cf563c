const us: Market = 0
const japan: Market = 1
const europe: Market = 2

// Edition 0 is for everyone. It branches into 1 for the US and 2 for the rest, and 3 replaces 1.
fn branched() -> History {
  var history = History.new(3)
  history.add("first", [], [])
  history.add("us", [us], [0])
  history.add("rest", [], [0])
  history.add("us again", [], [1])
  history
}

test "each market follows its own branch to the end" {
  history = branched()
  expect history.latest(0, us) == 3
  expect history.latest(0, japan) == 2
  expect history.latest(2, europe) == 2
}

test "an edition that names no market takes those that are left" {
  editions = branched().editions
  expect editions[2].markets == [japan, europe] and editions[2].is_general
  expect editions[3].markets == [us] and not editions[3].is_general
}

test "an edition stays current in the markets that nothing took" {
  var history = History.new(3)
  history.add("first", [], [])
  history.add("us", [us], [0])
  expect history.latest(0, japan) == 0
}

test "branches can join again" {
  var history = branched()
  history.add("joined", [], [2, 3])
  expect history.latest(0, each(us, japan, europe)) == 4
}

test "an edition can't have two successors in one market" {
  var history = branched()
  expect history.add("rival", [us], [0]) fails Conflict.already_replaced(0, 1)
  expect history.add("rival", [], [1]) fails Conflict.already_replaced(1, 3)
  expect history.editions == branched().editions
}

test "an edition can't replace one for other markets" {
  var history = branched()
  expect history.add("japan", [japan], [3]) fails Conflict.no_shared_market(3)
}
