// The history of the master files: which edition replaces which, in which markets.

// A position in the list of markets.
pub type Market = Size

// A position in `History.editions`.
pub type EditionId = Size

// - `file`: where the edition is, below the masters' folder.
// - `markets`: the markets that it was issued for.
// - `is_general`: nobody chose those markets. It's for whichever have no edition of their own.
// - `successors`: the edition that replaces it, in each market where one does.
pub data Edition {
  file: Text,
  markets: List<Market>,
  is_general: Bool,
  successors: Map<Market, EditionId> = Map(),
}

pub type History { pub readonly market_count: Size, pub readonly editions: List<Edition> = [] }
  claim leads_forward(@editions)

// A successor is a later edition, so there are no cycles, and both were issued for that market.
spec fn leads_forward(editions: [Edition]) -> Bool {
  every id, edition in editions {
    every market, next in edition.successors {
      id < next < editions.size
        and edition.markets.has(market)
        and editions[next].markets.has(market)
    }
  }
}

// Whether `last` is `first`, or replaces it in this market through any number of editions.
pub spec fn leads_to(editions: [Edition], market: Market, first: Int, last: Int) -> Bool {
  decreases editions.size - first

  if first == last { return true }
  0 <= first < editions.size
    and editions[first].successors.get(market) is some(next)
    and first < next < editions.size
    and leads_to(editions, market, next, last)
}

// Whether an edition was issued for this market, and nothing replaces it there.
pub spec fn is_current(edition: Edition, market: Market) -> Bool {
  edition.markets.has(market) and not edition.successors.has(market)
}

// Whether a new edition for the `chosen` markets takes this one over from an edition it replaces.
spec fn is_handed_over(predecessor: Edition, chosen: [Market], market: Market) -> Bool {
  is_current(predecessor, market) and (chosen.is_empty() or chosen.has(market))
}

// Whether it takes over some market, and none that's chosen has gone to another edition already.
spec fn can_replace(predecessor: Edition, chosen: [Market]) -> Bool {
  (any market in predecessor.markets { is_handed_over(predecessor, chosen, market) })
    and every market in predecessor.markets {
      not (chosen.has(market) and predecessor.successors.has(market))
    }
}

// Whether a new edition is for this market.
spec fn is_issued_for(
  history: History,
  chosen: [Market],
  predecessors: [EditionId],
  market: Market,
) -> Bool {
  if not chosen.is_empty() { return chosen.has(market) }
  if predecessors.is_empty() { return market < history.market_count }
  any id in predecessors {
    id < history.editions.size and is_current(history.editions[id], market)
  }
}

// Whether two editions differ only in their successors.
spec fn is_same_issue(one: Edition, other: Edition) -> Bool {
  one.file == other.file and one.markets == other.markets and one.is_general == other.is_general
}

// Why an edition can't replace one of its predecessors.
pub type Conflict =
  | already_replaced(predecessor: EditionId, successor: EditionId)
  | no_shared_market(predecessor: EditionId)

pub fn History.new(market_count: Size) -> History { History { market_count } }

// Adds an edition for the `chosen` markets. With none chosen, it's for all the markets in which its
// predecessors are still current, or for every market if it replaces nothing.
pub fn History.add(edit self, file: Str, chosen: [Market], predecessors: [EditionId]) {
  require every predecessor in predecessors { predecessor < @editions.size }

  spec before = old @editions

  // It's refused just when it can't replace one of its predecessors, and then nothing changes.
  claim succeeds == every id in predecessors { can_replace(before[id], chosen) }
  claim if fails { identical(self, old self) }
  claim @market_count == old @market_count

  // The new edition is for exactly the markets that README.md says, and is current in them.
  claim if succeeds {
    @editions.size == before.size + 1
      and @editions[before.size].file == file
      and @editions[before.size].successors.is_empty()
      and every market: Market {
        @editions[before.size].markets.has(market)
          == is_issued_for(old self, chosen, predecessors, market)
      }
  }

  // It's for "the rest" if no market was chosen for it, or for some line of its ancestors.
  claim if succeeds {
    @editions[before.size].is_general
      == (chosen.is_empty()
        and (predecessors.is_empty() or any id in predecessors { before[id].is_general }))
  }

  // It becomes the successor of each predecessor in each market that it takes over. No other
  // document gets it, and no earlier branch is changed.
  claim if succeeds {
    every id in 0..before.size {
      is_same_issue(@editions[id], before[id]) and every market: Market {
        if predecessors.has(id) and is_handed_over(before[id], chosen, market) {
          @editions[id].successors.get(market) == before.size
        } else {
          @editions[id].successors.get(market) == before[id].successors.get(market)
        }
      }
    }
  }

  handovers = @handovers_for(chosen, predecessors)
  markets = @markets_for(chosen, predecessors)
  is_general = chosen.is_empty()
    and (predecessors.is_empty() or predecessors.any(id => @editions[id].is_general))
  added = @editions.size
  @editions.push(Edition { file, markets, is_general })
  hand_over(edit @editions, handovers, added)
}

// An edition that's replaced, and a market in which it is.
type Handover = (EditionId, Market)

fn History.handovers_for(self, chosen: [Market], predecessors: [EditionId]) -> List<Handover> {
  require every predecessor in predecessors { predecessor < @editions.size }
  claim succeeds == every id in predecessors { can_replace(@editions[id], chosen) }
  claim if succeeds {
    every id: EditionId {
      every market: Market {
        result.has((id, market))
          == (predecessors.has(id) and is_handed_over(@editions[id], chosen, market))
      }
    }
  }

  var handovers = List<Handover>()
  for predecessor in predecessors {
    handovers.append(pair_with(predecessor, @markets_to_take(predecessor, chosen)))
  }

  handovers
}

fn pair_with(predecessor: EditionId, markets: [Market]) -> List<Handover> {
  claim every id: EditionId {
    every market: Market {
      result.has((id, market)) == (id == predecessor and markets.has(market))
    }
  }

  markets.map(market => (predecessor, market))
}

fn History.markets_for(self, chosen: [Market], predecessors: [EditionId]) -> List<Market> {
  require every predecessor in predecessors { predecessor < @editions.size }
  claim every market: Market {
    result.has(market) == is_issued_for(self, chosen, predecessors, market)
  }

  if not chosen.is_empty() { return copy chosen }
  if predecessors.is_empty() { return List.filled_by(@market_count, market => market) }

  var markets = List<Market>()
  for id in predecessors { add_current_markets(edit markets, @editions[id]) }

  markets
}

fn add_current_markets(edit markets: List<Market>, edition: Edition) {
  claim every market: Market {
    markets.has(market) == ((old markets).has(market) or is_current(edition, market))
  }

  for next in edition.markets {
    if not edition.successors.has(next) { markets.push_unique(next) }
  }
}

fn hand_over(edit editions: [Edition], handovers: [Handover], successor: EditionId) {
  claim are_handed_over(old editions, editions, handovers, successor)

  for at, (predecessor, market) in handovers {
    invariant are_handed_over(old editions, editions, handovers[..at], successor)

    editions[predecessor].successors[market] = successor
  }
}

spec fn are_handed_over(
  before: [Edition],
  after: [Edition],
  handovers: [Handover],
  successor: EditionId,
) -> Bool {
  after.size == before.size and every id in 0..before.size {
    is_same_issue(after[id], before[id]) and every market: Market {
      if handovers.has((id, market)) {
        after[id].successors.get(market) == successor
      } else {
        after[id].successors.get(market) == before[id].successors.get(market)
      }
    }
  }
}

// Returns the markets in which a new edition for `chosen` would replace `predecessor`.
fn History.markets_to_take(self, predecessor: EditionId, chosen: [Market]) -> List<Market> {
  require predecessor < @editions.size
  claim succeeds == can_replace(@editions[predecessor], chosen)
  claim if succeeds {
    every market: Market {
      result.has(market) == is_handed_over(@editions[predecessor], chosen, market)
    }
  }

  edition = @editions[predecessor]
  wanted = edition.markets.filter(market => chosen.is_empty() or chosen.has(market))
  if wanted.is_empty() { fail Conflict.no_shared_market(predecessor) }

  free = wanted.filter(market => not edition.successors.has(market))
  if free.is_empty() or not chosen.is_empty() {
    for market in wanted {
      if edition.successors.get(market) is some(successor) {
        fail Conflict.already_replaced(predecessor, successor)
      }
    }
  }

  free
}

// Follows the successors of `start` in one market to their end. That's `start` if it has none.
pub fn History.latest(self, start: EditionId, market: Market) -> EditionId {
  require start < @editions.size
  claim result < @editions.size and leads_to(@editions, market, start, result)
  claim not @editions[result].successors.has(market)
  claim result == start or @editions[result].markets.has(market)
  claim terminates

  var at = start
  while @editions[at].successors.get(market) is some(next) {
    invariant every last: Int {
      if leads_to(@editions, market, at, last) { leads_to(@editions, market, start, last) }
    }

    decreases @editions.size - at

    at = next
  }

  at
}
