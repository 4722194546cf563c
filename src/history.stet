// The history of the master files: which edition replaces which, in which markets.

// A position in the list of markets.
pub type Market = Size

// A position in `History.editions`.
pub type EditionId = Size

// - `file`: where the edition is, below the masters' folder.
// - `markets`: the markets that it was issued for.
// - `is_general`: nobody chose those markets. It's for whichever have no edition of their own.
// - `successors`: the edition that replaces it, in each market where one does.
pub data Edition {
  file: Text,
  markets: List<Market>,
  is_general: Bool,
  successors: Map<Market, EditionId> = Map(),
}

pub type History { pub readonly market_count: Size, pub readonly editions: List<Edition> = [] }
  claim leads_forward(@editions)

// A successor is a later edition, so there are no cycles, and it was issued for that market.
spec fn leads_forward(editions: [Edition]) -> Bool {
  every id, edition in editions {
    every market, next in edition.successors {
      id < next < editions.size and editions[next].markets.has(market)
    }
  }
}

// Whether `last` is `first`, or replaces it in this market through any number of editions.
pub spec fn leads_to(editions: [Edition], market: Market, first: Int, last: Int) -> Bool {
  decreases editions.size - first

  if first == last { return true }
  0 <= first < editions.size
    and editions[first].successors.get(market) is some(next)
    and first < next < editions.size
    and leads_to(editions, market, next, last)
}

// Why an edition can't replace one of its predecessors.
pub type Conflict =
  | already_replaced(predecessor: EditionId, successor: EditionId)
  | no_shared_market(predecessor: EditionId)

pub fn History.new(market_count: Size) -> History { History { market_count } }

// Adds an edition for the `chosen` markets. With none chosen, it's for all the markets in which its
// predecessors are still current, or for every market if it replaces nothing.
pub fn History.add(edit self, file: Str, chosen: [Market], predecessors: [EditionId]) {
  require every predecessor in predecessors { predecessor < @editions.size }

  var handovers = List<(EditionId, Market)>()
  for predecessor in predecessors {
    for market in @markets_to_take(predecessor, chosen) { handovers.push((predecessor, market)) }
  }

  is_general = chosen.is_empty()
    and (predecessors.is_empty() or predecessors.any(id => @editions[id].is_general))
  var markets = copy chosen
  if is_general and predecessors.is_empty() {
    markets = List.filled_by(@market_count, market => market)
  }

  for at, (_, market) in handovers {
    invariant every done in handovers[..at] { markets.has(done.1) }

    markets.push_unique(market)
  }

  added = @editions.size
  @editions.push(Edition { file, markets, is_general })
  for (predecessor, market) in handovers {
    invariant @editions.size == added + 1
    invariant every handover in handovers {
      handover.0 < added and @editions[added].markets.has(handover.1)
    }

    @editions[predecessor].successors[market] = added
  }
}

// Returns the markets in which a new edition for `chosen` would replace `predecessor`.
fn History.markets_to_take(self, predecessor: EditionId, chosen: [Market]) -> List<Market> {
  edition = @editions[predecessor]
  wanted = edition.markets.filter(market => chosen.is_empty() or chosen.has(market))
  if wanted.is_empty() { fail Conflict.no_shared_market(predecessor) }

  free = wanted.filter(market => not edition.successors.has(market))
  if free.is_empty() or not chosen.is_empty() {
    for market in wanted {
      if edition.successors.get(market) is some(successor) {
        fail Conflict.already_replaced(predecessor, successor)
      }
    }
  }

  free
}

// Follows the successors of `start` in one market to their end. That's `start` if it has none.
pub fn History.latest(self, start: EditionId, market: Market) -> EditionId {
  require start < @editions.size
  claim result < @editions.size and leads_to(@editions, market, start, result)
  claim not @editions[result].successors.has(market)
  claim result == start or @editions[result].markets.has(market)
  claim terminates

  var at = start
  while @editions[at].successors.get(market) is some(next) {
    invariant every last: Int {
      if leads_to(@editions, market, at, last) { leads_to(@editions, market, start, last) }
    }

    decreases @editions.size - at

    at = next
  }

  at
}
