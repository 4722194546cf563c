// What the name of a file or a folder says of a market.
import ./catalog { Catalog }
import ./history { Market }
import ./names
import ./signs { Sign, add_signs }

// Returns the markets that a name mentions, or none if it can't be read. An old Windows program may
// have written 일본 in another encoding.
pub fn markets_in(catalog: Catalog, name: Str) -> List<Market>? {
  if not names.is_legible(name) { return none }

  readings = names.readings(name)
  var found = List<Market>()
  for market, called in catalog.markets {
    if called.phrases.any(phrase => phrase.is_in(readings)) { found.push(market) }
  }

  found
}

pub fn mentions(catalog: Catalog, name: Str, market: Market) -> Bool {
  markets_in(catalog, name) is some(named) and named.has(market)
}

pub spec fn is_excluding(catalog: Catalog, name: Str) -> Bool {
  is_named(catalog, name) and names.has_excluding_word(name)
}

pub spec fn is_named(catalog: Catalog, name: Str) -> Bool {
  markets_in(catalog, name) is some(named) and not named.is_empty()
}

// The name can be read, and mentions no other market.
pub spec fn mentions_only(catalog: Catalog, name: Str, market: Market) -> Bool {
  markets_in(catalog, name) is some(named) and every other in named { other == market }
}

pub spec fn name_allows(catalog: Catalog, name: Str, market: Market) -> Bool {
  mentions_only(catalog, name, market) and not is_excluding(catalog, name)
}

pub spec fn path_allows(catalog: Catalog, path: [Text], market: Market) -> Bool {
  every name in path { name_allows(catalog, name, market) }
}

pub spec fn may_be_filed_under(catalog: Catalog, name: Str, market: Market) -> Bool {
  markets_in(catalog, name) is none or name_allows(catalog, name, market)
}

// A name that's `excluding` mentions these markets, but may be ruling them out.
pub type Meaning = unreadable | excluding(List<Market>) | plain(List<Market>)

pub fn meaning_of(catalog: Catalog, name: Str) -> Meaning {
  markets = markets_in(catalog, name) else return :unreadable
  if not markets.is_empty() and names.has_excluding_word(name) {
    :excluding(markets)
  } else {
    :plain(markets)
  }
}

pub fn signs_in_name(catalog: Catalog, name: Str) -> List<Sign> {
  claim signs.any_points(result) == (markets_in(catalog, name) is none or is_named(catalog, name))
  claim every market: Market {
    signs.all_allow(result, market) == name_allows(catalog, name, market)
  }

  match meaning_of(catalog, name) {
    :unreadable => [signs.doubting(name, :unreadable)]  // It might have said anything.
    :excluding(markets) => [signs.doubting(name, :may_exclude(markets))]
    :plain(markets) => markets.map(market => Sign { source: name, allows: [market] })
  }
}

pub fn signs_of_path(catalog: Catalog, path: [Text]) -> List<Sign> {
  claim every market: Market {
    signs.all_allow(result, market) == path_allows(catalog, path, market)
  }

  claim signs.any_points(result)
    == any name in path { markets_in(catalog, name) is none or is_named(catalog, name) }

  var found = List<Sign>()
  for name in path { add_signs(edit found, signs_in_name(catalog, name)) }

  found
}

pub fn legible_signs(catalog: Catalog, path: [Text]) -> List<Sign> {
  claim signs.any_points(result) == any name in path { is_named(catalog, name) }
  claim every market: Market {
    signs.all_allow(result, market)
      == every name in path { may_be_filed_under(catalog, name, market) }
  }

  var found = List<Sign>()
  for name in path {
    if names.is_legible(name) { add_signs(edit found, signs_in_name(catalog, name)) }
  }

  found
}
