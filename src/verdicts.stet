// Decides what becomes of each exact copy in one folder.
import ./catalog { Catalog }
import ./folder_signs { ExactCopy, FolderFacts }
import ./history { Edition, EditionId, Market }
import ./name_signs
import ./signs { Finding, Sign }

// Permission to replace one copy. Only `judge` gives it.
pub type Replacement {
  pub readonly name: Text,
  pub readonly outdated: EditionId,
  pub readonly successor: EditionId,
  pub readonly market: Market,
}

pub type Verdict =
  | current
  | misfiled(Market)
  | linked
  | held
  | replace(Replacement)
  | unclear(Finding, List<Sign>)

// Something points to this market, no sign speaks against it, and the same is true of no other.
spec fn is_clear(catalog: Catalog, facts: FolderFacts, found: ExactCopy, market: Market) -> Bool {
  folder_signs.facts_point(catalog, facts)
    and folder_signs.facts_allow(catalog, facts, found, market)
    and every other: Market {
      if folder_signs.facts_allow(catalog, facts, found, other) { other == market }
    }
}

// The name can be read, and the edition is current in every market that it mentions.
spec fn suits(catalog: Catalog, edition: Edition, name: Str) -> Bool {
  name_signs.markets_in(catalog, name) is some(named)
    and every market in named { history.is_current(edition, market) }
}

// The name mentions a market in which the edition is current.
spec fn asks_for(catalog: Catalog, edition: Edition, name: Str) -> Bool {
  name_signs.markets_in(catalog, name) is some(named)
    and any market in named { history.is_current(edition, market) }
}

spec fn excludes_nothing(catalog: Catalog, location: [Text]) -> Bool {
  every name in location { not name_signs.is_excluding(catalog, name) }
}

// Returns a verdict for each of `facts.copies`.
pub fn judge_folder(catalog: Catalog, facts: FolderFacts) -> List<Verdict> {
  require every found in facts.copies { found.edition < catalog.history.editions.size }
  spec editions = catalog.history.editions
  claim result.size == facts.copies.size

  // These are `judge`'s first two claims, in terms of the folder itself.
  claim every at, found in facts.copies {
    (result[at] is :replace(_))
      == (found.linkage is :unlinked and any market: Market {
        is_clear(catalog, facts, found, market)
          and name_signs.path_allows(catalog, facts.given_names, market)
          and folder_signs.links_allow(catalog, found, market)
          and editions[found.edition].successors.has(market)
      })
  }

  claim every at, found in facts.copies {
    if result[at] is :replace(chosen) {
      chosen.name == found.name
        and chosen.outdated == found.edition
        and is_clear(catalog, facts, found, chosen.market)
        and history.leads_to(editions, chosen.market, found.edition, chosen.successor)
        and history.is_current(editions[chosen.successor], chosen.market)
    }
  }

  // A file never gets another market's edition, or an outdated one, if a path to it names a market.
  claim every at, found in facts.copies {
    if result[at] is :replace(chosen) {
      suits(catalog, editions[chosen.successor], found.name)
        and (every name in facts.folders() { suits(catalog, editions[chosen.successor], name) })
        and every link in found.open_links { suits(catalog, editions[chosen.successor], link.path) }
    }
  }

  // A file is never replaced if a name on any path to it may rule a market out.
  claim every at, found in facts.copies {
    if result[at] is :replace(_) {
      excludes_nothing(catalog, facts.folders())
        and not name_signs.is_excluding(catalog, found.name)
        and every link in found.open_links { excludes_nothing(catalog, link.location) }
    }
  }

  // Whoever sees the new edition from another folder is known to be in a market that it's for.
  claim every at, found in facts.copies {
    if result[at] is :replace(chosen) {
      every link in found.open_links {
        link.is_beside
          or any name in link.location { asks_for(catalog, editions[chosen.successor], name) }
      }
    }
  }

  // A copy that passes as current is current in the market that it's filed under, if any.
  claim every at, found in facts.copies {
    every market: Market {
      if result[at] is :current
          and folder_signs.is_filed_under(catalog, facts.folders(), found.name, market) {
        history.is_current(editions[found.edition], market)
      }
    }
  }

  // One that's called misfiled is filed under a market that its edition isn't for.
  claim every at, found in facts.copies {
    if result[at] is :misfiled(market) {
      folder_signs.is_filed_under(catalog, facts.folders(), found.name, market)
        and not editions[found.edition].markets.has(market)
    }
  }

  if facts.copies.is_empty() { return [] }

  evidence = folder_signs.signs_of_copies(catalog, facts)
  given = name_signs.signs_of_path(catalog, facts.given_names)
  filed = folder_signs.filed_markets(catalog, facts)
  List.filled_by(
    facts.copies.size,
    at => judge(catalog, facts.copies[at], evidence[at], given, filed[at]),
  )
}

// The `given` signs can object to a market, but can't help to settle one.
fn judge(
  catalog: Catalog,
  found: ExactCopy,
  evidence: [Sign],
  given: [Sign],
  filed: Market?,
) -> Verdict {
  require found.edition < catalog.history.editions.size

  // A copy is replaced just when its market is clear, its edition is outdated there, and it's
  // known that no finished shipment links to it, and no buyer who may be elsewhere was found to.
  claim (result is :replace(_))
    == (found.linkage is :unlinked and any market: Market {
      signs.settle(evidence, market)
        and signs.all_allow(given, market)
        and folder_signs.links_allow(catalog, found, market)
        and catalog.history.editions[found.edition].successors.has(market)
    })

  // It gets the latest edition of the same document for that market.
  claim if result is :replace(chosen) {
    chosen.name == found.name
      and chosen.outdated == found.edition
      and chosen.successor < catalog.history.editions.size
      and signs.settle(evidence, chosen.market)
      and signs.all_allow(given, chosen.market)
      and folder_signs.links_allow(catalog, found, chosen.market)
      and history.leads_to(catalog.history.editions, chosen.market, found.edition, chosen.successor)
      and history.is_current(catalog.history.editions[chosen.successor], chosen.market)
  }

  // Whatever any one sign says of the buyer, the new edition was issued for such a buyer.
  claim if result is :replace(chosen) {
    every sign in evidence {
      any market in sign.allows {
        catalog.history.editions[chosen.successor].markets.has(market)
      }
    }
  }

  // It's misfiled just when nothing replaces its edition, and that isn't for the `filed` market.
  spec own = catalog.history.editions[found.edition]
  claim every market: Market {
    (result == :misfiled(market))
      == (own.successors.is_empty() and filed == market and not own.markets.has(market))
  }

  claim if result is :current and not own.successors.is_empty() {
    any market: Market {
      signs.settle(evidence, market)
        and signs.all_allow(given, market)
        and not own.successors.has(market)
    }
  }

  edition = catalog.history.editions[found.edition]
  if edition.successors.is_empty() {
    if filed is some(wanted) and not edition.markets.has(wanted) { return :misfiled(wanted) }
    return :current
  }

  finding = signs.find_market(evidence)
  :clear(market) = finding else return :unclear(finding, copy evidence)
  if given.first_where(sign => not sign.allows.has(market)) is some(sign) {
    return :unclear(:conflict, evidence + [sign])
  }

  successor = catalog.history.latest(found.edition, market)
  if successor == found.edition { return :current }
  if folder_signs.objection(catalog, found, market) is some(sign) {
    return :unclear(:conflict, evidence + [sign])
  }

  match found.linkage {
    :linked => :linked
    :unknown => :held
    :unlinked =>
      :replace(Replacement { name: found.name, outdated: found.edition, successor, market })
  }
}
