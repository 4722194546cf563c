// Works out the signs of each copy's market from what's known of its folder. It reads no disk.
import ./catalog { Catalog }
import ./history { EditionId, Market }
import ./name_signs {
  is_excluding, is_named, legible_signs, markets_in, may_be_filed_under, meaning_of, mentions,
  mentions_only, name_allows, path_allows, signs_in_name, signs_of_path,
}
import ./signs { Sign, add_signs, joined }
import ./survey { Linkage }

// A symbolic link that isn't in a shipment.
// - `path`: where it is from the drive's top, as the report quotes it.
// - `location`: the names from the top of the search down to its own.
// - `is_beside`: it's in the same folder as the copy that it leads to.
pub data OpenLink { path: Text, location: List<Text>, is_beside: Bool }

// A file whose bytes are exactly those of an edition.
// - `linkage`: whether a finished shipment links to it.
// - `open_links`: the other links through which it can be reached.
pub data ExactCopy {
  name: Text,
  edition: EditionId,
  linkage: Linkage = :unlinked,
  open_links: List<OpenLink> = [],
}

// What's known of a folder.
// - `location`: the names of the folders from the top of the search down to this one.
// - `given_names`: any other names on the path that was given as TREE. They can only object to a
//   market, or a run on part of the drive could replace a copy that a run on all of it would leave.
// - `unreadable`: the files that may be exact copies, but couldn't be read.
pub data FolderFacts {
  location: List<Text>,
  given_names: List<Text> = [],
  copies: List<ExactCopy>,
  unreadable: List<Text> = [],
}

pub fn FolderFacts.folders(self) -> List<Text> { @location + @given_names }

// Neither a copy's name nor its edition speaks against this market.
spec fn copy_allows(catalog: Catalog, found: ExactCopy, market: Market) -> Bool {
  name_allows(catalog, found.name, market)
    and catalog.history.editions.get(found.edition) is some(edition)
    and edition.markets.has(market)
}

// A copy's name or its edition points to a market, and doesn't only rule some out.
spec fn copy_points(catalog: Catalog, found: ExactCopy) -> Bool {
  markets_in(catalog, found.name) is none
    or is_named(catalog, found.name)
    or catalog.history.editions.get(found.edition) is some(edition) and not edition.is_general
}

spec fn folder_allows(catalog: Catalog, facts: FolderFacts, market: Market) -> Bool {
  facts.unreadable.is_empty() and path_allows(catalog, facts.location, market)
}

spec fn folder_points(catalog: Catalog, facts: FolderFacts) -> Bool {
  not facts.unreadable.is_empty()
    or any name in facts.location { markets_in(catalog, name) is none or is_named(catalog, name) }
}

// Nothing that README.md calls a sign of this copy's market speaks against `market`.
pub spec fn facts_allow(
  catalog: Catalog,
  facts: FolderFacts,
  found: ExactCopy,
  market: Market,
) -> Bool {
  folder_allows(catalog, facts, market)
    and copy_allows(catalog, found, market)
    and every other in facts.copies {
      copy_allows(catalog, other, market)
        or is_named(catalog, other.name) and is_named(catalog, found.name)
    }
}

// Something in or above the folder points to a market, or can't be read.
pub spec fn facts_point(catalog: Catalog, facts: FolderFacts) -> Bool {
  folder_points(catalog, facts) or any other in facts.copies { copy_points(catalog, other) }
}

// The names that can be read, of a copy's folders and its own, mention just this market.
pub spec fn is_filed_under(catalog: Catalog, folders: [Text], name: Str, market: Market) -> Bool {
  (is_named(catalog, name) or any folder in folders { is_named(catalog, folder) })
    and may_be_filed_under(catalog, name, market)
    and every folder in folders { may_be_filed_under(catalog, folder, market) }
}

// Returns the one market that each copy's folders and name mention, if there's just one.
pub fn filed_markets(catalog: Catalog, facts: FolderFacts) -> List<Market?> {
  claim result.size == facts.copies.size
  claim every at, found in facts.copies {
    every market: Market {
      (result[at] == market) == is_filed_under(catalog, facts.folders(), found.name, market)
    }
  }

  above = legible_signs(catalog, facts.folders())
  facts.copies.map(found => signs.sole_market(joined(above, legible_signs(catalog, [found.name]))))
}

// Returns the signs of each copy's market, in the order of `facts.copies`.
//
// Every copy is a sign for its neighbors, except that two whose own names give their markets don't
// contradict each other. So label_US and label_JP can share a folder.
pub fn signs_of_copies(catalog: Catalog, facts: FolderFacts) -> List<List<Sign>> {
  claim result.size == facts.copies.size

  // No sign is lost, and none is made up.
  claim every at, found in facts.copies {
    signs.any_points(result[at]) == facts_point(catalog, facts) and every market: Market {
      signs.all_allow(result[at], market) == facts_allow(catalog, facts, found, market)
    }
  }

  copies = facts.copies.map(found => signs_of_copy(catalog, found))
  for_all = joined(signs_of_folder(catalog, facts), pooled(copies, is_named: false))
  of_named_copies = pooled(copies, is_named: true)
  copies.map(own => joined(for_all, if own.is_named { own.signs } else { of_named_copies }))
}

// What a copy's name and its edition say, and whether that name mentions a market.
data CopySigns { signs: List<Sign>, is_named: Bool }

fn signs_of_copy(catalog: Catalog, found: ExactCopy) -> CopySigns {
  claim result.is_named == is_named(catalog, found.name) and not result.signs.is_empty()
  claim signs.any_points(result.signs) == copy_points(catalog, found)
  claim every market: Market {
    signs.all_allow(result.signs, market) == copy_allows(catalog, found, market)
  }

  edition = catalog.history.editions[found.edition]
  var own = signs_in_name(catalog, found.name)
  own.push(Sign {
    source: found.name,
    allows: edition.markets,
    is_positive: not edition.is_general,
  })

  CopySigns {
    signs: own,
    is_named: markets_in(catalog, found.name) is some(markets) and not markets.is_empty(),
  }
}

// Returns the signs of all the copies that are named for a market, or of all those that aren't.
fn pooled(copies: [CopySigns], is_named: Bool) -> List<Sign> {
  claim signs.any_points(result)
    == any own in copies { own.is_named == is_named and signs.any_points(own.signs) }
  claim every market: Market {
    signs.all_allow(result, market) == every own in copies {
      own.is_named != is_named or signs.all_allow(own.signs, market)
    }
  }

  var found = List<Sign>()
  for own in copies {
    if own.is_named == is_named { add_signs(edit found, own.signs) }
  }

  found
}

// The path of each link to the copy can be read, mentions no other market and excludes none. And it
// names this one, unless the link is beside the copy.
pub spec fn links_allow(catalog: Catalog, found: ExactCopy, market: Market) -> Bool {
  every link in found.open_links {
    mentions_only(catalog, link.path, market)
      and (every name in link.location { not is_excluding(catalog, name) })
      and (link.is_beside or any name in link.location { mentions(catalog, name, market) })
  }
}

// Returns a sign that a buyer who sees this copy through a link may be in some other market. A link
// can only object to a market, since it says nothing of the buyer whose folder the copy is in.
pub fn objection(catalog: Catalog, found: ExactCopy, market: Market) -> Sign? {
  claim (result is none) == links_allow(catalog, found, market)

  for link in found.open_links {
    named = markets_in(catalog, link.path) else return signs.doubting(link.path, :unreadable)
    for name in link.location {
      if meaning_of(catalog, name) is :excluding(markets) {
        return signs.doubting(link.path, :may_exclude(markets))
      }
    }

    if named.first_where(other => other != market) is some(other) {
      return Sign { source: link.path, allows: [other] }
    }
  }

  stranger = try found.open_links.first_where(link => {
    not link.is_beside and not link.location.any(name => mentions(catalog, name, market))
  })

  signs.doubting(stranger.path, :links_from_no_market)
}

fn signs_of_folder(catalog: Catalog, facts: FolderFacts) -> List<Sign> {
  claim every market: Market {
    signs.all_allow(result, market) == folder_allows(catalog, facts, market)
  }

  claim signs.any_points(result) == folder_points(catalog, facts)

  var found = signs_of_path(catalog, facts.location)
  if facts.unreadable.first() is some(name) {
    add_signs(edit found, [signs.doubting(name, :unreadable)])
  }

  found
}
