// Decides what becomes of each exact copy in one folder.
import ./catalog { Catalog }
import ./history { EditionId }
import ./names
import ./shipments { Linkage }
import ./signs { Finding, Sign }

// A file whose bytes are exactly those of an edition.
pub data ExactCopy { name: Text, edition: EditionId, linkage: Linkage = :unlinked }

// What's known of a folder.
// - `location`: the names of the folders from the top of the tree down to this one.
// - `unreadable`: the files that may be exact copies, but couldn't be read.
pub data FolderFacts { location: List<Text>, copies: List<ExactCopy>, unreadable: List<Text> = [] }

// Permission to replace one copy. Only `judge` gives it.
pub type Replacement {
  pub readonly name: Text,
  pub readonly outdated: EditionId,
  pub readonly successor: EditionId,
  pub readonly market: history.Market,
}

pub type Verdict = current | linked | held | replace(Replacement) | unclear(Finding, List<Sign>)

pub fn judge(catalog: Catalog, found: ExactCopy, evidence: [Sign]) -> Verdict {
  require found.edition < catalog.history.editions.size

  // A copy is replaced just when its market is clear, its edition is outdated there, and it's
  // known that no finished shipment links to it.
  claim (result is :replace(_))
    == (found.linkage is :unlinked and any market: history.Market {
      signs.settle(evidence, market)
        and catalog.history.editions[found.edition].successors.has(market)
    })

  // It gets the latest edition of the same document for that market.
  claim if result is :replace(chosen) {
    chosen.name == found.name
      and chosen.outdated == found.edition
      and signs.settle(evidence, chosen.market)
      and history.leads_to(catalog.history.editions, chosen.market, found.edition, chosen.successor)
      and not catalog.history.editions[chosen.successor].successors.has(chosen.market)
  }

  // Whatever any one sign says of the buyer, the new edition was issued for such a buyer.
  claim if result is :replace(chosen) {
    every sign in evidence {
      any market in sign.allows {
        catalog.history.editions[chosen.successor].markets.has(market)
      }
    }
  }

  if catalog.history.editions[found.edition].successors.is_empty() { return :current }

  finding = signs.find_market(evidence)
  :clear(market) = finding else return :unclear(finding, copy evidence)
  successor = catalog.history.latest(found.edition, market)
  if successor == found.edition { return :current }
  match found.linkage {
    :linked => :linked
    :unknown => :held
    :unlinked =>
      :replace(Replacement { name: found.name, outdated: found.edition, successor, market })
  }
}

// Returns the signs of each copy's market, in the order of `facts.copies`.
//
// Every copy is a sign for its neighbors, except that two whose own names give their markets don't
// contradict each other. So label_US and label_JP can share a folder.
pub fn gather_signs(catalog: Catalog, facts: FolderFacts) -> List<List<Sign>> {
  var for_all = List<Sign>(), for_unnamed = List<Sign>()
  for name in facts.location { add_signs(edit for_all, signs_in_folder_name(catalog, name)) }
  for name in facts.unreadable { add_signs(edit for_all, [illegible(name)]) }

  var own_signs = List<List<Sign>>()
  for found in facts.copies {
    if not names.is_legible(found.name) { add_signs(edit for_all, [illegible(found.name)]) }

    var own = signs_in_name(catalog, found.name)
    if own.is_empty() {
      add_signs(edit for_all, [sign_in_contents(catalog, found)])
    } else {
      own.push(sign_in_contents(catalog, found))
      add_signs(edit for_unnamed, own)
    }

    own_signs.push(own)
  }

  own_signs.map(own => {
    var all = copy for_all
    add_signs(edit all, if own.is_empty() { for_unnamed } else { own })
    all
  })
}

// Leaves out a sign that says the same as an earlier one, so that a folder of many copies has few.
fn add_signs(edit known: List<Sign>, more: [Sign]) {
  for sign in more {
    if not known.any(
      other => other.allows == sign.allows and other.is_positive == sign.is_positive
    ) {
      known.push(sign)
    }
  }
}

// What can't be read might have said anything, so it leaves no market certain.
fn illegible(name: Str) -> Sign { Sign { source: name, allows: [] } }

fn signs_in_folder_name(catalog: Catalog, name: Str) -> List<Sign> {
  // An old Windows program may have written 일본, or 선적완료, in another encoding.
  if names.is_legible(name) { signs_in_name(catalog, name) } else { [illegible(name)] }
}

fn signs_in_name(catalog: Catalog, name: Str) -> List<Sign> {
  words = names.words(name)
  var found = List<Sign>()
  for market, called in catalog.markets {
    if called.phrases.any(phrase => phrase.is_in(words)) {
      found.push(Sign { source: name, allows: [market] })
    }
  }

  found
}

fn sign_in_contents(catalog: Catalog, found: ExactCopy) -> Sign {
  edition = catalog.history.editions[found.edition]
  Sign { source: found.name, allows: edition.markets, is_positive: not edition.is_general }
}
