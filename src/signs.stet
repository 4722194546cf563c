// Works out a copy's market from the signs around it.
import ./history { Market }

// Something that narrows down a copy's market, such as a folder's name or a neighbor's contents.
// - `source`: that name, or the neighbor's, for the report.
// - `allows`: the markets that it leaves possible.
// - `is_positive`: it points to those markets, and doesn't only rule out the others. The history
//   may not list every buyer's market, so ruling out isn't enough to settle one.
// - `doubt`: why it allows no market, if that's so.
pub data Sign { source: Text, allows: List<Market>, is_positive: Bool = true, doubt: Doubt? = none }

pub type Doubt = unreadable | may_exclude(List<Market>) | links_from_no_market

// Returns a sign that leaves no market certain.
pub fn doubting(source: Str, take doubt: Doubt) -> Sign { Sign { source, allows: [], doubt } }

fn Sign.says_the_same(self, other: Sign) -> Bool {
  @allows == other.allows and @is_positive == other.is_positive and @doubt == other.doubt
}

pub type Finding = clear(Market) | no_sign | several | conflict

pub spec fn all_allow(signs: [Sign], market: Int) -> Bool {
  every sign in signs {
    any allowed in sign.allows { allowed == market }
  }
}

pub spec fn any_points(signs: [Sign]) -> Bool {
  any sign in signs { sign.is_positive }
}

// Something points to this market, nothing speaks against it, and the same is true of no other.
pub spec fn settle(signs: [Sign], market: Int) -> Bool {
  any_points(signs) and all_allow(signs, market) and every other: Market {
    if all_allow(signs, other) { other == market }
  }
}

pub fn find_market(signs: [Sign]) -> Finding {
  claim every market: Market { (result == :clear(market)) == settle(signs, market) }

  first = signs.first_where(sign => sign.is_positive) else return :no_sign
  possible = first.allows.filter(market => signs.all(sign => sign.allows.has(market)))
  market = possible.first() else return :conflict
  if possible.all(other => other == market) { :clear(market) } else { :several }
}

pub fn sole_market(signs: [Sign]) -> Market? {
  claim every market: Market { (result == market) == settle(signs, market) }

  if find_market(signs) is :clear(market) { market } else { none }
}

pub fn joined(first: [Sign], second: [Sign]) -> List<Sign> {
  claim any_points(result) == (any_points(first) or any_points(second))
  claim every market: Market {
    all_allow(result, market) == (all_allow(first, market) and all_allow(second, market))
  }

  var all = copy first
  add_signs(edit all, second)
  all
}

// Leaves out a sign that says the same as an earlier one, so that a folder of many copies has few.
pub fn add_signs(edit known: List<Sign>, more: [Sign]) {
  claim any_points(known) == (any_points(old known) or any_points(more))
  claim every market: Market {
    all_allow(known, market) == (all_allow(old known, market) and all_allow(more, market))
  }

  for sign in more {
    if not known.any(other => other.says_the_same(sign)) { known.push(sign) }
  }
}
