// The offenses that have been cited, and the fine that they come to.

// Hours since the announcement at ten o'clock. Hour 8 is dawn.
pub type Hour = Int where 0 <= it <= 8

// In pounds. The range is that of the depot's tariff.
pub type Price = Int where 13 <= it <= 69

pub data Citation { hour: Hour, offense: Text, price: Price, is_struck: Bool = false }

spec fn owed(citation: Citation) -> Int {
  if citation.is_struck { 0 } else { citation.price }
}

pub type Ledger { pub readonly citations: List<Citation>, pub readonly fine: Int }
  // The fine adds up from the offenses that were cited and still stand.
  claim @fine == @citations.sum(citation => owed(citation))

  // However often the aurora apologizes, the depot never ends up owing it money.
  claim @fine >= 0

pub fn Ledger.new() -> Ledger { Ledger { citations: [], fine: 0 } }

pub fn Ledger.cite(edit self, hour: Hour, offense: Str, price: Price) -> Citation {
  claim result == Citation { hour, offense, price }
  claim @citations == old @citations + [result]
  claim @fine == old @fine + price

  citation = Citation { hour, offense, price }
  @citations.push(citation)
  @fine += price
  citation
}

// Says that the citation at `at` was the latest one standing, that it's now `struck`, which differs
// only in being struck off, and that each of the others is as it was.
pub spec fn is_pardon(earlier: [Citation], later: [Citation], at: Int, struck: Citation) -> Bool {
  0 <= at < earlier.size <= later.size
    and not earlier[at].is_struck
    and (every other in at + 1..earlier.size { earlier[other].is_struck })
    and struck == Citation { ..earlier[at], is_struck: true }
    and later[at] == struck
    and every other in 0..earlier.size { other == at or later[other] == earlier[other] }
}

// Strikes off the latest offense that still stands, and returns it. It stays on the record.
pub fn Ledger.strike_latest(edit self) -> Citation? {
  claim (result is none) == (old @citations).all(citation => citation.is_struck)
  claim @fine == old @fine - (result?.price else 0)
  claim @citations.size == (old @citations).size
  claim if result is none { @citations == old @citations }
  claim if result is some(struck) {
    any at in 0..@citations.size { is_pardon(old @citations, @citations, at, struck) }
  }

  at = try @citations.find_last_where(citation => not citation.is_struck)
  @citations[at].is_struck = true
  @fine -= @citations[at].price
  @citations[at]
}
