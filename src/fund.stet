// The support fund, which is money outside the cost, and the grants that are promised from it.
import calls
import server/store
import ../share/terms { Euros }

// By broadcaster's id. A grant is the most that the fund will pay towards that broadcaster's fee.
pub type Grants = Map<Text, Euros>

pub type Fund { pub readonly size: Euros = 0, pub readonly grants: Grants = Map() }
  // No code can make a fund that promises more than it has.
  claim @grants.values().sum() <= @size

pub Fund is store.Row

pub fn Fund.empty() -> Fund { Fund {} }

// A form shows the refusal beside `field`.
pub fn Fund.new(size: Euros, grants: Grants, field: Str? = none) -> Fund {
  claim succeeds == (grants.values().sum() <= size)
  claim if succeeds { result.size == size and identical(result.grants, grants) }

  over = excess(grants, size)
  if over > 0 {
    fail calls.invalid("That would put the grants €{over.with_commas()} over the fund.", field)
  }

  Fund { size, grants }
}

// How much more these grants add up to than a fund of this size.
pub fn excess(grants: Grants, size: Euros) -> Int {
  claim result == max(0, grants.values().sum() - size)

  max(0, grants.values().sum() - size)
}

// A broadcaster pays its fee up to its ceiling, and the fund pays the rest.
pub fn part_of(fee: Int, ceiling: Int) -> Int { max(0, fee - ceiling) }

pub fn Fund.grant(self, id: Str) -> Euros { @grants.get(id) else 0 }

// What the grants would be with these in place of the saved ones. They may exceed the fund.
pub fn Fund.grants_with(self, changed: Grants) -> Grants {
  var grants = copy @grants
  for id, amount in changed { grants[id] = amount }
  grants
}

pub fn Fund.end_grant(edit self, id: Str) { _ = @grants.swap_remove(id) }
