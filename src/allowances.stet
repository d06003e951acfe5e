// Decides which usage is free, and keeps count of what's left of each allowance.
import ./records { Record }
import ./rounding { Billable }
import ./subscription { Bought, Stint }
import ./tariff { Allowance }
import ./units { Units }

pub type Source = plan(Stint) | addon(Bought)

pub fn Source.starts(self) -> Moment {
  match self {
    :plan(stint) => stint.from
    :addon(bought) => bought.purchase.at
  }
}

pub fn Source.ends(self) -> Moment {
  match self {
    :plan(stint) => stint.until
    :addon(bought) => bought.until
  }
}

// An allowance that the subscriber was given. With no `size` it's unlimited.
pub data Grant { source: Source, allowance: Allowance, size: Units? }

// One record's billable usage, and what decides which allowances it may use.
pub data Demand { record: Record, destination: Text?, band: Text, billable: Billable }

pub fn Grant.covers(self, demand: Demand) -> Bool {
  allowance = @allowance
  @source.starts() <= demand.record.at < @source.ends()
    and allowance.service == demand.record.service
    and (allowance.bands.is_empty() or allowance.bands.has(demand.band))
    and (allowance.destinations.is_empty()
      or (demand.destination is some(name) and allowance.destinations.has(name)))
}

// The record that took the last of an allowance, and how many of its units were free by then.
pub data RanOut { record: Record, after: Int }

pub type Balance {
  pub readonly grant: Frozen<Grant>,
  pub readonly left: Units?,
  pub readonly ran_out: RanOut? = none,
}
  claim (@left is none) == (@grant.size is none)
  claim if @left is some(left) and @grant.size is some(size) { left <= size }
  claim (@ran_out is not none) == (@left == 0 and @grant.size != 0)

// Free units from one allowance. `balance` is its position, and `left` is what it had afterwards.
pub data Draw { balance: Size, grant: Frozen<Grant>, units: Int, left: Units? }

// How one record's billable usage divides into free and charged units.
pub type Split {
  pub readonly demand: Demand,
  pub readonly draws: List<Draw>,
  pub readonly charged: Billable,
}
  // Free and charged units add up to the billable usage exactly.
  claim @draws.sum(draw => draw.units) + @charged == @demand.billable
  claim every draw in @draws { draw.units > 0 and draw.grant.covers(@demand) }
  // An add-on never covers usage from before it was bought.
  claim every draw in @draws {
    if draw.grant.source is :addon(bought) { bought.purchase.at <= @demand.record.at }
  }

pub fn Split.all_charged(take demand: Demand) -> Split {
  Split { charged: demand.billable, demand, draws: [] }
}

// Returns the month's allowances, in the order that they're used. An unlimited one costs nothing to
// use, so it goes first. Then comes the one that ends soonest, and of those, a plan's own.
pub fn opening_balances(stints: [Stint], addons: [Bought]) -> List<Balance> {
  var grants = List<Grant>()
  for stint in stints {
    for allowance in stint.plan.allowances {
      size = allowance.size.map(whole => stint.share_of(whole))
      grants.push(Grant { source: :plan(stint), allowance, size })
    }
  }

  for bought in addons {
    for allowance in bought.addon.allowances {
      grants.push(Grant { source: :addon(bought), allowance, size: allowance.size })
    }
  }

  grants.sort_by(grant => {
    (grant.size is not none, grant.source.ends(), grant.source is :addon(_), grant.source.starts())
  })

  grants.map(grant => Balance { grant: Frozen.of(grant), left: grant.size })
}

// Takes as much of the demand as it can from the allowances, in order, and charges the rest.
pub fn cover(edit balances: List<Balance>, demand: Demand) -> Split {
  claim result.demand == demand
  claim balances.size == (old balances).size
  claim every i in 0..balances.size {
    balances[i].follows((old balances)[i], drawn_from(i, result.draws), demand.record)
  }

  claim every draw in result.draws {
    draw.balance < balances.size and draw.grant == balances[draw.balance].grant
  }

  // Nobody is charged while an allowance that covers the usage has something left.
  claim every balance in balances {
    if result.charged > 0 and balance.grant.covers(demand) { balance.left == 0 }
  }

  var draws = List<Draw>(), wanted = demand.billable
  for i in 0..balances.size {
    edit balance = balances[i]
    if wanted == 0 or balance.left == 0 or not balance.grant.covers(demand) { continue }
    units = balance.give(wanted, demand)
    draws.push(Draw { balance: i, grant: balance.grant, units, left: balance.left })
    wanted -= units
  }

  Split { demand, draws, charged: wanted }
}

fn Balance.give(edit self, wanted: Billable, demand: Demand) -> Billable {
  require wanted > 0 and @left != 0

  left = @left else return wanted
  units = min(wanted, left)
  @left = left - units
  if units == left {
    @ran_out = RanOut { record: demand.record, after: demand.billable - wanted + units }
  }

  units
}

spec fn drawn_from(balance: Int, draws: [Draw]) -> Int {
  draws.sum(draw => if draw.balance == balance { draw.units } else { 0 })
}

// Says that a balance went down by just what was drawn from it, and that it names the record as
// where it ran out if, and only if, that took the last of it.
spec fn Balance.follows(self, before: Balance, drawn: Int, record: Record) -> Bool {
  @grant == before.grant
    and (if before.left is some(had) {
      @left is some(left) and left == had - drawn
    } else {
      @left is none
    })
    and (if before.left != 0 and @left == 0 {
      @ran_out?.record == record
    } else {
      @ran_out == before.ran_out
    })
}
