// Decides which usage is free, and keeps count of what's left of each allowance.
part proofs/allowances

import ./grants { Carried, Grant, are_granted, are_in_order_of_use, month_grants }
import ./records { Record }
import ./rounding { Billable }
import ./subscription { Bought, Stint }
import ./tariff { Allowance }
import ./units { Units }

// One record's billable usage, and what decides which allowances it may use.
pub data Demand { record: Record, destination: Text?, band: Text, billable: Billable }

pub fn Demand.may_use(self, grant: Grant) -> Bool {
  allowance = grant.allowance
  grant.source.starts() <= @record.at
    and grant.source.ends().is_after(@record.at)
    and allowance.service == @record.service
    and (allowance.bands.is_empty() or allowance.bands.has(@band))
    and (allowance.destinations.is_empty()
      or (@destination is some(name) and allowance.destinations.has(name)))
}

// The record that took the last of an allowance, and how many of its units were free by then.
pub data RanOut { record: Record, after: Int }

pub type Balance {
  pub readonly grant: Frozen<Grant>,
  pub readonly left: Units?,
  pub readonly ran_out: RanOut? = none,
}
  claim (@left is none) == (@grant.size is none)
  claim if @left is some(left) and @grant.size is some(size) { left <= size }
  claim (@ran_out is not none) == (@left == 0 and @grant.size != 0)

// Free units from one allowance. `balance` is its position, and `left` is what it had afterwards.
pub data Draw { balance: Size, grant: Frozen<Grant>, units: Int, left: Units? }

// How one record's billable usage divides into free and charged units.
pub type Split {
  pub readonly demand: Demand,
  pub readonly draws: List<Draw>,
  pub readonly charged: Billable,
}
  // Free and charged units add up to the billable usage exactly.
  claim @draws.sum(draw => draw.units) + @charged == @demand.billable
  claim every draw in @draws { draw.units > 0 and @demand.may_use(draw.grant) }
  // An add-on never covers usage from before it was bought.
  claim every draw in @draws {
    if draw.grant.source is :addon(bought) | :carried_over(Carried { bought, .. }) {
      bought.purchase.at <= @demand.record.at
    }
  }

  // Nothing is free from a plan that wasn't held at the time, or from an add-on that had ended.
  claim every draw in @draws {
    match draw.grant.source {
      :plan(stint) | :rolled_over(stint) =>
        stint.from <= @demand.record.at and stint.until.is_after(@demand.record.at)
      :addon(bought) | :carried_over(Carried { bought, .. }) =>
        bought.until.is_after(@demand.record.at)
    }
  }

pub fn Split.all_charged(take demand: Demand) -> Split {
  Split { charged: demand.billable, demand, draws: [] }
}

// The month's allowances. For proofs, it also has those that came from the month before, and each
// record that has been put to them, in that order.
pub type Ledger {
  pub readonly balances: List<Balance>,
  pub readonly passed_on: ProofOnly<List<Grant>>,
  pub readonly history: ProofOnly<List<Split>> = proof_only([]),
}
  // An allowance has its size left, less all that it has given.
  claim every i, balance in @balances { balance.grant.leaves(given(i, @history), balance.left) }
  claim every turn, split in @history { split.is_in_turn(@balances, @history[..turn + 1]) }
  // An unlimited allowance is used first. Of the others, none is used before one that ends sooner.
  claim are_in_order_of_use(@grants())
  // An allowance has run out only where a draw emptied it.
  claim every i, balance in @balances {
    if balance.ran_out is not none {
      any split in @history {
        any draw in split.draws { draw.balance == i and draw.left == 0 }
      }
    }
  }

// `addons` were bought this month, and `passed_on` is from the month before.
pub fn Ledger.new(stints: [Stint], addons: [Bought], passed_on: [Grant] = []) -> Ledger {
  claim result.history.is_empty() and are_granted(result.grants(), stints, addons, passed_on)
  claim identical(result.passed_on, passed_on)

  // However short a time on a plan is, it has at least a day's worth of each allowance.
  claim every stint in stints {
    every allowance in stint.plan.allowances {
      any grant in result.grants() { grant.has_a_day_of(allowance, stint) }
    }
  }

  Ledger { balances: opening_balances(stints, addons, passed_on), passed_on: proof_only(passed_on) }
}

pub fn Ledger.cover(edit self, demand: Demand) -> Split {
  claim result.demand == demand and @history == old @history + [result]
  claim @grants() == (old self).grants() and @passed_on == old @passed_on
  claim result.takes_from(old @balances, @balances)

  split = cover(edit @balances, demand)
  @history = proof_only(@history + [split])
  split
}

fn opening_balances(stints: [Stint], addons: [Bought], passed_on: [Grant]) -> List<Balance> {
  claim every balance in result { balance.left == balance.grant.size }
  claim are_granted(result.map(balance => balance.grant.value), stints, addons, passed_on)
  claim are_in_order_of_use(result.map(balance => balance.grant.value))

  grants = month_grants(stints, addons, passed_on)
  grants.map(grant => Balance { grant: Frozen.of(grant), left: grant.size })
}

// Takes as much of the demand as it can from the allowances, in order, and charges the rest.
fn cover(edit balances: List<Balance>, demand: Demand) -> Split {
  claim result.demand == demand and result.takes_from(old balances, balances)
  claim balances.size == (old balances).size
  claim every i in 0..balances.size {
    balances[i].follows((old balances)[i], drawn_from(i, result.draws), demand.record)
  }

  claim every nth, draw in result.draws {
    draw.balance < balances.size
      and draw.grant == balances[draw.balance].grant
      and draw.left == balances[draw.balance].left
      and (old balances)[draw.balance].left != 0
      and (draw.left != 0
        or balances[draw.balance].ran_out_in(demand.record, result.draws[..nth + 1]))
  }

  // Nobody is charged, and no later allowance is used, while one that covers the usage has
  // something left.
  claim every i, balance in balances {
    if result.goes_past(i) and demand.may_use(balance.grant) { balance.left == 0 }
  }

  var draws = List<Draw>(), wanted = demand.billable
  for i in 0..balances.size {
    invariant every draw in draws { draw.balance < i }
    invariant wanted == unmet(demand, old balances, i)

    // An allowance that covers the usage is only passed over once it's empty.
    invariant every j in 0..i {
      if (wanted > 0 or any draw in draws { draw.balance > j })
          and demand.may_use(balances[j].grant) {
        balances[j].left == 0
      }
    }

    edit balance = balances[i]
    if wanted == 0 or balance.left == 0 or not demand.may_use(balance.grant) { continue }
    units = balance.give(wanted, demand)
    draws.push(Draw { balance: i, grant: balance.grant, units, left: balance.left })
    wanted -= units
  }

  Split { demand, draws, charged: wanted }
}

fn Balance.give(edit self, wanted: Billable, demand: Demand) -> Billable {
  require wanted > 0 and @left != 0

  left = @left else return wanted
  units = min(wanted, left)
  @left = left - units
  if units == left {
    @ran_out = RanOut { record: demand.record, after: demand.billable - wanted + units }
  }

  units
}

pub spec fn Demand.is_respelling_of(self, other: Demand) -> Bool {
  @record.is_respelling_of(other.record) and self == Demand { ..other, record: @record }
}

pub spec fn Ledger.grants(self) -> [Grant] { @balances.map(balance => balance.grant.value) }

// Returns the units of a limited allowance that the month used, wherever they came from.
pub spec fn Ledger.used_of(self, allowance: Allowance) -> Int {
  @balances.sum(balance => if balance.grant.allowance == allowance {
    (balance.grant.size else 0) - (balance.left else 0)
  } else {
    0
  })
}

// Returns the units of it that came with the month's own plans and purchases.
pub spec fn Ledger.new_units_of(self, allowance: Allowance) -> Int {
  @grants().sum(grant => if grant.is_new() { grant.size_of(allowance) } else { 0 })
}

pub spec fn Ledger.left_of(self, allowance: Allowance) -> Int {
  claim result >= 0

  @balances.sum(balance => balance.left_of(allowance))
}

pub spec fn Balance.left_of(self, allowance: Allowance) -> Int {
  if @grant.allowance == allowance { @left else 0 } else { 0 }
}

// Returns the units that these records took from the allowance at this position.
pub spec fn given(balance: Int, splits: [Split]) -> Int {
  splits.sum(split => drawn_from(balance, split.draws))
}

// Says that a record drew on just what the earlier ones had left. `so_far` has those, and then it.
spec fn Split.is_in_turn(self, balances: [Balance], so_far: [Split]) -> Bool {
  (every nth, draw in @draws {
    draw.balance < balances.size
      and draw.grant == balances[draw.balance].grant
      and draw.grant.leaves(given(draw.balance, so_far), draw.left)
      and (draw.left != 0 or balances[draw.balance].ran_out_in(@demand.record, @draws[..nth + 1]))
  })
    and every i, balance in balances {
      if @demand.may_use(balance.grant) and @goes_past(i) {
        balance.grant.leaves(given(i, so_far), 0)
      }
    }
}

// Says that some units were charged, or came from an allowance that's used after this one.
spec fn Split.goes_past(self, balance: Int) -> Bool {
  @charged > 0 or any draw in @draws { draw.balance > balance }
}

spec fn Balance.ran_out_in(self, record: Record, draws: [Draw]) -> Bool {
  @ran_out is some(out) and out.record == record and out.after == draws.sum(draw => draw.units)
}

// Says just what the split takes from each allowance, what each then has, and what's charged.
pub spec fn Split.takes_from(self, before: [Balance], after: [Balance]) -> Bool {
  @charged == unmet(@demand, before, before.size)
    and after.size == before.size
    and every i, balance in after {
      drawn_from(i, @draws) == due_from(i, @demand, before)
        and balance.follows(before[i], drawn_from(i, @draws), @demand.record)
    }
}

// Returns the units that the first `count` allowances leave uncovered.
spec fn unmet(demand: Demand, balances: [Balance], count: Int) -> Int {
  if count <= 0 or count > balances.size { return demand.billable }
  wanted = unmet(demand, balances, count - 1)
  balance = balances[count - 1]
  if demand.may_use(balance.grant) { max(wanted - (balance.left else wanted), 0) } else { wanted }
}

spec fn due_from(balance: Int, demand: Demand, balances: [Balance]) -> Int {
  unmet(demand, balances, balance) - unmet(demand, balances, balance + 1)
}

spec fn drawn_from(balance: Int, draws: [Draw]) -> Int {
  draws.sum(draw => if draw.balance == balance { draw.units } else { 0 })
}

// Says that a balance went down by just what was drawn from it, and that it names the record as
// where it ran out if, and only if, that took the last of it.
spec fn Balance.follows(self, before: Balance, drawn: Int, record: Record) -> Bool {
  @grant == before.grant
    and (if before.left is some(had) {
      @left is some(left) and left == had - drawn
    } else {
      @left is none
    })
    and (if before.left != 0 and @left == 0 {
      @ran_out?.record == record
    } else {
      @ran_out == before.ran_out
    })
}
