// Why passing on what's left makes no new units, and why it doesn't matter how a number is written.
part of allowances

pub spec fn Ledger.left_of(self, allowance: Allowance) -> Int {
  claim result >= 0

  @balances.sum(balance => balance.left_of(allowance))
}

spec fn Balance.left_of(self, allowance: Allowance) -> Int {
  if @grant.allowance == allowance { @left else 0 } else { 0 }
}

spec fn passed_size(grant: Grant, allowance: Allowance) -> Int {
  if grant.is_new() { 0 } else { grant.size_of(allowance) }
}

proof fn only_the_rest_is_passed(
  grants: [Grant],
  before: Ledger,
  next: Month,
  first: Stint,
  allowance: Allowance,
) {
  require are_passed_on(grants, before.balances, next, first)
  claim grants.sum(grant => passed_size(grant, allowance)) <= before.left_of(allowance)

  going_on = before.balances.filter(balance => balance.goes_on(next, first))
  prove grants.sum(grant => passed_size(grant, allowance))
    == going_on.sum(balance => balance.left_of(allowance))
}

proof fn only_passed_grants_are_old(
  ledger: Ledger,
  stints: [Stint],
  addons: [Bought],
  allowance: Allowance,
) {
  require are_granted(ledger.grants(), stints, addons, ledger.passed_on)
  claim ledger.grants().sum(grant => passed_size(grant, allowance))
    == ledger.passed_on.sum(grant => passed_size(grant, allowance))

  own = stints.flat_map(stint => plan_grants(stint))
    + addons.flat_map(bought => addon_grants(bought))
  prove every grant in own { grant.is_new() }
}

pub proof fn month_makes_no_units(
  ledger: Ledger,
  month: Month,
  stints: [Stint],
  addons: [Bought],
  before: Ledger?,
  allowance: Allowance,
) {
  require ledger.opens(month, stints, addons, before, [])
  claim ledger.used_of(allowance) + ledger.left_of(allowance)
    <= ledger.new_units_of(allowance)
      + if before is some(last) { last.left_of(allowance) } else { 0 }

  only_passed_grants_are_old(ledger, stints, addons, allowance)
  if before is some(last) {
    only_the_rest_is_passed(ledger.passed_on, last, month, stints[0], allowance)
  }

  prove ledger.used_of(allowance) + ledger.left_of(allowance)
    == ledger.new_units_of(allowance) + ledger.grants().sum(grant => passed_size(grant, allowance))
}

// Says that they're the same allowances, with the same left of each.
pub spec fn have_the_same_left(a: [Balance], b: [Balance]) -> Bool {
  a.size == b.size
    and every i, balance in a { balance.grant == b[i].grant and balance.left == b[i].left }
}

// However its number is written, a record takes as much from each allowance, is charged for as many
// units, and leaves the same for the next record.
pub proof fn spelling_changes_no_allowance(
  a: Split,
  before_a: [Balance],
  after_a: [Balance],
  b: Split,
  before_b: [Balance],
  after_b: [Balance],
) {
  require a.demand.is_respelling_of(b.demand), have_the_same_left(before_a, before_b)
  require a.takes_from(before_a, after_a), b.takes_from(before_b, after_b)
  claim every i in 0..before_a.size { drawn_from(i, a.draws) == drawn_from(i, b.draws) }
  claim a.charged == b.charged and have_the_same_left(after_a, after_b)

  prove every count in 0..before_a.size + 1 {
    unmet(a.demand, before_a, count) == unmet(b.demand, before_b, count)
  }
}
