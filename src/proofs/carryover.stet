// Why passing on what's left makes no new units.
part of carryover

spec fn passed_size(grant: Grant, allowance: Allowance) -> Int {
  if grant.is_new() { 0 } else { grant.size_of(allowance) }
}

proof fn only_the_rest_is_passed(
  grants: [Grant],
  before: Ledger,
  next: Month,
  first: Stint,
  allowance: Allowance,
) {
  require are_passed_on(grants, before.balances, next, first)
  claim grants.sum(grant => passed_size(grant, allowance)) <= before.left_of(allowance)

  going_on = before.balances.filter(balance => goes_on(balance, next, first))
  prove grants.sum(grant => passed_size(grant, allowance))
    == going_on.sum(balance => balance.left_of(allowance))
}

proof fn only_passed_grants_are_old(
  ledger: Ledger,
  stints: [Stint],
  addons: [Bought],
  allowance: Allowance,
) {
  require are_granted(ledger.grants(), stints, addons, ledger.passed_on)
  claim ledger.grants().sum(grant => passed_size(grant, allowance))
    == ledger.passed_on.sum(grant => passed_size(grant, allowance))

  own = stints.flat_map(stint => plan_grants(stint))
    + addons.flat_map(bought => addon_grants(bought))
  prove every grant in own { grant.is_new() }
}

pub proof fn month_makes_no_units(
  ledger: Ledger,
  month: Month,
  stints: [Stint],
  addons: [Bought],
  before: Ledger?,
  allowance: Allowance,
) {
  require opens(ledger, month, stints, addons, before, [])
  claim ledger.used_of(allowance) + ledger.left_of(allowance)
    <= ledger.new_units_of(allowance)
      + if before is some(last) { last.left_of(allowance) } else { 0 }

  only_passed_grants_are_old(ledger, stints, addons, allowance)
  if before is some(last) {
    only_the_rest_is_passed(ledger.passed_on, last, month, stints[0], allowance)
  }

  prove ledger.used_of(allowance) + ledger.left_of(allowance)
    == ledger.new_units_of(allowance) + ledger.grants().sum(grant => passed_size(grant, allowance))
}
