// Decides what a month leaves to the next: add-ons that are carried over, and shares that roll
// over.
part proofs/carryover

import ./allowances { Balance, Ledger }
import ./calendar { Month }
import ./ends { End }
import ./grants { Carried, Grant, Source, addon_grants, are_granted, plan_grants }
import ./subscription { Bought, Stint }
import ./tariff { Allowance }

// Returns what the next month gets from this one. `first` is the stint that it starts with.
pub fn pass_on(ledger: Ledger, next: Month, first: Stint) -> List<Grant> {
  claim are_passed_on(result, ledger.balances, next, first)

  ledger.balances.filter_map(balance => rest_of(balance, next, first))
}

fn rest_of(balance: Balance, next: Month, first: Stint) -> Grant? {
  claim (result is not none) == goes_on(balance, next, first)
  claim if result is some(grant) { is_the_rest(grant, balance, next, first) }

  if balance.left == 0 { return none }

  source: Source = match balance.grant.source {
    :plan(stint) => {
      is_held_across = stint.until == End.at(next.start) and stint.plan.name == first.plan.name
      if not (balance.grant.allowance.rolls_over and is_held_across) { return none }
      :rolled_over(first)
    }
    :rolled_over(_) => return none
    :addon(bought) | :carried_over(Carried { bought, .. }) => {
      if not bought.until.is_after(next.start) { return none }
      :carried_over(Carried { bought, from: next.start })
    }
  }

  Grant { source, allowance: balance.grant.allowance, size: balance.left }
}

// Says that the month has its own allowances, and what the month before left it. The first month
// has `rolled_in` in place of that.
pub spec fn opens(
  ledger: Ledger,
  month: Month,
  stints: [Stint],
  addons: [Bought],
  before: Ledger?,
  rolled_in: [Grant],
) -> Bool {
  opaque
  are_granted(ledger.grants(), stints, addons, ledger.passed_on)
    and if before is some(last) {
      stints.size > 0 and are_passed_on(ledger.passed_on, last.balances, month, stints[0])
    } else {
      identical(ledger.passed_on, rolled_in)
    }
}

// Says that there's one grant for each balance that goes on, with just what that had left.
spec fn are_passed_on(grants: [Grant], balances: [Balance], next: Month, first: Stint) -> Bool {
  going_on = balances.filter(balance => goes_on(balance, next, first))
  grants.size == going_on.size
    and every i, grant in grants { is_the_rest(grant, going_on[i], next, first) }
}

// What's left goes on if it's an add-on that reaches the next month, or the month's last share of
// an allowance that rolls over, on a plan that's kept. Nothing rolls twice.
spec fn goes_on(balance: Balance, next: Month, first: Stint) -> Bool {
  balance.left != 0 and match balance.grant.source {
    :plan(stint) => balance.grant.allowance.rolls_over
      and stint.until == End.at(next.start)
      and stint.plan.name == first.plan.name
    :rolled_over(_) => false
    :addon(_) | :carried_over(_) => balance.grant.source.ends().is_after(next.start)
  }
}

spec fn is_the_rest(grant: Grant, before: Balance, next: Month, first: Stint) -> Bool {
  grant.size == before.left
    and grant.allowance == before.grant.allowance
    and match before.grant.source {
      :plan(_) | :rolled_over(_) => grant.source == :rolled_over(first)
      :addon(bought) | :carried_over(Carried { bought, .. }) => grant.source
          is :carried_over(carried)
        and carried.bought == bought
        and carried.from == next.start
    }
}
