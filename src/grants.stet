// Decides which allowances a month has, and the order that they're used in.
import ./ends { End }
import ./subscription { Bought, Stint }
import ./tariff { Allowance }
import ./units { Units }

// An add-on in a later month than its own. `from` is that month's start.
pub data Carried { bought: Bought, from: Moment } where bought.purchase.at <= from

// What rolled over lasts for the stint that its new month starts with.
pub type Source = plan(Stint) | rolled_over(Stint) | addon(Bought) | carried_over(Carried)

pub fn Source.starts(self) -> Moment {
  match self {
    :plan(stint) | :rolled_over(stint) => stint.from
    :addon(bought) => bought.purchase.at
    :carried_over(carried) => carried.from
  }
}

pub fn Source.ends(self) -> End {
  match self {
    :plan(stint) | :rolled_over(stint) => stint.until
    :addon(bought) | :carried_over(Carried { bought, .. }) => bought.until
  }
}

// Of allowances that end together, the one with the lowest of these is used first.
fn Source.rank(self) -> (Int, Moment) {
  match self {
    :rolled_over(stint) => (0, stint.from)
    :plan(stint) => (1, stint.from)
    :addon(bought) | :carried_over(Carried { bought, .. }) => (2, bought.purchase.at)
  }
}

// An allowance that the subscriber was given. With no `size` it's unlimited.
pub data Grant { source: Source, allowance: Allowance, size: Units? }

// Returns the month's allowances, in the order that they're used. An unlimited one costs nothing to
// use, so it goes first. Then comes the one that ends soonest.
pub fn month_grants(stints: [Stint], addons: [Bought], passed_on: [Grant]) -> List<Grant> {
  claim are_granted(result, stints, addons, passed_on)
  claim are_in_order_of_use(result)

  var grants = List<Grant>()
  for i, stint in stints {
    invariant identical(grants, stints[..i].flat_map(done => plan_grants(done)))

    spec before = grants
    for j, allowance in stint.plan.allowances {
      invariant identical(grants, before + plan_grants(stint)[..j])

      size = allowance.size.map(whole => stint.share_of(whole))
      grants.push(Grant { source: :plan(stint), allowance, size })
    }
  }

  spec from_plans = grants
  for i, bought in addons {
    invariant identical(grants, from_plans + addons[..i].flat_map(done => addon_grants(done)))

    spec before = grants
    for j, allowance in bought.addon.allowances {
      invariant identical(grants, before + addon_grants(bought)[..j])

      grants.push(Grant { source: :addon(bought), allowance, size: allowance.size })
    }
  }

  grants.extend(passed_on)
  grants.sort_by(grant => (grant.size is not none, grant.source.ends(), grant.source.rank()))
  grants
}

// Says that the grants are just each plan's share of its allowances, the add-ons' allowances, and
// what was passed on.
pub spec fn are_granted(
  grants: [Grant],
  stints: [Stint],
  addons: [Bought],
  passed_on: [Grant],
) -> Bool {
  is_permutation(
    grants,
    stints.flat_map(stint => plan_grants(stint))
      + addons.flat_map(bought => addon_grants(bought))
      + passed_on,
  )
}

pub spec fn plan_grants(stint: Stint) -> [Grant] {
  stint.plan.allowances.map(allowance => Grant {
    source: :plan(stint),
    allowance,
    size: allowance.size.map(whole => stint.share_of(whole)),
  })
}

pub spec fn addon_grants(bought: Bought) -> [Grant] {
  bought.addon.allowances.map(allowance => Grant {
    source: :addon(bought),
    allowance,
    size: allowance.size,
  })
}

pub spec fn Grant.has_a_day_of(self, allowance: Allowance, stint: Stint) -> Bool {
  @source == :plan(stint)
    and @allowance == allowance
    and if allowance.size is some(whole) {
      @size is some(share) and share * stint.month_days >= whole and share <= whole
    } else {
      @size is none
    }
}

pub spec fn are_in_order_of_use(grants: [Grant]) -> Bool {
  every j, later in grants {
    every earlier in grants[..j] {
      earlier.size is none
        or (later.size is not none and earlier.source.ends() <= later.source.ends())
    }
  }
}

// Says that `left` is what remains once it has given these units.
pub spec fn Grant.leaves(self, units: Int, left: Units?) -> Bool {
  if @size is some(size) { left is some(rest) and rest == size - units } else { left is none }
}

pub spec fn Grant.is_new(self) -> Bool { @source is :plan(_) | :addon(_) }

pub spec fn Grant.size_of(self, allowance: Allowance) -> Int {
  if @allowance == allowance { @size else 0 } else { 0 }
}
