// Turns what was used into what's billable.
import ./units { Units }

pub type Step = Units where it >= 1
pub type Billable = Int where it >= 0

// Any usage is billed for at least `minimum`, and beyond that in whole steps.
pub data Rounding { minimum: Units, step: Step }

// Says whether `billable` is `used` rounded up, and by no more than it has to be.
pub spec fn Rounding.gives(self, used: Int, billable: Int) -> Bool {
  if used == 0 {
    billable == 0
  } else if used <= @minimum {
    billable == @minimum
  } else {
    used <= billable < used + @step and (billable - @minimum) % @step == 0
  }
}

fn Rounding.round_up(self, used: Units) -> Billable {
  claim @gives(used, result)

  if used == 0 { return 0 }
  @minimum + max(used - @minimum, 0).round_up(@step)
}

// Returns what's billable for each part of a call or a session. Their total is rounded up once, and
// what that adds goes to the last part that used anything. An empty closing record doesn't get it,
// since it may fall under an add-on or a band that none of the usage did.
pub fn Rounding.bill_parts(self, parts: [Units]) -> List<Billable> {
  claim result.size == parts.size
  claim @gives(parts.sum(), result.sum())
  claim every i in 0..parts.size { result[i] >= parts[i] and (parts[i] > 0 or result[i] == 0) }
  claim every j in 0..parts.size {
    every i in 0..j { parts[j] == 0 or result[i] == parts[i] }
  }

  used: Units = parts.sum()
  var billable: List<Billable> = parts.map(part => part)
  if parts.find_last_where(part => part > 0) is some(last) {
    billable[last] += @round_up(used) - used
  }

  billable
}

// However a session is split, it's billed for as much as one record of it would be.
pub proof fn splitting_changes_nothing(rounding: Rounding, parts: [Units], whole: Units) {
  require parts.sum() == whole
  claim if rounding.bill_parts(parts) returns split { split.sum() == rounding.round_up(whole) }
}
