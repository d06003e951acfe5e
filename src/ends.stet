// When a time on a plan or an add-on ends, and so when its allowances do.

// This is like a Moment, but an add-on's days may take it past the last one, and that add-on still
// has to be used before one that lasts longer.
pub type End { micros: i128 }

End is Ordered

pub fn End.at(moment: Moment) -> End {
  claim result.micros_since(moment) == 0

  End { micros: moment.micros() }
}

pub fn End.days_after(start: Moment, days: Int) -> End {
  End { micros: start.micros() + i128(days) * 24h.micros() }
}

pub fn End.is_after(self, moment: Moment) -> Bool {
  claim result == (@micros_since(moment) > 0)

  @micros > moment.micros()
}

pub fn End.moment(self) -> Moment? { Moment.checked_from_micros(try Int.of(@micros)) }

// Other modules' claims call `at` and `is_after`, as their code does, so this checks those two.
pub spec fn End.micros_since(self, moment: Moment) -> Int { @micros - moment.micros() }
