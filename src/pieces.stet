// Gives each month its own piece of a call or a session, once the whole of it has been rated.
part proofs/pieces

import ./allowances { Split }
import ./calendar { Calendar, Month }
import ./money { Amount }
import ./rating { Part, Rated }
import ./records { Record }
import ./sessions
import ./tariff { Settings }

// The parts of a call or a session that began in one month. `earlier` is what the whole cost up to
// the month's start, and `so_far` is what it cost up to its end.
pub type Piece {
  pub readonly whole: Frozen<Rated>,
  pub readonly month: Month,
  pub readonly earlier: Amount,
  pub readonly so_far: Amount,
}
  claim @whole.has_part_in(@month)

fn Piece.new(take whole: Frozen<Rated>, month: Month, settings: Settings) -> Piece {
  proved require whole.has_part_in(month)
  claim if succeeds {
    identical(result.whole, whole) and result.month == month and result.is_costed(settings)
  }

  earlier = whole.cost_before(month.start, settings)
  so_far = whole.cost_before(month.end, settings)
  Piece { whole, month, earlier, so_far }
}

// Rounding each month's parts by themselves could gain or lose a cent at each month's end.
pub fn Piece.price(self) -> Amount { @so_far - @earlier }

// Says that `earlier` and `so_far` are the charges up to the month's start and end.
pub spec fn Piece.is_costed(self, settings: Settings) -> Bool {
  @whole.costs_before(@month.start, @earlier.units, settings)
    and @whole.costs_before(@month.end, @so_far.units, settings)
}

pub fn Piece.parts(self) -> [Part] {
  @whole.parts[@count_before(@month.start)..@count_before(@month.end)]
}

pub fn Piece.first(self) -> read Record { @whole.usage.parts[@count_before(@month.start)] }

pub fn Piece.has_earlier_parts(self) -> Bool { @count_before(@month.start) > 0 }

fn Piece.count_before(self, at: Moment) -> Int {
  @whole.usage.parts.partition_point(record => record.at < at)
}

pub spec fn Piece.splits(self) -> [Split] { @whole.splits_in(@month) }

// Says that there's one piece for each call or session that has a part in the month.
pub spec fn are_pieces(pieces: [Piece], rated: [Rated], month: Month, settings: Settings) -> Bool {
  identical(pieces.map(piece => piece.whole.value), rated.filter(one => one.has_part_in(month)))
    and every piece in pieces { piece.month == month and piece.is_costed(settings) }
}

// Returns each month's pieces.
pub fn by_month(
  take rated: List<Rated>,
  calendar: Calendar,
  settings: Settings,
) -> List<List<Piece>> {
  claim if succeeds {
    result.size == calendar.months.size
      and every i, month in calendar.months { are_pieces(result[i], old rated, month, settings) }
  }

  var found = calendar.months.map(_ => List<Piece>())
  for count, one in take rated {
    add_pieces(edit found, Frozen.of(one), proof_only((old rated)[..count]), calendar, settings)
  }

  found
}

fn add_pieces(
  edit found: List<List<Piece>>,
  whole: Frozen<Rated>,
  done: ProofOnly<List<Rated>>,
  calendar: Calendar,
  settings: Settings,
) {
  proved require found.size == calendar.months.size
    and every i, month in calendar.months { are_pieces(found[i], done, month, settings) }
  claim if succeeds {
    found.size == calendar.months.size and every i, month in calendar.months {
      are_pieces(found[i], done + [whole.value], month, settings)
    }
  }

  parts = whole.usage.parts
  first = calendar.place_of(parts[0].at)
  last = calendar.place_of(parts[parts.size - 1].at)
  prove every i, month in calendar.months { first <= i <= last or not whole.has_part_in(month) }
  prove every i, month in calendar.months {
    first <= i <= last or are_pieces(found[i], done + [whole.value], month, settings)
  }

  for i in first..last + 1 {
    invariant found.size == calendar.months.size
    invariant every j, month in calendar.months {
      if i <= j <= last { are_pieces(found[j], done, month, settings) }
    }

    invariant every j, month in calendar.months {
      i <= j <= last or are_pieces(found[j], done + [whole.value], month, settings)
    }

    month = calendar.months[i]
    if whole.has_part_in(month) { found[i].push(Piece(whole, month, settings)) }
    prove are_pieces(found[i], done + [whole.value], month, settings)
  }
}
