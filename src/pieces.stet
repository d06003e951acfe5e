// Gives each month its own piece of a call or a session, once the whole of it has been rated.
import ./allowances { Split }
import ./calendar { Calendar, Month }
import ./money { Amount }
import ./rating { Part, Rated }
import ./records { Record }
import ./tariff { Settings }

// The parts of a call or a session that began in one month. `earlier` is what the whole cost up to
// the month's start, and `so_far` is what it cost up to its end.
pub type Piece {
  pub readonly whole: Frozen<Rated>,
  pub readonly month: Month,
  pub readonly earlier: Amount,
  pub readonly so_far: Amount,
}
  claim @whole.has_part_in(@month)

pub fn Piece.new(take whole: Frozen<Rated>, month: Month, settings: Settings) -> Piece {
  proved require whole.has_part_in(month)

  earlier = whole.cost_before(month.start, settings)
  so_far = whole.cost_before(month.end, settings)
  Piece { whole, month, earlier, so_far }
}

// Rounding each month's parts by themselves could gain or lose a cent at each month's end.
pub fn Piece.price(self) -> Amount { @so_far - @earlier }

// Says that the amount is the charge up to the month's end, less the charge up to its start.
pub spec fn Piece.costs(self, amount: Amount, settings: Settings) -> Bool {
  @whole.costs_before(@month.start, @earlier.units, settings)
    and @whole.costs_before(@month.end, @so_far.units, settings)
    and amount.units == @so_far.units - @earlier.units
}

pub fn Piece.parts(self) -> [Part] {
  @whole.parts[@count_before(@month.start)..@count_before(@month.end)]
}

pub fn Piece.first(self) -> read Record { @whole.usage.parts[@count_before(@month.start)] }

pub fn Piece.has_earlier_parts(self) -> Bool { @count_before(@month.start) > 0 }

fn Piece.count_before(self, at: Moment) -> Int {
  @whole.usage.parts.partition_point(record => record.at < at)
}

pub spec fn Piece.splits(self) -> [Split] { @whole.splits_in(@month) }

// Returns each month's pieces.
pub fn by_month(
  take rated: List<Rated>,
  calendar: Calendar,
  settings: Settings,
) -> List<List<Piece>> {
  var found = calendar.months.map(_ => List<Piece>())
  for one in take rated {
    whole = Frozen.of(one)
    parts = whole.usage.parts
    for i in calendar.place_of(parts[0].at)..calendar.place_of(parts[parts.size - 1].at) + 1 {
      month = calendar.months[i]
      if whole.has_part_in(month) { found[i].push(Piece(whole, month, settings)) }
    }
  }

  found
}
