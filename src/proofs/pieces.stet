// Why each month's pieces have just that month's lines, and a session's add up to its whole charge.
part of pieces

// Says that the pieces have just the month's lines and what those billed, and that one of them
// skips a part just when the month does.
pub spec fn match_the_file(pieces: [Piece], month: Month, records: [Record]) -> Bool {
  sessions.are_distinct(pieces.map(piece => piece.whole.usage))
    and (every piece in pieces {
      piece.month == month and piece.whole.usage.comes_from(records)
    })
    and (every line in records {
      if month.has(line.at) {
        any piece in pieces { piece.whole.usage.includes(line) }
      }
    })
    and pieces.sum(piece => sessions.cents_in(month, piece.whole.usage.lines()))
      == sessions.cents_in(month, records)
    and (any piece in pieces { piece.whole.usage.skips_a_part() })
      == sessions.month_skips_a_part(month, records)
}

proof fn pieces_are_members(pieces: [Piece], rated: [Rated], month: Month, settings: Settings) {
  require are_pieces(pieces, rated, month, settings)
  claim every piece in pieces { rated.has(piece.whole.value) }
  claim every one in rated {
    if one.has_part_in(month) {
      any piece in pieces { identical(piece.whole.value, one) }
    }
  }
}

proof fn pieces_are_distinct(pieces: [Piece], rated: [Rated], month: Month, settings: Settings) {
  require are_pieces(pieces, rated, month, settings),
    sessions.are_distinct(rated.map(one => one.usage))
  claim sessions.are_distinct(pieces.map(piece => piece.whole.usage))

  prove every i in 0..rated.size {
    every j in 0..i {
      not sessions.is_same_session(rated[i].usage.parts[0], rated[j].usage.parts[0])
    }
  }
}

proof fn nothing_without_a_part(one: Rated, month: Month, records: [Record]) {
  require one.usage.comes_from(records),
    one.usage.has_all_its_lines(records),
    not one.has_part_in(month)
  claim sessions.cents_in(month, one.usage.lines()) == 0
}

proof fn pieces_have_the_cents(
  pieces: [Piece],
  rated: [Rated],
  month: Month,
  records: [Record],
  settings: Settings,
) {
  require are_pieces(pieces, rated, month, settings)
  require every one in rated {
    one.usage.comes_from(records) and one.usage.has_all_its_lines(records)
  }

  claim pieces.sum(piece => sessions.cents_in(month, piece.whole.usage.lines()))
    == rated.sum(one => sessions.cents_in(month, one.usage.lines()))

  prove every one in rated {
    if not one.has_part_in(month) { sessions.cents_in(month, one.usage.lines()) == 0 }
  } by {
    nothing_without_a_part(one, month, records)
  }

  filter_sum(
    rated,
    one => one.has_part_in(month),
    one => sessions.cents_in(month, one.usage.lines()),
  )
}

proof fn pieces_skip_the_same_parts(pieces: [Piece], month: Month, records: [Record]) {
  require every piece in pieces {
    piece.month == month
      and piece.whole.usage.comes_from(records)
      and piece.whole.usage.has_all_its_lines(records)
  }

  require every line in records {
    if month.has(line.at) {
      any piece in pieces { piece.whole.usage.includes(line) }
    }
  }

  claim (any piece in pieces { piece.whole.usage.skips_a_part() })
    == sessions.month_skips_a_part(month, records)

  prove every piece in pieces {
    piece.whole.usage.skips_a_part()
      == sessions.session_skips_a_part(piece.whole.usage.parts[0], records)
  } by {
    sessions.skipped_parts_match(piece.whole.usage, records)
  }
}

pub proof fn pieces_match(
  pieces: [Piece],
  rated: [Rated],
  usages: [sessions.Usage],
  month: Month,
  records: [Record],
  settings: Settings,
) {
  require are_pieces(pieces, rated, month, settings), sessions.are_joined(usages, records)
  require identical(rated.map(one => one.usage), usages)
  require usages.sum(usage => sessions.cents_in(month, usage.lines()))
    == sessions.cents_in(month, records)
  claim match_the_file(pieces, month, records)

  prove every i, one in rated { identical(one.usage, usages[i]) }

  pieces_are_members(pieces, rated, month, settings)
  pieces_are_distinct(pieces, rated, month, settings)
  pieces_have_the_cents(pieces, rated, month, records, settings)

  pieces_skip_the_same_parts(pieces, month, records)
}

pub proof fn pieces_have_the_splits(
  pieces: [Piece],
  rated: [Rated],
  month: Month,
  settings: Settings,
) {
  require are_pieces(pieces, rated, month, settings)
  claim identical(
    pieces.flat_map(piece => piece.splits()),
    rated.flat_map(one => one.splits_in(month)),
  )
  claim every piece in pieces { rated.has(piece.whole.value) }

  kept = rated.filter(one => one.has_part_in(month))
  prove every one in rated { one.has_part_in(month) or one.splits_in(month).size == 0 }

  filter_flat_map(rated, one => one.has_part_in(month), one => one.splits_in(month))
  flat_map_same(pieces, piece => piece.splits(), kept, one => one.splits_in(month))
}

// Returns what these pieces cost for the session that has this record.
pub spec fn price_of(session: Record, pieces: [Piece]) -> Int {
  pieces.sum(piece => if sessions.is_same_session(piece.whole.usage.parts[0], session) {
    piece.so_far.units - piece.earlier.units
  } else {
    0
  })
}

proof fn price_of_one(pieces: [Piece], place: Int) {
  require sessions.are_distinct(pieces.map(piece => piece.whole.usage)), 0 <= place < pieces.size
  claim price_of(pieces[place].whole.usage.parts[0], pieces)
    == pieces[place].so_far.units - pieces[place].earlier.units

  session = pieces[place].whole.usage.parts[0]
  prove every i, piece in pieces {
    i == place or not sessions.is_same_session(piece.whole.usage.parts[0], session)
  }
}

proof fn month_adds_its_price(
  one: Rated,
  cents: Int,
  pieces: [Piece],
  rated: [Rated],
  month: Month,
  settings: Settings,
) {
  require are_pieces(pieces, rated, month, settings),
    sessions.are_distinct(rated.map(each => each.usage))
  require rated.has(one), one.costs_before(month.start, cents, settings)
  claim one.costs_before(month.end, cents + price_of(one.usage.parts[0], pieces), settings)

  pieces_are_members(pieces, rated, month, settings)
  pieces_are_distinct(pieces, rated, month, settings)
  if pieces.find_where(piece => identical(piece.whole.value, one)) is some(place) {
    price_of_one(pieces, place)
    rating.has_one_cost(one, month.start, cents, pieces[place].earlier.units, settings)
  } else {
    prove every i, other in rated { identical(other.usage, rated.map(each => each.usage)[i]) }
    prove every other in rated {
      identical(other, one)
        or not sessions.is_same_session(other.usage.parts[0], one.usage.parts[0])
    }

    prove price_of(one.usage.parts[0], pieces) == 0
    prove every part in one.parts { not month.has(part.split.demand.record.at) }
    prove one.charge_before(month.end) == one.charge_before(month.start)
  }
}

proof fn months_add_their_prices(
  one: Rated,
  count: Int,
  found: [List<Piece>],
  rated: [Rated],
  calendar: Calendar,
  settings: Settings,
) {
  require found.size == calendar.months.size, 1 <= count <= found.size
  require every i, month in calendar.months { are_pieces(found[i], rated, month, settings) }
  require sessions.are_distinct(rated.map(each => each.usage)), rated.has(one)
  require one.costs_before(calendar.months[0].start, 0, settings)
  claim one.costs_before(
    calendar.months[count - 1].end,
    found[..count].sum(pieces => price_of(one.usage.parts[0], pieces)),
    settings,
  )

  if count > 1 {
    months_add_their_prices(one, count - 1, found, rated, calendar, settings)
  }

  earlier = found[..count - 1].sum(pieces => price_of(one.usage.parts[0], pieces))
  month_adds_its_price(one, earlier, found[count - 1], rated, calendar.months[count - 1], settings)
}

pub proof fn prices_add_up(
  one: Rated,
  found: [List<Piece>],
  rated: [Rated],
  calendar: Calendar,
  settings: Settings,
) {
  require found.size == calendar.months.size
  require every i, month in calendar.months { are_pieces(found[i], rated, month, settings) }
  require sessions.are_distinct(rated.map(each => each.usage)), rated.has(one)
  require every record in one.usage.parts { calendar.has(record.at) }
  claim one.costs(found.sum(pieces => price_of(one.usage.parts[0], pieces)), settings)

  prove every part in one.parts { calendar.has(part.split.demand.record.at) }

  months_add_their_prices(one, found.size, found, rated, calendar, settings)
}
