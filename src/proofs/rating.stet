// Why visiting every place puts each record to the allowances once, and in turn. A place is the
// position of a call or a session, and then of one of its parts.
part of rating

spec fn sizes_of(rated: [Rated]) -> [Int] { rated.map(one => one.parts.size) }

spec fn split_at(rated: [Rated], place: (Int, Int)) -> Split { rated[place.0].parts[place.1].split }

spec fn places_in(item: Int, size: Int) -> [(Int, Int)] {
  range_list(0, size).map(part => (item, part))
}

// Returns the places in the first `count` items, which have these numbers of parts.
spec fn all_places(sizes: [Int], count: Int) -> [(Int, Int)] {
  require 0 <= count <= sizes.size
  claim every (item, part) in result { 0 <= item < count and 0 <= part < sizes[item] }
  claim result.all_distinct(place => place)
  claim every item in 0..count {
    every part in 0..sizes[item] { result.has((item, part)) }
  }

  if count == 0 { return [] }
  all_places(sizes, count - 1) + places_in(count - 1, sizes[count - 1])
}

proof fn places_list_the_splits(rated: [Rated], count: Int) {
  require 0 <= count <= rated.size
  claim identical(
    all_places(sizes_of(rated), count).map(place => split_at(rated, place)),
    rated[..count].flat_map(one => one.splits()),
  )

  if count > 0 { places_list_the_splits(rated, count - 1) }
}

proof fn places_have_every_split(rated: [Rated], places: [(Int, Int)]) {
  require is_permutation(places, all_places(sizes_of(rated), rated.size))
  claim is_permutation(
    places.map(place => split_at(rated, place)),
    rated.flat_map(one => one.splits()),
  )

  places_list_the_splits(rated, rated.size)
}

proof fn places_have_every_record(rated: [Rated], places: [(Int, Int)], item: Int, part: Int) {
  require is_permutation(places, all_places(sizes_of(rated), rated.size))
  require 0 <= item < rated.size, 0 <= part < rated[item].parts.size
  claim places.map(place => split_at(rated, place).demand.record).has(rated[item].usage.parts[part])

  prove places.has((item, part))
}

// A turn is the line of the part itself, or of an earlier one that it waits for.
proof fn turn_is_awaited(rated: [Rated], places: [(Int, Int)], turns: [Int], place: (Int, Int)) {
  require is_permutation(places, all_places(sizes_of(rated), rated.size)), places.has(place)
  require turns.size == rated[place.0].parts.size, rated[place.0].usage.has_turns(turns)
  claim waits_until(
    split_at(rated, place).demand.record,
    turns[place.1],
    places.map(other => split_at(rated, other).demand.record),
  )

  prove every part in 0..turns.size {
    places.map(other => split_at(rated, other).demand.record).has(rated[place.0].usage.parts[part])
  } by {
    places_have_every_record(rated, places, place.0, part)
  }
}

spec fn is_place(place: (Int, Int), rated: [Rated]) -> Bool {
  0 <= place.0 < rated.size and 0 <= place.1 < rated[place.0].parts.size
}

spec fn places_during(month: Month, places: [(Int, Int)], rated: [Rated]) -> [(Int, Int)] {
  places.filter(place => month.has(rated[place.0].usage.parts[place.1].at))
}

// Says that the ledger has had the records at these places, in this order.
spec fn has_been_to(ledger: Ledger, places: [(Int, Int)], rated: [Rated]) -> Bool {
  ledger.history.size == places.size and every turn, place in places {
    is_place(place, rated) and identical(ledger.history[turn], split_at(rated, place))
  }
}

spec fn differ_only_at(places: [(Int, Int)], now: [Rated], before: [Rated]) -> Bool {
  now.size == before.size and every item, one in now {
    one.parts.size == before[item].parts.size and every part in 0..one.parts.size {
      places.has((item, part)) or identical(one.parts[part], before[item].parts[part])
    }
  }
}

proof fn other_months_stay(
  ledger: Ledger,
  earlier: Month,
  later: Month,
  places: [(Int, Int)],
  uncovered: [Rated],
  before: [Rated],
  now: [Rated],
) {
  require earlier.end <= later.start, every place in places { is_place(place, uncovered) }
  require has_been_to(ledger, places_during(earlier, places, uncovered), before)
  require differ_only_at(places_during(later, places, uncovered), now, before)
  claim has_been_to(ledger, places_during(earlier, places, uncovered), now)
}

spec fn during(month: Month, splits: [Split]) -> [Split] {
  splits.filter(split => month.has(split.demand.record.at))
}

proof fn places_then_splits(month: Month, places: [(Int, Int)], rated: [Rated]) {
  require every place in places { is_place(place, rated) }
  claim identical(
    places_during(month, places, rated).map(place => split_at(rated, place)),
    during(month, places.map(place => split_at(rated, place))),
  )

  if places.size > 0 { places_then_splits(month, places[..places.size - 1], rated) }
}

proof fn splits_by_session(month: Month, rated: [Rated]) {
  claim identical(
    during(month, rated.flat_map(one => one.splits())),
    rated.flat_map(one => one.splits_in(month)),
  )

  if rated.size > 0 { splits_by_session(month, rated[..rated.size - 1]) }
}

proof fn splits_then_records(month: Month, splits: [Split]) {
  claim identical(
    during(month, splits).map(split => split.demand.record),
    splits.map(split => split.demand.record).filter(record => month.has(record.at)),
  )
}

// A record only waits for one with its own time, which is in the same month.
proof fn month_keeps_the_order(month: Month, records: [Record]) {
  require is_in_time_order(records)
  claim is_in_time_order(records.filter(record => month.has(record.at)))

  kept = records.filter(record => month.has(record.at))
  prove every j, later in kept {
    every earlier in kept[..j] { may_follow(later, earlier, records) }
  }
}

proof fn month_is_covered(
  ledger: Ledger,
  month: Month,
  places: [(Int, Int)],
  uncovered: [Rated],
  rated: [Rated],
) {
  require rated.size == uncovered.size, every i, one in rated { one.usage == uncovered[i].usage }
  require every place in places { is_place(place, uncovered) }
  require is_permutation(places, all_places(sizes_of(uncovered), uncovered.size))
  require is_in_time_order(places.map(place => split_at(uncovered, place).demand.record))
  require has_been_to(ledger, places_during(month, places, uncovered), rated)
  claim has_covered(ledger, month, rated)

  prove identical(sizes_of(rated), sizes_of(uncovered))
  prove identical(places_during(month, places, uncovered), places_during(month, places, rated)) by {
    filter_same(
      places,
      place => month.has(uncovered[place.0].usage.parts[place.1].at),
      place => month.has(rated[place.0].usage.parts[place.1].at),
    )
  }

  splits = places.map(place => split_at(rated, place))
  prove identical(
    ledger.history,
    places_during(month, places, rated).map(place => split_at(rated, place)),
  )
  places_then_splits(month, places, rated)
  places_have_every_split(rated, places)
  splits_by_session(month, rated)

  records = places.map(place => split_at(uncovered, place).demand.record)
  prove identical(splits.map(split => split.demand.record), records)
  splits_then_records(month, splits)
  month_keeps_the_order(month, records)
}

pub proof fn has_one_cost(one: Rated, at: Moment, cents: Int, other: Int, settings: Settings) {
  require one.costs_before(at, cents, settings), one.costs_before(at, other, settings)
  claim cents == other
}
