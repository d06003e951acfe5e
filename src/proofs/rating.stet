// Why visiting every place puts each record to the allowances once, and in turn. A place is the
// position of a call or a session, and then of one of its parts.
part of rating

spec fn sizes_of(rated: [Rated]) -> [Int] { rated.map(one => one.parts.size) }

spec fn split_at(rated: [Rated], place: (Int, Int)) -> Split { rated[place.0].parts[place.1].split }

spec fn places_in(item: Int, size: Int) -> [(Int, Int)] {
  range_list(0, size).map(part => (item, part))
}

// Returns the places in the first `count` items, which have these numbers of parts.
spec fn all_places(sizes: [Int], count: Int) -> [(Int, Int)] {
  require 0 <= count <= sizes.size
  claim every (item, part) in result { 0 <= item < count and 0 <= part < sizes[item] }
  claim result.all_distinct(place => place)
  claim every item in 0..count {
    every part in 0..sizes[item] { result.has((item, part)) }
  }

  if count == 0 { return [] }
  all_places(sizes, count - 1) + places_in(count - 1, sizes[count - 1])
}

proof fn places_list_the_splits(rated: [Rated], count: Int) {
  require 0 <= count <= rated.size
  claim identical(
    all_places(sizes_of(rated), count).map(place => split_at(rated, place)),
    rated[..count].flat_map(one => one.splits()),
  )

  if count > 0 { places_list_the_splits(rated, count - 1) }
}

proof fn places_have_every_split(rated: [Rated], places: [(Int, Int)]) {
  require is_permutation(places, all_places(sizes_of(rated), rated.size))
  claim is_permutation(
    places.map(place => split_at(rated, place)),
    rated.flat_map(one => one.splits()),
  )

  places_list_the_splits(rated, rated.size)
}

proof fn places_have_every_record(rated: [Rated], places: [(Int, Int)], item: Int, part: Int) {
  require is_permutation(places, all_places(sizes_of(rated), rated.size))
  require 0 <= item < rated.size, 0 <= part < rated[item].parts.size
  claim places.map(place => split_at(rated, place).demand.record).has(rated[item].usage.parts[part])

  prove places.has((item, part))
}

// A turn is the line of the part itself, or of an earlier one that it waits for.
proof fn turn_is_awaited(rated: [Rated], places: [(Int, Int)], turns: [Int], place: (Int, Int)) {
  require is_permutation(places, all_places(sizes_of(rated), rated.size)), places.has(place)
  require turns.size == rated[place.0].parts.size, rated[place.0].usage.has_turns(turns)
  claim waits_until(
    split_at(rated, place).demand.record,
    turns[place.1],
    places.map(other => split_at(rated, other).demand.record),
  )

  prove every part in 0..turns.size {
    places.map(other => split_at(rated, other).demand.record).has(rated[place.0].usage.parts[part])
  } by {
    places_have_every_record(rated, places, place.0, part)
  }
}
