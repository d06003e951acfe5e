// Why visiting every place puts each record to the allowances once. A place is the position of a
// call or a session, and then of one of its parts.
part of rating

spec fn sizes_of(rated: [Rated]) -> [Int] { rated.map(one => one.parts.size) }

spec fn split_at(rated: [Rated], place: (Int, Int)) -> Split { rated[place.0].parts[place.1].split }

spec fn places_in(item: Int, size: Int) -> [(Int, Int)] {
  range_list(0, size).map(part => (item, part))
}

// Returns the places in the first `count` items, which have these numbers of parts.
spec fn all_places(sizes: [Int], count: Int) -> [(Int, Int)] {
  require 0 <= count <= sizes.size
  claim every (item, part) in result { 0 <= item < count and 0 <= part < sizes[item] }
  claim result.all_distinct(place => place)

  if count == 0 { return [] }
  all_places(sizes, count - 1) + places_in(count - 1, sizes[count - 1])
}

proof fn places_list_the_splits(rated: [Rated], count: Int) {
  require 0 <= count <= rated.size
  claim identical(
    all_places(sizes_of(rated), count).map(place => split_at(rated, place)),
    rated[..count].flat_map(one => one.splits()),
  )

  if count > 0 { places_list_the_splits(rated, count - 1) }
}

proof fn places_have_every_split(rated: [Rated], places: [(Int, Int)]) {
  require is_permutation(places, all_places(sizes_of(rated), rated.size))
  claim is_permutation(
    places.map(place => split_at(rated, place)),
    rated.flat_map(one => one.splits()),
  )

  places_list_the_splits(rated, rated.size)
}
