import ./samples { months_of, spring_on_basic }

// Each month has a part that costs 0.025 once 620 MB are free, and the last has 0.005 of rounding
// too.
const session = """
  data,2026-02-01 00:00,s1,1,620000000,0.01
  data,2026-02-28 23:59:59.999999,s1,2,1250000,0.02
  data,2026-03-01 00:00,s1,3,621250000,0.04
  data,2026-03-01 00:00,s1,3,621250000,0.08
  data,2026-04-25 00:00,s1,4,621250000,0.16
  """

fn thirds() -> List<Piece> {
  months_of(spring_on_basic(session)).map(month => {
    :usage(piece) = month.items[1].subject else panic("it follows the fee")
    piece
  })
}

test "a piece has the parts that began in its month, and what their lines billed" {
  expect thirds().map(piece => piece.parts().map(part => part.split.demand.record.part))
    == [[1, 2], [3], [4]]
  expect thirds().map(piece => piece.first().line) == [5, 7, 9]
  expect thirds().map(piece => piece.whole.usage.billed_in(piece.month)) == [0.03, 0.12, 0.16]
}

test "the pieces' prices add up to the whole charge, rounded once" {
  expect thirds().map(piece => (piece.price(), piece.so_far))
    == [(0.03, 0.03), (0.02, 0.05), (0.03, 0.08)]
}
