import ./repricing
import ./samples { days_of_march, example_tariff, march }

// Nothing is free after the first part. The other three each cost 0.025, and the last of them also
// has 0.005 of rounding.
const session = """
  plan,2026-01-01 00:00,basic
  data,2026-03-01 00:00,s1,1,620000000,0.01
  data,2026-03-10 23:59:59.999999,s1,2,1250000,0.02
  data,2026-03-11 00:00,s1,3,1250000,0.04
  data,2026-03-11 00:00,s1,3,1250000,0.08
  data,2026-03-25 00:00,s1,4,1250000,0.16
  """

fn thirds() -> List<Piece> {
  tariff = example_tariff()
  :usage(piece) =
    repricing.reprice(march(session), tariff).items[1].subject else panic("it follows the fee")
  [(1, 10), (11, 20), (21, 28)].map(
    ((first, last)) => Piece(piece.whole, days_of_march(first, last), tariff.settings)
  )
}

test "a piece has the parts that began in its month, and what their lines billed" {
  expect thirds().map(piece => piece.parts().map(part => part.split.demand.record.part))
    == [[1, 2], [3], [4]]
  expect thirds().map(piece => piece.first().line) == [3, 5, 7]
  expect thirds().map(piece => piece.whole.usage.billed_in(piece.month)) == [0.03, 0.12, 0.16]
}

test "the pieces' prices add up to the whole charge, rounded once" {
  expect thirds().map(piece => (piece.price(), piece.so_far))
    == [(0.03, 0.03), (0.02, 0.05), (0.03, 0.08)]
}
