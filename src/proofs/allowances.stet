// Why it doesn't matter how a number is written.
part of allowances

// Says that they're the same allowances, with the same left of each.
pub spec fn have_the_same_left(a: [Balance], b: [Balance]) -> Bool {
  a.size == b.size
    and every i, balance in a { balance.grant == b[i].grant and balance.left == b[i].left }
}

// However its number is written, a record takes as much from each allowance, is charged for as many
// units, and leaves the same for the next record.
pub proof fn spelling_changes_no_allowance(
  a: Split,
  before_a: [Balance],
  after_a: [Balance],
  b: Split,
  before_b: [Balance],
  after_b: [Balance],
) {
  require a.demand.is_respelling_of(b.demand), have_the_same_left(before_a, before_b)
  require a.takes_from(before_a, after_a), b.takes_from(before_b, after_b)
  claim every i in 0..before_a.size { drawn_from(i, a.draws) == drawn_from(i, b.draws) }
  claim a.charged == b.charged and have_the_same_left(after_a, after_b)

  prove every count in 0..before_a.size + 1 {
    unmet(a.demand, before_a, count) == unmet(b.demand, before_b, count)
  }
}
