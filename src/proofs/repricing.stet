// Why what's known of the add-ons and the sessions carries over to their items, in any order.
part of repricing

proof fn addon_items_match(items: [Item], addons: [Bought], records: Records) {
  require items.size == addons.size
  require every i, bought in addons {
    items[i].subject is :addon(other) and identical(other, bought)
  }

  claim if addons.all_distinct(bought => bought.purchase.id) {
    items.all_distinct(item => item.topic())
  }

  claim every line in records.purchases {
    if any bought in addons { bought.includes(line) } {
      any item in items { item.subject is :addon(bought) and bought.includes(line) }
    }
  }

  claim items.flat_map(item => item.splits()).is_empty()
}

proof fn count_by_items(items: [Item], split: Split) {
  claim items.flat_map(item => item.splits()).count_of(split)
    == items.sum(item => item.splits().count_of(split))
}

proof fn reordering_keeps_splits(a: [Item], b: [Item]) {
  require is_permutation(a, b)
  claim is_permutation(a.flat_map(item => item.splits()), b.flat_map(item => item.splits()))

  // Each count is a sum over the items, and a sum doesn't depend on their order.
  prove every split in a.flat_map(item => item.splits()) + b.flat_map(item => item.splits()) {
    a.flat_map(item => item.splits()).count_of(split)
      == b.flat_map(item => item.splits()).count_of(split)
  } by {
    count_by_items(a, split)
  }
}

proof fn sum_by_items(items: [Item], balance: Int) {
  claim allowances.given(balance, items.flat_map(item => item.splits()))
    == items.sum(item => allowances.given(balance, item.splits()))
}

proof fn given_by_items(history: [Split], items: [Item], balance: Int) {
  require is_permutation(history, items.flat_map(item => item.splits()))
  claim allowances.given(balance, history)
    == items.sum(item => allowances.given(balance, item.splits()))

  sum_by_items(items, balance)
}
