part of card_charges

spec fn is_falling(limits: [Amount]) -> Bool {
  every later in 0..limits.size {
    every earlier in 0..later { limits[earlier] >= limits[later] }
  }
}

proof fn sums_grow(limits: [Amount]) {
  claim every at, limit in limits {
    sum_before(limits, at + 1) == sum_before(limits, at) + limit.units
  }

  claim every end in 0..=limits.size {
    every start in 0..=end { sum_before(limits, start) <= sum_before(limits, end) }
  }
}

// With no minimum, each card is used up before the next pays anything.
proof fn limits_are_used_up(due: Int, limits: [Amount]) {
  require due >= 0

  claim every count in 0..=limits.size {
    owed_after(due, limits[..count], 0) == max(due - sum_before(limits, count), 0)
  }

  claim owed_after(due, limits, 0) == max(due - limits.sum(limit => limit.units), 0)
}

// With no minimum, the order scanned pays as much as the highest first, and no run can pay more.
proof fn every_order_pays_the_same(due: Int, cards: [Card], cash: Cash) {
  require due >= 0 and cards.size <= Size.max_items()

  claim card_total(due, cards, 0, cash) == due - owed_after(due, limits_of(cards), 0)

  ranked = highest_first(limits_of(cards))
  limits_are_used_up(due, limits_of(cards))
  limits_are_used_up(due, ranked)
  permutation_sum(ranked, limits_of(cards), limit => limit.units)
  no_run_pays_more_than_its_limits(due, ranked)
}

proof fn no_run_pays_more_than_its_limits(due: Int, limits: [Amount]) {
  claim if some_run_pays_all(due, limits, 0) { due <= limits.sum(limit => limit.units) }
}

proof fn only_one_ranking(ranked: [Amount], limits: [Amount]) {
  require is_permutation(ranked, limits) and is_falling(ranked)

  claim identical(ranked, highest_first(limits))
}

// Sorting the positions by their limits sorts the limits, and names each card once.
proof fn order_ranks_the_limits(order: [Int], limits: [Amount]) {
  require is_permutation(order, range_list(0, limits.size))
  require order.size == limits.size and every at in order { 0 <= at < limits.size }
  require is_falling(order.map(at => limits[at]))

  claim identical(order.map(at => limits[at]), highest_first(limits))
  claim every later in 0..order.size {
    every earlier in 0..later { order[earlier] != order[later] }
  }

  prove identical(range_list(0, limits.size).map(at => limits.get(at) else 0), limits)

  // The same limits can fall in only one way.
  only_one_ranking(order.map(at => limits[at]), limits)
}

// In one order, cards pay the same of a smaller sum, or all of it, or stop short of the minimum
// where they went on with the larger.
proof fn less_is_charged(less: Int, more: Int, limits: [Amount], minimum: Amount) {
  require 0 <= less <= more

  spec owed = owed_after(less, limits, minimum)
  spec gap = (more - owed_after(more, limits, minimum)) - (less - owed)
  claim gap == 0 or (gap > 0 and owed == 0) or (owed < minimum.units <= gap)

  if limits.size > 0 {
    less_is_charged(less, more, limits[..limits.size - 1], minimum)
  }
}
