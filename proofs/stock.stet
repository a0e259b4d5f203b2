// Carries what's proved of the planner's supplies over to the tubes.

part of stock

// Says that the supplies hold just what the working tubes do.
spec fn are_supplies_of(supplies: [Supply], tubes: [Tube]) -> Bool {
  supplies.size == tubes.size and every at, tube in tubes {
    supplies[at].value == tube.setup.piece.value
      and supplies[at].count == if tube.fault is none { tube.count } else { 0 }
  }
}

proof fn same_payout(counts: [Count], supplies: [Supply], tubes: [Tube], amount: Int) {
  require are_supplies_of(supplies, tubes)
  claim is_payout(counts, tubes, amount) == planner.pays(counts, supplies, amount)
}

proof fn plan_is_largest(plan: planner.Plan, supplies: [Supply], tubes: [Tube], amount: Int) {
  require are_supplies_of(supplies, tubes), plan.total <= amount
  require planner.pays(plan.counts, supplies, plan.total)
  require planner.is_the_most(plan.total, supplies, amount)
  claim is_payout(plan.counts, tubes, plan.total) and is_most_payable(plan.total, tubes, amount)

  prove every counts: [Count] {
    every more in plan.total + 1..amount + 1 { not is_payout(counts, tubes, more) }
  } by {
    same_payout(counts, supplies, tubes, more)
  }
}

proof fn same_cost(counts: [Count], supplies: [Supply], tubes: [Tube], total: Int) {
  require are_supplies_of(supplies, tubes), is_payout(counts, tubes, total)
  require every at, tube in tubes { supplies[at].reserve == tube.setup.reserve }
  claim payout_cost(counts, tubes) == planner.cost_of(counts, supplies)

  sum_same(
    range_list(0, counts.size),
    i => tube_cost(counts[i], tubes[i]),
    i => planner.cost_of_taking(counts[i], supplies[i]),
  )
}

proof fn plan_is_cheapest(plan: planner.Plan, supplies: [Supply], tubes: [Tube]) {
  require are_supplies_of(supplies, tubes), is_payout(plan.counts, tubes, plan.total)
  require every at, tube in tubes { supplies[at].reserve == tube.setup.reserve }
  require planner.is_the_least(planner.cost_of(plan.counts, supplies), supplies, plan.total)
  claim is_least_cost(payout_cost(plan.counts, tubes), tubes, plan.total)

  same_cost(plan.counts, supplies, tubes, plan.total)
  prove every counts: [Count] {
    if is_payout(counts, tubes, plan.total) {
      payout_cost(plan.counts, tubes) <= payout_cost(counts, tubes)
    }
  } by {
    same_payout(counts, supplies, tubes, plan.total)
    same_cost(counts, supplies, tubes, plan.total)
  }
}

// Whatever could be paid with the piece in one place could be paid with it in any tube that's open.
pub proof fn any_tube_will_do(
  stock: Stock,
  piece: Piece,
  other: Place,
  chosen: Place,
  amount: Int,
) {
  require is_open(other, piece, stock), is_open(chosen, piece, stock)
  require chosen is :tube(_) or other is :cashbox(_)
  require has_payout_with(piece, other, stock.tubes, amount)
  claim has_payout_with(piece, chosen, stock.tubes, amount)

  prove every counts: [Count] {
    if is_payout(counts, tubes_with(piece, other, stock.tubes), amount) {
      has_payout_with(piece, chosen, stock.tubes, amount)
    }
  } by {
    move_piece(counts, stock, piece, other, chosen, amount)
  }
}

proof fn move_piece(
  counts: [Count],
  stock: Stock,
  piece: Piece,
  other: Place,
  chosen: Place,
  amount: Int,
) {
  require is_open(other, piece, stock), is_open(chosen, piece, stock)
  require chosen is :tube(_) or other is :cashbox(_)
  require is_payout(counts, tubes_with(piece, other, stock.tubes), amount)
  claim has_payout_with(piece, chosen, stock.tubes, amount)

  before = tubes_with(piece, other, stock.tubes)
  after = tubes_with(piece, chosen, stock.tubes)
  if other is :tube(from) and chosen is :tube(to) and counts[from] > 0 {
    fewer = counts.with_item_at(from, counts[from] - 1)
    payout_with(counts, before, amount, from, counts[from] - 1, stock.tubes)
    payout_with(fewer, stock.tubes, amount - piece.value, to, fewer[to] + 1, after)
  }
}

// After a piece that starts a largest payout, the most that's left to pay completes that payout.
pub proof fn rest_is_largest(order: Order, before: [Tube], after: [Tube], amount: Int, rest: Int) {
  require after.size == before.size <= max_tubes
  require order.place is :tube(at)
    and starts_best_payout(at, before, amount)
    and 0 <= at < before.size
    and before[at].setup.piece == order.piece
    and after[at].count == before[at].count - 1
    and after[at].fault == before[at].fault
    and every i, tube in before {
      after[i].setup == tube.setup and (i == at or after[i] == tube)
    }

  require is_most_payable(rest, after, amount - order.piece.value)
  claim is_most_payable(rest + order.piece.value, before, amount)

  value = order.piece.value
  if order.place is :tube(at) {
    prove every counts: [Count] {
      if is_payout(counts, after, rest) { has_payout(before, rest + value) }
    } by {
      payout_with(counts, after, rest, at, counts[at] + 1, before)
    }

    prove every plan: planner.Plan {
      if is_payout(plan.counts, before, plan.total) and plan.counts[at] > 0 {
        has_payout(after, plan.total - value)
      }
    } by {
      payout_with(plan.counts, before, plan.total, at, plan.counts[at] - 1, after)
    }
  }
}

// Changing one tube, and the count that a payout takes from it, changes the amount by those pieces.
proof fn payout_with(
  counts: [Count],
  before: [Tube],
  amount: Int,
  at: Int,
  count: Count,
  after: [Tube],
) {
  require is_payout(counts, before, amount), 0 <= at < before.size, after.size == before.size
  require before.size <= max_tubes
  require every i, tube in before {
    after[i].setup == tube.setup and (i == at or after[i] == tube)
  }

  require after[at].fault is none, count <= after[at].count

  spec changed = amount + (count - counts[at]) * before[at].setup.piece.value
  claim is_payout(counts.with_item_at(at, count), after, changed) and has_payout(after, changed)

  now = counts.with_item_at(at, count)
  sum_differs_at(
    range_list(0, counts.size),
    at,
    i => counts[i] * before[i].setup.piece.value,
    i => now[i] * after[i].setup.piece.value,
  )
}

proof fn divides_gcd(a: Size, b: Size, unit: Int) {
  require b > 0, 0 < unit <= Int.max_value()
  claim (a.gcd(b) % unit == 0) == (a % unit == 0 and b % unit == 0)
}
