// Carries what's proved of the planner's supplies over to the tubes.

part of stock

// Says that the supplies hold just what the working tubes do.
spec fn are_supplies_of(supplies: [Supply], tubes: [Tube]) -> Bool {
  supplies.size == tubes.size and every at, tube in tubes {
    supplies[at].value == tube.setup.piece.value
      and supplies[at].count == if tube.fault is none { tube.count } else { 0 }
  }
}

proof fn same_payout(counts: [Count], supplies: [Supply], tubes: [Tube], amount: Int) {
  require are_supplies_of(supplies, tubes)
  claim is_payout(counts, tubes, amount) == planner.pays(counts, supplies, amount)
}

proof fn plan_is_largest(plan: planner.Plan, supplies: [Supply], tubes: [Tube], amount: Int) {
  require are_supplies_of(supplies, tubes), plan.total <= amount
  require planner.pays(plan.counts, supplies, plan.total)
  require planner.is_the_most(plan.total, supplies, amount)
  claim is_payout(plan.counts, tubes, plan.total) and is_most_payable(plan.total, tubes, amount)

  prove every counts: [Count] {
    every more in plan.total + 1..amount + 1 { not is_payout(counts, tubes, more) }
  } by {
    same_payout(counts, supplies, tubes, more)
  }
}

proof fn same_cost(counts: [Count], supplies: [Supply], tubes: [Tube], total: Int) {
  require are_supplies_of(supplies, tubes), is_payout(counts, tubes, total)
  require every at, tube in tubes { supplies[at].reserve == tube.setup.reserve }
  claim payout_cost(counts, tubes) == planner.cost_of(counts, supplies)
}

proof fn plan_is_cheapest(plan: planner.Plan, supplies: [Supply], tubes: [Tube]) {
  require are_supplies_of(supplies, tubes), is_payout(plan.counts, tubes, plan.total)
  require every at, tube in tubes { supplies[at].reserve == tube.setup.reserve }
  require planner.is_the_least(planner.cost_of(plan.counts, supplies), supplies, plan.total)
  claim is_least_cost(payout_cost(plan.counts, tubes), tubes, plan.total)

  same_cost(plan.counts, supplies, tubes, plan.total)
  prove every counts: [Count] {
    if is_payout(counts, tubes, plan.total) {
      payout_cost(plan.counts, tubes) <= payout_cost(counts, tubes)
    }
  } by {
    same_payout(counts, supplies, tubes, plan.total)
  }
}

// Whatever could be paid with the piece in one place could be paid with it in any tube that's open.
pub proof fn any_tube_will_do(
  stock: Stock,
  piece: Piece,
  other: Place,
  chosen: Place,
  amount: Int,
) {
  require is_open(other, piece, stock), is_open(chosen, piece, stock)
  require chosen is :tube(_) or other is :cashbox(_)
  require has_payout_with(piece, other, stock.tubes, amount)
  claim has_payout_with(piece, chosen, stock.tubes, amount)

  prove every counts: [Count] {
    if is_payout(counts, tubes_with(piece, other, stock.tubes), amount) {
      has_payout_with(piece, chosen, stock.tubes, amount)
    }
  } by {
    move_piece(counts, stock, piece, other, chosen, amount)
  }
}

proof fn move_piece(
  counts: [Count],
  stock: Stock,
  piece: Piece,
  other: Place,
  chosen: Place,
  amount: Int,
) {
  require is_open(other, piece, stock), is_open(chosen, piece, stock)
  require chosen is :tube(_) or other is :cashbox(_)
  require is_payout(counts, tubes_with(piece, other, stock.tubes), amount)
  claim has_payout_with(piece, chosen, stock.tubes, amount)

  before = tubes_with(piece, other, stock.tubes)
  after = tubes_with(piece, chosen, stock.tubes)
  if other is :tube(from) and chosen is :tube(to) and counts[from] > 0 {
    fewer = counts.with_item_at(from, counts[from] - 1)
    payout_with(counts, before, amount, from, counts[from] - 1, stock.tubes)
    payout_with(fewer, stock.tubes, amount - piece.value, to, fewer[to] + 1, after)
  }
}

// Says that the order's piece starts a best payout of the amount, and has left its tube.
pub spec fn is_best_step(order: Order, before: [Tube], after: [Tube], amount: Int) -> Bool {
  after.size == before.size <= max_tubes
    and order.place is :tube(at)
    and starts_best_payout(at, before, amount)
    and 0 <= at < before.size
    and before[at].setup.piece == order.piece
    and after[at].count == before[at].count - 1
    and after[at].fault == before[at].fault
    and every i, tube in before {
      after[i].setup == tube.setup and (i == at or after[i] == tube)
    }
}

// After a piece that starts a largest payout, the most that's left to pay completes that payout.
pub proof fn rest_is_largest(order: Order, before: [Tube], after: [Tube], amount: Int, rest: Int) {
  require is_best_step(order, before, after, amount)
  require is_most_payable(rest, after, amount - order.piece.value)
  claim is_most_payable(rest + order.piece.value, before, amount)

  value = order.piece.value
  if order.place is :tube(at) {
    prove every counts: [Count] {
      if is_payout(counts, after, rest) { has_payout(before, rest + value) }
    } by {
      payout_with(counts, after, rest, at, counts[at] + 1, before)
    }

    prove every plan: planner.Plan {
      if is_payout(plan.counts, before, plan.total) and plan.counts[at] > 0 {
        has_payout(after, plan.total - value)
      }
    } by {
      payout_with(plan.counts, before, plan.total, at, plan.counts[at] - 1, after)
    }
  }
}

spec fn has_payout_for(budget: Int, tubes: [Tube], amount: Int) -> Bool {
  any counts: [Count] {
    is_payout(counts, tubes, amount) and payout_cost(counts, tubes) <= budget
  }
}

// Says that a payout that has got this far can still be finished as cheaply as any from the start.
pub spec fn is_on_course(start: [Tube], now: [Tube], paid: Int, due: Int) -> Bool {
  now.size == start.size
    and (every i, tube in start { now[i].setup == tube.setup and now[i].count <= tube.count })
    and every rival: [Count] {
      every rest in 0..due - paid + 1 {
        if is_most_payable(rest, now, due - paid) and is_payout(rival, start, paid + rest) {
          has_payout_for(payout_cost(rival, start) - cost_between(start, now), now, rest)
        }
      }
    }
}

pub proof fn starts_on_course(start: [Tube], due: Int) {
  claim is_on_course(start, start, 0, due)

  prove cost_between(start, start) == 0
}

pub proof fn stays_on_course(
  order: Order,
  start: [Tube],
  before: [Tube],
  after: [Tube],
  paid: Int,
  due: Int,
) {
  require is_on_course(start, before, paid, due), is_best_step(order, before, after, due - paid)
  claim is_on_course(start, after, paid + order.piece.value, due)

  value = order.piece.value
  if order.place is :tube(at) {
    sum_differs_at(
      range_list(0, start.size),
      at,
      i => tube_cost(start[i].count - before[i].count, start[i]),
      i => tube_cost(start[i].count - after[i].count, start[i]),
    )
    prove cost_between(start, after) == cost_between(start, before) + tube_cost(1, before[at])
    prove every rival: [Count] {
      every rest in 0..due - paid - value + 1 {
        if is_most_payable(rest, after, due - paid - value)
            and is_payout(rival, start, paid + value + rest) {
          has_payout_for(payout_cost(rival, start) - cost_between(start, after), after, rest)
        }
      }
    } by {
      rest_is_largest(order, before, after, due - paid, rest)
      rest_is_cheapest(
        order,
        before,
        after,
        due - paid,
        rest,
        payout_cost(rival, start) - cost_between(start, before),
      )
    }
  }
}

pub proof fn ends_cheapest(start: [Tube], now: [Tube], paid: Int, due: Int) {
  require is_on_course(start, now, paid, due)
  claim if is_most_payable(0, now, due - paid) {
    is_least_cost(cost_between(start, now), start, paid)
  }

  prove every counts: [Count] { payout_cost(counts, now) >= 0 }
}

// After a piece that starts a cheapest payout, the rest of that payout costs that piece less.
proof fn rest_is_cheapest(
  order: Order,
  before: [Tube],
  after: [Tube],
  amount: Int,
  rest: Int,
  budget: Int,
) {
  spec total = rest + order.piece.value

  require is_best_step(order, before, after, amount), is_most_payable(total, before, amount)
  require has_payout_for(budget, before, total)

  claim order.place is :tube(at) and has_payout_for(budget - tube_cost(1, before[at]), after, rest)

  if order.place is :tube(at) {
    prove every counts: [Count] {
      if is_payout(counts, before, total)
          and payout_cost(counts, before) <= budget
          and counts[at] > 0 {
        has_payout_for(budget - tube_cost(1, before[at]), after, rest)
      }
    } by {
      fewer = counts.with_item_at(at, counts[at] - 1)
      payout_with(counts, before, total, at, counts[at] - 1, after)
      first_piece_cost(counts[at], before[at], after[at])
      sum_differs_at(
        range_list(0, counts.size),
        at,
        i => tube_cost(counts[i], before[i]),
        i => tube_cost(fewer[i], after[i]),
      )
    }
  }
}

proof fn first_piece_cost(taken: Int, before: Tube, after: Tube) {
  require taken > 0, after.setup == before.setup, after.count == before.count - 1
  claim tube_cost(taken, before) == tube_cost(1, before) + tube_cost(taken - 1, after)
  decreases taken

  if taken > 1 { first_piece_cost(taken - 1, before, after) }
}

// Changing one tube, and the count that a payout takes from it, changes the amount by those pieces.
proof fn payout_with(
  counts: [Count],
  before: [Tube],
  amount: Int,
  at: Int,
  count: Count,
  after: [Tube],
) {
  require is_payout(counts, before, amount), 0 <= at < before.size, after.size == before.size
  require before.size <= max_tubes
  require every i, tube in before {
    after[i].setup == tube.setup and (i == at or after[i] == tube)
  }

  require after[at].fault is none, count <= after[at].count

  spec changed = amount + (count - counts[at]) * before[at].setup.piece.value
  claim is_payout(counts.with_item_at(at, count), after, changed) and has_payout(after, changed)

  now = counts.with_item_at(at, count)
  sum_differs_at(
    range_list(0, counts.size),
    at,
    i => counts[i] * before[i].setup.piece.value,
    i => now[i] * after[i].setup.piece.value,
  )
}

proof fn divides_gcd(a: Size, b: Size, unit: Int) {
  require b > 0, 0 < unit <= Int.max_value()
  claim (a.gcd(b) % unit == 0) == (a % unit == 0 and b % unit == 0)
}
