// Why the search never misses the best plan, though it skips most counts.

part of planner

// What some plan leaves unpaid, and what it costs.
spec data Goal { gap: Int, cost: Int }

// Paying more comes first, and the cost decides between plans that pay the same.
spec fn is_as_good(gap: Int, cost: Int, goal: Goal) -> Bool {
  0 <= gap <= goal.gap and (gap < goal.gap or cost <= goal.cost)
}

// Says that the supplies can finish a plan that has cost `spent` so far and has the amount left to
// pay, so that it's as good as the goal.
spec fn meets(supplies: [Supply], amount: Int, spent: Int, goal: Goal) -> Bool {
  if supplies.size == 0 { return is_as_good(amount, spent, goal) }
  any count in 0..supplies[0].count + 1 {
    meets(
      supplies[1..],
      amount - count * supplies[0].value,
      spent + cost_of_taking(count, supplies[0]),
      goal,
    )
  }
}

// The same, if it takes `count` pieces from the first supply.
spec fn meets_by(count: Int, supplies: [Supply], amount: Int, spent: Int, goal: Goal) -> Bool {
  supplies.size > 0
    and 0 <= count <= supplies[0].count
    and meets(
      supplies[1..],
      amount - count * supplies[0].value,
      spent + cost_of_taking(count, supplies[0]),
      goal,
    )
}

// Says that the supplies can finish one of the ways, and meet the goal.
spec fn has_way_to(goal: Goal, ways: Ways, supplies: [Supply]) -> Bool {
  any left, way in ways { meets(supplies, left, way.cost, goal) }
}

// Says that a way leaves that much to pay, for that cost at most.
spec fn leaves(ways: Ways, left: Int, cost: Int) -> Bool {
  Amount.of(left) is some(key) and ways.get(key) is some(way) and way.cost <= cost
}

// Says that whatever goal the supplies can meet from this way, an extended way has made the first
// step toward it.
spec fn carries_on(
  left: Int,
  spent: Int,
  supplies: [Supply],
  shortfall: Int,
  extended: Ways,
) -> Bool {
  every goal: Goal {
    if supplies.size > 0 and goal.gap <= shortfall and meets(supplies, left, spent, goal) {
      count = first_count(supplies, left, spent, goal)
      leaves(extended, left - count * supplies[0].value, spent + cost_of_taking(count, supplies[0]))
    }
  }
}

spec fn value_of(counts: [Count], supplies: [Supply]) -> Int {
  if counts.size != supplies.size { return 0 }
  range_list(0, counts.size).sum(i => counts[i] * supplies[i].value)
}

// Says that no way leaves more than the amount, or costs more than its pieces could.
spec fn is_in_bounds(ways: Ways, amount: Amount) -> Bool {
  every left, way in ways {
    left <= amount and way.cost <= last_piece_cost * (amount - left)
  }
}

// Says that each extended way is an earlier one, and then some pieces that the supply holds.
spec fn leads_back(extended: Ways, supply: Supply, ways: Ways) -> Bool {
  every left, way in extended {
    way.count <= supply.count
      and leaves(
        ways,
        left + way.count * supply.value,
        way.cost - cost_of_taking(way.count, supply),
      )
  }
}

// Returns the fewest pieces of this value that are worth a whole number of the other supply's.
spec fn swap_size(value: PieceValue, other: Supply) -> Int {
  claim 0 <= result <= other.value

  if other.count > 0 { other.value / other.value.gcd(value) } else { 0 }
}

proof fn take_first(count: Int, supplies: [Supply], amount: Int, spent: Int, goal: Goal) {
  require meets_by(count, supplies, amount, spent, goal)
  claim meets(supplies, amount, spent, goal)
}

proof fn within_worth(supplies: [Supply], amount: Int, spent: Int, goal: Goal) {
  require meets(supplies, amount, spent, goal)
  claim 0 <= amount <= supplies.sum(supply => supply.value * supply.count) + goal.gap
  decreases supplies.size

  if supplies.size > 0 {
    count = first_count(supplies, amount, spent, goal)
    cost = cost_of_taking(count, supplies[0])
    within_worth(supplies[1..], amount - count * supplies[0].value, spent + cost, goal)
  }
}

proof fn spend_less(supplies: [Supply], amount: Int, spent: Int, less: Int, goal: Goal) {
  require meets(supplies, amount, spent, goal), less <= spent
  claim meets(supplies, amount, less, goal)
  decreases supplies.size

  if supplies.size > 0 {
    count = first_count(supplies, amount, spent, goal)
    cost = cost_of_taking(count, supplies[0])
    spend_less(supplies[1..], amount - count * supplies[0].value, spent + cost, less + cost, goal)
  }
}

proof fn each_costs_one(fewer: Int, count: Int, supply: Supply) {
  require 0 <= fewer <= count
  claim cost_of_taking(count, supply) - cost_of_taking(fewer, supply) >= count - fewer
  decreases count

  if fewer < count { each_costs_one(fewer, count - 1, supply) }
}

// Returns the most that the first supply can give, in a plan that meets the goal.
spec fn first_count(supplies: [Supply], amount: Int, spent: Int, goal: Goal) -> Int {
  require supplies.size > 0, meets(supplies, amount, spent, goal)
  claim meets_by(result, supplies, amount, spent, goal)
  claim every more in result + 1..supplies[0].count + 1 {
    not meets_by(more, supplies, amount, spent, goal)
  }

  var most = 0
  for count in 0..supplies[0].count + 1 {
    invariant 0 <= most <= supplies[0].count
    invariant every other in 0..count {
      if meets_by(other, supplies, amount, spent, goal) {
        other <= most and meets_by(most, supplies, amount, spent, goal)
      }
    }

    if meets_by(count, supplies, amount, spent, goal) { most = count }
  }

  most
}

// If the later supplies are left this much to pay, some plentiful pieces of this value can pay part
// of it, and the goal is still met. Returns how many. Either one of the supplies pays enough to
// swap for those pieces, which are no more than its own, or together they pay so little that one
// more piece fits in the gap.
spec fn pieces_to_spare(
  value: PieceValue,
  later: [Supply],
  amount: Int,
  spent: Int,
  goal: Goal,
) -> Int {
  require meets(later, amount, spent, goal)
  require every other in later { other.value <= value }
  require amount >= (later.sum(other => swap_size(value, other)) + 1) * value
  claim 1 <= result <= later.sum(other => swap_size(value, other)) + 1
  claim meets(later, amount - result * value, spent + result, goal)
  decreases later.size

  if later.size == 0 { return 1 }
  other = later[0]
  count = first_count(later, amount, spent, goal)
  rest = amount - count * other.value
  cost = cost_of_taking(count, other)
  swapped_out = value / other.value.gcd(value)
  swapped_in = other.value / other.value.gcd(value)
  proof even_swap(value, other.value, other.value.gcd(value))
  prove later.sum(each => swap_size(value, each))
    == swap_size(value, other) + later[1..].sum(each => swap_size(value, each))
  if count >= swapped_out {
    fewer = count - swapped_out
    proof each_costs_one(fewer, count, other)
    proof spend_less(
      later[1..],
      rest,
      spent + cost,
      spent + swapped_in + cost_of_taking(fewer, other),
      goal,
    )
    proof take_first(fewer, later, amount - swapped_in * value, spent + swapped_in, goal)
    return swapped_in
  }

  prove count * other.value <= swap_size(value, other) * value
  spare = pieces_to_spare(value, later[1..], rest, spent + cost, goal)
  proof take_first(count, later, amount - spare * value, spent + spare, goal)
  spare
}

proof fn even_swap(a: Int, b: Int, divisor: Int) {
  require a > 0, b > 0, divisor > 0, a % divisor == 0, b % divisor == 0
  claim a / divisor >= 1 and b / divisor >= 1
  claim (a / divisor) * b == (b / divisor) * a
  claim if b <= a { b / divisor <= a / divisor }
}

// No count below `fewest` is needed. It would leave more than the later supplies are worth, or else
// so much that this supply's plentiful pieces could pay more of it.
proof fn tries_enough(
  supply: Supply,
  later: [Supply],
  left: Amount,
  spent: Int,
  shortfall: Int,
  fewest: Int,
  extended: Ways,
) {
  spec most = min(supply.count, left / supply.value)
  spec plentiful = min(most, supply.count - supply.reserve)

  require every other in later { other.value <= supply.value }
  require fewest <= 0
    or left - (fewest - 1) * supply.value
      > later.sum(other => other.value * other.count) + shortfall
    or fewest <= plentiful - later.sum(other => swap_size(supply.value, other))
  require every tried in fewest..most + 1 {
    leaves(extended, left - tried * supply.value, spent + cost_of_taking(tried, supply))
  }

  claim carries_on(left, spent, [supply] + later, shortfall, extended)

  all = [supply] + later
  prove every goal: Goal {
    if goal.gap <= shortfall and meets(all, left, spent, goal) {
      fewest <= first_count(all, left, spent, goal) <= most
    }
  } by {
    first_count_is_large(all, left, spent, goal)
  }
}

proof fn first_count_is_large(supplies: [Supply], amount: Int, spent: Int, goal: Goal) {
  require supplies.size > 0, meets(supplies, amount, spent, goal)
  require every other in supplies[1..] { other.value <= supplies[0].value }

  spec first = supplies[0]
  spec count = first_count(supplies, amount, spent, goal)
  spec most = min(first.count, amount / first.value)
  spec plentiful = min(most, first.count - first.reserve)
  spec leeway = supplies[1..].sum(other => swap_size(first.value, other))
  claim plentiful - leeway <= count <= most
  claim amount - count * first.value
    <= supplies[1..].sum(other => other.value * other.count) + goal.gap

  rest = amount - count * first.value
  cost = cost_of_taking(count, first)
  within_worth(supplies[1..], rest, spent + cost, goal)
  if count < plentiful - leeway {
    spare = pieces_to_spare(first.value, supplies[1..], rest, spent + cost, goal)
    prove meets_by(count + spare, supplies, amount, spent, goal)
  }
}

// If every way is carried on, the extended ways can meet any goal that the earlier ones could.
proof fn keeps_goals(ways: Ways, supply: Supply, later: [Supply], shortfall: Int, extended: Ways) {
  spec all = [supply] + later

  require every left, way in ways { carries_on(left, way.cost, all, shortfall, extended) }

  claim every goal: Goal {
    if goal.gap <= shortfall and has_way_to(goal, ways, all) { has_way_to(goal, extended, later) }
  }

  prove every left, way in ways {
    every goal: Goal {
      if goal.gap <= shortfall and meets(all, left, way.cost, goal) {
        has_way_to(goal, extended, later)
      }
    }
  } by {
    count = first_count(all, left, way.cost, goal)
    finish_way(
      extended,
      later,
      left - count * supply.value,
      way.cost + cost_of_taking(count, supply),
      goal,
    )
  }
}

proof fn finish_way(ways: Ways, supplies: [Supply], left: Int, spent: Int, goal: Goal) {
  require leaves(ways, left, spent), meets(supplies, left, spent, goal)
  claim has_way_to(goal, ways, supplies)

  if Amount.of(left) is some(key) and ways.get(key) is some(way) {
    spend_less(supplies, left, spent, way.cost, goal)
  }
}

proof fn each_once(order: [Int]) {
  require is_permutation(order, range_list(0, order.size))
  claim every i in order { 0 <= i < order.size }
  claim every j in 0..order.size {
    every i in 0..j { order[i] != order[j] }
  }
}

// Changing one count of a plan changes its total by those pieces.
pub proof fn pays_with(counts: [Count], supplies: [Supply], total: Int, at: Int, count: Count) {
  require pays(counts, supplies, total), 0 <= at < counts.size, count <= supplies[at].count
  claim pays(
    counts.with_item_at(at, count),
    supplies,
    total + (count - counts[at]) * supplies[at].value,
  )

  changed = counts.with_item_at(at, count)
  sum_differs_at(
    range_list(0, counts.size),
    at,
    i => counts[i] * supplies[i].value,
    i => changed[i] * supplies[i].value,
  )
}

// And it changes its cost by theirs.
proof fn cost_with(counts: [Count], supplies: [Supply], at: Int, count: Count) {
  require counts.size == supplies.size, 0 <= at < counts.size
  claim cost_of(counts.with_item_at(at, count), supplies)
    == cost_of(counts, supplies)
      + cost_of_taking(count, supplies[at])
      - cost_of_taking(counts[at], supplies[at])

  changed = counts.with_item_at(at, count)
  sum_differs_at(
    range_list(0, counts.size),
    at,
    i => cost_of_taking(counts[i], supplies[i]),
    i => cost_of_taking(changed[i], supplies[i]),
  )
}

// Sorting the supplies loses no plan.
proof fn none_is_better(
  supplies: [Supply],
  order: [Int],
  sorted: [Supply],
  amount: Int,
  best: Goal,
) {
  require is_permutation(order, range_list(0, supplies.size)), sorted.size == order.size
  require every at, i in order { 0 <= i < supplies.size and sorted[at] == supplies[i] }
  require best.gap >= 0
  require every goal: Goal {
    if meets(sorted, amount, 0, goal) { is_as_good(best.gap, best.cost, goal) }
  }

  claim is_the_most(amount - best.gap, supplies, amount)
  claim is_the_least(best.cost, supplies, amount - best.gap)

  prove every counts: [Count] {
    every paid in amount - best.gap..amount + 1 {
      if pays(counts, supplies, paid) {
        paid == amount - best.gap and best.cost <= cost_of(counts, supplies)
      }
    }
  } by {
    all = range_list(0, supplies.size)

    // The plan's pieces come to the same in any order, and cost the same.
    permutation_sum(order, all, i => counts[i] * supplies[i].value)
    permutation_sum(order, all, i => cost_of_taking(counts[i], supplies[i]))
    goal = Goal { gap: amount - paid, cost: cost_of(counts, supplies) }
    pays_in_order(counts, supplies, order, sorted, amount, 0, goal)
  }
}

proof fn pays_in_order(
  counts: [Count],
  supplies: [Supply],
  order: [Int],
  sorted: [Supply],
  amount: Int,
  spent: Int,
  goal: Goal,
) {
  require counts.size == supplies.size, sorted.size == order.size
  require every at, i in order {
    0 <= i < supplies.size and sorted[at] == supplies[i] and counts[i] <= supplies[i].count
  }

  require goal.gap >= 0, amount == goal.gap + order.sum(i => counts[i] * supplies[i].value)
  require goal.cost == spent + order.sum(i => cost_of_taking(counts[i], supplies[i]))
  claim meets(sorted, amount, spent, goal)
  decreases order.size

  if order.size > 0 {
    count = counts[order[0]]
    rest = amount - count * sorted[0].value
    cost = cost_of_taking(count, sorted[0])
    pays_in_order(counts, supplies, order[1..], sorted[1..], rest, spent + cost, goal)
  }
}
