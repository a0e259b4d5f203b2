// Chooses which pieces to pay an amount with.
//
// Taking the largest piece first isn't enough: 30 kuruş can't be paid with a 25 once the 5s have
// run out. So this searches all the ways that could be best, a tube at a time.

part proofs/planner

import ./money { Amount, Count, PieceValue, max_tubes }

// What one tube can pay out. Its last `reserve` pieces are scarce.
pub data Supply { value: PieceValue, count: Count, reserve: Count }
pub type Supplies = List<Supply> where it.size <= max_tubes

// How many pieces to take from each supply, and what they add up to.
pub data Plan { counts: List<Count>, total: Amount }

// Says that the supplies hold these pieces, and that the pieces add up to the amount.
pub spec fn pays(counts: [Count], supplies: [Supply], amount: Int) -> Bool {
  counts.size == supplies.size
    and (every i in 0..counts.size { counts[i] <= supplies[i].count })
    and range_list(0, counts.size).sum(i => counts[i] * supplies[i].value) == amount
}

// Says that no pieces from the supplies come to more than the total, without exceeding the amount.
pub spec fn is_the_most(total: Int, supplies: [Supply], amount: Int) -> Bool {
  every counts: [Count] {
    every more in total + 1..amount + 1 { not pays(counts, supplies, more) }
  }
}

// The cost that README.md gives for the piece that leaves `left` in its tube.
pub spec fn stated_cost(left: Int, reserve: Int) -> Int {
  claim result >= 1

  if 0 <= left < reserve { 1 + (9 * (reserve - left) + reserve - 1) / reserve } else { 1 }
}

// The cost of taking that many pieces from the supply, one after another.
pub spec fn cost_of_taking(taken: Int, supply: Supply) -> Int {
  claim result >= max(taken, 0)
  claim if 0 <= taken <= supply.count - supply.reserve { result == taken }

  if taken <= 0 { return 0 }
  cost_of_taking(taken - 1, supply) + stated_cost(supply.count - taken, supply.reserve)
}

pub spec fn cost_of(counts: [Count], supplies: [Supply]) -> Int {
  if counts.size != supplies.size { return 0 }
  range_list(0, counts.size).sum(i => cost_of_taking(counts[i], supplies[i]))
}

// Says that no pieces from the supplies pay the total for less than this cost.
pub spec fn is_the_least(cost: Int, supplies: [Supply], total: Int) -> Bool {
  every counts: [Count] {
    if pays(counts, supplies, total) { cost <= cost_of(counts, supplies) }
  }
}

// Returns the cheapest plan that pays the amount, or else as much of it as any plan can.
pub fn plan(supplies: Supplies, amount: Amount) -> Plan {
  claim pays(result.counts, supplies, result.total) and result.total <= amount
  claim is_the_most(result.total, supplies, amount)
  claim is_the_least(cost_of(result.counts, supplies), supplies, result.total)
  claim never panics
  claim terminates

  counts = search(supplies, amount)
  var total = 0
  for i in 0..counts.size { total += counts[i] * supplies[i].value }

  // So `search`'s claims are about this total.
  prove total == value_of(counts, supplies)
  Plan { counts, total }
}

// What a tube's very last piece costs, where a plentiful piece costs 1. If scarcity always came
// first, a customer could be handed a hundred coins to save one note.
const last_piece_cost = 10

// Returns the cost of taking the piece that leaves `left` in the tube.
fn piece_cost(left: Count, reserve: Count) -> Int {
  claim 1 <= result <= last_piece_cost
  claim result == stated_cost(left, reserve)

  if left >= reserve { return 1 }
  1 + ((last_piece_cost - 1) * (reserve - left)).ceil_div(reserve)
}

// Returns the cost of taking no pieces, one piece and so on, up to as many as fit in the amount.
fn running_costs(supply: Supply, amount: Amount) -> List<Size> {
  claim result.size == min(supply.count, amount / supply.value) + 1
  claim every taken, total in result { total <= last_piece_cost * taken }
  claim every taken, total in result { total == cost_of_taking(taken, supply) }

  var costs: List<Size> = [0], cost = 0
  for taken in 1..=min(supply.count, amount / supply.value) {
    invariant cost == cost_of_taking(taken - 1, supply) and costs.size == taken

    cost += piece_cost(supply.count - taken, supply.reserve)
    costs.push(cost)
  }

  costs
}

// The cheapest known way to get down to some amount: its whole cost, and how many pieces it takes
// from the latest supply.
data Way { cost: Size, count: Count }

// The ways that use the supplies so far, by the amount that each leaves to pay.
type Ways = Map<Amount, Way>

fn search(supplies: Supplies, amount: Amount) -> List<Count> {
  claim result.size == supplies.size
  claim pays(result, supplies, value_of(result, supplies)) and value_of(result, supplies) <= amount
  claim is_the_most(value_of(result, supplies), supplies, amount)
  claim is_the_least(cost_of(result, supplies), supplies, value_of(result, supplies))

  // With the large pieces first, few different amounts are left after each supply.
  order = List.filled_by(supplies.size, i => i).sorted_by(i => -supplies[i].value)
  sorted = order.map(i => supplies[i])
  prove is_permutation(order, range_list(0, supplies.size))
  proof each_once(order)

  shortfall = greedy_shortfall(sorted, amount)
  var layers: List<Ways> = [Map.of_pairs([(amount, Way { cost: 0, count: 0 })])]
  for at, supply in sorted {
    invariant layers.size == at + 1
    invariant every i in 0..at { leads_back(layers[i + 1], sorted[i], layers[i]) }
    invariant every goal: Goal {
      if goal.gap <= shortfall and meets(sorted, amount, 0, goal) {
        has_way_to(goal, layers[at], sorted[at..])
      }
    }

    prove every other in sorted[at + 1..] { other.value <= supply.value }
    prove sorted[at..] == [supply] + sorted[at + 1..]
    layers.push(extend(layers[at], supply, sorted[at + 1..], amount, shortfall))
  }

  // The greedy way is among these, or a better one is. No plan beats the best of them.
  prove any goal: Goal {
    goal.gap == shortfall and has_way_to(goal, layers[sorted.size], sorted[sorted.size..])
  }

  var left = layers[sorted.size].keys().min() else panic("the greedy way is always kept")
  spec best = Goal { gap: left, cost: layers[sorted.size][left].cost }
  prove every other, _ in layers[sorted.size] { best.gap <= other }
  prove best.gap <= shortfall
  prove every goal: Goal {
    if meets(sorted, amount, 0, goal) { is_as_good(best.gap, best.cost, goal) }
  }

  proof none_is_better(supplies, order, sorted, amount, best)

  var counts = List.filled(supplies.size, Count(0))
  for at, supply in reverse sorted {
    invariant leaves(layers[at], left, best.cost - cost_of(counts, supplies))
    invariant every i in 0..at { counts[order[i]] == 0 }
    invariant pays(counts, supplies, left - best.gap)

    way = layers[at + 1].get(left) else panic("each way extends an earlier one")
    proof pays_with(counts, supplies, left - best.gap, order[at], way.count)
    proof cost_with(counts, supplies, order[at], way.count)
    counts[order[at]] = way.count
    left += way.count * supply.value
  }

  counts
}

// Returns what's left unpaid by taking all that fits from each supply in turn. The best plan leaves
// no more than that.
fn greedy_shortfall(supplies: [Supply], amount: Amount) -> Amount {
  claim any goal: Goal { goal.gap == result and meets(supplies, amount, 0, goal) }

  var left = amount
  spec var spent = 0
  for at, supply in supplies {
    invariant every goal: Goal {
      if meets(supplies[at..], left, spent, goal) { meets(supplies, amount, 0, goal) }
    }

    spec count = min(supply.count, left / supply.value)
    spec cost = cost_of_taking(count, supply)
    prove every goal: Goal {
      if meets(supplies[at + 1..], left - count * supply.value, spent + cost, goal) {
        meets(supplies[at..], left, spent, goal)
      }
    }

    spec spent += cost
    left -= min(supply.count, left / supply.value) * supply.value
  }

  prove meets(supplies[supplies.size..], left, spent, Goal { gap: left, cost: spent })
  left
}

// Returns the most plentiful pieces of this value that a best plan needs to pass over in favor of
// later, smaller ones. If it passed over more, some later supply would be paying a whole number of
// these pieces' worth, and swapping them in would cost no more. This keeps the search small however
// full the tubes are.
fn most_passed_over(value: PieceValue, later: [Supply]) -> Size {
  require later.size <= max_tubes
  claim result >= later.sum(other => swap_size(value, other))

  var most = 0
  for other in later {
    if other.count > 0 { most += other.value / other.value.gcd(value) }
  }

  most
}

fn worth(supplies: [Supply]) -> Size {
  require supplies.size <= max_tubes
  claim result == supplies.sum(supply => supply.value * supply.count)

  var total = 0
  for supply in supplies { total += supply.value * supply.count }
  total
}

// Extends each way by every count from the supply that could be part of a best plan.
fn extend(ways: Ways, supply: Supply, later: [Supply], amount: Amount, shortfall: Amount) -> Ways {
  require later.size <= max_tubes
  proved require is_in_bounds(ways, amount)
  proved require every other in later { other.value <= supply.value }
  claim is_in_bounds(result, amount)
  claim leads_back(result, supply, ways)
  claim every goal: Goal {
    if goal.gap <= shortfall and has_way_to(goal, ways, [supply] + later) {
      has_way_to(goal, result, later)
    }
  }

  costs = running_costs(supply, amount)
  most_left = worth(later) + shortfall
  leeway = most_passed_over(supply.value, later)

  var extended = Ways()
  for left, way in ways {
    invariant is_in_bounds(extended, amount)
    invariant leads_back(extended, supply, ways)
    invariant every done, earlier in ways {
      _rest.has(done) or carries_on(done, earlier.cost, [supply] + later, shortfall, extended)
    }

    if left > amount { panic("no way leaves more than it started with") }
    most = min(supply.count, left / supply.value)
    plentiful = min(most, supply.count - supply.reserve)
    fewest = max(max(left - most_left, 0).ceil_div(supply.value), plentiful - leeway)
    spec before = extended
    for count in fewest..=most {
      invariant is_in_bounds(extended, amount)
      invariant leads_back(extended, supply, ways)
      invariant every key, known in before { leaves(extended, key, known.cost) }
      invariant every tried in fewest..count {
        leaves(extended, left - tried * supply.value, way.cost + cost_of_taking(tried, supply))
      }

      cost = Size.of(way.cost + costs[count]) else panic("a till doesn't hold that many pieces")
      next = Way { cost, count }
      edit best = extended.get_or_insert(left - count * supply.value, next)
      if next.cost < best.cost { best = next }
    }

    prove every key, known in before { leaves(extended, key, known.cost) }
    proof tries_enough(supply, later, left, way.cost, shortfall, fewest, extended)
  }

  proof keeps_goals(ways, supply, later, shortfall, extended)
  extended
}
