// Why the search never misses the plan that pays the most, though it skips most counts.

part of planner

// Says that some of the supplies' pieces pay the amount but for `gap` at most, and no more.
spec fn gets_within(supplies: [Supply], amount: Int, gap: Int) -> Bool {
  if supplies.size == 0 { return 0 <= amount <= gap }
  any count in 0..supplies[0].count + 1 {
    gets_within(supplies[1..], amount - count * supplies[0].value, gap)
  }
}

// Says that the supplies can finish one of the ways, but for `gap` at most.
spec fn has_way_within(ways: Ways, supplies: [Supply], gap: Int) -> Bool {
  any left, _ in ways { gets_within(supplies, left, gap) }
}

spec fn leaves(ways: Ways, left: Int) -> Bool { Amount.of(left) is some(key) and ways.has(key) }

// Says that however close the supplies can get to paying `left`, an extended way has made the
// first step toward that.
spec fn carries_on(left: Int, supplies: [Supply], shortfall: Int, extended: Ways) -> Bool {
  every gap in 0..shortfall + 1 {
    if supplies.size > 0 and gets_within(supplies, left, gap) {
      leaves(extended, left - first_count(supplies, left, gap) * supplies[0].value)
    }
  }
}

spec fn value_of(counts: [Count], supplies: [Supply]) -> Int {
  if counts.size != supplies.size { return 0 }
  range_list(0, counts.size).sum(i => counts[i] * supplies[i].value)
}

// Says that no way leaves more than the amount, or costs more than its pieces could.
spec fn is_in_bounds(ways: Ways, amount: Amount) -> Bool {
  every left, way in ways {
    left <= amount and way.cost <= last_piece_cost * (amount - left)
  }
}

// Says that each extended way is an earlier one, and then some pieces that the supply holds.
spec fn leads_back(extended: Ways, supply: Supply, ways: Ways) -> Bool {
  every left, way in extended {
    way.count <= supply.count and leaves(ways, left + way.count * supply.value)
  }
}

// Returns the fewest pieces of this value that are worth a whole number of the other supply's.
spec fn swap_size(value: PieceValue, other: Supply) -> Int {
  claim 0 <= result <= other.value

  if other.count > 0 { other.value / other.value.gcd(value) } else { 0 }
}

proof fn take_first(supplies: [Supply], count: Int, amount: Int, gap: Int) {
  require supplies.size > 0, 0 <= count <= supplies[0].count
  require gets_within(supplies[1..], amount - count * supplies[0].value, gap)
  claim gets_within(supplies, amount, gap)
}

proof fn within_worth(supplies: [Supply], amount: Int, gap: Int) {
  require gets_within(supplies, amount, gap)
  claim 0 <= amount <= supplies.sum(supply => supply.value * supply.count) + gap

  if supplies.size > 0 {
    count = first_count(supplies, amount, gap)
    within_worth(supplies[1..], amount - count * supplies[0].value, gap)
  }
}

// Returns the most that the first supply can give, in a plan that gets within the gap.
spec fn first_count(supplies: [Supply], amount: Int, gap: Int) -> Int {
  require supplies.size > 0, gets_within(supplies, amount, gap)
  claim 0 <= result <= supplies[0].count
  claim gets_within(supplies[1..], amount - result * supplies[0].value, gap)
  claim every more in result + 1..supplies[0].count + 1 {
    not gets_within(supplies[1..], amount - more * supplies[0].value, gap)
  }

  var most = 0
  for count in 0..supplies[0].count + 1 {
    invariant 0 <= most <= supplies[0].count
    invariant every other in 0..count {
      if gets_within(supplies[1..], amount - other * supplies[0].value, gap) {
        other <= most and gets_within(supplies[1..], amount - most * supplies[0].value, gap)
      }
    }

    if gets_within(supplies[1..], amount - count * supplies[0].value, gap) { most = count }
  }

  most
}

// If the later supplies are left this much to pay, they can pay some pieces of this value less, and
// still get within the gap. Returns how many. Either one of them pays enough to swap for those
// pieces, or together they pay so little that one more piece fits in the gap.
spec fn pieces_to_spare(value: PieceValue, later: [Supply], amount: Int, gap: Int) -> Int {
  require gets_within(later, amount, gap)
  require amount >= (later.sum(other => swap_size(value, other)) + 1) * value
  claim 1 <= result <= later.sum(other => swap_size(value, other)) + 1
  claim gets_within(later, amount - result * value, gap)
  decreases later.size

  if later.size == 0 { return 1 }
  other = later[0]
  count = first_count(later, amount, gap)
  swapped_out = value / other.value.gcd(value)
  swapped_in = other.value / other.value.gcd(value)
  proof even_swap(value, other.value, other.value.gcd(value))
  prove later.sum(each => swap_size(value, each))
    == swap_size(value, other) + later[1..].sum(each => swap_size(value, each))
  if count >= swapped_out {
    proof take_first(later, count - swapped_out, amount - swapped_in * value, gap)
    return swapped_in
  }

  prove count * other.value <= swap_size(value, other) * value
  spare = pieces_to_spare(value, later[1..], amount - count * other.value, gap)
  proof take_first(later, count, amount - spare * value, gap)
  spare
}

proof fn even_swap(a: Int, b: Int, divisor: Int) {
  require a > 0, b > 0, divisor > 0, a % divisor == 0, b % divisor == 0
  claim a / divisor >= 1 and b / divisor >= 1
  claim (a / divisor) * b == (b / divisor) * a
}

// No count below `fewest` is needed. It would leave more than the later supplies are worth, or else
// so much that this supply could pay more of it.
proof fn tries_enough(
  supply: Supply,
  later: [Supply],
  left: Amount,
  shortfall: Int,
  fewest: Int,
  extended: Ways,
) {
  spec most = min(supply.count, left / supply.value)

  require fewest <= 0
    or left - (fewest - 1) * supply.value
      > later.sum(other => other.value * other.count) + shortfall
    or fewest <= most - later.sum(other => swap_size(supply.value, other))
  require every tried in fewest..most + 1 { leaves(extended, left - tried * supply.value) }

  claim carries_on(left, [supply] + later, shortfall, extended)

  all = [supply] + later
  prove every gap in 0..shortfall + 1 {
    if gets_within(all, left, gap) { fewest <= first_count(all, left, gap) <= most }
  } by {
    first_count_is_large(all, left, gap)
  }
}

proof fn first_count_is_large(supplies: [Supply], amount: Int, gap: Int) {
  require supplies.size > 0, gets_within(supplies, amount, gap)

  spec first = supplies[0]
  spec count = first_count(supplies, amount, gap)
  spec most = min(first.count, amount / first.value)
  spec leeway = supplies[1..].sum(other => swap_size(first.value, other))
  claim most - leeway <= count <= most
  claim amount - count * first.value <= supplies[1..].sum(other => other.value * other.count) + gap

  rest = amount - count * first.value
  within_worth(supplies[1..], rest, gap)
  if count < most - leeway {
    spare = pieces_to_spare(first.value, supplies[1..], rest, gap)
    prove gets_within(supplies[1..], amount - (count + spare) * first.value, gap)
  }
}

proof fn each_once(order: [Int]) {
  require is_permutation(order, range_list(0, order.size))
  claim every i in order { 0 <= i < order.size }
  claim every j in 0..order.size {
    every i in 0..j { order[i] != order[j] }
  }
}

// Changing one count of a plan changes its total by those pieces.
pub proof fn pays_with(counts: [Count], supplies: [Supply], total: Int, at: Int, count: Count) {
  require pays(counts, supplies, total), 0 <= at < counts.size, count <= supplies[at].count
  claim pays(
    counts.with_item_at(at, count),
    supplies,
    total + (count - counts[at]) * supplies[at].value,
  )

  changed = counts.with_item_at(at, count)
  sum_differs_at(
    range_list(0, counts.size),
    at,
    i => counts[i] * supplies[i].value,
    i => changed[i] * supplies[i].value,
  )
}

// Sorting the supplies loses no plan.
proof fn none_pays_more(
  supplies: [Supply],
  order: [Int],
  sorted: [Supply],
  amount: Int,
  least: Int,
) {
  require is_permutation(order, range_list(0, supplies.size)), sorted.size == order.size
  require every at, i in order { 0 <= i < supplies.size and sorted[at] == supplies[i] }
  require every gap in 0..least { not gets_within(sorted, amount, gap) }
  claim is_the_most(amount - least, supplies, amount)

  prove every counts: [Count] {
    every more in amount - least + 1..amount + 1 {
      if pays(counts, supplies, more) { gets_within(sorted, amount, amount - more) }
    }
  } by {
    // The plan's pieces come to the same in any order.
    permutation_sum(order, range_list(0, supplies.size), i => counts[i] * supplies[i].value)
    pays_in_order(counts, supplies, order, sorted, amount, amount - more)
  }
}

proof fn pays_in_order(
  counts: [Count],
  supplies: [Supply],
  order: [Int],
  sorted: [Supply],
  amount: Int,
  gap: Int,
) {
  require counts.size == supplies.size, sorted.size == order.size
  require every at, i in order {
    0 <= i < supplies.size and sorted[at] == supplies[i] and counts[i] <= supplies[i].count
  }

  require gap >= 0, amount == gap + order.sum(i => counts[i] * supplies[i].value)
  claim gets_within(sorted, amount, gap)
  decreases order.size

  if order.size > 0 {
    count = counts[order[0]]
    pays_in_order(counts, supplies, order[1..], sorted[1..], amount - count * sorted[0].value, gap)
  }
}
