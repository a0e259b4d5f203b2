import random

fn supply(value: PieceValue, count: Count, reserve: Count = 0) -> Supply {
  Supply { value, count, reserve }
}

test "plentiful change is paid with the fewest pieces" {
  supplies: Supplies = [supply(5, 50), supply(100, 50), supply(25, 50), supply(10, 50)]
  expect plan(supplies, 240) == Plan { counts: [1, 2, 1, 1], total: 240 }
}

test "30 kuruş is paid in 10s when a 25 would leave a gap" {
  expect plan([supply(25, 9), supply(10, 9)], 30) == Plan { counts: [0, 3], total: 30 }
}

test "as much as possible is paid when the amount can't be made, and never more" {
  expect plan([supply(25, 1), supply(10, 3)], 34) == Plan { counts: [0, 3], total: 30 }
  expect plan([supply(100, 5)], 99).total == 0
  expect plan([], 99).total == 0
}

test "a scarce coin is spared if a few plentiful ones will do" {
  expect plan([supply(100, 40, 20), supply(50, 40, 20)], 100).counts == [1, 0]
  expect plan([supply(100, 10, 20), supply(50, 40, 20)], 100).counts == [0, 2]
}

test "a scarce coin is spent if nothing else will do, or only a heap of coins" {
  expect plan([supply(100, 1, 20)], 100).counts == [1]
  expect plan([supply(100, 1, 20), supply(5, 90, 20)], 100).counts == [1, 0]
}

test "of two scarce tubes, the emptier is spared" {
  expect plan([supply(100, 2, 20), supply(100, 15, 20)], 300).counts == [0, 3]
}

// The cost that README.md gives, worked out a piece at a time.
fn model_cost(from: Supply, count: Int) -> Int {
  var cost = 0
  for taken in 1..=count {
    depth = from.reserve - (from.count - taken)
    cost += if depth > 0 { 1 + (9 * depth + from.reserve - 1) / from.reserve } else { 1 }
  }

  cost
}

fn shortfall_and_cost(supplies: Supplies, amount: Amount) -> (Int, Int) {
  found = plan(supplies, amount)
  var total = 0, cost = 0
  for i, count in found.counts {
    expect count <= supplies[i].count
    total += count * supplies[i].value
    cost += model_cost(supplies[i], count)
  }

  expect found.counts.size == supplies.size and found.total == total
  (amount - found.total, cost)
}

// Tries every plan, and returns the least that can be left unpaid, with the least cost of that.
fn model_best(supplies: [Supply], amount: Int) -> (Int, Int) {
  first = supplies.first() else return (amount, 0)
  var best = model_best(supplies[1..], amount)
  for count in 1..=first.count {
    if count * first.value > amount { break }
    (left, cost) = model_best(supplies[1..], amount - count * first.value)
    other = (left, cost + model_cost(first, count))
    if other < best { best = other }
  }

  best
}

test "a plan is as good as the best of all plans" (seed: u32) {
  var rng = random.new(seed)
  values: [PieceValue; 10] = [1, 3, 5, 7, 10, 20, 25, 50, 100, 500]
  for _ in 0..40 {
    supplies = List.filled_by(rng.below(6), _ => {
      supply(values[rng.below(values.size)], rng.below(8), rng.below(8))
    })

    amount = rng.below(supplies.sum(each => each.value * each.count) + 20)
    expect shortfall_and_cost(supplies, amount) == model_best(supplies, amount)
  }
}

// Gives the same answer as `model_best`, from a table of the least cost of every amount.
fn table_best(supplies: [Supply], amount: Int) -> (Int, Int) {
  var costs = List<Int?>.filled(amount + 1, none)
  costs[0] = 0
  for from in supplies {
    before = copy costs
    for count in 1..=from.count {
      if count * from.value > amount { break }
      extra = model_cost(from, count)
      for paid in count * from.value..=amount {
        cost = before[paid - count * from.value] else continue
        costs[paid] = min(cost + extra, costs[paid] else Int.max_value())
      }
    }
  }

  paid = costs.find_last_where(cost => cost is not none) else panic("0 can always be paid")
  (amount - paid, costs[paid] else panic("it was just found"))
}

test "skipping counts in a full tube never loses the best plan" (seed: u32) {
  var rng = random.new(seed)
  for _ in 0..20 {
    supplies = List.filled_by(2 + rng.below(3), _ => {
      supply(1 + rng.below(12), rng.below(45), rng.below(2) * rng.below(30))
    })

    amount = rng.below(supplies.sum(each => each.value * each.count) + 5)
    expect shortfall_and_cost(supplies, amount) == table_best(supplies, amount)
  }
}

test "a plan is the cheapest on tills as large as real ones" (seed: u32) {
  set_time_limit(120s)
  var rng = random.new(seed)

  // These are lira in units of 5 kuruş, which keeps the table small. Change is up to 50 TL.
  values: [PieceValue; 8] = [1, 2, 5, 10, 20, 100, 200, 400]
  supplies = List.filled_by(2 + rng.below(12), _ => {
    capacity = [80, 500, 1500, 10_000][rng.below(4)]
    reserve = rng.below(capacity + 1)

    // The choice is hardest where a tube runs into its reserve, or runs out.
    count =
      [rng.below(capacity + 1), max(reserve + 20 - rng.below(40), 0), rng.below(20)][rng.below(3)]
    supply(values[rng.below(values.size)], min(count, capacity), reserve)
  })

  amount = rng.below(1001)
  expect shortfall_and_cost(supplies, amount) == table_best(supplies, amount)
}
