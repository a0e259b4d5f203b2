// Carries what's proved of the planner's supplies over to the tubes.

part of stock

// Says that the supplies hold just what the working tubes do.
spec fn are_supplies_of(supplies: [Supply], tubes: [Tube]) -> Bool {
  supplies.size == tubes.size and every at, tube in tubes {
    supplies[at].value == tube.setup.piece.value
      and supplies[at].count == if tube.fault is none { tube.count } else { 0 }
  }
}

proof fn same_payout(counts: [Count], supplies: [Supply], tubes: [Tube], amount: Int) {
  require are_supplies_of(supplies, tubes)
  claim is_payout(counts, tubes, amount) == planner.pays(counts, supplies, amount)
}

proof fn plan_is_largest(plan: planner.Plan, supplies: [Supply], tubes: [Tube], amount: Int) {
  require are_supplies_of(supplies, tubes), plan.total <= amount
  require planner.pays(plan.counts, supplies, plan.total)
  require planner.is_the_most(plan.total, supplies, amount)
  claim is_payout(plan.counts, tubes, plan.total) and is_most_payable(plan.total, tubes, amount)

  same_payout(plan.counts, supplies, tubes, plan.total)
  prove every counts: [Count] {
    every more in plan.total + 1..amount + 1 { not is_payout(counts, tubes, more) }
  } by {
    same_payout(counts, supplies, tubes, more)
  }
}
