// Proves what a customer gets from several calls in a row, by making them as a checkout would.
// Nothing here is exported.

part of changekeeper

// **A jam doesn't cost me my change.** Whatever has failed so far, if nothing more does, the payout
// ends, and its pieces add up to the most that the working tubes could pay. Returns that sum.
pub fn pay_out_without_faults(edit till: Till, sale: Int) -> Amount fails Problem {
  require till.phase == :paying(sale)
  spec due = (old till).payable_to(sale)

  claim succeeds and is_most_payable(result, old till.stock.tubes, due)
  claim succeeds and till.payable_to(sale) == due - result
  claim till.accounts.get(sale)?.in_doubt == (old till).accounts.get(sale)?.in_doubt
  claim keeps_takings(old till.accounts, till.accounts)
  claim till.accounts.get(sale)?.cards == (old till).accounts.get(sale)?.cards
  claim terminates

  // **Scarce coins are kept.** No other pieces would have paid that sum more cheaply.
  spec start = old till.stock.tubes
  claim succeeds and is_least_cost(cost_between(start, till.stock.tubes), start, result)

  var paid: Amount = 0
  proof starts_on_course(start, due)
  loop {
    invariant till.phase == :paying(sale) and till.payable_to(sale) == due - paid
    invariant till.accounts.get(sale)?.in_doubt == (old till).accounts.get(sale)?.in_doubt
    invariant keeps_takings(old till.accounts, till.accounts)
    invariant till.accounts.get(sale)?.cards == (old till).accounts.get(sale)?.cards
    invariant every rest in 0..due + 1 {
      if is_most_payable(rest, till.stock.tubes, due - paid) {
        is_most_payable(paid + rest, old till.stock.tubes, due)
      }
    }

    // What has been paid so far is part of a cheapest payout.
    invariant is_on_course(start, till.stock.tubes, paid, due)
    decreases due - paid

    spec tubes = till.stock.tubes
    proof ends_cheapest(start, tubes, paid, due)
    :dispense(order) = till.next_payout() else return paid
    till.report_payout(order.ticket, :dispensed)
    proof stays_on_course(order, start, tubes, till.stock.tubes, paid, due)
    prove every rest in 0..due + 1 {
      if is_most_payable(rest, till.stock.tubes, due - paid - order.piece.value) {
        is_most_payable(rest + order.piece.value, tubes, due - paid)
      }
    } by {
      rest_is_largest(order, tubes, till.stock.tubes, due - paid, rest)
    }

    paid += order.piece.value
  }
}

// **I get my change, or my money back.** If a piece is accepted and nothing then fails, a customer
// who stops there is owed no cash, and is charged only if they've reached the price. Returns their
// receipt, or none if the piece was given back.
pub fn insert_and_leave(edit till: Till, sale: Int, piece: Piece, cancels_early: Bool) -> Receipt?
    fails Problem {
  require till.phase == :collecting(sale)

  claim succeeds
  claim if succeeds and result is some(receipt) {
    (old till).accounts.get(sale) is some(before)
      and receipt.taken == before.taken + piece.value
      and receipt.sold == (if receipt.taken >= before.price { before.price } else { 0 })
      and receipt.cards.owed == (if receipt.sold == 0 { before.cards.taken } else { 0 })
      and receipt.returned == receipt.taken - receipt.sold - receipt.cards.owed
  }

  :accept(order) = till.offer(piece.form, piece.value) else return none
  spec start = till.accounts[sale]
  spec paid = start.taken + piece.value
  spec due = if paid >= start.price { paid - start.price } else { paid - start.cards.taken }
  spec stocked = tubes_with(piece, order.place, till.stock.tubes)
  prove is_part_paid(start) and has_payout(stocked, due)
  if cancels_early { till.cancel() }
  till.report_intake(order.ticket, :stored)
  prove till.stock.tubes == stocked and till.payable_to(sale) == due
  if not cancels_early and till.status().stage is :collecting { till.cancel() }
  prove has_payout(till.stock.tubes, till.payable_to(sale))
  spec closed = till.accounts[sale]
  prove start.cards.owed == start.cards.taken
  prove closed.in_doubt == 0 and closed.cards.in_doubt == 0
  prove closed.cards.owed == (if closed.sold == 0 { start.cards.taken } else { 0 })
  _ = pay_out_without_faults(edit till, sale)
  spec ended = till.accounts[sale]
  prove ended.payable == 0 and ended.in_doubt == 0
  prove ended.cards == closed.cards and ended.sold == closed.sold
  proof owes_only_cards(ended)
  till.receipt(sale)
}

proof fn owes_only_cards(account: Account) {
  require account.payable == 0, account.in_doubt == 0
  claim account.returned == account.taken - account.sold - account.cards.owed
}

// **I'm charged the last price, and get my change.** If a new price that I've reached is accepted
// and nothing then fails, I'm owed nothing, and no card money has come out as cash. Returns the
// receipt, or none if the price was refused.
pub fn lower_price_and_leave(edit till: Till, sale: Int, price: Int) -> Receipt? fails Problem {
  require till.accounts.get(sale) is some(account) and price <= account.taken

  claim succeeds
  claim if succeeds and result is some(receipt) {
    (old till).accounts.get(sale) is some(before)
      and receipt.taken == before.taken
      and receipt.sold == price
      and receipt.returned == before.taken - price
      and receipt.returned <= before.taken - before.cards.taken
      and receipt.owed == 0
  }

  till.change_price(sale, price) catch _ { return none }
  _ = pay_out_without_faults(edit till, sale)
  spec ended = till.accounts[sale]
  proof owes_only_cards(ended)
  till.receipt(sale)
}

// **A card holds up no cash.** If the tubes could refund a customer's cash, then a charge changes
// nothing about that, whatever becomes of it. Returns the cash that's paid if they then leave.
pub fn charge_and_leave(edit till: Till, sale: Int, amount: Int, outcome: ChargeOutcome) -> Amount?
    fails Problem {
  require till.phase == :collecting(sale)
  spec cash = (old till).payable_to(sale)

  claim succeeds
  claim if succeeds and result is some(paid) and has_payout(old till.stock.tubes, cash) {
    till.payable_to(sale) == 0
      and paid == (if till.accounts.get(sale)?.sold == 0 { cash } else { 0 })
  }

  charge = till.start_charge(amount) catch _ { return none }
  till.cancel()
  till.report_charge(charge.ticket, outcome)

  // The tubes are as they were, and so is the cash, unless it has gone toward the sale.
  prove till.stock.tubes == old till.stock.tubes
    and till.payable_to(sale) == (if till.accounts.get(sale)?.sold == 0 { cash } else { 0 })
  pay_out_without_faults(edit till, sale)
}
