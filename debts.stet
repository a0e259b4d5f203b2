// Settles what customers are still owed after their sales have ended.

part of changekeeper

// Returns the receipt of each sale that's owed something, oldest first, apart from one that's under
// way.
export fn Till.debts(self) -> List<Receipt> {
  // **No debt is forgotten,** and staff are shown none that isn't real.
  claim every sale, account in @accounts {
    if account.taken > account.sold + account.returned and @current_sale() != sale {
      any debt in result { @receipt(sale) == debt }
    }
  }

  claim every debt in result {
    @receipt(debt.sale) == debt and debt.owed > 0 and @current_sale() != debt.sale
  }

  @accounts.filter_map((sale, account) => {
    if account.owed() > 0 and @current_sale() != sale { account.receipt(sale) } else { none }
  })
}

// Returns a sale's orders whose outcome was unknown, and hasn't been resolved, in no set order.
export fn Till.doubts(self, sale: Int) -> List<Order> {
  claim if @accounts.get(sale) is some(account) {
    every _, order in account.doubts {
      result.has(order) == not (@phase is :dispensing(payout) and payout.ticket == order.ticket)
    }
  } else {
    result.is_empty()
  }

  account = @accounts.get(sale) else return []
  account.doubts.values().filter(order => not @is_dispensing(order.ticket))
}

// Records what became of a piece in doubt, from a mechanism's late answer or a look by staff. If
// the customer doesn't have it, its value can be paid. Its tube still has to be counted.
export fn Till.resolve_doubt(edit self, sale: Int, ticket: Int, customer_has_it: Bool)
    fails Problem {
  claim keeps_other_sales(old @accounts, @accounts, sale)
  claim keeps_doubts(old @accounts, @accounts, ticket)
  claim succeeds
    == ((old @accounts).get(sale) is some(before)
      and Ticket.of(ticket) is some(valid)
      and before.doubts.has(valid)
      and not (@phase is :dispensing(payout) and payout.ticket == ticket))
  claim if fails { identical(self, old self) }
  claim if succeeds {
    (old @accounts).get(sale) is some(before)
      and before.doubts.get(ticket) is some(Order { piece: Piece { value, .. }, .. })
      and @accounts.get(sale) is some(after)
      and not after.doubts.has(ticket)
      and after.payable == before.payable + (if customer_has_it { 0 } else { value })
      and after.returned == before.returned + (if customer_has_it { value } else { 0 })
  }

  valid_ticket = Ticket.of(ticket) else fail :wrong_ticket
  if @is_dispensing(valid_ticket) { fail :wrong_ticket }
  edit account = @accounts.get(sale) else fail :wrong_ticket
  if not account.doubts.has(valid_ticket) { fail :wrong_ticket }
  account.resolve(valid_ticket, customer_has_it)
}

// Has the till pay the cash that a sale is owed, as after a refill. Carry on with `next_payout`.
export fn Till.resume_payout(edit self, sale: Int) fails Problem {
  claim identical(@accounts, old @accounts)
  claim if fails { identical(self, old self) }
  claim succeeds
    == (old @phase is :idle and @accounts.get(sale) is some(account) and account.payable > 0)
  claim if succeeds { @phase == :paying(sale) }

  if @phase is not :idle { fail :wrong_stage }
  if @payable_to(sale) == 0 { fail :nothing_payable }
  @phase = :paying(sale)
}

// Tells staff to hand over an amount from outside the till. Report back with the ticket.
pub data HandPayment { ticket: Ticket, amount: HandAmount }

// Starts to pay a debt's cash by hand, leaving out whatever is in doubt. The amount stays owed, and
// is itself in doubt until staff answer with `report_hand_payment`.
export fn Till.pay_by_hand(edit self, sale: Int) -> HandPayment fails Problem {
  claim keeps_other_sales(old @accounts, @accounts, sale)
  claim succeeds
    == (@current_sale() != sale
      and (old @accounts).get(sale) is some(before)
      and before.payable > 0)
  claim if fails { identical(self, old self) }

  // **Never paid twice.** It's paid from money that's not in doubt, and puts that in doubt.
  claim if succeeds {
    (old @accounts).get(sale) is some(before)
      and @accounts.get(sale) is some(after)
      and result.amount == before.payable
      and after.payable == 0
      and after.in_doubt == before.in_doubt + result.amount
      and after.hand_payments.get(result.ticket) == result.amount
      and result.ticket > old @last_ticket
  }

  if @current_sale() == sale { fail :wrong_stage }
  if @payable_to(sale) == 0 { fail :nothing_payable }
  ticket = issue_ticket(edit @last_ticket)
  HandPayment { ticket, amount: @accounts[sale].start_hand_payment(ticket) }
}

// Returns a sale's payments by hand that staff haven't answered, in no set order.
export fn Till.hand_payments(self, sale: Int) -> List<HandPayment> {
  claim every payment: HandPayment {
    result.has(payment)
      == (@accounts.get(sale) is some(account)
        and account.hand_payments.get(payment.ticket) == payment.amount)
  }

  account = @accounts.get(sale) else return []
  account.hand_payments.map((ticket, amount) => HandPayment { ticket, amount })
}

// Records staff's answer about a payment by hand, at any stage. If it wasn't handed over, its
// amount can be paid again.
export fn Till.report_hand_payment(edit self, sale: Int, ticket: Int, was_handed_over: Bool)
    fails Problem {
  claim keeps_other_sales(old @accounts, @accounts, sale)
  claim keeps_hand_payments(old @accounts, @accounts, ticket)
  claim succeeds
    == ((old @accounts).get(sale) is some(before)
      and Ticket.of(ticket) is some(valid)
      and before.hand_payments.has(valid))
  claim if fails { identical(self, old self) }
  claim if succeeds {
    (old @accounts).get(sale) is some(before)
      and before.hand_payments.get(ticket) is some(amount)
      and @accounts.get(sale) is some(after)
      and not after.hand_payments.has(ticket)
      and after.payable == before.payable + (if was_handed_over { 0 } else { amount })
      and after.returned == before.returned + (if was_handed_over { amount } else { 0 })
  }

  valid_ticket = Ticket.of(ticket) else fail :wrong_ticket
  edit account = @accounts.get(sale) else fail :wrong_ticket
  if not account.hand_payments.has(valid_ticket) { fail :wrong_ticket }
  account.end_hand_payment(valid_ticket, was_handed_over)
}

fn Till.payable_to(self, sale: Int) -> Amount { @accounts.get(sale)?.payable else 0 }
