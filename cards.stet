// Takes part or all of a sale by card, and refunds it if the sale is canceled. The checkout works
// the terminal, and reports what it did.

part of changekeeper

// Starts to charge a card for some or all of what's still due. Pass the charge to the terminal, and
// then call `report_charge`.
export fn Till.start_charge(edit self, amount: Int) -> Charge fails Problem {
  claim succeeds
    == (old @phase is :collecting(sale)
      and @accounts.get(sale) is some(account)
      and 1 <= amount <= account.price - account.taken
      and (amount == account.price - account.taken
        or @stock.has_pieces_for(account.price - account.taken - amount)))
  claim if fails { identical(self, old self) }
  claim if succeeds {
    result.amount == amount
      and result.ticket > old @last_ticket
      and old @phase is :collecting(sale)
      and @phase == :charging(Charging { sale, charge: result, is_canceled: false })
  }

  :collecting(sale) = copy @phase else fail :wrong_stage
  due = @accounts[sale].still_due()
  if not 1 <= amount <= due { fail :bad_amount }
  if amount < due and not @stock.has_pieces_for(due - amount) { fail :rest_needs_rounding }

  charge = Charge { ticket: issue_ticket(edit @last_ticket), amount }
  @phase = :charging(Charging { sale, charge })
  charge
}

// What became of a charge. Report `declined` only if it's certain that the card wasn't charged.
pub type ChargeOutcome =
  | approved
  | declined
  // The terminal didn't answer, or garbled it. It's stated as in doubt, and the sale is canceled.
  | unknown

// Reports on the charge that's under way. If that ends the sale, the till goes on to `paying`.
export fn Till.report_charge(edit self, ticket: Int, outcome: ChargeOutcome) fails Problem {
  claim fails == not (old @phase is :charging(charging) and charging.charge.ticket == ticket)
  claim if fails { identical(self, old self) }
  claim keeps_other_sales(old @accounts, @accounts, (old self).current_sale())
  claim if succeeds {
    old @phase is :charging(Charging { sale, charge, .. })
      and (old @accounts).get(sale) is some(before)
      and @accounts.get(sale) is some(after)
      and if outcome is :declined {
        identical(after, before)
      } else {
        is_charged(charge, outcome, before, after)
      }
  }

  // **No cancel is lost,** whatever became of the charge. Nor does a sale end without a reason.
  claim if succeeds {
    old @phase is :charging(Charging { sale, is_canceled, .. })
      and @accounts.get(sale) is some(after)
      and if is_canceled or outcome is :unknown or after.sold > 0 {
        @phase == :paying(sale)
      } else {
        @phase == :collecting(sale)
      }
  }

  :charging(Charging { sale, charge, is_canceled }) = copy @phase else fail :wrong_ticket
  if charge.ticket != ticket { fail :wrong_ticket }

  edit account = @accounts[sale]
  if outcome is not :declined { account.take_charge(charge, is_sure: outcome is :approved) }
  @phase = sell_if_paid(edit account, sale, is_canceled: is_canceled or outcome is :unknown)
}

// Says that the charge counts as taken. The sale is sold if it was approved and reaches the price,
// and otherwise the charge is held for its card, and the cash is as it was.
spec fn is_charged(
  charge: Charge,
  outcome: ChargeOutcome,
  before: Account,
  after: Account,
) -> Bool {
  Charge { ticket, amount } = charge
  after.price == before.price
    and after.taken == before.taken + amount
    and after.cards.taken == before.cards.taken + amount
    and after.returned == 0
    and after.in_doubt == (if outcome is :unknown { amount } else { 0 })
    and if outcome is :approved and after.taken >= before.price {
      after.sold == before.price and after.taken == before.price
    } else {
      after.sold == 0
        and after.payable == before.payable
        and keeps_other_charges(before, after, ticket)
        and after.charges.get(ticket) == OwedCharge {
          ticket,
          amount,
          awaits: if outcome is :unknown { :finding } else { :refund },
        }
    }
}

// Returns the charges that a canceled sale owes back to their cards, in no set order.
export fn Till.owed_charges(self, sale: Int) -> List<OwedCharge> {
  claim every charge: OwedCharge {
    result.has(charge)
      == (not is_taking_money(sale, @phase)
        and @accounts.get(sale) is some(account)
        and account.charges.get(charge.ticket) == charge)
  }

  if @could_complete(sale) { return [] }
  account = @accounts.get(sale) else return []
  account.charges.values()
}

// Records whether a charge whose outcome was unknown was made, from the terminal's late answer or a
// look by staff, at any stage. If it was, it's owed back to its card. The sale stays canceled.
export fn Till.resolve_charge(edit self, sale: Int, ticket: Int, was_charged: Bool) fails Problem {
  claim keeps_other_sales(old @accounts, @accounts, sale)
  claim succeeds
    == ((old @accounts).get(sale) is some(before)
      and Ticket.of(ticket) is some(valid)
      and before.charges.get(valid) is some(OwedCharge { awaits: :finding, .. }))
  claim if fails { identical(self, old self) }
  claim if succeeds {
    (old @accounts).get(sale) is some(before)
      and @accounts.get(sale) is some(after)
      and is_settled(ticket, not was_charged, before, after)
  }

  valid_ticket = Ticket.of(ticket) else fail :wrong_ticket
  edit account = @accounts.get(sale) else fail :wrong_ticket
  if account.charges.get(valid_ticket)?.awaits != :finding { fail :wrong_ticket }
  account.settle_charge(valid_ticket, card_has_it: not was_charged)
}

// Tells the card terminal to refund a whole charge to its card. Report back with the refund's own
// ticket.
pub data CardRefund { ticket: Ticket, charge: Charge }

// Starts to refund the charge with this ticket, at any stage. Its amount stays owed, and is in
// doubt until `report_refund`.
export fn Till.start_refund(edit self, sale: Int, ticket: Int) -> CardRefund fails Problem {
  claim keeps_other_sales(old @accounts, @accounts, sale)
  claim succeeds
    == (not is_taking_money(sale, @phase)
      and (old @accounts).get(sale) is some(before)
      and Ticket.of(ticket) is some(valid)
      and before.charges.get(valid) is some(OwedCharge { awaits: :refund, .. }))
  claim if fails { identical(self, old self) }

  // **Only to that card, and at most once.** It's of that whole charge, and puts it in doubt.
  claim if succeeds {
    (old @accounts).get(sale) is some(before)
      and before.charges.get(ticket) is some(charge)
      and @accounts.get(sale) is some(after)
      and result.charge == Charge { ticket, amount: charge.amount }
      and result.ticket > old @last_ticket
      and after.charges.get(ticket) == OwedCharge { ..charge, awaits: :answer(result.ticket) }
      and keeps_other_charges(before, after, ticket)
      and after.in_doubt == before.in_doubt + charge.amount
      and after.payable == before.payable
  }

  if @could_complete(sale) { fail :wrong_stage }
  valid_ticket = Ticket.of(ticket) else fail :not_refundable
  edit account = @accounts.get(sale) else fail :not_refundable
  OwedCharge { amount, awaits, .. } = account.charges.get(valid_ticket) else fail :not_refundable
  if awaits is not :refund { fail :not_refundable }

  refund = issue_ticket(edit @last_ticket)
  account.start_refund(valid_ticket, refund)
  CardRefund { ticket: refund, charge: Charge { ticket: valid_ticket, amount } }
}

// Records a refund's answer, at any stage. If it failed, it can be started again. If you aren't
// sure which, report nothing until someone has found out.
export fn Till.report_refund(edit self, sale: Int, ticket: Int, was_refunded: Bool) fails Problem {
  claim keeps_other_sales(old @accounts, @accounts, sale)
  claim succeeds
    == ((old @accounts).get(sale) is some(before)
      and Ticket.of(ticket) is some(valid)
      and before.refunds.has(valid))
  claim if fails { identical(self, old self) }
  claim if succeeds {
    (old @accounts).get(sale) is some(before)
      and before.refunds.get(ticket) is some(charge)
      and @accounts.get(sale) is some(after)
      and not after.refunds.has(ticket)
      and is_settled(charge, was_refunded, before, after)
  }

  valid_ticket = Ticket.of(ticket) else fail :wrong_ticket
  edit account = @accounts.get(sale) else fail :wrong_ticket
  charge = account.refunds.get(valid_ticket) else fail :wrong_ticket
  account.settle_charge(charge, card_has_it: was_refunded)
}

// Says that the charge is no longer in doubt. It's returned if its card has the money, and
// otherwise awaits a refund. The cash is as it was.
spec fn is_settled(ticket: Ticket, card_has_it: Bool, before: Account, after: Account) -> Bool {
  before.charges.get(ticket) is some(charge)
    and keeps_other_charges(before, after, ticket)
    and after.payable == before.payable
    and after.in_doubt == before.in_doubt - charge.amount
    and after.returned == before.returned + (if card_has_it { charge.amount } else { 0 })
    and after.cards.returned
      == before.cards.returned + (if card_has_it { charge.amount } else { 0 })
    and if card_has_it {
      not after.charges.has(ticket)
    } else {
      after.charges.get(ticket) == OwedCharge { ..charge, awaits: :refund }
    }
}

// Says that no other charge has changed, appeared or gone.
spec fn keeps_other_charges(before: Account, after: Account, but: Int) -> Bool {
  every ticket: Ticket {
    ticket == but or after.charges.get(ticket) == before.charges.get(ticket)
  }
}
