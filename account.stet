// Follows one customer's money. Each method only moves money from one heading to another.

import bytes { Bytes }
import ./money { Amount, PieceValue, Price, max_price }
import ./stock { Order, Ticket }

pub type HandAmount = Amount where it > 0

// Tells the card terminal to charge an amount. Report back with the ticket.
pub data Charge { ticket: Ticket, amount: Price }

// What has to happen next for a charge to go back to its card.
pub type Awaited =
  // Nobody knows whether the card was charged.
  | finding
  | refund
  // A refund was started, under this ticket.
  | answer(Ticket)

pub data OwedCharge { ticket: Ticket, amount: Price, awaits: Awaited }

// The part of each of a sale's figures that's card money. The rest is cash.
pub data CardShare {
  taken: Amount = 0,
  returned: Amount = 0,
  owed: Amount = 0,
  in_doubt: Amount = 0,
}

// Its figures cover cash and cards together, apart from `payable` and `cards`.
pub type Account {
  pub readonly price: Price,
  pub readonly taken: Amount = 0,
  pub readonly sold: Amount = 0,
  pub readonly returned: Amount = 0,
  // The customer's cash that the till is sure it still has. Nothing else is ever paid out.
  pub readonly payable: Amount = 0,
  // The money that the customer may or may not have, and the cash orders and payments among it.
  pub readonly in_doubt: Amount = 0,
  pub readonly doubts: Map<Ticket, Order> = Map(),
  pub readonly hand_payments: Map<Ticket, HandAmount> = Map(),
  pub readonly cards: CardShare = CardShare {},
  // Each charge that has neither paid for the sale nor gone back to its card.
  pub readonly charges: Map<Ticket, OwedCharge> = Map(),
  // The ticket of each refund that hasn't been answered, with the ticket of its charge.
  pub readonly refunds: Map<Ticket, Ticket> = Map(),
}
  // **Every kuruş is accounted for.**
  claim @taken == @sold + @returned + @payable + @in_doubt + (@cards.owed - @cards.in_doubt)
  claim @in_doubt
    == @doubts.values().sum(order => order.piece.value)
      + @hand_payments.values().sum()
      + @cards.in_doubt
  claim @cards.owed == @charges.values().sum(charge => charge.amount)
  claim @cards.in_doubt
    == @charges.values().sum(charge => if charge.awaits is :refund { 0 } else { charge.amount })
  claim every ticket, charge in @charges { charge.ticket == ticket }
  // A charge has at most one refund under way, and a refund is of just one charge.
  claim every refund, ticket in @refunds { @charges.get(ticket)?.awaits == :answer(refund) }
  claim every ticket, charge in @charges {
    if charge.awaits is :answer(refund) { @refunds.get(refund) == ticket }
  }
  // **Charged once, or not at all.**
  claim @sold == 0 or @sold == @price
  // **Card money goes back only to its card.** All of it pays for the sale, or else none does.
  claim @cards.returned <= @returned
    and if @sold == 0 {
      @cards.taken == @cards.returned + @cards.owed
    } else {
      @cards.taken <= @sold and @cards.returned == 0 and @cards.owed == 0
    }

pub Account is Bytes

// What became of the money that a customer paid, in cash and by card. `taken` always equals
// `sold + returned + owed`.
pub data Receipt {
  sale: Int,
  taken: Amount,
  // The price once it's been paid in full, and otherwise 0.
  sold: Amount,
  returned: Amount,
  owed: Amount,
  // The part of `owed` that the customer may already have. Don't pay it until it's resolved.
  in_doubt: Amount,
  cards: CardShare = CardShare {},
}

pub fn Account.new(price: Price) -> Account { Account { price } }

pub fn Account.owed(self) -> Amount { @taken - @sold - @returned }

// Returns whether the money that the till is sure of, in cash and on cards, reaches the price.
pub fn Account.is_paid(self) -> Bool { @owed() - @in_doubt >= @price }

pub fn Account.still_due(self) -> Amount { max(@price - @taken, 0) }

pub fn Account.receipt(self, sale: Int) -> Receipt {
  claim result.taken == result.sold + result.returned + result.owed

  Receipt {
    sale,
    taken: @taken,
    sold: @sold,
    returned: @returned,
    owed: @owed(),
    in_doubt: @in_doubt,
    cards: @cards,
  }
}

pub fn Account.change_price(edit self, price: Price) {
  require @sold == 0

  @price = price
}

pub fn Account.take_in(edit self, value: PieceValue) {
  require @taken <= max_price

  @taken += value
  @payable += value
}

// Credits a charge that was approved or, if it isn't sure, that may have been.
pub fn Account.take_charge(edit self, charge: Charge, is_sure: Bool) {
  require @sold == 0, @taken + charge.amount <= @price, not @charges.has(charge.ticket)

  Charge { ticket, amount } = charge
  @taken += amount
  @cards.taken += amount
  @cards.owed += amount
  @charges[ticket] = OwedCharge { ticket, amount, awaits: if is_sure { :refund } else { :finding } }
  if not is_sure {
    @in_doubt += amount
    @cards.in_doubt += amount
  }
}

// Spends all of the card money on the price, so that any change is cash.
pub fn Account.sell(edit self) {
  require @sold == 0, @returned == 0, @cards.in_doubt == 0
  require @cards.owed <= @price <= @cards.owed + @payable

  @payable -= @price - @cards.owed
  @cards.owed = 0
  @charges.clear()
  @sold = @price
}

// Sets a piece's value aside, so that it can't be paid again unless it's found not to have reached
// the customer.
pub fn Account.put_in_doubt(edit self, order: Order) {
  require order.piece.value <= @payable, not @doubts.has(order.ticket)

  @payable -= order.piece.value
  @in_doubt += order.piece.value
  @doubts[order.ticket] = order
}

pub fn Account.resolve(edit self, ticket: Ticket, customer_has_it: Bool) {
  order = @doubts.swap_remove(ticket) else panic("only a piece in doubt is resolved")
  value = order.piece.value
  @in_doubt -= value
  if customer_has_it { @returned += value } else { @payable += value }
}

// Sets aside all that's payable for staff to hand over, and returns that amount.
pub fn Account.start_hand_payment(edit self, ticket: Ticket) -> HandAmount {
  require @payable > 0, not @hand_payments.has(ticket)

  amount = replace(edit @payable, 0)
  @in_doubt += amount
  @hand_payments[ticket] = amount
  amount
}

pub fn Account.end_hand_payment(edit self, ticket: Ticket, was_handed_over: Bool) {
  amount = @hand_payments.swap_remove(ticket) else panic("only a payment that was started is ended")
  @in_doubt -= amount
  if was_handed_over { @returned += amount } else { @payable += amount }
}

// Sets a charge aside, so that it can't be refunded again unless this refund fails.
pub fn Account.start_refund(edit self, ticket: Ticket, refund: Ticket) {
  require @charges.get(ticket)?.awaits == :refund, not @refunds.has(refund)

  amount = @charges[ticket].amount
  @in_doubt += amount
  @cards.in_doubt += amount
  @charges[ticket].awaits = :answer(refund)
  @refunds[refund] = ticket
}

// Takes a charge out of doubt, on a finding or its refund's answer.
pub fn Account.settle_charge(edit self, ticket: Ticket, card_has_it: Bool) {
  require @charges.get(ticket) is some(OwedCharge { awaits: :finding | :answer(_), .. })

  OwedCharge { amount, awaits, .. } = @charges[ticket]
  if awaits is :answer(refund) { _ = @refunds.swap_remove(refund) }
  @in_doubt -= amount
  @cards.in_doubt -= amount
  if card_has_it {
    _ = @charges.swap_remove(ticket)
    @cards.owed -= amount
    @cards.returned += amount
    @returned += amount
  } else {
    @charges[ticket].awaits = :refund
  }
}
