// Follows one customer's money. Each method only moves money from one heading to another.

import bytes { Bytes }
import ./money { Amount, PieceValue, Price, max_price }
import ./stock { Order, Ticket }

pub type HandAmount = Amount where it > 0

pub type Account {
  pub readonly price: Price,
  pub readonly taken: Amount = 0,
  pub readonly sold: Amount = 0,
  pub readonly returned: Amount = 0,
  // The customer's money that the till is sure it still has. Nothing else is ever paid out.
  pub readonly payable: Amount = 0,
  // The money that the customer may or may not have, and the orders and payments that make it up.
  pub readonly in_doubt: Amount = 0,
  pub readonly doubts: Map<Ticket, Order> = Map(),
  pub readonly hand_payments: Map<Ticket, HandAmount> = Map(),
}
  // **Every kuruş is accounted for.**
  claim @taken == @sold + @returned + @payable + @in_doubt
  claim @in_doubt
    == @doubts.values().sum(order => order.piece.value) + @hand_payments.values().sum()
  // **Charged once, or not at all.**
  claim @sold == 0 or @sold == @price

pub Account is Bytes

// What became of the money that a customer put in. `taken` always equals `sold + returned + owed`.
pub data Receipt {
  sale: Int,
  taken: Amount,
  // The price once it's been paid in full, and otherwise 0.
  sold: Amount,
  returned: Amount,
  owed: Amount,
  // The part of `owed` that the customer may already have. Don't pay it until it's resolved.
  in_doubt: Amount,
}

pub fn Account.new(price: Price) -> Account { Account { price } }

pub fn Account.owed(self) -> Amount { @payable + @in_doubt }

pub fn Account.still_due(self) -> Amount { max(@price - @taken, 0) }

pub fn Account.receipt(self, sale: Int) -> Receipt {
  claim result.taken == result.sold + result.returned + result.owed

  Receipt {
    sale,
    taken: @taken,
    sold: @sold,
    returned: @returned,
    owed: @owed(),
    in_doubt: @in_doubt,
  }
}

pub fn Account.take_in(edit self, value: PieceValue) {
  require @taken <= max_price

  @taken += value
  @payable += value
}

pub fn Account.sell(edit self) {
  require @sold == 0, @price <= @payable

  @payable -= @price
  @sold = @price
}

// Sets a piece's value aside, so that it can't be paid again unless it's found not to have reached
// the customer.
pub fn Account.put_in_doubt(edit self, order: Order) {
  require order.piece.value <= @payable, not @doubts.has(order.ticket)

  @payable -= order.piece.value
  @in_doubt += order.piece.value
  @doubts[order.ticket] = order
}

pub fn Account.resolve(edit self, ticket: Ticket, customer_has_it: Bool) {
  order = @doubts.swap_remove(ticket) else panic("only a piece in doubt is resolved")
  value = order.piece.value
  @in_doubt -= value
  if customer_has_it { @returned += value } else { @payable += value }
}

// Sets aside all that's payable for staff to hand over, and returns that amount.
pub fn Account.start_hand_payment(edit self, ticket: Ticket) -> HandAmount {
  require @payable > 0, not @hand_payments.has(ticket)

  amount = replace(edit @payable, 0)
  @in_doubt += amount
  @hand_payments[ticket] = amount
  amount
}

pub fn Account.end_hand_payment(edit self, ticket: Ticket, was_handed_over: Bool) {
  amount = @hand_payments.swap_remove(ticket) else panic("only a payment that was started is ended")
  @in_doubt -= amount
  if was_handed_over { @returned += amount } else { @payable += amount }
}
