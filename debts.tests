import ./lira { coin, note }

// Returns each debt's sale, what it's owed, and how much of that is in doubt.
fn Till.listed_debts(self) -> List<(Int, Int, Int)> {
  @debts().map(debt => (debt.sale, debt.owed, debt.in_doubt))
}

test "the till pays a debt after a refill, but not the part in doubt" {
  var (till, ticket) = with_debt()
  for tube in 0..4 { _ = till.count_tube(tube, 10) }
  till.resume_payout(1)
  expect till.pay_out() == [50]
  expect till.resume_payout(1) fails :nothing_payable
  expect till.doubts(1) == [Order { ticket, piece: coin(100), place: :tube(3) }]

  till.resolve_doubt(1, ticket, customer_has_it: false)
  till.resume_payout(1)
  expect till.pay_out() == [100] and till.debts().is_empty()
}

test "staff pay a debt once, and not the part in doubt" {
  var (till, ticket) = with_debt()
  till.begin_sale(2, 100)
  expect till.debts().map(debt => (debt.sale, debt.owed)) == [(1, 150)]
  payment = till.pay_by_hand(1)
  expect payment.amount == 50
  expect till.pay_by_hand(each(1, 3)) fails :nothing_payable
  till.report_hand_payment(1, payment.ticket, was_handed_over: true)

  till.resolve_doubt(1, ticket, customer_has_it: true)
  expect till.resolve_doubt(1, ticket, customer_has_it: false) fails :wrong_ticket
  expect till.figures() == "taken 1000, sold 850, returned 150, owed 0, in doubt 0"
}

test "a late answer that a piece never came out lets the payout under way make it up" {
  var till = owing_change()
  order = till.ordered()
  till.report_payout(order.ticket, :unknown)
  till.resolve_doubt(1, order.ticket, customer_has_it: false)
  expect till.pay_out() == [50, 50, 50]
}

test "a sale that's under way isn't a debt, and its moving piece isn't a doubt" {
  var till = owing_change()
  order = till.ordered()
  expect till.debts().is_empty() and till.doubts(1).is_empty()
  expect till.pay_by_hand(1) fails :wrong_stage
  expect till.resume_payout(1) fails :wrong_stage
  expect till.resolve_doubt(1, each(order.ticket, -1), false) fails :wrong_ticket
}

test "a sale that the till doesn't know has nothing in doubt" {
  var (till, ticket) = with_debt()
  expect till.doubts(2).is_empty() and till.acceptable_pieces().is_empty()
  expect till.resolve_doubt(2, ticket, customer_has_it: false) fails :wrong_ticket
}

test "staff can't pay out a customer's credit while a piece is being stored" {
  var till = small_till_selling(300, [])
  till.insert(coin(100))
  _ = till.accepted(coin(100))
  expect till.pay_by_hand(1) fails :wrong_stage
}

test "a debt is paid by hand once staff say so" {
  var till = owing_three_lira()
  expect till.figures() == "taken 1000, sold 700, returned 0, owed 300, in doubt 0"
  expect till.listed_debts() == [(1, 300, 0)]
  payment = till.pay_by_hand(1)
  expect payment.amount == 300 and till.listed_debts() == [(1, 300, 300)]

  till.report_hand_payment(1, payment.ticket, was_handed_over: true)
  expect till.report_hand_payment(1, payment.ticket, each(false, true)) fails :wrong_ticket
  expect till.figures() == "taken 1000, sold 700, returned 300, owed 0, in doubt 0"
  expect till.listed_debts().is_empty()
}

test "a payment by hand that a power cut interrupted is still owed" {
  var till = owing_three_lira()
  payment = till.pay_by_hand(1)
  till = Till.restore(till.snapshot())
  expect till.listed_debts() == [(1, 300, 300)] and till.hand_payments(1) == [payment]
  expect till.pay_by_hand(1) fails :nothing_payable
  expect till.resume_payout(1) fails :nothing_payable

  till.report_hand_payment(1, payment.ticket, was_handed_over: false)
  expect till.listed_debts() == [(1, 300, 0)] and till.hand_payments(1).is_empty()
  _ = till.count_tube(4, 30)
  till.resume_payout(1)
  expect till.pay_out() == [100, 100, 100]
  expect till.figures() == "taken 1000, sold 700, returned 300, owed 0, in doubt 0"
}

test "what becomes payable during a payment by hand is paid under another ticket" {
  var till = owing_three_lira(:unknown)
  expect till.listed_debts() == [(1, 300, 100)]
  first = till.pay_by_hand(1)
  expect first.amount == 200 and till.listed_debts() == [(1, 300, 300)]
  till.resolve_doubt(1, till.doubts(1)[0].ticket, customer_has_it: false)
  expect till.listed_debts() == [(1, 300, 200)]
  second = till.pay_by_hand(1)
  expect second.amount == 100 and second.ticket != first.ticket
  expect till.listed_debts() == [(1, 300, 300)] and till.hand_payments(1) == [first, second]

  till.report_hand_payment(1, first.ticket, was_handed_over: true)
  till.report_hand_payment(1, second.ticket, was_handed_over: false)
  expect till.figures() == "taken 1000, sold 700, returned 200, owed 100, in doubt 0"
  expect till.listed_debts() == [(1, 100, 0)]
}

test "a payout covers a payment by hand only once staff say that it wasn't handed over" {
  var till = owing_three_lira(:unknown)
  piece = till.doubts(1)[0]
  payment = till.pay_by_hand(1)
  expect till.report_hand_payment(1, piece.ticket, each(false, true)) fails :wrong_ticket
  till.resolve_doubt(1, piece.ticket, customer_has_it: false)
  _ = till.count_tube(4, 30)
  till.resume_payout(1)
  order = till.ordered()

  was_handed_over = each(false, true)
  till.report_hand_payment(1, payment.ticket, was_handed_over)
  till.report_payout(order.ticket, :dispensed)
  expect till.pay_out().sum() == if was_handed_over { 0 } else { 200 }
  expect till.figures() == "taken 1000, sold 700, returned 300, owed 0, in doubt 0"
}

test "a payment by hand holds up no other customer, and no mechanism answers for it" {
  var till = owing_three_lira()
  ticket = till.pay_by_hand(1).ticket
  till.begin_sale(2, 1000)
  till.insert(note(1000))
  expect till.pay_out().is_empty()
  expect till.figures(2) == "taken 1000, sold 1000, returned 0, owed 0, in doubt 0"

  expect till.report_payout(ticket, :dispensed) fails :wrong_ticket
  expect till.resolve_doubt(1, ticket, customer_has_it: true) fails :wrong_ticket
  expect till.report_hand_payment(each(2, 3), ticket, true) fails :wrong_ticket
  expect till.listed_debts() == [(1, 300, 300)]
  till.report_hand_payment(1, ticket, was_handed_over: true)
  expect till.figures() == "taken 1000, sold 700, returned 300, owed 0, in doubt 0"
  expect till.listed_debts().is_empty()
}

test "staff can start to pay by hand while another customer's note is being stored" {
  var till = owing_three_lira()
  till.begin_sale(2, 1000)
  order = till.accepted(note(1000))
  payment = till.pay_by_hand(1)
  expect till.report_intake(payment.ticket, :stored) fails :wrong_ticket
  if each(false, true) {
    till = Till.restore(till.snapshot())
    expect till.doubts(2) == [order]
  } else {
    till.report_intake(order.ticket, :stored)
    expect till.figures(2) == "taken 1000, sold 1000, returned 0, owed 0, in doubt 0"
  }

  expect till.hand_payments(1) == [payment]
}
