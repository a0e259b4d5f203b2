import ./account { CardShare }
import ./lira { note }

test "a card finishes a sale that cash can't" {
  var till = part_paid()
  expect till.offer(:note, 20_000) == :give_back(:no_change)
  charge = till.start_charge(1500)
  expect charge == Charge { ticket: 2, amount: 1500 }
  expect till.status() == Status { stage: :charging, sale: 1, still_due: 1500, charge }
  expect till.offer(:coin, 100) == :give_back(:busy) and till.acceptable_pieces().is_empty()
  expect till.start_charge(1500) fails :wrong_stage

  till.report_charge(charge.ticket, :approved)
  expect till.figures() == "taken 2500 (1500), sold 2500, returned 0, owed 0, in doubt 0"
  expect till.pay_out().is_empty()
  expect till.report_charge(charge.ticket, each(ChargeOutcome.all)) fails :wrong_ticket
  expect till.start_refund(1, charge.ticket) fails :not_refundable
}

test "card money counts toward the price, and change is paid in cash" {
  var till = sample_till_selling(15_000)
  expect till.offer(:note, 10_000) == :give_back(:no_refund)
  expect till.start_charge(each(0, 15_005, -5, Int.min_value(), Int.max_value())) fails :bad_amount
  expect till.start_charge(5002) fails :rest_needs_rounding
  _ = till.charge(5200)
  expect till.status() == Status { stage: :collecting, sale: 1, still_due: 9800 }
  till.insert(note(10_000))
  expect till.pay_out().size == 2
  expect till.figures() == "taken 15200 (5200), sold 15000, returned 200, owed 0, in doubt 0"
}

test "a piece is accepted if the tubes could refund all of the cash, whatever is on cards" {
  var till = sample_till_selling(20_000)
  _ = till.charge(5000)
  for _ in 0..3 { till.insert(note(1000)) }
  expect till.offer(:note, 1000) == :give_back(:no_refund)
  till.cancel()
  expect till.pay_out().size == 30
  expect till.figures() == "taken 8000 (5000), sold 0, returned 3000, owed 5000 (5000), in doubt 0"
}

test "cards alone can pay, up to the highest price" {
  var till = sample_till_selling(10_000_000_000)
  if each(false, true) { _ = till.charge(5) }
  _ = till.charge(till.status().still_due)
  expect till.pay_out().is_empty() and till.receipt(1)?.sold == 10_000_000_000
  expect till.receipt(1)?.cards == CardShare { taken: 10_000_000_000 }
}

test "a cancel waits for the charge, and the sale stands if that completes it" {
  var till = part_paid()
  declined = till.charge(1500, :declined)
  expect till.status() == Status { stage: :collecting, sale: 1, still_due: 1500 }
  second = till.start_charge(1500).ticket
  till.cancel()
  expect till.report_charge(declined, :approved) fails :wrong_ticket

  if each(false, true) {
    till.report_charge(second, :approved)
    expect till.pay_out().is_empty()
    expect till.figures() == "taken 2500 (1500), sold 2500, returned 0, owed 0, in doubt 0"
  } else {
    till.report_charge(second, :declined)
    expect till.pay_out().size == 10
    expect till.figures() == "taken 1000, sold 0, returned 1000, owed 0, in doubt 0"
  }
}

test "a cancel holds if the charge doesn't complete the sale" {
  var till = part_paid()
  ticket = till.start_charge(1495).ticket
  till.cancel()
  till.report_charge(ticket, :approved)
  expect till.start_charge(5) fails :wrong_stage
  expect till.pay_out().size == 10
  expect till.figures() == "taken 2495 (1495), sold 0, returned 1000, owed 1495 (1495), in doubt 0"
}

test "staff can tend the stock during a charge, but not pay out its sale" {
  var till = part_paid()
  charge = till.start_charge(1500)
  till.refill(4, 5)
  expect till.count_tube(4, 35) == 0 and till.empty_cashbox(:note) == 1000
  expect till.debts().is_empty()
  expect till.pay_by_hand(1) fails :wrong_stage
  expect till.report_intake(charge.ticket, :stored) fails :wrong_ticket
  expect till.status().charge == charge
}

test "a charge whose outcome is unknown cancels the sale, and holds up nobody" {
  var till = part_paid()
  ticket = till.start_charge(1500).ticket
  if each(false, true) {
    till = Till.restore(till.snapshot())
  } else {
    till.report_charge(ticket, :unknown)
  }

  expect till.report_charge(ticket, :approved) fails :wrong_ticket
  expect till.pay_out().size == 10
  in_doubt = "taken 2500 (1500), sold 0, returned 1000, owed 1500 (1500), in doubt 1500 (1500)"
  expect till.figures() == in_doubt
  expect till.start_refund(1, ticket) fails :not_refundable

  till.begin_sale(2, 1000)
  till.insert(note(1000))
  expect till.pay_out().is_empty()
  expect till.figures(2) == "taken 1000, sold 1000, returned 0, owed 0, in doubt 0"
  expect till.figures() == in_doubt
  expect till.owed_charges(1) == [OwedCharge { ticket, amount: 1500, awaits: :finding }]
  expect till.resolve_doubt(1, ticket, customer_has_it: true) fails :wrong_ticket
  expect till.resolve_charge(each(2, 3), ticket, was_charged: false) fails :wrong_ticket

  if each(false, true) {
    till.resolve_charge(1, ticket, was_charged: false)
    expect till.figures() == "taken 2500 (1500), sold 0, returned 2500 (1500), owed 0, in doubt 0"
    expect till.debts().is_empty() and till.owed_charges(1).is_empty()
    expect till.start_refund(1, ticket) fails :not_refundable
  } else {
    till.resolve_charge(1, ticket, was_charged: true)
    expect till.figures()
      == "taken 2500 (1500), sold 0, returned 1000, owed 1500 (1500), in doubt 0"
    expect till.owed_charges(1) == [OwedCharge { ticket, amount: 1500, awaits: :refund }]
    expect till.start_refund(1, ticket).charge == Charge { ticket, amount: 1500 }
  }

  expect till.resolve_charge(1, ticket, each(false, true)) fails :wrong_ticket
}

test "a charge is owed back only once its sale can't be completed" {
  var till = sample_till_selling(2500)
  ticket = till.charge(1000)
  expect till.owed_charges(1).is_empty()
  second = till.start_charge(1500).ticket
  till.cancel()
  expect till.owed_charges(1).is_empty()
  expect till.start_refund(1, ticket) fails :wrong_stage
  expect till.resolve_charge(1, each(ticket, second, -1), was_charged: false) fails :wrong_ticket

  outcome = each(ChargeOutcome.approved, ChargeOutcome.declined)
  till.report_charge(second, outcome)
  expect till.owed_charges(1).map(charge => charge.ticket)
    == if outcome is :approved { [] } else { [ticket] }
}

test "a refund is in doubt until it's answered, and can be started again if it fails" {
  var till = sample_till_selling(10_000)
  ticket = till.charge(5000)
  expect till.start_refund(1, ticket) fails :wrong_stage
  till.insert(note(1000))
  till.cancel()
  expect till.pay_out().size == 10
  owed = "taken 6000 (5000), sold 0, returned 1000, owed 5000 (5000), in doubt"
  expect till.figures() == "{owed} 0"
  expect till.pay_by_hand(1) fails :nothing_payable
  expect till.resume_payout(1) fails :nothing_payable

  first = till.start_refund(1, ticket)
  expect first.charge == Charge { ticket, amount: 5000 } and till.figures() == "{owed} 5000 (5000)"
  expect till.start_refund(1, ticket) fails :not_refundable
  till.report_refund(1, first.ticket, was_refunded: false)
  expect till.figures() == "{owed} 0"

  second = till.start_refund(1, ticket).ticket
  till = Till.restore(till.snapshot())
  expect till.debts().map(debt => debt.sale) == [1] and till.figures() == "{owed} 5000 (5000)"
  expect till.owed_charges(1) == [OwedCharge { ticket, amount: 5000, awaits: :answer(second) }]
  expect till.report_refund(1, each(first.ticket, ticket, -1), true) fails :wrong_ticket
  till.report_refund(1, second, was_refunded: true)
  expect till.figures() == "taken 6000 (5000), sold 0, returned 6000 (5000), owed 0, in doubt 0"
  expect till.debts().is_empty()
  expect till.report_refund(1, second, each(false, true)) fails :wrong_ticket
  expect till.start_refund(1, each(ticket, second, -1)) fails :not_refundable
}

test "each charge is refunded by itself, and staff pay only the cash" {
  var till = sample_till_selling(5000)
  first = till.charge(1000)
  second = till.charge(2000)
  till.insert(note(1000))
  till.cancel()
  expect till.pay_out([:stuck]).size == 1
  owed = "taken 4000 (3000), sold 0, returned 0, owed 4000 (3000), in doubt"
  expect till.figures() == "{owed} 0"

  payment = till.pay_by_hand(1)
  small = till.start_refund(1, first)
  large = till.start_refund(1, second)
  expect payment.amount == 1000 and small.charge.amount == 1000 and large.charge.amount == 2000
  expect till.figures() == "{owed} 4000 (3000)"
  expect till.report_hand_payment(1, small.ticket, was_handed_over: true) fails :wrong_ticket
  expect till.report_refund(1, payment.ticket, was_refunded: true) fails :wrong_ticket

  till.report_hand_payment(1, payment.ticket, was_handed_over: true)
  till.report_refund(1, large.ticket, was_refunded: true)
  till.report_refund(1, small.ticket, was_refunded: false)
  expect till.figures()
    == "taken 4000 (3000), sold 0, returned 3000 (2000), owed 1000 (1000), in doubt 0"
  expect till.debts().map(debt => debt.sale) == [1]
  expect till.owed_charges(1) == [OwedCharge { ticket: first, amount: 1000, awaits: :refund }]
}

test "a jam cancels the sale, and its charge is refunded without waiting for the note" {
  var till = sample_till_selling(2500)
  ticket = till.charge(1500)
  till.insert(note(1000), :unknown)
  expect till.figures() == "taken 2500 (1500), sold 0, returned 0, owed 2500 (1500), in doubt 1000"
  till.report_refund(1, till.start_refund(1, ticket).ticket, was_refunded: true)
  expect till.figures()
    == "taken 2500 (1500), sold 0, returned 1500 (1500), owed 1000, in doubt 1000"
}

test "a charge isn't refunded while a cancel waits for the note that completes the sale" {
  var till = sample_till_selling(2500)
  ticket = till.charge(1500)
  order = till.accepted(note(1000))
  till.cancel()
  expect till.start_refund(1, ticket) fails :wrong_stage
  till.report_intake(order.ticket, :stored)
  expect till.start_refund(1, ticket) fails :not_refundable
  expect till.figures() == "taken 2500 (1500), sold 2500, returned 0, owed 0, in doubt 0"
}
