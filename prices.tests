import ./lira { note }

test "a sale goes on collecting at a lower price" {
  var till = part_paid()
  till.change_price(1, 2000)
  expect till.status() == Status { stage: :collecting, sale: 1, still_due: 1000 }
  till.insert(note(1000))
  expect till.pay_out().is_empty()
  expect till.figures() == "taken 2000, sold 2000, returned 0, owed 0, in doubt 0"
}

test "a price that's been reached sells the sale at once, and for good" {
  var till = part_paid()
  till.insert(note(1000))
  (price, coins) = each((1700, 3), (2000, 0))
  till.change_price(1, price)
  expect till.change_price(1, each(2500, price)) fails :sale_not_open
  expect till.cancel() fails :wrong_stage
  expect till.pay_out().size == coins
  expect till.change_price(1, 2500) fails :sale_not_open
  expect till.figures() == "taken 2000, sold {price}, returned {100 * coins}, owed 0, in doubt 0"
}

test "pieces are accepted by the latest price" {
  var till = sample_till_selling(2500)
  expect till.acceptable_pieces().has(note(5000))
  till.change_price(1, 6000)
  expect not till.acceptable_pieces().has(note(5000))
  expect till.offer(:note, 5000) == :give_back(:no_refund)
  till.change_price(1, 4000)
  till.insert(note(5000))
  expect till.pay_out().size == 10
  expect till.figures() == "taken 5000, sold 4000, returned 1000, owed 0, in doubt 0"
}

// Sale number 1 is for 50 TL, and has taken 20 TL by card and a 10 TL note.
fn split_paid() -> Till {
  var till = sample_till_selling(5000)
  _ = till.charge(2000)
  till.insert(note(1000))
  till
}

test "charges are started by the latest price" {
  var till = split_paid()
  till.change_price(1, 4000)
  expect till.status().still_due == 1000
  expect till.start_charge(2000) fails :bad_amount
  _ = till.charge(1000)
  expect till.pay_out().is_empty()
  expect till.figures() == "taken 4000 (3000), sold 4000, returned 0, owed 0, in doubt 0"
}

test "card money counts toward a new price, and the change is cash" {
  var till = split_paid()
  (price, coins) = each((2800, 2), (2000, 10))
  till.change_price(1, price)
  expect till.owed_charges(1).is_empty() and till.pay_out().size == coins
  expect till.figures()
    == "taken 3000 (2000), sold {price}, returned {100 * coins}, owed 0, in doubt 0"
}

test "a price below the charges is refused, so that card money never comes out as cash" {
  var till = split_paid()
  before = till.snapshot()
  expect till.change_price(1, each(1995, 1900, 5)) fails :price_below_charges
  expect till.snapshot() == before

  till.cancel()
  expect till.pay_out().size == 10
  expect till.owed_charges(1) == [OwedCharge { ticket: 1, amount: 2000, awaits: :refund }]
}

test "a price is refused until its change can be paid" {
  var till = part_paid()
  before = till.snapshot()
  expect till.change_price(1, 750) fails :no_change
  expect till.snapshot() == before

  till.refill(3, 1)
  till.change_price(1, 750)
  expect till.pay_out().size == 3
  expect till.figures() == "taken 1000, sold 750, returned 250, owed 0, in doubt 0"
}

test "a failed tube rules out only the prices that need change" {
  var till = part_paid()
  till.report_fault(:tube(4), :stuck)
  expect till.change_price(1, 900) fails :no_change
  for price in [10_000_000_000, 1005, 1000] { till.change_price(1, price) }
  expect till.pay_out().is_empty()
  expect till.figures() == "taken 1000, sold 1000, returned 0, owed 0, in doubt 0"
}

test "a new price needs a first one's limits, its sale's number, and nothing under way" {
  var till = sample_till_selling(2500)
  before = till.snapshot()
  for price in [0, -5, 10_000_000_005, Int.min_value(), Int.max_value()] {
    expect till.change_price(1, price) fails :bad_price
  }

  expect till.change_price(1, 1299) fails :price_needs_rounding
  expect till.change_price(2, 2000) fails :sale_not_open
  till.change_price(1, 2500)
  expect till.snapshot() == before and till.status().still_due == 2500

  order = till.accepted(note(1000))
  expect till.change_price(1, 2000) fails :wrong_stage
  till.report_intake(order.ticket, :stored)
  expect till.status().still_due == 1500

  charge = till.start_charge(1500)
  expect till.change_price(1, 2000) fails :wrong_stage
  till.report_charge(charge.ticket, :declined)
  expect till.status().still_due == 1500

  till.cancel()
  expect till.change_price(1, each(2000, 1000)) fails :sale_not_open
  expect till.pay_out().size == 10
  expect till.figures() == "taken 1000, sold 0, returned 1000, owed 0, in doubt 0"
}

test "a canceled sale's price reaches neither its debt nor the next sale" {
  var till = part_paid()
  till.cancel()
  _ = till.stop_payout()
  if each(false, true) { till.begin_sale(2, 2000) } else { till.resume_payout(1) }
  before = till.snapshot()
  expect till.change_price(1, 1000) fails :sale_not_open
  expect till.snapshot() == before
}

test "a new price lasts through a restart" {
  var till = part_paid()
  till.change_price(1, 3000)
  till = Till.restore(till.snapshot())
  expect till.status() == Status { stage: :collecting, sale: 1, still_due: 2000 }
  till.cancel()
  expect till.pay_out().size == 10
  expect till.figures() == "taken 1000, sold 0, returned 1000, owed 0, in doubt 0"
}
