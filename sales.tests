import ./lira { coin, note }

test "a sale needs an idle till, and a price that can be paid" {
  var till = small_till([])
  expect till.begin_sale(1, each(-5, 0, 10_000_000_005)) fails :bad_price
  expect till.begin_sale(1, 1299) fails :price_needs_rounding
  till.begin_sale(1, 1295)
  expect till.begin_sale(2, 100) fails :wrong_stage
}

test "a canceled sale is refunded, in other pieces if it has to be" {
  var till = small_till_selling(5000, [0, 0, 0, 0, 10, 10])
  till.insert(note(2000))
  till.cancel()
  expect till.pay_out() == [1000, 1000]
  expect till.figures() == "taken 2000, sold 0, returned 2000, owed 0, in doubt 0"
}

test "a cancel waits for the piece that's being stored" {
  var till = small_till_selling(200, [])
  order = till.accepted(coin(100))
  till.cancel()
  till.report_intake(order.ticket, :stored)
  expect till.pay_out() == [100]
  expect till.figures() == "taken 100, sold 0, returned 100, owed 0, in doubt 0"
}

test "a cancel that came during storing holds, whatever becomes of the piece" {
  var till = small_till_selling(300, [0, 0, 0, 5])
  till.insert(coin(50))
  order = till.accepted(coin(100))
  for _ in 0..each(1, 2) { till.cancel() }
  till.report_fault(:tube(0), :stuck)
  outcome = each(IntakeOutcome.all)
  till.report_intake(order.ticket, outcome)
  expect till.offer(:coin, 100) == :give_back(:not_collecting)
  expect till.pay_out().sum() == if outcome is :stored | :diverted { 150 } else { 50 }
}

test "a cancel is too late if the last piece has been accepted" {
  var till = small_till_selling(20_000, [])
  order = till.accepted(note(20_000))
  till.cancel()
  till.report_intake(order.ticket, :stored)
  expect till.cancel() fails :wrong_stage
  expect till.pay_out().is_empty()
  expect till.figures() == "taken 20000, sold 20000, returned 0, owed 0, in doubt 0"
}
