import ./lira { coin }

test "the status follows a sale" {
  var till = small_till_selling(150, [0, 0, 1])
  till.insert(coin(100))
  expect till.status() == Status { stage: :collecting, sale: 1, still_due: 50 }
  intake = till.accepted(coin(100))
  expect till.status() == Status { stage: :storing, sale: 1, still_due: 50 }
  till.report_intake(intake.ticket, :stored)
  expect till.status() == Status { stage: :paying, sale: 1, still_due: 0 }
  payout = till.ordered()
  expect till.status() == Status { stage: :dispensing, sale: 1, still_due: 0 }
  till.report_payout(payout.ticket, :dispensed)
  _ = till.pay_out()
  expect till.status() == Status { stage: :idle, sale: none, still_due: 0 }
}
