import ./lira { coin, note }

test "change is paid, and money paid in is the next customer's change" {
  var till = owing_change()
  expect till.pay_out() == [100, 50]
  expect till.figures() == "taken 1000, sold 850, returned 150, owed 0, in doubt 0"
  expect till.begin_sale(1, 1000) fails :sale_number_in_use

  till.begin_sale(2, 1000)
  till.insert(note(2000))
  expect till.pay_out() == [1000] and till.receipt(1) is none
}

test "a scarce coin is kept if other coins can pay the change" {
  var till = owing_change([10, 10, 10, 2])
  expect till.pay_out() == [50, 50, 50]
}

test "coins in a hopper's large reserve are kept if other coins can pay the change" {
  var till = Till.new(Setup {
    tubes: [
      TubeSetup { piece: coin(100), capacity: 500, reserve: 200, refill_to: 300 },
      TubeSetup { piece: coin(50), capacity: 500, reserve: 20, refill_to: 300 },
    ],
    cashbox_pieces: [note(2000)],
    coin_box_capacity: 0,
    note_box_capacity: 600,
  })

  till.refill(0, 100)
  till.refill(1, 300)
  till.begin_sale(1, 1000)
  till.insert(note(2000))
  expect till.pay_out() == List.filled(20, 50)
}

test "change is planned afresh around an empty or stuck tube" {
  var till = owing_change()
  expect till.pay_out([:dispensed, each(:empty, :stuck)]) == [100, 50, 25, 25]
  expect till.figures() == "taken 1000, sold 850, returned 150, owed 0, in doubt 0"
}

test "what can't be paid after a jam is stated as owed, and isn't forgotten" {
  var till = owing_change([0, 1, 1, 1])
  expect till.pay_out([:stuck]) == [100, 50, 25]
  till.begin_sale(2, 100)
  expect till.figures() == "taken 1000, sold 850, returned 75, owed 75, in doubt 0"
}

test "a piece with an unknown outcome isn't paid again, but the rest of the change is paid" {
  var till = owing_change()
  expect till.pay_out([:unknown]) == [100, 50]
  expect till.receipt(1)
    == Receipt { sale: 1, taken: 1000, sold: 850, returned: 50, owed: 100, in_doubt: 100 }
}

test "an order is given once, and answered once" {
  var till = owing_change()
  first = till.ordered()
  expect till.next_payout() fails :wrong_stage
  till.report_payout(first.ticket, :dispensed)
  _ = till.ordered()
  expect till.report_payout(first.ticket, each(PayoutOutcome.all)) fails :wrong_ticket
}

test "a fault that's reported during a payout outlasts it" {
  var till = owing_change()
  order = till.ordered()
  till.report_fault(order.place, :stuck)
  till.report_payout(order.ticket, :dispensed)
  expect till.stock.tubes[3].fault == :stuck
}

test "a payout can be stopped between pieces" {
  var till = owing_change()
  order = till.ordered()
  expect till.stop_payout() fails :wrong_stage
  till.report_payout(order.ticket, :dispensed)
  expect till.stop_payout().owed == 50
  expect till.next_payout() fails :wrong_stage
}
