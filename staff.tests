import ./lira { coin, note }

test "staff are asked for a particular refill once a tube is below its reserve" {
  var till = owing_change([10, 6, 4, 4, 10, 10])
  expect till.requests().is_empty()
  expect till.pay_out() == [100, 25, 25]
  expect till.requests() == [:refill(Refill { tube: 3, piece: coin(100), add: 7 })]
  till.refill(3, 7)
  expect till.requests().is_empty() and till.tube_count(3) == 10
}

test "a tube with no reserve is asked for once it's empty, if it's meant to be stocked" {
  var till = Till.new(Setup {
    tubes: [
      TubeSetup { piece: coin(100), capacity: 80, reserve: 0, refill_to: 40 },
      TubeSetup { piece: coin(50), capacity: 80, reserve: 0, refill_to: 0 },
    ],
    cashbox_pieces: [note(1000)],
    coin_box_capacity: 0,
    note_box_capacity: 600,
  })

  till.refill(0, 1)
  expect till.requests().is_empty()
  till.begin_sale(1, 900)
  till.insert(note(1000))
  expect till.pay_out() == [100]
  expect till.requests() == [:refill(Refill { tube: 0, piece: coin(100), add: 40 })]
  till.refill(0, 1)
  expect till.requests().is_empty()
}

test "a failed tube has to be counted, which shows what was missing" {
  var till = owing_change([10, 10, 10, 10, 10, 10])
  _ = till.pay_out([:empty])
  inspection = Inspection { tube: 3, piece: coin(100), fault: :empty, expected: 10, refill_to: 10 }
  expect till.requests() == [:inspect(inspection)]
  expect till.refill(3, 5) fails :needs_counting
  expect till.count_tube(3, 0) == -10
  expect till.requests() == [:refill(Refill { tube: 3, piece: coin(100), add: 10 })]
}

test "a failed tube stays out of service through other work, until it's counted" {
  var till = owing_change([10, 0, 10, 10])
  till.report_fault(:tube(0), each(Fault.all))
  _ = till.stop_payout()
  for form in Form.all { _ = till.empty_cashbox(form) }
  _ = till.count_tube(2, 9)
  till.refill(3, 1)
  _ = till.pay_by_hand(1)
  till = Till.restore(till.snapshot())

  till.begin_sale(2, 90)
  expect till.offer(:coin, 100) == :give_back(:no_change)
  _ = till.count_tube(0, 10)
  till.insert(coin(100))
  expect till.pay_out() == [10] and till.tube_count(0) == 9
}

test "a diverting tube takes pieces again once it's counted" {
  var till = small_till_selling(300, [10, 10, 10, 10, 10, 10])
  till.insert(coin(100), :diverted)
  expect till.requests() is [:inspect(Inspection { tube: 3, fault: none, .. })]
  expect till.count_tube(3, 10) == 0
  expect till.accepted(coin(100)).place == :tube(3)
}

test "a cashbox is asked for when it's nearly full, or jammed" {
  var till = small_till([20, 10, 10, 10, 10, 10], box_capacity: 10)
  till.begin_sale(1, 1000)
  for _ in 0..8 { till.insert(coin(10)) }
  expect till.requests().is_empty()
  till.insert(coin(10))
  till.report_fault(:cashbox(:note), :stuck)
  expect till.requests() == [:empty_cashbox(:coin), :empty_cashbox(:note)]
  expect till.empty_cashbox(:coin) == 90 and till.empty_cashbox(:note) == 0
  expect till.requests().is_empty()
}

test "a cashbox's value is what has gone into it since it was last emptied" {
  var till = small_till_selling(4600, [0, 0, 0, 10, 10, 10])
  till.insert(coin(500))
  till.insert(note(2000), each(:stored, :diverted))
  expect till.empty_cashbox(:note) == 2000
  till.insert(coin(100), :diverted)
  till.insert(note(2000))
  expect till.empty_cashbox(:note) == 2000 and till.empty_cashbox(:coin) == 600
  expect till.empty_cashbox(each(Form.all)) == 0
}

test "a count that a tube can't hold is refused" {
  var till = small_till([15])
  expect till.refill(0, each(-1, 6, Int.max_value())) fails :bad_count
  expect till.count_tube(0, each(-1, 21)) fails :bad_count
  expect till.refill(6, 1) fails :no_such_tube
  expect till.count_tube(-1, 1) fails :no_such_tube
}

test "staff can't change the stock under a moving piece" {
  var till = if each(true, false) { owing_change() } else { small_till_selling(100, []) }
  if till.offer(:coin, 100) is :give_back(_) { _ = till.ordered() }
  expect till.refill(3, 1) fails :wrong_stage
  expect till.count_tube(3, 0) fails :wrong_stage
  expect till.empty_cashbox(:coin) fails :wrong_stage
}
