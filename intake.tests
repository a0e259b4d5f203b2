import ./lira { coin, note }

test "a sale is made once its price is reached" {
  var till = small_till_selling(550, [0, 0, 1])
  till.insert(note(500))
  expect till.figures() == "taken 500, sold 0, returned 0, owed 500, in doubt 0"
  till.insert(coin(100))
  expect till.figures() == "taken 600, sold 550, returned 0, owed 50, in doubt 0"
  expect till.offer(:coin, 100) == :give_back(:not_collecting)
}

test "a piece is given back if its change can't be made" {
  var till = small_till_selling(70, [2, 9, 9, 9])
  expect till.offer(:coin, 100) == :give_back(:no_change)
  expect till.acceptable_pieces() == [coin(10), coin(25), coin(50)]
}

test "a piece that goes to a cashbox is given back if it couldn't be refunded" {
  var poor = small_till_selling(5000, [0, 0, 0, 4, 1, 1])
  var rich = small_till_selling(5000, [0, 0, 0, 5, 1, 1])
  expect poor.offer(:note, 2000) == :give_back(:no_refund)
  expect rich.accepted(note(2000)).place == :cashbox(:note)
}

test "an empty till takes pieces that it can hand back, and the exact money" {
  var till = small_till_selling(3000, [])
  till.insert(note(1000))
  till.insert(note(2000))
  expect till.figures() == "taken 3000, sold 3000, returned 0, owed 0, in doubt 0"
}

test "a customer's own coins can be their change" {
  var till = small_till_selling(100, [])
  till.insert(coin(25))
  till.insert(coin(100))
  expect till.figures() == "taken 125, sold 100, returned 0, owed 25, in doubt 0"
}

test "a piece that the till doesn't take, or has no room for, is given back" {
  var till = small_till([20], box_capacity: 0)
  till.begin_sale(1, 10)
  expect till.offer(:coin, each(-10, 0, 5, 1000, Int.max_value())) == :give_back(:unknown_piece)
  expect till.offer(:coin, 10) == :give_back(:no_room)
}

test "one piece is stored at a time, and counted once" {
  var till = small_till_selling(300, [])
  order = till.accepted(coin(100))
  expect till.offer(:coin, 100) == :give_back(:busy)
  expect till.report_intake(order.ticket + 1, :stored) fails :wrong_ticket
  till.report_intake(order.ticket, :stored)
  expect till.report_intake(order.ticket, :stored) fails :wrong_ticket
  expect till.figures() == "taken 100, sold 0, returned 0, owed 100, in doubt 0"
}

test "a piece that the mechanism hands back isn't counted" {
  var till = small_till_selling(100, [])
  till.insert(coin(100), :given_back)
  expect till.figures() == "taken 0, sold 0, returned 0, owed 0, in doubt 0"
  expect till.stock.tubes[3].count == 0
}

test "a diverted piece counts toward the sale, but not as change" {
  var till = small_till_selling(300, [0, 0, 0, 2])
  till.insert(coin(100), :diverted)
  expect till.stock.coin_box.value == 100 and till.stock.tubes[3].count == 2
  expect till.accepted(coin(100)).place == :cashbox(:coin)
}

test "a refund that relied on a diverted piece is stated as owed" {
  var till = small_till_selling(5000, [])
  till.insert(note(1000), :diverted)
  expect till.offer(:coin, 100) == :give_back(:no_refund)
  till.cancel()
  expect till.pay_out().is_empty()
  expect till.figures() == "taken 1000, sold 0, returned 0, owed 1000, in doubt 0"
}

test "a piece that jams on its way in is in doubt, and the earlier ones are refunded" {
  var till = small_till_selling(1100, [])
  till.insert(coin(100))
  till.insert(note(1000), :unknown)
  expect till.pay_out() == [100]
  expect till.receipt(1)
    == Receipt { sale: 1, taken: 1100, sold: 0, returned: 100, owed: 1000, in_doubt: 1000 }
  expect till.stock.tubes[5].fault == :unsure
}

test "a cashbox that jams takes no more" {
  var till = small_till_selling(2000, [])
  till.insert(note(2000), :unknown)
  expect till.pay_out().is_empty()
  till.begin_sale(2, 2000)
  expect till.offer(:note, 2000) == :give_back(:no_room)
}
