import ./lira { coin, note, small_setup, tube }

fn stock_of(counts: [Count]) -> Stock {
  var stock = Stock.new(small_setup(box_capacity: 1))
  for at, count in counts { stock.tubes[at].count = count }
  stock
}

test "a piece goes to its own tube, where it can be paid out again" {
  stock = stock_of([])
  expect stock.place_for(note(500)) == :tube(4)
  expect not stock.can_pay(500)
  expect stock.with_piece(note(500), :tube(4)).can_pay(500)
}

test "a 5 TL coin isn't sent to the tube for 5 TL notes, and a cashbox pays nothing" {
  stock = stock_of([])
  expect stock.place_for(coin(500)) == :cashbox(:coin)
  after = stock.with_piece(coin(500), :cashbox(:coin))
  expect after.coin_box == Cashbox { capacity: 1, count: 1, value: 500 }
  expect not after.can_pay(500)
}

test "of two tubes for a piece, the emptier gets it" {
  var stock = Stock.new(Setup { ..small_setup(), tubes: [tube(coin(100)), tube(coin(100))] })
  stock.tubes[0].count = 1
  expect stock.place_for(coin(100)) == :tube(1)
  expect stock.pieces.count(piece => piece == coin(100)) == 1
}

test "a tube that's full, faulty or diverting is passed over for the cashbox" {
  var stock = stock_of([20, 0, 0])
  stock.tubes[1].fault = each(Fault.all)
  stock.tubes[2].is_diverting = true
  expect stock.place_for(each(coin(10), coin(25), coin(50))) == :cashbox(:coin)
}

test "a cashbox that's full or jammed takes nothing" {
  var stock = stock_of([]).with_piece(note(2000), :cashbox(:note))
  stock.coin_box.is_jammed = true
  expect stock.place_for(note(2000)) is none and stock.place_for(coin(500)) is none
}

test "a faulty tube isn't relied on, but a diverting one is" {
  var stock = stock_of([0, 0, 5, 5])
  stock.tubes[2].is_diverting = true
  stock.tubes[3].fault = each(Fault.all)
  expect stock.can_pay(250) and not stock.can_pay(300)
}

test "the largest piece of the plan is paid first" {
  expect stock_of([9, 9, 9, 9]).next_tube(160) == 3
  expect stock_of([9, 9, 9, 9]).next_tube(30) == 0
  expect stock_of([9, 9, 9, 9]).next_tube(5) is none
}

test "scarce notes are spared too, even in a tube that's diverting" {
  var stock = stock_of([0, 0, 0, 0, 10, 5])
  stock.tubes[5].is_diverting = each(false, true)
  expect stock.next_tube(1000) == 5
  stock.tubes[5].count = 4
  expect stock.next_tube(1000) == 4
}
