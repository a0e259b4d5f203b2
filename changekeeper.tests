import ./lira { coin, note, small_setup }

// The counts are of 10, 25 and 50 kuruş, and 1, 5 and 10 TL.
fn till_with(counts: [Int], box_capacity: Count = 50) -> Till {
  var till = Till.new(small_setup(box_capacity))
  for tube, count in counts { _ = till.count_tube(tube, count) }
  till
}

// Begins sale number 1.
fn selling(price: Int, counts: [Int]) -> Till {
  var till = till_with(counts)
  till.begin_sale(1, price)
  till
}

fn Till.accepted(edit self, piece: Piece) -> Order {
  :accept(order) = @offer(piece.form, piece.value) else panic("the piece was given back")
  order
}

fn Till.insert(edit self, piece: Piece, outcome: IntakeOutcome = :stored) {
  order = @accepted(piece)
  @report_intake(order.ticket, outcome)
}

// Returns what the sale has taken, sold and returned, and what it owes.
fn Till.figures(self, sale: Int = 1) -> (Int, Int, Int, Int) {
  receipt = @receipt(sale) else panic("there's no such sale")
  (receipt.taken, receipt.sold, receipt.returned, receipt.owed)
}

test "a sale is made once its price is reached" {
  var till = selling(550, [0, 0, 1])
  till.insert(note(500))
  expect till.figures() == (500, 0, 0, 500)
  till.insert(coin(100))
  expect till.figures() == (600, 550, 0, 50)
  expect till.offer(:coin, 100) == :give_back(:not_collecting)
}

test "a piece is given back if its change can't be made" {
  var till = selling(70, [2, 9, 9, 9])
  expect till.offer(:coin, 100) == :give_back(:no_change)
  expect till.acceptable_pieces() == [coin(10), coin(25), coin(50)]
}

test "a piece that goes to a cashbox is given back if it couldn't be refunded" {
  var poor = selling(5000, [0, 0, 0, 4, 1, 1]), rich = selling(5000, [0, 0, 0, 5, 1, 1])
  expect poor.offer(:note, 2000) == :give_back(:no_refund)
  expect rich.accepted(note(2000)).place == :cashbox(:note)
}

test "an empty till takes pieces that it can hand back, and the exact money" {
  var till = selling(3000, [])
  till.insert(note(1000))
  till.insert(note(2000))
  expect till.figures() == (3000, 3000, 0, 0)
}

test "a customer's own coins can be their change" {
  var till = selling(100, [])
  till.insert(coin(25))
  till.insert(coin(100))
  expect till.figures() == (125, 100, 0, 25)
}

test "a piece that the till doesn't take, or has no room for, is given back" {
  var till = till_with([20], box_capacity: 0)
  till.begin_sale(1, 10)
  expect till.offer(:coin, each(-10, 0, 5, 1000, Int.max_value())) == :give_back(:unknown_piece)
  expect till.offer(:coin, 10) == :give_back(:no_room)
}

test "one piece is stored at a time, and counted once" {
  var till = selling(300, [])
  order = till.accepted(coin(100))
  expect till.offer(:coin, 100) == :give_back(:busy)
  expect till.report_intake(order.ticket + 1, :stored) fails :wrong_ticket
  till.report_intake(order.ticket, :stored)
  expect till.report_intake(order.ticket, :stored) fails :wrong_ticket
  expect till.figures() == (100, 0, 0, 100)
}

test "a piece that the mechanism hands back isn't counted" {
  var till = selling(100, [])
  till.insert(coin(100), :given_back)
  expect till.figures() == (0, 0, 0, 0) and till.stock.tubes[3].count == 0
}

test "a sale needs an idle till, and a price that can be paid" {
  var till = till_with([])
  expect till.begin_sale(1, each(-5, 0, 10_000_000_005)) fails :bad_price
  expect till.begin_sale(1, 1299) fails :price_needs_rounding
  till.begin_sale(1, 1295)
  expect till.begin_sale(2, 100) fails :wrong_stage
}
