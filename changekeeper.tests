// The tills that the parts' tests start from, and the steps that they take, followed by the tests
// of changekeeper.stet's own calls. A till that's given a sale here has sale number 1.

import ./lira { coin, note, sample_setup, small_setup }

// The counts are of 10, 25 and 50 kuruş, and 1, 5 and 10 TL.
fn small_till(counts: [Int], box_capacity: Count = 50) -> Till {
  var till = Till.new(small_setup(box_capacity))
  for tube, count in counts { _ = till.count_tube(tube, count) }
  till
}

fn small_till_selling(price: Int, counts: [Int]) -> Till {
  var till = small_till(counts)
  till.begin_sale(1, price)
  till
}

// A small till's sale has been paid with 10 TL, and is due 1.50 TL.
fn owing_change(counts: [Int] = [10, 10, 10, 10]) -> Till {
  var till = small_till_selling(850, counts)
  till.insert(note(1000))
  till
}

// A small till's sale is owed 1 TL that's in doubt under this ticket, and 50 kuruş that the till
// couldn't pay.
fn with_debt() -> (Till, Ticket) {
  var till = owing_change([0, 0, 1, 1])
  order = till.ordered()
  till.report_payout(order.ticket, :unknown)
  expect till.pay_out([:stuck]) == [50]
  (till, order.ticket)
}

// The sample checkout's till holds thirty 1 TL coins and nothing else.
fn sample_till_selling(price: Int) -> Till {
  var till = Till.new(sample_setup())
  _ = till.count_tube(4, 30)
  till.begin_sale(1, price)
  till
}

// The sample till's sale is for 25 TL, and a 10 TL note is stored.
fn part_paid() -> Till {
  var till = sample_till_selling(2500)
  till.insert(note(1000))
  till
}

// The sample till has failed on the first of its sale's three coins of change.
fn owing_three_lira(outcome: PayoutOutcome = :stuck) -> Till {
  var till = sample_till_selling(700)
  till.insert(note(1000))
  expect till.pay_out([outcome]) == [100]
  till
}

fn Till.accepted(edit self, piece: Piece) -> Order {
  :accept(order) = @offer(piece.form, piece.value) else panic("the piece was given back")
  order
}

fn Till.insert(edit self, piece: Piece, outcome: IntakeOutcome = :stored) {
  order = @accepted(piece)
  @report_intake(order.ticket, outcome)
}

fn Till.charge(edit self, amount: Int, outcome: ChargeOutcome = :approved) -> Ticket {
  ticket = @start_charge(amount).ticket
  @report_charge(ticket, outcome)
  ticket
}

fn Till.ordered(edit self) -> Order {
  :dispense(order) = @next_payout() else panic("nothing was to be paid")
  order
}

// Pays out to the end, and returns the values of the pieces that were ordered. The first orders
// have these outcomes, and the rest are dispensed.
fn Till.pay_out(edit self, outcomes: [PayoutOutcome] = []) -> List<Int> {
  var values = List<Int>()
  while @next_payout() is :dispense(order) {
    @report_payout(order.ticket, outcomes.get(values.size) else :dispensed)
    values.push(order.piece.value)
  }

  values
}

// Returns a receipt's figures, with the cards' share of each in brackets unless it's 0.
fn Till.figures(self, sale: Int = 1) -> Text {
  receipt = @receipt(sale) else panic("there's no such sale")
  [
    "taken {with_share(receipt.taken, receipt.cards.taken)}",
    "sold {receipt.sold}",
    "returned {with_share(receipt.returned, receipt.cards.returned)}",
    "owed {with_share(receipt.owed, receipt.cards.owed)}",
    "in doubt {with_share(receipt.in_doubt, receipt.cards.in_doubt)}",
  ].join(", ")
}

fn with_share(whole: Int, share: Int) -> Text {
  if share == 0 { "{whole}" } else { "{whole} ({share})" }
}

test "a tube that reports a fault isn't counted on for change" {
  var till = small_till_selling(50, [0, 0, 5])
  expect till.report_fault(:tube(each(-1, 6)), :stuck) fails :no_such_tube
  till.report_fault(:tube(2), :stuck)
  expect till.offer(:coin, 100) == :give_back(:no_change)
}
