import ./lira { coin, note, sample_setup, small_setup }

// The counts are of 10, 25 and 50 kuruş, and 1, 5 and 10 TL.
fn small_till(counts: [Int], box_capacity: Count = 50) -> Till {
  var till = Till.new(small_setup(box_capacity))
  for tube, count in counts { _ = till.count_tube(tube, count) }
  till
}

fn small_till_selling(price: Int, counts: [Int]) -> Till {
  var till = small_till(counts)
  till.begin_sale(1, price)
  till
}

// A small till's sale has been paid with 10 TL, and is due 1.50 TL.
fn owing_change(counts: [Int] = [10, 10, 10, 10]) -> Till {
  var till = small_till_selling(850, counts)
  till.insert(note(1000))
  till
}

// A small till's sale is owed 1 TL that's in doubt under this ticket, and 50 kuruş that the till
// couldn't pay.
fn with_debt() -> (Till, Ticket) {
  var till = owing_change([0, 0, 1, 1])
  order = till.ordered()
  till.report_payout(order.ticket, :unknown)
  expect till.pay_out([:stuck]) == [50]
  (till, order.ticket)
}

// The sample checkout's till holds thirty 1 TL coins and nothing else.
fn sample_till_selling(price: Int) -> Till {
  var till = Till.new(sample_setup())
  _ = till.count_tube(4, 30)
  till.begin_sale(1, price)
  till
}

// The sample till's sale is for 25 TL, and a 10 TL note is stored.
fn part_paid() -> Till {
  var till = sample_till_selling(2500)
  till.insert(note(1000))
  till
}

// The sample till has failed on the first of its sale's three coins of change.
fn owing_three_lira(outcome: PayoutOutcome = :stuck) -> Till {
  var till = sample_till_selling(700)
  till.insert(note(1000))
  expect till.pay_out([outcome]) == [100]
  till
}

fn Till.accepted(edit self, piece: Piece) -> Order {
  :accept(order) = @offer(piece.form, piece.value) else panic("the piece was given back")
  order
}

fn Till.insert(edit self, piece: Piece, outcome: IntakeOutcome = :stored) {
  order = @accepted(piece)
  @report_intake(order.ticket, outcome)
}

fn Till.charge(edit self, amount: Int, outcome: ChargeOutcome = :approved) -> Ticket {
  ticket = @start_charge(amount).ticket
  @report_charge(ticket, outcome)
  ticket
}

fn Till.ordered(edit self) -> Order {
  :dispense(order) = @next_payout() else panic("nothing was to be paid")
  order
}

// Pays out to the end, and returns the values of the pieces that were ordered. The first orders
// have these outcomes, and the rest are dispensed.
fn Till.pay_out(edit self, outcomes: [PayoutOutcome] = []) -> List<Int> {
  var values = List<Int>()
  while @next_payout() is :dispense(order) {
    @report_payout(order.ticket, outcomes.get(values.size) else :dispensed)
    values.push(order.piece.value)
  }

  values
}

// Returns a receipt's figures, with the cards' share of each in brackets unless it's 0.
fn Till.figures(self, sale: Int = 1) -> Text {
  receipt = @receipt(sale) else panic("there's no such sale")
  [
    "taken {with_share(receipt.taken, receipt.cards.taken)}",
    "sold {receipt.sold}",
    "returned {with_share(receipt.returned, receipt.cards.returned)}",
    "owed {with_share(receipt.owed, receipt.cards.owed)}",
    "in doubt {with_share(receipt.in_doubt, receipt.cards.in_doubt)}",
  ].join(", ")
}

fn with_share(whole: Int, share: Int) -> Text {
  if share == 0 { "{whole}" } else { "{whole} ({share})" }
}

test "a tube that reports a fault isn't counted on for change" {
  var till = small_till_selling(50, [0, 0, 5])
  expect till.report_fault(:tube(each(-1, 6)), :stuck) fails :no_such_tube
  till.report_fault(:tube(2), :stuck)
  expect till.offer(:coin, 100) == :give_back(:no_change)
}

test "the till pays a debt after a refill, but not the part in doubt" {
  var (till, ticket) = with_debt()
  for tube in 0..4 { _ = till.count_tube(tube, 10) }
  till.resume_payout(1)
  expect till.pay_out() == [50]
  expect till.resume_payout(1) fails :nothing_payable
  expect till.doubts(1) == [Order { ticket, piece: coin(100), place: :tube(3) }]

  till.resolve_doubt(1, ticket, customer_has_it: false)
  till.resume_payout(1)
  expect till.pay_out() == [100] and till.debts().is_empty()
}

test "staff pay a debt once, and not the part in doubt" {
  var (till, ticket) = with_debt()
  till.begin_sale(2, 100)
  expect till.debts().map(debt => (debt.sale, debt.owed)) == [(1, 150)]
  payment = till.pay_by_hand(1)
  expect payment.amount == 50
  expect till.pay_by_hand(each(1, 3)) fails :nothing_payable
  till.report_hand_payment(1, payment.ticket, was_handed_over: true)

  till.resolve_doubt(1, ticket, customer_has_it: true)
  expect till.resolve_doubt(1, ticket, customer_has_it: false) fails :wrong_ticket
  expect till.figures() == "taken 1000, sold 850, returned 150, owed 0, in doubt 0"
}

test "a late answer that nothing came out lets the same payout make it up" {
  var till = owing_change()
  order = till.ordered()
  till.report_payout(order.ticket, :unknown)
  till.resolve_doubt(1, order.ticket, customer_has_it: false)
  expect till.pay_out() == [50, 50, 50]
}

test "a sale that's under way isn't a debt, and its moving piece isn't a doubt" {
  var till = owing_change()
  order = till.ordered()
  expect till.debts().is_empty() and till.doubts(1).is_empty()
  expect till.pay_by_hand(1) fails :wrong_stage
  expect till.resume_payout(1) fails :wrong_stage
  expect till.resolve_doubt(1, each(order.ticket, -1), false) fails :wrong_ticket
}

test "a sale that the till doesn't know has nothing in doubt" {
  var (till, ticket) = with_debt()
  expect till.doubts(2).is_empty() and till.acceptable_pieces().is_empty()
  expect till.resolve_doubt(2, ticket, customer_has_it: false) fails :wrong_ticket
}

test "staff can't pay out a customer's credit while a piece is being stored" {
  var till = small_till_selling(300, [])
  till.insert(coin(100))
  _ = till.accepted(coin(100))
  expect till.pay_by_hand(1) fails :wrong_stage
}

// Returns each debt's sale, what it's owed, and how much of that is in doubt.
fn Till.listed(self) -> List<(Int, Int, Int)> {
  @debts().map(debt => (debt.sale, debt.owed, debt.in_doubt))
}

test "a debt is paid by hand once staff say so" {
  var till = owing_three_lira()
  expect till.figures() == "taken 1000, sold 700, returned 0, owed 300, in doubt 0"
  expect till.listed() == [(1, 300, 0)]
  payment = till.pay_by_hand(1)
  expect payment.amount == 300 and till.listed() == [(1, 300, 300)]

  till.report_hand_payment(1, payment.ticket, was_handed_over: true)
  expect till.report_hand_payment(1, payment.ticket, each(false, true)) fails :wrong_ticket
  expect till.figures() == "taken 1000, sold 700, returned 300, owed 0, in doubt 0"
  expect till.listed().is_empty()
}

test "a payment by hand that a power cut interrupted is still owed" {
  var till = owing_three_lira()
  payment = till.pay_by_hand(1)
  till = Till.restore(till.snapshot())
  expect till.listed() == [(1, 300, 300)] and till.hand_payments(1) == [payment]
  expect till.pay_by_hand(1) fails :nothing_payable
  expect till.resume_payout(1) fails :nothing_payable

  till.report_hand_payment(1, payment.ticket, was_handed_over: false)
  expect till.listed() == [(1, 300, 0)] and till.hand_payments(1).is_empty()
  _ = till.count_tube(4, 30)
  till.resume_payout(1)
  expect till.pay_out() == [100, 100, 100]
  expect till.figures() == "taken 1000, sold 700, returned 300, owed 0, in doubt 0"
}

test "what becomes payable during a payment by hand is paid under another ticket" {
  var till = owing_three_lira(:unknown)
  expect till.listed() == [(1, 300, 100)]
  first = till.pay_by_hand(1)
  expect first.amount == 200 and till.listed() == [(1, 300, 300)]
  till.resolve_doubt(1, till.doubts(1)[0].ticket, customer_has_it: false)
  expect till.listed() == [(1, 300, 200)]
  second = till.pay_by_hand(1)
  expect second.amount == 100 and second.ticket != first.ticket
  expect till.listed() == [(1, 300, 300)] and till.hand_payments(1) == [first, second]

  till.report_hand_payment(1, first.ticket, was_handed_over: true)
  till.report_hand_payment(1, second.ticket, was_handed_over: false)
  expect till.figures() == "taken 1000, sold 700, returned 200, owed 100, in doubt 0"
  expect till.listed() == [(1, 100, 0)]
}

test "or the till pays it, and the payment by hand too if that comes to nothing" {
  var till = owing_three_lira(:unknown)
  piece = till.doubts(1)[0]
  payment = till.pay_by_hand(1)
  expect till.report_hand_payment(1, piece.ticket, each(false, true)) fails :wrong_ticket
  till.resolve_doubt(1, piece.ticket, customer_has_it: false)
  _ = till.count_tube(4, 30)
  till.resume_payout(1)
  order = till.ordered()

  was_handed_over = each(false, true)
  till.report_hand_payment(1, payment.ticket, was_handed_over)
  till.report_payout(order.ticket, :dispensed)
  expect till.pay_out().sum() == if was_handed_over { 0 } else { 200 }
  expect till.figures() == "taken 1000, sold 700, returned 300, owed 0, in doubt 0"
}

test "a payment by hand holds up no other customer, and no mechanism answers for it" {
  var till = owing_three_lira()
  ticket = till.pay_by_hand(1).ticket
  till.begin_sale(2, 1000)
  till.insert(note(1000))
  expect till.pay_out().is_empty()
  expect till.figures(2) == "taken 1000, sold 1000, returned 0, owed 0, in doubt 0"

  expect till.report_payout(ticket, :dispensed) fails :wrong_ticket
  expect till.resolve_doubt(1, ticket, customer_has_it: true) fails :wrong_ticket
  expect till.report_hand_payment(each(2, 3), ticket, true) fails :wrong_ticket
  expect till.listed() == [(1, 300, 300)]
  till.report_hand_payment(1, ticket, was_handed_over: true)
  expect till.figures() == "taken 1000, sold 700, returned 300, owed 0, in doubt 0"
  expect till.listed().is_empty()
}

test "staff can start to pay by hand while another customer's note is being stored" {
  var till = owing_three_lira()
  till.begin_sale(2, 1000)
  order = till.accepted(note(1000))
  payment = till.pay_by_hand(1)
  expect till.report_intake(payment.ticket, :stored) fails :wrong_ticket
  if each(false, true) {
    till = Till.restore(till.snapshot())
    expect till.doubts(2) == [order]
  } else {
    till.report_intake(order.ticket, :stored)
    expect till.figures(2) == "taken 1000, sold 1000, returned 0, owed 0, in doubt 0"
  }

  expect till.hand_payments(1) == [payment]
}
