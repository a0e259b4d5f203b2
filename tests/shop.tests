// Runs a till against a model of the real money: what's in each tube, what has left each card, and
// what each customer has put in and got back. The model uses only the exports, and has its own idea
// of what can be paid.

import random
import ../account { Awaited, CardShare, Charge, OwedCharge, Receipt }
import ../changekeeper { ChargeOutcome, HandPayment, IntakeOutcome, PayoutOutcome, Till }
import ../lira { small_setup }
import ../money { Form, Piece }
import ../stock { Fault, Order, Place, Setup, TubeSetup }

fn pieces_of(setup: Setup) -> List<Piece> {
  setup.tubes.map(tube => tube.piece) + setup.cashbox_pieces
}

const pieces: List<Piece> = pieces_of(small_setup())

// Its tubes are in no order and of all sizes, and a piece may have several of them, or no place.
fn random_setup(edit rng: random.Rng) -> Setup {
  tubes = List.filled_by(2 + rng.below(9), _ => {
    capacity = rng.below(12)
    refill_to = rng.below(capacity + 1)
    TubeSetup {
      piece: pieces[rng.below(7)],
      capacity,
      reserve: rng.below(refill_to + 1),
      refill_to,
    }
  })

  Setup {
    tubes,
    cashbox_pieces: pieces[rng.below(pieces.size)..],
    coin_box_capacity: rng.below(13),
    note_box_capacity: rng.below(13),
  }
}

data RealTube {
  setup: TubeSetup,
  count: Int = 0,
  // How many of those the till can't know about, as their outcome was unknown.
  unreported: Int = 0,
  is_trusted: Bool = true,
  takes_pieces: Bool = true,
}

// This leaves out the pieces whose outcome was unknown.
data RealBox { capacity: Int, count: Int = 0, value: Int = 0, is_jammed: Bool = false }

// `put_in` and `got_back` are cash.
data Customer { price: Int, put_in: Int = 0, got_back: Int = 0, has_goods: Bool = false }

// Each charge that isn't declined is made to a card of its own.
data Card {
  sale: Int,
  charge: Charge,
  // What the card has really been charged, less what it has really been refunded.
  debited: Int,
  // This goes by what the till has been told, and is none once it has heard that nothing is
  // debited.
  awaits: Awaited?,
}

// What really became of a piece that the till wasn't told about.
data Secret { sale: Int, order: Order, customer_has_it: Bool }

// A payment by hand that staff have made, or not, and haven't yet told the till about.
data Errand { sale: Int, payment: HandPayment, was_handed_over: Bool }

type Shop {
  rng: random.Rng,
  // One movement in this many goes wrong, or none if it's 0.
  fault_rate: Int,
  takes_cards: Bool,
  changes_prices: Bool,
  till: Till,
  pieces_taken: List<Piece>,
  tubes: List<RealTube>,
  boxes: [RealBox; 2],
  customers: List<Customer> = [],
  secrets: List<Secret> = [],
  errands: List<Errand> = [],
  cards: List<Card> = [],
  tickets: Set<Int> = Set(),
}

// Returns the most that the trusted tubes can pay of the amount.
fn most_payable(tubes: [RealTube], amount: Int) -> Int {
  var sums = Set.of([0])
  for tube in tubes {
    if not tube.is_trusted { continue }
    for sum in sums.keys() {
      for count in 1..=tube.count {
        more = sum + count * tube.setup.piece.value
        if more <= amount { sums.add(more) }
      }
    }
  }

  sums.keys().max() else panic("0 can always be paid")
}

// Returns the places that are best for the piece, which are none if it should be given back.
fn Shop.right_places(self, sale: Int, piece: Piece) -> List<Place> {
  var open = List<Int>()
  for at, tube in @tubes {
    if tube.setup.piece == piece
        and tube.is_trusted
        and tube.takes_pieces
        and tube.count < tube.setup.capacity {
      open.push(at)
    }
  }

  emptiest = open.filter(at => open.all(other => @tubes[at].count <= @tubes[other].count))
  var tubes = copy @tubes, places = emptiest.map(at => Place.tube(at))
  box = @boxes[Int(piece.form)]
  if emptiest.first() is some(at) {
    tubes[at].count += 1
  } else if @pieces_taken.has(piece) and not box.is_jammed and box.count < box.capacity {
    places.push(:cashbox(piece.form))
  }

  due = if piece.value < @still_due(sale) {
    @customers[sale].put_in + piece.value
  } else {
    piece.value - @still_due(sale)
  }

  if most_payable(tubes, due) == due { places } else { [] }
}

fn Shop.debited(self, sale: Int) -> Int {
  @cards.filter(card => card.sale == sale).sum(card => card.debited)
}

fn Shop.still_due(self, sale: Int) -> Int {
  @customers[sale].price - @customers[sale].put_in - @debited(sale)
}

fn Shop.goes_wrong(edit self) -> Bool { @fault_rate > 0 and @rng.below(@fault_rate) == 0 }

fn Shop.cut_power(edit self) { @till = Till.restore(@till.snapshot()) }

fn Shop.note_ticket(edit self, ticket: Int) {
  expect not @tickets.has(ticket)
  @tickets.add(ticket)
}

fn Shop.store(edit self, piece: Piece, place: Place, is_reported: Bool) {
  match place {
    :tube(at) => {
      @tubes[at].count += 1
      if not is_reported { @tubes[at].unreported += 1 }
    }
    :cashbox(form) => if is_reported {
      @boxes[Int(form)].count += 1
      @boxes[Int(form)].value += piece.value
    }
  }
}

fn Shop.distrust(edit self, place: Place) {
  match place {
    :tube(at) => @tubes[at].is_trusted = false
    :cashbox(form) => @boxes[Int(form)].is_jammed = true
  }
}

fn Shop.any_place(edit self) -> Place {
  at = @rng.below(@tubes.size + 2)
  if at < @tubes.size { :tube(at) } else { :cashbox(Form.all[at - @tubes.size]) }
}

// Now and then, a mechanism notices a fault by itself.
fn Shop.risk_fault(edit self) {
  if not @goes_wrong() or @rng.below(3) > 0 { return }
  place = @any_place()
  @distrust(place)
  @till.report_fault(place, Fault.all[@rng.below(3)])
}

fn Shop.insert(edit self, sale: Int, piece: Piece) {
  right = @right_places(sale, piece)
  expect @till.acceptable_pieces().has(piece) == not right.is_empty()
  :accept(order) = @till.offer(piece.form, piece.value) else {
    expect right.is_empty()
    return
  }

  expect right.has(order.place)
  @note_ticket(order.ticket)
  is_canceled = @rng.below(10) == 0
  if is_canceled { @till.cancel() }
  @risk_fault()
  @run_errands()

  outcome: IntakeOutcome = if @goes_wrong() { IntakeOutcome.all[@rng.below(4)] } else { :stored }
  @take_in(sale, order, outcome)
  is_over = is_canceled or outcome is :unknown or @customers[sale].has_goods
  expect @till.status().stage == if is_over { :paying } else { :collecting }
}

fn Shop.take_in(edit self, sale: Int, order: Order, outcome: IntakeOutcome) {
  is_inside = outcome is :stored | :diverted or (outcome is :unknown and @rng.below(2) == 0)
  if is_inside {
    @customers[sale].put_in += order.piece.value
    place: Place = if outcome is :diverted { :cashbox(order.piece.form) } else { order.place }
    @store(order.piece, place, is_reported: outcome is not :unknown)
  }

  if outcome is :diverted and order.place is :tube(at) { @tubes[at].takes_pieces = false }
  if outcome is :unknown {
    @distrust(order.place)
    @secrets.push(Secret { sale, order, customer_has_it: not is_inside })
    if @rng.below(2) == 0 { return @cut_power() }
  } else {
    @customers[sale].has_goods = @still_due(sale) <= 0
  }

  @till.report_intake(order.ticket, outcome)
  expect @till.report_intake(order.ticket, outcome) fails :wrong_ticket
}

// The customer asks to pay all that's due by card, or some amount that may have to be refused.
fn Shop.charge(edit self, sale: Int, unit: Int) {
  due = @still_due(sale)
  amount = match @rng.below(5) {
    0 => due
    1 => @rng.below(due + unit)
    else => unit * @rng.below(due / unit + 2)
  }

  if amount < 1 or amount > due {
    expect @till.start_charge(amount) fails :bad_amount
    return
  }

  if (due - amount) % unit != 0 {
    expect @till.start_charge(amount) fails :rest_needs_rounding
    return
  }

  charge = @till.start_charge(amount)
  @note_ticket(charge.ticket)
  is_canceled = @rng.below(5) == 0
  if is_canceled { @till.cancel() }
  @risk_fault()
  if @goes_wrong() { @service(@any_place()) }
  @run_errands()
  @check_books()
  expect charge.amount == amount and @till.status().charge == charge
  expect @till.acceptable_pieces().is_empty()

  outcome: ChargeOutcome = if @goes_wrong() {
    :unknown
  } else if @rng.below(5) == 0 {
    :declined
  } else {
    :approved
  }

  @end_charge(sale, charge, outcome)
  is_over = is_canceled or outcome is :unknown or @customers[sale].has_goods
  expect @till.status().stage == if is_over { :paying } else { :collecting }
}

fn Shop.end_charge(edit self, sale: Int, charge: Charge, outcome: ChargeOutcome) {
  match outcome {
    :approved => {
      @cards.push(Card { sale, charge, debited: charge.amount, awaits: :refund })
      @customers[sale].has_goods = @still_due(sale) == 0
    }
    :declined => {}
    :unknown => {
      @cards.push(Card { sale, charge, debited: charge.amount * @rng.below(2), awaits: :finding })
      if @rng.below(2) == 0 { return @cut_power() }
    }
  }

  @till.report_charge(charge.ticket, outcome)
  expect @till.report_charge(charge.ticket, outcome) fails :wrong_ticket
}

// The price goes up or down, often to around what's been paid, and may have to be refused.
fn Shop.change_price(edit self, sale: Int, unit: Int) {
  paid = @customers[sale].put_in + @debited(sale)
  price = match @rng.below(5) {
    0 => @customers[sale].price
    1 => @rng.below(2500)
    2 => unit * @rng.below(2500 / unit)
    3 => paid + unit * (@rng.below(12) - 9)
    else => @debited(sale) + unit * (@rng.below(5) - 2)
  }

  change = paid - price
  if price < 1 {
    expect @till.change_price(sale, price) fails :bad_price
  } else if price % unit != 0 {
    expect @till.change_price(sale, price) fails :price_needs_rounding
  } else if change > @customers[sale].put_in {
    expect @till.change_price(sale, price) fails :price_below_charges
  } else if change > 0 and most_payable(@tubes, change) < change {
    expect @till.change_price(sale, price) fails :no_change
  } else {
    @till.change_price(sale, price)
    @customers[sale].price = price
    @customers[sale].has_goods = change >= 0
  }

  expect @till.status().stage == if @customers[sale].has_goods { :paying } else { :collecting }
  expect @till.status().still_due == max(@still_due(sale), 0)
}

// A price comes for each sale that can't take one, and for the next, which hasn't begun.
fn Shop.send_stray_prices(edit self) {
  status = @till.status()
  for sale in 0..=@customers.size {
    if status.sale != sale or status.stage is :paying | :dispensing {
      expect @till.change_price(sale, 1000) fails :sale_not_open
    } else if status.stage is not :collecting {
      expect @till.change_price(sale, 1000) fails :wrong_stage
    }
  }
}

fn Shop.is_canceled(self, sale: Int) -> Bool {
  status = @till.status()
  not @customers[sale].has_goods and (status.sale != sale or status.stage is :paying | :dispensing)
}

// Takes a card one step toward getting its money back. The terminal makes any refund that the till
// orders, so one is asked for whether it's due or not.
fn Shop.tend_card(edit self, at: Int) {
  Card { sale, charge, debited, awaits } = @cards[at]
  refund = @till.start_refund(sale, charge.ticket) catch _ {
    expect awaits != :refund or not @is_canceled(sale)
    if awaits is some(:finding) {
      @till.resolve_charge(sale, charge.ticket, was_charged: debited > 0)
    } else if awaits is some(:answer(ticket)) {
      @answer_refund(sale, ticket, was_refunded: debited == 0)
    }

    expect @till.resolve_charge(sale, charge.ticket, was_charged: debited == 0) fails :wrong_ticket
    @cards[at].awaits = if debited > 0 { :refund } else { none }
    return
  }

  expect awaits == :refund and @is_canceled(sale) and refund.charge == charge
  @note_ticket(refund.ticket)
  @cards[at].awaits = :answer(refund.ticket)
  if not @goes_wrong() { @cards[at].debited -= refund.charge.amount }
}

fn Shop.answer_refund(edit self, sale: Int, ticket: Int, was_refunded: Bool) {
  expect @till.report_charge(ticket, :approved) fails :wrong_ticket
  expect @till.report_payout(ticket, :dispensed) fails :wrong_ticket
  expect @till.resolve_charge(sale, ticket, was_charged: false) fails :wrong_ticket
  expect @till.resolve_doubt(sale, ticket, customer_has_it: true) fails :wrong_ticket
  expect @till.report_hand_payment(sale, ticket, was_handed_over: true) fails :wrong_ticket
  @till.report_refund(sale, ticket, was_refunded)
  expect @till.report_refund(sale, ticket, not was_refunded) fails :wrong_ticket
}

// If nothing goes wrong, a card needs at most a finding or an answer, a refund, and its answer.
fn Shop.tend_all_cards(edit self) {
  for at in 0..@cards.size {
    for _ in 0..3 { @tend_card(at) }
  }
}

fn Shop.dispense(edit self, sale: Int, order: Order) {
  :tube(at) = order.place else panic("a cashbox can't pay")
  expect @tubes[at].is_trusted and @tubes[at].count > 0 and order.piece == @tubes[at].setup.piece
  @note_ticket(order.ticket)
  @risk_fault()
  @run_errands()

  outcome: PayoutOutcome = if @goes_wrong() { PayoutOutcome.all[@rng.below(4)] } else { :dispensed }
  came_out = outcome is :dispensed or (outcome is :unknown and @rng.below(2) == 0)
  if came_out {
    @tubes[at].count -= 1
    @customers[sale].got_back += order.piece.value
  }

  if outcome is not :dispensed { @distrust(order.place) }
  if outcome is :unknown {
    if not came_out { @tubes[at].unreported += 1 }
    @secrets.push(Secret { sale, order, customer_has_it: came_out })
    if @rng.below(2) == 0 { return @cut_power() }
  }

  @till.report_payout(order.ticket, outcome)
  expect @till.report_payout(order.ticket, outcome) fails :wrong_ticket
}

fn Shop.payable(self, sale: Int) -> Int {
  receipt = @till.receipt(sale) else panic("the sale is being paid")
  (receipt.owed - receipt.cards.owed) - (receipt.in_doubt - receipt.cards.in_doubt)
}

fn Shop.unpayable(self, sale: Int) -> Int { @payable(sale) - most_payable(@tubes, @payable(sale)) }

// The till has to pay all that its tubes could, as of the latest fault, unless the customer leaves.
fn Shop.pay_out(edit self, sale: Int) {
  var unpayable = @unpayable(sale)
  loop {
    if @goes_wrong() and @rng.below(3) == 0 {
      receipt = @till.stop_payout()
      expect @till.receipt(sale) == receipt
      return
    }

    :dispense(order) = @till.next_payout() else break
    trusted = @tubes.count(tube => tube.is_trusted)
    @dispense(sale, order)
    @check_books()
    if @tubes.count(tube => tube.is_trusted) < trusted { unpayable = @unpayable(sale) }
  }

  expect @payable(sale) == unpayable and most_payable(@tubes, unpayable) == 0
}

// Any of these can happen while no piece is moving.
fn Shop.interrupt(edit self) {
  @risk_fault()
  if @goes_wrong() { @cut_power() }
  if @goes_wrong() { @service(@any_place()) }
  if @goes_wrong() and not @secrets.is_empty() {
    @resolve(@secrets.remove(@rng.below(@secrets.size)))
  }

  @run_errands()
  @check_books()
}

fn Shop.serve_customer(edit self) {
  sale = @customers.size
  marked_price = 5 * (1 + @rng.below(500))
  var unit = 0
  for piece in @pieces_taken { unit = unit.gcd(piece.value) }
  price = marked_price.round_up(unit)
  if price != marked_price {
    expect @till.begin_sale(sale, marked_price) fails :price_needs_rounding
  }

  @customers.push(Customer { price })
  @till.begin_sale(sale, price)
  while @till.status().stage is :collecting {
    if @rng.below(12) == 0 {
      @till.cancel()
    } else if @takes_cards and @rng.below(4) == 0 {
      @charge(sale, unit)
    } else if @changes_prices and @rng.below(4) == 0 {
      @change_price(sale, unit)
    } else {
      @insert(sale, pieces[@rng.below(pieces.size)])
    }

    @interrupt()
  }

  @pay_out(sale)
  @interrupt()
  if @fault_rate == 0 {
    @tend_all_cards()
    expect @till.debts().is_empty()
  }
}

// The till owes each customer what they're really short of, plus any money in doubt that they
// really have. So nobody is ever overpaid, or short of more than is stated.
fn Shop.check_books(self) {
  var debts = List<Receipt>()
  for sale, customer in @customers {
    charged = if customer.has_goods { customer.price } else { 0 }
    short = customer.put_in + @debited(sale) - charged - customer.got_back
    expect short >= 0 and customer.got_back <= customer.put_in
    receipt = @till.receipt(sale) else {
      expect short == 0
      continue
    }

    if receipt.owed > 0 and @till.status().sale != sale { debts.push(receipt) }
    secrets = @secrets.filter(secret => secret.sale == sale)
    expect @till.doubts(sale).sorted_by(order => order.ticket)
      == secrets.map(secret => secret.order)
    errands = @errands.filter(errand => errand.sale == sale)
    expect @till.hand_payments(sale).sorted_by(payment => payment.ticket)
      == errands.map(errand => errand.payment)
    @check_cards(sale, receipt.cards)
    expect receipt.sold == charged
    expect receipt.in_doubt
      == secrets.sum(secret => secret.order.piece.value)
        + errands.sum(errand => errand.payment.amount)
        + receipt.cards.in_doubt
    expect receipt.owed
      == short
        + secrets.filter(secret => secret.customer_has_it).sum(secret => secret.order.piece.value)
        + errands.filter(errand => errand.was_handed_over).sum(errand => errand.payment.amount)
        + @cards
          .filter(card => card.sale == sale and card.awaits is not none)
          .sum(card => card.charge.amount - card.debited)
  }

  expect @till.debts() == debts
  @check_stock()
}

fn Shop.check_cards(self, sale: Int, share: CardShare) {
  cards = @cards.filter(card => card.sale == sale)
  expect cards.all(card => card.debited >= 0)
  owed = cards.filter_map(card => {
    if @customers[sale].has_goods { return none }
    OwedCharge { ticket: card.charge.ticket, amount: card.charge.amount, awaits: try card.awaits }
  })

  expect @till.owed_charges(sale).sorted_by(charge => charge.ticket)
    == if @is_canceled(sale) { owed } else { [] }
  expect share == CardShare {
    taken: cards.sum(card => card.charge.amount),
    returned: cards.filter(card => card.awaits is none).sum(card => card.charge.amount),
    owed: owed.sum(charge => charge.amount),
    in_doubt: owed.filter(charge => charge.awaits is not :refund).sum(charge => charge.amount),
  }
}

fn Shop.check_stock(self) {
  requests = @till.requests()
  for at, tube in @tubes {
    expect @till.tube_count(at) == tube.count - tube.unreported
    is_working = tube.is_trusted and tube.takes_pieces
    expect requests.count(request => request is :inspect(job) and job.tube == at)
      == if is_working { 0 } else { 1 }
    is_low = tube.count < tube.setup.reserve or tube.count == 0
    expect requests.count(request => request is :refill(job) and job.tube == at)
      == if is_working and is_low and tube.setup.refill_to > 0 { 1 } else { 0 }
  }

  for form in Form.all {
    box = @boxes[Int(form)]
    is_nearly_full = box.count > 0 and 10 * box.count >= 9 * box.capacity
    expect requests.count(request => request == :empty_cashbox(form))
      == if box.is_jammed or is_nearly_full { 1 } else { 0 }
  }
}

// Staff count a tube or empty a cashbox, whether or not they were asked to.
fn Shop.service(edit self, place: Place) {
  match place {
    :tube(at) => {
      RealTube { setup, count, unreported, .. } = @tubes[at]
      expect @till.count_tube(at, count) == unreported
      @tubes[at] = RealTube { setup, count }
    }
    :cashbox(form) => {
      RealBox { capacity, value, .. } = @boxes[Int(form)]
      expect @till.empty_cashbox(form) == value
      @boxes[Int(form)] = RealBox { capacity }
    }
  }
}

fn Shop.resolve(edit self, secret: Secret) {
  @till.resolve_doubt(secret.sale, secret.order.ticket, secret.customer_has_it)
}

// Staff may not hand it over, as when the power fails before they've seen the amount.
fn Shop.pay_by_hand(edit self, sale: Int) {
  payable = @payable(sale)
  payment = @till.pay_by_hand(sale)
  expect payment.amount == payable
  @note_ticket(payment.ticket)
  was_handed_over = not @goes_wrong()
  if was_handed_over { @customers[sale].got_back += payment.amount }
  @errands.push(Errand { sale, payment, was_handed_over })
}

fn Shop.answer(edit self, errand: Errand) {
  Errand { sale, payment: HandPayment { ticket, .. }, was_handed_over } = errand
  expect @till.report_intake(ticket, :stored) fails :wrong_ticket
  expect @till.report_payout(ticket, :dispensed) fails :wrong_ticket
  expect @till.resolve_doubt(sale, ticket, not was_handed_over) fails :wrong_ticket
  expect @till.report_refund(sale, ticket, not was_handed_over) fails :wrong_ticket
  @till.report_hand_payment(sale, ticket, was_handed_over)
  expect @till.report_hand_payment(sale, ticket, not was_handed_over) fails :wrong_ticket
}

fn Shop.answer_all(edit self) {
  for errand in replace(edit @errands, []) { @answer(errand) }
}

// Staff pay earlier customers while the till serves this one, even as a piece is moving or a card
// being charged. They see to anyone's cards too, and stray prices come in.
fn Shop.run_errands(edit self) {
  if @changes_prices { @send_stray_prices() }
  for at in 0..@cards.size {
    if @goes_wrong() and @rng.below(2) == 0 { @tend_card(at) }
  }

  for debt in @till.debts() {
    if @payable(debt.sale) > 0 and @goes_wrong() and @rng.below(3) == 0 { @pay_by_hand(debt.sale) }
  }

  if @goes_wrong()
      and @errands.find_last_where(errand => @till.status().sale != errand.sale) is some(at) {
    @answer(@errands.remove(at))
  }
}

fn Shop.send_staff(edit self) {
  for request in @till.requests() {
    match request {
      :refill(refill) => {
        @tubes[refill.tube].count += refill.add
        @till.refill(refill.tube, refill.add)
        expect @tubes[refill.tube].count == @tubes[refill.tube].setup.refill_to
      }
      :inspect(inspection) => @service(:tube(inspection.tube))
      :empty_cashbox(form) => @service(:cashbox(form))
    }
  }

  expect @tubes.all(tube => tube.is_trusted and tube.takes_pieces)
  for secret in replace(edit @secrets, []) { @resolve(secret) }

  for debt in @till.debts() {
    if @payable(debt.sale) == 0 { continue }
    if @rng.below(2) == 0 {
      @pay_by_hand(debt.sale)
    } else {
      @till.resume_payout(debt.sale)
      @pay_out(debt.sale)
    }
  }

  @check_books()
}

type Hardware = standard | random

fn trade(
  seed: u32,
  hardware: Hardware,
  takes_cards: Bool,
  changes_prices: Bool,
  fault_rate: Int,
) -> Shop {
  var rng = random.new(seed)
  setup = if hardware is :random { random_setup(edit rng) } else { small_setup(box_capacity: 12) }
  var shop = Shop {
    rng,
    fault_rate,
    takes_cards,
    changes_prices,
    till: Till.new(setup),
    pieces_taken: pieces_of(setup),
    tubes: setup.tubes.map(tube => RealTube { setup: tube }),
    boxes: [
      RealBox { capacity: setup.coin_box_capacity },
      RealBox { capacity: setup.note_box_capacity },
    ],
  }

  for at, tube in setup.tubes {
    shop.tubes[at].count = shop.rng.below(min(8, tube.capacity + 1))
    _ = shop.till.count_tube(at, shop.tubes[at].count)
  }

  for _ in 0..12 {
    shop.serve_customer()
    if shop.rng.below(4) == 0 { shop.send_staff() }
  }

  shop
}

test "with no faults, each customer leaves with the right money" (seed: u32) {
  set_time_limit(120s)
  shop = trade(
    seed,
    each(Hardware.all),
    takes_cards: each(false, true),
    changes_prices: each(false, true),
    fault_rate: 0,
  )
  expect shop.till.debts().is_empty()
}

test "through jams and power cuts, nobody is overpaid or forgotten" (seed: u32) {
  set_time_limit(120s)
  var shop = trade(
    seed,
    each(Hardware.all),
    takes_cards: each(false, true),
    changes_prices: each(false, true),
    fault_rate: 5,
  )

  // Once the faults stop, staff can settle everything.
  shop.fault_rate = 0
  shop.send_staff()
  shop.answer_all()
  shop.tend_all_cards()
  for debt in shop.till.debts() { shop.pay_by_hand(debt.sale) }
  shop.answer_all()
  expect shop.till.debts().is_empty()

  for sale, customer in shop.customers {
    expect customer.has_goods or shop.debited(sale) == 0
    expect customer.put_in + shop.debited(sale) - customer.got_back
      == if customer.has_goods { customer.price } else { 0 }
  }
}
