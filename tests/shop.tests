// Runs a till against a model of the real money: what's in each tube, and what each customer has
// put in and got back. The model uses only the exports, and has its own idea of what can be paid.

import random
import ../changekeeper { IntakeOutcome, PayoutOutcome, Till }
import ../lira { small_setup }
import ../money { Form, Piece }
import ../stock { Order, Place, Setup }

const setup: Setup = small_setup(box_capacity: 12)
const pieces: List<Piece> = setup.tubes.map(tube => tube.piece) + setup.cashbox_pieces

data RealTube { count: Int = 0, is_trusted: Bool = true, takes_pieces: Bool = true }
data RealBox { count: Int = 0, is_jammed: Bool = false }
data Customer { price: Int, put_in: Int = 0, got_back: Int = 0, has_goods: Bool = false }

// What really became of a piece that the till wasn't told about.
data Secret { sale: Int, order: Order, customer_has_it: Bool }

type Shop {
  rng: random.Rng,
  // One movement in this many goes wrong, or none if it's 0.
  fault_rate: Int,
  till: Till = Till.new(setup),
  tubes: List<RealTube> = setup.tubes.map(_ => RealTube {}),
  boxes: [RealBox; 2] = [RealBox {}; 2],
  customers: List<Customer> = [],
  secrets: List<Secret> = [],
}

fn can_make(tubes: [RealTube], amount: Int) -> Bool {
  var sums = Set.of([0])
  for at, tube in tubes {
    if not tube.is_trusted { continue }
    for sum in sums.keys() {
      for count in 1..=tube.count {
        more = sum + count * setup.tubes[at].piece.value
        if more <= amount { sums.add(more) }
      }
    }
  }

  sums.has(amount)
}

// Returns where the piece should go, or none if it should be given back.
fn Shop.right_place(self, customer: Customer, piece: Piece) -> Place? {
  var tubes = copy @tubes, place = Place.cashbox(piece.form)
  if setup.tubes.find_where(tube => tube.piece == piece) is some(at)
      and tubes[at].is_trusted
      and tubes[at].takes_pieces
      and tubes[at].count < 20 {
    tubes[at].count += 1
    place = :tube(at)
  } else if @boxes[Int(piece.form)].is_jammed or @boxes[Int(piece.form)].count >= 12 {
    return none
  }

  paid = customer.put_in + piece.value
  due = if paid < customer.price { paid } else { paid - customer.price }
  if can_make(tubes, due) { place } else { none }
}

fn Shop.goes_wrong(edit self) -> Bool { @fault_rate > 0 and @rng.below(@fault_rate) == 0 }

fn Shop.cut_power(edit self) { @till = Till.restore(@till.snapshot()) }

fn Shop.store(edit self, place: Place) {
  match place {
    :tube(at) => @tubes[at].count += 1
    :cashbox(form) => @boxes[Int(form)].count += 1
  }
}

fn Shop.distrust(edit self, place: Place) {
  match place {
    :tube(at) => @tubes[at].is_trusted = false
    :cashbox(form) => @boxes[Int(form)].is_jammed = true
  }
}

fn Shop.insert(edit self, sale: Int, piece: Piece) {
  right = @right_place(@customers[sale], piece)
  expect @till.acceptable_pieces().has(piece) == (right is not none)
  :accept(order) = @till.offer(piece.form, piece.value) else {
    expect right is none
    return
  }

  expect right == order.place
  outcome: IntakeOutcome = if @goes_wrong() { IntakeOutcome.all[@rng.below(4)] } else { :stored }
  is_inside = outcome is :stored | :diverted or (outcome is :unknown and @rng.below(2) == 0)
  if is_inside {
    @customers[sale].put_in += piece.value
    @store(if outcome is :diverted { :cashbox(piece.form) } else { order.place })
  }

  if outcome is :diverted and order.place is :tube(at) { @tubes[at].takes_pieces = false }
  if outcome is :unknown {
    @distrust(order.place)
    @secrets.push(Secret { sale, order, customer_has_it: not is_inside })
    if @rng.below(2) == 0 { return @cut_power() }
  } else {
    @customers[sale].has_goods = @customers[sale].put_in >= @customers[sale].price
  }

  @till.report_intake(order.ticket, outcome)
}

fn Shop.dispense(edit self, sale: Int, order: Order) {
  :tube(at) = order.place else panic("a cashbox can't pay")
  expect @tubes[at].is_trusted and @tubes[at].count > 0 and order.piece == setup.tubes[at].piece

  outcome: PayoutOutcome = if @goes_wrong() { PayoutOutcome.all[@rng.below(4)] } else { :dispensed }
  came_out = outcome is :dispensed or (outcome is :unknown and @rng.below(2) == 0)
  if came_out {
    @tubes[at].count -= 1
    @customers[sale].got_back += order.piece.value
  }

  if outcome is not :dispensed { @distrust(order.place) }
  if outcome is :unknown {
    @secrets.push(Secret { sale, order, customer_has_it: came_out })
    if @rng.below(2) == 0 { return @cut_power() }
  }

  @till.report_payout(order.ticket, outcome)
  expect @till.report_payout(order.ticket, outcome) fails :wrong_ticket
}

fn Shop.pay_out(edit self, sale: Int) {
  before = @till.receipt(sale) else panic("the sale is under way")
  was_possible = can_make(@tubes, before.owed - before.in_doubt)
  trusted = @tubes.count(tube => tube.is_trusted)
  while @till.next_payout() is :dispense(order) {
    @dispense(sale, order)
    @check_books()
  }

  // Whatever is left, no working tube could have helped with it.
  after = @till.receipt(sale) else panic("the sale has just ended")
  left = after.owed - after.in_doubt
  for at, tube in @tubes {
    expect not (tube.is_trusted and tube.count > 0 and setup.tubes[at].piece.value <= left)
  }

  if was_possible and @tubes.count(tube => tube.is_trusted) == trusted { expect left == 0 }
}

fn Shop.serve_customer(edit self) {
  sale = @customers.size
  price = 5 * (1 + @rng.below(500))
  @customers.push(Customer { price })
  @till.begin_sale(sale, price)
  while @till.status().stage is :collecting {
    if @rng.below(12) == 0 {
      @till.cancel()
    } else {
      @insert(sale, pieces[@rng.below(pieces.size)])
    }

    if @goes_wrong() { @cut_power() }
    @check_books()
  }

  @pay_out(sale)
  if @fault_rate == 0 { expect @till.debts().is_empty() }
}

// The till owes each customer what they're really short of, plus any piece in doubt that they
// really have. So nobody is ever overpaid, or short of more than is stated.
fn Shop.check_books(self) {
  for sale, customer in @customers {
    charged = if customer.has_goods { customer.price } else { 0 }
    short = customer.put_in - charged - customer.got_back
    expect short >= 0
    receipt = @till.receipt(sale) else {
      expect short == 0
      continue
    }

    secrets = @secrets.filter(secret => secret.sale == sale)
    expect receipt.sold == charged
    expect receipt.in_doubt == secrets.sum(secret => secret.order.piece.value)
    expect receipt.owed
      == short
        + secrets.filter(secret => secret.customer_has_it).sum(secret => secret.order.piece.value)
  }

  for at, tube in @tubes {
    if tube.is_trusted { expect @till.tube_count(at) == tube.count }
  }
}

fn Shop.send_staff(edit self) {
  for request in @till.requests() {
    match request {
      :refill(refill) => {
        @tubes[refill.tube].count += refill.add
        @till.refill(refill.tube, refill.add)
      }
      :inspect(inspection) => {
        @tubes[inspection.tube] = RealTube { count: @tubes[inspection.tube].count }
        surplus = @till.count_tube(inspection.tube, @tubes[inspection.tube].count)
        expect surplus == @secrets.count(secret => {
          secret.order.place == :tube(inspection.tube) and not secret.customer_has_it
        })
      }
      :empty_cashbox(form) => {
        @boxes[Int(form)] = RealBox {}
        _ = @till.empty_cashbox(form)
      }
    }
  }

  expect @tubes.all(tube => tube.is_trusted and tube.takes_pieces)
  for secret in replace(edit @secrets, []) {
    expect @till.doubts(secret.sale).has(secret.order)
    @till.resolve_doubt(secret.sale, secret.order.ticket, secret.customer_has_it)
  }

  for debt in @till.debts() {
    if @rng.below(2) == 0 {
      @customers[debt.sale].got_back += @till.pay_by_hand(debt.sale)
    } else {
      @till.resume_payout(debt.sale)
      @pay_out(debt.sale)
    }
  }

  @check_books()
}

fn trade(seed: u32, fault_rate: Int) -> Shop {
  var shop = Shop { rng: random.new(seed), fault_rate }
  for at in 0..shop.tubes.size {
    shop.tubes[at].count = shop.rng.below(8)
    _ = shop.till.count_tube(at, shop.tubes[at].count)
  }

  for _ in 0..12 {
    shop.serve_customer()
    if shop.rng.below(4) == 0 { shop.send_staff() }
  }

  shop
}

test "with no faults, each customer leaves with the right money" (seed: u32) {
  set_time_limit(120s)
  expect trade(seed, fault_rate: 0).till.debts().is_empty()
}

test "through jams and power cuts, nobody is overpaid or forgotten" (seed: u32) {
  set_time_limit(120s)
  var shop = trade(seed, fault_rate: 5)

  // Once the faults stop, staff can settle everything.
  shop.fault_rate = 0
  shop.send_staff()
  for debt in shop.till.debts() {
    shop.customers[debt.sale].got_back += shop.till.pay_by_hand(debt.sale)
  }

  for customer in shop.customers {
    expect customer.put_in - customer.got_back
      == if customer.has_goods { customer.price } else { 0 }
  }
}
