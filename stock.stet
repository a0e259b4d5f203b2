// Knows what's in the till's tubes and cashboxes, and how much of that can be relied on.

part proofs/stock

import ./money { Amount, Count, Form, Piece, Price, max_tubes }
import ./planner { Supplies, Supply }

// Anything that stores one kind of piece and can pay it out: a coin tube, a hopper or a note
// recycler. Its last `reserve` pieces are scarce. Below that, or once it's empty, staff are asked
// to bring it up to `refill_to`, unless that's 0.
pub data TubeSetup { piece: Piece, capacity: Count, reserve: Count, refill_to: Count }
  where reserve <= refill_to <= capacity

// A till's hardware. It takes the pieces that it has tubes for, and `cashbox_pieces` too. A
// cashbox's capacity is a number of pieces, and is 0 if the till has no such box.
pub data Setup {
  tubes: List<TubeSetup>,
  cashbox_pieces: List<Piece>,
  coin_box_capacity: Count,
  note_box_capacity: Count,
} where tubes.size <= max_tubes

// Where a piece is stored. Tubes are numbered from 0, in the order of the setup. Nothing is ever
// paid out of a cashbox.
pub type Place = tube(Int) | cashbox(Form)

// Names one movement of one piece, in or out, one payment by hand, or one card charge or refund.
pub type Ticket = Size

// Tells a mechanism to move one piece, into the place or out of it. Report back with the ticket.
pub data Order { ticket: Ticket, piece: Piece, place: Place }

// Why a tube is out of service until staff have counted it.
pub type Fault =
  // It found nothing to pay, whatever its count says.
  | empty
  | stuck
  // A piece may or may not be in it, so its count may be one too low.
  | unsure

pub data Tube {
  setup: TubeSetup,
  count: Count = 0,
  fault: Fault? = none,
  // It let a piece fall through to the cashbox. It can still pay out.
  is_diverting: Bool = false,
}

// A piece that a tube diverts can take `count` past `capacity`.
pub data Cashbox { capacity: Count, count: Size = 0, value: Size = 0, is_jammed: Bool = false }

pub data Stock {
  tubes: List<Tube>,
  // Each kind of piece that the till takes.
  pieces: List<Piece>,
  coin_box: Cashbox,
  note_box: Cashbox,
} where tubes.size <= max_tubes

pub fn Stock.new(setup: Setup) -> Stock {
  var pieces = List<Piece>()
  for tube in setup.tubes { pieces.push_unique(tube.piece) }
  for piece in setup.cashbox_pieces { pieces.push_unique(piece) }

  Stock {
    tubes: setup.tubes.map(tube => Tube { setup: tube }),
    pieces,
    coin_box: Cashbox { capacity: setup.coin_box_capacity },
    note_box: Cashbox { capacity: setup.note_box_capacity },
  }
}

// Says that the stock has the setup's tubes, in order, takes just its kinds of pieces, and has
// cashboxes of its capacities.
pub spec fn is_set_up_as(setup: Setup, stock: Stock) -> Bool {
  stock.tubes.size == setup.tubes.size
    and (every at, tube in stock.tubes { tube.setup == setup.tubes[at] })
    and (every piece: Piece {
      stock.pieces.has(piece)
        == (setup.tubes.any(tube => tube.piece == piece) or setup.cashbox_pieces.has(piece))
    })
    and stock.coin_box.capacity == setup.coin_box_capacity
    and stock.note_box.capacity == setup.note_box_capacity
}

pub fn Stock.has_setup(self, setup: Setup) -> Bool {
  @tubes.map(tube => tube.setup) == setup.tubes
    and Set.of(@pieces) == Set.of(setup.tubes.map(tube => tube.piece) + setup.cashbox_pieces)
    and @coin_box.capacity == setup.coin_box_capacity
    and @note_box.capacity == setup.note_box_capacity
}

pub fn Stock.cashbox(self, form: Form) -> edit Cashbox {
  if form is :coin { @coin_box } else { @note_box }
}

// Says that the hardware is the same, and that every other tube and cashbox is just as it was.
pub spec fn changes_only(place: Place, before: Stock, after: Stock) -> Bool {
  after.pieces == before.pieces
    and after.tubes.size == before.tubes.size
    and (every at, tube in before.tubes {
      after.tubes[at].setup == tube.setup
        and (after.tubes[at] == tube or (place is :tube(changed) and changed == at))
    })
    and after.coin_box.capacity == before.coin_box.capacity
    and after.note_box.capacity == before.note_box.capacity
    and (after.coin_box == before.coin_box or place is :cashbox(:coin))
    and (after.note_box == before.note_box or place is :cashbox(:note))
}

// Says that each tube that was faulty or diverting still is.
pub spec fn keeps_faults(before: [Tube], after: [Tube]) -> Bool {
  after.size == before.size and every at, tube in before {
    (tube.fault is none or after[at].fault is not none)
      and (not tube.is_diverting or after[at].is_diverting)
  }
}

// Returns whether paying and getting change in the till's pieces could ever come to the price.
pub fn Stock.has_pieces_for(self, price: Price) -> Bool {
  // It's false only if all the pieces are multiples of some unit, and the price isn't.
  claim result == every unit: Int {
    if are_multiples(@pieces, unit) { price % unit == 0 }
  }

  var step = 0
  for at, piece in @pieces {
    invariant every unit: Int {
      if unit > 0 { are_multiples(@pieces[..at], unit) == (step % unit == 0) }
    }

    prove every unit: Int {
      if unit > 0 {
        (step.gcd(piece.value) % unit == 0) == (step % unit == 0 and piece.value % unit == 0)
      }
    } by {
      divides_gcd(step, piece.value, unit)
    }

    step = step.gcd(piece.value)
  }

  prove are_multiples(@pieces, if step > 0 { step } else { price + 1 })
  step > 0 and price % step == 0
}

spec fn are_multiples(pieces: [Piece], unit: Int) -> Bool {
  unit > 0 and every piece in pieces { piece.value % unit == 0 }
}

// Says that these counts, one for each tube, add up to the amount, and only use pieces that are
// known to be in working tubes.
pub spec fn is_payout(counts: [Count], tubes: [Tube], amount: Int) -> Bool {
  counts.size == tubes.size
    and (every i in 0..counts.size {
      counts[i] == 0 or (tubes[i].fault is none and counts[i] <= tubes[i].count)
    })
    and range_list(0, counts.size).sum(i => counts[i] * tubes[i].setup.piece.value) == amount
}

pub spec fn has_payout(tubes: [Tube], amount: Int) -> Bool {
  any counts: [Count] { is_payout(counts, tubes, amount) }
}

// Says that the working tubes can pay this much of the amount, and no more of it.
pub spec fn is_most_payable(total: Int, tubes: [Tube], amount: Int) -> Bool {
  0 <= total <= amount
    and has_payout(tubes, total)
    and every more in total + 1..amount + 1 { not has_payout(tubes, more) }
}

// The cost of taking that many pieces from the tube, which rises once they reach its reserve.
pub spec fn tube_cost(taken: Int, tube: Tube) -> Int {
  TubeSetup { piece, reserve, .. } = tube.setup
  planner.cost_of_taking(taken, Supply { value: piece.value, count: tube.count, reserve })
}

pub spec fn payout_cost(counts: [Count], tubes: [Tube]) -> Int {
  if counts.size != tubes.size { return 0 }
  range_list(0, counts.size).sum(i => tube_cost(counts[i], tubes[i]))
}

// Says that the working tubes can't pay the total for less than this cost.
pub spec fn is_least_cost(cost: Int, tubes: [Tube], total: Int) -> Bool {
  every counts: [Count] {
    if is_payout(counts, tubes, total) { cost <= payout_cost(counts, tubes) }
  }
}

// The cost of the pieces that have left the tubes.
pub spec fn cost_between(before: [Tube], after: [Tube]) -> Int {
  if after.size != before.size { return 0 }
  range_list(0, before.size).sum(i => tube_cost(before[i].count - after[i].count, before[i]))
}

// Says that a piece from this tube is part of a cheapest payout of the most that can be paid of the
// amount.
pub spec fn starts_best_payout(at: Int, tubes: [Tube], amount: Int) -> Bool {
  any plan: planner.Plan {
    is_payout(plan.counts, tubes, plan.total)
      and is_most_payable(plan.total, tubes, amount)
      and is_least_cost(payout_cost(plan.counts, tubes), tubes, plan.total)
      and 0 <= at < tubes.size
      and plan.counts[at] > 0
  }
}

pub fn Stock.can_pay(self, amount: Amount) -> Bool {
  claim result == has_payout(@tubes, amount)

  // Scarcity doesn't affect what can be paid, and the search is quicker without it.
  supplies: Supplies = @supplies().map(supply => Supply { ..supply, reserve: 0 })
  plan = planner.plan(supplies, amount)

  // If there's a payout, the plan is one.
  proof plan_is_largest(plan, supplies, @tubes, amount)
  plan.total == amount
}

// Returns the tube to pay the next piece of the amount from, or none if no piece can help. Large
// pieces go first, so that the small ones are still there if a jam calls for a new plan.
pub fn Stock.next_tube(self, amount: Amount) -> Size? {
  claim if result is some(at) {
    at < @tubes.size
      and @tubes[at].fault is none
      and @tubes[at].count > 0
      and @tubes[at].setup.piece.value <= amount
  }

  claim if result is some(at) {
    starts_best_payout(at, @tubes, amount)
  } else {
    is_most_payable(0, @tubes, amount)
  }

  plan = planner.plan(@supplies(), amount)
  proof plan_is_largest(plan, @supplies(), @tubes, amount)
  proof plan_is_cheapest(plan, @supplies(), @tubes)
  @tube_numbers().filter(at => plan.counts[at] > 0).max_by(at => @tubes[at].setup.piece.value)
}

fn Stock.supplies(self) -> Supplies {
  claim are_supplies_of(result, @tubes)
  claim every at, tube in @tubes { result.get(at)?.reserve == tube.setup.reserve }

  @tubes.map(tube => Supply {
    value: tube.setup.piece.value,
    count: if tube.fault is none { tube.count } else { 0 },
    reserve: tube.setup.reserve,
  })
}

fn Stock.tube_numbers(self) -> List<Size> { List.filled_by(@tubes.size, at => at) }

// Says that the place is of the right kind for the piece, and that a tube has room for it.
pub spec fn fits(piece: Piece, place: Place, tubes: [Tube]) -> Bool {
  match place {
    :tube(at) => {
      0 <= at < tubes.size
        and tubes[at].setup.piece == piece
        and tubes[at].count < tubes[at].setup.capacity
    }
    :cashbox(form) => form == piece.form
  }
}

// Says that the place is in service and has room for the piece.
pub spec fn is_open(place: Place, piece: Piece, stock: Stock) -> Bool {
  fits(piece, place, stock.tubes) and match place {
    :tube(at) => stock.tubes[at] is Tube { fault: none, is_diverting: false, .. }
    :cashbox(form) => {
      box = stock.cashbox(form)
      not box.is_jammed and box.count < box.capacity
    }
  }
}

// Says that the tubes can pay the amount once the piece is stored in the place.
pub spec fn has_payout_with(piece: Piece, place: Place, tubes: [Tube], amount: Int) -> Bool {
  fits(piece, place, tubes) and has_payout(tubes_with(piece, place, tubes), amount)
}

pub spec fn tubes_with(piece: Piece, place: Place, tubes: [Tube]) -> [Tube] {
  require fits(piece, place, tubes)

  :tube(at) = place else return tubes
  tubes.with_item_at(at, Tube { ..tubes[at], count: tubes[at].count + 1 })
}

// Returns the emptiest tube that can take the piece, so that it becomes change, or else a cashbox
// with room.
pub fn Stock.place_for(self, piece: Piece) -> Place? {
  claim if result is some(place) {
    is_open(place, piece, self)
  } else {
    not is_open(:cashbox(piece.form), piece, self)
  }

  claim every other in 0..@tubes.size {
    if is_open(:tube(other), piece, self) {
      result is some(:tube(at)) and @tubes[at].count <= @tubes[other].count
    }
  }

  open = @tube_numbers().filter(at => @tubes[at].can_take(piece))
  if open.min_by(at => @tubes[at].count) is some(at) { return :tube(at) }

  box = @cashbox(piece.form)
  if box.is_jammed or box.count >= box.capacity { none } else { :cashbox(piece.form) }
}

fn Tube.can_take(self, piece: Piece) -> Bool {
  @setup.piece == piece and @fault is none and not @is_diverting and @count < @setup.capacity
}

// Says that the cashbox of the piece's form has gained it, and that the other is as it was.
pub spec fn is_boxed(piece: Piece, before: Stock, after: Stock) -> Bool {
  every form in Form.all {
    was = before.cashbox(form)
    now = after.cashbox(form)
    now.count == was.count + (if form == piece.form { 1 } else { 0 })
      and now.value == was.value + (if form == piece.form { piece.value } else { 0 })
      and now.capacity == was.capacity
      and now.is_jammed == was.is_jammed
  }
}

// Returns the stock as it will be once the piece is stored.
pub fn Stock.with_piece(self, piece: Piece, place: Place) -> Stock {
  proved require fits(piece, place, @tubes)

  // Only that place changes, and only by one piece.
  claim result.tubes.size == @tubes.size
  claim every at, tube in result.tubes {
    tube.count == @tubes[at].count + (if place is :tube(chosen) and chosen == at { 1 } else { 0 })
      and tube.setup == @tubes[at].setup
      and tube.fault == @tubes[at].fault
      and tube.is_diverting == @tubes[at].is_diverting
  }

  claim changes_only(place, self, result)
  claim result.tubes == tubes_with(piece, place, @tubes)
  claim if place is :cashbox(_) { is_boxed(piece, self, result) }

  var after = copy self
  match place {
    :tube(at) => after.tubes[at].count += 1
    :cashbox(form) => {
      edit box = after.cashbox(form)
      box.count += 1
      box.value = Size.of(box.value + piece.value) else panic("no cashbox holds that much")
    }
  }

  after
}

// Says that the place has gone out of service, and that nothing else has changed.
pub spec fn is_taken_out(place: Place, fault: Fault, before: Stock, after: Stock) -> Bool {
  changes_only(place, before, after) and match place {
    :tube(at) => before.tubes.get(at) is some(tube)
      and after.tubes.get(at) == Tube { ..tube, fault }
    :cashbox(form) => after.cashbox(form) == Cashbox { ..before.cashbox(form), is_jammed: true }
  }
}

pub fn Stock.take_out_of_service(edit self, place: Place, fault: Fault) {
  require if place is :tube(at) { 0 <= at < @tubes.size } else { true }

  match place {
    :tube(at) => @tubes[at].fault = fault
    :cashbox(form) => @cashbox(form).is_jammed = true
  }
}
