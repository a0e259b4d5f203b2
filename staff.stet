// What the till asks of staff, and what they report back. They can work on it at any stage, so long
// as no piece is moving.

part of changekeeper

pub data Refill { tube: Int, piece: Piece, add: Count }

pub data Inspection {
  tube: Int,
  piece: Piece,
  // This is none if the tube is only diverting pieces to the cashbox.
  fault: Fault?,
  // What it should hold, not counting a piece whose outcome was unknown.
  expected: Count,
  refill_to: Count,
}

pub type Request =
  // Add these pieces, and call `refill`.
  | refill(Refill)
  // Clear the tube, count it and call `count_tube`.
  | inspect(Inspection)
  // Empty the box, clear any jam and call `empty_cashbox`.
  | empty_cashbox(Form)

// Returns what staff should do, in the order of the tubes and then the cashboxes.
export fn Till.requests(self) -> List<Request> {
  claim every request: Request { result.has(request) == is_needed(request, @stock) }

  // **No tube runs dry unnoticed,** if it's meant to be stocked, whatever its reserve or its state.
  claim every at, tube in @stock.tubes {
    if tube.count == 0 and tube.setup.refill_to > 0 {
      any request in result { is_about(request, at) }
    }
  }

  var requests = List<Request>()
  for at, tube in @stock.tubes {
    invariant every request: Request {
      requests.has(request)
        == (is_needed(request, @stock)
          and request is :refill(Refill { tube: done, .. })
            | :inspect(Inspection { tube: done, .. })
          and done < at)
    }

    if request_for(at, tube) is some(request) { requests.push(request) }
  }

  for form in Form.all {
    if needs_emptying(@stock.cashbox(form)) { requests.push(:empty_cashbox(form)) }
  }

  requests
}

spec fn is_about(request: Request, tube: Int) -> Bool {
  request is :refill(Refill { tube: at, .. }) | :inspect(Inspection { tube: at, .. }) and at == tube
}

// **Staff are told which tube needs how many.** Says that the request is due, and its figures
// right.
spec fn is_needed(request: Request, stock: Stock) -> Bool {
  match request {
    :refill(refill) => {
      stock.tubes.get(refill.tube) is some(Tube { setup, count, fault: none, is_diverting: false })
        and (count < setup.reserve or count == 0)
        and refill.add > 0
        and refill.piece == setup.piece
        and count + refill.add == setup.refill_to
    }
    :inspect(inspection) => {
      stock.tubes.get(inspection.tube) is some(tube)
        and (tube.fault is not none or tube.is_diverting)
        and inspection.piece == tube.setup.piece
        and inspection.fault == tube.fault
        and inspection.expected == tube.count
        and inspection.refill_to == tube.setup.refill_to
    }
    :empty_cashbox(form) => {
      box = stock.cashbox(form)
      box.is_jammed or (box.count > 0 and box.capacity - box.count <= box.capacity / 10)
    }
  }
}

fn request_for(at: Int, tube: Tube) -> Request? {
  TubeSetup { piece, reserve, refill_to, .. } = tube.setup
  if needs_inspection(tube) {
    :inspect(Inspection { tube: at, piece, fault: tube.fault, expected: tube.count, refill_to })
  } else if tube.count < reserve or (tube.count == 0 and refill_to > 0) {
    :refill(Refill { tube: at, piece, add: refill_to - tube.count })
  } else {
    none
  }
}

fn needs_inspection(tube: Tube) -> Bool { tube.fault is not none or tube.is_diverting }

// A box is asked for at nine tenths full, so that staff can get there before pieces are refused.
fn needs_emptying(box: Cashbox) -> Bool {
  box.is_jammed or (box.count > 0 and box.count * 10 >= box.capacity * 9)
}

// Returns the number of pieces that a tube should hold, or none if there's no such tube.
export fn Till.tube_count(self, tube: Int) -> Count? { @stock.tubes.get(tube)?.count }

// Records that staff have added pieces to a working tube.
export fn Till.refill(edit self, tube: Int, added: Int) fails Problem {
  claim if fails { identical(self, old self) }
  claim succeeds
    == (old @phase is not :storing(_) | :dispensing(_)
      and (old @stock.tubes).get(tube)
        is some(Tube { setup, count, fault: none, is_diverting: false })
      and 0 <= added <= setup.capacity - count)

  claim if succeeds {
    @stock.tubes[tube].count == old @stock.tubes[tube].count + added
      and @stock.tubes[tube] is Tube { fault: none, is_diverting: false, .. }
  }

  claim changes_only(:tube(tube), old @stock, @stock)

  if @is_moving_a_piece() { fail :wrong_stage }
  edit refilled = @stock.tubes.get(tube) else fail :no_such_tube
  if needs_inspection(refilled) { fail :needs_counting }
  if not 0 <= added <= refilled.setup.capacity - refilled.count { fail :bad_count }
  refilled.count += added
}

// Records that staff have cleared a tube and counted it, which puts it back in service. Returns how
// many more pieces it holds than were expected, which is negative if some are missing. Show staff
// that before you save, since the till doesn't keep it.
export fn Till.count_tube(edit self, tube: Int, count: Int) -> Int fails Problem {
  claim if fails { identical(self, old self) }
  claim succeeds
    == (old @phase is not :storing(_) | :dispensing(_)
      and (old @stock.tubes).get(tube) is some(before)
      and 0 <= count <= before.setup.capacity)

  claim if succeeds {
    @stock.tubes[tube].count == count
      and @stock.tubes[tube] is Tube { fault: none, is_diverting: false, .. }
      and result == count - old @stock.tubes[tube].count
  }

  claim changes_only(:tube(tube), old @stock, @stock)

  if @is_moving_a_piece() { fail :wrong_stage }
  edit counted = @stock.tubes.get(tube) else fail :no_such_tube
  if not 0 <= count <= counted.setup.capacity { fail :bad_count }
  surplus = count - counted.count
  counted = Tube { setup: counted.setup, count }
  surplus
}

// Records that staff have emptied a cashbox and cleared any jam. Returns the value that it should
// have held, not counting a piece whose outcome was unknown. Show staff that before you save, since
// the till doesn't keep it.
export fn Till.empty_cashbox(edit self, form: Form) -> Int fails Problem {
  claim fails == (old @phase is :storing(_) | :dispensing(_))
  claim if fails { identical(self, old self) }
  claim if succeeds {
    result == (old @stock).cashbox(form).value
      and @stock.cashbox(form) is Cashbox { count: 0, value: 0, is_jammed: false, .. }
  }

  claim changes_only(:cashbox(form), old @stock, @stock)

  if @is_moving_a_piece() { fail :wrong_stage }
  edit box = @stock.cashbox(form)
  replace(edit box, Cashbox { capacity: box.capacity }).value
}
