// Decides on each piece that a customer puts in, and records what became of it.

part of changekeeper

// Why a piece is given back.
pub type Refusal =
  | not_collecting
  // The last piece or charge hasn't been reported yet.
  | busy
  | unknown_piece
  | no_room
  // It would complete the sale, and the change couldn't be paid.
  | no_change
  // It wouldn't complete the sale, and the customer's cash couldn't be refunded.
  | no_refund

pub type Decision = accept(Order) | give_back(Refusal)

// Decides on a piece that a validator is holding. If it's accepted, store it in the order's place,
// and then call `report_intake`.
export fn Till.offer(edit self, form: Form, value: Int) -> Decision {
  // **Only if it can be paid back.**
  claim if result is :accept(order) {
    old @phase is :collecting(sale)
      and @accounts.get(sale) is some(account)
      and order.piece.form == form
      and order.piece.value == value
      and is_covered(@stock, account, order.piece, order.place)
  }

  // And always if it can, so long as there's a working place for it.
  claim (result is :accept(_))
    == (old @phase is :collecting(sale)
      and @accounts.get(sale) is some(account)
      and PieceValue.of(value) is some(valid)
      and is_acceptable(@stock, account, Piece { form, value: valid }))
  claim if result is :accept(order) { @stock.place_for(order.piece) == order.place }
  claim if result is :accept(order) { @phase is :storing(intake) and intake.order == order }
  claim if result is :accept(order) {
    @phase is :storing(Intake { sale, is_canceled: false, .. })
      and old @phase == :collecting(sale)
      and order.ticket > old @last_ticket
  }

  claim if result is :give_back(_) { identical(self, old self) }
  claim identical(@stock, old @stock) and identical(@accounts, old @accounts)

  if @phase is :storing(_) | :charging(_) { return :give_back(:busy) }
  :collecting(sale) = @phase else return :give_back(:not_collecting)
  piece = Piece { form, value: PieceValue.of(value) else return :give_back(:unknown_piece) }
  place = admit(@stock, @accounts[sale], piece) catch refusal { return :give_back(refusal) }

  order = Order { ticket: issue_ticket(edit @last_ticket), piece, place }
  @phase = :storing(Intake { sale, order })
  :accept(order)
}

// Returns the pieces that the sale could take next, to show on the screen or to enable in the
// validators.
export fn Till.acceptable_pieces(self) -> List<Piece> {
  claim every piece: Piece {
    result.has(piece)
      == (@phase is :collecting(sale)
        and @accounts.get(sale) is some(account)
        and is_acceptable(@stock, account, piece))
  }

  :collecting(sale) = @phase else return []
  @stock.pieces.filter(piece => {
    _ = admit(@stock, @accounts[sale], piece) catch _ { return false }
    true
  })
}

// Says that once the piece is stored, the tubes can pay the change or, if the price hasn't been
// reached, all of the cash that the customer has put in.
spec fn is_covered(stock: Stock, account: Account, piece: Piece, place: Place) -> Bool {
  paid = account.taken + piece.value
  due = if paid >= account.price { paid - account.price } else { paid - account.cards.taken }
  has_payout_with(piece, place, stock.tubes, due)
}

// Says that the till takes this kind of piece, and could store it somewhere and be covered.
spec fn is_acceptable(stock: Stock, account: Account, piece: Piece) -> Bool {
  stock.pieces.has(piece) and any place: Place {
    is_open(place, piece, stock) and is_covered(stock, account, piece, place)
  }
}

// Returns where to store the piece, or fails with the reason to give it back.
fn admit(stock: Stock, account: Account, piece: Piece) -> Place fails Refusal {
  require account.taken < account.price
  claim if succeeds { is_covered(stock, account, piece, result) }
  claim if succeeds { stock.place_for(piece) == result }
  claim succeeds == is_acceptable(stock, account, piece)

  if not stock.pieces.has(piece) { fail :unknown_piece }
  place = stock.place_for(piece) else fail :no_room
  after = stock.with_piece(piece, place)
  paid: Amount = account.taken + piece.value
  spec due = if paid >= account.price { paid - account.price } else { paid - account.cards.taken }
  prove every other: Place {
    if is_open(other, piece, stock) and is_covered(stock, account, piece, other) {
      is_covered(stock, account, piece, place)
    }
  } by {
    any_tube_will_do(stock, piece, other, place, due)
  }

  if paid < account.price {
    if not after.can_pay(paid - account.cards.taken) { fail :no_refund }
  } else if not after.can_pay(paid - account.price) {
    fail :no_change
  }

  place
}

// What became of a piece that was accepted.
pub type IntakeOutcome =
  | stored
  // The mechanism handed it back to the customer after all.
  | given_back
  // It went to the cashbox, and not to its tube. That tube takes no more until it's counted.
  | diverted
  // It jammed, or the mechanism didn't answer, so the customer may or may not have it. It's stated
  // as in doubt, its place goes out of service, and the sale is canceled.
  | unknown

// Reports on an accepted piece. If that completes the sale, the till goes on to pay the change.
export fn Till.report_intake(edit self, ticket: Int, outcome: IntakeOutcome) fails Problem {
  claim fails == not (old @phase is :storing(intake) and intake.order.ticket == ticket)
  claim if fails { identical(self, old self) }
  claim keeps_other_sales(old @accounts, @accounts, (old self).current_sale())

  // A piece that's stored leaves the stock that `offer` judged by.
  claim if succeeds and outcome is :stored {
    old @phase is :storing(Intake { order, .. })
      and @stock == (old @stock).with_piece(order.piece, order.place)
  }

  claim if outcome is :given_back { @stock == old @stock }
  claim if succeeds and outcome is :unknown {
    old @phase is :storing(Intake { order, .. })
      and is_taken_out(order.place, :unsure, old @stock, @stock)
  }

  // A diverted piece is counted in the cashbox, wherever it was bound, and its tube takes no more.
  claim if succeeds and outcome is :diverted {
    old @phase is :storing(Intake { order, .. })
      and is_boxed(order.piece, old @stock, @stock)
      and @stock.pieces == old @stock.pieces
      and every at, tube in old @stock.tubes {
        was_its_tube = order.place is :tube(chosen) and chosen == at
        @stock.tubes.get(at) == Tube { ..tube, is_diverting: tube.is_diverting or was_its_tube }
      }
  }

  // The customer is credited with the piece unless they have it back, and is charged as soon as the
  // pieces that are surely in the till, and their approved charges, reach the price.
  claim if succeeds {
    old @phase is :storing(intake)
      and (old @accounts).get(intake.sale) is some(before)
      and @accounts.get(intake.sale) is some(after)
      and after.taken
        == before.taken + (if outcome is :given_back { 0 } else { intake.order.piece.value })
      and after.in_doubt == (if outcome is :unknown { intake.order.piece.value } else { 0 })
      and after.sold
        == (if after.taken - after.in_doubt >= before.price { before.price } else { 0 })
      and after.returned == 0
      and after.price == before.price
      and (outcome is not :unknown or after.doubts.get(intake.order.ticket) == intake.order)
  }

  // Its charges pay for the sale if the piece completes it, and are otherwise kept for their cards.
  claim if succeeds {
    old @phase is :storing(intake)
      and (old @accounts).get(intake.sale) is some(before)
      and @accounts.get(intake.sale) is some(after)
      and after.cards.taken == before.cards.taken
      and (after.sold > 0 or has_same_cards(before, after))
  }

  // **No cancel is lost,** whatever became of the piece. Nor does a sale end without a reason.
  claim if succeeds {
    old @phase is :storing(Intake { sale, is_canceled, .. })
      and @accounts.get(sale) is some(after)
      and if is_canceled or outcome is :unknown or after.sold > 0 {
        @phase == :paying(sale)
      } else {
        @phase == :collecting(sale)
      }
  }

  :storing(intake) = copy @phase else fail :wrong_ticket
  if intake.order.ticket != ticket { fail :wrong_ticket }

  Order { piece, place, .. } = intake.order
  edit account = @accounts[intake.sale]
  if outcome is not :given_back { account.take_in(piece.value) }
  match outcome {
    :stored => @stock = @stock.with_piece(piece, place)
    :given_back => {}
    :diverted => {
      @stock = @stock.with_piece(piece, :cashbox(piece.form))
      if place is :tube(at) { @stock.tubes[at].is_diverting = true }
    }
    :unknown => {
      @stock.take_out_of_service(place, :unsure)
      account.put_in_doubt(intake.order)
    }
  }

  is_canceled = intake.is_canceled or outcome is :unknown
  @phase = sell_if_paid(edit account, intake.sale, is_canceled)
}
