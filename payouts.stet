// Pays change and refunds of cash, a piece at a time, and records what became of each.

part of changekeeper

pub type Step =
  // Pay out this piece, and then call `report_payout`.
  | dispense(Order)
  // The till has paid all that it can, and is idle. Tell the customer about anything that's owed.
  | finished(Receipt)

// Says what to do next about the change or the refund of cash. Each order is given only once.
export fn Till.next_payout(edit self) -> Step fails Problem {
  claim fails == (old @phase is not :paying(_))
  claim if fails { identical(self, old self) }
  claim keeps_other_sales(old @accounts, @accounts, (old self).current_sale())

  // **Never paid twice.** A piece is paid from money that's not in doubt, and puts that in doubt.
  claim if succeeds and result is :dispense(order) {
    old @phase is :paying(sale)
      and (old @accounts).get(sale) is some(before)
      and @accounts.get(sale) is some(after)
      and after.payable == before.payable - order.piece.value
      and after.in_doubt == before.in_doubt + order.piece.value
      and after.doubts.get(order.ticket) == order
      and order.ticket > old @last_ticket
      and @phase is :dispensing(payout)
      and payout.sale == sale
      and payout.ticket == order.ticket
      and order.place == :tube(payout.tube)
  }

  // It comes from a working tube that's known to hold it.
  claim if succeeds and result is :dispense(order) {
    order.place is :tube(at)
      and @stock.tubes.get(at) is some(tube)
      and tube.setup.piece == order.piece
      and tube.fault is none
      and tube.count > 0
  }

  // **A jam doesn't cost me my change.** Each piece is a step toward the most that the working
  // tubes can pay, and the till finishes only when they can pay no more.
  // **Scarce coins are kept.** It's a step of a cheapest plan for that.
  claim if succeeds {
    old @phase is :paying(sale) and (old @accounts).get(sale) is some(before) and match result {
      :dispense(order) =>
        order.place is :tube(at) and starts_best_payout(at, @stock.tubes, before.payable)
      :finished(_) => is_most_payable(0, @stock.tubes, before.payable)
    }
  }

  claim if succeeds and result is :finished(receipt) {
    old @phase is :paying(sale)
      and @receipt(sale) == receipt
      and identical(@accounts, old @accounts)
      and @phase is :idle
  }

  :paying(sale) = copy @phase else fail :wrong_stage
  edit account = @accounts[sale]

  // The plan is made again for each piece, so it never relies on a tube that has since failed.
  tube = @stock.next_tube(account.payable) else {
    @phase = :idle
    return :finished(account.receipt(sale))
  }

  ticket = issue_ticket(edit @last_ticket)
  order = Order { ticket, piece: @stock.tubes[tube].setup.piece, place: :tube(tube) }
  account.put_in_doubt(order)
  @phase = :dispensing(Payout { sale, ticket, tube })
  :dispense(order)
}

// What became of a piece that was to be paid out. Report `empty` or `stuck` only if it's certain
// that nothing came out. A timeout or a garbled reply is `unknown`.
pub type PayoutOutcome = dispensed | empty | stuck | unknown

table fault_of(outcome: PayoutOutcome) -> Fault? {
  :dispensed => none
  :empty     => :empty
  :stuck     => :stuck
  :unknown   => :unsure
}

// Reports on a piece that was to be paid out. Unless it was dispensed, its tube goes out of
// service.
export fn Till.report_payout(edit self, ticket: Int, outcome: PayoutOutcome) fails Problem {
  claim fails == not (old @phase is :dispensing(payout) and payout.ticket == ticket)
  claim if fails { identical(self, old self) }
  claim keeps_other_sales(old @accounts, @accounts, (old self).current_sale())
  claim keeps_doubts(old @accounts, @accounts, ticket)

  // **Never paid twice.** The piece is payable again only if it's known not to have come out.
  claim if succeeds {
    old @phase is :dispensing(payout)
      and (old @accounts).get(payout.sale) is some(before)
      and before.doubts.get(payout.ticket) is some(Order { piece: Piece { value, .. }, .. })
      and @accounts.get(payout.sale) is some(after)
      and after.payable == before.payable + (if outcome is :empty | :stuck { value } else { 0 })
      and after.returned == before.returned + (if outcome is :dispensed { value } else { 0 })
      and after.in_doubt == before.in_doubt - (if outcome is :unknown { 0 } else { value })
      and after.doubts.has(payout.ticket) == (outcome is :unknown)
      and after.taken == before.taken
      and after.sold == before.sold
      and (outcome is :dispensed or @stock.tubes[payout.tube].fault is not none)
      and @phase == :paying(payout.sale)
  }

  // Only its tube changes. A piece that may have left isn't counted on, and a tube that paid stays
  // as it was otherwise.
  claim if succeeds {
    old @phase is :dispensing(payout)
      and changes_only(:tube(payout.tube), old @stock, @stock)
      and (old @stock.tubes).get(payout.tube) is some(before)
      and @stock.tubes.get(payout.tube) is some(after)
      and after.is_diverting == before.is_diverting
      and match outcome {
        :dispensed => after.count == before.count - 1 and after.fault == before.fault
        :unknown => after.count == before.count - 1 and after.fault == :unsure
        :empty => after.count == before.count and after.fault == :empty
        :stuck => after.count == before.count and after.fault == :stuck
      }
  }

  :dispensing(payout) = copy @phase else fail :wrong_ticket
  if payout.ticket != ticket { fail :wrong_ticket }

  edit tube = @stock.tubes[payout.tube]
  if outcome is :dispensed | :unknown { tube.count -= 1 }
  if fault_of(outcome) is some(fault) { tube.fault = fault }
  if outcome is not :unknown {
    @accounts[payout.sale].resolve(payout.ticket, customer_has_it: outcome is :dispensed)
  }

  @phase = :paying(payout.sale)
}

// Ends a payout early, as when the customer has walked away. The rest is stated as owed.
export fn Till.stop_payout(edit self) -> Receipt fails Problem {
  claim identical(@accounts, old @accounts)
  claim if succeeds { old @phase is :paying(sale) and @receipt(sale) == result }
  claim fails == (old @phase is not :paying(_))
  claim if succeeds { @phase is :idle } else { identical(self, old self) }

  :paying(sale) = copy @phase else fail :wrong_stage
  @phase = :idle
  @accounts[sale].receipt(sale)
}
