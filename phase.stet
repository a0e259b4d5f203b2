// Where the till has got to in a sale, and the questions that the other parts ask about that.

part of changekeeper

data Intake { sale: Int, order: Order, is_canceled: Bool = false }
data Payout { sale: Int, ticket: Ticket, tube: Size }
data Charging { sale: Int, charge: Charge, is_canceled: Bool = false }

// `collecting` and `paying` hold the sale's number.
type Phase =
  | idle
  | collecting(Int)
  | storing(Intake)
  | paying(Int)
  | dispensing(Payout)
  | charging(Charging)

fn Phase.sale(self) -> Int? {
  match self {
    :idle => none
    :collecting(sale) | :paying(sale) => sale
    :storing(intake) => intake.sale
    :dispensing(payout) => payout.sale
    :charging(charging) => charging.sale
  }
}

fn Till.current_sale(self) -> Int? { @phase.sale() }

// A sale could still stand even after a cancel, while that waits for a piece or a charge.
fn Till.could_complete(self, sale: Int) -> Bool {
  @current_sale() == sale and @phase is :collecting(_) | :storing(_) | :charging(_)
}

fn Till.is_moving_a_piece(self) -> Bool { @phase is :storing(_) | :dispensing(_) }

fn Till.is_dispensing(self, ticket: Ticket) -> Bool {
  @phase is :dispensing(payout) and payout.ticket == ticket
}

spec fn is_taking_money(sale: Int, phase: Phase) -> Bool {
  phase is :collecting(open)
      | :storing(Intake { sale: open, .. })
      | :charging(Charging { sale: open, .. })
    and open == sale
}

// Says that the sale is waiting for a mechanism or the card terminal to answer this ticket.
spec fn is_pending(ticket: Ticket, phase: Phase) -> Bool {
  match phase {
    :storing(intake) => intake.order.ticket == ticket
    :dispensing(payout) => payout.ticket == ticket
    :charging(charging) => charging.charge.ticket == ticket
    :idle | :collecting(_) | :paying(_) => false
  }
}

spec fn Till.awaits_a_report(self) -> Bool { @phase is :storing(_) | :dispensing(_) | :charging(_) }
