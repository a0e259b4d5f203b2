// Decides which notes and coins a self-service till accepts, and how it pays change. The checkout
// program works the mechanisms, a piece at a time, and the card terminal. It reports what they did.
//
// This file has the till, and the rules that all of its calls keep. Each job's calls are in a part.

part cards, debts, intake, payouts, phase, prices, promises, sales, saving, staff, status

// A panic would end the checkout program in the middle of a sale.
must only panic explicitly

import bytes { Bytes }
import crc
import ./account { Account, Charge, HandAmount, OwedCharge, Receipt }
import ./money { Amount, Count, Form, Piece, PieceValue, Price }
import ./stock {
  Cashbox, Fault, Order, Place, Setup, Stock, Ticket, Tube, TubeSetup, any_tube_will_do,
  changes_only, fits, has_payout, has_payout_with, is_open, is_boxed, is_taken_out, is_most_payable,
  keeps_faults, rest_is_largest, starts_best_payout, cost_between, ends_cheapest, is_least_cost,
  is_on_course, is_set_up_as, starts_on_course, stays_on_course, tubes_with,
}

// Why a call was refused. A call that's refused changes nothing.
pub type Problem =
  // The call doesn't belong to the stage that the till is in.
  | wrong_stage
  // Nothing with that ticket is waiting for this answer. It may have been answered already.
  | wrong_ticket
  | bad_price
  // The till's pieces can't add up to this price, so it has to be rounded first.
  | price_needs_rounding
  | sale_number_in_use
  | nothing_payable
  | no_such_tube
  | bad_count
  // The tube's count can't be trusted, so it has to be counted and not added to.
  | needs_counting
  | damaged_snapshot
  // A charge has to be for at least 1 kuruş, and no more than is still due.
  | bad_amount
  // The till's pieces couldn't add up to what this charge would leave due.
  | rest_needs_rounding
  // The sale doesn't owe that charge back, or it's in doubt.
  | not_refundable
  // That sale isn't taking money. It's been sold or canceled, or was never begun.
  | sale_not_open
  // The cards have paid more than this price, and card money can't be paid back as change.
  | price_below_charges
  // This price would complete the sale, and the change couldn't be paid.
  | no_change

pub type Till {
  stock: Stock,
  // The latest sale, and each earlier one that's still owed something.
  accounts: Map<Int, Account> = Map(),
  phase: Phase = :idle,
  last_ticket: Ticket = 0,
}
  // The phase has a claim for each part, since one `match` is too slow to prove of a till that's
  // read from a snapshot.
  claim if @phase.sale() is some(sale) { @accounts.has(sale) }
  claim every sale, account in @accounts {
    if is_taking_money(sale, @phase) { is_part_paid(account) }
  }
  claim if @phase is :storing(intake) {
    intake.order.ticket <= @last_ticket
      and fits(intake.order.piece, intake.order.place, @stock.tubes)
  }
  claim if @phase is :dispensing(payout) {
    @accounts.get(payout.sale) is some(account)
      and account.doubts.has(payout.ticket)
      and payout.tube < @stock.tubes.size
      and @stock.tubes[payout.tube].count > 0
  }
  claim if @phase is :charging(Charging { sale, charge, .. }) {
    @accounts.get(sale) is some(account)
      and charge.ticket <= @last_ticket
      and account.taken + charge.amount <= account.price
  }
  // A new ticket can't be mistaken for an old one.
  claim every _, account in @accounts {
    every ticket, _ in account.doubts { ticket <= @last_ticket }
  }
  // Nor can a payment by hand be mistaken for a piece, so no mechanism's report can settle it.
  claim every _, account in @accounts {
    every ticket, _ in account.hand_payments {
      ticket <= @last_ticket and not account.doubts.has(ticket) and not is_pending(ticket, @phase)
    }
  }
  // Nor can a charge be mistaken for either.
  claim every _, account in @accounts {
    every ticket, _ in account.charges {
      ticket <= @last_ticket
        and not account.doubts.has(ticket)
        and not account.hand_payments.has(ticket)
        and not is_pending(ticket, @phase)
    }
  }
  // Nor can a refund be mistaken for any of those.
  claim every _, account in @accounts {
    every ticket, _ in account.refunds {
      ticket <= @last_ticket
        and not account.doubts.has(ticket)
        and not account.hand_payments.has(ticket)
        and not account.charges.has(ticket)
        and not is_pending(ticket, @phase)
    }
  }
  // **No debt is forgotten,** and a sale's figures change only in the calls that move its money.
  claim every method except [
    begin_sale,
    change_price,
    report_intake,
    next_payout,
    report_payout,
    resolve_doubt,
    pay_by_hand,
    report_hand_payment,
    report_charge,
    resolve_charge,
    start_refund,
    report_refund,
    give_up_waiting,
  ] { identical(@accounts, old @accounts) }
  // **Charged once, or not at all.** Only a piece, a charge or a new price changes what's taken or
  // sold.
  claim every method except [
    begin_sale,
    change_price,
    report_intake,
    report_charge,
    give_up_waiting,
  ] { keeps_takings(old @accounts, @accounts) }
  // **Charged the last price that was accepted.** Nothing else changes a sale's price.
  claim every method except [change_price] { keeps_prices(old @accounts, @accounts) }
  // **Never paid twice.** Only a report or a finding takes a piece out of doubt.
  claim every method except [report_payout, resolve_doubt] {
    keeps_doubts(old @accounts, @accounts, none)
  }
  // Only staff's answer takes a payment by hand out of doubt.
  claim every method except [report_hand_payment] {
    keeps_hand_payments(old @accounts, @accounts, none)
  }
  // **Card money goes back only to its card.** Nothing that pays cash touches it.
  claim every method except [
    change_price,
    report_intake,
    report_charge,
    resolve_charge,
    start_refund,
    report_refund,
    give_up_waiting,
  ] { keeps_cards(old @accounts, @accounts) }
  // **No debt is wiped out.** Money counts as returned only on word that the customer has it.
  claim every method except [
    report_payout,
    resolve_doubt,
    report_hand_payment,
    resolve_charge,
    report_refund,
  ] { keeps_returns(old @accounts, @accounts) }
  // **Known stock.** It changes only on a report from a mechanism or from staff.
  claim every method except [
    report_intake,
    report_payout,
    report_fault,
    refill,
    count_tube,
    empty_cashbox,
    give_up_waiting,
  ] { @stock == old @stock }
  // A till keeps the setup that it was made with.
  claim every method {
    every setup: Setup {
      is_set_up_as(setup, @stock) == is_set_up_as(setup, old @stock)
    }
  }
  // A tube that has failed stays out of service until staff count it.
  claim every method except [count_tube] { keeps_faults(old @stock.tubes, @stock.tubes) }
  // **No cancel is lost.** Faults and staff's work leave the sale where it was.
  claim every method except [
    begin_sale,
    change_price,
    offer,
    report_intake,
    cancel,
    next_payout,
    report_payout,
    stop_payout,
    resume_payout,
    start_charge,
    report_charge,
    give_up_waiting,
  ] { @phase == old @phase }
  // No ticket is given twice, so a late or repeated report can't be taken for another piece's.
  claim every method { @last_ticket >= old @last_ticket }

// Says that each account that was owed something is just as it was.
spec fn keeps_debts(before: Map<Int, Account>, after: Map<Int, Account>) -> Bool {
  every sale, account in before {
    account.taken == account.sold + account.returned or identical(after.get(sale), account)
  }
}

// Says that no other sale's account has changed, appeared or gone.
spec fn keeps_other_sales(before: Map<Int, Account>, after: Map<Int, Account>, but: Int?) -> Bool {
  every sale: Int { sale == but or identical(after.get(sale), before.get(sale)) }
}

// Says that each sale has the same price, and has taken and sold the same.
spec fn keeps_takings(before: Map<Int, Account>, after: Map<Int, Account>) -> Bool {
  every sale, was in before {
    after.get(sale) is some(now)
      and now.price == was.price
      and now.taken == was.taken
      and now.sold == was.sold
  }
}

// Says that each sale has the same price as before, unless it's new.
spec fn keeps_prices(before: Map<Int, Account>, after: Map<Int, Account>) -> Bool {
  every sale, now in after {
    if before.get(sale) is some(was) { now.price == was.price }
  }
}

// Says that each sale has returned the same as before, which is nothing if it's new.
spec fn keeps_returns(before: Map<Int, Account>, after: Map<Int, Account>) -> Bool {
  every sale, now in after { now.returned == (before.get(sale)?.returned else 0) }
}

// Says that each sale's card money is just as it was, and that a new sale has none.
spec fn keeps_cards(before: Map<Int, Account>, after: Map<Int, Account>) -> Bool {
  every sale, now in after {
    if before.get(sale) is some(was) { has_same_cards(was, now) } else { now.cards.taken == 0 }
  }
}

spec fn has_same_cards(before: Account, after: Account) -> Bool {
  after.cards == before.cards and identical(after.charges, before.charges)
}

// Says that each piece that was in doubt still is, apart from the one with that ticket.
spec fn keeps_doubts(before: Map<Int, Account>, after: Map<Int, Account>, but: Int?) -> Bool {
  every sale, account in before {
    every ticket, order in account.doubts {
      ticket == but or (after.get(sale) is some(now) and now.doubts.get(ticket) == order)
    }
  }
}

// Says that each payment by hand that was waiting still is, apart from the one with that ticket.
spec fn keeps_hand_payments(
  before: Map<Int, Account>,
  after: Map<Int, Account>,
  but: Int?,
) -> Bool {
  every sale, account in before {
    every ticket, amount in account.hand_payments {
      ticket == but or (after.get(sale) is some(now) and now.hand_payments.get(ticket) == amount)
    }
  }
}

// Says that all that the customer has paid is still theirs, and doesn't cover the price.
spec fn is_part_paid(account: Account) -> Bool {
  account.payable + account.cards.owed == account.taken
    and account.cards.in_doubt == 0
    and account.taken < account.price
    and account.doubts.is_empty()
}

// Makes a till whose tubes are all empty. Fill them with `count_tube`.
export fn Till.new(setup: Setup) -> Till {
  claim result.phase is :idle and result.accounts.is_empty()
  claim is_set_up_as(setup, result.stock)
  claim every tube in result.stock.tubes {
    tube is Tube { count: 0, fault: none, is_diverting: false, .. }
  }

  claim result.stock.coin_box is Cashbox { count: 0, value: 0, is_jammed: false, .. }
  claim result.stock.note_box is Cashbox { count: 0, value: 0, is_jammed: false, .. }

  Till { stock: Stock.new(setup) }
}

// Reports a fault that a mechanism noticed by itself, at any time. The place goes out of service.
export fn Till.report_fault(edit self, place: Place, fault: Fault) fails Problem {
  claim fails == (place is :tube(at) and not 0 <= at < @stock.tubes.size)
  claim if fails { identical(self, old self) }
  claim if succeeds { is_taken_out(place, fault, old @stock, @stock) }

  if place is :tube(at) and not 0 <= at < @stock.tubes.size { fail :no_such_tube }
  @stock.take_out_of_service(place, fault)
}

// Returns a ticket that has never been given.
fn issue_ticket(edit last_ticket: Ticket) -> Ticket {
  last_ticket += 1
  last_ticket
}
