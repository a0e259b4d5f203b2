// Says what the till is doing, and what has become of a sale's money.

part of changekeeper

pub type Stage = idle | collecting | storing | paying | dispensing | charging

pub data Status {
  stage: Stage,
  // The sale that's under way.
  sale: Int?,
  // What the customer has yet to pay, which includes a piece or a charge that hasn't been reported.
  still_due: Amount,
  // The charge that's waiting for an answer.
  charge: Charge? = none,
}

// Says what the till is doing, and for which sale.
export fn Till.status(self) -> Status {
  // **No debt is forgotten.** `debts` leaves out the current sale, so an idle till must have none.
  claim result.sale == @current_sale()
  claim match @phase {
    :idle => result.stage is :idle and result.sale is none
    :collecting(sale) => result.stage is :collecting and result.sale == sale
    :storing(intake) => result.stage is :storing and result.sale == intake.sale
    :paying(sale) => result.stage is :paying and result.sale == sale
    :dispensing(payout) => result.stage is :dispensing and result.sale == payout.sale
    :charging(charging) => result.stage is :charging and result.sale == charging.sale
  }

  claim if @phase is :charging(charging) {
    result.charge == charging.charge
  } else {
    result.charge is none
  }

  claim if result.stage is :collecting | :storing | :charging {
    result.sale is some(sale)
      and @accounts.get(sale) is some(account)
      and account.taken + result.still_due == account.price
  } else {
    result.still_due == 0
  }

  match @phase {
    :idle => Status { stage: :idle, sale: none, still_due: 0 }
    :collecting(sale) => Status { stage: :collecting, sale, still_due: @accounts[sale].still_due() }
    :storing(Intake { sale, .. }) => Status {
      stage: :storing,
      sale,
      still_due: @accounts[sale].still_due(),
    }
    :paying(sale) => Status { stage: :paying, sale, still_due: 0 }
    :dispensing(Payout { sale, .. }) => Status { stage: :dispensing, sale, still_due: 0 }
    :charging(Charging { sale, charge, .. }) => Status {
      stage: :charging,
      sale,
      still_due: @accounts[sale].still_due(),
      charge,
    }
  }
}

// Returns a sale's figures so far. A sale that's owed nothing is forgotten when the next begins.
export fn Till.receipt(self, sale: Int) -> Receipt? {
  claim if result is some(receipt) {
    receipt.taken == receipt.sold + receipt.returned + receipt.owed
  }

  // **No card money comes out as cash.** The cash that's been paid, may have been or still could be
  // is no more than was put in. Nor do the cards get back more than they were charged.
  claim if result is some(Receipt { taken, returned, owed, cards, .. }) {
    (returned - cards.returned) + (owed - cards.owed) <= taken - cards.taken
      and cards.returned + cards.owed <= cards.taken
  }

  // A canceled sale owes the cards all that they haven't got back, and one that's sold owes none.
  claim if result is some(Receipt { sold, cards, .. }) {
    cards.returned + cards.owed == (if sold == 0 { cards.taken } else { 0 })
  }

  claim (result is not none) == @accounts.has(sale)
  claim if result is some(receipt) {
    @accounts.get(sale) is some(account)
      and receipt.sale == sale
      and receipt.taken == account.taken
      and receipt.sold == account.sold
      and receipt.returned == account.returned
      and receipt.in_doubt == account.in_doubt
      and receipt.cards == account.cards
  }

  (try @accounts.get(sale)).receipt(sale)
}
