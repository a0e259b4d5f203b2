// Begins a sale, and ends its taking of money by selling or canceling it.

part of changekeeper

// Starts to take money for a sale. Give each attempt to pay a number of its own.
export fn Till.begin_sale(edit self, sale: Int, price: Int) fails Problem {
  claim keeps_debts(old @accounts, @accounts)
  claim every other, account in @accounts {
    (succeeds and other == sale) or identical((old @accounts).get(other), account)
  }

  claim succeeds
    == (old @phase is :idle
      and not (old @accounts).has(sale)
      and Price.of(price) is some(valid)
      and @stock.has_pieces_for(valid))
  claim if fails { identical(self, old self) }
  claim if succeeds {
    @accounts.get(sale) is some(account)
      and account.price == price
      and account.taken == 0
      and @phase == :collecting(sale)
  }

  if @phase is not :idle { fail :wrong_stage }
  if @accounts.has(sale) { fail :sale_number_in_use }
  valid_price = check_price(@stock, price)

  @accounts.retain((_, account) => account.owed() > 0)
  @accounts[sale] = Account.new(valid_price)
  @phase = :collecting(sale)
}

// Stops taking money, and goes on to refund it. If a piece is being stored or a card charged,
// that's reported first, and if it completes the sale then the sale stands. A piece may be beyond
// refunding by then.
export fn Till.cancel(edit self) fails Problem {
  claim identical(@accounts, old @accounts) and identical(@stock, old @stock)
  claim if old @phase is :collecting(sale) { succeeds and @phase == :paying(sale) }
  claim if old @phase is :storing(intake) {
    succeeds and @phase == :storing(Intake { ..intake, is_canceled: true })
  }

  claim if old @phase is :charging(charging) {
    succeeds and @phase == :charging(Charging { ..charging, is_canceled: true })
  }

  claim if old @phase is not :collecting(_) | :storing(_) | :charging(_) {
    fails and identical(self, old self)
  }

  @phase = match @phase {
    :collecting(sale) => :paying(sale)
    :storing(intake) => :storing(Intake { ..intake, is_canceled: true })
    :charging(charging) => :charging(Charging { ..charging, is_canceled: true })
    else => fail :wrong_stage
  }
}

// Sells the sale if a piece or a charge has completed it, even after a cancel. Returns the phase
// that the till goes on to.
fn sell_if_paid(edit account: Account, sale: Int, is_canceled: Bool) -> Phase {
  proved require account.sold == 0, account.returned == 0, account.cards.taken <= account.price
  proved require account.cards.in_doubt == 0 or not account.is_paid()

  is_paid = account.is_paid()
  if is_paid { account.sell() }
  if is_paid or is_canceled { :paying(sale) } else { :collecting(sale) }
}
