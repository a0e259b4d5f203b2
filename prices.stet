// Decides which prices a sale may have, and changes its price while the customer pays.

part of changekeeper

fn check_price(stock: Stock, price: Int) -> Price fails Problem {
  valid_price = Price.of(price) else fail :bad_price
  if not stock.has_pieces_for(valid_price) { fail :price_needs_rounding }
  valid_price
}

// Gives a sale that's collecting a new price. If what's been paid reaches it, the sale is sold, and
// the till goes on to pay the change. It's refused if that change couldn't be paid exactly, out of
// the customer's own cash.
export fn Till.change_price(edit self, sale: Int, price: Int) fails Problem {
  claim succeeds
    == (old @phase == :collecting(sale)
      and (old @accounts).get(sale) is some(before)
      and Price.of(price) is some(valid)
      and @stock.has_pieces_for(valid)
      and price >= before.cards.taken
      and (price > before.taken or has_payout(@stock.tubes, before.taken - price)))

  // **No other sale changes,** nor one that's sold or canceled. Nor does the same price again.
  claim keeps_other_sales(old @accounts, @accounts, sale)
  claim if fails or (old @accounts).get(sale)?.price == price { identical(self, old self) }

  // All that's been paid counts toward the new price.
  claim if succeeds {
    (old @accounts).get(sale) is some(before)
      and @accounts.get(sale) is some(after)
      and after.price == price
      and after.taken == before.taken
      and after.cards.taken == before.cards.taken
      and after.in_doubt == 0
      and if before.taken >= price {
        after.sold == price and after.payable == before.taken - price and @phase == :paying(sale)
      } else {
        after.sold == 0
          and after.payable == before.payable
          and has_same_cards(before, after)
          and @phase == :collecting(sale)
      }
  }

  if not @could_complete(sale) { fail :sale_not_open }
  if @phase is not :collecting(_) { fail :wrong_stage }
  valid_price = check_price(@stock, price)
  edit account = @accounts[sale]
  if valid_price < account.cards.taken { fail :price_below_charges }
  is_paid = account.taken >= valid_price
  if is_paid and not @stock.can_pay(account.taken - valid_price) { fail :no_change }

  account.change_price(valid_price)
  if is_paid {
    account.sell()
    @phase = :paying(sale)
  }
}
