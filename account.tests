import ./lira { coin }

fn with_change_in_doubt() -> Account {
  var account = Account.new(850)
  account.take_in(1000)
  account.sell()
  account.put_in_doubt(Order { ticket: 7, piece: coin(100), place: :tube(0) })
  account
}

test "a piece in doubt is owed, but can't be paid" {
  account = with_change_in_doubt()
  expect account.payable == 50
  expect account.receipt(1)
    == Receipt { sale: 1, taken: 1000, sold: 850, returned: 0, owed: 150, in_doubt: 100 }
}

test "a piece that the customer has is returned" {
  var account = with_change_in_doubt()
  account.resolve(7, customer_has_it: true)
  expect account.returned == 100 and account.owed() == 50 and account.doubts.is_empty()
}

test "a piece that the customer doesn't have is payable again" {
  var account = with_change_in_doubt()
  account.resolve(7, customer_has_it: false)
  expect account.returned == 0 and account.payable == 150 and account.doubts.is_empty()
}
