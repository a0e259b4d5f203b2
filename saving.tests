import ./lira { coin, note, sample_setup, small_setup }
import ./old_snapshots {
  bytes_of, cash_only_snapshot, first_version_snapshot, fixed_price_snapshot, one_step_snapshot,
  unchecked_setup_snapshot,
}

test "a till at rest comes back as it was" {
  var (till, _) = with_debt()
  till.begin_sale(2, 2000)
  till.insert(note(1000))
  expect Till.restore(till.snapshot()) == till
}

test "every debt comes back after a power cut, in order" {
  var (till, _) = with_debt()
  for sale in [9, 4, 7] {
    till.begin_sale(sale, 2000)
    till.insert(note(500))
    till.cancel()
    _ = till.stop_payout()
  }

  restored = Till.restore(till.snapshot())
  expect restored.debts().map(debt => (debt.sale, debt.owed))
    == [(1, 150), (9, 500), (4, 500), (7, 500)]
}

test "a payout that a power cut interrupted isn't repeated" {
  var till = owing_change()
  order = till.ordered()
  var restored = Till.restore(till.snapshot())
  expect restored.pay_out() == [50] and restored.doubts(1) == [order]
}

test "a piece that was being stored at a power cut is in doubt" {
  var till = small_till_selling(100, [])
  order = till.accepted(coin(100))
  var restored = Till.restore(till.snapshot())
  expect restored.pay_out().is_empty() and restored.doubts(1) == [order]
  expect restored.figures() == "taken 100, sold 0, returned 0, owed 100, in doubt 100"
}

test "a snapshot that's damaged or cut short is refused" {
  var snapshot = with_debt().0.snapshot()
  for at in 0..snapshot.size {
    expect Till.restore(snapshot[..at]) fails :damaged_snapshot
    snapshot[at] ^= 1
    expect Till.restore(snapshot) fails :damaged_snapshot
    snapshot[at] ^= 1
  }
}

test "blank storage isn't taken for a new till" {
  // Four zeros, and eight bytes of erased flash, each end with their own checksum.
  snapshot = List.filled(each(0..=16), each(u8(0), u8(255)))
  expect Till.restore(snapshot) fails :damaged_snapshot
}

test "a snapshot says at which stage it was saved" {
  var till = part_paid()
  expect Till.saved_stage(till.snapshot()) == :collecting
  _ = till.start_charge(1500)
  expect Till.saved_stage(till.snapshot()) == :charging
  expect Till.saved_stage(Till.restore(till.snapshot()).snapshot()) == :paying
  expect Till.saved_stage(till.snapshot()[1..]) is none
}

fn charging_ten_lira() -> Till {
  var till = part_paid()
  _ = till.start_charge(1000)
  till
}

test "a saved till has its own setup and no other" {
  till = Till.restore(charging_ten_lira().snapshot())
  sample = sample_setup()
  pieces = sample.cashbox_pieces
  expect till.has_setup(sample)
  expect till.has_setup(Setup { ..sample, cashbox_pieces: pieces.reversed() })
  expect till.has_setup(Setup { ..sample, cashbox_pieces: pieces + [note(1000), coin(100)] })

  var other = copy sample
  match each(0..10) {
    0 => other.tubes.swap(0, 1)
    1 => other.tubes.truncate(6)
    2 => other.tubes[4].piece = coin(500)
    3 => other.tubes[4].capacity = 81
    4 => other.tubes[4].reserve = 21
    5 => other.tubes[4].refill_to = 61
    6 => other.cashbox_pieces.retain(piece => piece != note(20_000))
    7 => other.cashbox_pieces.push(coin(1))
    8 => other.coin_box_capacity = 999
    else => other.note_box_capacity = 601
  }

  expect not till.has_setup(other)
}

test "an old snapshot keeps its debts, its failed tubes and the note that was moving" {
  var till = Till.restore(bytes_of(first_version_snapshot))
  expect till.has_setup(small_setup())
  expect till.status() == Status { stage: :paying, sale: 2, still_due: 0 }
  expect till.figures(1) == "taken 1000, sold 850, returned 0, owed 150, in doubt 100"
  expect till.figures(2) == "taken 2010, sold 0, returned 0, owed 2010, in doubt 1000"
  expect till.doubts(1) == [Order { ticket: 2, piece: coin(100), place: :tube(3) }]
  expect till.doubts(2) == [Order { ticket: 6, piece: note(1000), place: :tube(5) }]
  expect till.stock.tubes.map(tube => tube.count) == [7, 0, 1, 0, 0, 2]
  expect till.stock.tubes.map(tube => tube.fault) == [none, none, :stuck, :unsure, none, :unsure]
  expect till.stock.tubes[0].is_diverting and till.empty_cashbox(:coin) == 10
  expect till.ordered() == Order { ticket: 7, piece: coin(10), place: :tube(0) }
}

test "an old snapshot of a debt gives the till that today's calls would" {
  till = Till.restore(bytes_of(one_step_snapshot))
  expect till == owing_three_lira() and till.has_setup(sample_setup())
}

test "an old snapshot of a part-paid sale gives the till that today's calls would" {
  till = Till.restore(bytes_of(each(cash_only_snapshot, fixed_price_snapshot)))
  expect till == part_paid() and till.has_setup(sample_setup())
}

test "an old snapshot of an unanswered charge gives the till that today's snapshot would" {
  till = Till.restore(bytes_of(unchecked_setup_snapshot))
  expect till == Till.restore(charging_ten_lira().snapshot()) and till.has_setup(sample_setup())
}
