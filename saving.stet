// Carries a till across a power cut.

part of changekeeper

Till is Bytes

// A snapshot ends with a CRC-32 of the rest, since a flipped bit could be another valid count.
const checksum_size = 4

spec fn is_snapshot_of(till: Till, snapshot: [u8]) -> Bool {
  end = snapshot.size - checksum_size
  end >= 0
    and bytes.spells(snapshot[..end], till)
    and snapshot.le32(end) == crc.crc32(0, snapshot[..end])
}

// Returns the till's whole state. Save it durably after each call that changes the till, and before
// acting on that call's answer. Otherwise a power cut could lose an order, which would then be
// given again. But show staff the figure from `count_tube` or `empty_cashbox` before you save.
export fn Till.snapshot(self) -> List<u8> {
  claim is_snapshot_of(self, result)

  var snapshot = bytes.encode(self)
  snapshot.put_le32(crc.crc32(0, snapshot))
  snapshot
}

// Rebuilds a till from its latest snapshot. If a piece was moving or a card being charged, its
// outcome is `unknown`. The till has the setup that it was saved with, so ask `has_setup` next.
export fn Till.restore(snapshot: [u8]) -> Till fails Problem {
  claim if succeeds { not result.awaits_a_report() }
  claim if read_snapshot(snapshot) is some(saved) {
    succeeds and is_restored(saved, result)
  } else {
    fails
  }

  var till = read_snapshot(snapshot) else fail :damaged_snapshot
  till.give_up_waiting()
  till
}

// Returns whether the till has this setup. The tubes have to be in the same order, but it doesn't
// matter how the kinds of pieces are listed. If a restored till doesn't have yours, neither use it
// nor save over it, since its orders would move the wrong pieces, and it may hold debts.
export fn Till.has_setup(self, setup: Setup) -> Bool {
  claim result == is_set_up_as(setup, @stock)

  @stock.has_setup(setup)
}

// Returns the stage at which a snapshot was saved, or none if it's damaged. If that's `storing` or
// `charging`, it's `restore` that cancels the sale, so none of its card refunds has been started.
export fn Till.saved_stage(snapshot: [u8]) -> Stage? {
  claim if read_snapshot(snapshot) is some(saved) {
    result == saved.status().stage
  } else {
    result is none
  }

  (try read_snapshot(snapshot)).status().stage
}

// **A power cut loses nothing.** Any till's snapshot can be restored, with every debt in it.
pub proof fn survives_a_power_cut(till: Till) {
  claim is_restored(till, Till.restore(till.snapshot()))
}

// **A changed setup is noticed.** A restored till has just the setups that the saved one had.
pub proof fn keeps_its_setup(till: Till, setup: Setup) {
  claim Till.restore(till.snapshot()).has_setup(setup) == till.has_setup(setup)
}

// Says that the till is just as it was saved, except that a piece that was moving is now in doubt,
// its place is out of service, and its sale goes on to be paid out. So does the sale of a charge
// that was unanswered, which is in doubt too.
spec fn is_restored(saved: Till, till: Till) -> Bool {
  till.last_ticket >= saved.last_ticket and match saved.phase {
    :idle | :collecting(_) | :paying(_) => identical(till, saved)
    :storing(Intake { sale, order, .. }) => {
      till.phase == :paying(sale)
        and keeps_other_sales(saved.accounts, till.accounts, sale)
        and saved.accounts.get(sale) is some(before)
        and till.accounts.get(sale) is some(after)
        and after.price == before.price
        and after.taken == before.taken + order.piece.value
        and after.payable == before.payable
        and has_same_cards(before, after)
        and after.in_doubt == order.piece.value
        and after.doubts.get(order.ticket) == order
        and is_taken_out(order.place, :unsure, saved.stock, till.stock)
    }
    // **Never paid twice.** A piece that was being paid out stays in doubt.
    :dispensing(Payout { sale, tube, .. }) => {
      till.phase == :paying(sale)
        and identical(till.accounts, saved.accounts)
        and changes_only(:tube(tube), saved.stock, till.stock)
        and keeps_faults(saved.stock.tubes, till.stock.tubes)
        and saved.stock.tubes.get(tube) is some(before)
        and till.stock.tubes.get(tube) is some(after)
        and after.count == before.count - 1
        and after.fault == :unsure
    }
    :charging(Charging { sale, charge, .. }) => {
      till.phase == :paying(sale)
        and till.stock == saved.stock
        and keeps_other_sales(saved.accounts, till.accounts, sale)
        and saved.accounts.get(sale) is some(before)
        and till.accounts.get(sale) is some(after)
        and is_charged(charge, :unknown, before, after)
    }
  }
}

fn read_snapshot(snapshot: [u8]) -> Till? {
  claim every till: Till {
    if is_snapshot_of(till, snapshot) { identical(result, till) }
  }

  proof maps_go_by_entries()
  body = try snapshot.slice(0, snapshot.size - checksum_size)
  if snapshot.le32(body.size) != crc.crc32(0, body) { return none }
  bytes.try_decode<Till>(body)
}

fn Till.give_up_waiting(edit self) fails Problem {
  claim succeeds and is_restored(old self, self)

  match copy @phase {
    :storing(intake) => @report_intake(intake.order.ticket, :unknown)
    :dispensing(payout) => @report_payout(payout.ticket, :unknown)
    :charging(charging) => @report_charge(charging.charge.ticket, :unknown)
    :idle | :collecting(_) | :paying(_) => {}
  }
}
