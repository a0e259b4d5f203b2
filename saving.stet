// Carries a till across a power cut.

part of changekeeper

Till is Bytes

// A snapshot ends with a CRC-32 of the rest, since a flipped bit could be another valid count.
const checksum_size = 4

// Returns the till's whole state. Save it durably after each call that changes the till, and before
// acting on that call's answer. Otherwise a power cut could lose an order, which would then be
// given again.
export fn Till.snapshot(self) -> List<u8> {
  var snapshot = bytes.encode(self)
  snapshot.put_le32(crc.crc32(0, snapshot))
  snapshot
}

// Rebuilds a till from its latest snapshot. If a piece was moving, its outcome is `unknown`.
export fn Till.restore(snapshot: [u8]) -> Till fails Problem {
  claim if succeeds { not result.is_moving_a_piece() }

  var till = read_snapshot(snapshot) else fail :damaged_snapshot
  till.give_up_on_moving_piece()
  till
}

fn read_snapshot(snapshot: [u8]) -> Till? {
  body = try snapshot.slice(0, snapshot.size - checksum_size)
  if snapshot.le32(body.size) != crc.crc32(0, body) { return none }
  bytes.try_decode<Till>(body)
}

fn Till.give_up_on_moving_piece(edit self) fails Problem {
  claim succeeds and not @is_moving_a_piece()
  claim @current_sale() == (old self).current_sale()
  claim if not (old self).is_moving_a_piece() { identical(self, old self) }
  claim keeps_other_sales(old @accounts, @accounts, (old self).current_sale())

  // **Never paid twice.** A piece that was being paid out stays in doubt.
  claim if old @phase is :dispensing(_) { identical(@accounts, old @accounts) }

  match copy @phase {
    :storing(intake) => @report_intake(intake.order.ticket, :unknown)
    :dispensing(payout) => @report_payout(payout.ticket, :unknown)
    :idle | :collecting(_) | :paying(_) => {}
  }
}
