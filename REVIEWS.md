# Reviews

## 2027-01-09, of 4a22311
I found no bug in the library, and one small one in the sample checkout. Amounts in commands are in kuruş, and each example starts with no till.state.

### What I tried
- About 400,000 random events through the checkout, against a model of the money that I wrote apart from the project's. They mixed cash, cards, new prices, jams, recounts, findings, refunds and payments by hand, with about 11,000 kills and restarts. Every acceptance, receipt and debt agreed, and each payout was of the most that could be paid.
- 54,000 snapshots saved at every stage by three earlier versions (be990c3, 76253d0 and 9335367). Today's version restores each to the same stage, counts, debts and requests as its own version does.
- The largest and smallest numbers, a 10 MB line, garbled lines, the checkout's output as its input, two checkouts at once, and a till.state that's empty, cut short or a link.
- Refunds and change of up to 20,000 TL. With 13 tubes of 1,500, wholly in reserve, one piece took up to 74 ms, where README.md gives about 30.

### Bug: the checkout acts on the start of a line that has a NUL byte in it
    printf 'refill 4 30\nsale 1 2500\nnote 1000\nstored ticket 1\nprice 1 200\0000\n' | ./checkout

The last line is `price 1 2000` with a stray NUL before its last digit, as noise on a serial line can leave.
- **The right answer** is `unknown event`, with the sale as it was. That's what `price 1 200x0` gets. README.md says that the checkout is tested with garbled lines, and that test's rule is that a line counts only if all of it is understood.
- **What it did:** it sold the sale for 2 TL, which can't be undone, and printed `dispense coin 100 (tube 4, ticket 2)`. After eight coins the receipt is `taken 1000, sold 200, returned 800`, where 10 TL should still have been due.
- `sale 1 250<NUL>0` likewise begins a sale of 2.50 TL. A line that begins with a NUL, such as `<NUL>cancel`, is dropped with no reply.

### For the owner to decide
1. **A refused price can leave a customer paying the old, higher one.** These are the two open questions in NOTES.md, and the ticket would sell in both. After `sale 1 2500` and two 10 TL notes, on a till with only 1 TL coins, `price 1 1750` is refused. So is `price 1 1500` after 20 TL by card. The till then takes 5 TL more and sells at 25 TL, unless the checkout cancels or gives another price.
2. **A closed card's debt can't be ended at the sample checkout without ordering another refund.** After a refund fails, staff need a new ticket, and `refund 1 1` prints it as an order to the terminal, though README.md says that the terminal needn't be asked. If the terminal answers `refund_failed 1 3` first, staff's `refunded 1 3` is refused, and they're back where they began. If the refund went through, a cardholder whom the bank had repaid would have it twice.
3. **A till.state that's a link is replaced without a word.** The first save puts a plain file in its place, so the linked file goes stale. I paid a 1 TL debt by hand through the link, and a checkout started on the linked file told staff to hand it over again. A link whose target is missing, as on a disk that isn't mounted, starts a new till with no debts.
4. **A last line with no newline is acted on,** so input that's cut off in `price 1 2000` can sell at `price 1 200`.
5. **"Not now" can mean never.** After `cancel`, while a piece or a charge is still unanswered, `price` gets "not now". NOTES.md keeps that for a price that only has to wait, but no answer can reopen this sale. No money is at risk.

These gaps are already settled or documented, and behave as described:
- A power cut during the first coin of 9 TL of change leaves all 9 TL owed, if that was the only stocked tube. A diverted note or a recount can also leave a refund owed.
- A refill that's repeated after a power cut counts twice. The till then took a 10 TL note and left its customer owed 4 TL.
- A power cut just after a cancel is saved leaves its card refunds for staff to start.
- With 64 tubes of 7,500, wholly in reserve, one piece of a 20,000 TL refund took 43 s.

## 2027-01-09, of 7afb738
I found no new bug. No code has changed since the review above, so its bug and its questions stand. That one worked mostly through the checkout, so this one called the library from C. Each example starts with no till.state.

### What I tried
- 12 million random steps on 20,000 random setups, against a model and an exhaustive search for change that I wrote apart from the project's. They included `report_fault`, `stop_payout`, restarts, repeated tubes, tubes and cashboxes that hold nothing, and sale numbers that are reused, negative or extreme. Every decision, receipt, request and order of debts agreed, as did the reasons for refusing a piece, a price, a charge or a count. Each piece paid was part of a cheapest plan.
- That run with both `stet release` and `stet build`, with four tills at once on four threads. The two builds gave the same snapshots. Valgrind found no leak or bad access in 120,000 steps of it.
- Every change of one byte in a snapshot with debts of each kind, and every cut of it. All 107,000 were refused. With the checksum mended, 5,000 restored, and none of those stopped a later call.
- Setups just past their limits, which all stop `new` as README.md says. A sale at the highest price, with a power cut while a 10,000 TL piece was being stored.
- The checkout with a full disk, and with its input or output closed or unreadable.
- A search for the slowest payout from 13 tubes of lira.

### For the owner to decide
1. **At the checkout, the natural answer to "look for" is the wrong one, and can't be undone.** `arrived` means that the customer has the piece, and `missing` that they don't, but neither the checkout nor README.md says so. The staff screen names a place in the till, where the words mean the opposite.
   - After `sale 1 1000`, `note 1000` and `jammed ticket 1`, `requests` says `look for note 1000 (note box, ticket 1)`. Staff find that it did reach the box, and type `arrived 1 1`. That's "recorded", and the customer's 10 TL debt is gone. `by_hand 1` and `missing 1 1` are then refused.
   - After `refill 4 30`, `sale 1 900`, `note 1000`, `stored ticket 1` and `timeout ticket 2`, it says `look for coin 100 (tube 4, ticket 2)`. The coin isn't there, as the customer has it, so staff type `missing 1 2`. `resume 1` then pays it a second time.
2. **A changed setup is ignored without a word.** NOTES.md says to make a new till, but nothing notices if that's forgotten, and no call returns the saved setup to compare. I rebuilt the checkout with 5 TL coins in tube 4, kept till.state, and counted that tube. It still ordered `dispense coin 100 (tube 4, ticket 3)`, which would pay 5 TL for 1.
3. **Settling the debts isn't all that a new till needs,** though NOTES.md names nothing else. The cashboxes' totals are lost, so `emptied_notes` said `expect 0` of a box with 10 TL in it. Tickets also start again from 1, and README.md has the caller keep each card's refund details under its ticket.
4. **Two hoppers of each coin are much slower than README.md's 30 ms,** if they're wholly in reserve. With two hoppers of 1,500 for each of 5, 10, 25, 50 and 100 kuruş, a 1,000 TL refund took up to 175 ms a coin, and 91 s in all. With one of each it took 10 s, and with two of each and reserves of 187, under 0.1 s. The slowest call that I found for 13 tubes took 750 ms.
5. **Paying the largest piece first can leave a customer short after one jam.** With thirty each of 5, 10 and 25 kuruş, `sale 1 70` and `coin 100` pay a 25 first. If the 5 kuruş tube then sticks, 5 kuruş is owed, where three 10s would have paid it all. It's stated as owed, as rule 4 allows.
6. **The checkout takes a read error for the end of its input.** `./checkout < .` prints nothing and exits with 0, so whatever runs it can't tell a failed line from a clean stop. No money is at risk.
