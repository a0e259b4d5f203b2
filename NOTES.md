# Notes

## Open questions
- **Who rounds a price?** The 1 kuruş coin is hardly used, and the spec gives no rounding rule. The library never rounds. It refuses a price that the till's pieces can't add up to, such as 12.99 TL where the smallest coin is 5 kuruş, so the checkout has to round first.
- **Should a till overpay when it can't pay exactly?** It doesn't. It pays as much as it can, and states the rest as owed.
- **Who gets the benefit of the doubt?** A piece whose fate is unknown is stated as owed, but isn't paid until someone finds that the customer doesn't have it. A shop may prefer to pay small amounts at once.
- **May a refund rely on the piece that's being accepted?** It does, so that an empty till can take part of a price. If an empty till's first 20 TL note is then diverted to the cashbox, a cancel pays nothing, and 20 TL is stated as owed. Likewise a note that completes a sale is checked only for its change, so if it jams, the till may be unable to refund it. Asking for a refund from the stock alone would close both, and turn more money away.
- **Should a refund be limited in how many coins it spends?** It isn't. Putting in a 100 TL note and canceling can take 135 coins, scarce ones included, so a till can be used to change money. It could refuse a part payment that it could refund only from its reserves.
- **Should a resolved piece be put back in the count?** A piece whose outcome was unknown is left out of its tube's count or its cashbox's value, even once it's resolved, since staff may have counted it by then. If it's there, they find it as a surplus.
- **Should the setup's limits be tighter?** They allow tills far beyond a checkout's, on which one call takes half a minute or more. README.md has the times.

## Rules that must always hold
1. **The till takes my money only if it can give me my change, or my money back,** from stock that it's sure of.
2. **Every kuruş is accounted for.** What I put in equals the sale, plus what I got back, plus what I'm told that I'm owed.
3. **Nothing is paid out twice.** That goes for the till, for staff and for both together. A payout with an unknown outcome isn't repeated until someone has found out what happened, even after a power cut.
4. **A jam doesn't cost me my change.** The till pays all that it can from its other tubes, and remembers the rest until it's paid.
5. **I'm charged the price once, or not at all.** If I cancel before my last piece is accepted, all that I put in is mine again.
6. **Scarce coins are kept for the customers who need them,** and staff are told which tube needs how many. They're told of every empty tube that's meant to be stocked.
7. **My debt counts as paid by hand only once staff have said that they handed it over.**
8. **Staff get their figures, wherever the power fails,** at the latest by asking again. They're told when their work is recorded, and never before it is.

## Other rules
- A cancel that comes while a piece is being stored waits for it. If that piece completes the sale, the sale stands, since a note in the cashbox may be beyond refunding.
- A refund is of the same value, and not always of the same pieces.
- A piece whose intake is unknown cancels the sale, and counts as taken and in doubt. If the customer turns out to have it, it counts as returned.
- A diverted piece counts toward the sale, but can't be paid out again. If the refund relied on it, what can't be paid is stated as owed.
- A tube that's empty against its count, stuck or unsure neither pays nor takes pieces until staff count it. One that has diverted a piece still pays. One that just reaches 0 stays in service.
- A piece goes to the emptiest working tube of its kind that has room, and otherwise to the cashbox. If that's full or jammed, the piece is given back.
- Staff are asked to bring a tube up to `refill_to` once it's below its `reserve` or empty, and to empty a cashbox at nine tenths full. A tube whose `refill_to` is 0 never asks for a refill, but still asks to be counted if it fails.
- Each piece paid is the largest in a fresh plan for what's left. So large pieces come first, except now and then where two plans cost the same.
- A sale's number is refused if it's the latest sale's, or that of a sale that was still owed something when the latest began.
- A sale that was collecting or paying carries on after a restart. The checkout decides whether the customer is still there.
- A payment by hand comes from outside the till, and is of all that's payable to a sale that isn't under way. A sale can have several waiting, each under its own ticket.
- Staff answer a payment by hand with its sale's number and its ticket, at any stage. If it wasn't handed over and the till is paying that sale, the till pays it too.
- The checkout answers "recorded" to each report from staff: a refill, a count, an emptied cashbox, a finding about a piece, or an answer about a payment by hand.
- The setup is part of the snapshot. To change it, settle the debts and make a new till.
