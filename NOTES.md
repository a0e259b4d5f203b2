# Notes

## Rules that must always hold
1. **The till takes my cash only if it can give me my change, or all of my cash back,** from stock that it's sure of. Nor does it accept a new price whose change it can't pay.
2. **Every kuruş is accounted for.** What I paid, in cash and by card, equals the sale, plus what I got back, plus what I'm told that I'm owed.
3. **Nothing is paid out twice,** by the till, by staff or by both together. A payout with an unknown outcome isn't repeated until someone has found out what happened, even after a power cut.
4. **A jam doesn't cost me my change.** The till pays all that it can from its other tubes, and remembers the rest until it's paid. My debt counts as paid by hand only once staff have said that they handed it over.
5. **I'm charged once, at the last price that the till accepted for my sale, or not at all.** If I cancel before my last piece is accepted or my last charge is started, all that I paid is mine again. A new price never changes another sale, or one that's already sold or canceled.
6. **Scarce coins are kept for the customers who need them,** by paying the cheapest plan. Staff are told which tube needs how many, and of every empty tube that's meant to be stocked.
7. **Staff get their figures, wherever the power fails,** at the latest by asking again. They're told when their work is recorded, and never before it is.
8. **Money charged to my card goes back only to that card, at most once.** A sale never pays out more cash than I put in.
9. **A card holds up no cash, and no other customer.** Payouts and payments by hand cover only the cash that's owed, and never wait for a finding or a refund.
10. **The checkout moves no money on a saved till that has another setup, and never forgets a till that it can't load.**
11. **A line counts only if all of it arrived, and all of it is understood.** Any other gets `unknown event`, and changes nothing.

## Other rules
The owner has settled these:
- A refund of cash may rely on the piece that's being accepted, and may spend reserves, in any number of pieces. Refusing such part payments nearly doubled the lost sales in a simulation of a well-tended till.
- A resolved piece stays out of the count of its tube or cashbox. If it's there, staff find it as a surplus.
- Cash and cards can be used in any order. While a charge is unanswered, pieces are given back, but staff can tend the stock.
- A finding about a charge never revives its sale. "Not charged" makes it returned, and "charged" leaves it owed to the card.
- A canceled sale's charges can be refunded at any stage.
- A sale's price can change any number of times.

These are the library's own:
- A refund of cash is of the same value, and not always of the same pieces.
- A piece whose intake is unknown cancels the sale, and counts as taken and in doubt.
- A diverted piece counts toward the sale, but can't be paid out again. Its tube still pays.
- A tube has failed if it's stuck, unsure or empty against its count. One that just reaches 0 stays in service.
- Staff are asked to bring a tube up to `refill_to` once it's below its `reserve` or empty, and to empty a cashbox that's jammed or nine tenths full. A tube whose `refill_to` is 0 never asks for a refill, but still asks to be counted if it fails.
- Each piece is paid from a fresh plan for what's left. So where two plans cost the same, a smaller piece now and then comes before a larger one.
- A sale's number is refused if it's the latest sale's, or that of a sale that was still owed something when the latest began.
- A sale that was collecting or paying carries on after a restart. The caller decides whether the customer is still there.
- A payment by hand comes from outside the till, and is only for a sale that isn't under way. A sale can have several waiting, and staff can answer them at any stage. If one wasn't handed over and the till is paying that sale, the till pays it too.
- An answer about a payment by hand or a refund, and a finding about a charge, name the sale as well as the ticket.
- While a sale can still be completed, its receipt counts approved charges as owed, as it does cash, but they aren't listed or refundable. A charge that hasn't been answered is in none of its figures.
- A new price gets the same refusal whether its sale is sold, canceled or unknown. It gets another, "not now", while a piece or a charge is unanswered, even if a cancel is waiting for that answer and the sale will never take a new price.

These are the sample checkout's:
- It starts a sale's card refunds unasked, once, when the sale is canceled and before it pays the cash. The owner has settled that staff start any others. After a restart it does so only if the restart is what canceled the sale.
- It prints the cards' share under a receipt only if they've taken something.
- Its question about a piece in doubt, and both answers, name the customer. It takes no word that could be about the till instead, such as "arrived" or "missing".
- It answers "recorded" to each report from staff: a refill, a count, an emptied cashbox, a finding about a piece or a charge, or an answer about a payment by hand. It does the same for a refund's answer, which may come from staff.
- It removes a till.new that it finds, even a link, and leaves that link's target alone. It refuses a till.state that's a symbolic link even if the target is missing.
- A setup that breaks the library's rules stops it with "bad setup", whether or not it has a saved till.
