# Notes

## Rules that must always hold
1. **The till takes my cash only if it can give me my change, or all of my cash back,** from stock that it's sure of.
2. **Every kuruş is accounted for.** What I paid, in cash and by card, equals the sale, plus what I got back, plus what I'm told that I'm owed.
3. **Nothing is paid out twice.** That goes for the till, for staff and for both together. A payout with an unknown outcome isn't repeated until someone has found out what happened, even after a power cut.
4. **A jam doesn't cost me my change.** The till pays all that it can from its other tubes, and remembers the rest until it's paid.
5. **I'm charged the price once, or not at all.** If I cancel before my last piece is accepted or my last charge is started, all that I paid is mine again.
6. **Scarce coins are kept for the customers who need them,** by paying the cheapest plan. Staff are told which tube needs how many. They're told of every empty tube that's meant to be stocked.
7. **My debt counts as paid by hand only once staff have said that they handed it over.**
8. **Staff get their figures, wherever the power fails,** at the latest by asking again. They're told when their work is recorded, and never before it is.
9. **Money charged to my card goes back only to that card, at most once.** A sale never pays out more cash than I put in.
10. **A card holds up no cash, and no other customer.** Payouts and payments by hand cover only the cash that's owed, and never wait for a finding or a refund.
11. **If I'm charged, it's the last price that the till accepted for my sale.**
12. **A new price never changes another sale,** or one that's already sold or canceled.
13. **The checkout moves no money on a saved till that has another setup, and never forgets a till that it can't load.**
14. **A line counts only if all of it arrived, and all of it is understood.**

## Other rules
The owner has settled these:
- **The checkout rounds prices.** The library refuses one that the till's pieces can't add up to, such as 12.99 TL where the smallest coin is 5 kuruş.
- **The till never overpays, and pays nothing that's in doubt.** It pays as much as it can, and states the rest as owed.
- **A refund may rely on the piece that's being accepted.** If a fault then leaves it short, the rest is stated as owed.
- **A refund may spend reserves, in any number of pieces.** Refusing such part payments nearly doubled the lost sales in a simulation of a well-tended till.
- **A resolved piece stays out of the count** of its tube or cashbox. If it's there, staff find it as a surplus.
- **The setup's limits stay,** with the slow ones given in README.md.
- **A refill stays unsafe to repeat.** If staff weren't told that it was recorded, they count that tube instead.
- **A sale can be split between cash and cards, in any order.** A charge is for 1 kuruş up to what's still due, and mustn't leave a rest that would need rounding. Until it's answered, pieces are given back and other charges refused, but staff can tend the stock.
- **A cancel waits for a charge's answer.** The sale stands only if that charge completes it.
- **A charge whose outcome is unknown cancels the sale,** as a restart makes it. It's taken, owed and in doubt until a finding. "Not charged" makes it returned, "charged" leaves it owed to the card, and neither revives the sale.
- **A canceled sale's charges are refunded one by one, whole, and at any stage.** A refund is in doubt until it's answered, and can be started again if it failed.
- **The checkout starts a sale's card refunds when it's canceled.** Staff start any that fail, that a power cut prevents, or that follow a finding.
- **A debt to a closed card stays listed until a refund is answered as made.** Staff may do that once the bank has repaid the cardholder.
- **A sale that's collecting can be given a new price, any number of times,** with the limits and rounding of a first one. It's refused while a piece is being stored or a charge is unanswered.
- **What's been paid counts toward a new price.** If it reaches the price, the sale is sold at once and the difference is change, apart from the next two cases. In those the price is refused, and the checkout gives another, or cancels.
- **A new price is never below what's been charged to cards,** since there's no refund of part of a charge.
- **A new price never leaves change owed that the till knew it couldn't pay.**
- **A till.state that has another hard link still loads.**

These are the program's own:
- A cancel that comes while a piece is being stored waits for it. If that piece completes the sale, the sale stands, since a note in the cashbox may be beyond refunding.
- A refund is of the same value, and not always of the same pieces.
- A piece whose intake is unknown cancels the sale, and counts as taken and in doubt. If the customer turns out to have it, it counts as returned.
- A diverted piece counts toward the sale, but can't be paid out again.
- A tube that's empty against its count, stuck or unsure neither pays nor takes pieces until staff count it. One that has diverted a piece still pays. One that just reaches 0 stays in service.
- A piece goes to the emptiest working tube of its kind that has room, and otherwise to the cashbox. If that's full or jammed, the piece is given back.
- Staff are asked to bring a tube up to `refill_to` once it's below its `reserve` or empty, and to empty a cashbox at nine tenths full. A tube whose `refill_to` is 0 never asks for a refill, but still asks to be counted if it fails.
- Each piece paid is the largest in a fresh plan for what's left. So large pieces come first, except now and then where two plans cost the same.
- A sale's number is refused if it's the latest sale's, or that of a sale that was still owed something when the latest began.
- A sale that was collecting or paying carries on after a restart. The checkout decides whether the customer is still there.
- A payment by hand comes from outside the till, and is of all the cash that's payable to a sale that isn't under way. A sale can have several waiting, each under its own ticket.
- Staff answer a payment by hand with its sale's number and its ticket, at any stage. If it wasn't handed over and the till is paying that sale, the till pays it too.
- While a sale can still be completed, its receipt counts approved charges as owed, as it does cash, but they aren't listed or refundable. A charge that hasn't been answered is in none of its figures.
- A finding about a charge, and a refund's answer, name the sale as well as the ticket. A refund has no "unknown" answer, as it's in doubt already.
- If a restart is what cancels a sale, the checkout starts that sale's refunds unasked too. If the sale was canceled before the power failed, staff start the rest.
- The checkout orders a sale's card refunds before it pays the cash. It prints the cards' share under a receipt only if they've taken something.
- The checkout's question about a piece in doubt, and both of its answers, name the customer. It takes no word that could be about the till instead, such as "arrived" or "missing".
- The checkout answers "recorded" to each report from staff: a refill, a count, an emptied cashbox, a finding about a piece or a charge, or an answer about a payment by hand. It does the same for a refund's answer, which may come from staff.
- A new price gets the same refusal whether its sale is sold, canceled or unknown. It gets another, "not now", while a piece or a charge is unanswered, even if a cancel is waiting for that answer and the sale will never take a new price.
- The checkout removes a till.new that it finds, even a link, and leaves that link's target alone.
- A setup that breaks the library's rules stops the checkout with "bad setup", whether or not it has a saved till.
