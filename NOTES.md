# Notes

## Open questions
- **Who rounds a price?** The 1 kuruş coin is hardly used, and the spec gives no rounding rule. The library never rounds. It refuses a price that the till's pieces can't add up to, such as 12.99 TL where the smallest coin is 5 kuruş, so the checkout has to round first.
- **Should a till overpay when it can't pay exactly?** It doesn't. It pays as much as it can, and states the rest as owed.
- **Who gets the benefit of the doubt?** A piece whose fate is unknown is stated as owed, but isn't paid until someone finds that the customer doesn't have it. A shop may prefer to pay small amounts at once.

## Rules that must always hold
1. **The till takes my money only if it can give me my change, or my money back,** from stock that it's sure of.
2. **Every kuruş is accounted for.** What I put in equals the sale, plus what I got back, plus what I'm told that I'm owed.
3. **Nothing is paid out twice.** A payout with an unknown outcome isn't repeated until someone has found out what happened, even after a power cut.
4. **A jam doesn't cost me my change.** The till pays all that it can from its other tubes, and remembers the rest until it's paid.
5. **I'm charged the price once, or not at all.** If I cancel, all that I put in is mine again.
6. **Scarce coins are kept for the customers who need them,** and staff are told which tube needs how many.
