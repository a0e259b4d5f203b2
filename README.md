# Change keeper
This is a library for a self-service till that takes cash, called from C. It says whether to accept each note or coin, where to store it and what to pay out. It spares scarce coins, replans around an empty or stuck tube, and asks staff for particular refills. A sale can be split between cash and cards, and its price can change while the customer pays. Your program works the mechanisms and the card terminal, and reports what they did. Amounts are in kuruş.

## Take a payment and give change
These commands build the library and [a small checkout](hosts/c/checkout.c) that you can copy. To ship, write `release` in place of `build`.

    stet build --lib c changekeeper.stet --name ck -o dist/c
    cc -O2 -Idist/c hosts/c/checkout.c dist/c/ck_rt.c dist/c/libck.a -pthread -o dist/checkout

The checkout reads events as lines, which are all listed at the top of its source. Here 8.50 TL is paid with a 10 TL note, and the 1 TL tube sticks:

    cd dist && rm -f till.state
    printf '%s\n' 'refill 3 20' 'refill 4 30' 'sale 1 850' 'note 20000' 'note 1000' \
      'stored ticket 1' 'stuck ticket 2' 'dispensed ticket 3' 'dispensed ticket 4' \
      'dispensed ticket 5' | ./checkout

It prints:

    recorded
    recorded
    850 to pay
    give back: no change
    store note 1000 (note box, ticket 1)
    dispense coin 100 (tube 4, ticket 2)
    dispense coin 50 (tube 3, ticket 3)
    dispense coin 50 (tube 3, ticket 4)
    dispense coin 50 (tube 3, ticket 5)
    sale 1: taken 1000, sold 850, returned 150, owed 0, of which in doubt 0

That sale called `begin_sale`, then `offer` and `report_intake` to take the note, and then `next_payout` and `report_payout` in turn until it got the receipt. Each piece, card charge, refund and payment by hand has its own *ticket*, under which you report what became of it. Pieces move one at a time. Money is *in doubt* while nobody knows whether the customer has it, and the till won't pay it again.

## Calling the library
Each name begins with `ck_Till_`, and dist/c/ck.h documents them all.

| When | Call |
|-|-|
| The program starts | `restore` with the latest snapshot and then `has_setup`, or `new` the first time. Then `status` |
| A customer starts to pay | `begin_sale`. `acceptable_pieces` says what to show and enable |
| A validator holds a piece | `offer`. Give it back, or store it where you're told and call `report_intake` |
| The customer pays by card | `start_charge`. Pass it to the terminal, and call `report_charge` |
| The price changes | `change_price`, and then `acceptable_pieces` again if the stage is still `collecting` |
| The customer gives up | `cancel`, and `stop_payout` too if they've walked away |
| The stage is `paying` | `next_payout` and `report_payout`, until you get the receipt |
| A sale has been canceled, by any call | `owed_charges`. For each that awaits a refund, `start_refund` and then `report_refund` |
| A mechanism notices a fault | `report_fault` |
| Staff look after the stock | `requests` and `tube_count`, and then `refill`, `count_tube` or `empty_cashbox` |
| Someone is owed money | `debts`, with each one's `doubts`, `hand_payments` and `owed_charges`. Then `resolve_doubt`, `resume_payout`, `resolve_charge` or `start_refund` |
| Staff pay a debt's cash themselves | `pay_by_hand`, and then `report_hand_payment` |

### Your program's duties
**Saving**
- Save a `snapshot` durably after each call that changes the till, and before you act on its answer. Never fall back to an older snapshot.
- The figure from `count_tube` or `empty_cashbox` is the exception, since the till doesn't keep it. Show it to staff, make sure that it got out, save, and only then tell them that their work is recorded. If you can't show it, stop without saving.
- Use a till from one thread at a time, let only one program load its snapshot, and free each list that it returns.

**Starting**
- First give your setup to `new` inside `ck_TRY`, since one that breaks the header's rules stops `new` or `has_setup`.
- If `has_setup` says no of a restored till, stop without saving, since its orders would move the wrong pieces.
- Ask for the `receipt` of your last sale before you begin another, to learn whether it was paid. Or do as the checkout does, and pass on the receipt from `next_payout` before you save. A restart may then give it again, so release a sale's goods only once.
- Have staff repeat what they weren't told was recorded, emptying or counting afresh if the till has been used since. They get the figure again, or 0 if their work was saved. A refill would be added twice, so have them count that tube instead.
- To change the setup, first finish the sale, settle the debts and empty the cashboxes under the old one. Then put the snapshot away, make a new till and count its tubes. Its tickets start again from 1.

**Reporting**
- Report each answer under the ticket of the order that it's about, which needn't be the latest.
- Report `unknown` unless you're sure, and never retry an order yourself. Pass a late answer to `resolve_doubt`, or for a charge to `resolve_charge`. A card refund has no `unknown`, so leave it unanswered until you're sure.
- Show staff each debt's `hand_payments`, and report only what they say.

**Prices and cards**
- Round prices to what the till's pieces can add up to. If a new price is refused, the old one stands, so give another or cancel. If nothing is left to buy, cancel.
- Keep what the terminal needs to refund a charge under the charge's ticket, since a refund names nothing else.
- Start a canceled sale's card refunds, and pay its cash without waiting for them. `restore` cancels a sale too, if the snapshot's `saved_stage` is `storing` or `charging`.
- Show staff each debt's `owed_charges`, so that they can start any refund that failed, that a power cut prevented or that follows `resolve_charge`.
- A debt to a closed card stays listed until a refund is reported as made, which staff may do once the bank has repaid the cardholder. If the last refund failed, get them a new ticket from `start_refund`. The terminal needn't be asked again.

## Running the sample checkout
The checkout keeps its till in till.state, in the current folder, which may be reached through a link. In any other folder it starts a new till, with no debts. If till.state is damaged, is a symbolic link or has another setup, the checkout says so on standard error, saves nothing and exits with 1. It still loads a till.state that has a copy or another hard link. Those go stale at the next save, so never start a checkout on one.

`requests` shows staff their jobs and the debts. A piece in doubt is listed with the place that it was going to or being paid from, as in `say whether the customer has note 1000 (note box, ticket 1)`. Neither answer can be undone, so staff should be sure first:
- `customer_has SALE TICKET` says that the piece came back to the customer or reached them, so it's no longer owed.
- `customer_lacks SALE TICKET` says that it's anywhere in the till, even jammed on the way. `resume SALE` or `by_hand SALE` can then pay it.

## How change is chosen
The till pays as much of the amount as it can, and never more, by the cheapest plan. A piece costs 1 while its tube stays at or above its `reserve`. Below that it costs `1 + 9 × (reserve − pieces left) / reserve`, rounded up, so the last one costs 10. A scarce coin is therefore spared if a few others will do, but not if it would take a heap.

## Limits
- A setup has up to 64 tubes of up to 10,000 pieces, each worth up to 10,000 TL. A price is from 1 kuruş to 100 million TL.
- A customer can be left owed by a fault, a diverted piece, a recount, a power cut while a piece is moving, or `stop_payout`.
- A jam can leave a little owed that other coins would have paid from the start. If 30 kuruş is begun with a 25 and the 5s then fail, 5 kuruş is owed, though three 10s would have paid it all.
- A version without `start_charge` can't read today's snapshots.
- At the sample checkout, getting a new ticket for a closed card's debt also prints a refund order. If the terminal carried that out, the cardholder would be repaid twice.
- The sample checkout takes a read error for the end of its input, and exits with 0.
- The search for change grows with the reserves and the amount, so keep reserves to what's really scarce, and time your own setup. These times were measured, and none is an upper bound:

| Setup | Work | Time |
|-|-|-|
| Two hoppers of 1,500 for each of 5, 10, 25, 50 and 100 kuruş, with reserves of 187 | A 1,000 TL refund | Under 0.1 s in all |
| The same, wholly in reserve | A 1,000 TL refund | Up to 180 ms a coin, and 108 s in all |
| 13 tubes of lira | The slowest call that a review found | 750 ms |
| 64 tubes of 7,500, with reserves of 1,250 | The slowest call in our tests | Under 40 ms |
| The same, run down to 1,200 each | One piece of a 20,000 TL refund | 1.4 s |
| 64 tubes of 7,500, wholly in reserve | One piece of a 20,000 TL refund | 32 to 43 s |
| 64 tubes with random values up to 200 TL | An offer of a 10,000 TL piece | 30 s |

## What's proved
The proofs are about the till's records. They take each report as true, and suppose that your program does its duties. Where a customer is said to get all of their change or cash, that's if nothing under Limits leaves them owed first.

**Taking cash**
- A piece is accepted exactly when the till is collecting, takes that kind, has a working place with room for it, and could then pay the customer from its working tubes. That means the exact change if the piece reaches the price, and otherwise all of their cash. `acceptable_pieces` lists just those pieces.
- A piece goes to the emptiest tube that can take it, and to the cashbox only if none can. Once it's stored, the customer gets all of their change, or all of their cash if they cancel next.
- A cancel is never lost. It waits for a piece that's being stored or a card that's being charged, and the sale stands only if that completes it.

**Paying out**
- Whatever has jammed so far, if nothing more does, the payout ends, and has paid the most that the working tubes could without overpaying, at the least cost.
- A piece is paid only from a working tube that's known to hold it, and only out of cash that's owed and isn't in doubt. It's then in doubt until it's reported or resolved, and can be paid again only if the customer doesn't have it.
- A payment by hand is of all the cash that a sale is owed and that isn't in doubt. It's then in doubt, and listed, until staff answer once. It can be paid again only if they didn't hand it over.
- A sale never pays out more cash than was put in, and no ticket is given twice.

**Cards**
- A charge can be started exactly when the till is collecting, the amount is from 1 kuruş to what's still due, and the rest needs no rounding. It can be answered once.
- An approved charge counts toward the price, and a declined one changes no figure. An unknown one cancels the sale, and is taken, owed and in doubt until `resolve_charge` says whether the card was charged.
- A sale that's sold owes its cards nothing. A canceled one owes back each charge that hasn't been returned, and `owed_charges` lists those.
- Such a charge can be refunded exactly when it isn't in doubt. The refund is of the whole charge, and is in doubt until it's answered, once. Another can be started only if it failed.
- Paying cash doesn't touch a sale's card money, and settling a charge or a refund doesn't touch its cash. If the tubes could refund a customer's cash, and they cancel during a charge that doesn't complete the sale, they get all of it without waiting for any card.

**Prices**
- No sale begins at a price that needs rounding. That's exactly when the till's pieces are all multiples of some unit, such as 5 kuruş, and the price isn't.
- A new price is accepted exactly when that sale is collecting, the price is within the limits and needs no rounding, the cards have paid no more than it, and the working tubes could pay any change exactly.
- What's been paid counts toward a new price. If that's enough, the sale is sold, and the customer gets all of the difference as change.
- A sale is charged nothing, or the last price that was accepted for it. A refused price changes nothing, and nor does the same price again.

**The books**
- On every receipt, the money taken equals the sale plus the money returned plus the amount owed. Those figures cover cash and cards together, and `cards` gives the cards' share.
- A sale that's owed something is never forgotten, and work on another sale never changes its figures. Once it has ended, `debts` lists it, and staff can pay the cash that isn't in doubt.
- Money counts as returned only once the till is told that the customer has the piece, that staff handed the money over, that the card wasn't charged, or that it was refunded.

**The stock**
- The stock changes only on a report from a mechanism or from staff, or a power cut while a piece is moving, and only in the places concerned. A tube gains one for a piece that's stored, and loses one for a piece that has left or may have.
- A tube that has failed neither pays nor takes pieces until staff count it. One that has diverted a piece takes none until then.
- A cashbox gains the value of each piece that's stored in it or diverted to it. Emptying it returns that total, and starts again from 0.
- Staff are asked for just the refills, counts and emptyings that are due, with the right figures. They're told of every empty tube whose `refill_to` isn't 0.

**Restarts and crashes**
- Any till's snapshot can be restored, and gives the same till, except that a piece that was moving or a charge that was unanswered is treated as `unknown`.
- `has_setup` says yes of just the setup that the till was made with, through any calls and restarts. That means the same `TubeSetup`s in the same order, the same kinds of pieces and the same cashbox capacities.
- The search for change always gives an answer, and indexes and sums stay in range, apart from the totals below. Running out of memory or time isn't covered.

## What's checked at run time
The library checks that a setup is within its limits, that a snapshot's checksum matches and its till is valid, and that totals which no till could reach, such as the number of tickets, don't overflow.

## What's only tested
- The records follow the real money through a run of sales, and a customer gets all of their cash back when other calls come between their last piece and their cancel. A model shop tries that with random tills, faults, power cuts, cards and staff.
- A plan's largest piece is paid first.
- A damaged snapshot is refused, and those from earlier versions are restored.
- Each refusal gives the right reason, `debts` and `requests` are in order, lists have no repeats, and `doubts` lists nothing extra.
- Everything about the sample checkout is only tested. Its tests include stray answers, garbled and cut-off lines, saved tills that it mustn't use, and a power cut at every save.
- The tests print some times, and don't judge them.

`stet prove` checks the proofs, and `stet test --scripts` runs the tests. AGENTS.md says where the code and tests are, and NOTES.md has the remaining rules.
