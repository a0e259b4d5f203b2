# Change keeper
A library for a self-service till that takes cash. It says whether to accept each note or coin, where to store it and what to pay out. It spares scarce coins, replans around an empty or stuck tube, and asks staff for particular refills. Customers can split a sale between cash and cards, and its price can change while they pay. Your C program works the mechanisms and the card terminal, and reports what they did. Amounts are in kuruş.

## Build and try it
    stet build --lib c changekeeper.stet --name ck -o dist/c
    cc -O2 -Idist/c hosts/c/checkout.c dist/c/ck_rt.c dist/c/libck.a -pthread -o dist/checkout

To ship, write `release` in place of `build`. dist/c/ck.h documents every call.

[hosts/c/checkout.c](hosts/c/checkout.c) is a small checkout to start from. It reads events as lines, and keeps its till in till.state in the current folder. A line that it doesn't wholly understand, such as one with a NUL in it or a last one with no newline, gets `unknown event` and changes nothing. Here 8.50 TL is paid with a 10 TL note, and the 1 TL tube sticks:

    cd dist && rm -f till.state
    printf '%s\n' 'refill 3 20' 'refill 4 30' 'sale 1 850' 'note 20000' 'note 1000' \
      'stored ticket 1' 'stuck ticket 2' 'dispensed ticket 3' 'dispensed ticket 4' \
      'dispensed ticket 5' | ./checkout

It prints:

    recorded
    recorded
    850 to pay
    give back: no change
    store note 1000 (note box, ticket 1)
    dispense coin 100 (tube 4, ticket 2)
    dispense coin 50 (tube 3, ticket 3)
    dispense coin 50 (tube 3, ticket 4)
    dispense coin 50 (tube 3, ticket 5)
    sale 1: taken 1000, sold 850, returned 150, owed 0, of which in doubt 0

Here a card pays the rest of a 25 TL sale. The next customer pays 10 TL by card and cancels, and staff have to start that refund again:

    rm -f till.state
    printf '%s\n' 'refill 4 30' 'sale 1 2500' 'note 1000' 'stored ticket 1' 'card 1500' \
      'approved ticket 2' 'sale 2 4000' 'card 1000' 'approved ticket 3' 'cancel' \
      'refund_failed 2 4' 'refund 2 3' 'refunded 2 5' | ./checkout

It prints:

    recorded
    2500 to pay
    store note 1000 (note box, ticket 1)
    1500 to pay
    charge 1500 (ticket 2)
    sale 1: taken 2500, sold 2500, returned 0, owed 0, of which in doubt 0
      by card: taken 1500, returned 0, owed 0, of which in doubt 0
    4000 to pay
    charge 1000 (ticket 3)
    3000 to pay
    refund 1000 to the card of charge 3 (sale 2, ticket 4)
    sale 2: taken 1000, sold 0, returned 0, owed 1000, of which in doubt 1000
      by card: taken 1000, returned 0, owed 1000, of which in doubt 1000
    recorded
    refund 1000 to the card of charge 3 (sale 2, ticket 5)
    recorded

The line `price SALE PRICE` gives a sale a new price. Here it falls twice after a 10 TL note is paid:

    rm -f till.state
    printf '%s\n' 'refill 4 30' 'sale 1 2500' 'note 1000' 'stored ticket 1' 'price 1 2000' \
      'price 1 900' 'dispensed ticket 2' | ./checkout

It prints:

    recorded
    2500 to pay
    store note 1000 (note box, ticket 1)
    1500 to pay
    1000 to pay
    dispense coin 100 (tube 4, ticket 2)
    sale 1: taken 1000, sold 900, returned 100, owed 0, of which in doubt 0

### The saved till
The checkout has to run in the folder that keeps its till, though that folder may be reached through a link. In any other it starts a new till, with no debts. It stops with:
- `can't load: till.state is a link` if that's a symbolic link, whether or not its target exists.
- `can't load: the setup has changed` if the till was saved under another setup. A checkout with the old setup can still carry on with it.

The message goes to standard error and the exit code is 1. Nothing else is printed, and nothing is saved. A copy of till.state or a hard link to it isn't noticed, and goes stale at the next save, so never start a checkout on one.

### A piece in doubt
After a jam, a timeout or a power cut, the till may not know where a piece went. `requests` then lists it under its sale, as in `say whether the customer has note 1000 (note box, ticket 1)`. The place is where the piece was going, or where it was being paid from. Both answers are about the customer, and neither can be undone, so staff should be sure first:

| Answer | When | What follows |
|-|-|-|
| `customer_has SALE TICKET` | A piece that was going in came back to them, or one that was being paid out reached them | It counts as returned, and is no longer owed |
| `customer_lacks SALE TICKET` | The piece is anywhere in the till: in a cashbox, in a tube or jammed on the way | It's still owed, and `resume SALE` or `by_hand SALE` can now pay it |

## Calling it
Each name begins with `ck_Till_`. Pieces move one at a time, each under its own ticket, so a fault puts at most one in doubt. Each card charge and refund has its own ticket too. A receipt's figures cover cash and cards together, and its `cards` gives the cards' share.

| When | Call |
|-|-|
| The program starts | `restore` with the latest snapshot and then `has_setup`, or `new` the first time. Then `status` |
| A customer starts to pay | `begin_sale`. `acceptable_pieces` says what to show and enable |
| A validator holds a piece | `offer`. Give it back, or store it where you're told and call `report_intake` |
| The customer pays some or all by card | `start_charge`. Pass it to the terminal, and call `report_charge` |
| The price changes while the stage is `collecting` | `change_price`. If what's been paid reaches it, the stage becomes `paying`. Otherwise ask for `acceptable_pieces` again |
| The customer gives up | `cancel`, and `stop_payout` too if they've walked away |
| The stage is `paying` | `next_payout` and `report_payout` in turn, until it gives the receipt |
| A sale has been canceled, by any call | `owed_charges`. For each that awaits a refund, `start_refund`, and `report_refund` once the terminal answers |
| A mechanism notices a fault | `report_fault` |
| Staff look after the stock | `requests` and `tube_count`, and then `refill`, `count_tube` or `empty_cashbox` |
| Someone is owed money | `debts`, with each one's `doubts`, `hand_payments` and `owed_charges`, and then `resolve_doubt`, `resume_payout`, `resolve_charge` or `start_refund` |
| Staff pay a debt's cash themselves | `pay_by_hand` for the amount and a ticket, and `report_hand_payment` once they say whether they handed it over |

The rules depend on your program doing its part:
- **Save a `snapshot` durably after each call that changes the till, and before you act on its answer.** `restore` then treats a piece that was moving, or a charge that was unanswered, as unknown. Never fall back to an older snapshot. One from an earlier version restores, but a version without `start_charge` can't read today's.
- **But show staff the figure from `count_tube` or `empty_cashbox` before you save,** since the till doesn't keep it. Make sure that it got out, then save, and only then tell them that their work is recorded. If you can't show it, stop without saving.
- **Ask `has_setup` of a restored till, and stop without saving if it says no.** The till goes by the setup that it was saved with, so its orders would move the wrong pieces. Two setups are the same if they have the same tubes in the same order, with the same piece, capacity, reserve and refill level, take the same kinds of pieces, and have the same cashbox capacities.
- **After a restart, have staff repeat what they weren't told was recorded,** emptying or counting afresh if the till has been used since. If it wasn't saved they get the figure again. If it was, they've seen the figure already, and now get 0. The exception is a refill, which would be added twice, so have them count that tube.
- **Report each answer under the ticket of the order that it's about,** which needn't be the latest. That's how a late or repeated answer is refused.
- **Report `unknown` unless you're sure,** and never retry an order yourself. If the mechanism answers later, pass that to `resolve_doubt`, or for a charge to `resolve_charge`. A refund has no `unknown`, so leave it unanswered until you're sure.
- **Keep what the terminal needs to refund a charge, under the charge's ticket.** The till knows nothing else about a card, and a refund names only that ticket.
- **Start a canceled sale's card refunds,** and don't wait for them before you pay its cash. `restore` cancels a sale too, if the snapshot's `saved_stage` is `storing` or `charging`. Show staff each debt's `owed_charges`, so that they can start any refund that failed, that a power cut prevented or that follows a finding.
- **Show each debt's `hand_payments` to staff,** and report only what they say. Until then the amount is owed and in doubt, through any restarts and other sales.
- After a restart, ask for the `receipt` of your last sale before you begin another. It says whether that sale was paid. Or do as the checkout does: when `next_payout` gives a receipt, which moves no money, pass that on before you save. A restart may then give it again, so release a sale's goods only once.
- Use a till from one thread at a time, let only one program load its snapshot, and free each list that it returns.

A new price has the limits and rounding of a first one, so `cancel` if nothing is left to buy. It's also refused if the sale's cards have paid more than it, or if the till couldn't pay the exact change. The sale then goes on at its old price, so give another, or cancel and begin again.

A debt to a closed card stays listed until a refund is answered as made, which staff may do with `report_refund` once the bank has repaid the cardholder. If its last refund was answered as failed, they call `start_refund` for a new ticket to answer, and the terminal needn't be asked again.

A setup has up to 64 tubes of up to 10,000 pieces, each worth up to 10,000 TL. One that breaks the header's rules stops `new` or `has_setup`, so first give it to `new` inside `ck_TRY`, as the checkout does. A price is at most 100 million TL.

To change the setup, first finish the sale, settle the debts and empty the cashboxes, all under the old one. Then put the snapshot away, make a new till and count its tubes. Its tickets start again from 1.

## How change is chosen
The till pays as much of the amount as it can, and never more, by the cheapest plan. A piece costs 1 while its tube stays at or above its `reserve`. Below that it costs `1 + 9 × (reserve − pieces left) / reserve`, rounded up, so the last one costs 10. A scarce coin is therefore spared if a few others will do, but not if it would take a heap.

With lira and up to 13 tubes of 1,500, the slowest call that we've measured took about 30 ms, with every piece in reserve. The search grows with the reserves and the amount, so keep reserves to what's really scarce. Time any setup that's larger, since its limits allow these:

| Setup | Call | Time |
|-|-|-|
| 64 tubes of 7,500, with reserves of 1,250 | The slowest in our tests | Under 40 ms |
| The same, run down to 1,200 each | One piece of a 20,000 TL refund | 1.4 s |
| 64 tubes of 7,500, wholly in reserve | One piece of a 20,000 TL refund | 32 s |
| 64 tubes with random values up to 200 TL, in place of lira | An offer of a 10,000 TL piece | 30 s |

## What's proved
The proofs are about the till's records. They take each report from a mechanism, the terminal or staff as true, and suppose that your program does its part, as above.

Where a rule says that a customer gets all of their change or cash, that's if nothing goes wrong first. They can be left owed by a fault, a diverted piece, a recount, a power cut while a piece is moving, or `stop_payout`.

**Taking money**
- A piece is accepted exactly when the till is collecting, takes that kind, has a working place with room for it, and could then pay the customer from its working tubes. That means the exact change if the piece reaches the price, and otherwise all of their cash back. `acceptable_pieces` lists just those pieces.
- Once a piece is stored, the customer gets all of their change if it completes the sale, or all of their cash back if they cancel next.
- A piece goes to the emptiest tube that can take it, and to the cashbox only if none can.
- A cancel is never lost, whatever becomes of a piece that was being stored or a card that was being charged. The till takes no more, and the sale stands only if that piece or charge completes it.
- A price needs rounding exactly when the till's pieces are all multiples of some unit, such as 5 kuruş, and the price isn't. No sale begins at such a price.

**Paying out**
- Whatever has jammed so far, if nothing more does, the payout ends, and has paid the most that the working tubes could without overpaying. No other pieces would have paid that more cheaply, by the costs above, on a till of any size.
- A payout is ordered only from a working tube that's known to hold the piece, and only out of cash that the customer is owed and that isn't in doubt.
- A piece stays in doubt until it's reported or resolved, and can be paid again only if that says that the customer doesn't have it. No ticket is given twice.
- A payment by hand is of all the cash that a sale is owed, apart from what's in doubt. It's then in doubt itself, and `hand_payments` lists it, until staff answer once under its ticket. It counts as returned if they handed it over, and otherwise can be paid again.

**Cards**
- A charge can be started exactly when the till is collecting, the amount is from 1 kuruş to what's still due, and the rest needs no rounding. It can be answered once, under its ticket.
- An approved charge counts as taken, and the sale is sold if that reaches the price. A declined one changes no figure. An unknown one cancels the sale, and is taken, owed and in doubt until a finding, given to `resolve_charge`, says whether the card was charged.
- A sale that's sold owes its cards nothing. A canceled one owes back each charge that hasn't been returned, and `owed_charges` lists those with what each awaits.
- A charge can be refunded exactly when a canceled sale owes it back and it isn't in doubt. The refund is of that whole charge, which is then in doubt until the refund is answered, once, under its own ticket. Another can be started only if that one failed.
- A sale never pays out more cash than was put in, by the till and by hand together. Paying cash doesn't touch its card money, and findings about charges and refunds don't touch its cash.
- If the tubes could refund a customer's cash, and they cancel during a charge that then doesn't complete the sale, they get all of that cash back, without waiting for any card.

**New prices**
- A new price is accepted exactly when that sale is collecting, the price is within the limits and needs no rounding, the cards have paid no more than it, and the working tubes could pay any change exactly.
- What's been paid counts toward the new price. If that's enough, the sale is sold at that price, and the customer gets all of the difference as change. None of that change is card money.
- A sale is sold only at the last price that was accepted for it. No other call changes a price, and nor does a restart.
- A new price changes no other sale, nor one that's sold or canceled. A refused price changes nothing, and nor does the same price again.

**The books**
- On every receipt, the money taken equals the sale plus the money returned plus the amount owed. A sale is charged its price or nothing, and canceling moves no money.
- A sale that's owed something is never forgotten, and work on another sale never changes its figures. Once it has ended, `debts` lists it, and staff can pay the cash that isn't in doubt.
- Money counts as returned only once the till is told that the customer has the piece, that staff handed the money over, that the card wasn't charged, or that it was refunded.

**The stock**
- The stock changes only on a report from a mechanism or from staff, or a power cut while a piece is moving, and only in the places concerned. A tube gains one for a piece that's stored, and loses one for a piece that has left or may have.
- A tube that has failed neither pays nor takes pieces until staff count that tube. One that has diverted a piece takes none until then.
- A cashbox gains the value of each piece that's stored in it or diverted to it. Emptying it returns that total, and starts again from 0.
- Staff are asked for just the refills, counts and emptyings that are due, with the right figures. They're told of every empty tube whose `refill_to` isn't 0.

**Power cuts**
- Any till's snapshot can be restored, and gives the same till, with all of its debts. The one difference is that a piece that was moving, or a charge that was unanswered, is treated as if it had been reported `unknown`.
- `has_setup` says yes exactly when the setup is the same as the one that the till was made with. No call changes that, and nor does a restart.

**Crashes**
- Indexes and sums stay in range, apart from the totals below, and the search for change always gives an answer. Running out of memory or time isn't covered.

Each call's claims are at its top, and promises.stet has those about several calls in a row. The claims below `Till` cover all of its methods, so make any new call that changes a till a method.

## What's checked at run time
- That a setup is within its limits.
- That a snapshot's checksum matches, and that the till in it is valid.
- That totals which no till could reach, such as the number of tickets or a cashbox's value, don't overflow.

## What's only tested
- That a plan's largest piece is paid first.
- That the records follow the real money through a run of sales, and that a customer gets all of their cash back when other calls come between their last piece and their cancel. A model shop in tests/ runs customers through jams, faults, cancels, stopped payouts, power cuts, staff visits, new prices, payments by hand, and card charges and refunds, on tills with random tubes and cashboxes.
- That a damaged snapshot is refused, and that those from earlier versions are restored, with their own setup.
- Which reason is given for a refusal, that `debts` and `requests` are in order, that lists have no repeats, and that `doubts` lists nothing extra.
- The C checkout, with stray answers and garbled lines before every event, its input cut off at every byte, and a power cut at every save. That includes what each answer about a piece in doubt does, and that staff get their figures, and are told that their work is recorded only once it is. It also includes which refunds it starts unasked, and that each card ends up charged once or not at all.
- That the checkout stops on a saved till that has another setup, is a symbolic link or is damaged, and leaves it as it was.
- The speed. test/hosts.sh prints some times without judging them.
