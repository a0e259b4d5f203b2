#!/bin/sh
# Plays scenes to the checkout. Each carries on with the till before it, unless it makes a new one.
. hosts/c/helpers.sh

# Runs the checkout once. Lines that begin with > are its input, and the others are what it must
# print. The end of the scene is a power cut.
play() {
  cat > scene
  sed -n 's/^> //p' scene | "$checkout" > printed
  grep -v '^> ' scene | diff -u - printed
}

# A sale, with a tube that sticks partway through the change.
play <<'END'
> refill 2 12
recorded
> refill 3 12
recorded
> refill 4 22
recorded
> sale 1 849
refused: round the price
> sale 1 850
850 to pay
> note 20000
give back: no change
> note 1000
store note 1000 (note box, ticket 1)
> stored ticket 1
dispense coin 100 (tube 4, ticket 2)
> dispensed ticket 2
dispense coin 50 (tube 3, ticket 3)
> stuck ticket 3
dispense coin 25 (tube 2, ticket 4)
> dispensed ticket 4
dispense coin 25 (tube 2, ticket 5)
> dispensed ticket 5
sale 1: taken 1000, sold 850, returned 150, owed 0, of which in doubt 0
> dispensed ticket 5
refused: no such ticket is waiting
END

# A customer cancels, and the power fails during the refund.
play <<'END'
> sale 2 5000
5000 to pay
> note 5000
store note 5000 (note box, ticket 6)
> given_back ticket 6
5000 to pay
> note 500
store note 500 (tube 5, ticket 7)
> stored ticket 7
4500 to pay
> coin 100
store coin 100 (tube 4, ticket 8)
> cancel
> stored ticket 8
dispense note 500 (tube 5, ticket 9)
END

# The note isn't paid again until staff find it still in its tube.
play <<'END'
dispense coin 100 (tube 4, ticket 10)
> dispensed ticket 10
sale 2: taken 600, sold 0, returned 100, owed 500, of which in doubt 500
> resume 2
refused: nothing to pay out
> requests
add 40 of coin 5 to tube 0
add 40 of coin 10 to tube 1
clear and count tube 3 (stuck), which should hold 12
clear and count tube 5 (unsure), which should hold 0
add 20 of note 2000 to tube 6
sale 2: taken 600, sold 0, returned 100, owed 500, of which in doubt 500
  say whether the customer has note 500 (tube 5, ticket 9)
> count 5 1
surplus 1
recorded
> customer_lacks 2 9
recorded
> resume 2
dispense note 500 (tube 5, ticket 11)
> dispensed ticket 11
sale 2: taken 600, sold 0, returned 600, owed 0, of which in doubt 0
END

# A note jams on its way in, and staff pay it back.
play <<'END'
> sale 3 1000
1000 to pay
> note 1000
store note 1000 (note box, ticket 12)
> jammed ticket 12
sale 3: taken 1000, sold 0, returned 0, owed 1000, of which in doubt 1000
> emptied_notes
expect 1000
recorded
> customer_lacks 3 12
recorded
> by_hand 3
hand over 1000 (ticket 13)
> by_hand 3
refused: nothing to pay out
> handed_over 3 13
recorded
> sale 4 500
500 to pay
END

# A tube times out, and says that it's stuck once another tube has been told to pay.
play <<'END'
500 to pay
> count 3 12
surplus 0
recorded
> note 500
store note 500 (tube 5, ticket 14)
> stored ticket 14
sale 4: taken 500, sold 500, returned 0, owed 0, of which in doubt 0
> sale 5 350
350 to pay
> note 500
store note 500 (tube 5, ticket 15)
> stored ticket 15
dispense coin 100 (tube 4, ticket 16)
> timeout ticket 16
dispense coin 50 (tube 3, ticket 17)
> stuck ticket 16
refused: no such ticket is waiting
> dispensed ticket 17
sale 5: taken 500, sold 350, returned 50, owed 100, of which in doubt 100
END

# The checkout stops at the first line that it can't print, before it takes the note.
status=0
printf 'sale 6 1000\nnote 1000\n' | "$checkout" 1< scene 2> errors || status=$?
test "$status" = 1
grep -q "can't print" errors
play <<'END'
1000 to pay
END

# The screen dies just before that sale's receipt, so the receipt is shown after the restart.
mkfifo screen
{
  echo "note 1000"
  head -n 2 < screen > printed
  echo "stored ticket 18"
} | "$checkout" > screen 2> errors || true
play <<'END'
sale 6: taken 1000, sold 1000, returned 0, owed 0, of which in doubt 0
END

# The power fails during a payment by hand, on a new till. Staff find it on their screen.
rm till.state
play <<'END'
> count 4 30
surplus 30
recorded
> sale 1 700
700 to pay
> note 1000
store note 1000 (note box, ticket 1)
> stored ticket 1
dispense coin 100 (tube 4, ticket 2)
> stuck ticket 2
sale 1: taken 1000, sold 700, returned 0, owed 300, of which in doubt 0
> by_hand 1
hand over 300 (ticket 3)
END
play <<'END'
> requests
add 40 of coin 5 to tube 0
add 40 of coin 10 to tube 1
add 40 of coin 25 to tube 2
add 40 of coin 50 to tube 3
clear and count tube 4 (stuck), which should hold 30
add 20 of note 500 to tube 5
add 20 of note 2000 to tube 6
sale 1: taken 1000, sold 700, returned 0, owed 300, of which in doubt 300
  say whether you handed over 300 (ticket 3)
> by_hand 1
refused: nothing to pay out
> resume 1
refused: nothing to pay out
> not_handed_over 1 3
recorded
> handed_over 1 3
refused: no such ticket is waiting
> count 4 30
surplus 0
recorded
> resume 1
dispense coin 100 (tube 4, ticket 4)
> dispensed ticket 4
dispense coin 100 (tube 4, ticket 5)
> dispensed ticket 5
dispense coin 100 (tube 4, ticket 6)
> dispensed ticket 6
sale 1: taken 1000, sold 700, returned 300, owed 0, of which in doubt 0
END

# The screen dies as staff empty the note box, so that isn't recorded and they can ask again.
status=0
echo emptied_notes | "$checkout" 1< scene 2> errors || status=$?
test "$status" = 1
play <<'END'
> emptied_notes
expect 1000
recorded
END

# On a new till, a card pays what cash can't.
rm till.state
play <<'END'
> count 4 30
surplus 30
recorded
> sale 1 2500
2500 to pay
> note 1000
store note 1000 (note box, ticket 1)
> stored ticket 1
1500 to pay
> note 20000
give back: no change
> card 1505
refused: bad amount
> card 1499
refused: the rest would need rounding
> card 1500
charge 1500 (ticket 2)
> declined ticket 2
1500 to pay
> card 1500
charge 1500 (ticket 3)
> coin 100
give back: busy
> refill 4 1
recorded
> cancel
> approved ticket 3
sale 1: taken 2500, sold 2500, returned 0, owed 0, of which in doubt 0
  by card: taken 1500, returned 0, owed 0, of which in doubt 0
> approved ticket 3
refused: no such ticket is waiting
> refund 1 3
refused: no such charge awaits a refund
END

# A note jams, and the card is refunded unasked.
play <<'END'
> sale 2 2500
2500 to pay
> card 1500
charge 1500 (ticket 4)
> approved ticket 4
1000 to pay
> note 1000
store note 1000 (note box, ticket 5)
> jammed ticket 5
refund 1500 to the card of charge 4 (sale 2, ticket 6)
sale 2: taken 2500, sold 0, returned 0, owed 2500, of which in doubt 2500
  by card: taken 1500, returned 0, owed 1500, of which in doubt 1500
> refunded 2 6
recorded
> customer_has 2 5
recorded
END

# A refund that fails during the payout, or follows a finding, waits for staff. So it does when the
# power fails, and when the payout is resumed.
play <<'END'
> sale 3 5000
5000 to pay
> card 1000
charge 1000 (ticket 7)
> approved ticket 7
4000 to pay
> coin 100
store coin 100 (tube 4, ticket 8)
> stored ticket 8
3900 to pay
> card 500
charge 500 (ticket 9)
> approved ticket 9
3400 to pay
> card 2000
charge 2000 (ticket 10)
> no_answer ticket 10
refund 1000 to the card of charge 7 (sale 3, ticket 11)
refund 500 to the card of charge 9 (sale 3, ticket 12)
dispense coin 100 (tube 4, ticket 13)
> refund_failed 3 11
recorded
END
play <<'END'
sale 3: taken 3600, sold 0, returned 0, owed 3600, of which in doubt 2600
  by card: taken 3500, returned 0, owed 3500, of which in doubt 2500
> requests
add 40 of coin 5 to tube 0
add 40 of coin 10 to tube 1
add 40 of coin 25 to tube 2
add 40 of coin 50 to tube 3
clear and count tube 4 (unsure), which should hold 31
add 20 of note 500 to tube 5
add 20 of note 2000 to tube 6
empty the note box
sale 3: taken 3600, sold 0, returned 0, owed 3600, of which in doubt 2600
  by card: taken 3500, returned 0, owed 3500, of which in doubt 2500
  say whether the customer has coin 100 (tube 4, ticket 13)
  charge of 1000 (ticket 7) awaits a refund
  charge of 500 (ticket 9) awaits its refund's answer (ticket 12)
  charge of 2000 (ticket 10) awaits a finding
> count 4 32
surplus 1
recorded
> customer_lacks 3 13
recorded
> resume 3
dispense coin 100 (tube 4, ticket 14)
> charged 3 10
recorded
> dispensed ticket 14
sale 3: taken 3600, sold 0, returned 100, owed 3500, of which in doubt 500
  by card: taken 3500, returned 0, owed 3500, of which in doubt 500
> refund 3 7
refund 1000 to the card of charge 7 (sale 3, ticket 15)
> refund 3 10
refund 2000 to the card of charge 10 (sale 3, ticket 16)
END

# The customer cancels, with or without a charge under way.
play <<'END'
> sale 4 2500
2500 to pay
> card 1000
charge 1000 (ticket 17)
> approved ticket 17
1500 to pay
> cancel
refund 1000 to the card of charge 17 (sale 4, ticket 18)
sale 4: taken 1000, sold 0, returned 0, owed 1000, of which in doubt 1000
  by card: taken 1000, returned 0, owed 1000, of which in doubt 1000
> sale 5 2500
2500 to pay
> card 1000
charge 1000 (ticket 19)
> cancel
> approved ticket 19
refund 1000 to the card of charge 19 (sale 5, ticket 20)
sale 5: taken 1000, sold 0, returned 0, owed 1000, of which in doubt 1000
  by card: taken 1000, returned 0, owed 1000, of which in doubt 1000
END

# The power fails during a charge, and then as a coin is stored. Each restart cancels the sale, and
# refunds the charge that was approved.
play <<'END'
> sale 6 2500
2500 to pay
> card 1000
charge 1000 (ticket 21)
> approved ticket 21
1500 to pay
> card 1500
charge 1500 (ticket 22)
END
play <<'END'
refund 1000 to the card of charge 21 (sale 6, ticket 23)
sale 6: taken 2500, sold 0, returned 0, owed 2500, of which in doubt 2500
  by card: taken 2500, returned 0, owed 2500, of which in doubt 2500
> approved ticket 22
refused: no such ticket is waiting
> not_charged 6 22
recorded
> sale 7 2500
2500 to pay
> card 1000
charge 1000 (ticket 24)
> approved ticket 24
1500 to pay
> coin 100
store coin 100 (tube 4, ticket 25)
END
play <<'END'
refund 1000 to the card of charge 24 (sale 7, ticket 26)
sale 7: taken 1100, sold 0, returned 0, owed 1100, of which in doubt 1100
  by card: taken 1000, returned 0, owed 1000, of which in doubt 1000
END

# On a new till, the price falls until the note that's been paid covers it.
rm till.state
play <<'END'
> count 4 30
surplus 30
recorded
> sale 1 2500
2500 to pay
> note 1000
store note 1000 (note box, ticket 1)
> stored ticket 1
1500 to pay
> price 1 2000
1000 to pay
> price 1 900
dispense coin 100 (tube 4, ticket 2)
> dispensed ticket 2
sale 1: taken 1000, sold 900, returned 100, owed 0, of which in doubt 0
END

# A new price lasts through a power cut, and one that's refused changes nothing.
play <<'END'
> sale 2 2500
2500 to pay
> price 1 2000
refused: that sale isn't open
> card 2000
charge 2000 (ticket 3)
> price 2 2000
refused: not now
> approved ticket 3
500 to pay
> price 2 5000
3000 to pay
END
play <<'END'
3000 to pay
> note 1000
store note 1000 (note box, ticket 4)
> stored ticket 4
2000 to pay
> price 2 0
refused: bad price
> price 2 1299
refused: round the price
> price 2 1500
refused: cards have paid more than that
> price 2 2950
refused: no change
> price 2 5000
2000 to pay
> price 2 3000
sale 2: taken 3000, sold 3000, returned 0, owed 0, of which in doubt 0
  by card: taken 2000, returned 0, owed 0, of which in doubt 0
END

# On a new till, a note jams after it has reached the box, so the customer is owed it.
rm till.state
play <<'END'
> sale 1 1000
1000 to pay
> note 1000
store note 1000 (note box, ticket 1)
> jammed ticket 1
sale 1: taken 1000, sold 0, returned 0, owed 1000, of which in doubt 1000
END
echo requests | "$checkout" > requests
tail -n 1 requests | grep -qx '  say whether the customer has note 1000 (note box, ticket 1)'
play <<END
> arrived 1 1
unknown event
> missing 1 1
unknown event
> requests
$(cat requests)
> customer_lacks 1 1
recorded
> by_hand 1
hand over 1000 (ticket 2)
END

# On a new till, a coin times out after it has left its tube, so it isn't paid again.
rm till.state
play <<'END'
> refill 4 30
recorded
> sale 1 900
900 to pay
> note 1000
store note 1000 (note box, ticket 1)
> stored ticket 1
dispense coin 100 (tube 4, ticket 2)
> timeout ticket 2
sale 1: taken 1000, sold 900, returned 0, owed 100, of which in doubt 100
END
echo requests | "$checkout" > requests
tail -n 1 requests | grep -qx '  say whether the customer has coin 100 (tube 4, ticket 2)'
play <<'END'
> customer_has 1 2
recorded
> customer_lacks 1 2
refused: no such ticket is waiting
> resume 1
refused: nothing to pay out
END

# On a new till, a piece is given back with the reason why.
rm till.state
play <<'END'
> coin 100
give back: nothing to pay
> sale 1 2500
2500 to pay
> coin 1
give back: not taken here
> note 1000
give back: couldn't be refunded
END

# On a new till, a tube diverts a coin. It then takes neither coins nor a refill until it's counted.
rm till.state
play <<'END'
> refill 4 30
recorded
> sale 1 300
300 to pay
> coin 100
store coin 100 (tube 4, ticket 1)
> diverted ticket 1
200 to pay
> coin 100
store coin 100 (coin box, ticket 2)
> stored ticket 2
100 to pay
> refill 4 1
refused: count that tube
> count 7 1
refused: no such tube
> count 4 81
refused: bad count
> emptied_coins
expect 200
recorded
> requests
add 40 of coin 5 to tube 0
add 40 of coin 10 to tube 1
add 40 of coin 25 to tube 2
add 40 of coin 50 to tube 3
clear and count tube 4 (diverting), which should hold 30
add 20 of note 500 to tube 5
add 20 of note 2000 to tube 6
END

# On a new till, a note jams. Its sale's number stays in use, and its box is shut until it's emptied.
rm till.state
play <<'END'
> sale 1 1000
1000 to pay
> note 1000
store note 1000 (note box, ticket 1)
> jammed ticket 1
sale 1: taken 1000, sold 0, returned 0, owed 1000, of which in doubt 1000
> sale 1 1000
refused: that sale number is in use
> sale 2 1000
1000 to pay
> note 1000
give back: no room
> emptied_notes
expect 0
recorded
> note 1000
store note 1000 (note box, ticket 2)
END

# On a new till, a new price gets "not now" while a cancel waits, though its time never comes.
rm till.state
play <<'END'
> refill 4 30
recorded
> sale 1 2500
2500 to pay
> note 1000
store note 1000 (note box, ticket 1)
> stored ticket 1
1500 to pay
> card 500
charge 500 (ticket 2)
> cancel
> price 1 2000
refused: not now
> declined ticket 2
dispense coin 100 (tube 4, ticket 3)
> price 1 2000
refused: that sale isn't open
END

# On a new till, an empty tube leaves 5 kuruş owed, though three 10s would have paid all the change.
rm till.state
play <<'END'
> refill 0 30
recorded
> refill 1 30
recorded
> refill 2 30
recorded
> sale 1 70
70 to pay
> coin 100
store coin 100 (tube 4, ticket 1)
> stored ticket 1
dispense coin 25 (tube 2, ticket 2)
> dispensed ticket 2
dispense coin 5 (tube 0, ticket 3)
> empty ticket 3
sale 1: taken 100, sold 70, returned 25, owed 5, of which in doubt 0
> requests
clear and count tube 0 (empty), which should hold 30
add 40 of coin 50 to tube 3
add 59 of coin 100 to tube 4
add 20 of note 500 to tube 5
add 20 of note 2000 to tube 6
sale 1: taken 100, sold 70, returned 25, owed 5, of which in doubt 0
END

# On a new till, staff end a closed card's debt. Their new ticket comes as an order to refund it.
rm till.state
play <<'END'
> sale 1 2500
2500 to pay
> card 1000
charge 1000 (ticket 1)
> approved ticket 1
1500 to pay
> cancel
refund 1000 to the card of charge 1 (sale 1, ticket 2)
sale 1: taken 1000, sold 0, returned 0, owed 1000, of which in doubt 1000
  by card: taken 1000, returned 0, owed 1000, of which in doubt 1000
> refund_failed 1 2
recorded
> refund 1 1
refund 1000 to the card of charge 1 (sale 1, ticket 3)
> refunded 1 3
recorded
> refund 1 1
refused: no such charge awaits a refund
END
