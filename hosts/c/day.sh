# A day's events, for the tests that play them with something going wrong. Read helpers.sh first.
events=$scratch/events

# Each order is answered by the next event, and each kind of answer is here.
cat > "$events" <<'END'
refill 2 12
refill 3 12
count 4 22
sale 1 850
note 500
stored ticket 1
note 500
stored ticket 2
dispensed ticket 3
stuck ticket 4
timeout ticket 5
sale 2 5000
coin 100
given_back ticket 6
coin 100
diverted ticket 7
note 500
jammed ticket 8
empty ticket 9
customer_has 1 5
customer_lacks 2 8
emptied_coins
count 3 12
resume 2
stuck ticket 10
by_hand 2
not_handed_over 2 11
by_hand 2
handed_over 2 12
sale 3 300
coin 10
stored ticket 13
cancel
dispensed ticket 14
sale 4 1000
note 1000
stored ticket 15
emptied_notes
sale 5 2500
card 500
approved ticket 16
card 700
declined ticket 17
card 1000
approved ticket 18
card 300
no_answer ticket 19
refunded 5 20
refund_failed 5 21
refund 5 18
charged 5 19
sale 6 1500
card 500
approved ticket 23
note 1000
stored ticket 24
sale 7 900
card 900
no_answer ticket 25
not_charged 7 25
sale 8 1000
price 8 3000
card 1000
approved ticket 26
price 8 2500
coin 10
stored ticket 27
price 8 1000
dispensed ticket 28
END

# The tests rely on these facts about the events, so change them together.
last_sale=8
last_ticket=28

# The charges that get no answer, and the refunds, each as SALE:TICKET. They wait through other
# events for a finding or an answer, and the last refund gets none.
unanswered_charges='5:19 7:25'
refunds='5:20 5:21 5:22'

# The tickets of the charges and the refund that the terminal didn't make.
never_made='17 21 25'

# What the checkout prints and saves when nothing goes wrong.
usual_output=$scratch/usual
usual_state=$scratch/usual.state
"$checkout" < "$events" > "$usual_output"
mv till.state "$usual_state"
if grep -E '^(refused|give back|unknown event)' "$usual_output"; then exit 1; fi
