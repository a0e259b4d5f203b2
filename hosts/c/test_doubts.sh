#!/bin/sh
# Has staff settle each kind of piece in doubt, by the question on their screen.
. hosts/c/helpers.sh

# However a piece comes to be in doubt, and wherever it really is, staff who answer in the words of
# the screen's question leave the customer with just what they're due. Each case has that amount,
# the report that may come before the power fails, and the events that set the piece moving.
customers_get_what_is_due() {
  while IFS='|' read -r due report moves; do
    for ending in "$report" ''; do
      for holder in customer till; do
        rm -f till.state
        echo "refill 4 30;$moves;$ending" | tr ';' '\n' | "$checkout" > printed
        echo requests | "$checkout" | tr -d '()' | awk -v holder="$holder" '
          /^  say whether the [a-z]+ has / { print $4 ($4 == holder ? "_has" : "_lacks"), 1, $NF }
          END { print "by_hand 1" }' > work
        got=$("$checkout" < work | awk '/^hand over / { got += $3 } END { print got + 0 }')
        if [ "$holder" = customer ]; then got=$((got + due)); fi
        if [ "$got" != "$due" ]; then
          echo "$moves;$ending: the $holder has the piece, and the customer gets $got of $due"
          exit 1
        fi
      done
    done
  done <<'END'
1000|jammed ticket 1|sale 1 1000;note 1000
100|jammed ticket 1|sale 1 1000;coin 100
100|timeout ticket 2|sale 1 900;note 1000;stored ticket 1
100|timeout ticket 2|sale 1 900;coin 100;stored ticket 1;cancel
END
}
check customers_get_what_is_due
