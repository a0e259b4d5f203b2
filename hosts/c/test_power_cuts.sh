#!/bin/sh
# Cuts the checkout's power just before and just after each save, as power_cut.c counts those steps.
. hosts/c/helpers.sh
. "$package/hosts/c/day.sh"
power_cut=$package/dist/power_cut

# After a power cut the customer gives up, the tubes pay what they're told to, and another customer
# begins. No payout takes as many tickets as the whole day, so twice the day's are enough to answer.
print_recovery() {
  echo cancel
  awk -v last=$((2 * last_ticket)) '
    BEGIN { for (ticket = 1; ticket <= last; ticket++) print "dispensed ticket", ticket }'
  printf '%s\n' emptied_notes "sale $((last_sale + 1)) 20000" 'note 20000'
}

# The terminal made every charge and refund that it was told to, except those with these tickets.
failures="^($(echo "$never_made" | tr ' ' '|'))\$"

# Staff answer for the terminal from its records, in the file `orders`, and start each refund that's
# left.
tend_cards() {
  echo requests | "$checkout" > screen
  tr -d '():' < screen | awk -v failures="$failures" '
    NR == FNR { sub(/\)$/, ""); if (/^(charge|refund) / && $NF !~ failures) made[$NF] = 1; next }
    /^sale / { sale = $2 }
    /awaits a finding/ { print ($5 in made ? "charged" : "not_charged"), sale, $5 }
    /awaits a refund/ { print "refund", sale, $5 }
    /awaits its refund/ { print ($NF in made ? "refunded" : "refund_failed"), sale, $NF }
  ' orders - > work
  "$checkout" < work >> orders
}

# By the file `orders`, each card is charged once if its sale was sold, and otherwise not at all.
expect_cards_charged_once() {
  tr -d '(),' < orders | awk -v step="$step" -v failures="$failures" '
    /^charge / { unsettled[$NF] = $2; if ($NF !~ failures) debited[$NF] += $2 }
    /^refund / { if ($NF !~ failures) debited[$8] -= $2 }
    /^sale / { for (card in unsettled) right[card] = $6 > 0 && card !~ failures ? unsettled[card] : 0 }
    /^sale / { split("", unsettled) }
    END {
      for (card in debited) {
        if (debited[card] == right[card] + 0) continue
        print "power cut at step " step ": the card of charge " card " is debited " debited[card]
        exit 1
      }
    }'
}

# By the file `printed`, no order is forgotten, and the customer gets a receipt that stays true.
expect_true_receipts() {
  awk -v step="$step" '
    function fail(why) { print "power cut at step " step ": " why; failed = 1 }
    /^(store|dispense|charge|refund) / { if (ordered[$NF]++) fail("a ticket is given twice") }
    /^(store|dispense|charge) / { needs_receipt = 1 }
    /^sale / {
      if ($2 in charge && charge[$2] != $4 $6) fail("a receipt is contradicted")
      charge[$2] = $4 $6
      needs_receipt = 0
    }
    /^20000 to pay/ { if (needs_receipt) fail("the customer gets no receipt") }
    END { if ($0 !~ /^store note 20000/) fail("the next sale is refused"); exit failed }
  ' printed
}

# Wherever the power fails during the day, the checkout and its staff put each sale right.
customers_lose_nothing() {
  print_recovery > recovery
  step=1
  until CUT_AT=$step "$power_cut" < "$events" > printed; do
    test $? = 3
    "$checkout" < recovery >> printed
    cp printed orders
    for _ in finding refund failure refund answer last_look; do tend_cards; done
    if grep awaits screen; then exit 1; fi
    expect_cards_charged_once
    expect_true_receipts
    rm till.state
    step=$((step + 1))
  done

  # The last run outlasted every step.
  diff -u "$usual_output" printed
  test "$step" -gt "$(wc -l < "$events")"
}
check customers_lose_nothing

# Reports a fault with an event, and lets the check go on to the others before it fails.
fail() {
  echo "$event: $1"
  status=1
}

# Wherever the power fails in any of staff's work, they get all of its figures, at the latest by
# asking again. They're told that it's recorded once it is, and no sooner.
staff_lose_no_figure() {
  status=0
  not_staff_work='^(sale|price|coin|note|card|cancel|resume|refund |.* ticket)'
  for line in $(grep -nEv "$not_staff_work" "$events" | cut -d: -f1); do
    event=$(sed -n "${line}p" "$events")
    rm -f till.state
    head -n $((line - 1)) "$events" | "$checkout" > printed
    cp till.state before.state
    echo "$event" | "$checkout" > reply
    mv till.state after.state
    tail -n 1 reply | grep -Eq '^(recorded|hand over)' || fail "staff are never told"

    step=1
    until cp before.state till.state && echo "$event" | CUT_AT=$step "$power_cut" > printed; do
      test $? = 3
      if grep -Eq '^(recorded|hand over)' printed; then
        cmp -s after.state till.state || fail "staff are told before step $step"
      elif [ "${event%% *}" != refill ]; then  # A refill is checked by a count, and never repeated.
        printf '%s\n' "$event" requests | "$checkout" | sed 's/.*you handed/hand/' >> printed
        cmp -s after.state till.state || fail "asking again after step $step leaves another till"
      fi

      if grep -vx recorded reply | grep -vxFf printed > lost; then fail "a cut at step $step loses $(cat lost)"; fi
      step=$((step + 1))
    done
  done

  test "$status" = 0
}
check staff_lose_no_figure

# Staff empty a box with one note in it, and find a tube three coins short. After a power cut they
# repeat whatever they weren't told was recorded.
staff_can_repeat_unrecorded_work() {
  printf '%s\n' 'count 4 30' 'sale 1 1000' 'note 1000' 'stored ticket 1' | "$checkout" > printed
  mv till.state before.state
  printf '%s\n' emptied_notes 'count 4 27' > work
  step=1
  until cp before.state till.state && CUT_AT=$step "$power_cut" < work > printed; do
    test $? = 3
    told=$(awk '$0 == "recorded" { told++ } END { print told + 0 }' printed)
    tail -n +$((told + 1)) work | "$checkout" >> printed
    for figure in 'expect 1000' 'surplus -3'; do
      grep -qx "$figure" printed || { echo "power cut at step $step: no \"$figure\""; exit 1; }
    done

    "$checkout" < work > printed
    grep -qx 'expect 0' printed
    grep -qx 'surplus 0' printed
    step=$((step + 1))
  done

  test "$step" -gt 6
}
check staff_can_repeat_unrecorded_work
