#!/bin/sh
# Sends the checkout lines that it mustn't act on, since they're stray answers, garbled or cut off.
. hosts/c/helpers.sh
. "$package/hosts/c/day.sh"

# Runs the checkout on the input that printf makes of the first argument. It must print the others.
replies() {
  printf "$1" | "$checkout" > printed
  shift
  printf '%s\n' "$@" | diff -u - printed
}

# The file `noisy` has the events with more lines among them. Each of those must get this reply, and
# change nothing.
ignores_noise() {
  "$checkout" < noisy > printed
  grep -vx "$1" printed | diff -u "$usual_output" -
  test "$(grep -cx "$1" printed)" -eq $(($(wc -l < noisy) - $(wc -l < "$events")))
  cmp "$usual_state" till.state
}

# An answer counts only for its own piece, payment or card, and only once, however early or late it
# comes.
stray_answers_are_refused() {
  awk -v last_sale="$last_sale" -v last_ticket="$last_ticket" \
    -v unanswered_charges=" $unanswered_charges " -v refunds=" $refunds " '
    BEGIN {
      split("stored given_back diverted jammed dispensed empty stuck timeout approved declined no_answer", answers)
    }
    {
      for (ticket = 0; ticket <= last_ticket; ticket++) {
        if ($2 != "ticket" || $3 != ticket) for (i in answers) print answers[i], "ticket", ticket
        for (sale = 1; sale <= last_sale; sale++) {
          key = sale " " ticket
          if ($1 !~ /handed_over/ || $2 " " $3 != key) print "handed_over", key "\nnot_handed_over", key

          # These wait through other events, so an answer to one might be taken, and rightly.
          listed = " " sale ":" ticket " "
          if (!index(unanswered_charges, listed)) print "charged", key "\nnot_charged", key
          if (!index(refunds, listed)) print "refunded", key "\nrefund_failed", key
        }
      }
      print
    }' "$events" > noisy
  ignores_noise "refused: no such ticket is waiting"
}
check stray_answers_are_refused

# A price in lira isn't read as 10 kuruş, nor a count of 1,200 as 1.
a_number_has_no_point_or_comma() {
  replies 'sale 7 10.50\ncount 3 1,200\n' 'unknown event' 'unknown event'
}
check a_number_has_no_point_or_comma

# A line counts only if all of it is understood. Each word of each event is spoiled in turn.
a_spoiled_word_spoils_its_line() {
  awk '
    BEGIN { split(".50|,200|x|-1| x| 1 1 1|00000000000000000000", endings, "|") }
    {
      event = $0
      for (word = 1; word <= NF; word++) {
        for (i in endings) {
          $word = $word endings[i]
          print
          $0 = event
        }
      }
      print
    }' "$events" > noisy
  ignores_noise "unknown event"
}
check a_spoiled_word_spoils_its_line

# No part of a line with a NUL in it counts.
a_nul_spoils_its_line() {
  start > printed
  replies 'price 1 200\0000\n\000cancel\ncancel\000\n\000\nprice 1 2000\n' \
    '1500 to pay' 'unknown event' 'unknown event' 'unknown event' 'unknown event' '1000 to pay'
}
check a_nul_spoils_its_line

# No line counts with a stray byte anywhere in it. Each byte that isn't printable ASCII, a tab or a
# line's ending is tried at each place. An @ stands for a NUL, which not every awk can print.
a_stray_byte_spoils_its_line() {
  LC_ALL=C awk '
    {
      for (byte = 0; byte < 256; byte++) {
        stray = byte ? sprintf("%c", byte) : "@"
        if (byte && stray ~ /[ -~\t\r\n]/) continue
        for (at = 0; at <= length($0); at++) print substr($0, 1, at) stray substr($0, at + 1)
      }
      print
    }' "$events" | tr @ '\000' > noisy
  ignores_noise "unknown event"
}
check a_stray_byte_spoils_its_line

# A last line with no newline doesn't count. A line can still be empty, or have a carriage return.
a_line_needs_its_newline() {
  start > printed
  replies 'price 1 200' '1500 to pay' 'unknown event'
  replies '\nprice 1 2000\r\n' '1500 to pay' '1000 to pay'
}
check a_line_needs_its_newline

# No line counts until all of it has arrived. The input ends after each byte of each event, and
# after a carriage return, and the checkout does just what it would have done without that line.
a_cut_off_line_changes_nothing() {
  line=0
  while read -r event; do
    head -n "$line" "$events" | "$checkout" > printed
    cp till.state before.state
    "$checkout" < /dev/null > reply
    echo "unknown event" >> reply
    mv till.state after.state

    part=$(printf '%s\r' "$event")
    while [ -n "$part" ]; do
      cp before.state till.state
      printf %s "$part" | "$checkout" > printed
      diff -u reply printed && cmp after.state till.state || { echo "cut off at \"$part\""; exit 1; }
      part=${part%?}
    done

    rm till.state
    line=$((line + 1))
  done < "$events"
}
check a_cut_off_line_changes_nothing
