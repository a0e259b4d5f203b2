#!/bin/sh
# Starts checkouts on saved tills, and checks which they use, and that they leave the others alone.
. hosts/c/helpers.sh

# Builds a checkout of this name, from checkout.c as changed by a script for sed.
rebuild() {
  sed "$2" "$package/hosts/c/checkout.c" > "$1.c"
  if cmp -s "$package/hosts/c/checkout.c" "$1.c"; then echo "$2 changes nothing"; exit 1; fi
  cc -I"$package/dist/c" "$1.c" "$package/dist/c/ck_rt.c" "$package/dist/c/libck.a" -pthread -o "$1"
}

# Does `start` in the folder shop, beside an empty folder called safe.
open_shop() {
  rm -rf shop safe
  mkdir shop safe
  (cd shop && start "$@") > printed
}

# The checkout must print just this line when it's started in that folder.
resumes() {
  (cd "$1" && "$checkout") < /dev/null > printed
  echo "$2" | diff -u - printed
}

# A save gives a file a new number, so this shows even one that changes no byte.
list_files() {
  ls -liR shop safe
  find shop safe -type f -exec cksum {} +
}

# The program must stop in the shop with this message, and neither print nor save anything else.
stops() {
  list_files > before
  status=0
  printf '%s\n' 'count 4 30' 'note 500' | (cd shop && "$1") > printed 2> errors || status=$?
  diff -u /dev/null printed
  echo "$2" | diff -u - errors
  test "$status" = 1
  list_files | diff -u before -
}

# The power fails during a charge, and tube 4 is then given 5 TL coins.
only_the_old_setup_carries_on() {
  rebuild five_lira 's/COIN(100)/COIN(500)/'
  open_shop 'card 1000'
  tail -n 1 printed | grep -qx 'charge 1000 (ticket 2)'
  stops ../five_lira "can't load: the setup has changed"
  resumes shop 'dispense coin 100 (tube 4, ticket 3)'
}
check only_the_old_setup_carries_on

# Wherever the power failed, a checkout that differs in any part of its setup leaves the till alone.
any_change_of_setup_stops() {
  while read -r change; do
    rebuild changed "$change"
    for events in '' 'coin 100' 'card 1000' cancel 'card 1500|approved ticket 2'; do
      open_shop "$(echo "$events" | tr '|' '\n')"
      stops ../changed "can't load: the setup has changed"
    done
  done <<'END'
s/COIN(5)/COIN(10)/; t; s/COIN(10)/COIN(5)/
/NOTE(20),/d
/NOTE(20),/p
s/NOTE(5)/COIN(500)/; t; s/COIN(500)/NOTE(5)/
/COIN(100)/s/capacity = 80/capacity = 81/
/COIN(100)/s/reserve = 20/reserve = 21/
/COIN(100)/s/refill_to = 60/refill_to = 61/
s/, NOTE(200)//
s/NOTE(200)/NOTE(200), COIN(1)/
s/coin_box_capacity = 1000/coin_box_capacity = 999/
s/note_box_capacity = 600/note_box_capacity = 601/
END
}
check any_change_of_setup_stops

# A checkout that only lists the same pieces in another way carries on.
the_same_pieces_carry_on() {
  while read -r change; do
    rebuild same "$change"
    open_shop
    (cd shop && ../same) < /dev/null > printed
    echo '1500 to pay' | diff -u - printed
  done <<'END'
s/{COIN(500), .*}/{NOTE(200), NOTE(100), NOTE(50), NOTE(10), COIN(500)}/
s/NOTE(200)/NOTE(200), NOTE(200), COIN(100)/
END
}
check the_same_pieces_carry_on

# A setup that breaks the library's rules is reported, just as it is for a new till.
a_bad_setup_stops() {
  rebuild bad '/COIN(100)/s/reserve = 20/reserve = 61/'
  open_shop
  if (cd safe && ../bad) < /dev/null 2> errors; then exit 1; fi
  grep -q '^bad setup: ' errors
  stops ../bad "$(cat errors)"
}
check a_bad_setup_stops

# The till is moved to another folder, and a link takes its place. Its target may be missing.
a_moved_till_loads_only_in_its_folder() {
  open_shop
  mv shop/till.state safe
  ln -s ../safe/till.state shop/till.state
  stops "$checkout" "can't load: till.state is a link"
  mv safe unmounted
  mkdir safe
  stops "$checkout" "can't load: till.state is a link"

  # That folder may itself be reached through a link.
  resumes unmounted '1500 to pay'
  ln -s unmounted shortcut
  resumes shortcut '1500 to pay'
}
check a_moved_till_loads_only_in_its_folder

# A till with a second hard link loads, and the second name keeps the bytes that it had.
a_hard_link_loads() {
  open_shop
  ln shop/till.state safe/till.state
  cp shop/till.state before.state
  echo 'price 1 2000' | (cd shop && "$checkout") > printed
  printf '%s\n' '1500 to pay' '1000 to pay' | diff -u - printed
  cmp before.state safe/till.state
}
check a_hard_link_loads

# Whatever else stands in the till's place, the checkout neither starts afresh nor saves over it.
a_link_or_a_damaged_till_stops() {
  while IFS='|' read -r mishap why; do
    open_shop
    mv shop/till.state safe
    (cd shop && eval "$mishap")
    stops "$checkout" "can't load: $why"
  done <<'END'
ln -s "$PWD/../safe/till.state" till.state|till.state is a link
cp ../safe/till.state kept && ln -s kept till.state|till.state is a link
ln -s ../safe/till.state hop && ln -s hop till.state|till.state is a link
ln -s ../nowhere/till.state till.state|till.state is a link
ln -s till.state till.state|till.state is a link
ln -s ../safe till.state|till.state is a link
ln -s /dev/null till.state|till.state is a link
touch till.state|till.state is damaged
head -c 100 ../safe/till.state > till.state|till.state is damaged
cp ../safe/till.state . && printf x >> till.state|till.state is damaged
END
}
check a_link_or_a_damaged_till_stops

# Whatever file has been left in till.new, a save changes no other, and the till is found again.
a_leftover_file_is_replaced() {
  while read -r leftover; do
    open_shop
    echo 'another till' > safe/till.state
    cksum safe/* > before
    (cd shop && eval "$leftover" && printf '%s\n' 'price 1 2000' | "$checkout") > printed
    cksum safe/* | diff -u before -
    resumes shop '1000 to pay'
  done <<'END'
cat till.state till.state > till.new
ln -s ../safe/till.state till.new
ln -s ../safe/absent till.new
ln -s till.state till.new
ln ../safe/till.state till.new
END
}
check a_leftover_file_is_replaced

# A checkout that can't save stops before it prints anything.
a_failed_save_stops() {
  open_shop
  mkdir shop/till.new
  stops "$checkout" "can't save: Is a directory"
}
check a_failed_save_stops

# A second checkout can't use the till while the first is running, and the first carries on.
a_second_checkout_stops() {
  open_shop
  mkfifo keyboard screen
  (cd shop && "$checkout") < keyboard > screen &
  exec 3> keyboard 4< screen
  read -r _ <&4  # The first has now saved, and waits for an event.
  stops "$checkout" "can't load: the till is in use"

  echo cancel >&3
  exec 3>&-
  cat <&4 > printed  # Closing the screen any sooner would kill a checkout that's still printing.
  wait $!
  echo 'dispense coin 100 (tube 4, ticket 2)' | diff -u - printed
}
check a_second_checkout_stops
