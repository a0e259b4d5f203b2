#!/bin/sh
# Builds the library for C, and runs the C tests. It runs in the package's folder.
set -eu

stet build --lib c changekeeper.stet --name ck -o dist/c

compile() {
  cc -O2 -Wall -Wextra -Werror -Idist/c "hosts/c/$1.c" dist/c/ck_rt.c dist/c/libck.a -pthread -o "dist/$1"
}

compile checkout
sh hosts/c/test_checkout.sh
sh hosts/c/test_loading.sh
sh hosts/c/test_bad_lines.sh
sh hosts/c/test_doubts.sh

compile power_cut
sh hosts/c/test_power_cuts.sh

compile test_sizes
dist/test_sizes
