#!/bin/sh
# Each of these programs fails for a reason that no condition shows, so nothing may be blamed, however
# many runs there are and however they're sampled.
set -e
cp "$(dirname "$0")"/programs/*.asm .

expect_no_suspect() {
  "$PROGRAM" "$@" > out
  if ! tail -n 1 out | grep -q '^[1-9][0-9,]* unexplained'; then
    echo "$*: expected only unexplained failures, but got: $(cat out)"
    exit 1
  fi
}

at_any_sampling() {
  for sampling in '--budget 50' '--budget 3' '--one-in 1' '--one-in 100'; do
    expect_no_suspect "$@" $sampling
  done
}

# Failing runs go round the loop more often, so they get more chances to see its rare branch taken.
at_any_sampling chances.asm --runs 300000

# Failing runs crash inside the loop, so they never see it end.
at_any_sampling inside.asm --runs 300000

# Half of the orders are in bulk, and go round 200 times where the others go round twice. One order
# in 20 crashes at its first item, whatever its size.
at_any_sampling sizes.asm --runs 100000

# The same orders, but one in 100 hangs in the loop.
at_any_sampling stuck.asm --runs 100000

# One file in 20 is bad. A strict run says so at its first record, and any other run at the end.
at_any_sampling strict.asm --runs 100000

# Each of these 40 branches is taken at the first record of one run in 30, and never after it.
# Failing runs read 2 records and passing runs 100, so that's a larger share of their visits.
awk 'BEGIN {
  print "fn main()\nbig = input 2\nn = big * 98\nn = n + 2"
  for (j = 0; j < 40; j++) print "h" j " = input 30\nh" j " = 0 - h" j
  print "top:"
  for (j = 0; j < 40; j++) print "if i == h" j " goto past" j "\npast" j ":"
  print "i = i + 1\nif i < n goto top\ncheck big == 1"
}' > header

for seed in 2 5 6; do
  expect_no_suspect header --runs 3000 --one-in 1 --seed $seed
done
