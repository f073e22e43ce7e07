#!/bin/sh
# Each of these programs fails for a reason that no condition shows, so nothing may be blamed, however
# many runs there are and however they're sampled.
set -e

# Failing runs go round the loop more often, so they get more chances to see its rare branch taken.
cat > longer <<'END'
fn main()
  n = input 100
  n = n + 20
top:
  c = input 20
  if c == 0 goto rare
rare:
  i = i + 1
  if i < n goto top
  check n < 110
END

# Failing runs crash inside the loop, so they never see it end.
cat > inside <<'END'
fn main()
top:
  c = input 2000
  check c != 0
  c = input 2
  if c == 0 goto even
even:
  i = i + 1
  if i < 20 goto top
END

expect_no_suspect() {
  "$PROGRAM" "$@" > out
  if ! tail -n 1 out | grep -q '^[1-9][0-9,]* unexplained'; then
    echo "$*: expected only unexplained failures, but got: $(cat out)"
    exit 1
  fi
}

for name in longer inside; do
  for sampling in '--budget 50' '--budget 3' '--one-in 1' '--one-in 100'; do
    expect_no_suspect $name --runs 300000 $sampling
  done
done

# Each of these 40 branches is taken at the first record of one run in 30, and never after it.
# Failing runs read 2 records and passing runs 100, so that's a larger share of their visits.
awk 'BEGIN {
  print "fn main()\nbig = input 2\nn = big * 98\nn = n + 2"
  for (j = 0; j < 40; j++) print "h" j " = input 30\nh" j " = 0 - h" j
  print "top:"
  for (j = 0; j < 40; j++) print "if i == h" j " goto past" j "\npast" j ":"
  print "i = i + 1\nif i < n goto top\ncheck big == 1"
}' > header

for seed in 2 5 6; do
  expect_no_suspect header --runs 3000 --one-in 1 --seed $seed
done

# Half of the orders are in bulk, and go round 200 times where the others go round twice. One order
# in 20 crashes at its first item, whatever its size.
cat > sizes <<'END'
fn main()
  bulk = input 2
  n = bulk * 198
  n = n + 2
  w = input 20
top:
  if bulk == 0 goto single
  discount = discount + 1
single:
  x = 100 / w
  i = i + 1
  if i < n goto top
END

# The same orders, but one in 100 hangs in the loop.
cat > stuck <<'END'
fn main()
  bulk = input 2
  n = bulk * 198
  n = n + 2
  step = input 100
  step = step + 99
  step = step / 100
top:
  if bulk == 0 goto single
  discount = discount + 1
single:
  i = i + step
  if i < n goto top
END

# One file in 20 is bad. A strict run says so at its first record, and any other run at the end.
cat > strict <<'END'
fn main()
  strict = input 2
  sound = input 20
top:
  if strict == 0 goto next
  check sound != 0
next:
  i = i + 1
  if i < 200 goto top
  check sound != 0
END

for name in sizes stuck strict; do
  for sampling in '--budget 50' '--budget 3' '--one-in 1' '--one-in 100'; do
    expect_no_suspect $name --runs 100000 $sampling
  done
done
