#!/bin/sh
# Each of these programs fails for a reason that no condition shows, so nothing may be blamed, however
# many runs there are and however they're sampled.
set -e

# Failing runs go round the loop more often, so they get more chances to see its rare branch taken.
cat > longer <<'END'
fn main()
  n = input 100
  n = n + 20
top:
  c = input 20
  if c == 0 goto rare
rare:
  i = i + 1
  if i < n goto top
  check n < 110
END

# Failing runs crash inside the loop, so they never see it end.
cat > inside <<'END'
fn main()
top:
  c = input 2000
  check c != 0
  c = input 2
  if c == 0 goto even
even:
  i = i + 1
  if i < 20 goto top
END

for name in longer inside; do
  for sampling in '--budget 50' '--budget 3' '--one-in 1' '--one-in 100'; do
    "$PROGRAM" $name --runs 300000 $sampling > out
    if ! tail -n 1 out | grep -q '^[1-9][0-9,]* unexplained'; then
      echo "$name $sampling: expected only unexplained failures, but got: $(cat out)"
      exit 1
    fi
  done
done
