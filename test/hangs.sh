#!/bin/sh
# The cause of a hang is only named if its lead outlasts the hang's extra rounds, as README.md says.
set -e

# Runs the program with these arguments, and compares what it prints with standard input.
expect_output() {
  "$PROGRAM" "$@" > out < /dev/null
  diff - out || { echo "wrong output for: $*"; exit 1; }
}

# One file in 10 has a header, and in 9 of 10 such files the loop never ends. A lower limit on steps
# names the header.
cat > hang <<'END'
fn main()
  kind = input 10
  luck = input 10
  step = 1
top:
  x = kind + seen
  if x != 0 goto plain
  step = 9 - luck
  step = step / 9
plain:
  seen = 1
  i = i + step
  if i < 20 goto top
END
expect_output hang --runs 2000 --one-in 1 --max-steps 2000 <<'END'
2,000 runs: 1,841 passed and 159 failed.
Sampled 200,522 of 200,522 visits to 2 sites, in 5.2 bytes a run.

1. x != 0 is false (line 7, in main)
   Raises the chance of failure by 74.5 points or more:
     from 8.0% (159 of 2,000 runs) where it was sampled
     to 87.8% (159 of 181 runs) where it was seen true
   Explains 159 failures:
         159  out of steps at line 6

159 + 0 unexplained = 159 failures
END

# At the default limit, neither more runs nor a closer look names it.
for options in '--runs 2000 --one-in 1' '--runs 50000 --one-in 1' '--follow-up 2000 --watch 7'; do
  "$PROGRAM" hang $options > out
  grep -q 'out of steps' out
  if grep '^[0-9]*\. ' out; then echo "expected no suspect for: $options"; exit 1; fi
done

# That's because this gives reports of the same kind, and its branch is innocent.
cat > twin <<'END'
fn main()
  step = input 11
  step = step + 9
  step = step / 10
top:
  c = input 2000
  x = c + seen
  if x != 0 goto plain
  seen = 1
plain:
  i = i + step
  if i < 20 goto top
END
expect_output twin --runs 2000 --one-in 1 <<'END'
2,000 runs: 1,835 passed and 165 failed.
Sampled 6,673,070 of 6,673,070 visits to 2 sites, in 5.3 bytes a run.

No suspect was seen true in 165 failures:
         165  out of steps at line 7

165 unexplained = 165 failures
END
