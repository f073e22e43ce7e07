#!/bin/sh
# A second batch of runs looks closely at the sites that the first found promising.
set -e

# Runs the program with these arguments, and compares what it prints with standard input.
expect_output() {
  "$PROGRAM" "$@" > out < /dev/null
  diff - out || { echo "wrong output for: $*"; exit 1; }
}

# A real cause behind a commoner bug has its blame withheld, so its site is watched.
cat > behind <<'END'
fn main()
  luck = input 5
  check luck != 0
  titled = input 5
  w = 1
top:
  kind = titled + i
  if kind != 0 goto row
  w = input 10
row:
  i = i + 1
  if i < 100 goto top
  x = 100 / w
END
expect_output behind --runs 40000 --one-in 100 --follow-up 5000 <<'END'
40,000 runs: 31,387 passed and 8,613 failed.
Sampled 64,071 of 6,407,800 visits to 2 sites, in 2.0 bytes a run.

No suspect was seen true in 8,613 failures:
       7,961  failed check at line 3
         652  division by zero at line 13

8,613 unexplained = 8,613 failures

Follow-up on line 8:
5,000 runs: 3,933 passed and 1,067 failed.
Sampled 401,200 of 802,400 visits to 2 sites, in 1.8 bytes a run.

1. kind != 0 is false (line 8, in main)
   Raises the chance of failure by 6.0 points or more:
     from 2.0% (79 of 4,012 runs) where it was sampled
     to 9.5% (79 of 832 runs) where it was seen true
   Explains 79 failures:
          79  division by zero at line 13

No suspect was seen true in 988 failures:
         988  failed check at line 3

79 + 988 unexplained = 1,067 failures
END

# Four samples give no lead.
cat > hunch <<'END'
fn main()
  mode = input 40
  if mode != 0 goto usual
  bad = 1
usual:
  size = input 3
  if size == 0 goto done
done:
  check bad == 0
END
expect_output hunch --runs 2000 --one-in 1000 --follow-up 2000 <<'END'
2,000 runs: 1,951 passed and 49 failed.
Sampled 4 of 4,000 visits to 2 sites, in 0.0 bytes a run.

No suspect was seen true in 49 failures:
          49  failed check at line 9

49 unexplained = 49 failures

Nothing to follow up.
END

# A hunch finds what they missed.
expect_output hunch --runs 2000 --one-in 1000 --follow-up 2000 --watch 7 --watch 3 <<'END'
2,000 runs: 1,951 passed and 49 failed.
Sampled 4 of 4,000 visits to 2 sites, in 0.0 bytes a run.

No suspect was seen true in 49 failures:
          49  failed check at line 9

49 unexplained = 49 failures

Follow-up on lines 3, 7:
2,000 runs: 1,957 passed and 43 failed.
Sampled 4,000 of 4,000 visits to 2 sites, in 4.0 bytes a run.

1. mode != 0 is false (line 3, in main)
   Raises the chance of failure by 89.3 points or more:
     from 2.1% (43 of 2,000 runs) where it was sampled
     to 100.0% (43 of 43 runs) where it was seen true
   Explains 43 failures:
          43  failed check at line 9

43 + 0 unexplained = 43 failures
END
