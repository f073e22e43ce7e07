#!/bin/sh
# When failing runs leave a loop early, what's true once in a run is blamed if it causes the failures,
# and not otherwise.
set -e

# Runs the program with these arguments, and compares what it prints with standard input.
expect_output() {
  "$PROGRAM" "$@" > out < /dev/null
  diff - out || { echo "wrong output for: $*"; exit 1; }
}

# Half of the files begin with a title, and one run in 20 crashes at its first ordinary record, title
# or no title.
cat > titles <<'END'
fn main()
  titled = input 2
  w = input 20
top:
  kind = titled + i
  if kind != 0 goto row
  titles = titles + 1
  goto next
row:
  x = 100 / w
next:
  i = i + 1
  if i < 200 goto top
END
expect_output titles <<'END'
20,000 runs: 19,011 passed and 989 failed.
Sampled 950,628 of 7,606,337 visits to 2 sites, in 4.0 bytes a run.

No suspect was seen true in 989 failures:
         989  division by zero at line 10

989 unexplained = 989 failures
END
expect_output titles --one-in 100 <<'END'
20,000 runs: 19,011 passed and 989 failed.
Sampled 75,962 of 7,606,337 visits to 2 sites, in 3.3 bytes a run.

No suspect was seen true in 989 failures:
         989  division by zero at line 10

989 unexplained = 989 failures
END

# The same, in the round after the real cause is named.
cat > width <<'END'
fn width()
  w = input 20
  return w
fn main()
  titled = input 2
  w = width()
top:
  kind = titled + i
  if kind != 0 goto row
  titles = titles + 1
  goto next
row:
  x = 100 / w
next:
  i = i + 1
  if i < 200 goto top
END
expect_output width --one-in 10 <<'END'
20,000 runs: 19,011 passed and 989 failed.
Sampled 762,066 of 7,626,337 visits to 3 sites, in 4.2 bytes a run.

1. width() returns == 0 (line 6, in main)
   Raises the chance of failure by 91.1 points or more:
     from 5.2% (105 of 2,015 runs) where it was sampled
     to 100.0% (105 of 105 runs) where it was seen true
   Explains 105 failures:
         105  division by zero at line 13

No suspect was seen true in 884 failures:
         884  division by zero at line 13

105 + 884 unexplained = 989 failures
END

# The same, where the title shows as a returned sign.
cat > signs <<'END'
fn kind(titled, i)
  k = titled + i
  return k
fn main()
  titled = input 2
  w = input 20
top:
  k = kind(titled, i)
  room = w + 1
  room = room - second
  x = 100 / room
  second = 1
  i = i + 1
  if i < 200 goto top
END
expect_output signs <<'END'
20,000 runs: 19,011 passed and 989 failed.
Sampled 950,776 of 7,607,367 visits to 2 sites, in 4.0 bytes a run.

No suspect was seen true in 989 failures:
         989  division by zero at line 11

989 unexplained = 989 failures
END

# Failing runs go round twice and passing runs 200 times, but the loop ends once in each.
cat > brief <<'END'
fn main()
  short = input 10
  short = short / 9
  n = short * -198
  n = n + 200
top:
  i = i + 1
  if i < n goto top
  check short == 0
END
expect_output brief <<'END'
20,000 runs: 17,916 passed and 2,084 failed.
Sampled 896,425 of 3,587,368 visits to 1 site, in 2.1 bytes a run.

No suspect was seen true in 2,084 failures:
       2,084  failed check at line 9

2,084 unexplained = 2,084 failures
END

# Here the title does cause the crash, which cuts its own loop short.
cat > guilty <<'END'
fn main()
  titled = input 10
  w = 1
top:
  kind = titled + i
  if kind != 0 goto row
  w = input 2
  goto next
row:
  x = 100 / w
next:
  i = i + 1
  if i < 200 goto top
END
expect_output guilty <<'END'
20,000 runs: 19,039 passed and 961 failed.
Sampled 952,059 of 7,618,483 visits to 2 sites, in 4.0 bytes a run.

1. kind != 0 is false (line 6, in main)
   Raises the chance of failure by 46.6 points or more:
     from 1.3% (243 of 19,282 runs) where it was sampled
     to 54.4% (129 of 237 runs) where it was seen true
   Explains 129 failures:
         129  division by zero at line 10

No suspect was seen true in 832 failures:
         832  division by zero at line 10

129 + 832 unexplained = 961 failures
END

# So does a bad record, anywhere in the loop.
cat > stops <<'END'
fn main()
top:
  c = input 4000
  if c != 0 goto fine
  check c != 0
fine:
  i = i + 1
  if i < 200 goto top
END
expect_output stops <<'END'
20,000 runs: 19,018 passed and 982 failed.
Sampled 974,959 of 7,801,218 visits to 2 sites, in 4.1 bytes a run.

1. c != 0 is false (line 4, in main)
   Raises the chance of failure by 91.6 points or more:
     from 4.8% (951 of 19,969 runs) where it was sampled
     to 100.0% (116 of 116 runs) where it was seen true
   Explains 116 failures:
         116  failed check at line 5

No suspect was seen true in 866 failures:
         866  failed check at line 5

116 + 866 unexplained = 982 failures
END

# The title causes a rare bug, and a commoner one stops runs before the loop.
cat > behind <<'END'
fn main()
  luck = input 5
  check luck != 0
  titled = input 5
  w = 1
top:
  kind = titled + i
  if kind != 0 goto row
  w = input 10
row:
  i = i + 1
  if i < 100 goto top
  x = 100 / w
END
expect_output behind <<'END'
20,000 runs: 15,639 passed and 4,361 failed.
Sampled 797,532 of 3,192,600 visits to 2 sites, in 3.4 bytes a run.

1. kind != 0 is false (line 8, in main)
   Raises the chance of failure by 5.5 points or more:
     from 2.0% (324 of 15,963 runs) where it was sampled
     to 9.6% (74 of 774 runs) where it was seen true
   Explains 74 failures:
          74  division by zero at line 13

No suspect was seen true in 4,287 failures:
       4,037  failed check at line 3
         250  division by zero at line 13

74 + 4,287 unexplained = 4,361 failures
END
