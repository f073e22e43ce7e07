#!/bin/sh
# A condition is only tied to the suspect whose failures it mostly predicts.
set -e

# Runs the program with these arguments, and compares what it prints with standard input.
expect_output() {
  "$PROGRAM" "$@" > out < /dev/null
  diff - out || { echo "wrong output for: $*"; exit 1; }
}

# Whatever the seed, the bank being down is the hang, and is listed under no other bug.
for seed in $(seq 20); do
  "$PROGRAM" --follow-up 20000 --seed $seed > out
  awk '
    /^Verdicts/ { judging = 1 }
    { is_bank = /\(line (17|62|72),/ }
    /^[0-9]+\. / && !judging { is_hang[suspect = $1 + 0] = is_bank }
    /^ +\+/ && is_bank != is_hang[suspect] { wrong = 1 }
    judging && is_bank { judged = 1; if (!/ follow-up suspect / || !is_hang[$NF]) wrong = 1 }
    END { exit wrong || !judged }
  ' out || { echo "wrong bug for seed $seed: $(cat out)"; exit 1; }
done

# The bank is also down in a few runs that crash on a missing item, but that isn't its bug.
expect_output --follow-up 50000 <<'END'
20,000 runs: 18,374 passed and 1,626 failed.
Sampled 953,218 of 23,742,201 visits to 12 sites, in 22.2 bytes a run.
Each suspect is judged on the runs in which none above it was seen true.

1. find(item) returns < 0 (line 10, in main)
   Raises the chance of failure by 91.1 points or more:
     from 8.1% (1,626 of 20,000 runs) where it was sampled
     to 100.0% (785 of 785 runs) where it was seen true
   Explains 785 failures:
         777  index out of range at line 70
           8  division by zero at line 69
   Also predicted by:
       +84.3  shelf < 200 is false (line 39, in find)

2. weigh(lines) returns == 0 (line 12, in main)
   Raises the chance of failure by 94.2 points or more:
     from 4.4% (841 of 19,215 runs) where it was sampled
     to 100.0% (331 of 331 runs) where it was seen true
   Explains 331 failures:
         331  division by zero at line 69

3. charge(weight) returns < 0 (line 17, in main)
   Raises the chance of failure by 93.4 points or more:
     from 2.7% (510 of 18,884 runs) where it was sampled
     to 100.0% (105 of 105 runs) where it was seen true
   Explains 105 failures:
         105  out of steps at line 72
   Also predicted by:
       +93.4  luck == 0 is true (line 62, in charge)
       +59.3  answer < 0 is true (line 72, in deliver)

4. speed >= 6 is false (line 14, in main)
   Raises the chance of failure by 28.1 points or more:
     from 2.2% (405 of 18,779 runs) where it was sampled
     to 32.9% (376 of 1,143 runs) where it was seen true
   Explains 376 failures:
         373  failed check at line 75
           3  failed check at line 77

No suspect was seen true in 29 failures:
          29  failed check at line 77

785 + 331 + 105 + 376 + 29 unexplained = 1,626 failures

Follow-up on lines 10, 12, 14, 17, 39, 46, 62, 72:
50,000 runs: 45,934 passed and 4,066 failed.
Sampled 32,406,316 of 59,102,432 visits to 12 sites, in 17.3 bytes a run.
Each suspect is judged on the runs in which none above it was seen true.

1. answer < 0 is true (line 72, in deliver)
   Raises the chance of failure by 95.6 points or more:
     from 2.8% (1,306 of 47,240 runs) where it was sampled
     to 100.0% (260 of 260 runs) where it was seen true
   Explains 260 failures:
         260  out of steps at line 72
   Also predicted by:
       +90.2  charge(weight) returns < 0 (line 17, in main)
       +90.2  luck == 0 is true (line 62, in charge)

2. find(item) returns < 0 (line 10, in main)
   Raises the chance of failure by 92.0 points or more:
     from 7.7% (3,806 of 49,740 runs) where it was sampled
     to 100.0% (1,981 of 1,981 runs) where it was seen true
   Explains 1,981 failures:
       1,961  index out of range at line 70
          20  division by zero at line 69
   Also predicted by:
       +92.0  shelf < 200 is false (line 39, in find)

3. weigh(lines) returns == 0 (line 12, in main)
   Raises the chance of failure by 95.5 points or more:
     from 3.8% (1,825 of 47,759 runs) where it was sampled
     to 100.0% (779 of 779 runs) where it was seen true
   Explains 779 failures:
         779  division by zero at line 69

4. speed >= 6 is false (line 14, in main)
   Raises the chance of failure by 30.2 points or more:
     from 2.2% (1,046 of 46,980 runs) where it was sampled
     to 34.1% (961 of 2,816 runs) where it was seen true
   Explains 961 failures:
         958  failed check at line 75
           3  failed check at line 77

No suspect was seen true in 85 failures:
          85  failed check at line 77

260 + 1,981 + 779 + 961 + 85 unexplained = 4,066 failures

Verdicts on the first suspects:
1. find(item) returns < 0 (line 10, in main): confirmed as follow-up suspect 2
2. weigh(lines) returns == 0 (line 12, in main): confirmed as follow-up suspect 3
3. charge(weight) returns < 0 (line 17, in main): same bug as follow-up suspect 1
4. speed >= 6 is false (line 14, in main): confirmed as follow-up suspect 4
END

# Its conditions are listed under the hang, though they still deserve blame after it.
expect_output --one-in 1 --runs 50000 <<'END'
50,000 runs: 45,916 passed and 4,084 failed.
Sampled 58,625,150 of 58,625,150 visits to 12 sites, in 30.6 bytes a run.
Each suspect is judged on the runs in which none above it was seen true.

1. answer < 0 is true (line 72, in deliver)
   Raises the chance of failure by 95.6 points or more:
     from 2.7% (1,296 of 47,212 runs) where it was sampled
     to 100.0% (255 of 255 runs) where it was seen true
   Explains 255 failures:
         255  out of steps at line 72
   Also predicted by:
       +90.1  charge(weight) returns < 0 (line 17, in main)
       +90.1  luck == 0 is true (line 62, in charge)

2. find(item) returns < 0 (line 10, in main)
   Raises the chance of failure by 91.9 points or more:
     from 7.7% (3,829 of 49,745 runs) where it was sampled
     to 100.0% (1,985 of 1,985 runs) where it was seen true
   Explains 1,985 failures:
       1,966  index out of range at line 70
          19  division by zero at line 69
   Also predicted by:
       +91.9  shelf < 200 is false (line 39, in find)

3. weigh(lines) returns == 0 (line 12, in main)
   Raises the chance of failure by 95.5 points or more:
     from 3.9% (1,844 of 47,760 runs) where it was sampled
     to 100.0% (803 of 803 runs) where it was seen true
   Explains 803 failures:
         803  division by zero at line 69

4. speed >= 6 is false (line 14, in main)
   Raises the chance of failure by 29.8 points or more:
     from 2.2% (1,041 of 46,957 runs) where it was sampled
     to 33.7% (966 of 2,866 runs) where it was seen true
   Explains 966 failures:
         960  failed check at line 75
           6  failed check at line 77

No suspect was seen true in 75 failures:
          75  failed check at line 77

255 + 1,985 + 803 + 966 + 75 unexplained = 4,084 failures
END

# With the missing item unwatched, those few crashes make it a suspect, which points to the hang.
expect_output --one-in 1000 --follow-up 50000 --watch 17 <<'END'
20,000 runs: 18,374 passed and 1,626 failed.
Sampled 23,722 of 23,742,201 visits to 12 sites, in 1.3 bytes a run.

1. answer < 0 is true (line 72, in deliver)
   Raises the chance of failure by 12.7 points or more:
     from 84.0% (105 of 125 runs) where it was sampled
     to 100.0% (105 of 105 runs) where it was seen true
   Explains 105 failures:
         105  out of steps at line 72

No suspect was seen true in 1,521 failures:
         777  index out of range at line 70
         373  failed check at line 75
         339  division by zero at line 69
          32  failed check at line 77

105 + 1,521 unexplained = 1,626 failures

Follow-up on lines 17, 72:
50,000 runs: 45,934 passed and 4,066 failed.
Sampled 25,508,219 of 59,102,432 visits to 12 sites, in 3.9 bytes a run.
Each suspect is judged on the runs in which none above it was seen true.

1. answer < 0 is true (line 72, in deliver)
   Raises the chance of failure by 95.6 points or more:
     from 2.8% (1,306 of 47,240 runs) where it was sampled
     to 100.0% (260 of 260 runs) where it was seen true
   Explains 260 failures:
         260  out of steps at line 72
   Also predicted by:
       +90.2  charge(weight) returns < 0 (line 17, in main)

2. charge(weight) returns < 0 (line 17, in main)
   Mostly predicts the failures of suspect 1.
   Raises the chance of failure by 58.8 points or more:
     from 7.7% (3,806 of 49,740 runs) where it was sampled
     to 100.0% (8 of 8 runs) where it was seen true
   Explains 8 failures:
           7  index out of range at line 70
           1  division by zero at line 69

No suspect was seen true in 3,798 failures:
       1,954  index out of range at line 70
         958  failed check at line 75
         798  division by zero at line 69
          88  failed check at line 77

260 + 8 + 3,798 unexplained = 4,066 failures

Verdicts on the first suspects:
1. answer < 0 is true (line 72, in deliver): confirmed as follow-up suspect 1
END
