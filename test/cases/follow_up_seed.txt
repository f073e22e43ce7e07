# A follow-up's runs can be chosen by a seed of their own.

# The follow-up makes the runs of its own seed.
$ bugloc orders.asm --runs 2000 --follow-up 150 --follow-up-seed 2
2,000 runs: 1,892 passed and 108 failed.
Sampled 4,000 of 4,000 visits to 2 sites, in 4.0 bytes a run.
Each suspect is judged on the runs in which none above it was seen true.

1. size == 0 is true (line 3, in main)
   Raises the chance of failure by 89.8 points or more:
     from 5.4% (108 of 2,000 runs) where it was sampled
     to 100.0% (87 of 87 runs) where it was seen true
   Explains 87 failures:
          87  division by zero at line 10

2. speed >= 4 is false (line 7, in main)
   Raises the chance of failure by 16.8 points or more:
     from 1.1% (21 of 1,913 runs) where it was sampled
     to 26.3% (21 of 80 runs) where it was seen true
   Explains 21 failures:
          21  failed check at line 13

87 + 21 + 0 unexplained = 108 failures

Follow-up on lines 3, 7, with seed 2:
150 runs: 141 passed and 9 failed.
Sampled 300 of 300 visits to 2 sites, in 4.0 bytes a run.
Each suspect is judged on the runs in which none above it was seen true.

1. size == 0 is true (line 3, in main)
   Raises the chance of failure by 41.0 points or more:
     from 6.0% (9 of 150 runs) where it was sampled
     to 100.0% (4 of 4 runs) where it was seen true
   Explains 4 failures:
           4  division by zero at line 10

2. speed >= 4 is false (line 7, in main)
   Raises the chance of failure by 22.0 points or more:
     from 3.4% (5 of 146 runs) where it was sampled
     to 55.6% (5 of 9 runs) where it was seen true
   Explains 5 failures:
           5  failed check at line 13

4 + 5 + 0 unexplained = 9 failures

Verdicts on the first suspects:
1. size == 0 is true (line 3, in main): confirmed as follow-up suspect 1
2. speed >= 4 is false (line 7, in main): confirmed as follow-up suspect 2
[exit 0]

# Another first batch leaves the follow-up as it was.
$ bugloc orders.asm --runs 3000 --seed 9 --follow-up 150 --follow-up-seed 2
3,000 runs: 2,788 passed and 212 failed.
Sampled 6,000 of 6,000 visits to 2 sites, in 4.0 bytes a run.
Each suspect is judged on the runs in which none above it was seen true.

1. size == 0 is true (line 3, in main)
   Raises the chance of failure by 90.3 points or more:
     from 7.1% (212 of 3,000 runs) where it was sampled
     to 100.0% (172 of 172 runs) where it was seen true
   Explains 172 failures:
         172  division by zero at line 10

2. speed >= 4 is false (line 7, in main)
   Raises the chance of failure by 24.6 points or more:
     from 1.4% (40 of 2,828 runs) where it was sampled
     to 33.9% (40 of 118 runs) where it was seen true
   Explains 40 failures:
          40  failed check at line 13

172 + 40 + 0 unexplained = 212 failures

Follow-up on lines 3, 7, with seed 2:
150 runs: 141 passed and 9 failed.
Sampled 300 of 300 visits to 2 sites, in 4.0 bytes a run.
Each suspect is judged on the runs in which none above it was seen true.

1. size == 0 is true (line 3, in main)
   Raises the chance of failure by 41.0 points or more:
     from 6.0% (9 of 150 runs) where it was sampled
     to 100.0% (4 of 4 runs) where it was seen true
   Explains 4 failures:
           4  division by zero at line 10

2. speed >= 4 is false (line 7, in main)
   Raises the chance of failure by 22.0 points or more:
     from 3.4% (5 of 146 runs) where it was sampled
     to 55.6% (5 of 9 runs) where it was seen true
   Explains 5 failures:
           5  failed check at line 13

4 + 5 + 0 unexplained = 9 failures

Verdicts on the first suspects:
1. size == 0 is true (line 3, in main): confirmed as follow-up suspect 1
2. speed >= 4 is false (line 7, in main): confirmed as follow-up suspect 2
[exit 0]

# A negative seed is written without commas.
$ bugloc hunch.asm --runs 2000 --one-in 1000 --follow-up 2000 --watch 3 --follow-up-seed -1000
2,000 runs: 1,951 passed and 49 failed.
Sampled 4 of 4,000 visits to 2 sites, in 0.0 bytes a run.

No suspect was seen true in 49 failures:
          49  failed check at line 9

49 unexplained = 49 failures

Follow-up on line 3, with seed -1000:
2,000 runs: 1,941 passed and 59 failed.
Sampled 2,000 of 4,000 visits to 2 sites, in 2.0 bytes a run.

1. mode != 0 is false (line 3, in main)
   Raises the chance of failure by 90.7 points or more:
     from 3.0% (59 of 2,000 runs) where it was sampled
     to 100.0% (59 of 59 runs) where it was seen true
   Explains 59 failures:
          59  failed check at line 9

59 + 0 unexplained = 59 failures
[exit 0]

# The seed may be 0, and the limit on steps still applies.
$ bugloc orders.asm --runs 2000 --seed 4 --max-steps 10 --follow-up 500 --follow-up-seed 0
2,000 runs: 1,793 passed and 207 failed.
Sampled 4,000 of 4,000 visits to 2 sites, in 4.0 bytes a run.
Each suspect is judged on the runs in which none above it was seen true.

1. size == 0 is true (line 3, in main)
   Raises the chance of failure by 85.6 points or more:
     from 10.3% (207 of 2,000 runs) where it was sampled
     to 100.0% (120 of 120 runs) where it was seen true
   Explains 120 failures:
         120  division by zero at line 10

2. speed >= 4 is false (line 7, in main)
   Raises the chance of failure by 91.0 points or more:
     from 4.6% (87 of 1,880 runs) where it was sampled
     to 100.0% (87 of 87 runs) where it was seen true
   Explains 87 failures:
          59  out of steps at line 13
          28  failed check at line 13

120 + 87 + 0 unexplained = 207 failures

Follow-up on lines 3, 7, with seed 0:
500 runs: 467 passed and 33 failed.
Sampled 1,000 of 1,000 visits to 2 sites, in 4.0 bytes a run.
Each suspect is judged on the runs in which none above it was seen true.

1. size == 0 is true (line 3, in main)
   Raises the chance of failure by 74.8 points or more:
     from 6.6% (33 of 500 runs) where it was sampled
     to 100.0% (19 of 19 runs) where it was seen true
   Explains 19 failures:
          19  division by zero at line 10

2. speed >= 4 is false (line 7, in main)
   Raises the chance of failure by 74.7 points or more:
     from 2.9% (14 of 481 runs) where it was sampled
     to 100.0% (14 of 14 runs) where it was seen true
   Explains 14 failures:
           8  out of steps at line 13
           6  failed check at line 13

19 + 14 + 0 unexplained = 33 failures

Verdicts on the first suspects:
1. size == 0 is true (line 3, in main): confirmed as follow-up suspect 1
2. speed >= 4 is false (line 7, in main): confirmed as follow-up suspect 2
[exit 0]

# The shop's sparse leads get their verdicts from the chosen runs.
$ bugloc --runs 4000 --one-in 10 --follow-up 3000 --follow-up-seed 7
4,000 runs: 3,668 passed and 332 failed.
Sampled 542,978 of 5,436,047 visits to 12 sites, in 13.6 bytes a run.
Each suspect is judged on the runs in which none above it was seen true.

1. answer < 0 is true (line 72, in deliver)
   Raises the chance of failure by 76.6 points or more:
     from 9.7% (37 of 383 runs) where it was sampled
     to 100.0% (28 of 28 runs) where it was seen true
   Explains 28 failures:
          28  out of steps at line 72
   Also predicted by:
       +38.1  charge(weight) returns < 0 (line 17, in main)

2. shelf < 200 is false (line 39, in find)
   Raises the chance of failure by 74.0 points or more:
     from 7.8% (294 of 3,784 runs) where it was sampled
     to 100.0% (19 of 19 runs) where it was seen true
   Explains 19 failures:
          19  index out of range at line 70

3. find(item) returns < 0 (line 10, in main)
   Raises the chance of failure by 65.3 points or more:
     from 7.8% (32 of 408 runs) where it was sampled
     to 100.0% (12 of 12 runs) where it was seen true
   Explains 12 failures:
          12  index out of range at line 70

4. weigh(lines) returns == 0 (line 12, in main)
   Raises the chance of failure by 56.1 points or more:
     from 8.4% (33 of 395 runs) where it was sampled
     to 100.0% (8 of 8 runs) where it was seen true
   Explains 8 failures:
           8  division by zero at line 69

No suspect was seen true in 265 failures:
         132  index out of range at line 70
          69  failed check at line 75
          57  division by zero at line 69
           7  failed check at line 77

28 + 19 + 12 + 8 + 265 unexplained = 332 failures

Follow-up on lines 10, 12, 17, 39, 72, with seed 7:
3,000 runs: 2,778 passed and 222 failed.
Sampled 2,076,245 of 3,774,591 visits to 12 sites, in 10.3 bytes a run.
Each suspect is judged on the runs in which none above it was seen true.

1. find(item) returns < 0 (line 10, in main)
   Raises the chance of failure by 88.1 points or more:
     from 7.4% (222 of 3,000 runs) where it was sampled
     to 100.0% (100 of 100 runs) where it was seen true
   Explains 100 failures:
          97  index out of range at line 70
           3  division by zero at line 69
   Also predicted by:
       +88.1  shelf < 200 is false (line 39, in find)

2. weigh(lines) returns == 0 (line 12, in main)
   Raises the chance of failure by 86.4 points or more:
     from 4.2% (122 of 2,900 runs) where it was sampled
     to 100.0% (41 of 41 runs) where it was seen true
   Explains 41 failures:
          41  division by zero at line 69

3. charge(weight) returns < 0 (line 17, in main)
   Raises the chance of failure by 78.5 points or more:
     from 2.8% (81 of 2,859 runs) where it was sampled
     to 100.0% (18 of 18 runs) where it was seen true
   Explains 18 failures:
          18  out of steps at line 72
   Also predicted by:
       +78.5  answer < 0 is true (line 72, in deliver)

No suspect was seen true in 63 failures:
          56  failed check at line 75
           7  failed check at line 77

100 + 41 + 18 + 63 unexplained = 222 failures

Verdicts on the first suspects:
1. answer < 0 is true (line 72, in deliver): same bug as follow-up suspect 3
2. shelf < 200 is false (line 39, in find): same bug as follow-up suspect 1
3. find(item) returns < 0 (line 10, in main): confirmed as follow-up suspect 1
4. weigh(lines) returns == 0 (line 12, in main): confirmed as follow-up suspect 2
[exit 0]

# A seed gives no site to watch.
$ bugloc hunch.asm --runs 2000 --one-in 1000 --follow-up 2000 --follow-up-seed 5
2,000 runs: 1,951 passed and 49 failed.
Sampled 4 of 4,000 visits to 2 sites, in 0.0 bytes a run.

No suspect was seen true in 49 failures:
          49  failed check at line 9

49 unexplained = 49 failures

Nothing to follow up.
[exit 0]
