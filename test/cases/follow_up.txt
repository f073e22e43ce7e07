# A second batch of runs looks closely at the sites that the first found promising.

# A real cause behind a commoner bug has its blame withheld, so its site is watched.
$ bugloc behind.asm --runs 40000 --one-in 100 --follow-up 5000
40,000 runs: 31,387 passed and 8,613 failed.
Sampled 64,071 of 6,407,800 visits to 2 sites, in 2.0 bytes a run.

No suspect was seen true in 8,613 failures:
       7,961  failed check at line 3
         652  division by zero at line 13

8,613 unexplained = 8,613 failures

Follow-up on line 8:
5,000 runs: 3,933 passed and 1,067 failed.
Sampled 401,200 of 802,400 visits to 2 sites, in 1.8 bytes a run.

1. kind != 0 is false (line 8, in main)
   Raises the chance of failure by 6.0 points or more:
     from 2.0% (79 of 4,012 runs) where it was sampled
     to 9.5% (79 of 832 runs) where it was seen true
   Explains 79 failures:
          79  division by zero at line 13

No suspect was seen true in 988 failures:
         988  failed check at line 3

79 + 988 unexplained = 1,067 failures
[exit 0]

# Four samples give no lead.
$ bugloc hunch.asm --runs 2000 --one-in 1000 --follow-up 2000
2,000 runs: 1,951 passed and 49 failed.
Sampled 4 of 4,000 visits to 2 sites, in 0.0 bytes a run.

No suspect was seen true in 49 failures:
          49  failed check at line 9

49 unexplained = 49 failures

Nothing to follow up.
[exit 0]

# A hunch finds what they missed.
$ bugloc hunch.asm --runs 2000 --one-in 1000 --follow-up 2000 --watch 7 --watch 3
2,000 runs: 1,951 passed and 49 failed.
Sampled 4 of 4,000 visits to 2 sites, in 0.0 bytes a run.

No suspect was seen true in 49 failures:
          49  failed check at line 9

49 unexplained = 49 failures

Follow-up on lines 3, 7:
2,000 runs: 1,957 passed and 43 failed.
Sampled 4,000 of 4,000 visits to 2 sites, in 4.0 bytes a run.

1. mode != 0 is false (line 3, in main)
   Raises the chance of failure by 89.3 points or more:
     from 2.1% (43 of 2,000 runs) where it was sampled
     to 100.0% (43 of 43 runs) where it was seen true
   Explains 43 failures:
          43  failed check at line 9

43 + 0 unexplained = 43 failures
[exit 0]

# Too few runs confirm nothing, even a real cause.
$ bugloc hunch.asm --runs 2000 --follow-up 30
2,000 runs: 1,951 passed and 49 failed.
Sampled 4,000 of 4,000 visits to 2 sites, in 4.0 bytes a run.

1. mode != 0 is false (line 3, in main)
   Raises the chance of failure by 90.0 points or more:
     from 2.5% (49 of 2,000 runs) where it was sampled
     to 100.0% (49 of 49 runs) where it was seen true
   Explains 49 failures:
          49  failed check at line 9

49 + 0 unexplained = 49 failures

Follow-up on line 3:
30 runs: 30 passed and 0 failed.
Sampled 30 of 60 visits to 2 sites, in 2.0 bytes a run.

0 unexplained = 0 failures

Verdicts on the first suspects:
1. mode != 0 is false (line 3, in main): not confirmed, true in 0 failing and 0 passing runs
[exit 0]

# The shop's five sparse leads are four bugs.
$ bugloc --one-in 10 --follow-up 10000
20,000 runs: 18,374 passed and 1,626 failed.
Sampled 2,373,897 of 23,742,201 visits to 12 sites, in 13.6 bytes a run.
Each suspect is judged on the runs in which none above it was seen true.

1. answer < 0 is true (line 72, in deliver)
   Raises the chance of failure by 88.2 points or more:
     from 7.6% (149 of 1,967 runs) where it was sampled
     to 100.0% (105 of 105 runs) where it was seen true
   Explains 105 failures:
         105  out of steps at line 72
   Also predicted by:
       +66.6  charge(weight) returns < 0 (line 17, in main)
       +64.4  luck == 0 is true (line 62, in charge)

2. find(item) returns < 0 (line 10, in main)
   Raises the chance of failure by 87.4 points or more:
     from 7.2% (147 of 2,035 runs) where it was sampled
     to 100.0% (81 of 81 runs) where it was seen true
   Explains 81 failures:
          80  index out of range at line 70
           1  division by zero at line 69

3. shelf < 200 is false (line 39, in find)
   Raises the chance of failure by 86.9 points or more:
     from 7.4% (1,399 of 18,858 runs) where it was sampled
     to 100.0% (71 of 71 runs) where it was seen true
   Explains 71 failures:
          71  index out of range at line 70

4. weigh(lines) returns == 0 (line 12, in main)
   Raises the chance of failure by 82.3 points or more:
     from 7.1% (139 of 1,968 runs) where it was sampled
     to 100.0% (37 of 37 runs) where it was seen true
   Explains 37 failures:
          37  division by zero at line 69

5. speed >= 6 is false (line 14, in main)
   Raises the chance of failure by 17.3 points or more:
     from 6.7% (134 of 2,009 runs) where it was sampled
     to 32.3% (40 of 124 runs) where it was seen true
   Explains 40 failures:
          35  failed check at line 75
           2  division by zero at line 69
           2  index out of range at line 70
           1  failed check at line 77

No suspect was seen true in 1,292 failures:
         624  index out of range at line 70
         338  failed check at line 75
         299  division by zero at line 69
          31  failed check at line 77

105 + 81 + 71 + 37 + 40 + 1,292 unexplained = 1,626 failures

Follow-up on lines 10, 12, 14, 17, 39, 62, 72:
10,000 runs: 9,183 passed and 817 failed.
Sampled 6,183,833 of 11,835,298 visits to 12 sites, in 14.3 bytes a run.
Each suspect is judged on the runs in which none above it was seen true.

1. find(item) returns < 0 (line 10, in main)
   Raises the chance of failure by 90.4 points or more:
     from 8.2% (817 of 10,000 runs) where it was sampled
     to 100.0% (396 of 396 runs) where it was seen true
   Explains 396 failures:
         391  index out of range at line 70
           5  division by zero at line 69
   Also predicted by:
       +90.4  shelf < 200 is false (line 39, in find)

2. weigh(lines) returns == 0 (line 12, in main)
   Raises the chance of failure by 92.7 points or more:
     from 4.4% (421 of 9,604 runs) where it was sampled
     to 100.0% (150 of 150 runs) where it was seen true
   Explains 150 failures:
         150  division by zero at line 69

3. charge(weight) returns < 0 (line 17, in main)
   Raises the chance of failure by 89.7 points or more:
     from 2.9% (271 of 9,454 runs) where it was sampled
     to 100.0% (52 of 52 runs) where it was seen true
   Explains 52 failures:
          52  out of steps at line 72
   Also predicted by:
       +89.7  luck == 0 is true (line 62, in charge)
       +89.7  answer < 0 is true (line 72, in deliver)

4. speed >= 6 is false (line 14, in main)
   Raises the chance of failure by 26.6 points or more:
     from 2.3% (219 of 9,402 runs) where it was sampled
     to 32.4% (203 of 626 runs) where it was seen true
   Explains 203 failures:
         202  failed check at line 75
           1  failed check at line 77

No suspect was seen true in 16 failures:
          16  failed check at line 77

396 + 150 + 52 + 203 + 16 unexplained = 817 failures

Verdicts on the first suspects:
1. answer < 0 is true (line 72, in deliver): same bug as follow-up suspect 3
2. find(item) returns < 0 (line 10, in main): confirmed as follow-up suspect 1
3. shelf < 200 is false (line 39, in find): same bug as follow-up suspect 1
4. weigh(lines) returns == 0 (line 12, in main): confirmed as follow-up suspect 2
5. speed >= 6 is false (line 14, in main): confirmed as follow-up suspect 4
[exit 0]

# The failures that missed their cause's one visit are now explained.
$ bugloc scan.asm --follow-up 5000
20,000 runs: 19,043 passed and 957 failed.
Sampled 999,702 of 40,000,000 visits to 2 sites, in 4.0 bytes a run.

1. c != 0 is false (line 4, in main)
   Raises the chance of failure by 82.0 points or more:
     from 4.8% (957 of 20,000 runs) where it was sampled
     to 100.0% (27 of 27 runs) where it was seen true
   Explains 27 failures:
          27  failed check at line 9

No suspect was seen true in 930 failures:
         930  failed check at line 9

27 + 930 unexplained = 957 failures

Follow-up on line 4:
5,000 runs: 4,756 passed and 244 failed.
Sampled 5,000,000 of 10,000,000 visits to 2 sites, in 3.0 bytes a run.

1. c != 0 is false (line 4, in main)
   Raises the chance of failure by 93.5 points or more:
     from 4.9% (244 of 5,000 runs) where it was sampled
     to 100.0% (244 of 244 runs) where it was seen true
   Explains 244 failures:
         244  failed check at line 9

244 + 0 unexplained = 244 failures

Verdicts on the first suspects:
1. c != 0 is false (line 4, in main): confirmed as follow-up suspect 1
[exit 0]

# A cache hit only looks guilty because failing runs are longer.
$ bugloc cache.asm --follow-up 5000
20,000 runs: 17,916 passed and 2,084 failed.
Sampled 958,687 of 4,794,214 visits to 2 sites, in 5.0 bytes a run.

1. h != 0 is true (line 8, in main)
   Raises the chance of failure by 2.8 points or more:
     from 10.4% (2,084 of 19,997 runs) where it was sampled
     to 13.4% (2,084 of 15,554 runs) where it was seen true
   Explains 2,084 failures:
       2,084  failed check at line 13

2,084 + 0 unexplained = 2,084 failures

Follow-up on line 8:
5,000 runs: 4,519 passed and 481 failed.
Sampled 593,765 of 1,187,530 visits to 2 sites, in 3.3 bytes a run.

No suspect was seen true in 481 failures:
         481  failed check at line 13

481 unexplained = 481 failures

Verdicts on the first suspects:
1. h != 0 is true (line 8, in main): not confirmed, true in 481 failing and 4,254 passing runs
[exit 0]

# Sampling this sparse blames an innocent title, since no run samples its site twice.
$ bugloc title.asm --one-in 1000 --runs 100000 --seed 2 --follow-up 20000
100,000 runs: 49,770 passed and 50,230 failed.
Sampled 657 of 598,368 visits to 2 sites, in 0.0 bytes a run.

1. kind != 0 is false (line 6, in main)
   Raises the chance of failure by 22.0 points or more:
     from 22.6% (82 of 363 runs) where it was sampled
     to 58.5% (38 of 65 runs) where it was seen true
   Explains 38 failures:
          38  division by zero at line 10

No suspect was seen true in 50,192 failures:
      50,192  division by zero at line 10

38 + 50,192 unexplained = 50,230 failures

Follow-up on line 6:
20,000 runs: 10,095 passed and 9,905 failed.
Sampled 65,270 of 120,635 visits to 2 sites, in 2.5 bytes a run.

No suspect was seen true in 9,905 failures:
       9,905  division by zero at line 10

9,905 unexplained = 9,905 failures

Verdicts on the first suspects:
1. kind != 0 is false (line 6, in main): not confirmed, true in 4,890 failing and 5,050 passing runs
[exit 0]
