# A rare branch or sign in a loop is blamed if it causes failures, and not otherwise.

# One record in 20,000 is bad, and a run reads 1,000.
$ bugloc scan.asm --one-in 1
20,000 runs: 19,043 passed and 957 failed.
Sampled 40,000,000 of 40,000,000 visits to 2 sites, in 7.0 bytes a run.

1. c != 0 is false (line 4, in main)
   Raises the chance of failure by 94.8 points or more:
     from 4.8% (957 of 20,000 runs) where it was sampled
     to 100.0% (957 of 957 runs) where it was seen true
   Explains 957 failures:
         957  failed check at line 9

957 + 0 unexplained = 957 failures
[exit 0]

$ bugloc scan.asm
20,000 runs: 19,043 passed and 957 failed.
Sampled 999,702 of 40,000,000 visits to 2 sites, in 4.0 bytes a run.

1. c != 0 is false (line 4, in main)
   Raises the chance of failure by 82.0 points or more:
     from 4.8% (957 of 20,000 runs) where it was sampled
     to 100.0% (27 of 27 runs) where it was seen true
   Explains 27 failures:
          27  failed check at line 9

No suspect was seen true in 930 failures:
         930  failed check at line 9

27 + 930 unexplained = 957 failures
[exit 0]

# The same with 20 records, and few runs.
$ bugloc short.asm --runs 500
500 runs: 479 passed and 21 failed.
Sampled 20,000 of 20,000 visits to 2 sites, in 5.0 bytes a run.

1. c != 0 is false (line 4, in main)
   Raises the chance of failure by 79.7 points or more:
     from 4.2% (21 of 500 runs) where it was sampled
     to 100.0% (21 of 21 runs) where it was seen true
   Explains 21 failures:
          21  failed check at line 9

21 + 0 unexplained = 21 failures
[exit 0]

# The bad record shows as a returned sign.
$ bugloc reader.asm --runs 2000 --one-in 1
2,000 runs: 1,902 passed and 98 failed.
Sampled 800,000 of 800,000 visits to 2 sites, in 7.1 bytes a run.

1. read() returns < 0 (line 3, in main)
   Raises the chance of failure by 91.2 points or more:
     from 4.9% (98 of 2,000 runs) where it was sampled
     to 100.0% (98 of 98 runs) where it was seen true
   Explains 98 failures:
          98  failed check at line 7

98 + 0 unexplained = 98 failures
[exit 0]

# The bad record is a second bug, behind a first.
$ bugloc two.asm --runs 3000 --one-in 1
3,000 runs: 2,626 passed and 374 failed.
Sampled 1,803,000 of 1,803,000 visits to 3 sites, in 9.0 bytes a run.
Each suspect is judged on the runs in which none above it was seen true.

1. mode != 0 is false (line 3, in main)
   Raises the chance of failure by 85.6 points or more:
     from 12.5% (374 of 3,000 runs) where it was sampled
     to 100.0% (289 of 289 runs) where it was seen true
   Explains 289 failures:
         289  failed check at line 12

2. c != 0 is false (line 7, in main)
   Raises the chance of failure by 92.4 points or more:
     from 3.1% (85 of 2,711 runs) where it was sampled
     to 100.0% (85 of 85 runs) where it was seen true
   Explains 85 failures:
          85  failed check at line 12

289 + 85 + 0 unexplained = 374 failures
[exit 0]

# The bad record fails only half of its runs, and other runs fail too.
$ bugloc half.asm --runs 4000 --one-in 1
4,000 runs: 3,716 passed and 284 failed.
Sampled 4,000,000 of 4,000,000 visits to 2 sites, in 7.1 bytes a run.

1. c != 0 is false (line 4, in main)
   Raises the chance of failure by 42.7 points or more:
     from 7.1% (284 of 4,000 runs) where it was sampled
     to 54.9% (207 of 377 runs) where it was seen true
   Explains 207 failures:
         200  failed check at line 9
           7  failed check at line 11

No suspect was seen true in 77 failures:
          77  failed check at line 11

207 + 77 unexplained = 284 failures
[exit 0]

# An innocent branch is seen taken in most failing runs, because they go round 100 times as often.
$ bugloc longer.asm --runs 5000 --one-in 1
5,000 runs: 4,461 passed and 539 failed.
Sampled 1,167,220 of 1,167,220 visits to 2 sites, in 5.3 bytes a run.

No suspect was seen true in 539 failures:
         539  failed check at line 12

539 unexplained = 539 failures
[exit 0]

# An innocent branch goes the same way at all 1,000 visits of a run.
$ bugloc steady.asm --runs 1000 --one-in 1
1,000 runs: 792 passed and 208 failed.
Sampled 2,000,000 of 2,000,000 visits to 2 sites, in 7.0 bytes a run.

No suspect was seen true in 208 failures:
         208  failed check at line 9

208 unexplained = 208 failures
[exit 0]
