# These show some of the limits that README.md lists.

# Two bugs with different signs of one call are one suspect, and only its crash lines show it.
$ bugloc lookup.asm --runs 5000
5,000 runs: 4,829 passed and 171 failed.
Sampled 5,000 of 5,000 visits to 1 site, in 2.0 bytes a run.

1. lookup() returns <= 0 (line 2, in main)
   Raises the chance of failure by 94.3 points or more:
     from 3.4% (171 of 5,000 runs) where it was sampled
     to 100.0% (171 of 171 runs) where it was seen true
   Explains 171 failures:
          94  failed check at line 4
          77  division by zero at line 3

171 + 0 unexplained = 171 failures
[exit 0]

# The cause is true in 95% of runs, so its rise is too small to count.
$ bugloc usual.asm
20,000 runs: 19,059 passed and 941 failed.
Sampled 20,000 of 20,000 visits to 1 site, in 2.0 bytes a run.

No suspect was seen true in 941 failures:
         941  failed check at line 5

941 unexplained = 941 failures
[exit 0]

# A run fails if a branch never goes one way, and that isn't a condition.
$ bugloc never.asm --runs 5000 --one-in 1
5,000 runs: 4,754 passed and 246 failed.
Sampled 300,000 of 300,000 visits to 2 sites, in 6.0 bytes a run.

No suspect was seen true in 246 failures:
         246  failed check at line 9

246 unexplained = 246 failures
[exit 0]

# Three visits don't fit a budget of 2, so each site gets one in 2, and a quarter of it goes unused.
$ bugloc thrift.asm --runs 4000 --budget 2
4,000 runs: 3,823 passed and 177 failed.
Sampled 6,018 of 12,000 visits to 3 sites, in 3.0 bytes a run.

1. size == 0 is true (line 3, in main)
   Raises the chance of failure by 91.3 points or more:
     from 4.8% (98 of 2,043 runs) where it was sampled
     to 100.0% (98 of 98 runs) where it was seen true
   Explains 98 failures:
          98  division by zero at line 11

No suspect was seen true in 79 failures:
          79  division by zero at line 11

98 + 79 unexplained = 177 failures
[exit 0]
