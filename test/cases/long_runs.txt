# A cause that only harms long runs is named, if passing runs that are about as long clear the length.

# A file has 2 or 100 records, and a run fails just when a long file has a certain header.
$ bugloc long.asm --one-in 1
20,000 runs: 17,949 passed and 2,051 failed.
Sampled 1,295,788 of 1,295,788 visits to 2 sites, in 5.3 bytes a run.

1. x != 0 is false (line 9, in main)
   Raises the chance of failure by 20.0 points or more:
     from 10.3% (2,051 of 20,000 runs) where it was sampled
     to 31.1% (2,051 of 6,604 runs) where it was seen true
   Explains 2,051 failures:
       2,051  failed check at line 15

2,051 + 0 unexplained = 2,051 failures
[exit 0]

$ bugloc long.asm --follow-up 5000
20,000 runs: 17,949 passed and 2,051 failed.
Sampled 647,195 of 1,295,788 visits to 2 sites, in 3.7 bytes a run.
Each suspect is judged on the runs in which none above it was seen true.

1. x != 0 is false (line 9, in main)
   Raises the chance of failure by 17.0 points or more:
     from 12.4% (2,051 of 16,536 runs) where it was sampled
     to 31.0% (1,030 of 3,322 runs) where it was seen true
   Explains 1,030 failures:
       1,030  failed check at line 15
   Also predicted by:
        +3.2  i < n is true (line 13, in main)

2. i < n is true (line 13, in main)
   Mostly predicts the failures of suspect 1.
   Raises the chance of failure by 1.9 points or more:
     from 7.4% (1,021 of 13,811 runs) where it was sampled
     to 9.4% (1,021 of 10,849 runs) where it was seen true
   Explains 1,021 failures:
       1,021  failed check at line 15

1,030 + 1,021 + 0 unexplained = 2,051 failures

Follow-up on lines 9, 13:
5,000 runs: 4,490 passed and 510 failed.
Sampled 314,980 of 314,980 visits to 2 sites, in 5.3 bytes a run.

1. x != 0 is false (line 9, in main)
   Raises the chance of failure by 18.8 points or more:
     from 10.2% (510 of 5,000 runs) where it was sampled
     to 30.5% (510 of 1,670 runs) where it was seen true
   Explains 510 failures:
         510  failed check at line 15

510 + 0 unexplained = 510 failures

Verdicts on the first suspects:
1. x != 0 is false (line 9, in main): confirmed as follow-up suspect 1
2. i < n is true (line 13, in main): not confirmed, true in 510 failing and 4,490 passing runs
[exit 0]

# The lengths vary, the header shows as a sign, and long files have more of the innocent comments.
$ bugloc varied.asm --one-in 1
20,000 runs: 18,665 passed and 1,335 failed.
Sampled 1,410,951 of 1,410,951 visits to 3 sites, in 7.4 bytes a run.

1. read(kind, i) returns > 0 (line 12, in main)
   Raises the chance of failure by 12.9 points or more:
     from 6.7% (1,335 of 20,000 runs) where it was sampled
     to 20.2% (1,335 of 6,604 runs) where it was seen true
   Explains 1,335 failures:
       1,335  failed check at line 21

1,335 + 0 unexplained = 1,335 failures
[exit 0]

# With few samples in a run the header's blame is withheld, and a follow-up names it.
$ bugloc faint.asm --one-in 30 --follow-up 3000
20,000 runs: 17,949 passed and 2,051 failed.
Sampled 25,785 of 772,180 visits to 2 sites, in 1.7 bytes a run.

No suspect was seen true in 2,051 failures:
       2,051  failed check at line 15

2,051 unexplained = 2,051 failures

Follow-up on line 9:
3,000 runs: 2,699 passed and 301 failed.
Sampled 57,540 of 115,080 visits to 2 sites, in 2.3 bytes a run.

1. x != 0 is false (line 9, in main)
   Raises the chance of failure by 18.5 points or more:
     from 10.0% (301 of 3,000 runs) where it was sampled
     to 30.6% (301 of 985 runs) where it was seen true
   Explains 301 failures:
         301  failed check at line 15

301 + 0 unexplained = 301 failures
[exit 0]
