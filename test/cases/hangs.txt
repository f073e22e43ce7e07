# The cause of a hang is only named if its lead outlasts the hang's extra rounds, as README.md says.

# One file in 10 has a header, and in 9 of 10 such files the loop never ends. A lower limit on steps
# names the header.
$ bugloc hang.asm --runs 2000 --one-in 1 --max-steps 2000
2,000 runs: 1,841 passed and 159 failed.
Sampled 200,522 of 200,522 visits to 2 sites, in 5.2 bytes a run.

1. x != 0 is false (line 7, in main)
   Raises the chance of failure by 74.5 points or more:
     from 8.0% (159 of 2,000 runs) where it was sampled
     to 87.8% (159 of 181 runs) where it was seen true
   Explains 159 failures:
         159  out of steps at line 6

159 + 0 unexplained = 159 failures
[exit 0]

# At the default limit, neither more runs nor a closer look names it.
$ bugloc hang.asm --runs 2000 --one-in 1
2,000 runs: 1,841 passed and 159 failed.
Sampled 6,433,322 of 6,433,322 visits to 2 sites, in 5.3 bytes a run.

No suspect was seen true in 159 failures:
         159  out of steps at line 6

159 unexplained = 159 failures
[exit 0]

$ bugloc hang.asm --runs 50000 --one-in 1
50,000 runs: 45,563 passed and 4,437 failed.
Sampled 179,293,646 of 179,293,646 visits to 2 sites, in 5.4 bytes a run.

No suspect was seen true in 4,437 failures:
       4,437  out of steps at line 6

4,437 unexplained = 4,437 failures
[exit 0]

$ bugloc hang.asm --follow-up 2000 --watch 7
20,000 runs: 18,199 passed and 1,801 failed.
Sampled 1,211,897 of 72,764,358 visits to 2 sites, in 1.6 bytes a run.

No suspect was seen true in 1,801 failures:
       1,801  out of steps at line 6

1,801 unexplained = 1,801 failures

Follow-up on line 7:
2,000 runs: 1,827 passed and 173 failed.
Sampled 3,496,367 of 6,992,734 visits to 2 sites, in 2.3 bytes a run.

No suspect was seen true in 173 failures:
         173  out of steps at line 6

173 unexplained = 173 failures
[exit 0]

# That's because this gives reports of the same kind, and its branch is innocent.
$ bugloc twin.asm --runs 2000 --one-in 1
2,000 runs: 1,835 passed and 165 failed.
Sampled 6,673,070 of 6,673,070 visits to 2 sites, in 5.3 bytes a run.

No suspect was seen true in 165 failures:
         165  out of steps at line 7

165 unexplained = 165 failures
[exit 0]
