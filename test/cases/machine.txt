# The machine works as README.md says.

# `main` takes 4 words and `down` 3, so the stack has room for down(21843) and no more.
$ bugloc edge.asm --runs 10 --one-in 1 --max-steps 1000000
10 runs: 5 passed and 5 failed.
Sampled 218,440 of 218,440 visits to 1 site, in 4.5 bytes a run.

No suspect was seen true in 5 failures:
           5  stack overflow at line 8

5 unexplained = 5 failures
[exit 0]

# Division rounds toward zero, sums wrap and arrays start as zeros, so only the last `input` fails.
$ bugloc sums.asm --runs 400
400 runs: 312 passed and 88 failed.
Sampled 400 of 400 visits to 1 site, in 2.0 bytes a run.

1. count(at) returns == 0 (line 16, in main)
   Raises the chance of failure by 73.6 points or more:
     from 22.0% (88 of 400 runs) where it was sampled
     to 100.0% (88 of 88 runs) where it was seen true
   Explains 88 failures:
          88  input from an empty range at line 17

88 + 0 unexplained = 88 failures
[exit 0]
