# A recursion goes just as deep as README.md's count says.

# `main` takes 4 words and `down` 3, so the stack has room for down(21843) and no more.
$ bugloc edge.asm --runs 10 --one-in 1 --max-steps 1000000
10 runs: 5 passed and 5 failed.
Sampled 218,440 of 218,440 visits to 1 site, in 4.5 bytes a run.

No suspect was seen true in 5 failures:
           5  stack overflow at line 8

5 unexplained = 5 failures
[exit 0]
