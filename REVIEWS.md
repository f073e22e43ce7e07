# Reviews

## 2027-01-07, at 1b0ffe5
Two bugs were found.

Tried, with nothing wrong:
- 3,000 random programs against a separate interpreter, and 4,000 with damaged text.
- 3,000 random programs with `--follow-up-seed`. Each of the 725 follow-ups passed and failed as many
  runs as `--seed S --runs N`.
- 1,500 loops with an innocent flag, title, header or sign. Only headers that fill over a tenth of
  their loop were blamed, which README.md allows.
- The options' limits, odd files, keywords as names, 200,000 sites, 500 bugs and 5 million runs.

Loops with a real cause led to the first bug.

### Bug 1: a clear cause of a hang isn't named, even with every visit sampled and 5 million runs

    fn main()
      kind = input 10
      luck = input 10
      step = 1
    top:
      x = kind + seen
      if x != 0 goto plain   # false once, at the first record of 1 file in 10
      step = 9 - luck
      step = step / 9        # 0 in 9 of 10 such files, so the loop never ends
    plain:
      seen = 1
      i = i + step
      if i < 20 goto top

Run it with `--one-in 1`.

**Right answer:** `x != 0 is false (line 7, in main)` explains all 1,801 failures. It's true in every
failing run and in only 176 of the 18,199 passing ones, so it raises the chance of failure from 9% to
91%. Rule 8 of NOTES.md says that a clear cause is found however long its loop, with limits only where
sampling is sparse. README.md says that a cause that makes its loop longer "may need more `--runs`".

**What it did:** it named no suspect, and printed `1,801 unexplained = 1,801 failures`. It names none
with seeds 2 to 5, with `--runs 5000000` (449,583 unexplained), or with `--follow-up 20000 --watch 7` at
the default budget. Nor does it when 99 in 100 such files hang, at 200,000 runs.

The right answer is printed with `--one-in 1 --max-steps 2000`, though just as many runs fail. It's also
printed if those runs crash instead of hanging, or if every such file hangs.

### Bug 2: a recursion that fits the stack, by README.md's count, overflows it

    fn main()
      down(30000)
    fn down(n)
      if n < 1 goto done
      n = n - 1
      down(n)
    done:
      return n

Run it with `--runs 1 --max-steps 1000000`.

**Right answer:** the run passes. README.md says that a call takes a word for each variable and each
different number in the function's text. That's 2 for `down` (`n` and `1`), so about 60,000 of 65,536.

**What it did:** `stack overflow at line 6`. The deepest that passes is `down(21843)`, as if each call
took 3 words. This one is small, and the owner may prefer README.md's count to change.

### For the owner to decide
These follow the written rules, but could mislead or hurt a user.

1. **One bug can give a second, innocent suspect, which a follow-up confirms.** README.md's limits don't
   name this case. Runs of this program fail 1 time in 20 whatever `verbose` is:

       fn main()
         size = input 20
         verbose = input 2
         if verbose == 0 goto work
         if size == 0 goto work
         logged = 1
       work:
         x = 100 / size

   With `--follow-up 20000`, suspect 1 is rightly `size == 0 is true`. Suspect 2 is `verbose == 0 is
   true`, with 478 failures and no "Mostly predicts" line, and it's `confirmed`. It only stands out
   because the verbose runs' failures were set aside, so rule 4 allows it.
2. **A flag that only sets a loop's length is blamed in the same way, at the default budget.** Half of
   the runs go round 2 times and half 1,000, and 1 in 20 of either fails, for a cause that's tested in
   the loop. The flag is tested before the loop, and becomes suspect 2 with 433 failures. A follow-up
   clears it. README.md's limit on skew may cover this, but rule 3 names just such a flag.
3. **A cause that's true in most runs is never named.** If a branch is taken in 95% of runs, and 1 in
   20 of those fails and no others do, a million runs leave all 47,687 failures unexplained, and
   `--watch` doesn't help. Only NOTES.md gives the least rise that counts.
4. **A test of a loop's counter is confirmed,** though it does nothing, when the runs that go round most
   fail afterwards. README.md says so.
5. **A hang that the pilot misses breaks the budget.** With one hang in 5,000 runs, `--budget 2
   --max-steps 10000000` took 2,500 samples a run. README.md says so.
6. **`--follow-up-seed 1` is refused at the default `--seed`,** though the ticket allows any seed. That's
   the open question in NOTES.md.
