# Reviews

## 2027-01-07, at 1b0ffe5
Two bugs were found.

Tried, with nothing wrong:
- 3,000 random programs against a separate interpreter, and 4,000 with damaged text.
- 3,000 random programs with `--follow-up-seed`. Each of the 725 follow-ups passed and failed as many
  runs as `--seed S --runs N`.
- 1,500 loops with an innocent flag, title, header or sign. Only headers that fill over a tenth of
  their loop were blamed, which README.md allows.
- The options' limits, odd files, keywords as names, 200,000 sites, 500 bugs and 5 million runs.

Loops with a real cause led to the first bug.

### Bug 1: a clear cause of a hang isn't named, even with every visit sampled and 5 million runs

    fn main()
      kind = input 10
      luck = input 10
      step = 1
    top:
      x = kind + seen
      if x != 0 goto plain   # false once, at the first record of 1 file in 10
      step = 9 - luck
      step = step / 9        # 0 in 9 of 10 such files, so the loop never ends
    plain:
      seen = 1
      i = i + step
      if i < 20 goto top

Run it with `--one-in 1`.

**Right answer:** `x != 0 is false (line 7, in main)` explains all 1,801 failures. It's true in every
failing run and in only 176 of the 18,199 passing ones, so it raises the chance of failure from 9% to
91%. Rule 8 of NOTES.md says that a clear cause is found however long its loop, with limits only where
sampling is sparse. README.md says that a cause that makes its loop longer "may need more `--runs`".

**What it did:** it named no suspect, and printed `1,801 unexplained = 1,801 failures`. It names none
with seeds 2 to 5, with `--runs 5000000` (449,583 unexplained), or with `--follow-up 20000 --watch 7` at
the default budget. Nor does it when 99 in 100 such files hang, at 200,000 runs.

The right answer is printed with `--one-in 1 --max-steps 2000`, though just as many runs fail. It's also
printed if those runs crash instead of hanging, or if every such file hangs.

### Bug 2: a recursion that fits the stack, by README.md's count, overflows it

    fn main()
      down(30000)
    fn down(n)
      if n < 1 goto done
      n = n - 1
      down(n)
    done:
      return n

Run it with `--runs 1 --max-steps 1000000`.

**Right answer:** the run passes. README.md says that a call takes a word for each variable and each
different number in the function's text. That's 2 for `down` (`n` and `1`), so about 60,000 of 65,536.

**What it did:** `stack overflow at line 6`. The deepest that passes is `down(21843)`, as if each call
took 3 words. This one is small, and the owner may prefer README.md's count to change.

### For the owner to decide
These follow the written rules, but could mislead or hurt a user.

1. **One bug can give a second, innocent suspect, which a follow-up confirms.** README.md's limits don't
   name this case. Runs of this program fail 1 time in 20 whatever `verbose` is:

       fn main()
         size = input 20
         verbose = input 2
         if verbose == 0 goto work
         if size == 0 goto work
         logged = 1
       work:
         x = 100 / size

   With `--follow-up 20000`, suspect 1 is rightly `size == 0 is true`. Suspect 2 is `verbose == 0 is
   true`, with 478 failures and no "Mostly predicts" line, and it's `confirmed`. It only stands out
   because the verbose runs' failures were set aside, so rule 4 allows it.
2. **A flag that only sets a loop's length is blamed in the same way, at the default budget.** Half of
   the runs go round 2 times and half 1,000, and 1 in 20 of either fails, for a cause that's tested in
   the loop. The flag is tested before the loop, and becomes suspect 2 with 433 failures. A follow-up
   clears it. README.md's limit on skew may cover this, but rule 3 names just such a flag.
3. **A cause that's true in most runs is never named.** If a branch is taken in 95% of runs, and 1 in
   20 of those fails and no others do, a million runs leave all 47,687 failures unexplained, and
   `--watch` doesn't help. Only NOTES.md gives the least rise that counts.
4. **A test of a loop's counter is confirmed,** though it does nothing, when the runs that go round most
   fail afterwards. README.md says so.
5. **A hang that the pilot misses breaks the budget.** With one hang in 5,000 runs, `--budget 2
   --max-steps 10000000` took 2,500 samples a run. README.md says so.
6. **`--follow-up-seed 1` is refused at the default `--seed`,** though the ticket allows any seed. That's
   the open question in NOTES.md.

## 2027-01-07, a second review, at cbac011
One bug was found. The code hasn't changed since the review above, so its two bugs still stand.

Tried, with nothing wrong:
- 2,500 random programs at `--one-in 1`, with a follow-up, against a separate count of their runs. The
  numbers of runs and the crash lines matched for all 972 suspects, as did the 4 `not confirmed` counts.
- 10,000 small batches with no cause, where nearly all runs pass or nearly all fail. One blamed anything.
- About 1,300 loops, helpers and recursions with an innocent condition beside a bug that has no sign.
  None that's the same at every visit of a run was blamed.
- A program read from a pipe or a link, cut short at each line, given twice, or with CR LF or a byte
  order mark. Odd file names, the command's own output as its input, and a full disk.

Of 1,200 programs with a real cause, 30 didn't name it. All 30 also had a bug with no sign, which in 29
changed the loop's length, and all but one were sampled sparsely. Varying that length led to this bug.

### Bug 3: the cause of a crash isn't named if it only does harm in long runs

    fn main()
      kind = input 3
      n = input 10
      n = n / 7
      n = n * 98
      n = n + 2              # 3 files in 10 have 100 records, and the rest 2
    top:
      x = kind + i
      if x != 0 goto plain   # false once, at the header of 1 file in 3
      wide = 1
    plain:
      i = i + 1
      if i < n goto top
      used = wide * n
      check used < 50        # a long file with that header overflows

Run it with `--one-in 1`.

**Right answer:** `x != 0 is false (line 9, in main)` explains all 2,051 failures. It raises the chance
of failure from 10.3% (2,051 of 20,000) to 31.1% (2,051 of 6,604). The failing runs' longer loops can't
account for that: every long run with the header fails, and all 4,152 long runs without it pass. Rule 8
of NOTES.md says that a clear cause is found however long its loop, with limits only where sampling is
sparse. README.md says that a condition that's true at just one visit "still counts in full".

**What it did:** it named no suspect, and printed `2,051 unexplained = 2,051 failures`. It names none
with seeds 2 to 5, or with `--runs 5000000` (499,434 unexplained). At the default budget, it gives all
2,051 to `i < n is true`, though that's true in every run. `--follow-up 20000 --watch 9` then clears that
suspect, and names no other.

The right answer is printed if line 13 is `if i < 100 goto top`, though just the same runs fail.

This looks like bug 1, so try a fix for either on both. But nothing hangs here, the cause doesn't change
its loop's length, and the program has just one bug, so README.md's lines on hangs and on causes that
lengthen their loops don't cover it.

### For the owner to decide
These follow the written rules, and are numbered on from the list above.

7. **Two bugs that are told apart by one call's sign become one suspect.** With `r = lookup()`, where -1
   and 0 each come back 1 time in 50, `x = 100 / r` and `check r >= 0` are separate bugs. The one suspect
   is `lookup() returns <= 0`, with 398 and 397 failures, and a follow-up confirms it. Only its crash
   lines show that there are two. README.md only warns of this for a suspect that's true in most runs.
8. **A failure that comes of something never happening has no suspect.** If a branch that's taken 1 time
   in 10 sets `ready` in a loop of 30 rounds, and `check ready == 1` follows, a million runs at
   `--one-in 1` leave all 42,488 failures unexplained. "Never true in this run" isn't a condition, and
   README.md's limits don't say so.
9. **One branch over the budget halves the samples.** With 50 branches that are each visited once, all
   993 failures of a clear cause are explained. With 51, a run takes 25 samples of its budget of 50, and
   514 are unexplained.
10. **Many bugs in a large program are slow at `--one-in 1`.** With 100,000 runs on four cores, 50 bugs
    among 5,000 branches take 34 seconds, against 9 if no run fails. With 1,000 branches that are all
    bugs, it's 84 seconds against 2, and with 3,000 it hadn't finished after 200. Few programs have so many.
