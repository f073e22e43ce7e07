# bugloc

A statistical bug locator. It runs a program thousands of times on an invented machine, samples a few
branch directions and signs of returned values from each run, and ranks the conditions that best
predict each separate bug.

    stet build -o tmp/bugloc
    tmp/bugloc                                       # the built-in shop, which has five planted bugs
    tmp/bugloc examples/shop.asm --runs 100000       # the same program, read from a file
    tmp/bugloc --one-in 100                          # sample one visit in 100 everywhere
    tmp/bugloc --one-in 10 --follow-up 10000         # then look closely at the promising sites
    tmp/bugloc --follow-up 10000 --watch 26          # and at line 26 too
    tmp/bugloc --follow-up 10000 --follow-up-seed 2  # follow up on the runs of another seed
    tmp/bugloc --help

Part of what the first run prints:

    20,000 runs: 18,374 passed and 1,626 failed.
    Sampled 953,218 of 23,742,201 visits to 12 sites, in 22.2 bytes a run.
    …
    1. find(item) returns < 0 (line 10, in main)
       Raises the chance of failure by 91.1 points or more:
         from 8.1% (1,626 of 20,000 runs) where it was sampled
         to 100.0% (785 of 785 runs) where it was seen true
       Explains 785 failures:
             777  index out of range at line 70
               8  division by zero at line 69
       Also predicted by:
           +84.3  shelf < 200 is false (line 39, in find)
    …
    785 + 331 + 105 + 376 + 29 unexplained = 1,626 failures

It exits with 0 whether or not it finds bugs, 1 for a mistake in the program's text, and 2 for a wrong
option or a file that can't be read. On four cores, a million runs of the shop take about 3 seconds
and 150 MB. Every report is kept, so memory limits `--runs` long before its stated maximum does.

## How it works
1. **Sample.** Each branch, and each call whose value is kept, is a *site* with its own random
   countdown. A pilot of up to 1,000 runs shares a `--budget` of samples among the sites, so hot loops
   are sampled rarely and quiet sites often. A hang or a long loop that the pilot never meets can
   take the runs far over that budget.
2. **Score.** A condition's rise is the chance of failure in runs where it was seen true, less that in
   runs where its site was sampled at all. The ranking uses the low end of that estimate, and drops
   rises that could be luck, or could come from failing runs going round a loop more often. A
   condition that's true at just one visit of a long loop still counts in full. So does one that only
   harms long runs, if passing runs that went round about as often show that length can't account for
   it. Runs that spend little time in a loop often miss its sites, so a rise is also dropped if those
   runs could account for it.
3. **Set aside.** The best condition becomes a suspect, the runs in which it was seen true are set
   aside, and the rest are scored again, until no condition deserves blame.

The ranking never looks at where a run crashed, so the crash lines are a second opinion. A suspect
predicts a bug, and needn't be its cause. With very sparse sampling, as with `--one-in 100`, most
failures never sample their suspect and stay unexplained, and one bug can get several suspects.

A suspect that didn't deserve blame in its batch's first round keeps its place, its rise and its
failures, but has a warning:

    2. verbose == 0 is true (line 4, in main)
       Stands out only once earlier suspects' runs are set aside.
       Raises the chance of failure by 2.2 points or more:

It may be a hidden bug, or just the runs in which an earlier suspect couldn't be seen, as when that
one is only tested in verbose runs. The reports can't tell which, and nor can a follow-up.

Loops have these limits:
- A crash inside a loop may be put down to "the loop goes on", since the failing runs never see it end.
- A condition that depends on how far its loop has got, such as a test of the counter or a hit in a
  cache that's filling, may be blamed when failing runs go round more or less often. For runs
  that leave early, it has to be true at over about a tenth of a run's visits, as a long header is.
  One that's true just once, such as a title or the loop's ending, is only blamed that way within the
  limits below.
- If sampling is so sparse that no run samples a site twice, as with 5 rounds at `--one-in 1000`, the
  reports can't tell a loop from a site that's visited once. A title may then be blamed for an early
  crash. Denser sampling clears it.
- With sparse sampling, a real cause can look like such a title, and go unnamed. If it fails all of its
  runs, more `--runs` finds it. If it fails only some, and is true at under a tenth of a run's visits,
  it may take denser sampling, and `--one-in 1` withholds nothing for an early exit. That happens when:
  - it cuts its loop short, and a commoner, unexplained bug also stops runs before that loop
  - or it's true several times in a passing run, but stops a failing run at the first, so that it's
    seen true in no larger a part of the failing runs.
- A condition that changes how long its loop is can skew which runs get sampled. That's allowed for
  by an estimate, which can go wrong where the short runs are hardly ever sampled, or are mixed with
  far longer ones. An innocent condition may then be blamed, or a cause that fails only some of its
  runs go unnamed. So may a cause whose runs are nearly the only ones long enough to be sampled. At
  `--one-in 1` there's no skew.
- A few samples say little about how long a run was. So a cause that only harms long runs may go
  unnamed if those take only a few samples of its site. Its blame is then withheld, or it gives no
  lead, and a follow-up that watches the site can name it.
- Where no passing run is nearly as long as the failing ones, as in a hang, those had far more chances
  to see an innocent condition true. If they go round 100 times as often, a cause that's true just once
  has to be true in over 100 times as large a part of them. So one that's true in every hang, but in 1
  passing run in 100 too, goes unnamed. More `--runs` don't lift that limit, and nor do `--one-in 1` or
  `--watch`. A lower `--max-steps` can, as 2,000 does for test/programs/hang.asm, so long as the
  passing runs still finish. More runs only help a cause that's rarer than that in the passing runs.

## Which bug a condition goes with
When a batch's suspects are all known, each condition has a *gain* at each of them. That's the share of
the runs that saw it true whose failure went to that suspect, less the same share among all the runs
that sampled its site. It counts all of the batch's runs, set aside or not, and below zero counts as
zero. The condition has a gain at the unexplained failures in the same way.

It *goes with* suspect K if it deserved blame in K's round, and its gain at K is over half of the sum
of its gains. Exactly half isn't enough, nothing is rounded, and crash lines play no part. So it goes
with one suspect or with none, and that decides three things:
- **Runners-up.** "Also predicted by" lists the best conditions that go with the suspect, even one
  that's a later suspect. There are up to three, each from a different site and none from the
  suspect's. They're ordered by their rise in its round, which is the number shown.
- **A suspect that goes with an earlier one** keeps its place and its failures, and says so:

      2. charge(weight) returns < 0 (line 17, in main)
         Mostly predicts the failures of suspect 1.
         Raises the chance of failure by 58.8 points or more:

- **The verdict** `same bug`, in a follow-up.

The reports can't always settle which bug is which:
- A suspect with that line may be the earlier bug again, or a second bug that shares a sign with it.
- A suspect that's true in most runs can take in a separate bug. It may take most of that bug's
  failures, and then that bug's conditions may go with it.
- A sign that's shared evenly by several bugs may go with none.
- With sparse sampling, most of a condition's failures may stay unexplained. It then goes with none,
  so two suspects without that line may still be one bug. A follow-up can show that.

## Following up
`--follow-up N` prints the usual summary, and then makes the N runs that a larger `--runs` would have
added. They sample every visit to the *watched* sites, whatever the budget, and none to any other.
The watched sites are those of:
- each first suspect, and each runner-up printed under it
- each condition whose blame was withheld, in any round, only because of its site's sampling rate and
  the runs that missed it
- each `--watch LINE`, which may be repeated. It needs `--follow-up`, and a line that has a branch or
  a kept call.

If there are none, it prints `Nothing to follow up.` Otherwise a second summary covers just the new
runs, with only the watched sites' conditions as candidates. Then each first suspect gets a verdict:

    Verdicts on the first suspects:
    1. answer < 0 is true (line 72, in deliver): same bug as follow-up suspect 3
    2. find(item) returns < 0 (line 10, in main): confirmed as follow-up suspect 1
    …

It's the first of these that fits:

| Verdict | Means |
|-|-|
| `confirmed as follow-up suspect K` | That's the very same condition. If K has the warning, this ends `, but only once earlier suspects' runs are set aside` |
| `same bug as follow-up suspect K` | It goes with K in the follow-up |
| `not confirmed, true in 481 failing and 4,254 passing runs` | Neither. The counts are over all the follow-up's runs. It may still be guilty, since the runs may be too few, or several bugs may share it |

**Other runs.** With `--follow-up-seed S`, the follow-up makes the runs of `--seed S --runs N` instead,
with the same `--max-steps`. So you can retry a `not confirmed` on other runs, keep the follow-up's
runs fixed while you vary the first batch, or look at them again later with `--one-in 1`. The first
summary and the watched sites don't change, and the heading names the seed:

    Follow-up on lines 3, 7, with seed 2:

S has the range of `--seed`, and needs `--follow-up`. **It must differ from `--seed`, which is 1 by
default,** or the follow-up would repeat the first batch's runs, and could confirm a suspect by the
very luck that got it blamed. That's a wrong option, as is the very rare other seed whose runs overlap
the first batch's. With no site to watch, no runs are made, so no seed is refused.

**What it lifts.** At the watched sites, it's as good as `--one-in 1`:
- No failure stays unexplained for having missed its suspect, so the counts show which bug costs most.
- One bug no longer gets several suspects just because different runs sampled different sites.
- Nothing is withheld, so a real cause that looked like a title, or like skew, can be named.
- A title, a header or a flag is no longer blamed because short runs missed its site, nor a cache hit
  because only long runs happened to sample one.

**What it doesn't.** A cause that gave no lead at all isn't watched, unless you `--watch` it. A crash
may still be put down to "the loop goes on", and a condition that really is true more often in failing
runs, such as a test of the counter, may be confirmed though it isn't the cause. A rare cause still
needs enough runs.

**What it costs.** The budget doesn't apply, so a watched hot loop takes a sample at every visit, which
a real app might not afford. `--one-in 10 --follow-up 10000` watches the shop's search, and takes about
620 samples a run, where the default budget is 50. Here that costs little: watching four of the shop's
hot sites takes about 30% longer than watching a quiet one, and an empty loop about 55% longer. A report
only keeps counts, so a watched site adds a few bytes to it, however hot it is. The first batch's
reports are freed before the follow-up begins.

## The machine
A program has one instruction on each line, and starts at `fn main()`. Put spaces around operators.
`a`, `b` and `i` below are variables or numbers, and `#` starts a comment.

| Write | For |
|-|-|
| `fn f(x, y)` | A function, up to the next `fn`. Its variables are its own, and start at 0 |
| `array cells[64]` | An array that all functions share, which starts each run as zeros |
| `x = a`, `x = a + b` | Wrapping 64-bit arithmetic, with `+ - * / % & ^` and `\|` |
| `x = cells[i]`, `cells[i] = a` | Reading and writing an array |
| `x = input a` | A random input from 0 to a - 1 |
| `top:`, `goto top` | A label, and a jump within the function |
| `if a < b goto top` | A branch, with `< <= == != >= >`. Its direction is sampled |
| `x = f(a, b)`, `f(a, b)` | A call. The sign of the value is sampled if it's kept |
| `return a`, `return` | Returning a, or 0 |
| `check a < b` | Failing the run unless that holds |

A run passes if main returns. It fails on a bad index, a division by zero, a failed check, an `input`
below 1, a full stack, or after `--max-steps` instructions. The arrays have 65,536 words in all, and
so does the stack. Each call that hasn't returned, including `main`, takes a word of it for each of
the function's variables and parameters, and for each different number in its instructions. The number
0 always counts as one of those, whether or not it's written. So a function that has just `n` and `1`
takes 3 words. Reaching the end of a function counts as a `return` instruction.

## What's proved
These hold for any reports, whenever the command gets as far as printing. A *report* has one run's
samples and how it ended. A *round* is one search for a suspect, among the runs in which no earlier
suspect was seen true. The *scoring*, in src/evidence.stet, decides what deserves blame in a round.
It isn't proved that the scoring names a real cause, or clears an innocent condition.

**Samples**
- A visit is sampled just when its site's countdown has run out. It's counted once, with the site and
  outcome that the machine gave. A report has just the samples taken since the last report.
- A site that's given a rate of one in 1 has every visit sampled, in every run.
- Reading a report gives back just the samples that were packed into it.

**Blame**
- Every condition is scored on a true count of the round's runs. A run that didn't sample its site is
  in none of its counts. The scoring is also told the site's rate, and the true numbers of failing and
  passing runs that missed it.
- That rate and those numbers can only withhold blame. They never give it, or change a rise, and they
  withhold none at a site that's sampled at every visit, or that no run of the round sampled twice.
- At each site that's being sampled, both directions of a branch, or all six signs of a kept value, are
  candidates, and nothing else is. The first batch's rates leave no site out. Each suspect has the best
  score of its round, and a tie goes to the earlier site and then the narrower condition. The search
  ends only when the scoring blames no candidate.
- In a suspect's round, the runs that saw it true fail more often than all that sampled its site. So a
  condition gets no blame if every run that sampled its site saw it true, or if no passing run sampled
  that site. Over the whole batch, a later suspect's runs may fail no more often than any others.
- A suspect is marked for the warning just when it didn't deserve blame in its batch's first round, so
  the first suspect never is. Printing the warning is only tested.

**Failures**
- Each failing run goes to the first suspect that its own report saw true, and is unexplained just
  when it saw none. No passing run is in either list, and every suspect explains a failure.
- The summary's first line has the real numbers of passing and failing reports. Its last line has each
  suspect's failures and the unexplained ones, and its total is their sum and the first line's number.
- A list of crash lines has one line for each way that its runs crashed, with the right count, and
  they add up to the number of those runs.

**Which bug a condition goes with**
- A condition goes with a suspect just when it deserved blame in that round, and has over half of its
  gains there, by an exact count of all the batch's reports. So it goes with one suspect at most.
- If a condition goes with a suspect, that suspect's failures are commoner in the runs that saw the
  condition true than in all that sampled the condition's site.
- A suspect's runners-up all go with it, and have their rises in its round, best first. There are up
  to three, each from a different site and none from the suspect's. Any other that goes with it is
  at the suspect's site, or is no better than the one listed for its site, or than all three.

**Follow-up**
- The watched sites are just those of the first suspects, their runners-up, the conditions whose blame
  was withheld in any round, and `--watch`. No runs are made if there are none.
- The simulation is asked for N runs with the same limit on steps. They're the first of the follow-up's
  own seed if it's given one, and otherwise start where the first batch ended, with the same seed.
  That choice doesn't change the watched sites, and it never asks for the same run of the same seed as
  the first batch did.
- Its failures add up to its own total, and it blames only watched sites.
- Each first suspect gets one verdict, in order: the first in the table above that fits the follow-up,
  with the right counts. It's only confirmed as follow-up suspect K, or called the same bug as K, if it
  deserved blame in K's round. A confirmation is marked for the warning just when it didn't deserve
  blame in the follow-up's first round.

## What's only tested
- The scoring. It's proved that a suspect's runs failed more often in the reports, but luck or skewed
  sampling can do that for an innocent condition. That the scoring clears those, that it blames real
  causes, and that its estimate is right are only tested. Its limits are tested on worked examples.
  It doesn't clear an innocent condition that only stands out once earlier suspects' runs are set aside,
  which just gets the warning.
- The rest of the summary: that each list of crash lines stands under the right heading, and the
  numbers in those headings, are read back from drawn summaries. So are the "Mostly predicts" lines,
  the warnings and the printed runners-up, with the order of their ties. The percentages and the
  conditions' words are tested on worked examples, as is that the command prints it all.
- That the machine tells the sampler what really happened, that each run ends with one report, that
  the ranking is given the rates that the sampler used, and that sites are numbered in order of line.
- That a follow-up's runs are those of a larger `--runs`, or of `--seed S --runs N`, with every visit to
  a watched site and none to any other, so that each failure goes to the first suspect that was really
  true in it. That the first summary doesn't change, that `--watch` finds its line's site, and the
  follow-up's printed words.
- That `--follow-up-seed` reaches the follow-up, that a different seed whose runs overlap the first
  batch's is refused too, and that no seed is refused without an overlap.
- That the countdowns are fair, keep to the budget and change no run, and that a seed gives the same
  answer on one core as on many.
- That a clear cause is found in a loop of any length, on drawn reports and on example programs, unless
  no passing run is nearly as long as its failing ones, which is the limit on hangs above. That three
  are found in turn, as branches or signs, with one visit in 10 sampled. With one in 4 or 50, a cause
  is found if it cuts its loop short at once, if a commoner bug stops runs before the loop, or both.
  With one in 4 or 30, a flag that causes failures is found though it changes its loop's length.
  With one in 1 or 2, a branch or a sign that only harms long runs is found, even if their lengths vary.
- That luck blames an innocent condition in about 1 round in 100 at most, even if failing runs go
  round its loop more or less often. That's counted for conditions that are true at random, for a
  whole run, in bursts, periodically and once in a run. It's counted for branches and for signs, with
  full and sparse sampling, and in the round after a real suspect. It's also counted for a title in
  drawn loops that failing runs leave early, where other runs may skip the loop or crash before it,
  for a flag that changes the length of the failing runs or the passing ones, and where failing runs
  are just a little longer than the longest passing ones.
- The assembler and the machine, and that the built program finds the bugs planted in the shop and in
  a program with 50 of them.

It isn't proved that the command ends, or that it never panics. Indexes and sums that the compiler
couldn't prove safe are checked at run time.
