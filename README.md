# bugloc

bugloc finds the bugs in a program that only fails now and then. It runs the program thousands of times
on an invented machine, and keeps just a few observations from each run, as an app in the field could
afford to. It then names the condition that best predicts each separate bug.

## An example
This program, examples/depot.asm, handles one order. `input 50` gives a random number from 0 to 49, and
a run fails if a `check` is false.

```
array stock[30]

fn main()
  shelf = find()
  count = stock[shelf]    # BUG 1: the item may not be on any shelf
  lines = input 50
  if lines == 0 goto pay
  weight = lines * 5
pay:
  rate = 1000 / weight    # BUG 2: an empty order weighs nothing
  label = input 500
  check label != 77       # BUG 3: nothing hints at this one

fn find()
  item = input 32
  if item < 30 goto found
  return -1
found:
  return item
```

Build the command and run it, from the top of the project:

```
stet build -o tmp/bugloc
tmp/bugloc examples/depot.asm
```

It prints this:

```
20,000 runs: 18,345 passed and 1,655 failed.
Sampled 58,741 of 58,741 visits to 3 sites, in 5.9 bytes a run.
Each suspect is judged on the runs in which none above it was seen true.

1. lines == 0 is true (line 7, in main)
   Raises the chance of failure by 96.7 points or more:
     from 2.1% (396 of 18,741 runs) where it was sampled
     to 100.0% (356 of 356 runs) where it was seen true
   Explains 356 failures:
         356  division by zero at line 10

2. find() returns < 0 (line 4, in main)
   Raises the chance of failure by 93.0 points or more:
     from 6.6% (1,299 of 19,644 runs) where it was sampled
     to 100.0% (1,259 of 1,259 runs) where it was seen true
   Explains 1,259 failures:
       1,259  index out of range at line 5
   Also predicted by:
       +93.0  item < 30 is false (line 16, in find)

No suspect was seen true in 40 failures:
          40  failed check at line 12

356 + 1,259 + 40 unexplained = 1,655 failures
```

- The first two lines count the runs and the observations. A *site* is a branch, or a call whose value
  is kept, and a *sample* records what happened at one visit to a site. This program is so small that
  every visit was sampled.
- Each numbered entry is a *suspect*, which is the condition that best predicts one bug. A *condition*
  says which way a branch went, or whether a call returned `<`, `==`, `>`, `<=`, `!=` or `>=` 0.
- Of the runs that sampled line 7, 2.1% failed, and of those in which `lines == 0` was seen true, all
  failed. The suspect's *rise*, 96.7 points, is a cautious estimate of that difference.
- The *crash lines* under "Explains" say how the suspect's failing runs ended. The ranking never looks
  at them, so they're a second opinion on whether the suspect stands for one bug.
- "Also predicted by" lists the *runners-up*, which are other signs of the same bug, with their rises.
  Here the runner-up shows why `find` returned -1.
- No condition hints at the third bug, so its 40 failures are *unexplained*. The last line accounts for
  every failure once.

## Running it

    tmp/bugloc                                       # the built-in shop, which has five planted bugs
    tmp/bugloc examples/shop.asm --runs 100000       # the same program, read from a file
    tmp/bugloc --budget 10                           # take about 10 samples a run, and not 50
    tmp/bugloc --one-in 100                          # sample one visit in 100 everywhere
    tmp/bugloc --one-in 10 --follow-up 10000         # then look closely at the promising sites
    tmp/bugloc --follow-up 10000 --watch 26          # and at line 26 too
    tmp/bugloc --follow-up 10000 --follow-up-seed 2  # follow up on the runs of another seed
    tmp/bugloc --help

The command exits with 0 whether or not it finds bugs, 1 for a mistake in the program's text, and 2 for
a wrong option or a file that can't be read. [Limits](#limits) says what to try when an answer looks
wrong or names nothing.

## How it works
1. **It samples.** Each site has its own random countdown, which picks one visit in so many. That's the
   site's *rate*. A *pilot* of up to 1,000 runs sets the rates by sharing the `--budget` of samples among
   the sites, so hot loops are sampled rarely and quiet sites often. Each run leaves a *report*, which
   has its samples and how it ended. If a run didn't sample a site, its conditions are unknown there.
2. **It scores each condition.** The rise is the chance of failure in the runs where the condition was
   seen true, less that in the runs where its site was sampled at all. The scoring uses the low end of
   that estimate. A condition *deserves blame* unless its rise is tiny, could be luck, or could come
   from failing runs going round a loop more often. One that's true at just one visit of a long loop
   still counts in full. So does one that only harms long runs, if passing runs that went round about
   as often show that length can't account for it.
3. **It allows for the sampling.** Runs that spend little time in a loop often miss its sites, and a few
   samples say little about a run's length. If that could account for a rise, the condition's blame is
   *withheld*. It then doesn't deserve blame, and isn't printed.
4. **It sets runs aside.** The best condition becomes a suspect, the passing and failing runs in which
   it was seen true are set aside, and the rest are scored again. Each such search for one suspect is a
   *round*. The rounds end when no condition deserves blame.

A *batch* is a set of runs that's ranked together and gets one summary. There's one batch, unless you
ask for a follow-up.

A suspect that didn't deserve blame in its batch's first round keeps its place, its rise and its
failures, but has a warning:

    2. verbose == 0 is true (line 4, in main)
       Stands out only once earlier suspects' runs are set aside.
       Raises the chance of failure by 2.2 points or more:

## Which bug a condition goes with
When a batch's suspects are all known, each condition has a *gain* at each of them. That's the share of
the runs that saw it true whose failure went to that suspect, less the same share among all the runs
that sampled its site. It counts all of the batch's runs, set aside or not, and below zero counts as
zero. The condition has a gain at the unexplained failures in the same way.

It *goes with* suspect K if it deserved blame in K's round, and its gain at K is over half of the sum
of its gains. Exactly half isn't enough, nothing is rounded, and crash lines play no part. So it goes
with one suspect or with none. That never changes the suspects, their order or their rises, but it
decides three things:
- **Runners-up.** "Also predicted by" lists the best conditions that go with the suspect, even one
  that's a later suspect. There are up to three, each from a different site and none from the
  suspect's. They're ordered by their rise in its round, which is the number shown.
- **A suspect that goes with an earlier one** keeps its place and its failures, and says so:

      2. charge(weight) returns < 0 (line 17, in main)
         Mostly predicts the failures of suspect 1.
         Raises the chance of failure by 58.8 points or more:

- **A follow-up's verdict** is `same bug` if a first suspect goes with one of the follow-up's.

## Following up
`--follow-up N` prints the usual summary, and then makes the N runs that a larger `--runs` would have
added. They sample every visit to the *watched* sites, whatever the budget, and none to any other.
The watched sites are those of:
- each first suspect, and each runner-up printed under it
- each condition whose blame was withheld in any round
- each `--watch LINE`, which may be repeated. It needs `--follow-up`, and a line that has a branch or
  a kept call.

If there are none, it prints `Nothing to follow up.` Otherwise a second summary covers just the new
runs, and scores only the watched sites' conditions. Then each first suspect gets a verdict:

    Verdicts on the first suspects:
    1. answer < 0 is true (line 72, in deliver): same bug as follow-up suspect 3
    2. find(item) returns < 0 (line 10, in main): confirmed as follow-up suspect 1
    …

It's the first of these that fits:

| Verdict | Means |
|-|-|
| `confirmed as follow-up suspect K` | That's the very same condition. If K has the warning, this ends `, but only once earlier suspects' runs are set aside` |
| `same bug as follow-up suspect K` | It goes with K in the follow-up |
| `not confirmed, true in 481 failing and 4,254 passing runs` | Neither fits. The counts are over all the follow-up's runs |

At the watched sites, a follow-up is as good as `--one-in 1`. No failure stays unexplained for having
missed its suspect, so the counts show which bug costs most. Nothing is withheld, and nothing is blamed
just because of which runs happened to sample it.

### Choosing the follow-up's runs
With `--follow-up-seed S`, the follow-up makes the runs of `--seed S --runs N` instead, with the same
`--max-steps`. So you can retry a `not confirmed` on other runs, keep the follow-up's runs fixed while
you vary the first batch, or look at them again later with `--one-in 1`. The first summary and the
watched sites don't change, and the heading names the seed:

    Follow-up on lines 3, 7, with seed 2:

S has the range of `--seed`, and needs `--follow-up`. **It must differ from `--seed`, which is 1 by
default,** or the follow-up would repeat the first batch's runs, and could confirm a suspect by the
very luck that got it blamed. That's a wrong option, as is the very rare other seed whose runs overlap
the first batch's. With no site to watch, no runs are made, so no seed is refused.

## The machine
A program has one instruction on each line, and starts at `fn main()`. Put spaces around operators.
`a`, `b` and `i` below are variables or numbers, and `#` starts a comment.

| Write | For |
|-|-|
| `fn f(x, y)` | A function, up to the next `fn`. Its variables are its own, and start at 0 |
| `array cells[64]` | An array that all functions share, which starts each run as zeros |
| `x = a`, `x = a + b` | Wrapping 64-bit arithmetic, with `+ - * / % & ^` and `\|` |
| `x = cells[i]`, `cells[i] = a` | Reading and writing an array |
| `x = input a` | A random input from 0 to a - 1 |
| `top:`, `goto top` | A label, and a jump within the function |
| `if a < b goto top` | A branch, with `< <= == != >= >`. Its direction is sampled |
| `x = f(a, b)`, `f(a, b)` | A call. The sign of the value is sampled if it's kept |
| `return a`, `return` | Returning a, or 0 |
| `check a < b` | Failing the run unless that holds |

A run passes if main returns. It fails on a bad index, a division by zero, a failed check, an `input`
below 1, a full stack, or after `--max-steps` instructions. The arrays have 65,536 words in all, and
so does the stack. Each call that hasn't returned, including `main`, takes a word of it for each of
the function's variables and parameters, and for each different number in its instructions. The number
0 always counts as one of those, whether or not it's written. So a function that has just `n` and `1`
takes 3 words. Reaching the end of a function counts as a `return` instruction.

## Limits
A name such as `usual` is that of a program in test/programs/, and test/cases/ shows its output. A
*title* is an innocent condition that's true just once in a run, like a test for a file's first line.

### A bug gets no suspect
Its failures are then listed as unexplained, with their crash lines.
- **The cause is true in nearly every run.** A rise has to be a whole point, or a tenth of the chance
  that it starts from. So a cause that's true in 95% of runs can go unnamed (`usual`). More runs and
  `--watch` don't help, so start from the crash lines.
- **The cause is that something never happened.** "Never true in this run" isn't a condition (`never`).
  You can have the program test for it with a branch after the loop.
- **The cause is rare.** It needs enough runs, in a follow-up too, so raise `--runs` or `--follow-up`.
- **The sampling gave no hint of it.** A follow-up doesn't watch a site that had no suspect, runner-up
  or withheld condition (`hunch`). Name its line with `--watch`, or sample more densely.
- **Sparse sampling makes the cause look like a title** (`behind`). That happens if it cuts its loop
  short while a commoner, unexplained bug also stops runs before that loop. It also happens if it's true
  several times in a passing run but stops a failing run at the first, so that it's seen true in no
  larger a part of the failing runs. If it fails all of its runs, more `--runs` find it. If it fails only
  some, and is true at under a tenth of a run's visits, it may take denser sampling or a follow-up.
- **The cause changes how long its loop is,** which skews which runs get sampled. That's allowed for by
  an estimate, which can go wrong where the short runs are hardly ever sampled, or are mixed with far
  longer ones. A cause that fails only some of its runs may then go unnamed, and so may one whose runs
  are nearly the only ones long enough to be sampled. There's no skew at `--one-in 1`, or in a follow-up.
- **The cause only harms long runs, and those take few samples of its site** (`faint`). Its blame is then
  withheld, or there's no hint of it. A follow-up that watches the site can name it.
- **No passing run is nearly as long as the failing ones,** as in a hang. Those had far more chances to
  see an innocent condition true. If they go round 100 times as often, a cause that's true just once has
  to be true in over 100 times as large a part of them. So one that's true in every hang, but in 1
  passing run in 100 too, goes unnamed, whatever `--runs`, `--one-in` and `--watch` say. More runs only
  help a cause that's rarer than that in the passing runs. A lower `--max-steps` can name it, as 2,000
  does for `hang`, so long as the passing runs still finish.

### A suspect isn't the cause
A suspect predicts a bug, and needn't be its cause, so read its runners-up and crash lines too.
- **Luck blames an innocent condition** in about 1 round in 100 at most. A follow-up makes other runs,
  and will very likely say `not confirmed`.
- **A suspect with the "Stands out only once" warning** may be a hidden bug (`safe`), or just the runs
  in which an earlier suspect couldn't be seen (`verbose`). The reports can't tell which, and nor can a
  follow-up. Mend the earlier bug, and run again.
- **A crash inside a loop may be put down to "the loop goes on",** since the failing runs never see it
  end. A follow-up may do the same, so start from the crash lines.
- **"The loop goes on" can outrank a cause that only harms long runs,** so read the runners-up.
- **A condition that depends on how far its loop has got** may be blamed when failing runs go round more
  or less often. Examples are a test of the counter, and a hit in a cache that's filling. For runs that
  leave early, it has to be true at over about a tenth of a run's visits, as a long header is. One that's
  true just once, such as a title or the loop's ending, is only blamed that way in the next two cases. A
  follow-up clears a condition that sampling favored (`cache`), but may confirm one that really is true
  more often in failing runs, such as a test of the counter.
- **A title may be blamed for an early crash if no run samples its site twice,** as when a loop goes
  round 5 times at `--one-in 1000` (`title`). The reports can't then tell a loop from a site that's
  visited once. Denser sampling or a follow-up clears it.
- **An innocent condition that changes how long its loop is** may be blamed where the estimate of skew,
  described above, goes wrong. `--one-in 1` or a follow-up clears it.

### Suspects and bugs don't match one to one
- **With very sparse sampling, one bug can get several suspects.** At `--one-in 100`, most failures never
  sample their suspect, and stay unexplained. A condition then goes with no suspect, so two suspects
  without the "Mostly predicts" line may still be one bug. A follow-up can show that.
- **A suspect that has the "Mostly predicts" line** may be the earlier bug again, or a second bug that
  shares a sign with it (`shared`). Compare their crash lines.
- **Two bugs with different signs of one call can be one suspect,** such as `returns <= 0`. Only its
  crash lines show that there are two (`lookup`).
- **A suspect that's true in most runs can take in a separate bug.** It may take most of that bug's
  failures, and that bug's conditions may then go with it. Its crash lines may show both.
- **A sign that several bugs share evenly may go with none** (`three`). It's then nobody's runner-up, and
  a follow-up may call it `not confirmed`. No option changes that.
- **A suspect that's `not confirmed` may still be guilty,** since several bugs may share it, or the runs
  may be too few. Try a larger `--follow-up`, or another `--follow-up-seed`.

### Samples, time and memory
- **Up to half of the budget can go unused,** since rates are whole numbers (`thrift`). The summary's
  second line then shows fewer samples, and more failures stay unexplained. Raise `--budget` a little.
- **A hang or a long loop that the pilot never meets can take the runs far over the budget,** which that
  line shows too. A lower `--max-steps` cuts the hang short, and `--one-in` sets the rates with no pilot.
- **The budget doesn't apply to a follow-up.** A watched hot loop takes a sample at every visit, which a
  real app might not afford. `--one-in 10 --follow-up 10000` takes about 620 samples a run of the shop.
  Here that costs little: watching four of the shop's hot sites takes about 30% longer than watching a
  quiet one, and an empty loop about 55% longer. A watched site adds only a few bytes to a report.
- **Memory limits `--runs`** long before its stated maximum does, since every report of a batch is kept.
  On four cores, a million runs of the shop take about 3 seconds and 150 MB. If memory runs out, ask for
  fewer runs. The first batch's reports are freed before a follow-up begins.
- **Very many bugs in a large program are slow at `--one-in 1`.** With 1,000 branches that are all bugs,
  100,000 runs take over a minute. Fewer runs or sparser sampling take less time, but name fewer bugs.

## What's proved
`stet prove` shows that these hold for any reports, whenever the command gets as far as printing. It
isn't proved that the command ends, or that it never panics. Indexes and sums that the compiler couldn't
prove safe are checked at run time. Nor is it proved that the scoring, in src/scoring.stet, names a real
cause or clears an innocent condition.

**Samples**
- A visit is sampled just when its site's countdown has run out. It's counted once, with the site and
  outcome that the machine gave. A report has just the samples taken since the last report.
- A site that's given a rate of one in 1 has every visit sampled, in every run.
- Reading a report gives back just the samples that were packed into it.

**Blame**
- Every condition is scored on a true count of the round's runs. A run that didn't sample its site is
  in none of its counts. The scoring is also told the site's rate, and the true numbers of failing and
  passing runs that missed it.
- That rate and those numbers can only withhold blame. They never give it, or change a rise, and they
  withhold none at a site that's sampled at every visit, or that no run of the round sampled twice.
- At each site that's being sampled, both directions of a branch, or all six signs of a kept value, are
  *candidates* for blame, and nothing else is. The first batch's rates leave no site out. Each suspect
  has the best score of its round, and a tie goes to the earlier site and then the narrower condition,
  such as `< 0` before `<= 0`. The search ends only when the scoring blames no candidate.
- In a suspect's round, the runs that saw it true fail more often than all that sampled its site. So a
  condition gets no blame if every run that sampled its site saw it true, or if no passing run sampled
  that site. Over the whole batch, a later suspect's runs may fail no more often than any others.
- A suspect is marked for the warning just when it didn't deserve blame in its batch's first round, so
  the first suspect never is. Printing the warning is only tested.

**Failures**
- Each failing run goes to the first suspect that its own report saw true, and is unexplained just
  when it saw none. No passing run is in either list, and every suspect explains a failure.
- The summary's first line has the real numbers of passing and failing reports. Its last line has each
  suspect's failures and the unexplained ones, and its total is their sum and the first line's number.
- A list of crash lines has one line for each way that its runs crashed, with the right count, and
  they add up to the number of those runs.

**Which bug a condition goes with**
- A condition goes with a suspect just when it deserved blame in that round, and has over half of its
  gains there, by an exact count of all the batch's reports. So it goes with one suspect at most.
- If a condition goes with a suspect, that suspect's failures are commoner in the runs that saw the
  condition true than in all that sampled the condition's site.
- A suspect's runners-up all go with it, and have their rises in its round, best first. There are up
  to three, each from a different site and none from the suspect's. Any other that goes with it is
  at the suspect's site, or is no better than the one listed for its site, or than all three.

**Follow-up**
- The watched sites are just those of the first suspects, their runners-up, the conditions whose blame
  was withheld in any round, and `--watch`. No runs are made if there are none.
- The simulation is asked for N runs with the same limit on steps. They're the first of the follow-up's
  own seed if it's given one, and otherwise start where the first batch ended, with the same seed.
  That choice doesn't change the watched sites, and it never asks for the same run of the same seed as
  the first batch did.
- Its failures add up to its own total, and it blames only watched sites.
- Each first suspect gets one verdict, in order: the first in the table above that fits the follow-up,
  with the right counts. It's only confirmed as follow-up suspect K, or called the same bug as K, if it
  deserved blame in K's round. A confirmation is marked for the warning just when it didn't deserve
  blame in the follow-up's first round.

## What's only tested
`stet test --scripts` tries these on example programs and on randomly drawn runs.
- Outside the limits above, a clear cause is found, as a branch or a sign, in a loop of any length and
  with full or sparse sampling. The bugs planted in the shop are found, as are 50 in one program.
- Outside those limits, an innocent condition is blamed in about 1 round in 100 at most, even if failing
  runs go round its loop more or less often.
- A rise is a cautious estimate, and the rest of the summary is printed correctly: its percentages, its
  conditions' words, its warnings, and which lines stand under which suspect.
- The assembler and the machine work as described, sites are numbered in order of line, and each run
  leaves one report of what really happened in it.
- Sampling is fair, keeps to the budget, changes no run, and uses the rates that the scoring is told. A
  seed gives the same answer on one core as on many.
- A follow-up leaves the first summary as it is, and makes the runs of a larger `--runs`, or of
  `--seed S --runs N`. It samples every visit to a watched site and none to any other, and `--watch`
  finds its line's site.
- A `--follow-up-seed` is refused just when its runs would overlap the first batch's and there's a site
  to watch, even if the two seeds differ.
- The example at the top of this page runs as shown.
