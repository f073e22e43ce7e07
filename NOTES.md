# Notes

## Open questions
- May a condition in a loop be blamed for the loop's length, when sampling is so sparse that short
  runs miss its site? Today it can be, even with the default options, which falls short of rules 3
  and 9. README.md gives the limit.
  - If failing runs go round 10 times and passing runs 1,000, "the loop ends" is blamed. Among the
    runs that sampled the branch, that rise is real. Counting the other runs against it would clear
    it, but rule 2 forbids that. The shop's empty orders get their runner-up in this way.
  - The same goes for any branch or returned sign that's true just once in a run, such as at a
    header, though it tests no counter. With 2 rounds against 100, one that's true in a tenth of all
    runs is blamed more often than not.
  - If failing runs go round far more often, "the loop goes on" can be blamed, just as for the crash
    in a short loop, which is allowed.

## Rules that must always hold
1. Every failure is counted once: those assigned to the suspects and those left unexplained add up
   to the total.
2. A condition that a run didn't sample is unknown. That run counts neither for it nor against it,
   and its failure is never assigned to it.
3. No condition is blamed merely because failing runs reach its code, or go round its loop more or
   less often.
4. Each suspect is the condition that most raises the chance of failure in the runs that earlier
   suspects left, so a common bug doesn't hide a rare one.
5. Sampling never changes what a run does, and a report holds only what really happened in its run.
6. Sampling is fair: each visit to a site has the same chance, whatever the rhythm of the program.
7. The same program, options and seed give the same answer.
8. A clear cause is found, however long the loop that it's in.
9. About 1 round in 100, at most, blames any innocent condition by luck. That includes one that's
   the same at every visit of a run.

## Other rules
- A condition passes the test of luck if it's seen true in more of the failing runs than of the
  passing ones, and extra samples in the failing runs can't explain that. Either it's true in a larger
  share of their samples too, or its lead in runs is more than their extra samples could give it,
  among all runs or among those with fewer samples than some power of two.
- To be blamed, its rise also has to be a whole percentage point, or a tenth of the chance that it
  starts from.
- Ranking uses the low end of the estimated rise, so 5 failures in 5 runs don't outrank 990 in 1,000.
- The passing runs in which a suspect was seen true are set aside with its failures. Otherwise its
  opposite would be blamed for the next bug.
- A tie goes to the earlier line, and then to the narrower condition, such as `< 0` before `<= 0`.
- A suspect lists up to three runners-up, from different sites: the best conditions that lost their
  blame when its runs were set aside.
- The budget is for an average run, as the pilot measured it. A site that the pilot never reached is
  sampled at every visit. The pilot isn't counted in the summary.
- A report's size in the summary counts its packed samples, and not how the run ended.
- Division rounds toward zero, and a remainder has the dividend's sign.
