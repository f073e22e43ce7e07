# Notes

## Rules that must always hold
1. Every failure is counted once: in each batch, those assigned to the suspects and those left
   unexplained add up to that batch's total.
2. A condition that a run didn't sample is unknown. It never counts as true or false there, the run is
   in none of the site's printed counts or rises, and its failure is never assigned there. The site's
   sampling rate, and how many runs missed it, may withhold blame, but never give it.
3. Outside README.md's limits, an innocent condition is only blamed by luck, and about 1 round in 100,
   at most, blames any. It earns no blame because failing runs reach its code, or go round its loop
   more or less often. That includes one that's the same at every visit of a run, one that's true once
   in a run when failing runs leave its loop early, and one that only changes how long the loop is.
4. Of the conditions that deserve blame, each suspect is the one that most raises the chance of
   failure in the runs that earlier suspects left, so a common bug doesn't hide a rare one.
5. Sampling never changes what a run does, and a report holds only what really happened in its run.
6. Sampling is fair: each visit to a site has the same chance, whatever the rhythm of the program.
7. The same program, options and seeds give the same answer.
8. Outside README.md's limits, a clear cause is found, however long the loop that it's in, even if it
   cuts that loop short, or a commoner bug stops runs before it. One that only harms long runs is found
   if passing runs that went round about as often show that length can't account for it.
9. The two batches are independent. No run is in both, and the first summary is exactly the same with
   or without a follow-up. With `--follow-up-seed S`, the follow-up's N runs are those of
   `--seed S --runs N` with the same `--max-steps`, whatever the first batch was.
10. A follow-up misses no visit to a watched site, and samples and blames no other site. So each of its
    failures goes to the first suspect that was really true in that run.
11. A condition is only tied to a suspect on its own batch's evidence. It goes with one suspect at
    most, and only if it deserved blame in that suspect's round, and that suspect's failures are
    commoner in the runs that saw it true than in all that sampled its site. The runners-up, the "Mostly
    predicts" line and the verdict `same bug` all follow that one answer. Every first suspect gets one
    verdict, from the follow-up's runs alone, and is only confirmed if it deserved blame there.
12. In either batch, a suspect has the "Stands out only once" warning just when it didn't deserve blame
    in that batch's first round. A verdict has it just when it confirms a follow-up suspect that does.

## Other rules
- A condition has a lead if it's seen true in a larger part of the failing runs than of the passing
  ones. It passes the test of luck if extra samples in the failing runs can't explain that. Either it's
  true in a larger share of their samples too, or its lead is more than their extra samples could give
  it, among all runs, among those with fewer samples than some power of two, or among peers.
- Peers are the runs from some number of samples up to twice that of the shortest passing run among
  them. The numbers that are tried are an eighth apart, and more tries need a greater lead. The lead
  also has to be more than the passing runs of the failing runs' own lengths have.
- At a site that isn't sampled at every visit, a lead among peers has to be greater still, by as much
  as their samples could misjudge their lengths. If it isn't, blame is withheld.
- In a sampled loop, its lead in runs also has to be beyond luck in one of two further counts. One
  adds the runs that may have reached the site and missed it: up to N - 1 failing runs for each that
  has a lone sample at one visit in N, and the fewest passing runs that their samples imply. The other
  counts only the runs that saw it true and took a second sample, and asks for a lead as many times
  greater as the failing runs' further samples are fewer.
- Those counts aren't asked for if the condition recurs in the passing runs, which is to say that
  those that saw it true did so at over a tenth of their other samples too.
- Its lead also has to outlast uneven sampling. Its odds ratio is divided by how many times as
  likely to be sampled the passing runs without it were as the failing ones. If it recurs in either
  kind of run, it's divided again for the failing runs with it against the passing ones. Runs whose
  lone samples show them to be the shorter are taken to be half as long as they seem.
- A rise is printed rounded to the nearest, so 0.16 points is "0.2 points or more".
- The budget is for an average run, as the pilot measured it. A site that the pilot never reached is
  sampled at every visit. The pilot isn't counted in the summary.
- The refusal of a `--follow-up-seed` that would repeat runs comes after the first batch has been run,
  and in place of its summary.
- A mistake in the program's text is reported before a `--watch` line that has no site.
- A report's size in the summary counts its packed samples, and not how the run ended.
- Division rounds toward zero, and a remainder has the dividend's sign.
