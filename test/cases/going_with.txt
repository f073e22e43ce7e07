# A condition is only tied to the suspect whose failures it mostly predicts.

# The bank is also down in a few runs that crash on a missing item, but that isn't its bug.
$ bugloc --follow-up 50000
20,000 runs: 18,374 passed and 1,626 failed.
Sampled 953,218 of 23,742,201 visits to 12 sites, in 22.2 bytes a run.
Each suspect is judged on the runs in which none above it was seen true.

1. find(item) returns < 0 (line 10, in main)
   Raises the chance of failure by 91.1 points or more:
     from 8.1% (1,626 of 20,000 runs) where it was sampled
     to 100.0% (785 of 785 runs) where it was seen true
   Explains 785 failures:
         777  index out of range at line 70
           8  division by zero at line 69
   Also predicted by:
       +84.3  shelf < 200 is false (line 39, in find)

2. weigh(lines) returns == 0 (line 12, in main)
   Raises the chance of failure by 94.2 points or more:
     from 4.4% (841 of 19,215 runs) where it was sampled
     to 100.0% (331 of 331 runs) where it was seen true
   Explains 331 failures:
         331  division by zero at line 69

3. charge(weight) returns < 0 (line 17, in main)
   Raises the chance of failure by 93.4 points or more:
     from 2.7% (510 of 18,884 runs) where it was sampled
     to 100.0% (105 of 105 runs) where it was seen true
   Explains 105 failures:
         105  out of steps at line 72
   Also predicted by:
       +93.4  luck == 0 is true (line 62, in charge)
       +59.3  answer < 0 is true (line 72, in deliver)

4. speed >= 6 is false (line 14, in main)
   Raises the chance of failure by 28.1 points or more:
     from 2.2% (405 of 18,779 runs) where it was sampled
     to 32.9% (376 of 1,143 runs) where it was seen true
   Explains 376 failures:
         373  failed check at line 75
           3  failed check at line 77

No suspect was seen true in 29 failures:
          29  failed check at line 77

785 + 331 + 105 + 376 + 29 unexplained = 1,626 failures

Follow-up on lines 10, 12, 14, 17, 39, 46, 62, 72:
50,000 runs: 45,934 passed and 4,066 failed.
Sampled 32,406,316 of 59,102,432 visits to 12 sites, in 17.3 bytes a run.
Each suspect is judged on the runs in which none above it was seen true.

1. answer < 0 is true (line 72, in deliver)
   Raises the chance of failure by 95.6 points or more:
     from 2.8% (1,306 of 47,240 runs) where it was sampled
     to 100.0% (260 of 260 runs) where it was seen true
   Explains 260 failures:
         260  out of steps at line 72
   Also predicted by:
       +90.2  charge(weight) returns < 0 (line 17, in main)
       +90.2  luck == 0 is true (line 62, in charge)

2. find(item) returns < 0 (line 10, in main)
   Raises the chance of failure by 92.0 points or more:
     from 7.7% (3,806 of 49,740 runs) where it was sampled
     to 100.0% (1,981 of 1,981 runs) where it was seen true
   Explains 1,981 failures:
       1,961  index out of range at line 70
          20  division by zero at line 69
   Also predicted by:
       +92.0  shelf < 200 is false (line 39, in find)

3. weigh(lines) returns == 0 (line 12, in main)
   Raises the chance of failure by 95.5 points or more:
     from 3.8% (1,825 of 47,759 runs) where it was sampled
     to 100.0% (779 of 779 runs) where it was seen true
   Explains 779 failures:
         779  division by zero at line 69

4. speed >= 6 is false (line 14, in main)
   Raises the chance of failure by 30.2 points or more:
     from 2.2% (1,046 of 46,980 runs) where it was sampled
     to 34.1% (961 of 2,816 runs) where it was seen true
   Explains 961 failures:
         958  failed check at line 75
           3  failed check at line 77

No suspect was seen true in 85 failures:
          85  failed check at line 77

260 + 1,981 + 779 + 961 + 85 unexplained = 4,066 failures

Verdicts on the first suspects:
1. find(item) returns < 0 (line 10, in main): confirmed as follow-up suspect 2
2. weigh(lines) returns == 0 (line 12, in main): confirmed as follow-up suspect 3
3. charge(weight) returns < 0 (line 17, in main): same bug as follow-up suspect 1
4. speed >= 6 is false (line 14, in main): confirmed as follow-up suspect 4
[exit 0]

# Its conditions are listed under the hang, though they still deserve blame after it.
$ bugloc --one-in 1 --runs 50000
50,000 runs: 45,916 passed and 4,084 failed.
Sampled 58,625,150 of 58,625,150 visits to 12 sites, in 30.6 bytes a run.
Each suspect is judged on the runs in which none above it was seen true.

1. answer < 0 is true (line 72, in deliver)
   Raises the chance of failure by 95.6 points or more:
     from 2.7% (1,296 of 47,212 runs) where it was sampled
     to 100.0% (255 of 255 runs) where it was seen true
   Explains 255 failures:
         255  out of steps at line 72
   Also predicted by:
       +90.1  charge(weight) returns < 0 (line 17, in main)
       +90.1  luck == 0 is true (line 62, in charge)

2. find(item) returns < 0 (line 10, in main)
   Raises the chance of failure by 91.9 points or more:
     from 7.7% (3,829 of 49,745 runs) where it was sampled
     to 100.0% (1,985 of 1,985 runs) where it was seen true
   Explains 1,985 failures:
       1,966  index out of range at line 70
          19  division by zero at line 69
   Also predicted by:
       +91.9  shelf < 200 is false (line 39, in find)

3. weigh(lines) returns == 0 (line 12, in main)
   Raises the chance of failure by 95.5 points or more:
     from 3.9% (1,844 of 47,760 runs) where it was sampled
     to 100.0% (803 of 803 runs) where it was seen true
   Explains 803 failures:
         803  division by zero at line 69

4. speed >= 6 is false (line 14, in main)
   Raises the chance of failure by 29.8 points or more:
     from 2.2% (1,041 of 46,957 runs) where it was sampled
     to 33.7% (966 of 2,866 runs) where it was seen true
   Explains 966 failures:
         960  failed check at line 75
           6  failed check at line 77

No suspect was seen true in 75 failures:
          75  failed check at line 77

255 + 1,985 + 803 + 966 + 75 unexplained = 4,084 failures
[exit 0]

# With the missing item unwatched, those few crashes make it a suspect, which points to the hang.
$ bugloc --one-in 1000 --follow-up 50000 --watch 17
20,000 runs: 18,374 passed and 1,626 failed.
Sampled 23,722 of 23,742,201 visits to 12 sites, in 1.3 bytes a run.

1. answer < 0 is true (line 72, in deliver)
   Raises the chance of failure by 12.7 points or more:
     from 84.0% (105 of 125 runs) where it was sampled
     to 100.0% (105 of 105 runs) where it was seen true
   Explains 105 failures:
         105  out of steps at line 72

No suspect was seen true in 1,521 failures:
         777  index out of range at line 70
         373  failed check at line 75
         339  division by zero at line 69
          32  failed check at line 77

105 + 1,521 unexplained = 1,626 failures

Follow-up on lines 17, 72:
50,000 runs: 45,934 passed and 4,066 failed.
Sampled 25,508,219 of 59,102,432 visits to 12 sites, in 3.9 bytes a run.
Each suspect is judged on the runs in which none above it was seen true.

1. answer < 0 is true (line 72, in deliver)
   Raises the chance of failure by 95.6 points or more:
     from 2.8% (1,306 of 47,240 runs) where it was sampled
     to 100.0% (260 of 260 runs) where it was seen true
   Explains 260 failures:
         260  out of steps at line 72
   Also predicted by:
       +90.2  charge(weight) returns < 0 (line 17, in main)

2. charge(weight) returns < 0 (line 17, in main)
   Mostly predicts the failures of suspect 1.
   Raises the chance of failure by 58.8 points or more:
     from 7.7% (3,806 of 49,740 runs) where it was sampled
     to 100.0% (8 of 8 runs) where it was seen true
   Explains 8 failures:
           7  index out of range at line 70
           1  division by zero at line 69

No suspect was seen true in 3,798 failures:
       1,954  index out of range at line 70
         958  failed check at line 75
         798  division by zero at line 69
          88  failed check at line 77

260 + 8 + 3,798 unexplained = 4,066 failures

Verdicts on the first suspects:
1. answer < 0 is true (line 72, in deliver): confirmed as follow-up suspect 1
[exit 0]

# A common bug doesn't take in a rare one, though most of the rare one's runs hit it too.
$ bugloc common.asm --one-in 3 --follow-up 3000
20,000 runs: 7,726 passed and 12,274 failed.
Sampled 20,032 of 60,000 visits to 3 sites, in 2.0 bytes a run.
Each suspect is judged on the runs in which none above it was seen true.

1. load < 6 is true (line 3, in main)
   Raises the chance of failure by 38.2 points or more:
     from 61.4% (4,124 of 6,715 runs) where it was sampled
     to 100.0% (4,024 of 4,024 runs) where it was seen true
   Explains 4,024 failures:
       4,024  failed check at line 10

2. disk > 0 is false (line 8, in main)
   Raises the chance of failure by 45.8 points or more:
     from 51.0% (2,686 of 5,266 runs) where it was sampled
     to 100.0% (202 of 202 runs) where it was seen true
   Explains 202 failures:
         105  failed check at line 10
          97  failed check at line 11

3. disk == 0 is true (line 6, in main)
   Raises the chance of failure by 44.6 points or more:
     from 51.2% (2,688 of 5,255 runs) where it was sampled
     to 100.0% (133 of 133 runs) where it was seen true
   Explains 133 failures:
          71  failed check at line 11
          62  failed check at line 10

No suspect was seen true in 7,915 failures:
       7,763  failed check at line 10
         152  failed check at line 11

4,024 + 202 + 133 + 7,915 unexplained = 12,274 failures

Follow-up on lines 3, 6, 8:
3,000 runs: 1,121 passed and 1,879 failed.
Sampled 9,000 of 9,000 visits to 3 sites, in 6.0 bytes a run.
Each suspect is judged on the runs in which none above it was seen true.

1. load < 6 is true (line 3, in main)
   Raises the chance of failure by 36.8 points or more:
     from 62.6% (1,879 of 3,000 runs) where it was sampled
     to 100.0% (1,840 of 1,840 runs) where it was seen true
   Explains 1,840 failures:
       1,840  failed check at line 10

2. disk == 0 is true (line 6, in main)
   Raises the chance of failure by 87.3 points or more:
     from 3.4% (39 of 1,160 runs) where it was sampled
     to 100.0% (39 of 39 runs) where it was seen true
   Explains 39 failures:
          39  failed check at line 11
   Also predicted by:
       +87.3  disk > 0 is false (line 8, in main)

1,840 + 39 + 0 unexplained = 1,879 failures

Verdicts on the first suspects:
1. load < 6 is true (line 3, in main): confirmed as follow-up suspect 1
2. disk > 0 is false (line 8, in main): same bug as follow-up suspect 2
3. disk == 0 is true (line 6, in main): confirmed as follow-up suspect 2
[exit 0]

# Nor does it when it takes all that the rare one's own suspect left.
$ bugloc between.asm --one-in 3 --follow-up 5000
20,000 runs: 7,888 passed and 12,112 failed.
Sampled 16,092 of 48,233 visits to 3 sites, in 1.6 bytes a run.
Each suspect is judged on the runs in which none above it was seen true.

1. disk > 0 is false (line 9, in main)
   Raises the chance of failure by 92.4 points or more:
     from 4.4% (121 of 2,755 runs) where it was sampled
     to 100.0% (121 of 121 runs) where it was seen true
   Explains 121 failures:
         121  failed check at line 11

2. load < 6 is true (line 6, in main)
   Raises the chance of failure by 39.1 points or more:
     from 60.6% (4,017 of 6,634 runs) where it was sampled
     to 100.0% (3,941 of 3,941 runs) where it was seen true
   Explains 3,941 failures:
       3,941  failed check at line 8

3. disk == 0 is true (line 3, in main)
   Raises the chance of failure by 46.6 points or more:
     from 49.7% (2,639 of 5,310 runs) where it was sampled
     to 100.0% (163 of 163 runs) where it was seen true
   Explains 163 failures:
          98  failed check at line 8
          65  failed check at line 11

No suspect was seen true in 7,887 failures:
       7,728  failed check at line 8
         159  failed check at line 11

121 + 3,941 + 163 + 7,887 unexplained = 12,112 failures

Follow-up on lines 3, 6, 9:
5,000 runs: 1,943 passed and 3,057 failed.
Sampled 12,022 of 12,022 visits to 3 sites, in 4.8 bytes a run.
Each suspect is judged on the runs in which none above it was seen true.

1. disk > 0 is false (line 9, in main)
   Raises the chance of failure by 91.3 points or more:
     from 3.9% (79 of 2,022 runs) where it was sampled
     to 100.0% (79 of 79 runs) where it was seen true
   Explains 79 failures:
          79  failed check at line 11
   Also predicted by:
       +35.7  disk == 0 is true (line 3, in main)

2. load < 6 is true (line 6, in main)
   Raises the chance of failure by 39.3 points or more:
     from 60.5% (2,978 of 4,921 runs) where it was sampled
     to 100.0% (2,978 of 2,978 runs) where it was seen true
   Explains 2,978 failures:
       2,978  failed check at line 8

79 + 2,978 + 0 unexplained = 3,057 failures

Verdicts on the first suspects:
1. disk > 0 is false (line 9, in main): confirmed as follow-up suspect 1
2. load < 6 is true (line 6, in main): confirmed as follow-up suspect 2
3. disk == 0 is true (line 3, in main): same bug as follow-up suspect 1
[exit 0]

# A condition that's true in a small part of a bug's runs still goes with it.
$ bugloc narrow.asm --one-in 3 --runs 5000 --follow-up 2000
5,000 runs: 3,985 passed and 1,015 failed.
Sampled 3,386 of 10,000 visits to 2 sites, in 1.4 bytes a run.
Each suspect is judged on the runs in which none above it was seen true.

1. size < 20 is true (line 5, in main)
   Raises the chance of failure by 77.4 points or more:
     from 21.5% (359 of 1,668 runs) where it was sampled
     to 100.0% (359 of 359 runs) where it was seen true
   Explains 359 failures:
         359  failed check at line 7

2. size < 3 is true (line 3, in main)
   Raises the chance of failure by 70.8 points or more:
     from 13.9% (220 of 1,583 runs) where it was sampled
     to 100.0% (25 of 25 runs) where it was seen true
   Explains 25 failures:
          25  failed check at line 7

No suspect was seen true in 631 failures:
         631  failed check at line 7

359 + 25 + 631 unexplained = 1,015 failures

Follow-up on lines 3, 5:
2,000 runs: 1,608 passed and 392 failed.
Sampled 4,000 of 4,000 visits to 2 sites, in 4.0 bytes a run.

1. size < 20 is true (line 5, in main)
   Raises the chance of failure by 79.4 points or more:
     from 19.6% (392 of 2,000 runs) where it was sampled
     to 100.0% (392 of 392 runs) where it was seen true
   Explains 392 failures:
         392  failed check at line 7
   Also predicted by:
       +72.8  size < 3 is true (line 3, in main)

392 + 0 unexplained = 392 failures

Verdicts on the first suspects:
1. size < 20 is true (line 5, in main): confirmed as follow-up suspect 1
2. size < 3 is true (line 3, in main): same bug as follow-up suspect 1
[exit 0]

# A sign that three bugs share evenly goes with none.
$ bugloc three.asm --one-in 3 --follow-up 5000
20,000 runs: 19,007 passed and 993 failed.
Sampled 26,701 of 80,000 visits to 4 sites, in 2.7 bytes a run.
Each suspect is judged on the runs in which none above it was seen true.

1. kind == 0 is true (line 5, in main)
   Raises the chance of failure by 91.1 points or more:
     from 5.1% (337 of 6,629 runs) where it was sampled
     to 100.0% (112 of 112 runs) where it was seen true
   Explains 112 failures:
         112  failed check at line 11

2. kind == 2 is true (line 9, in main)
   Raises the chance of failure by 91.5 points or more:
     from 4.4% (294 of 6,660 runs) where it was sampled
     to 100.0% (105 of 105 runs) where it was seen true
   Explains 105 failures:
         105  failed check at line 13

3. kind == 1 is true (line 7, in main)
   Raises the chance of failure by 92.0 points or more:
     from 3.6% (241 of 6,697 runs) where it was sampled
     to 100.0% (95 of 95 runs) where it was seen true
   Explains 95 failures:
          95  failed check at line 12

4. kind < 6 is true (line 3, in main)
   Raises the chance of failure by 34.4 points or more:
     from 3.4% (220 of 6,490 runs) where it was sampled
     to 41.7% (220 of 527 runs) where it was seen true
   Explains 220 failures:
          76  failed check at line 11
          75  failed check at line 13
          69  failed check at line 12

No suspect was seen true in 461 failures:
         162  failed check at line 12
         152  failed check at line 13
         147  failed check at line 11

112 + 105 + 95 + 220 + 461 unexplained = 993 failures

Follow-up on lines 3, 5, 7, 9:
5,000 runs: 4,758 passed and 242 failed.
Sampled 20,000 of 20,000 visits to 4 sites, in 8.0 bytes a run.
Each suspect is judged on the runs in which none above it was seen true.

1. kind == 0 is true (line 5, in main)
   Raises the chance of failure by 90.5 points or more:
     from 4.8% (242 of 5,000 runs) where it was sampled
     to 100.0% (91 of 91 runs) where it was seen true
   Explains 91 failures:
          91  failed check at line 11

2. kind == 1 is true (line 7, in main)
   Raises the chance of failure by 92.0 points or more:
     from 3.1% (151 of 4,909 runs) where it was sampled
     to 100.0% (83 of 83 runs) where it was seen true
   Explains 83 failures:
          83  failed check at line 12

3. kind == 2 is true (line 9, in main)
   Raises the chance of failure by 93.0 points or more:
     from 1.4% (68 of 4,826 runs) where it was sampled
     to 100.0% (68 of 68 runs) where it was seen true
   Explains 68 failures:
          68  failed check at line 13

91 + 83 + 68 + 0 unexplained = 242 failures

Verdicts on the first suspects:
1. kind == 0 is true (line 5, in main): confirmed as follow-up suspect 1
2. kind == 2 is true (line 9, in main): confirmed as follow-up suspect 3
3. kind == 1 is true (line 7, in main): confirmed as follow-up suspect 2
4. kind < 6 is true (line 3, in main): not confirmed, true in 242 failing and 246 passing runs
[exit 0]

# A second bug that shares a sign with the first is said to mostly predict it, yet is confirmed.
$ bugloc shared.asm --one-in 1 --runs 5000 --follow-up 5000
5,000 runs: 4,670 passed and 330 failed.
Sampled 10,000 of 10,000 visits to 2 sites, in 4.0 bytes a run.
Each suspect is judged on the runs in which none above it was seen true.

1. kind < 6 is true (line 5, in main)
   Raises the chance of failure by 91.7 points or more:
     from 6.6% (330 of 5,000 runs) where it was sampled
     to 100.0% (279 of 279 runs) where it was seen true
   Explains 279 failures:
         279  failed check at line 7
   Also predicted by:
       +58.7  kind < 10 is true (line 3, in main)

2. kind < 10 is true (line 3, in main)
   Mostly predicts the failures of suspect 1.
   Raises the chance of failure by 19.2 points or more:
     from 1.1% (51 of 4,721 runs) where it was sampled
     to 25.9% (51 of 197 runs) where it was seen true
   Explains 51 failures:
          51  failed check at line 8

279 + 51 + 0 unexplained = 330 failures

Follow-up on lines 3, 5:
5,000 runs: 4,636 passed and 364 failed.
Sampled 10,000 of 10,000 visits to 2 sites, in 4.0 bytes a run.
Each suspect is judged on the runs in which none above it was seen true.

1. kind < 6 is true (line 5, in main)
   Raises the chance of failure by 91.1 points or more:
     from 7.3% (364 of 5,000 runs) where it was sampled
     to 100.0% (302 of 302 runs) where it was seen true
   Explains 302 failures:
         302  failed check at line 7
   Also predicted by:
       +61.1  kind < 10 is true (line 3, in main)

2. kind < 10 is true (line 3, in main)
   Mostly predicts the failures of suspect 1.
   Raises the chance of failure by 23.5 points or more:
     from 1.3% (62 of 4,698 runs) where it was sampled
     to 30.7% (62 of 202 runs) where it was seen true
   Explains 62 failures:
          62  failed check at line 8

302 + 62 + 0 unexplained = 364 failures

Verdicts on the first suspects:
1. kind < 6 is true (line 5, in main): confirmed as follow-up suspect 1
2. kind < 10 is true (line 3, in main): confirmed as follow-up suspect 2
[exit 0]
