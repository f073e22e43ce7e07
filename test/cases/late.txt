# A suspect that only stands out once earlier suspects' runs are set aside says so.

# One run in 20 fails whatever its flag is, but only a verbose run can show the cause.
$ bugloc verbose.asm --follow-up 20000
20,000 runs: 19,007 passed and 993 failed.
Sampled 30,183 of 30,183 visits to 2 sites, in 3.0 bytes a run.
Each suspect is judged on the runs in which none above it was seen true.

1. size == 0 is true (line 5, in main)
   Raises the chance of failure by 94.2 points or more:
     from 5.1% (515 of 10,183 runs) where it was sampled
     to 100.0% (515 of 515 runs) where it was seen true
   Explains 515 failures:
         515  division by zero at line 8

2. verbose == 0 is true (line 4, in main)
   Stands out only once earlier suspects' runs are set aside.
   Raises the chance of failure by 2.2 points or more:
     from 2.5% (478 of 19,485 runs) where it was sampled
     to 4.9% (478 of 9,817 runs) where it was seen true
   Explains 478 failures:
         478  division by zero at line 8

515 + 478 + 0 unexplained = 993 failures

Follow-up on lines 4, 5:
20,000 runs: 19,068 passed and 932 failed.
Sampled 30,068 of 30,068 visits to 2 sites, in 3.0 bytes a run.
Each suspect is judged on the runs in which none above it was seen true.

1. size == 0 is true (line 5, in main)
   Raises the chance of failure by 94.6 points or more:
     from 4.5% (453 of 10,068 runs) where it was sampled
     to 100.0% (453 of 453 runs) where it was seen true
   Explains 453 failures:
         453  division by zero at line 8

2. verbose == 0 is true (line 4, in main)
   Stands out only once earlier suspects' runs are set aside.
   Raises the chance of failure by 2.1 points or more:
     from 2.5% (479 of 19,547 runs) where it was sampled
     to 4.8% (479 of 9,932 runs) where it was seen true
   Explains 479 failures:
         479  division by zero at line 8

453 + 479 + 0 unexplained = 932 failures

Verdicts on the first suspects:
1. size == 0 is true (line 5, in main): confirmed as follow-up suspect 1
2. verbose == 0 is true (line 4, in main): confirmed as follow-up suspect 2, but only once earlier suspects' runs are set aside
[exit 0]

# This second bug is real, and the reports can't tell it from the flag.
$ bugloc safe.asm
20,000 runs: 14,515 passed and 5,485 failed.
Sampled 38,023 of 38,023 visits to 2 sites, in 3.8 bytes a run.
Each suspect is judged on the runs in which none above it was seen true.

1. a >= 30 is false (line 5, in main)
   Raises the chance of failure by 70.6 points or more:
     from 29.3% (5,288 of 18,023 runs) where it was sampled
     to 100.0% (5,288 of 5,288 runs) where it was seen true
   Explains 5,288 failures:
       5,288  failed check at line 6
   Also predicted by:
        +1.7  mode == 0 is false (line 4, in main)

2. mode == 0 is true (line 4, in main)
   Stands out only once earlier suspects' runs are set aside.
   Raises the chance of failure by 7.5 points or more:
     from 1.3% (197 of 14,712 runs) where it was sampled
     to 10.0% (197 of 1,977 runs) where it was seen true
   Explains 197 failures:
         197  failed check at line 8

5,288 + 197 + 0 unexplained = 5,485 failures
[exit 0]
