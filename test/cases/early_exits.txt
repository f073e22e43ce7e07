# When failing runs leave a loop early, what's true once in a run is blamed if it causes the failures,
# and not otherwise.

# Half of the files begin with a title, and one run in 20 crashes at its first ordinary record, title
# or no title.
$ bugloc titles.asm
20,000 runs: 19,011 passed and 989 failed.
Sampled 950,628 of 7,606,337 visits to 2 sites, in 4.0 bytes a run.

No suspect was seen true in 989 failures:
         989  division by zero at line 10

989 unexplained = 989 failures
[exit 0]

$ bugloc titles.asm --one-in 100
20,000 runs: 19,011 passed and 989 failed.
Sampled 75,962 of 7,606,337 visits to 2 sites, in 3.3 bytes a run.

No suspect was seen true in 989 failures:
         989  division by zero at line 10

989 unexplained = 989 failures
[exit 0]

# The same, in the round after the real cause is named.
$ bugloc width.asm --one-in 10
20,000 runs: 19,011 passed and 989 failed.
Sampled 762,066 of 7,626,337 visits to 3 sites, in 4.2 bytes a run.

1. width() returns == 0 (line 6, in main)
   Raises the chance of failure by 91.1 points or more:
     from 5.2% (105 of 2,015 runs) where it was sampled
     to 100.0% (105 of 105 runs) where it was seen true
   Explains 105 failures:
         105  division by zero at line 13

No suspect was seen true in 884 failures:
         884  division by zero at line 13

105 + 884 unexplained = 989 failures
[exit 0]

# The same, where the title shows as a returned sign.
$ bugloc signs.asm
20,000 runs: 19,011 passed and 989 failed.
Sampled 950,776 of 7,607,367 visits to 2 sites, in 4.0 bytes a run.

No suspect was seen true in 989 failures:
         989  division by zero at line 11

989 unexplained = 989 failures
[exit 0]

# Failing runs go round twice and passing runs 200 times, but the loop ends once in each.
$ bugloc brief.asm
20,000 runs: 17,916 passed and 2,084 failed.
Sampled 896,425 of 3,587,368 visits to 1 site, in 2.1 bytes a run.

No suspect was seen true in 2,084 failures:
       2,084  failed check at line 9

2,084 unexplained = 2,084 failures
[exit 0]

# Here the title does cause the crash, which cuts its own loop short.
$ bugloc guilty.asm
20,000 runs: 19,039 passed and 961 failed.
Sampled 952,059 of 7,618,483 visits to 2 sites, in 4.0 bytes a run.

1. kind != 0 is false (line 6, in main)
   Raises the chance of failure by 46.6 points or more:
     from 1.3% (243 of 19,282 runs) where it was sampled
     to 54.4% (129 of 237 runs) where it was seen true
   Explains 129 failures:
         129  division by zero at line 10

No suspect was seen true in 832 failures:
         832  division by zero at line 10

129 + 832 unexplained = 961 failures
[exit 0]

# So does a bad record, anywhere in the loop.
$ bugloc stops.asm
20,000 runs: 19,018 passed and 982 failed.
Sampled 974,959 of 7,801,218 visits to 2 sites, in 4.1 bytes a run.

1. c != 0 is false (line 4, in main)
   Raises the chance of failure by 91.6 points or more:
     from 4.8% (951 of 19,969 runs) where it was sampled
     to 100.0% (116 of 116 runs) where it was seen true
   Explains 116 failures:
         116  failed check at line 5

No suspect was seen true in 866 failures:
         866  failed check at line 5

116 + 866 unexplained = 982 failures
[exit 0]

# The title causes a rare bug, and a commoner one stops runs before the loop.
$ bugloc behind.asm
20,000 runs: 15,639 passed and 4,361 failed.
Sampled 797,532 of 3,192,600 visits to 2 sites, in 3.4 bytes a run.

1. kind != 0 is false (line 8, in main)
   Raises the chance of failure by 5.5 points or more:
     from 2.0% (324 of 15,963 runs) where it was sampled
     to 9.6% (74 of 774 runs) where it was seen true
   Explains 74 failures:
          74  division by zero at line 13

No suspect was seen true in 4,287 failures:
       4,037  failed check at line 3
         250  division by zero at line 13

74 + 4,287 unexplained = 4,361 failures
[exit 0]
