#!/bin/sh
# Runs the built program on far more runs, sites and bugs than the other tests do.
set -e

expect_suspects() {
  found=$(grep -c '^[0-9]*\. ' out)
  [ "$found" = "$1" ] || { echo "expected $1 suspects, but got $found"; exit 1; }

  # The numbers on the last line add up to the failures on the first.
  failed=$(head -n 1 out | tr -d , | cut -d ' ' -f 6)
  sum=$(tail -n 1 out | tr -d , | sed 's/ unexplained.*//')
  [ $(($sum)) = "$failed" ] || { echo "$sum is not $failed"; exit 1; }
}

"$PROGRAM" --runs 500000 > out
expect_suspects 4

# Of these 1,000 branches, every twentieth guards a bug, and all 50 crash on the same line.
awk 'BEGIN {
  print "fn main()"
  for (i = 0; i < 1000; i++) {
    print "x = input " (i % 20 ? 4 : 500)
    print "if x > 0 goto past" i
    if (i % 20 == 0) print "bad = 1"
    print "past" i ":"
  }
  print "check bad == 0"
}' > wide
"$PROGRAM" wide --runs 200000 > out
expect_suspects 50
[ "$(grep -c '^[0-9]*\. x > 0 is false' out)" = 50 ]
[ "$(grep -c 'to 100.0%' out)" = 50 ]

# A follow-up confirms all 50, and leaves nothing unexplained.
mv out first
"$PROGRAM" wide --runs 200000 --follow-up 100000 > both
head -c "$(wc -c < first)" both | cmp - first
sed '1,/^Follow-up on/d; /^Verdicts/,$d' both | grep . > out
expect_suspects 50
grep -q ' + 0 unexplained' out
[ "$(grep -c ': confirmed as follow-up suspect' both)" = 50 ]

# Each of 50 bugs has 20 branches that show it, and a suspect lists only its own bug's.
awk 'BEGIN {
  print "fn main()"
  print "bug = input 100"
  for (i = 0; i < 1000; i++) {
    print "if bug == " i % 50 " goto past" i
    print "past" i ":"
  }
  print "check bug >= 50"
}' > echoes
"$PROGRAM" echoes --one-in 1 > out
expect_suspects 50
awk '/^[0-9]+\. / { bug = $4 } /^ +\+/ && $4 == bug { own++ } END { exit own != 150 }' out

# The answer doesn't depend on how many cores share the work.
if taskset -c 0 true 2> /dev/null; then
  "$PROGRAM" > all_cores
  taskset -c 0 "$PROGRAM" > one_core
  cmp all_cores one_core
  "$PROGRAM" --one-in 10 --follow-up 10000 > all_cores
  taskset -c 0 "$PROGRAM" --one-in 10 --follow-up 10000 > one_core
  cmp all_cores one_core
fi
