#!/bin/sh
# Checks that the built program finds the bugs that are planted in the shop, whatever the seed.
set -e

expect_text() {
  grep -qF -- "$1" out || { echo "expected '$1' in: $(cat out)"; exit 1; }
}

for seed in 1 2 3 4 5; do
  "$PROGRAM" --seed $seed > out
  expect_text '. find(item) returns < 0 (line 10'
  expect_text '. charge(weight) returns < 0 (line 17'
  expect_text '. weigh(lines) returns == 0 (line 12'
  expect_text '. speed >= 6 is false (line 14'
  expect_text '  luck == 0 is true (line 62'
  [ "$(grep -c '^[0-9]*\. ' out)" = 4 ] || { echo "expected four suspects: $(cat out)"; exit 1; }
done

# Whatever the seed, the bank being down is the hang, and is listed under no other bug.
for seed in $(seq 20); do
  "$PROGRAM" --follow-up 20000 --seed $seed > out
  awk '
    /^Verdicts/ { judging = 1 }
    { is_bank = /\(line (17|62|72),/ }
    /^[0-9]+\. / && !judging { is_hang[suspect = $1 + 0] = is_bank }
    /^ +\+/ && is_bank != is_hang[suspect] { wrong = 1 }
    judging && is_bank { judged = 1; if (!/ follow-up suspect / || !is_hang[$NF]) wrong = 1 }
    END { exit wrong || !judged }
  ' out || { echo "wrong bug for seed $seed: $(cat out)"; exit 1; }
done
