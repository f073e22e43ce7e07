#!/bin/sh
# A recursion goes just as deep as README.md's count says.
set -e

# Runs the program with these arguments, and compares what it prints with standard input.
expect_output() {
  "$PROGRAM" "$@" > out < /dev/null
  diff - out || { echo "wrong output for: $*"; exit 1; }
}

# `main` takes 4 words and `down` 3, so the stack has room for down(21843) and no more.
cat > edge <<'END'
fn main()
  depth = input 2
  depth = depth + 21843
  down(depth)
fn down(n)
  if n < 1 goto done
  n = n - 1
  down(n)
done:
  return n
END
expect_output edge --runs 10 --one-in 1 --max-steps 1000000 <<'END'
10 runs: 5 passed and 5 failed.
Sampled 218,440 of 218,440 visits to 1 site, in 4.5 bytes a run.

No suspect was seen true in 5 failures:
           5  stack overflow at line 8

5 unexplained = 5 failures
END
