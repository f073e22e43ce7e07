fn main()
  big = input 10
  big = big / 9
  n = big * 990
  n = n + 10
top:
  c = input 500
  if c != 0 goto fine
fine:
  i = i + 1
  if i < n goto top
  check big == 0
