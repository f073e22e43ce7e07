fn main()
  short = input 10
  short = short / 9
  n = short * -198
  n = n + 200
top:
  i = i + 1
  if i < n goto top
  check short == 0
