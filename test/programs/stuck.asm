fn main()
  bulk = input 2
  n = bulk * 198
  n = n + 2
  step = input 100
  step = step + 99
  step = step / 100
top:
  if bulk == 0 goto single
  discount = discount + 1
single:
  i = i + step
  if i < n goto top
