fn main()
  bulk = input 2
  n = bulk * 198
  n = n + 2
  w = input 20
top:
  if bulk == 0 goto single
  discount = discount + 1
single:
  x = 100 / w
  i = i + 1
  if i < n goto top
