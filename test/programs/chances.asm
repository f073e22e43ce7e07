fn main()
  n = input 100
  n = n + 20
top:
  c = input 20
  if c == 0 goto rare
rare:
  i = i + 1
  if i < n goto top
  check n < 110
