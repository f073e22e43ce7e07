fn main()
  step = input 11
  step = step + 9
  step = step / 10
top:
  c = input 2000
  x = c + seen
  if x != 0 goto plain
  seen = 1
plain:
  i = i + step
  if i < 20 goto top
