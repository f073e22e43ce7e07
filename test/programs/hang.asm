fn main()
  kind = input 10
  luck = input 10
  step = 1
top:
  x = kind + seen
  if x != 0 goto plain
  step = 9 - luck
  step = step / 9
plain:
  seen = 1
  i = i + step
  if i < 20 goto top
