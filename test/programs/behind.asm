fn main()
  luck = input 5
  check luck != 0
  titled = input 5
  w = 1
top:
  kind = titled + i
  if kind != 0 goto row
  w = input 10
row:
  i = i + 1
  if i < 100 goto top
  x = 100 / w
