fn main()
  titled = input 10
  w = 1
top:
  kind = titled + i
  if kind != 0 goto row
  w = input 2
  goto next
row:
  x = 100 / w
next:
  i = i + 1
  if i < 200 goto top
