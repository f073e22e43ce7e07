fn width()
  w = input 20
  return w
fn main()
  titled = input 2
  w = width()
top:
  kind = titled + i
  if kind != 0 goto row
  titles = titles + 1
  goto next
row:
  x = 100 / w
next:
  i = i + 1
  if i < 200 goto top
