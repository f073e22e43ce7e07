fn main()
top:
  r = read()
  lost = lost | r
  i = i + 1
  if i < 200 goto top
  check lost >= 0
fn read()
  c = input 4000
  c = c - 1
  return c
