fn main()
  size = input 20
  if size == 0 goto a
a:
  c = input 2
  if c == 0 goto b
b:
  c = input 2
  if c == 0 goto c
c:
  x = 100 / size
