fn main()
  kind = input 60
  if kind < 6 goto odd
odd:
  if kind == 0 goto a
a:
  if kind == 1 goto b
b:
  if kind == 2 goto c
c:
  check kind != 0
  check kind != 1
  check kind != 2
