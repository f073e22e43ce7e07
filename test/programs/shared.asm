fn main()
  kind = input 100
  if kind < 10 goto odd
odd:
  if kind < 6 goto a
a:
  check kind >= 6
  check kind != 7
