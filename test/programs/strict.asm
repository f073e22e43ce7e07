fn main()
  strict = input 2
  sound = input 20
top:
  if strict == 0 goto next
  check sound != 0
next:
  i = i + 1
  if i < 200 goto top
  check sound != 0
