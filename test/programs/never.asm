fn main()
top:
  c = input 10
  if c != 0 goto next
  ready = 1
next:
  i = i + 1
  if i < 30 goto top
  check ready == 1
