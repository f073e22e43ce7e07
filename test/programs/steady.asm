fn main()
  mode = input 2
top:
  if mode == 0 goto next
next:
  i = i + 1
  if i < 1000 goto top
  luck = input 4
  check luck != 0
