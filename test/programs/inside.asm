fn main()
top:
  c = input 2000
  check c != 0
  c = input 2
  if c == 0 goto even
even:
  i = i + 1
  if i < 20 goto top
