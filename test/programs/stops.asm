fn main()
top:
  c = input 4000
  if c != 0 goto fine
  check c != 0
fine:
  i = i + 1
  if i < 200 goto top
