fn main()
top:
  c = input 20000
  if c != 0 goto fine
  bad = 1
fine:
  i = i + 1
  if i < 1000 goto top
  check bad == 0
