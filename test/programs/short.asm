fn main()
top:
  c = input 400
  if c != 0 goto fine
  bad = 1
fine:
  i = i + 1
  if i < 20 goto top
  check bad == 0
