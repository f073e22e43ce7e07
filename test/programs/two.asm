fn main()
  mode = input 10
  if mode != 0 goto top
  bad = 1
top:
  c = input 10000
  if c != 0 goto fine
  bad = 1
fine:
  i = i + 1
  if i < 300 goto top
  check bad == 0
