fn main()
top:
  c = input 5000
  if c != 0 goto fine
  bad = input 2
fine:
  i = i + 1
  if i < 500 goto top
  check bad == 0
  luck = input 50
  check luck != 0
