array seen[500]
fn main()
  n = input 200
  n = n + 20
top:
  k = input 500
  h = seen[k]
  if h != 0 goto hit
  seen[k] = 1
hit:
  i = i + 1
  if i < n goto top
  check n < 200
