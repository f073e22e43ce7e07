fn main()
  kind = input 3
  big = input 10
  big = big / 8
  n = input 40
  n = n + 80
  n = n * big
  few = input 3
  few = few + 1
  n = n + few
top:
  r = read(kind, i)
  seen = seen | r
  c = input 200
  if c != 0 goto plain
  comments = comments + 1
plain:
  i = i + 1
  if i <= n goto top
  used = seen * n
  check used < 50
fn read(kind, i)
  x = kind + i
  x = x + 1
  x = 1 / x
  return x
