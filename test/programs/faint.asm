fn main()
  kind = input 3
  n = input 10
  n = n / 7
  n = n * 30
  n = n + 10
top:
  x = kind + i
  if x != 0 goto plain
  wide = 1
plain:
  i = i + 1
  if i < n goto top
  used = wide * n
  check used < 20
