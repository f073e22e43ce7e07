array cells[4]
fn main()
  q = -7 / 2
  check q == -3
  r = -7 % 2
  check r == -1
  w = 9223372036854775807 + 1
  check w == -9223372036854775808
  b = 12 & 10
  b = b ^ 1
  check b == 9
  at = input 4
  old = cells[at]
  check old == 0
  cells[at] = b
  n = count(at)
  pick = input n
fn count(at)
  return at
