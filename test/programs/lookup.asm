fn main()
  r = lookup()
  x = 100 / r
  check r >= 0
fn lookup()
  r = input 50
  r = r - 1
  return r
