fn main()
  size = input 100
  if size < 3 goto tiny
tiny:
  if size < 20 goto small
small:
  check size >= 20
