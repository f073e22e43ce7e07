fn main()
  size = input 20
  verbose = input 2
  if verbose == 0 goto work
  if size == 0 goto work
  logged = 1
work:
  x = 100 / size
