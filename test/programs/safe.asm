fn main()
  mode = input 10
  a = input 100
  if mode == 0 goto safe
  if a >= 30 goto done
  check a >= 30
safe:
  check a < 90
done:
