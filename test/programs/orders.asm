fn main()
  size = input 20
  if size == 0 goto empty
  weight = 5
empty:
  speed = input 100
  if speed >= 4 goto pay
  held = 1
pay:
  rate = 100 / weight
  vans = input 3
  vans = vans - held
  check vans >= 0
