fn main()
  load = input 10
  if load < 6 goto heavy
heavy:
  disk = input 25
  if disk == 0 goto full
full:
  if disk > 0 goto room
room:
  check load >= 6
  check disk > 0
