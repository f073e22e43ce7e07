fn main()
  disk = input 25
  if disk == 0 goto full
full:
  load = input 10
  if load < 6 goto heavy
heavy:
  check load >= 6
  if disk > 0 goto room
room:
  check disk > 0
