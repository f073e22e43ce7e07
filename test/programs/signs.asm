fn kind(titled, i)
  k = titled + i
  return k
fn main()
  titled = input 2
  w = input 20
top:
  k = kind(titled, i)
  room = w + 1
  room = room - second
  x = 100 / room
  second = 1
  i = i + 1
  if i < 200 goto top
