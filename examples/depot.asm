array stock[30]

fn main()
  shelf = find()
  count = stock[shelf]    # BUG 1: the item may not be on any shelf
  lines = input 50
  if lines == 0 goto pay
  weight = lines * 5
pay:
  rate = 1000 / weight    # BUG 2: an empty order weighs nothing
  label = input 500
  check label != 77       # BUG 3: nothing hints at this one

fn find()
  item = input 32
  if item < 30 goto found
  return -1
found:
  return item
