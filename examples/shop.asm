# A shop handles one order in each run. Five bugs are planted in it, and marked BUG. Each of the
# first four goes wrong some way from where it crashes.

array catalog[200]
array stock[200]

fn main()
  open_shop()
  item = input 208
  shelf = find(item)            # BUG 1: the item may not be in the catalog, and nobody looks
  lines = input 60
  weight = weigh(lines)         # BUG 2: an empty order weighs nothing
  speed = input 100
  if speed >= 6 goto pay
  held = 1                      # BUG 3: an express order holds a van, and may not let it go
pay:
  answer = charge(weight)
  deliver(shelf, weight, held, answer)

fn open_shop()
next:
  item = i * 7
  item = item % 200
  catalog[i] = item
  count = input 9
  if count > 0 goto stocked
  count = 12
stocked:
  stock[i] = count
  i = i + 1
  if i < 200 goto next

# Returns the item's shelf, or -1.
fn find(item)
next:
  known = catalog[shelf]
  if known == item goto found
  shelf = shelf + 1
  if shelf < 200 goto next
  return -1
found:
  return shelf

fn weigh(lines)
next:
  if i >= lines goto done
  grams = parcel()
  total = total + grams
  i = i + 1
  goto next
done:
  return total

fn parcel()
  grams = input 900
  grams = grams + 100
  return grams

# Returns a receipt's number, or -1 once in 200 times, when the bank is down.
fn charge(weight)
  luck = input 200
  if luck == 0 goto down
  receipt = weight + 1
  return receipt
down:
  return -1

fn deliver(shelf, weight, held, answer)
  rate = 90000 / weight
  count = stock[shelf]
wait:                           # BUG 4: it waits for a receipt, but never asks the bank again
  if answer < 0 goto wait
  free_vans = input 3
  free_vans = free_vans - held
  check free_vans >= 0
  label = input 500
  check label != 77             # BUG 5: no branch or returned value hints at this one
