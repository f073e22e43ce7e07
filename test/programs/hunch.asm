fn main()
  mode = input 40
  if mode != 0 goto usual
  bad = 1
usual:
  size = input 3
  if size == 0 goto done
done:
  check bad == 0
