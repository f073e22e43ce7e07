fn main()
  n = input 4
  if n == 0 goto dnoe
done:
