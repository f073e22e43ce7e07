fn main()
  depth = input 2
  depth = depth + 21843
  down(depth)
fn down(n)
  if n < 1 goto done
  n = n - 1
  down(n)
done:
  return n
