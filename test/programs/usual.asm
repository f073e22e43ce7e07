fn main()
  mode = input 20
  if mode == 0 goto done
  luck = input 20
  check luck != 0
done:
