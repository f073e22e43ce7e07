test "brackets, commas and colons are tokens, and a comment isn't" {
  expect tokenize("\tx = f(a,-1)  # why") == ["x", "=", "f", "(", "a", ",", "-1", ")"]
  expect tokenize("top:") == ["top", ":"]
  expect tokenize("  # é").is_empty()
}

test "lines are grouped by function, and arrays are laid end to end" {
  source = read("array a[3]\nfn f(x, y)\n\n  return x\narray b[2]\nfn main()\n")
  expect source.arrays.values() == [Array { start: 0, size: 3 }, Array { start: 3, size: 2 }]
  expect source.functions.keys() == ["f", "main"]
  expect source.functions.values()[0].parameters == ["x", "y"]
  expect source.functions.values()[0].body == [Line { number: 4, tokens: ["return", "x"] }]
}

fn complaint(text: Str) -> Text {
  _ = read(text) catch e { return "{e}" }
  "none"
}

test "a mistake in a declaration names its line" {
  expect complaint("x = 1") == "line 1: expected fn or array"
  expect complaint("fn f()\nfn f()") == "line 2: there is already a function named 'f'"
  expect complaint("fn 9f()") == "line 1: expected a name, but found '9f'"
  expect complaint(each("fn f", "fn f(a b c)", "fn f(a,)", "fn f(a"))
    == "line 1: expected a list such as (a, b)"
  expect complaint("array a 3") == "line 1: expected array NAME[SIZE]"
  expect complaint("array a[n]") == "line 1: expected a size, but found 'n'"
  expect complaint("array a[0]") == "line 1: an array needs at least one word"
  expect complaint("array a[1]\narray a[1]") == "line 2: there is already an array named 'a'"
}

test "the arrays may fill the memory, but no more" {
  expect complaint("array a[65535]\narray b[1]") == "none"
  expect complaint("array a[65535]\narray b[2]")
    == "line 2: the arrays don't fit in the machine's 65,536 words"
}
