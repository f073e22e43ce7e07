const every_form = """
  array cells[4]
  fn main()
  top:
    n = input 4
    cells[n] = 7
    m = cells[n]
    if m <= 0 goto top
    half(m, 2)
    m = half(m, -2)
    check m != 0
    goto end
  end:
  fn half(a, b)
    c = a / b
    d = c
    return d
  """

test "branches and calls whose value is kept are the sites" {
  expect assemble(every_form).sites == [
    Site { kind: :branch, line: 7, function: "main", text: "m <= 0" },
    Site { kind: :returned, line: 9, function: "main", text: "half(m, -2)" },
  ]
}

test "a frame has the parameters, the variables and then each constant once" {
  assembled = assemble("fn main()\nfn f(a)\nb = a + 5\nb = b * 5")
  expect assembled.functions[1] == Function { entry: 1, frame: [0, 0, 5, 0] }
  expect assembled.code[1] == :add(Operands { to: 1, left: 0, right: 2 })
  expect assembled.lines == [1, 3, 4, 4]
}

test "a label at the end of a function leads to its return" {
  expect assemble("fn main()\ngoto end\nend:").code == [:jump(1), :leave(0)]
}

fn complaint(text: Str) -> Text {
  _ = assemble(text) catch e { return "{e}" }
  "none"
}

table Wrong | body: Str                 | message: Str {
  variable  | "x = y"                   | "'y' is not a variable or a 64-bit number"
  number    | "x = 9223372036854775808" | "'9223372036854775808' is not a variable or a 64-bit number"
  target    | "5 = 6"                   | "expected a name, but found '5'"
  label     | "goto x"                  | "there is no label named 'x'"
  array     | "x = a[0]"                | "there is no array named 'a'"
  function  | "f()"                     | "there is no function named 'f'"
  arguments | "main(1)"                 | "'main' takes 0 arguments"
  operator  | "x = 1 ? 2"               | "'?' is not an operator"
  relation  | "check 1 =< 2"            | "'=<' is not a comparison"
  form      | "launch 3"                | "this is not an instruction"
  twice     | "fn f(a, a)"              | "two parameters are named 'a'"
}

test "a mistake names its line" {
  wrong = each(Wrong.all)
  expect complaint("fn main()\n{wrong.body}") == "line 2: {wrong.message}"
  expect complaint("fn main()\na:\na:") == "line 3: there is already a label named 'a'"
}

test "a program needs a main with no parameters" {
  expect complaint("") == "there is no function named 'main'"
  expect complaint("fn main(a)") == "line 1: 'main' can't have parameters"
}
