import ./assembler
import ./program { Relation }

// Runs the lines as the body of main, so the first of them is line 2.
fn outcome(body: Str, max_steps: Size = 1_000_000) -> Crash? {
  var machine = Machine.new()
  machine.run(assembler.assemble("fn main()\n{body}"), max_steps, random.new(1), (_, _) => {})
}

fn visits(body: Str) -> List<(Int, Int)> {
  var machine = Machine.new(), seen = List<(Int, Int)>()
  _ = machine.run(
    assembler.assemble("fn main()\n{body}"),
    1000,
    random.new(1),
    (site, what) => seen.push((site, what)),
  )

  seen
}

fn computes(left: Int, symbol: Str, right: Int, exact: i128) -> Bool {
  outcome("x = {left} {symbol} {right}\ncheck x == {Int.wrap(exact)}") is none
}

test "arithmetic is exact, and then wraps" (a: Int, b: Int) {
  expect computes(a, "+", b, i128(a) + b) and computes(a, "-", b, i128(a) - b)
  expect computes(a, "*", b, i128(a) * b)
  expect computes(a, "&", b, a & b) and computes(a, "|", b, a | b) and computes(a, "^", b, a ^ b)
  if b != 0 {
    expect computes(a, "/", b, i128(a) / b) and computes(a, "%", b, i128(a) % b)
  }
}

test "the lowest number can be divided by -1" {
  expect computes(Int.min_value(), "/", -1, Int.min_value())
  expect computes(Int.min_value(), "%", -1, 0)
}

test "each comparison decides a branch and a check" {
  relation = each(Relation.all)
  a = each(Int.min_value(), -1, 0, Int.max_value())
  b = each(Int.min_value(), 0, Int.max_value())
  expected = match relation {
    :less => a < b
    :equal => a == b
    :greater => a > b
    :at_most => a <= b
    :unequal => a != b
    :at_least => a >= b
  }

  expect visits("if {a} {relation.symbol} {b} goto end\nend:") == [(0, Int(expected))]
  expect (outcome("check {a} {relation.symbol} {b}") is none) == expected
}

test "each fault names its line" {
  expect outcome("x = 1 {each("/", "%")} 0") == Crash { fault: :zero_divisor, line: 2 }
  expect outcome("x = 0\ncheck x > 0") == Crash { fault: :failed_check, line: 3 }
  expect outcome("x = input 0") == Crash { fault: :empty_input, line: 2 }
  expect outcome("main()") == Crash { fault: :stack_overflow, line: 2 }
  expect outcome("top:\ngoto top") == Crash { fault: :hang, line: 3 }
}

test "an index can't reach the array beside its own" {
  access = each("x = b[-1]", "x = b[2]", "b[-1] = 0", "b[2] = 0")
  expect outcome("{access}\narray a[2]\narray b[2]\narray c[2]")
    == Crash { fault: :bad_index, line: 2 }
}

test "a run may use all its steps, counting main's return" {
  expect outcome("x = 1\nx = 2", max_steps: 3) is none
  expect outcome("x = 1\nx = 2", max_steps: 2) == Crash { fault: :hang, line: 3 }
}

type Variables = Int where 0 <= it <= 20

test "a recursion overflows the stack just when README.md's count says so" (
  variables: Variables,
  numbers: List<i8>,
) {
  // None of these lines is run. Each number is written in two ways, and the array's size and the
  // comment aren't operands.
  unused = List.filled_by(variables, at => "v{at} = n\n").join("")
    + numbers.map(number => "check {number} == {Int(number).zero_pad(5)}\n").join("")
    + "array cells[1000]  # 2000"
  down = "fn down(n)\nif n == 1 goto done\nn = n - 1\ndown(n)\ndone:\nreturn n\n{unused}"

  // `main` has the number of calls, and 0.
  words = 1 + variables + Set.of(numbers + [0, 1]).size
  calls = (65_536 - 2) / words
  expect outcome("down({calls})\n{down}") is none
  expect outcome("down({calls + 1})\n{down}") == Crash { fault: :stack_overflow, line: 6 }
}

test "each call has its own variables" {
  body = """
    x = fibonacci(15)
    check x == 610
    fn fibonacci(n)
      check a == 0
      if n < 2 goto small
      n = n - 1
      a = fibonacci(n)
      n = n - 1
      b = fibonacci(n)
      n = a + b
    small:
      return n
    """
  expect outcome(body) is none
}

test "the sign of each value that's kept is visited" {
  expect visits("x = f(-7)\nx = f(0)\nf(1)\nx = f(9)\nfn f(n)\nreturn n")
    == [(0, 0), (1, 1), (2, 2)]
}

test "a run sees nothing of the one before, even if that crashed inside a call" {
  dirty = assembler.assemble("array a[1]\nfn main()\na[0] = 5\nx = f()\nfn f()\ncheck 0 == 1")
  clean = assembler.assemble("array a[1]\nfn main()\ncheck x == 0\nx = a[0]\ncheck x == 0")
  var machine = Machine.new()
  expect machine.run(dirty, 99, random.new(1), (_, _) => {}) is not none
  expect machine.run(clean, 99, random.new(1), (_, _) => {}) is none
}
