// Turns a program's text into instructions, and lists the sites that can be sampled.
import ./program { Array, Call, Comparison, Function, Instruction, Kept, Operands, Program }
import ./program { Relation, Site, SiteId, SiteKind, Slot }
import ./source { Definition, Line, Mistake, Source }

// The names of one function, and the frame that's being laid out for it.
type Scope {
  function: Text,
  labels: Map<Text, program.Address> = Map(),
  variables: Map<Text, Slot> = Map(),
  constants: Map<Int, Slot> = Map(),
  frame: List<Int> = [],
}

// A variable or a label may be used above the line that defines it, so both are found first.
fn Scope.new(function: Str, definition: Definition, entry: Int) -> Scope {
  var scope = Scope { function }, address = entry
  header = Line { number: definition.line, tokens: [] }
  for name in definition.parameters {
    if scope.variables.has(name) { fail header.mistake("two parameters are named '{name}'") }
    scope.declare(header, name)
  }

  for line in definition.body {
    if line.tokens is [label, ":"] {
      line.expect_name(label)
      if scope.labels.has(label) {
        fail line.mistake("there is already a label named '{label}'")
      }

      scope.labels[label] = u32(address)
      continue
    }

    if line.tokens is [name, "=", ..] and not scope.variables.has(name) {
      scope.declare(line, name)
    }

    address += 1
  }

  scope
}

fn Scope.declare(edit self, line: Line, name: Str) {
  line.expect_name(name)
  @variables[name] = u32(@frame.size)
  @frame.push(0)
}

fn Scope.constant(edit self, value: Int) -> Slot {
  if @constants.get(value) is some(slot) { return slot }
  slot = u32(@frame.size)
  @constants[value] = slot
  @frame.push(value)
  slot
}

fn Scope.slot(edit self, line: Line, token: Str) -> Slot {
  if token.to_int() is some(value) { return @constant(value) }
  @variables.get(token) else fail line.mistake("'{token}' is not a variable or a 64-bit number")
}

fn Scope.address(self, line: Line, label: Str) -> program.Address {
  @labels.get(label) else fail line.mistake("there is no label named '{label}'")
}

fn Scope.comparison(edit self, line: Line, left: Str, symbol: Str, right: Str) -> Comparison {
  relation = Relation.all.first_where(known => known.symbol == symbol)
    else fail line.mistake("'{symbol}' is not a comparison")
  Comparison { left: @slot(line, left), right: @slot(line, right), signs: relation.signs }
}

table arithmetic(symbol: Str, operands: Operands) -> Instruction? {
  "+" | _ => :add(operands)
  "-" | _ => :subtract(operands)
  "*" | _ => :multiply(operands)
  "/" | _ => :divide(operands)
  "%" | _ => :remainder(operands)
  "&" | _ => :bit_and(operands)
  "|" | _ => :bit_or(operands)
  "^" | _ => :bit_xor(operands)
  _   | _ => none
}

type Assembler { source: Source, program: Program }

fn Assembler.array(self, line: Line, name: Str) -> Array {
  @source.arrays.get(name) else fail line.mistake("there is no array named '{name}'")
}

fn Assembler.site(edit self, scope: Scope, line: Line, kind: SiteKind, text: Str) -> SiteId {
  @program.sites.push(Site { kind, line: line.number, function: scope.function, text })
  u32(@program.sites.size - 1)
}

// `tokens` is the function's name and then its arguments. `to` is the variable for its value.
fn Assembler.call(
  edit self,
  edit scope: Scope,
  line: Line,
  tokens: [Str],
  to: Str?,
) -> Instruction {
  name = tokens[0]
  callee = @source.functions.get(name) else fail line.mistake("there is no function named '{name}'")
  function = callee.position
  given = line.items_of(tokens[1..])
  if given.size != callee.parameters.size {
    fail line.mistake("'{name}' takes {callee.parameters.size.with_noun("argument", "arguments")}")
  }

  arguments = given.map(token => scope.slot(line, token))
  kept = to.map(variable => Kept {
    to: scope.slot(line, variable),
    site: @site(scope, line, :returned, "{name}({given.join(", ")})"),
  })

  @program.calls.push(Call { function, arguments, kept })
  :call(u32(@program.calls.size - 1))
}

fn Assembler.instruction(edit self, edit scope: Scope, line: Line) -> Instruction {
  match line.tokens {
    [_, "(", ..] => @call(edit scope, line, line.tokens, none)
    [to, "=", _, "(", ..] => @call(edit scope, line, line.tokens[2..], to)
    [to, "=", from] => :move(scope.slot(line, to), scope.slot(line, from))
    [to, "=", "input", limit] => :input(scope.slot(line, to), scope.slot(line, limit))
    [to, "=", name, "[", index, "]"] =>
      :load(scope.slot(line, to), @array(line, name), scope.slot(line, index))
    [name, "[", index, "]", "=", from] =>
      :store(scope.slot(line, from), @array(line, name), scope.slot(line, index))
    [to, "=", left, symbol, right] => {
      operands = Operands {
        to: scope.slot(line, to),
        left: scope.slot(line, left),
        right: scope.slot(line, right),
      }

      arithmetic(symbol, operands) else fail line.mistake("'{symbol}' is not an operator")
    }
    ["if", left, symbol, right, "goto", label] => :branch(
      scope.comparison(line, left, symbol, right),
      scope.address(line, label),
      @site(scope, line, :branch, "{left} {symbol} {right}"),
    )
    ["check", left, symbol, right] => :check(scope.comparison(line, left, symbol, right))
    ["goto", label] => :jump(scope.address(line, label))
    ["return", value] => :leave(scope.slot(line, value))
    ["return"] => :leave(scope.constant(0))
    else => fail line.mistake("this is not an instruction")
  }
}

fn Assembler.emit(edit self, instruction: Instruction, line: Int) {
  @program.code.push(instruction)
  @program.lines.push(line)
}

fn Assembler.function(edit self, name: Str, definition: Definition) {
  entry = @program.code.size
  var scope = Scope(name, definition, entry)
  for line in definition.body {
    if line.tokens is not [_, ":"] { @emit(@instruction(edit scope, line), line.number) }
  }

  // This keeps a run from falling into the next function, and gives every frame at least one word,
  // so that endless recursion fills the stack.
  @emit(:leave(scope.constant(0)), definition.body.last()?.number else definition.line)
  @program.functions.push(Function { entry: u32(entry), frame: scope.frame })
}

pub fn assemble(text: Str) -> Program {
  source = source.read(text)
  main = source.functions.get("main")
    else fail Mistake { line: none, message: "there is no function named 'main'" }
  if not main.parameters.is_empty() {
    fail Mistake { line: main.line, message: "'main' can't have parameters" }
  }

  var assembler = Assembler {
    source,
    program: Program { main: main.position, array_words: source.array_words },
  }

  for name, definition in source.functions { assembler.function(name, definition) }
  take assembler.program
}
