// Splits a program's text into tokens, and groups its lines by function.
import ./program { Array, memory_words }

pub data Mistake { line: Int?, message: Text }

Mistake is Shown {
  fn text(self) -> Text {
    if @line is some(line) { "line {line}: {@message}" } else { @message }
  }
}

pub data Line { number: Int, tokens: List<Str> }
pub data Definition { position: u32, line: Int, parameters: List<Str>, body: List<Line> = [] }

pub data Source {
  functions: Map<Text, Definition> = Map(),
  arrays: Map<Text, Array> = Map(),
  array_words: Size = 0,
}

const blanks = ascii_set(" \t")
const punctuation = ascii_set("()[],:")
const token_ends = ascii_set(" \t()[],:")
const name_bytes = ascii_set_where(c => c is 'a'..='z' | 'A'..='Z' | '0'..='9' | '_')

pub fn Line.mistake(self, message: Str) -> Mistake { Mistake { line: @number, message } }

pub fn Line.expect_name(self, token: Str) {
  if token.is_empty() or token[0].is_digit() or token.skip(0, name_bytes) < token.size {
    fail @mistake("expected a name, but found '{token}'")
  }
}

// Returns the items of a list such as `(a, b)`.
pub fn Line.items_of(self, tokens: [Str]) -> List<Str> {
  if tokens is ["(", ")"] { return [] }
  is_list = tokens.size >= 3
    and tokens.size % 2 == 1
    and tokens[0] == "("
    and tokens[tokens.size - 1] == ")"
    and every i in 1..tokens.size / 2 { tokens[2 * i] == "," }
  if not is_list { fail @mistake("expected a list such as (a, b)") }

  List.filled_by(tokens.size / 2, i => tokens[2 * i + 1])
}

fn tokenize(line: Str) -> List<Str> {
  (code, _) = line.cut('#')
  var tokens = List<Str>(), at = code.skip(0, blanks)
  while at < code.size {
    rest = code[at..]
    size = if punctuation.has(rest[0]) { 1 } else { rest.find_in(token_ends) else rest.size }
    tokens.push(rest[..size])
    at = code.skip(at + size, blanks)
  }

  tokens
}

fn Source.declare_array(edit self, line: Line) {
  [_, name, "[", digits, "]"] = line.tokens else fail line.mistake("expected array NAME[SIZE]")
  line.expect_name(name)
  if @arrays.has(name) {
    fail line.mistake("there is already an array named '{name}'")
  }

  size = digits.to_int() else fail line.mistake("expected a size, but found '{digits}'")
  if size < 1 { fail line.mistake("an array needs at least one word") }
  if size > memory_words - @array_words {
    fail line.mistake("the arrays don't fit in the machine's {memory_words.with_commas()} words")
  }

  @arrays[name] = Array { start: u32(@array_words), size: u32(size) }
  @array_words += size
}

pub fn read(text: Str) -> Source {
  var source = Source {}, current: Str? = none
  for index, content in text.lines() {
    line = Line { number: index + 1, tokens: tokenize(content) }
    match line.tokens {
      [] => {}
      ["array", name, ..] if name is not "=" | "[" | "(" | ":" => source.declare_array(line)
      ["fn", name, ..] if name is not "=" | "[" | "(" | ":" => {
        line.expect_name(name)
        if source.functions.has(name) {
          fail line.mistake("there is already a function named '{name}'")
        }

        source.functions[name] = Definition {
          position: u32(source.functions.size),
          line: line.number,
          parameters: line.items_of(line.tokens[2..]),
        }

        current = name
      }
      else => {
        name = current else fail line.mistake("expected fn or array")
        edit function = source.functions.get(name) else panic("the current function was added")
        function.body.push(line)
      }
    }
  }

  source
}
