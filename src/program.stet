// A program for the invented machine, as the assembler leaves it.

// A word in a function's frame. Constants have slots too, so every operand is read the same way.
pub type Slot = u32

// Positions in a Program's `code` and `sites`.
pub type Address = u32
pub type SiteId = u32

// The machine has this many words for arrays, and as many again for its stack.
pub const memory_words = 65_536

// What one visit to a site can show. A returned value is negative (0), zero (1) or positive (2),
// and a branch is not taken (0) or taken (1).
pub type Outcome = Int where 0 <= it < 3

// A set of outcomes, with a bit for each.
pub type Outcomes = u8 where it < 8

pub const any_outcome: Outcomes = 0b111

// `signs` has the signs of left - right for which the relation holds.
pub table Relation | symbol: Str | signs: Outcomes {
  less             | "<"         | 0b001
  equal            | "=="        | 0b010
  greater          | ">"         | 0b100
  at_most          | "<="        | 0b011
  unequal          | "!="        | 0b101
  at_least         | ">="        | 0b110
}

pub data Operands { to: Slot, left: Slot, right: Slot }
pub data Comparison { left: Slot, right: Slot, signs: Outcomes }

// The part of memory that an array occupies.
pub data Array { start: u32, size: u32 }

pub type Instruction =
  | move(to: Slot, from: Slot)
  | add(Operands)
  | subtract(Operands)
  | multiply(Operands)
  | divide(Operands)
  | remainder(Operands)
  | bit_and(Operands)
  | bit_or(Operands)
  | bit_xor(Operands)
  | input(to: Slot, limit: Slot)
  | load(to: Slot, array: Array, index: Slot)
  | store(from: Slot, array: Array, index: Slot)
  | check(Comparison)
  | jump(target: Address)
  | branch(test: Comparison, target: Address, site: SiteId)
  | call(call: u32)  // a position in the Program's `calls`
  | leave(value: Slot)

// `frame` is how the function's slots start: its constants are in place, and the rest are zero.
// The parameters come first.
pub data Function { entry: Address, frame: List<Int> }

// A call whose value is kept is a site, and one whose value is dropped isn't.
pub data Call { function: u32, arguments: List<Slot>, kept: Kept? }
pub data Kept { to: Slot, site: SiteId }

pub type SiteKind = branch | returned

// A place that can be sampled. `text` is the comparison or the call, as in "size > 9" or
// "find(key)".
pub data Site { kind: SiteKind, line: Int, function: Text, text: Text }

pub data Program {
  code: List<Instruction> = [],
  lines: List<Int> = [],  // the source line of each instruction
  functions: List<Function> = [],
  calls: List<Call> = [],
  sites: List<Site> = [],
  main: u32 = 0,
  array_words: Size = 0,
}
