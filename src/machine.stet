// The invented machine. Its words are signed 64-bit numbers, and its arithmetic wraps.
import random
import ./program { Address, Comparison, Kept, Outcome, Program, SiteId, memory_words }

pub table Fault  | description: Str {
  bad_index      | "index out of range"
  zero_divisor   | "division by zero"
  failed_check   | "failed check"
  empty_input    | "input from an empty range"
  stack_overflow | "stack overflow"
  hang           | "out of steps"
}

pub data Crash { fault: Fault, line: Int }

// Where a call returns to. `base` is the start of the caller's frame on the stack.
data Caller { resume: Address, base: Size, kept: Kept? }

// One machine does many runs, so that they can reuse its buffers.
pub type Machine { memory: List<Int> = [], stack: List<Int> = [], callers: List<Caller> = [] }

pub fn Machine.new() -> Machine { Machine {} }

// Returns the sign of left - right, without a branch or a subtraction that could overflow.
fn compare(left: Int, right: Int) -> Outcome {
  claim result == (if left < right { 0 } else if left == right { 1 } else { 2 })

  Int(left >= right) + Int(left > right)
}

inline fn holds(test: Comparison, frame: [Int]) -> Bool {
  (test.signs >> compare(frame[test.left], frame[test.right])) & 1 == 1
}

fn crash(program: Program, fault: Fault, address: Int) -> Crash {
  Crash { fault, line: program.lines[address] }
}

// Runs the program from a clean start, for at most `max_steps` instructions, and returns none if it
// passes. `visit` is told what happens at each site, and has no way to affect the run.
pub fn Machine.run(
  edit self,
  program: Program,
  max_steps: Size,
  inputs: random.Rng,
  visit: fn(SiteId, Outcome),
) -> Crash? {
  main = program.functions[program.main]
  if main.frame.size > memory_words { return crash(program, :stack_overflow, main.entry) }
  @memory.clear()
  @memory.grow_to(program.array_words, 0)
  @stack.clear()
  @stack.extend(main.frame)
  @callers.clear()

  var rng = copy inputs
  code = program.code[..]
  edit memory = @memory[..]
  var next: Int = main.entry, base: Size = 0, steps_left = max_steps
  loop {
    // The inner loop stays in one frame, and ends at a call or a return.
    edit frame = @stack[base..]
    loop {
      at = next
      if steps_left == 0 { return crash(program, :hang, at) }
      steps_left -= 1
      next += 1
      match code[at] {
        :move(to, from) => frame[to] = frame[from]
        :add(op) => frame[op.to] = frame[op.left] +% frame[op.right]
        :subtract(op) => frame[op.to] = frame[op.left] -% frame[op.right]
        :multiply(op) => frame[op.to] = frame[op.left] *% frame[op.right]
        :divide(op) => {
          left = frame[op.left]
          right = frame[op.right]
          if right == 0 { return crash(program, :zero_divisor, at) }
          frame[op.to] = if right == -1 { 0 -% left } else { left / right }
        }
        :remainder(op) => {
          right = frame[op.right]
          if right == 0 { return crash(program, :zero_divisor, at) }
          frame[op.to] = if right == -1 { 0 } else { frame[op.left] % right }
        }
        :bit_and(op) => frame[op.to] = frame[op.left] & frame[op.right]
        :bit_or(op) => frame[op.to] = frame[op.left] | frame[op.right]
        :bit_xor(op) => frame[op.to] = frame[op.left] ^ frame[op.right]
        :input(to, limit) => {
          count = frame[limit]
          if count < 1 { return crash(program, :empty_input, at) }
          frame[to] = rng.below(count)
        }
        :load(to, array, index) => {
          offset = frame[index]
          if not 0 <= offset < array.size { return crash(program, :bad_index, at) }
          frame[to] = memory[offset + array.start]
        }
        :store(from, array, index) => {
          offset = frame[index]
          if not 0 <= offset < array.size { return crash(program, :bad_index, at) }
          memory[offset + array.start] = frame[from]
        }
        :check(test) => if not holds(test, frame) { return crash(program, :failed_check, at) }
        :jump(target) => next = target
        :branch(test, target, site) => if holds(test, frame) {
          visit(site, 1)
          next = target
        } else {
          visit(site, 0)
        }
        :call(_) | :leave(_) => break
      }
    }

    if code[next - 1] is :call(position) {
      call = program.calls[position]
      callee = program.functions[call.function]
      top = @stack.size
      if top + callee.frame.size > memory_words { return crash(program, :stack_overflow, next - 1) }
      @stack.extend(callee.frame)
      for i, argument in call.arguments { @stack[top + i] = @stack[base + argument] }
      @callers.push(Caller { resume: u32(next), base, kept: call.kept })
      (next, base) = (callee.entry, top)
    } else if code[next - 1] is :leave(slot) {
      caller = try @callers.pop()  // The run passes when main returns.
      value = @stack[base + slot]
      @stack.truncate(base)
      (next, base) = (caller.resume, caller.base)
      if caller.kept is some(kept) {
        @stack[base + kept.to] = value
        visit(kept.site, compare(value, 0))
      }
    }
  }
}
