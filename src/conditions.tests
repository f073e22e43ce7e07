import ./assembler
import ./simulation { Setup }

// Returns the conditions that one run of these lines of main is found to have in this state.
fn found(body: Str, knowledge: Knowledge) -> List<Text> {
  program = assembler.assemble("fn main()\n{body}\nend:\nfn f(x)\nreturn x")
  setup = Setup { runs: 1, seed: 1, max_steps: 99 }
  reports = simulation.simulate_runs(program, simulation.uniform_periods(program, 1), setup).reports
  list(program.sites).filter(each => each.in_run(reports[0]) == knowledge).map(each => each.text)
}

test "a condition's words say what happened" {
  expect found("if 1 < 2 goto end", :seen_true) == ["1 < 2 is true"]
  expect found("if 2 < 1 goto end", :seen_true) == ["2 < 1 is false"]
  expect found("if 2 < 1 goto end", :seen_false) == ["2 < 1 is true"]
  expect found("x = f(-3)", :seen_true)
    == ["f(-3) returns < 0", "f(-3) returns <= 0", "f(-3) returns != 0"]
  expect found("x = f(0)", :seen_true)
    == ["f(0) returns == 0", "f(0) returns <= 0", "f(0) returns >= 0"]
  expect found("x = f(3)", :seen_true)
    == ["f(3) returns > 0", "f(3) returns != 0", "f(3) returns >= 0"]
}

test "with no sample, a condition and its opposite are both unknown" {
  expect found("return\nif 1 < 2 goto end", :unknown) == ["1 < 2 is true", "1 < 2 is false"]
}
