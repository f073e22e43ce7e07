// These tests run the real main on a simulated machine.
import server/scenarios { CommandResult, run_command, start_command }

// It divides by zero in one run of four.
const divider = """
  fn main()
    n = pick()
    share = 12 / n
  fn pick()
    n = input 4
    return n
  """

fn with_tool(scene: fn()) {
  files = [("divider", divider), ("sound", "fn main()"), ("wrong", "fn main()\ngoto x\u{1b}")]
  scenarios.run(main, autostart: false, files: files.map(x => (x.0, x.1.bytes)), scene)
}

test "one bug, from the program's text to the summary" with scenarios {
  expected = """
    400 runs: 312 passed and 88 failed.
    Sampled 400 of 400 visits to 1 site, in 2.0 bytes a run.

    1. pick() returns == 0 (line 2, in main)
       Raises the chance of failure by 73.6 points or more:
         from 22.0% (88 of 400 runs) where it was sampled
         to 100.0% (88 of 88 runs) where it was seen true
       Explains 88 failures:
              88  division by zero at line 3

    88 + 0 unexplained = 88 failures

    """
  with_tool(() => {
    expect run_command("divider -n 400") == CommandResult { stdout: expected }
  })
}

test "a program that never fails has no suspects" with scenarios {
  expected = """
    1 run: 1 passed and 0 failed.
    Sampled 0 of 0 visits to 0 sites, in 0.0 bytes a run.

    0 unexplained = 0 failures

    """
  with_tool(() => {
    expect run_command("sound -n 1") == CommandResult { stdout: expected }
  })
}

test "each option reaches the simulation" with scenarios {
  with_tool(() => {
    plain = run_command("divider -n 400").stdout
    expect run_command("divider -n 400 --seed 1").stdout == plain
    expect run_command("divider -n 400 --seed 2").stdout != plain
    expect run_command("-n 10 --budget 99999").stdout == run_command("-n 10 --one-in 1").stdout
    expect run_command("divider -n 400 --one-in 999999999").stdout.contains("Sampled 0 of 400 ")
    expect run_command("divider -n 400 --max-steps 1").stdout
      .contains("400  out of steps at line 5")
  })
}

test "a follow-up leaves the first summary as it was, and makes the next runs" with scenarios {
  with_tool(() => {
    first = run_command("divider -n 400 --one-in 2").stdout
    both = run_command("divider -n 400 --one-in 2 --follow-up 100").stdout
    expect first.starts_with("400 runs: 312 passed and 88 failed.\n")
    expect run_command("divider -n 500").stdout
      .starts_with("500 runs: 395 passed and 105 failed.\n")
    expect both.starts_with(
      "{first}\nFollow-up on line 2:\n100 runs: 83 passed and 17 failed.\nSampled 100 of 100 visits"
    )

    expect both.ends_with("""
      17 + 0 unexplained = 17 failures

      Verdicts on the first suspects:
      1. pick() returns == 0 (line 2, in main): confirmed as follow-up suspect 1

      """)
  })
}

test "a follow-up with a seed makes that seed's runs, whatever the first batch" with scenarios {
  seed = each("0", "2", "-1000", "9223372036854775807", "-9223372036854775808")
  batch = each("-n 400", "-n 700 --seed 9 --one-in 2")
  with_tool(() => {
    first = run_command("divider {batch}").stdout
    alone = run_command("divider -n 300 --seed {seed} --one-in 1").stdout
    expect run_command("divider {batch} --follow-up 300 --follow-up-seed {seed}") == CommandResult {
      stdout: "{first}\nFollow-up on line 2, with seed {seed}:\n{alone}"
        + "\nVerdicts on the first suspects:\n"
        + "1. pick() returns == 0 (line 2, in main): confirmed as follow-up suspect 1\n",
    }
  })
}

test "with no site to watch, a follow-up makes no runs" with scenarios {
  // Even the first batch's seed repeats nothing then.
  seed = each("", " --follow-up-seed 5", " --follow-up-seed 1")
  with_tool(() => {
    expect run_command("sound -n 1 --follow-up 4294967295{seed}")
      == CommandResult { stdout: run_command("sound -n 1").stdout + "\nNothing to follow up.\n" }
  })
}

// Expects exit code 2, nothing on standard output, and a message that has these words.
fn expect_refusal(command: Str, words: Str) {
  refused = run_command(command)
  expect refused.exit_code == 2 and refused.stdout == "" and refused.stderr.contains(words)
}

test "a follow-up has the range of --runs" with scenarios {
  runs = each("0", "-1", "4294967296", "x")
  with_tool(() => expect_refusal("divider --follow-up {runs}", "--follow-up"))
}

test "a follow-up's seed needs a follow-up, and has the range of --seed" with scenarios {
  with_tool(() => {
    expect_refusal("--follow-up-seed 2", "--follow-up-seed needs --follow-up")
    for seed in ["9223372036854775808", "-9223372036854775809", "1,000", "1.5", "x", ""] {
      expect_refusal("--follow-up 100 --follow-up-seed {seed}", "--follow-up-seed")
    }
  })
}

test "a follow-up's seed is refused just when a run would be in both batches" with scenarios {
  repeats = "--follow-up-seed would repeat runs of --seed"
  with_tool(() => {
    expect_refusal("divider -n 400 --follow-up 1 --follow-up-seed 1", repeats)
    expect_refusal("divider -n 1 --seed -7 --follow-up 400 --follow-up-seed -7 --watch 2", repeats)

    // This seed's runs are those of seed 1, from its 401st on.
    later = "-5372355963257944447"
    expect_refusal("divider -n 401 --follow-up 100 --follow-up-seed {later}", repeats)
    expect_refusal("divider -n 100 --seed {later} --follow-up 401 --follow-up-seed 1", repeats)
    expect run_command("divider -n 100 --seed {later} --follow-up 400 --follow-up-seed 1").stdout
      .contains("with seed 1:\n400 runs: 312 passed and 88 failed.\n")
    expect run_command("divider -n 400 --follow-up 100 --follow-up-seed {later}").stdout
      .contains("with seed {later}:\n100 runs: 83 passed and 17 failed.\n")
  })
}

test "a watched line needs a follow-up, and a branch or a kept call" with scenarios {
  with_tool(() => {
    expect_refusal("divider --watch 2", "--watch needs --follow-up")
    expect_refusal("divider --follow-up 1 --watch x", "--watch")
    expect_refusal("--follow-up 100 --watch 10 --watch 15", "line 15 ")

    // In the shop, these are a comment, a call that isn't kept, a label, a check and no line at
    // all. So many runs would never end, so the refusal comes before them.
    for line in [1, 8, 16, 75, 78, 0, -10] {
      expect_refusal("-n 4294967295 --follow-up 1 --watch {line}", "line {line} ")
    }
  })
}

test "each watched line is named once, in order" with scenarios {
  with_tool(() => {
    expect run_command("-n 1 --follow-up 1 --watch 39 --watch 10 --watch 72 --watch 39").stdout
      .contains("\n\nFollow-up on lines 10, 39, 72:\n1 run: ")
    expect run_command("divider -n 400 --follow-up 1 --watch 2").stdout
      .contains("\n\nFollow-up on line 2:\n1 run: ")
  })
}

test "the help covers the follow-up's options" with scenarios {
  with_tool(() => {
    help = run_command("--help").stdout
    expect help.contains("--follow-up N") and help.contains("--watch LINE")
    expect help.contains("--follow-up-seed S")
  })
}

test "a mistake in the program exits with 1, and a wrong command line with 2" with scenarios {
  with_tool(() => {
    wrong = run_command("wrong")
    expect wrong.exit_code == 1 and wrong.stdout == ""
    expect wrong.stderr.starts_with("bugloc: line 2: there is no label named 'x")
    expect not wrong.stderr.contains("\u{1b}")
    expect run_command("x")
      == CommandResult { exit_code: 2, stderr: "bugloc: \"x\": no such file or folder\n" }
    for option in [
      "--runs 0",
      "--one-in 0",
      "--max-steps 0",
      "--seed x",
      "--budget 0",
      "--budget 1 --one-in 1",
    ] {
      expect run_command("sound {option}").exit_code == 2
    }
  })
}

test "a reader that goes away ends the tool with 141" with scenarios {
  with_tool(() => {
    process = start_command("sound -n 1")
    process.close_output()
    expect process.wait_for_exit(1m) == 141
  })
}
