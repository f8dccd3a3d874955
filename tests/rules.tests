// Checks the rules in NOTES.md on random programs, by running the old and new code in the model.

import random
import ../bytecode { Instruction }
import ../shortcut { Optimized }
import ./model { Step }
import ./programs { Shape }

const max_steps = 80

// The new run has to be the old run with some tests and jumps left out. So it performs the same
// actions, goes the way that each skipped test would have sent it, and is no longer.
fn expect_same_run(input: [Instruction], output: [Instruction], origins: [u32], start: [Int]) {
  before = model.run(input, start, max_steps)
  after = model.run(output, start, max_steps)
  var matched = 0
  for step in before.steps {
    if after.steps.get(matched) is some(next) and origins[next.position] == step.position {
      expect Step { ..next, position: step.position } == step
      if output[next.position] is :test(_, _, _) { expect input[step.position] is :test(_, _, _) }
      matched += 1
    } else {
      expect input[step.position] is :test(_, _, _) | :jump(_)
    }
  }

  if before.has_stopped {
    expect after.has_stopped and matched == after.steps.size
    expect after.registers == before.registers
  } else if after.has_stopped {
    // Between two steps of the new run, the old one can't pass the same instruction twice.
    longer = model.run(input, start, (max_steps + 1) * (input.size + 1))
    expect longer.has_stopped and longer.registers == after.registers
  }
}

fn expect_rules(seed: Int, shape: Shape) {
  var rng = random.new(seed)
  input = programs.random_program(edit rng, shape)
  optimized = shortcut.optimize(bytecode.encode(input))
  output = bytecode.decode(optimized.code)
  for _ in 0..20 {
    expect_same_run(input, output, optimized.origins, programs.random_registers(edit rng))
  }
}

test "random programs keep the rules" (seed: u32, shape: Shape) { expect_rules(seed, shape) }
