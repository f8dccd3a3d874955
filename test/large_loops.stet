// Optimizes thousands of rules that compare all 256 registers, inside loops of hundreds of rules.
// That passes the pass's limit on relations, and has a loop's head forget dozens of registers.

import random { Rng }
import ../assembly
import ../bytecode { Instruction, register_count }
import ../shortcut
import ./helpers/checkout { Outcome, ample_steps }

const loop_count = 10
const rules_per_loop = 400
const laps = 3
const order_count = 60

const constants = [i32.min_value(), -1, 0, 1, i32.max_value()]

fn constant(edit rng: Rng) -> Int { constants[rng.below(constants.size)] }

// Rules that are near each other use the same few registers, so they often settle each other.
fn rule(edit rng: Rng, number: Int) -> Text {
  (a, b) = (1 + (number / 3 + rng.below(3)) % 255, 1 + (number / 3 + rng.below(3)) % 255)
  symbol = ["==", "!=", "<", ">=", ">", "<="][rng.below(6)]
  right = if rng.chance(0.5) { "r{b}" } else { "{constant(edit rng)}" }
  statement = match rng.below(24) {
    0 => "r{a} = r{b}"
    1 => "r{a} = r{b} + {constant(edit rng)}"
    2 => "r{a} = ask {number} r{b}"
    else => "act {number} r{a}"
  }

  // A few rules end the lap, so what they found out holds for all the rest of it.
  target = if rng.chance(0.002) { "next_lap" } else { "end{number}" }
  "if r{a} {symbol} {right} goto {target}\n{statement}\nend{number}:\n"
}

// r0 counts the laps.
fn rule_loop(edit rng: Rng, first_rule: Int) -> List<u8> {
  var source = "r0 = 0\nlap:\n"
  for number in first_rule..first_rule + rules_per_loop { source.add(rule(edit rng, number)) }

  assembly.assemble("{source}next_lap:\nr0 = r0 + 1\nif r0 < {laps} goto lap")
}

// Ends the run unless 100 different pairs of registers are in order, and then tests them all again.
fn ordered_pairs() -> List<u8> {
  var source = ""
  for _ in 0..2 {
    for low in 1..=100 {
      source.add("if r{low} > r{low + 128} goto end\nact 0 r{low}\n")
    }
  }

  assembly.assemble("{source}end:")
}

fn run_order(program: [Instruction], seed: Int) -> Outcome {
  var rng = random.new(seed), registers = [0; register_count]
  for edit value in registers { value = constant(edit rng) + rng.below(3) - 1 }
  if seed % 2 == 0 {
    for low in 1..=100 {
      if registers[low] > registers[low + 128] { registers.swap(low, low + 128) }
    }
  }

  checkout.run_with_answers(program, registers, ample_steps, () => constant(edit rng))
}

fn main() {
  var rng = random.new(1), code = ordered_pairs()
  for at in 0..loop_count { code.extend(rule_loop(edit rng, at * rules_per_loop)) }

  input = bytecode.decode(code)
  for byte_limit in [0, 1000, 4 * code.size] {
    optimized = shortcut.optimize(code, byte_limit)
    if optimized.copied_bytes > byte_limit { panic("too much was copied") }
    if optimized.code.size > code.size + optimized.copied_bytes { panic("the code grew too much") }

    output = bytecode.decode(optimized.code)
    for seed in 0..order_count {
      (before, after) = (run_order(input, seed), run_order(output, seed))
      if after.actions != before.actions { panic("order {seed} got other actions") }
      if after.registers != before.registers { panic("order {seed} left other values") }
      if after.usage.steps > before.usage.steps { panic("order {seed} has a longer path") }
      if after.usage.tests >= before.usage.tests { panic("order {seed} skipped no test") }
    }
  }
}
