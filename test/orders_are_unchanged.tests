// Checks the rules in NOTES.md on random programs, by running the old and new code in the model.
// Each program is optimized without samples and with them.

import random { Rng }
import ../bytecode { Condition, Instruction }
import ../samples { Sample }
import ../shortcut { Optimized, Tuned }
import ./helpers/checkout { sample }
import ./helpers/model { Step }
import ./helpers/programs { Palette, Shape, small_palette }

// The new run has to be the old run with some tests and jumps left out. So it performs the same
// actions, goes the way that each skipped test would have sent it, and is no longer.
fn expect_same_run(
  input: [Instruction],
  output: [Instruction],
  origins: [u32],
  start: [Int],
  answers: [Int],
) {
  max_steps = max(80, 3 * input.size)
  before = model.run(input, start, answers, max_steps)
  after = model.run(output, start, answers, max_steps)
  var matched = 0
  for step in before.steps {
    if after.steps.get(matched) is some(next) and origins[next.position] == step.position {
      expect Step { ..next, position: step.position } == step
      if output[next.position] is :test(_, _, _) { expect input[step.position] is :test(_, _, _) }
      matched += 1
    } else {
      expect input[step.position] is :test(_, _, _) | :jump(_)
    }
  }

  if before.has_stopped {
    expect after.has_stopped and matched == after.steps.size
    expect after.registers == before.registers
  } else if after.has_stopped {
    // Between two steps of the new run, the old one can't pass the same instruction twice.
    longer = model.run(input, start, answers, (after.steps.size + 1) * (input.size + 1))
    expect longer.has_stopped and longer.registers == after.registers
  }
}

// Counts the bytes of each old instruction, every time that it appears but the first.
fn repeated_bytes(input: [Instruction], output: [Instruction], origins: [u32]) -> Int {
  var seen = Set<u32>(), total = 0
  for at, instruction in output {
    if without_targets(instruction) != without_targets(input[origins[at]]) { continue }
    if seen.has(origins[at]) { total += instruction.byte_size() }
    seen.add(origins[at])
  }

  total
}

// Finds copies without trusting the pass's origins: they're the instructions that the new code has
// more of than the old. Any jump might stand in for a test, and removed code can hide some copies.
fn surplus_bytes(input: [Instruction], output: [Instruction]) -> Int {
  var surplus = Map<Instruction, Int>(), total = 0
  for instruction in output { surplus.get_or_insert(without_targets(instruction), 0) += 1 }
  for instruction in input { surplus.get_or_insert(without_targets(instruction), 0) -= 1 }
  for instruction, count in surplus {
    if instruction is not :jump(_) { total += max(count, 0) * instruction.byte_size() }
  }

  total
}

fn without_targets(instruction: Instruction) -> Instruction {
  match instruction {
    :jump(_) => :jump(0)
    :test(condition, _, _) => :test(condition, 0, 0)
    :statement(_) | :stop => instruction
  }
}

// This covers instructions that none of the runs reach.
fn expect_true_origins(input: [Instruction], output: [Instruction], origins: [u32]) {
  expect origins.size == output.size
  for at, instruction in output {
    original = input[origins[at]]
    expect without_targets(instruction) == without_targets(original)
      or (instruction is :jump(_) and original is :test(_, _, _))
  }
}

fn expect_rules(edit rng: Rng, input: [Instruction], palette: Palette, byte_limit: Size) {
  expect_kept(
    edit rng,
    input,
    palette,
    byte_limit,
    shortcut.optimize(bytecode.encode(input), byte_limit),
  )
  tuned = tuned_to_random_orders(edit rng, input, palette, byte_limit)
  expect_kept(edit rng, input, palette, byte_limit, tuned)
}

// Also checks the totals against the model, and that the samples are no worse off for being given.
fn tuned_to_random_orders(
  edit rng: Rng,
  input: [Instruction],
  palette: Palette,
  byte_limit: Size,
) -> Optimized {
  max_steps = max(80, 3 * input.size)
  var orders = List<Sample>(), starts = List<List<Int>>()
  for _ in 0..4 {
    start = programs.random_registers(edit rng, palette)
    run = model.run(input, start, palette.values(), max_steps)
    if not run.has_stopped { continue }
    orders.push(sample(start, u32(rng.below(1 << rng.below(33))), answers_given(run, input)))
    starts.push(start)
  }

  old_code = bytecode.encode(input)
  tuned = shortcut.optimize_for(old_code, byte_limit, orders, max_steps)
  expect shortcut.optimize_for(old_code, byte_limit, orders.reversed(), max_steps) == tuned

  totals = [old_code, tuned.code, shortcut.optimize(old_code, byte_limit).code].map(bytes => {
    var total: i128 = 0
    program = bytecode.decode(bytes)
    for at, start in starts {
      run = model.run(program, start, palette.values(), max_steps)
      total += run.test_count(program) * orders[at].count
    }

    total
  })

  expect tuned.old_tests == totals[0] and tuned.new_tests == totals[1] and totals[1] <= totals[2]
  Tuned { code, copied_bytes, origins, .. } = tuned
  Optimized { code, copied_bytes, origins }
}

fn answers_given(run: model.Run, program: [Instruction]) -> List<Int> {
  List.filled_by(run.steps.size, at => at).filter_map(at => run.answer_at(at, program))
}

fn expect_kept(
  edit rng: Rng,
  input: [Instruction],
  palette: Palette,
  byte_limit: Size,
  optimized: Optimized,
) {
  code = bytecode.encode(input)
  output = bytecode.decode(optimized.code)
  expect_true_origins(input, output, optimized.origins)
  expect surplus_bytes(input, output) <= optimized.copied_bytes
  expect optimized.copied_bytes
    == max(repeated_bytes(input, output, optimized.origins), optimized.code.size - code.size)
  expect optimized.copied_bytes <= byte_limit
  expect optimized.code.size <= code.size + optimized.copied_bytes
  for _ in 0..20 {
    start = programs.random_registers(edit rng, palette)
    expect_same_run(input, output, optimized.origins, start, palette.values())
  }
}

fn expect_rules_of_seed(seed: Int, shape: Shape, is_extreme: Bool, byte_limit: Size) {
  var rng = random.new(seed)
  palette = if is_extreme { programs.extreme_palette(edit rng) } else { small_palette }
  input = programs.random_program(edit rng, shape, palette)
  expect_rules(edit rng, input, palette, byte_limit)
}

test "random programs keep the rules" (seed: u32, shape: Shape, tight_limit: u8) {
  for byte_limit in [0, Int(tight_limit), 5000] {
    for is_extreme in [false, true] { expect_rules_of_seed(seed, shape, is_extreme, byte_limit) }
  }
}

// Generated seeds often repeat, so this makes sure of many different programs.
test "a thousand programs of each shape and palette keep the rules" {
  set_time_limit(120s)
  (shape, is_extreme) = (each(Shape.all), each(false, true))
  for seed in 0..1000 {
    expect_rules_of_seed(seed, shape, is_extreme, if seed % 2 == 0 { 5000 } else { seed % 97 })
  }
}

test "loops that are longer than an edge is followed keep the rules" {
  set_time_limit(120s)
  byte_limit = each(0, 200, 5000)
  for seed in 0..40 {
    var rng = random.new(seed)
    input = programs.random_long_loop(edit rng, small_palette)
    expect_rules(edit rng, input, small_palette, byte_limit)
  }
}

test "rules that are joined on run after the first, optimized or not, unless it meets a stop" {
  for seed in 0..500 {
    var rng = random.new(seed)
    first = programs.random_program(edit rng, :rules, small_palette)
    second = programs.random_program(edit rng, :rules, small_palette)
    start = programs.random_registers(edit rng, small_palette)

    // The host always answers 1, so the second part can be run by itself.
    before = model.run(first, start, [1], 99)
    has_met_stop = before.steps.any(step => first[step.position] is :stop)
    after = model.run(second, before.registers, [1], if has_met_stop { 0 } else { 99 })
    actions = before.actions() + after.actions()
    for code in [bytecode.encode(first), shortcut.optimize(bytecode.encode(first), 500).code] {
      joined = model.run(bytecode.decode(code + bytecode.encode(second)), start, [1], 99)
      expect joined.actions() == actions
      expect joined.has_stopped and joined.registers == after.registers
    }
  }
}

test "the surplus counts repeated instructions, but not a jump that replaces a test" {
  act: Instruction = :statement(:act(1, :constant(0)))
  compare: Instruction = :test(Condition { left: 0, comparison: :less, right: :register(1) }, 1, 2)
  expect surplus_bytes([compare, act], [:jump(1), act]) == 0
  expect surplus_bytes([compare, act], [compare, act, act, :jump(0)]) == 7
  expect surplus_bytes([compare, act], [compare, compare]) == 11
}

// A pass that changed nothing would keep every rule, so this checks that it does its job.
test "with enough room, no test is left that an earlier one on its path settles" (seed: u32) {
  var rng = random.new(seed)
  input = programs.random_guarded_actions(edit rng)
  output = bytecode.decode(shortcut.optimize(bytecode.encode(input), 100_000).code)
  orders = List.filled_by(49, i => [i / 7 - 1, i % 7 - 1])
  for order in orders {
    var passed = List<Condition>()
    for step in model.run(output, order, [], output.size).steps {
      :test(later, _, _) = output[step.position] else continue
      for earlier in passed {
        expect orders.any(other => agree(earlier, order, other) and not agree(later, order, other))
      }

      passed.push(later)
    }
  }
}

fn agree(condition: Condition, a: [Int], b: [Int]) -> Bool {
  model.is_true(condition, a) == model.is_true(condition, b)
}
