// Times the pass on large made-up rule sets, and measures how much shorter the paths get. Its
// argument is the number of rules. With `samples` after that, it shows what sample orders gain.

import random { Rng }
import ../assembly
import ../bytecode { register_count }
import ../machine { Registers }
import ../samples { Sample }
import ../shortcut

const order_count = 100
const sample_count = 1000

// `checkout` mixes rules on the total and the country. `postcodes` tests one register against a
// different number in each rule. `wide` compares all 256 registers with each other.
type Workload = checkout | postcodes | wide

// The digest stands for every action and value, in order.
type Outcome { tests: Int = 0, digest: Int = 0 }

fn rule(edit rng: Rng, workload: Workload) -> Text {
  (total, country) = (1000 * (1 + rng.below(10)), rng.below(8))
  guard = match workload {
    :postcodes => "if r2 != {rng.below(100_000)} goto end"
    :wide => {
      (a, b, c, d) = (rng.below(256), rng.below(256), rng.below(256), rng.below(256))
      "if r{a} < {total} goto end\nif r{b} < r{c} goto end\nr{d} = {total}"
    }
    :checkout => match rng.below(4) {
      0 => "if r0 < {total} goto end"
      1 => "if r1 != {country} goto end"
      2 => "if r1 != {country} goto end\nif r0 >= {total} goto end"
      else => "r8 = r0\nact 0 r8\nif r8 < {total} goto end"
    }
  }

  "{guard}\nact {rng.below(65_536)} r0\nend:"
}

// In a local shop, nine orders in ten are from one country.
fn random_order(edit rng: Rng, is_local: Bool) -> Registers {
  var registers = [0; register_count]
  registers[..3].copy_from([rng.below(11_000), rng.below(8), rng.below(100_000)])
  if is_local {
    registers[1] = if rng.chance(0.9) { 0 } else { 1 + rng.below(7) }
  }

  registers
}

fn rule_set(workload: Workload, rule_count: Int) -> List<u8> {
  var rng = random.new(1), code = List<u8>()
  for _ in 0..rule_count { code.extend(assembly.assemble(rule(edit rng, workload))) }

  code
}

fn run_orders(code: [u8], is_local: Bool = false) -> Outcome {
  program = bytecode.decode(code)
  var rng = random.new(2), outcome = Outcome {}
  for _ in 0..order_count {
    var registers = random_order(edit rng, is_local)
    usage = machine.run(program, edit registers, program.size, (action, value) => {
      outcome.digest = (outcome.digest *% 31 +% Int(action)) *% 31 +% value
      0
    })

    outcome.tests += usage.tests
  }

  outcome
}

// The orders that are measured aren't the ones that were given as samples.
fn compare_with_samples(code: [u8]) {
  var rng = random.new(3)
  orders = List.filled_by(sample_count, _ => Sample { registers: random_order(edit rng, true) })
  before = run_orders(code, true)
  Console.print("a local shop: {code.size} bytes, {before.tests / order_count} tests an order")
  for percent in [10, 25, 100, 400] {
    byte_limit = code.size * percent / 100
    start = Clock.monotonic()
    tuned = shortcut.optimize_for(code, byte_limit, orders, code.size)
    elapsed = Clock.monotonic() - start
    (plain, after) =
      (run_orders(shortcut.optimize(code, byte_limit).code, true), run_orders(tuned.code, true))
    if after.digest != before.digest { panic("the actions changed") }
    tests = "{plain.tests / order_count} tests without samples, {after.tests / order_count} with"
    Console.print("  limit {percent}%: {tuned.code.size} bytes, {tests}, in {elapsed.ms()} ms")
  }
}

fn main() -> u8 {
  args = Env.args().map(arg => "{arg}")
  rule_count = (if args is [count] | [count, "samples"] { count.to_int() } else { none }) else {
    Log.line("usage: bench RULES [samples]")
    return 2
  }

  if args.size == 2 {
    compare_with_samples(rule_set(:checkout, rule_count))
    return 0
  }

  for workload in Workload.all {
    code = rule_set(workload, rule_count)
    before = run_orders(code)
    Console.print("{workload}: {code.size} bytes, {before.tests / order_count} tests an order")
    for percent in [0, 10, 100, 400] {
      start = Clock.monotonic()
      optimized = shortcut.optimize(code, code.size * percent / 100)
      elapsed = Clock.monotonic() - start
      after = run_orders(optimized.code)
      if after.digest != before.digest { panic("the actions changed") }
      sizes = "{optimized.code.size} bytes, {optimized.copied_bytes} copied"
      Console.print(
        "  limit {percent}%: {sizes}, {after.tests / order_count} tests, in {elapsed.ms()} ms"
      )
    }
  }

  0
}
