// Times the pass on large made-up rule sets, and measures how much shorter the paths get. Its one
// argument is the number of rules.

import random { Rng }
import ../assembly
import ../bytecode { register_count }
import ../machine
import ../shortcut

const order_count = 100

// `checkout` mixes rules on the total and the country. `postcodes` tests one register against a
// different number in each rule. `wide` compares all 256 registers with each other.
type Workload = checkout | postcodes | wide

// The digest stands for every action and value, in order.
type Outcome { tests: Int = 0, digest: Int = 0 }

fn rule(edit rng: Rng, workload: Workload) -> Text {
  (total, country) = (1000 * (1 + rng.below(10)), rng.below(8))
  guard = match workload {
    :postcodes => "if r2 != {rng.below(100_000)} goto end"
    :wide => {
      (a, b, c, d) = (rng.below(256), rng.below(256), rng.below(256), rng.below(256))
      "if r{a} < {total} goto end\nif r{b} < r{c} goto end\nr{d} = {total}"
    }
    :checkout => match rng.below(4) {
      0 => "if r0 < {total} goto end"
      1 => "if r1 != {country} goto end"
      2 => "if r1 != {country} goto end\nif r0 >= {total} goto end"
      else => "r8 = r0\nact 0 r8\nif r8 < {total} goto end"
    }
  }

  "{guard}\nact {rng.below(65_536)} r0\nend:"
}

fn run_orders(code: [u8]) -> Outcome {
  program = bytecode.decode(code)
  var rng = random.new(2), outcome = Outcome {}
  for _ in 0..order_count {
    var registers = [0; register_count]
    registers[..3].copy_from([rng.below(11_000), rng.below(8), rng.below(100_000)])
    usage = machine.run(program, edit registers, program.size, (action, value) => {
      outcome.digest = (outcome.digest *% 31 +% Int(action)) *% 31 +% value
      0
    })

    outcome.tests += usage.tests
  }

  outcome
}

fn main() -> u8 {
  rule_count = (if Env.args() is [count] { count.to_int() } else { none }) else {
    Log.line("usage: bench RULES")
    return 2
  }

  for workload in Workload.all {
    var rng = random.new(1), code = List<u8>()
    for _ in 0..rule_count { code.extend(assembly.assemble(rule(edit rng, workload))) }

    before = run_orders(code)
    Console.print("{workload}: {code.size} bytes, {before.tests / order_count} tests an order")
    for percent in [0, 10, 100, 400] {
      start = Clock.monotonic()
      optimized = shortcut.optimize(code, code.size * percent / 100)
      elapsed = Clock.monotonic() - start
      after = run_orders(optimized.code)
      if after.digest != before.digest { panic("the actions changed") }
      sizes = "{optimized.code.size} bytes, {optimized.copied_bytes} copied"
      Console.print(
        "  limit {percent}%: {sizes}, {after.tests / order_count} tests, in {elapsed.ms()} ms"
      )
    }
  }

  0
}
