// Optimizes thousands of postcode rules. That's enough to pass the pass's own limits on the gaps in
// a range, and on the tests that one edge skips, which small programs never reach.

import ../assembly
import ../bytecode { Instruction }
import ../shortcut
import ./helpers/checkout

const rule_count = 5000

// The postcodes are even and out of order, and each has two rules.
fn postcode_of(rule: Int) -> Int { 2 * (rule * 7919 % (rule_count / 2)) }

// Returns how many tests the order took.
fn check_order(program: [Instruction], postcode: Int) -> Int {
  outcome = checkout.run(program, [postcode], program.size)
  (actions, usage) = (outcome.action_numbers(), outcome.usage)
  expected = List.filled_by(rule_count, rule => rule).filter(rule => postcode_of(rule) == postcode)
  if actions != expected { panic("postcode {postcode} got the wrong actions") }
  if usage.steps > rule_count + actions.size { panic("postcode {postcode} has a longer path") }
  usage.tests
}

fn main() {
  var code = List<u8>()
  for rule in 0..rule_count {
    code.extend(assembly.assemble("if r0 != {postcode_of(rule)} goto end\nact {rule} r0\nend:"))
  }

  for byte_limit in [1000, code.size] {
    optimized = shortcut.optimize(code, byte_limit)
    if optimized.code.size > code.size + byte_limit { panic("the code grew too much") }

    program = bytecode.decode(optimized.code)
    for postcode in 0..rule_count by 7 { _ = check_order(program, postcode) }
    if check_order(program, postcode_of(0)) >= rule_count { panic("no test was skipped") }
  }
}
