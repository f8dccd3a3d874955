// Checks that testing a register that's another plus or minus a number settles as much as testing
// the other would.

import ../bytecode
import ../shortcut { optimize, optimize_for }
import ./model
import ./shop { ample_steps, code_of, joined_rules, sample, tests_in }

fn guard() -> List<u8> {
  code_of("if r0 < 0 goto bad; if r0 <= 1000000 goto ok; bad: stop; ok:")
}

test "rules that each work out the discounted total skip their tests" {
  code = guard() + joined_rules(
    300,
    k => "r9 = r0 - 500; if r9 < {1000 * (1 + k % 7)} goto end; act {k} r0; end:",
  )
  roomy = optimize(code, 100_000).code
  expect code.size == 7529
  expect [1499, 1500, 4500, 7500].map(total => tests_in(roomy, [sample([total])])) == [3, 4, 7, 9]
  expect optimize_for(code, 5000, [sample([4500])], ample_steps).new_tests == 7
}

fn discount_rule(second_line: Str) -> List<u8> {
  code_of(
    "r9 = r0 - 500; {second_line}; if r9 < 1000 goto end; if r0 < 1500 goto end; act 1 r0; end:"
  )
}

test "the discounted total settles a test of the total, unless that has changed" {
  (second_line, tests) = each(("", 3), ("r0 = ask 2 r0", 4))
  expect tests_in(optimize(guard() + discount_rule(second_line), 100).code, [sample([4500])])
    == tests
}

test "a discount that might wrap settles nothing" {
  code = optimize(discount_rule(""), 100).code
  run = model.run(bytecode.decode(code), sample([Int.min_value()]).registers, [], ample_steps)
  expect tests_in(code, [sample([Int.min_value()])]) == 2
  expect run.steps.all(step => step.action is none)
}
