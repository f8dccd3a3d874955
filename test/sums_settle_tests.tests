// Checks that testing a register that's another plus or minus a number settles as much as testing
// the other would.

import random { Rng }
import ../bytecode
import ../shortcut { optimize, optimize_for }
import ./helpers/checkout { ample_steps, sample }
import ./helpers/model
import ./helpers/path_model
import ./helpers/programs { random_symbol }
import ./helpers/shop { code_of, joined_rules, tests_in }

fn guard() -> List<u8> {
  code_of("if r0 < 0 goto bad; if r0 <= 1000000 goto ok; bad: stop; ok:")
}

test "rules that each work out the discounted total skip their tests" {
  code = guard() + joined_rules(
    300,
    k => "r9 = r0 - 500; if r9 < {1000 * (1 + k % 7)} goto end; act {k} r0; end:",
  )
  roomy = optimize(code, 100_000).code
  expect code.size == 7529
  expect [1499, 1500, 4500, 7500].map(total => tests_in(roomy, [sample([total])])) == [3, 4, 7, 9]
  expect optimize_for(code, 5000, [sample([4500])], ample_steps).new_tests == 7
}

fn discount_rule(second_line: Str) -> List<u8> {
  code_of(
    "r9 = r0 - 500; {second_line}; if r9 < 1000 goto end; if r0 < 1500 goto end; act 1 r0; end:"
  )
}

test "the discounted total settles a test of the total, unless that has changed" {
  (second_line, tests) = each(("", 3), ("r0 = ask 2 r0", 4))
  expect tests_in(optimize(guard() + discount_rule(second_line), 100).code, [sample([4500])])
    == tests
}

test "a discount that might wrap settles nothing" {
  code = optimize(discount_rule(""), 100).code
  run = model.run(bytecode.decode(code), sample([Int.min_value()]).registers, [], ample_steps)
  expect tests_in(code, [sample([Int.min_value()])]) == 2
  expect run.steps.all(step => step.action is none)
}

fn discount_before_loop(change: Str) -> List<u8> {
  guard() + code_of("""
    r9 = r0 - 500
    top: if r9 < 1000 goto next; if r0 < 1500 goto next; act 1 r0
    next: {change}; r5 = r5 - 1; if r5 > 0 goto top
    """)
}

fn action_count(code: [u8], start: [Int]) -> Int {
  model.run(bytecode.decode(code), start, [], 99).actions().size
}

test "a sum that's worked out before a loop settles a test within it" {
  (code, order) = (discount_before_loop(""), sample([1500, 0, 0, 0, 0, 3]))
  new_code = optimize(code, each(0, 100)).code
  expect code.size == 89 and new_code.size == 75
  expect tests_in(code, [order]) == 11 and tests_in(new_code, [order]) == 8
  expect action_count(new_code, order.registers) == 3
}

test "a sum settles nothing in a loop that changes its base" {
  (code, order) = (discount_before_loop("r0 = r0 - 1"), sample([1500, 0, 0, 0, 0, 3]))
  expect code.size == 96 and optimize(code, each(0, 100)).code == code
  expect action_count(code, order.registers) == 1
}

fn bounded(register: Int) -> Text { "if r{register} < 0 goto end; if r{register} > 20 goto end;" }

// Returns lines that work out a total plus some amount, and the register and amount.
fn random_sum(edit rng: Rng, total: Int) -> (Text, Int, Int) {
  (a, b) = (rng.below(9) - 4, rng.below(9) - 4)
  match rng.below(8) {
    0 => ("", total, 0)
    1 => ("", 5 + total, -3)  // These two are worked out just once, before the rules.
    2 => ("r9 = r{total} + {a}", 9, a)
    3 => ("r9 = r{total}; r9 = r9 - {a}", 9, -a)
    4 => ("r9 = r{total} - {a}; r9 = r9 + {b}", 9, b - a)
    5 => ("r8 = r{total} - {a}; r9 = r8 - {b}; r8 = 0", 9, -a - b)
    6 => ("r8 = r{total} + {a}; r9 = r8; r8 = 0", 9, a)
    else => ("r9 = r{5 + total} + {a}", 9, a - 3)
  }
}

test "no order takes more tests than if the rules tested the totals directly" {
  for seed in 0..150 {
    var rng = random.new(seed), indirect = "", direct = ""
    for k in 0..8 {
      (total, symbol, bound) = (rng.below(2), random_symbol(edit rng), 1 + rng.below(6))
      (sum, register, amount) = random_sum(edit rng, total)
      rest = "goto a{k}; act {k} r0; a{k}:"
      indirect.add("{sum}; if r{register} {symbol} {bound + amount} {rest}")
      direct.add("{sum}; if r{total} {symbol} {bound} {rest}")
    }

    (bounds, sums) = (bounded(0) + bounded(1), "r5 = r0 - 3; r6 = r1 - 3;")
    start = if seed % 2 == 0 { bounds + sums } else { sums + bounds }
    codes = [indirect, direct].map(rules => optimize(code_of("{start} {rules} end:"), 100_000).code)
    for n in 0..64 {
      order = sample([n / 8, n % 8])
      expect tests_in(codes[0], [order]) <= tests_in(codes[1], [order])
    }
  }
}

test "no sample takes an answered test, however the registers are made from each other" {
  for seed in 0..200 {
    var rng = random.new(seed), source = List.filled_by(4, bounded).join("")
    for k in 0..30 {
      (to, shift, amount) = (rng.below(4), 1 + rng.below(3), rng.below(5) - 2)
      from = (to + shift) % 4
      source.add(match rng.below(16) {
        0 => "r{to} = ask 1 0; {bounded(to)}"
        1 => "r{to} = r{from};"
        2..=3 => "r{to} = r{from} + {amount};"
        4 => "r{to} = r{from} - {amount}; r{to} = r{to} + 1;"
        else => "if r{to} {random_symbol(edit rng)} {rng.below(12)} goto a{k}; act {k} r0; a{k}:"
      })
    }

    (code, start) = (code_of("{source} end:"), List.filled_by(4, _ => rng.below(12)))
    path = path_model.path_of(bytecode.decode(code), start)
    found = optimize_for(code, path.size, [sample(start, 1, List.filled(30, 0))], ample_steps)
    expect found.new_tests == path.open_tests
  }
}
