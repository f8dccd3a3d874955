// The roomy code is what a limit of the old code's size gives. Checks that a smaller limit gives it
// too, if it takes no extra space.

import random { Rng }
import ../bytecode { Damaged }
import ../samples { Sample }
import ../shortcut { Optimized, Tuned, optimize, optimize_for }
import ./helpers/checkout { ample_steps, sample }
import ./helpers/model
import ./helpers/shop { code_of, joined_rules, tests_in }

fn country_rules(count: Size, countries: Int) -> List<u8> {
  joined_rules(count, k => "if r1 != {k % countries} goto end; act {k} r0; end:")
}

fn actions_for(code: [u8], country: Int) -> List<Int> {
  run = model.run(bytecode.decode(code), [0, country], [], ample_steps)
  run.actions().map(((action, _)) => action)
}

test "four country rules shrink, with no room for a copy" {
  code = optimize(country_rules(4, 2), each(0, 4)).code
  expect code.size == 49
  expect [0, 1, 2].map(country => tests_in(code, [sample([0, country])])) == [1, 2, 2]
  expect actions_for(code, 0) == [0, 2]
  expect actions_for(code, 1) == [1, 3]
  expect actions_for(code, 2).is_empty()
}

test "300 country rules get their roomy code at any small limit" {
  code = country_rules(300, 20)
  found = optimize(code, each(0, 5, 20, 100, 5399))
  expect found == optimize(code, 5400)
  expect found.code.size == 1575 and found.copied_bytes == 0
  expect [0, 3, 19, 20].map(country => tests_in(found.code, [sample([0, country])]))
    == [1, 4, 20, 20]
}

test "one rule for a new country doesn't hold the roomy code back" {
  code = country_rules(300, 20) + code_of("if r1 != 20 goto end; act 300 r0; end:")
  found = optimize(code, each(0, 4))
  expect code.size == 5418 and found.code.size == 1598 and found.copied_bytes == 0
  expect [0, 3, 19, 20].map(country => tests_in(found.code, [sample([0, country])]))
    == [1, 4, 20, 21]

  tuned = optimize_for(code, 0, [sample([0, 3])], ample_steps)
  expect tuned.old_tests == 301 and tuned.new_tests == 4
}

test "country rules in any order get their roomy code at a limit of 0" {
  countries = each(5, 50, 200)
  for seed in 0..30 {
    var rng = random.new(seed)
    code = joined_rules(300, k => "if r1 != {rng.below(countries)} goto end; act {k} r0; end:")
    found = optimize(code, 0)
    expect found.code.size < code.size and found == optimize(code, code.size)
    expect tests_in(found.code, [sample([0, countries])]) <= countries
  }
}

expect optimize(country_rules(300, 20)[..5399], 0) fails Damaged.truncated(5396)

test "roomy code of the same size counts as no larger" {
  code = joined_rules(300, k => "if r0 < {7500 - 25 * k} goto end; act {k} r0; end:")
  found = optimize(code, each(0, 1000))
  expect found == optimize(code, 5400) and found.code.size == code.size
  expect [7500, 5000, 0].map(total => tests_in(found.code, [sample([total])])) == [1, 101, 300]
}

test "roomy code that's larger isn't given" {
  code = joined_rules(300, k => {
    total = "if r0 < {1000 * (1 + k % 7)} goto end; act 2 r0; end:"
    "if r1 != {k % 20} goto next; act 1 r0; next: {total}"
  })

  expect [0, 1000, 10_000, code.size].map(byte_limit => optimize(code, byte_limit).code.size)
    == [10_800, 11_743, 20_275, 21_040]
}

test "roomy code that's smaller still waits for a limit that covers its copies" {
  code = country_rules(300, 20) + shop.rule_with_a_copy()
  roomy = optimize(code, code.size)
  expect code.size == 5440 and roomy.code.size == 1624 and roomy.copied_bytes == 4
  expect optimize(code, 4) == roomy and optimize(code, 9) == roomy
  expect optimize(code, 0).code == code and optimize(code, 3).code == code

  byte_limit = each(0, 3, 8)
  expect optimize(code, byte_limit).copied_bytes <= byte_limit
  expect optimize_for(code, byte_limit, [sample([0, 3])], ample_steps).copied_bytes <= byte_limit
}

test "growth counts as copied, though nothing is repeated" {
  code = country_rules(300, 300)
  roomy = optimize(code, 5400)
  expect roomy.code.size == 6895 and roomy.copied_bytes == 1495
  expect optimize(code, 0).code.size == 5400
}

test "samples take no more tests than in the roomy code" {
  found = optimize_for(country_rules(300, 20), each(0, 5, 100), [sample([0, 3], 10)], ample_steps)
  expect found.old_tests == 3000 and found.new_tests <= 40
}

// The last test is answered for a total under 5000, but only samples find one so far ahead.
fn far_rule(flags: Size) -> List<u8> {
  between = List.filled_by(flags, n => "if r{10 + n} == 0 goto x{n}; act 9 r0; x{n}:").join("")
  code_of("""
    if r2 == 0 goto end; if r0 < 5000 goto a; act 1 r0; a:
    {between}
    if r0 < 9000 goto b; act 3 r0; b: stop; end:
    """)
}

test "saving a sample one test doesn't cost other orders their roomy code" {
  code = far_rule(17) + country_rules(300, 20)
  found = optimize_for(code, each(240, 300), [sample([100, 0, 1])], ample_steps)
  expect code.size == 5757 and found.new_tests == 19
  expect [3, 19].map(country => tests_in(found.code, [sample([0, country])])) == [5, 21]
}

fn random_order(edit rng: Rng) -> Sample {
  flags = List.filled_by(20, _ => rng.below(2))
  sample([2000 * rng.below(6), rng.below(12), rng.below(2), 0, 0, 0, 0, 0, 0, 0] + flags)
}

test "no order takes more tests with samples than in roomy code that has no copies" {
  set_time_limit(120s)
  for seed in 0..40 {
    var rng = random.new(seed)
    countries = joined_rules(100, k => "if r1 != {rng.below(10)} goto end; act {k} r0; end:")
    far = far_rule(17 + rng.below(4))
    code = if seed % 2 == 0 { far + countries } else { countries + code_of("r1 = 0") + far }
    roomy = optimize(code, code.size)
    expect roomy.code.size <= code.size and roomy.copied_bytes == 0

    orders = List.filled_by(1 + rng.below(4), _ => random_order(edit rng))
    for byte_limit in [rng.below(600), rng.below(code.size), code.size + rng.below(code.size)] {
      tuned = optimize_for(code, byte_limit, orders, ample_steps)
      for order in orders + List.filled_by(40, _ => random_order(edit rng)) {
        expect tests_in(tuned.code, [order]) <= tests_in(roomy.code, [order])
      }
    }
  }
}

test "nor does any order, where a larger limit would slow it down without samples" {
  // These copies only fit a limit over the code's size, and then leave the other rules no room.
  dear = code_of("""
    if r8 == 0 goto a; if r9 < 5 goto a; act 1 0; a: {"act 2 r0;".repeat(500)}
    if r9 < 5 goto b; act 3 0; b: r9 = ask 1 0
    """)

  code = dear
    + joined_rules(12, k => "if r0 < {20 - k} goto end; act {k} r0; end:")
    + joined_rules(43, k => "if r3 != 0 goto end; act {k} r0; end:")
    + code_of("if r0 <= 11 goto end; if r0 > 9 goto end; act 1 0; end:")
  (roomy, plain) = (optimize(code, code.size), optimize(code, 4100))
  others = List.filled_by(44, n => sample([n / 2, 0, 0, n % 2]))
  expect roomy.copied_bytes == 0
  expect others.any(order => tests_in(plain.code, [order]) > tests_in(roomy.code, [order]))

  orders = List.filled_by(22, total => sample([total, 0, 0, total % 2, 0, 0, 0, 0, 1], 1, [0]))
  first = each(0, 9, 21)
  tuned = optimize_for(code, 4100, orders[first..each(first + 1, 22)], ample_steps)
  expect others.all(order => tests_in(tuned.code, [order]) <= tests_in(roomy.code, [order]))
}

test "with no samples that count, the result is the roomy code" {
  (rules, orders) = (country_rules(300, 20), [sample([0, 3], 0)])
  Optimized { code, copied_bytes, origins } = optimize(rules, 5400)
  expect optimize_for(rules, 0, orders[..each(0, 1)], ample_steps)
    == Tuned { code, copied_bytes, origins, old_tests: 0, new_tests: 0 }
}
