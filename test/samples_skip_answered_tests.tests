// Checks that no sample takes a test that its path has answered, once the limit covers the samples'
// path sizes.

import random { Rng }
import ../bytecode
import ../samples { Sample }
import ../shortcut
import ./helpers/checkout { ample_steps, sample }
import ./helpers/path_model
import ./helpers/programs { random_symbol }
import ./helpers/shop { code_of, joined_rules, tests_in, tuned }

fn countries_and_bands() -> List<u8> {
  joined_rules(300, k => {
    low = 1000 * (1 + k % 7)
    if k % 3 < 2 {
      "if r1 != {k % 50} goto end; act {k} r0; end:"
    } else {
      "if r0 < {low} goto end; if r0 >= {low + 1000} goto end; act {k} r0; end:"
    }
  })
}

test "more room doesn't slow a sample down" {
  found = tuned(countries_and_bands(), each(319, 500, 2000, 20_000, 100_000), [sample([6500, 18])])
  expect found.old_tests == 386 and found.new_tests == 17
}

test "more room doesn't slow three samples down" {
  orders = [sample([8500, 12], 10), sample([1500, 15], 10), sample([500, 7])]
  found = tuned(countries_and_bands(), each(637, 1000, 6800), orders)
  expect found.old_tests == 7440 and found.new_tests == 289
  expect orders.map(order => tests_in(found.code, [Sample { ..order, count: 1 }])) == [14, 14, 9]
}

test "a sample that meets every rule tests each flag once" {
  (rules, flags, byte_limit) =
    each((300, 20, 1500), (300, 20, 2700), (300, 20, 21_600), (1000, 50, 5400))
  code = joined_rules(rules, k => "if r{k % flags} == 0 goto end; act {k} r0; end:")
  expect tuned(code, byte_limit, [sample(List.filled(flags, 1))]).new_tests == flags
}

test "samples that differ only in the host's answers are on different paths" {
  code = joined_rules(20, n => "r{n} = ask 1 r0")
    + joined_rules(300, k => "if r{k % 20} == 0 goto end; act {k} r0; end:")
  orders = [sample([], 3, List.filled(20, 1)), sample([], 2, List.filled(20, 0))]

  // The limit is their two path sizes.
  found = tuned(code, 1585 + 385, orders)
  expect code.size == 5500 and found.old_tests == 1500 and found.new_tests == 100
}

const register_count = 6
const value_count = 12

fn random_test(edit rng: Rng) -> Text {
  symbol = random_symbol(edit rng)
  "if r{rng.below(register_count)} {symbol} {rng.below(value_count)}"
}

fn random_rule(edit rng: Rng, k: Int) -> Text {
  (first, second) = (random_test(edit rng), random_test(edit rng))
  (to, from) = (rng.below(register_count), rng.below(register_count))
  match rng.below(40) {
    0 => "r{to} = ask {k} r0"
    1 => "{first} goto end; r{to} = r{from}; end:"
    2 => "{first} goto end; {second} goto end; if r0 != {from} goto end; stop; end:"
    3..=5 => "act {k} r0"
    6..=9 => "{first} goto other; act {k} r0; goto end; other: act {k} r1; end:"
    10..=12 => "{first} goto rare; back: act {k} r0; goto end; rare: act {k} r1; goto back; end:"
    13..=22 => "{first} goto end; {second} goto end; act {k} r0; end:"
    else => "{first} goto end; act {k} r0; end:"
  }
}

// The limit is so many times the samples' path sizes, and the host always answers 0.
fn expect_no_answered_tests(code: [u8], starts: [List<Int>], times: Size) {
  program = bytecode.decode(code)
  paths = starts.map(start => path_model.path_of(program, start))
  sizes = Map.of(paths, path => (path.positions, path.size))
  orders = starts.map(start => sample(start, 1, List.filled(program.size, 0)))
  found = tuned(code, times * sizes.values().sum(), orders)
  expect orders.map(order => tests_in(found.code, [order])) == paths.map(path => path.open_tests)
}

test "no sample takes an answered test, in any rules without loops" {
  set_time_limit(120s)
  times = each(1, 2, 10)
  for seed in 0..30 {
    var rng = random.new(100 * times + seed)
    code = joined_rules(1 + rng.below(120), k => random_rule(edit rng, k))
    starts = List.filled_by(
      1 + rng.below(5),
      _ => List.filled_by(register_count, _ => rng.below(value_count)),
    )

    expect_no_answered_tests(code, starts + starts[..rng.below(2)], times)
  }
}

// Once the sample has its own copy, the other orders could each skip a test, but only by a new
// jump.
test "the room for a sample's path isn't spent on other paths' jumps" {
  flags = List.filled_by(17, n => "if r{10 + n} == 1 goto end;").join("")
  choices = List.filled_by(20, n => "if r{30 + n} == 1 goto x{n};").join("")
  other_ways_in = List.filled_by(20, n => "if r{60 + n} == 1 goto y{n};").join("")
  offers = List
    .filled_by(20, n => """
      x{n}: act {n} r0; y{n}: if r{30 + n} == 1 goto z{n}; stop
      z{n}: if r7 == 1 goto end; stop;
      """)
    .join("")
  code = code_of("""
    if r2 == 1 goto other; if r0 < 5 goto a; if r0 < 50 goto end; r7 = 1
    a: {flags} if r0 < 10 goto end; {choices} stop
    other: {other_ways_in} stop; {offers} end:
    """)

  expect shortcut.optimize(code, code.size).copied_bytes == 0
  expect_no_answered_tests(code, [List.filled(80, 0)], 1)
}
