// Checks that optimize_for spends the room where it saves the samples the most.

import random
import ../assembly
import ../bytecode
import ../samples { Sample }
import ../shortcut { Tuned, optimize }
import ./helpers/checkout { ample_steps, sample }
import ./helpers/model
import ./helpers/shop { code_of, joined_rules, tests_in, tuned }

fn two_branches() -> List<u8> {
  code_of("""
    if r1 == 1 goto b
    if r0 < 5000 goto a2; act 1 r0; a2: act 2 r0; if r0 < 9000 goto end; act 3 r0; goto end
    b: if r0 < 5000 goto b2; act 4 r0; b2: act 5 r0; if r0 < 9000 goto end; act 6 r0
    end:
    """)
}

// There are 300 rules on the country and the total, and on the tier if there's more than one.
fn shop_rules(tiers: Int = 1) -> List<u8> {
  joined_rules(300, k => {
    tier = if tiers > 1 { "if r2 < {k % tiers} goto end;" } else { "" }
    total = "if r0 < {1000 * (1 + k % 7)} goto end; act 2 r0; end:"
    "if r1 != {k % 20} goto next; act 1 r0; next: {tier} {total}"
  })
}

// Nine orders in ten are from the home country, if there is one.
fn shop_orders(home: Int?, tiers: Int = 1) -> List<Sample> {
  List.filled_by(160 * tiers, n => {
    country = n / 8 % 20
    sample([500 + n % 8 * 1000, country, n / 160], if home == country { 171 } else { 1 })
  })
}

test "room for one copy goes to the commoner order" {
  (a, b) = each((1, 10), (10, 1), (1000, 1001), (1001, 1000))
  orders = [sample([100, 0], u32(a)), sample([100, 1], u32(b))]
  found = tuned(two_branches(), 9, orders)
  expect found.old_tests == 3 * (a + b)
  expect found.new_tests == 2 * max(a, b) + 3 * min(a, b)
  expect tests_in(found.code, [sample([100, if a > b { 0 } else { 1 }])]) == 2
}

test "orders that are unlike the sample get the same actions" {
  code = tuned(two_branches(), each(0, 9, 1000), [sample([100, 1])]).code
  order = [each(100, 4999, 5000, 8999, 9000), each(0, 1)]
  before = model.run(bytecode.decode(two_branches()), order, [], 99)
  after = model.run(bytecode.decode(code), order, [], 99)
  expect after.actions() == before.actions()
}

test "a test in a loop counts each time that it's run" {
  found = tuned(shop.rules_with_a_loop(), 9, [shop.three_laps([10, 10, 10])])
  expect found.old_tests == 11 and found.new_tests == 8
  expect tuned(shop.rules_with_a_loop(), 9, [shop.three_laps([10, 10, 10, 10])]) == found
}

test "the home country's orders get the room" {
  (byte_limit, most) = each((3000, 400), (10_000, 120))
  found = tuned(shop_rules(), byte_limit, shop_orders(each(3, 19)))
  expect found.old_tests == 912_000
  expect found.new_tests <= 1520 * most
}

test "the home country's orders get the room, when the rules test three registers" {
  set_time_limit(120s)
  (byte_limit, most) = each((10_000, 250), (40_000, 120))
  found = tuned(shop_rules(3), byte_limit, shop_orders(3, 3))
  expect found.old_tests == 3_648_000
  expect found.new_tests <= 4560 * most
}

test "orders that are all as common as each other are no worse off" {
  byte_limit = each(0, 3000, 10_000, 40_000)
  expect tuned(shop_rules(), byte_limit, shop_orders(none)).new_tests
    <= tests_in(optimize(shop_rules(), byte_limit).code, shop_orders(none))
}

test "room that the sample can't use goes to other orders" {
  (byte_limit, most) = each((10_000, 400), (40_000, 250), (1_000_000, 16))
  found = tuned(shop_rules(), byte_limit, [sample([500, 3])])
  expect found.new_tests <= 10
  expect tests_in(found.code, shop_orders(none)) <= 160 * most
}

test "the order of the list doesn't matter, and nor does listing equal samples apart" {
  set_time_limit(120s)
  orders = shop_orders(3)
  apart = orders.flat_map(order => List.filled(order.count, Sample { ..order, count: 1 }))
  found = tuned(shop_rules(), 10_000, orders)
  expect tuned(shop_rules(), 10_000, orders.reversed()) == found
  expect tuned(shop_rules(), 10_000, apart) == found
}

test "with no samples that count, the result is optimize's" {
  orders = shop_orders(3).map(order => Sample { ..order, count: 0 })
  shortcut.Optimized { code, copied_bytes, origins } = optimize(shop_rules(), 10_000)
  expect tuned(shop_rules(), 10_000, orders[..each(0, 160)])
    == Tuned { code, copied_bytes, origins, old_tests: 0, new_tests: 0 }
}

test "a rare order gets its copy too, however common the other is" {
  unused = code_of(
    "if r9 == 0 goto b; if r5 < 5 goto a; act 1 r0; a: act 2 r0; if r5 < 9 goto b; stop; b:"
  )
  orders = [sample([100, 0], u32.max_value()), sample([100, 1])]
  expect tuned(unused + two_branches(), 18, orders).new_tests == 3 << 32
}

test "a copy that several paths can share is worth what it saves them all" {
  lone = code_of("if r0 < 5 goto a; act 1 r0; a: act 2 r0; if r0 < 9 goto b; act 3 r0; b:")
  shared_by_two = code_of(
    "if r1 == 1 goto a; if r1 == 2 goto a; act 1 r0; a: act 2 r0; if r1 < 9 goto b; act 3 r0; b:"
  )
  (count, saved) = each((11, 12), (13, 13))
  found = tuned(lone + shared_by_two, 9, [
    sample([0, 0], u32(count)),
    sample([7, 1], 6),
    sample([7, 2], 6),
  ])
  expect found.old_tests - found.new_tests == saved
}

// The same 300 rules, as another compiler or another shop might have them.
type Variation = shuffled | out_of_line | in_a_loop | after_dear_rules

fn varied_rules(variation: Variation) -> List<u8> {
  var rng = random.new(1)
  match variation {
    :shuffled => joined_rules(300, _ => {
      "if r1 != {rng.below(20)} goto a; act 1 r0; a: if r0 < {1000 * (1 + rng.below(7))} goto b; act 2 r0; b:"
    })
    :out_of_line => joined_rules(300, k => {
      total = "if r0 < {1000 * (1 + k % 7)} goto end; act 2 r0; goto end"
      "if r1 == {k % 20} goto rare; back: {total}; rare: act 1 r0; goto back; end:"
    })
    :in_a_loop =>
      code_of("top: {assembly.disassemble(shop_rules())}; r5 = r5 + 1; if r5 < 3 goto top")
    :after_dear_rules => {
      joined_rules(20, k => "if r1 != {k} goto a; act 1 r0; a: {"act 2 r0;".repeat(200)}")
        + shop_rules()
    }
  }
}

test "rules like the shop's are served as well" {
  (byte_limit, percent) = each((3000, 66), (10_000, 20))
  found = tuned(varied_rules(each(Variation.all)), byte_limit, shop_orders(11))
  expect 100 * found.new_tests <= percent * found.old_tests
}

test "tests that have nothing to do with the country don't multiply its copies" {
  code = joined_rules(
    200,
    k => "if r1 != {k % 20} goto a; act 1 r0; a: if r{2 + k} == 0 goto b; act 2 r0; b:",
  )
  var rng = random.new(1)
  orders = List.filled_by(200, _ => sample([0, 0] + List.filled_by(200, _ => rng.below(2))))

  // The other half of the orders gain just as much.
  expect tests_in(tuned(code, 4000, orders[..100]).code, orders) == 200 * 201
}
