// Checks that no sample takes a test that its path has answered, once the limit covers the samples'
// path sizes.

import ../samples { Sample }
import ../shortcut { Tuned }
import ./shop { ample_steps, joined_rules, sample, tests_in }

fn tuned(code: [u8], byte_limit: Size, orders: [Sample]) -> Tuned {
  found = shortcut.optimize_for(code, byte_limit, orders, ample_steps)
  expect found.copied_bytes <= byte_limit
  found
}

fn countries_and_bands() -> List<u8> {
  joined_rules(300, k => {
    low = 1000 * (1 + k % 7)
    if k % 3 < 2 {
      "if r1 != {k % 50} goto end; act {k} r0; end:"
    } else {
      "if r0 < {low} goto end; if r0 >= {low + 1000} goto end; act {k} r0; end:"
    }
  })
}

test "more room doesn't slow a sample down" {
  found = tuned(countries_and_bands(), each(319, 500, 2000, 20_000, 100_000), [sample([6500, 18])])
  expect found.old_tests == 386 and found.new_tests == 17
}

test "more room doesn't slow three samples down" {
  orders = [sample([8500, 12], 10), sample([1500, 15], 10), sample([500, 7])]
  found = tuned(countries_and_bands(), each(637, 1000, 6800), orders)
  expect found.old_tests == 7440 and found.new_tests == 289
  expect orders.map(order => tests_in(found.code, [Sample { ..order, count: 1 }])) == [14, 14, 9]
}

test "a sample that meets every rule tests each flag once" {
  (rules, flags, byte_limit) =
    each((300, 20, 1500), (300, 20, 2700), (300, 20, 21_600), (1000, 50, 5400))
  code = joined_rules(rules, k => "if r{k % flags} == 0 goto end; act {k} r0; end:")
  expect tuned(code, byte_limit, [sample(List.filled(flags, 1))]).new_tests == flags
}
