// Checks that the best copy is found however far ahead its test is, and whatever comes before it.

import random
import ../bytecode
import ../samples { total_tests }
import ../shortcut { optimize_for }
import ./helpers/checkout { ample_steps, sample }
import ./helpers/shop { code_of, joined_rules }

// What lies between the test that gives an answer and the one that needs it.
type Filler = actions | other_registers | same_register | host_answers

const filler_count = 600

fn filler_rules(filler: Filler) -> List<u8> {
  joined_rules(filler_count, k => match filler {
    :actions => "act 7 r0"
    :other_registers => "if r{10 + k % 240} == {k + 1} goto a; act 7 r0; a:"
    :same_register => "if r0 == {1000 + 2 * k} goto a; act 7 r0; a:"
    :host_answers => "r3 = ask 1 r0; if r3 == 0 goto a; act 7 r0; a:"
  })
}

// Each order gets its own answers from the host. Returns the tests that each of 40 common orders
// saves, times its count.
fn saved_by_each(code: [u8], byte_limit: Size) -> List<i128> {
  var rng = random.new(1)
  common =
    List.filled_by(40, _ => sample([100], 10_000, List.filled_by(filler_count, _ => rng.below(2))))
  rare = sample([9999, 1], 1, List.filled(filler_count, 0))
  before = bytecode.decode(code)
  after = bytecode.decode(optimize_for(code, byte_limit, common + [rare], ample_steps).code)
  common.map(
    order => total_tests(before, [order], ample_steps) - total_tests(after, [order], ample_steps)
  )
}

test "a far test that many orders skip gets the room, before near ones that few do" {
  near = joined_rules(each(0, 1, 37), k => {
    "r2 = r1 * {k + 1}; if r2 > 0 goto a; act 1 r0; a: act 2 r0; if r2 > -5 goto b; act 3 r0; b:"
  })

  between = filler_rules(each(Filler.all)) + code_of("r4 = r0")
  code = near
    + code_of("if r0 < 5000 goto a; act 1 r0; a:")
    + between
    + code_of("if r4 < 9000 goto a; act 2 r0; a:")
    + near

  expect saved_by_each(code, between.size + 5).all(saved => saved == 10_000)
}

test "a copy starts where it has to, though an earlier test gave the answer too" {
  code = code_of("if r0 < 4000 goto a; act 1 r0; a:")
    + filler_rules(each(Filler.all))
    + code_of("if r0 < 5000 goto a; act 1 r0; a: act 2 r0; if r0 < 9000 goto b; act 3 r0; b:")

  expect saved_by_each(code, 9).all(saved => saved == 10_000)
}

test "a dear copy comes before a cheap one, if it saves more tests for its bytes" {
  cheap = code_of("if r1 < 5 goto a; act 1 r0; a: act 2 r0; if r1 < 9 goto b; act 3 r0; b:")
  dear = code_of("if r0 < 5 goto a; act 1 r0; a: {"act 2 r0;".repeat(100)}")
    + joined_rules(700, k => "if r0 < {10 + k} goto a; act 3 r0; a:")

  found = optimize_for(cheap + dear, 405, [sample([])], ample_steps)
  expect found.old_tests == 703 and found.new_tests == 3
}

test "a far test is skipped, though there's no room for a rarer order's way there" {
  detour = code_of("if r1 == 0 goto a; {"act 8 r0;".repeat(100)} a:")
  between = filler_rules(:other_registers)
  code = code_of("if r2 == 0 goto a; act 1 r0; a: if r0 < 5000 goto b; act 1 r0; b:")
    + detour
    + between
    + code_of("if r0 < 9000 goto a; act 2 r0; a:")
  found =
    optimize_for(code, 14 + between.size + 5, [sample([100, 0], 9), sample([100, 1])], ample_steps)
  expect found.old_tests - found.new_tests == 9
}
