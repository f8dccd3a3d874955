// Checks how optimize_for runs its samples: what it counts, and when it fails.

import ../bytecode { Damaged }
import ../samples { Sample, Unfinished }
import ../shortcut { optimize, optimize_for }
import ./helpers/checkout { sample }
import ./helpers/shop { code_of, program_of, rules_with_a_loop, three_laps }

test "each sample's tests are multiplied by its count, and spare answers are ignored" {
  orders = [three_laps([10, 10, 10, 10], u32.max_value()), three_laps([10, 60, 95], 2)]
  tuned = optimize_for(rules_with_a_loop(), 0, orders, 99)
  expect tuned.old_tests == 11 * (4_294_967_295 + 2)
  expect tuned.new_tests == tuned.old_tests
}

test "an ask takes the next answer, and an act takes none" {
  code = code_of("top: act 1 r0; r0 = ask 1 r0; if r0 > 0 goto top")
  expect optimize_for(code, 0, [sample([], answers: [5, 0, 5])], 6).old_tests == 2
}

test "a sample may take max_steps, and no more" {
  orders = [three_laps([10, 10, 10])]
  expect optimize_for(rules_with_a_loop(), 9, orders, 21).old_tests == 11
  expect optimize_for(rules_with_a_loop(), 9, orders, 20) fails Unfinished {
    position: 0,
    ran_out_of: :steps,
  }

  expect optimize_for([], 9, orders, 0).old_tests == 0
}

test "the first sample that doesn't finish is named, unless the code is damaged" {
  code = rules_with_a_loop()
  orders = [three_laps([], 0), three_laps([10, 10, 10]), three_laps([10, 10]), three_laps([])]
  expect optimize_for(code, 9, orders, 21) fails Unfinished { position: 2, ran_out_of: :answers }
  expect optimize(code[..code.size - 1], 9) fails Damaged.truncated(92)
  expect optimize_for(code[..code.size - 1], 9, orders, 21) fails Damaged.truncated(92)
}

test "a sample that lacks both steps and answers fails for the one that it needs first" {
  (max_steps, shortage) = each((1, samples.Shortage.steps), (2, samples.Shortage.answers))
  _ = optimize_for(
    code_of("top: act 1 r0; r0 = ask 1 r0; goto top"),
    0,
    [sample([])],
    max_steps,
  ) catch Unfinished(failure) {
    expect failure == Unfinished { position: 0, ran_out_of: shortage }
    return
  }

  panic("the sample can't finish")
}

test "a sample with a count of 0 isn't run" {
  tuned = optimize_for(code_of("top: if r0 == 0 goto top"), 9, [sample([], 0)], 5)
  expect tuned.old_tests == 0 and tuned.new_tests == 0
}

fn total_or_failure(orders: [Sample], max_steps: Size) -> Text {
  program = program_of("top: r0 = ask 1 r0; if r0 > 0 goto top")
  total = samples.total_tests(program, orders, max_steps) catch failure { return "{failure}" }
  "{total}"
}

test "total_tests can be called directly, and says which sample ran out of what" {
  orders = [sample([], 7, [5, 5, 0]), sample([], 0), sample([], 1, [5])]
  expect total_or_failure(orders[..2], 6) == "21"
  expect total_or_failure(orders[..2], 5) == "sample 0 ran out of steps"
  expect total_or_failure(orders, 6) == "sample 2 ran out of answers"
}

expect "{Unfinished { position: 2, ran_out_of: :answers }}" == "sample 2 ran out of answers"
