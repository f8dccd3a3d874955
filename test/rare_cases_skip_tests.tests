// A rule compiler may put a rare case out of line, and jump back from it. That's no loop, and costs
// an order no tests.

import ../assembly
import ../bytecode { Instruction }
import ../shortcut
import ./helpers/model
import ./helpers/shop { code_of }

type Outcome { actions: List<(Int, Int)>, tests: Int }

type Trial { before: List<Instruction>, after: List<Instruction> }

fn Trial.new(source: Str, byte_limit: Size) -> Trial {
  code = code_of(source)
  Trial {
    before: bytecode.decode(code),
    after: bytecode.decode(shortcut.optimize(code, byte_limit).code),
  }
}

// Runs an order through the new code, which has to do what the old does.
fn Trial.run(self, order: [Int]) -> Outcome {
  (before, after) = (model.run(@before, order, [], 9999), model.run(@after, order, [], 9999))
  actions = after.actions()
  expect actions == before.actions()
  expect after.has_stopped and after.registers == before.registers
  expect after.steps.size <= before.steps.size
  Outcome { actions, tests: after.test_count(@after) }
}

const country_rule = """
  if r1 == 7 goto rare
  back: act 2 r0; if r1 != 7 goto end; act 3 r0; goto end
  rare: act 1 r0; goto back
  end:
  """

fn discount_rule(discount: Int) -> Text {
  """
    if r0 < 5000 goto end; if r1 == 7 goto rare
    back: act 2 r0; if r0 < 2000 goto end; act 3 r0; goto end
    rare: r0 = r0 - {discount}; goto back
    end:
    """
}

test "a rare case that jumps back gets its own copy, if there's room" {
  trial = Trial(country_rule, 64)
  expect trial.run([0, 7]) == Outcome { actions: [(1, 0), (2, 0), (3, 0)], tests: 1 }
  expect trial.run([0, 8]) == Outcome { actions: [(2, 0)], tests: 1 }
  expect shortcut.optimize(code_of(country_rule), 0).copied_bytes == 0
}

test "what's known is carried through a jump back, with no copy" {
  trial = Trial(discount_rule(500), 0)
  expect not assembly.disassemble(bytecode.encode(trial.after)).contains("2000")
  expect trial.run([6000, 7]) == Outcome { actions: [(2, 5500), (3, 5500)], tests: 2 }

  held_back = shortcut.optimize(shop.rule_with_a_copy() + code_of(discount_rule(500)), 0)
  expect not assembly.disassemble(held_back.code).contains("2000")
}

test "a test that the rare case unsettles stays on that path alone" {
  trial = Trial(discount_rule(4000), 64)
  expect trial.run([6000, 8]) == Outcome { actions: [(2, 6000), (3, 6000)], tests: 2 }
  expect trial.run([5000, 7]) == Outcome { actions: [(2, 1000)], tests: 3 }
  expect trial.run([6000, 7]) == Outcome { actions: [(2, 2000), (3, 2000)], tests: 3 }
}

test "a rare case within a real loop skips its test on every lap" {
  trial = Trial("top: {country_rule}; r5 = r5 - 1; if r5 > 0 goto top", 64)
  country = each(7, 8)
  outcome = trial.run([0, country, 0, 0, 0, 3])
  expect outcome.actions == Trial(country_rule, 64).run([0, country]).actions.repeat(3)
  expect outcome.tests <= 6
}

test "300 rules skip their tests, with each rare case after its rule or after them all" {
  var rules = "", rare_cases = "", tests = 0
  is_after_all = each(false, true)
  for k in 0..300 {
    rules.add("if r1 == {k % 20} goto rare{k};")
    rules.add("back{k}: if r0 < {1000 * (1 + k % 7)} goto end{k}; act 2 r0;")
    rare = "rare{k}: act 1 r0; goto back{k};"
    if is_after_all { rare_cases.add(rare) } else { rules.add("goto end{k}; {rare}") }
    rules.add("end{k}:")
  }

  if is_after_all { rules.add("goto end; {rare_cases} end:") }

  (byte_limit, most) = each((10_000, 420), (40_000, 200), (1_000_000, 16))
  trial = Trial(rules, byte_limit)
  for country in 0..20 {
    for total in 500..8000 by 1000 { tests += trial.run([total, country]).tests }
  }

  expect tests <= 160 * most
}

test "a rare case skips its test wherever its loop is entered, and wherever it's placed" {
  (entry, place) = (each("top", "middle", "next"), each(0..3))
  var rare = List.filled(3, Text(""))
  rare[place] = "rare: act 1 r0; goto back;"
  source = """
    goto start; {rare[0]} start: goto {entry}
    top: act 4 r0
    middle: if r1 == 7 goto rare
    back: act 2 r0; if r1 != 7 goto next; act 3 r0; goto next; {rare[1]}
    next: r5 = r5 - 1; if r5 > 0 goto top; goto end; {rare[2]}
    end:
    """

  // The loop's test runs three times, and the rule has one test for each lap.
  laps = if entry == "next" { 2 } else { 3 }
  expect Trial(source, 999).run([0, each(7, 8), 0, 0, 0, 3]).tests == 3 + laps
}

test "a loop that's entered at its test still skips that test within a lap" {
  source = """
    goto next
    top: r5 = r5 - 1; if r5 > 0 goto more; act 1 r0
    more: act 2 r0
    next: if r5 > 0 goto top
    """

  expect Trial(source, 999).run([0, 0, 0, 0, 0, 3]).tests == 1 + 3
}
