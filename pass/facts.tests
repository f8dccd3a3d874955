import random { Rng }
import ../bytecode { Comparison, Operation, register_count }
import ../machine { Registers }
import ../test/helpers/model { is_true }
import ../test/helpers/shop { program_of }

// Follows a path such as "if r0 < 5; r1 = r0", on which each test comes out true.
fn after(path: Str) -> Facts {
  var facts = Facts.unknown()
  for step in path.split(';') {
    if step.trim().strip_prefix("if ") is some(condition) {
      facts.assume(condition_of(condition), true)
    } else {
      [:statement(statement)] = program_of(step) else panic("a statement")
      facts.apply(statement)
    }
  }

  facts
}

fn condition_of(text: Str) -> Condition {
  program = program_of("if {text} goto end\nend:")
  [:test(condition, _, _)] = program else panic("a test")
  condition
}

fn Facts.says(self, condition: Str) -> Bool? { @answer(condition_of(condition)) }

test "a range answers the tests that lie outside it, to the exact edge" {
  facts = after("if r0 >= 50; if r0 < 100; if r0 != 70")
  expect facts.says("r0 > 49") == true and facts.says("r0 > 50") is none
  expect facts.says("r0 >= 100") == false and facts.says("r0 >= 99") is none
  expect facts.says("r0 == 70") == false and facts.says("r0 == 71") is none
  expect facts.says("r1 > 49") is none
}

test "equal registers share what's learned, and keep it when one of them changes" {
  expect after("r1 = r0; if r1 < 5").says("r0 < 5") == true
  expect after("if r0 > 3; if r1 < 5; if r0 == r1").says("r1 == 4") == true
  expect after("if r0 <= r1; if r0 >= r1; if r1 == r2").says("r2 == r0") == true

  facts = after("r1 = r0; r2 = r0; if r0 < 5; if r0 < r3; r0 = ask 1 0")
  expect facts.says(each("r1 == r2", "r2 < 5", "r3 > r1")) == true
  expect facts.says(each("r0 == r2", "r0 < 5", "r3 > r0")) is none
}

test "a change to either operand unsettles a test, and an action doesn't" {
  expect after("if r0 < r1; act 1 r0; r2 = 0").says("r1 <= r0") == false
  change = each("r0 = ask 1 0", "r1 = r2", "r1 = r1 - 1", "r0 = 7")
  expect after("if r0 < r1; {change}").says("r1 <= r0") is none
}

test "a range is carried through arithmetic, unless that could wrap" {
  expect after("if r0 > 10; if r0 < 99; r0 = r0 + 5").says("r0 > 15") == true
  expect after("if r0 > 10; r0 = r0 + 5").says("r0 > 15") is none
}

test "a test of a sum settles its base and the other sums, unless it might wrap" {
  sums = "r1 = r0 - 5; r2 = r0 + 5; if r3 == 20"
  facts = after("if r0 >= 0; if r0 <= 99; {sums}; if r1 >= 10; if r1 != 12")
  expect facts.says(each("r0 >= 15", "r0 != 17", "r2 >= 20", "r2 != 22", "r2 >= r3")) == true
  expect facts.says(each("r0 > 15", "r0 != 16", "r2 > 20", "r2 > r3")) is none
  expect after("{sums}; if r1 >= 10").says(each("r0 >= 15", "r2 >= 20")) is none
  expect after("{sums}; if r0 < 15").says("r1 < 10") is none
  expect after("{sums}; if r1 >= 10; if r1 <= 99").says(each("r0 >= 15", "r2 >= 20")) == true
}

test "a sum is untied from its base when either changes, but what was learned is kept" {
  start = "if r0 >= 0; if r0 <= 99; r1 = r0 - 5"
  change = each("r0 = ask 1 0", "r0 = r0 + 0", "r1 = ask 1 0", "r1 = r1 * 1")
  expect after("{start}; {change}; if r1 >= 10").says("r0 >= 15") is none
  expect after("{start}; if r1 >= 10; r1 = 0").says("r0 >= 15") == true
  expect after("{start}; if r0 >= 15; r0 = 0").says("r1 >= 10") == true
}

test "a sum of a sum is tied to the first one's base, unless it might undo a wrap" {
  (sums, answer) =
    each(("r1 = r0 - 2; r1 = r1 - 3", some(true)), ("r1 = r0 + 2; r1 = r1 - 7", none))
  expect after("{sums}; if r0 >= 0; if r1 >= 10").says("r0 >= 15") == answer
  expect after("if r0 >= 0; if r0 <= 99; {sums}; if r1 >= 10").says("r0 >= 15") == true
}

test "a product isn't tied to its base, and nor is a sum of two registers" {
  step = each("r1 = r0 * 2", "r2 = 5; r1 = r0 + r2")
  expect after("if r0 >= 0; if r0 <= 99; {step}; if r1 >= 50").says("r0 >= 1") is none
}

test "where paths meet, a sum stays tied to its base if it's the same on both" {
  start = "if r0 >= 0; if r0 <= 99"
  (other, answer) = each(("r2 = r0 + 1; r1 = r2 - 6", some(true)), ("r1 = r0 - 4", none))
  var facts = after("{start}; r1 = r0 - 5").joined(after("{start}; {other}"))
  facts.assume(condition_of("r1 >= 10"), true)
  expect facts.says("r0 >= 15") == answer
}

test "where paths meet, just what holds on both is kept" {
  facts =
    after("if r0 == 1; if r1 < r2; r4 = r3; r5 = r3").joined(after("if r0 == 3; r1 = r2; r4 = r5"))
  expect facts.says(each("r0 != 2", "r0 <= 3", "r1 <= r2", "r4 == r5")) == true
  expect facts.says(each("r0 == 1", "r1 < r2", "r1 == r2", "r3 == r4")) is none
}

test "past the limit on relations, the oldest is forgotten" {
  facts = after(List.filled_by(max_relations + 1, i => "if r255 != r{i}").join(";"))
  expect facts.says("r255 != r0") is none and facts.says("r255 != r1") == true
}

// Rules out 1 to 399 by twos, and one more number, for each of r0 to r3.
fn after_blocklists(extra: Int) -> Facts {
  blocked = List.filled_by(200, i => 2 * i + 1) + [extra]
  after(List.filled_by(4, r => blocked.map(value => "if r{r} != {value}").join(";")).join(";"))
}

test "where paths meet, new ranges keep 512 gaps between them" {
  facts = after_blocklists(500).joined(after_blocklists(600))
  expect facts.says(each("r0 != 399", "r1 != 399", "r2 != 223")) == true
  expect facts.says(each("r0 != 500", "r0 != 600", "r2 != 225", "r3 != 1")) is none
}

test "where paths meet, a range that includes the other's is kept whole" {
  (wide, narrow) = (after_blocklists(1), after_blocklists(500))
  for facts in [wide.joined(narrow), narrow.joined(wide)] {
    expect facts.says("r3 != 399") == true and facts.says("r3 != 500") is none
  }
}

const operands: List<Operand> = List.filled_by(4, i => Operand.register(u8(i)))
  + List.filled_by(5, i => Operand.constant(i32(i - 2)))

// Takes a few random steps, in both the facts and the real registers.
fn wander(edit rng: Rng, edit facts: Facts, edit registers: Registers) {
  for _ in 0..rng.below(8) {
    (a, b, right) = (u8(rng.below(4)), u8(rng.below(4)), operands[rng.below(operands.size)])
    if rng.chance(0.6) {
      condition = Condition { left: a, comparison: Comparison.all[rng.below(6)], right }
      facts.assume(condition, is_true(condition, registers))
    } else {
      statement: Statement = match rng.below(4) {
        0 => :ask(a, 0, right)
        1 => :compute(a, b, Operation.all[rng.below(3)], right)
        else => :set(a, right)
      }

      facts.apply(statement)
      _ = machine.run([:statement(statement)], edit registers, 1, (_, _) => rng.below(5) - 2)
    }
  }
}

test "no answer contradicts the real registers" (seed: u32) {
  var rng = random.new(seed)
  for _ in 0..10 {
    var facts = Facts.unknown(), registers = [0; register_count]
    starts = [Int.min_value(), -1, 0, 1, 2, Int.max_value()]
    for i in 0..4 { registers[i] = starts[rng.below(starts.size)] }

    for _ in 0..4 {
      var other = copy facts, other_registers = copy registers
      wander(edit rng, edit other, edit other_registers)
      wander(edit rng, edit facts, edit registers)
      match rng.below(3) {
        0 => facts = facts.joined(other)
        1 => facts = other.joined(facts)
        else => {}
      }

      for left in 0..4 {
        for comparison in Comparison.all {
          for right in operands {
            condition = Condition { left: u8(left), comparison, right }
            if facts.answer(condition) is some(answer) {
              expect answer == is_true(condition, registers)
            }
          }
        }
      }
    }
  }
}
