import ../bytecode { Operation, register_count }
import ../machine
import ../test/helpers/model { is_true }
import ../test/helpers/shop { program_of }

// Returns the first block's questions, for lines whose tests all go to the end.
fn first_questions(lines: Str, reach: Size) -> List<Question> {
  input = program_of("{lines}\nend:")
  graph = blocks.divide(input)
  Lookahead.of(graph, input, Loops.of(graph), reach).at(0)
}

fn is_below(bound: i32) -> Condition {
  Condition { left: 0, comparison: :less, right: :constant(bound) }
}

test "questions come nearest first, once each, and from within reach" {
  lines = "act 1 r0\nif r0 < 1 goto end\nif r0 < 1 goto end\nr1 = r0\nif r1 < 2 goto end"
  near = Question { condition: is_below(1), distance: 4 }
  expect first_questions(lines, 35) == [near, Question { condition: is_below(2), distance: 35 }]
  expect first_questions(lines, 34) == [near]
}

test "only the nearest questions are kept" {
  lines = List.filled_by(max_questions + 5, i => "if r0 < {i} goto end").join("\n")
  expect first_questions(lines, 9999).map(question => question.condition)
    == List.filled_by(max_questions, i => is_below(i32(i)))
}

expect first_questions("r0 = ask 1 0\nif r0 < 1 goto end", 99).is_empty()
expect first_questions("act 1 0\nhead:\nif r0 < 1 goto end\ngoto head", 99).is_empty()

fn expect_same_answer(condition: Condition, statement: Statement) {
  earlier = before(condition, statement) else panic("there should be a question")
  for value in -9..=9 {
    var registers = [0; register_count]
    registers[1] = value
    answer = is_true(earlier, registers)
    _ = machine.run([:statement(statement)], edit registers, 1, (_, _) => 0)
    expect is_true(condition, registers) == answer
  }
}

test "a question keeps its answer across a copy, or arithmetic with a constant" {
  for comparison in Comparison.all {
    with_register = Condition { left: 0, comparison, right: :register(1) }
    expect_same_answer(with_register, :set(0, :constant(3)))
    expect_same_answer(
      Condition { left: 2, comparison, right: :register(0) },
      :set(0, :register(1)),
    )

    bound: i32 = if comparison is :equal | :unequal { -6 } else { -7 }
    for operation in Operation.all {
      with_constant = Condition { left: 0, comparison, right: :constant(bound) }
      expect_same_answer(with_constant, :compute(0, 1, operation, :constant(2)))
    }
  }
}
