// Works out which tests a run's path had already answered, by listing the values that each register
// could still have. It shares no code with the pass, and only takes tests against small numbers.

import ../bytecode { Instruction }
import ./model

// A path's size is the bytes that it runs, less its answered tests, plus one jump.
pub data Path { positions: List<Int>, size: Size, open_tests: Size }

pub fn path_of(program: [Instruction], start: [Int]) -> Path {
  any_value = List.filled_by(201, n => n - 100)

  // Each register holds one of the unknowns, and each of those has a list of its possible values.
  var held = List.filled_by(start.size, register => register)
  var possible = List.filled(start.size, any_value)
  var path = Path { positions: [], size: Instruction.jump(0).byte_size(), open_tests: 0 }
  for step in model.run(program, start, [0], program.size).steps {
    path.positions.push(step.position)
    instruction = program[step.position]
    match instruction {
      :test(condition, _, _) => {
        edit values = possible[held[condition.left]]
        count = values.size
        var other = copy step.registers
        values.retain(value => {
          other[condition.left] = value
          model.is_true(condition, other) == model.is_true(condition, step.registers)
        })

        if values.size == count { continue }
        path.open_tests += 1
      }
      :statement(:set(to, :register(from))) => held[to] = held[from]
      :statement(:ask(to, _, _)) => {
        held[to] = possible.size
        possible.push(any_value)
      }
      :statement(:act(_, _)) | :jump(_) | :stop => {}
      else => panic("this model doesn't know that instruction")
    }

    path.size += instruction.byte_size()
  }

  path
}
