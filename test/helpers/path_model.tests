// Works out which tests a run's path had already answered, by listing the values that each register
// could still have. It shares no code with the pass, and only takes small numbers, which can't
// wrap.

import ../../bytecode { Instruction }
import ./model

// A path's size is the bytes that it runs, less its answered tests, plus one jump.
pub data Path { positions: List<Int>, size: Size, open_tests: Size }

pub fn path_of(program: [Instruction], start: [Int]) -> Path {
  any_value = List.filled_by(201, n => n - 100)

  // Each register holds an unknown plus a number, and each unknown has a list of possible values.
  var held = List.filled_by(start.size, register => (register, 0))
  var possible = List.filled(start.size, any_value)
  var path = Path { positions: [], size: Instruction.jump(0).byte_size(), open_tests: 0 }
  for step in model.run(program, start, [0], program.size).steps {
    path.positions.push(step.position)
    instruction = program[step.position]
    match instruction {
      :test(condition, _, _) => {
        (unknown, added) = held[condition.left]
        edit values = possible[unknown]
        count = values.size
        var other = copy step.registers
        values.retain(value => {
          other[condition.left] = value + added
          model.is_true(condition, other) == model.is_true(condition, step.registers)
        })

        if values.size == count { continue }
        path.open_tests += 1
      }
      :statement(:set(to, :register(from))) => held[to] = held[from]
      :statement(:compute(to, from, operation, :constant(number))) if operation != :multiply => {
        held[to] = (held[from].0, held[from].1 + if operation == :add { number } else { -number })
      }
      :statement(:ask(to, _, _)) => {
        held[to] = (possible.size, 0)
        possible.push(any_value)
      }
      :statement(:act(_, _)) | :jump(_) | :stop => {}
      else => panic("this model doesn't know that instruction")
    }

    path.size += instruction.byte_size()
  }

  path
}
