// Makes orders and runs them in the real machine, for the tests and the scripts.

import ../../bytecode { Instruction, register_count }
import ../../machine { Registers, Usage }
import ../../samples { Sample }

pub const ample_steps = 1_000_000

// An action is its number and its value.
pub data Outcome { actions: List<(Int, Int)>, registers: Registers, usage: Usage }

pub fn Outcome.action_numbers(self) -> List<Int> { @actions.map(((number, _)) => number) }

pub fn sample(start: [Int], count: u32 = 1, answers: [Int] = []) -> Sample {
  Sample { registers: registers_of(start), answers, count }
}

// The host always answers 0.
pub fn run(program: [Instruction], start: [Int], max_steps: Size) -> Outcome {
  run_with_answers(program, start, max_steps, () => 0)
}

pub fn run_with_answers(
  program: [Instruction],
  start: [Int],
  max_steps: Size,
  next_answer: fn() -> Int,
) -> Outcome {
  var registers = registers_of(start), actions = List<(Int, Int)>()
  usage = machine.run(program, edit registers, max_steps, (action, value) => {
    actions.push((Int(action), value))
    next_answer()
  })

  Outcome { actions, registers, usage }
}

// The registers after those that are given are 0.
fn registers_of(start: [Int]) -> Registers {
  var registers = [0; register_count]
  registers[..start.size].copy_from(start)
  registers
}
