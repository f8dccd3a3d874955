// A plain interpreter that records everything that a run does. It shares no code with the package,
// and is the judge of whether new code behaves like the old.

import ../../bytecode { Condition, Instruction, Operand }

// The registers are as the instruction found them. An action is its number and its value.
pub data Step { position: Int, registers: List<Int>, action: (Int, Int)? = none }

pub data Run { steps: List<Step>, registers: List<Int>, has_stopped: Bool }

pub fn Run.actions(self) -> List<(Int, Int)> { @steps.filter_map(step => step.action) }

pub fn Run.test_count(self, program: [Instruction]) -> Int {
  @steps.count(step => program[step.position] is :test(_, _, _))
}

// What the host answered at one of the steps, if that was an `ask`.
pub fn Run.answer_at(self, at: Size, program: [Instruction]) -> Int? {
  :statement(:ask(to, _, _)) = program[@steps[at].position] else return none
  (@steps.get(at + 1)?.registers else @registers)[to]
}

// The host picks its answers from choices.
pub fn run(program: [Instruction], start: [Int], choices: [Int], max_steps: Int) -> Run {
  var registers = copy start, steps = List<Step>(), at = 0, answers = 0
  while at < program.size and steps.size < max_steps {
    var step = Step { position: at, registers }
    at += 1
    match program[step.position] {
      :stop => at = program.size
      :jump(target) => at = target
      :test(condition, if_true, if_false) => {
        at = if is_true(condition, registers) { if_true } else { if_false }
      }
      :statement(:set(to, operand)) => registers[to] = value(operand, registers)
      :statement(:compute(to, left, operation, right)) => {
        (a, b) = (registers[left], value(right, registers))
        registers[to] = match operation {
          :add => a +% b
          :subtract => a -% b
          :multiply => a *% b
        }
      }
      :statement(:act(action, operand)) => step.action = (Int(action), value(operand, registers))
      :statement(:ask(to, action, operand)) => {
        step.action = (Int(action), value(operand, registers))

        // The answer depends on every question so far, as a real host's might.
        answers = (answers * 3 + action + value(operand, registers).floor_mod(7) + 1) % 101
        registers[to] = choices[answers % choices.size]
      }
    }

    steps.push(step)
  }

  Run { steps, registers, has_stopped: at == program.size }
}

pub fn is_true(condition: Condition, registers: [Int]) -> Bool {
  (a, b) = (registers[condition.left], value(condition.right, registers))
  match condition.comparison {
    :equal => a == b
    :unequal => a != b
    :less => a < b
    :at_least => a >= b
    :greater => a > b
    :at_most => a <= b
  }
}

fn value(operand: Operand, registers: [Int]) -> Int {
  match operand {
    :register(register) => registers[register]
    :constant(number) => number
  }
}
