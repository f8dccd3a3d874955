// Runs the bytecode, and so defines the behavior that the pass has to keep.

pub module

part proofs/machine

import ./behavior { Cpu, Performed, Run, State }
import ./bytecode { Action, Comparison, Instruction, Operand, Operation, register_count }

pub type Registers = [Int; register_count]

// How many instructions ran, and how many of those were tests.
pub data Usage { steps: Int = 0, tests: Int = 0 }

pub data OutOfSteps { max_steps: Size }

OutOfSteps is Shown {
  fn text(self) -> Text {
    "the program hadn't stopped after max_steps, which is {@max_steps}"
  }
}

// Runs a program from its start. perform carries out an action on a value, and returns the answer
// that `ask` keeps and `act` ignores. If the steps run out, what has been done stays done.
pub fn run<E>(
  program: [Instruction],
  edit registers: Registers,
  max_steps: Size,
  perform: fn(Action, Int) -> Int fails E,
) -> Usage fails OutOfSteps | E {
  // It does just what behavior.stet says, given the answers that the host gave.
  claim if succeeds {
    comes_to(program, old registers, progress(result, program.size, registers))
  }

  var usage = Usage {}, at = 0
  while at != program.size {
    // The run so far is the one that behavior.stet gives.
    invariant comes_to(program, old registers, progress(usage, at, registers))
    decreases max_steps - usage.steps

    if usage.steps >= max_steps { fail OutOfSteps { max_steps } }
    spec before = progress(usage, at, registers)
    usage.steps += 1
    instruction = program[at]
    at += 1
    match instruction {
      :stop => at = program.size
      :jump(target) => at = target
      :test(condition, if_true, if_false) => {
        usage.tests += 1
        right = value_of(condition.right, registers)
        at = if compare(registers[condition.left], condition.comparison, right) {
          if_true
        } else {
          if_false
        }
      }
      :statement(:set(destination, value)) => registers[destination] = value_of(value, registers)
      :statement(:compute(destination, left, operation, right)) => {
        registers[destination] = compute(registers[left], operation, value_of(right, registers))
      }
      :statement(:act(action, value)) => _ = call_host(action, value_of(value, registers), perform)
      :statement(:ask(destination, action, value)) => {
        registers[destination] = call_host(action, value_of(value, registers), perform).answer
      }
    }

    proof one_more_step(program, old registers, before, progress(usage, at, registers))
  }

  usage
}

data Exchange { performed: Performed, answer: Int }

// A claim can't read a closure's calls, but it can read this function's results.
fn call_host<E>(action: Action, value: Int, perform: fn(Action, Int) -> Int fails E) -> Exchange
    fails E {
  Exchange { performed: Performed { action, value }, answer: perform(action, value) }
}

pub fn value_of(operand: Operand, registers: Registers) -> Int {
  match operand {
    :register(register) => registers[register]
    :constant(value) => value
  }
}

pub fn compare(left: Int, comparison: Comparison, right: Int) -> Bool {
  match comparison {
    :equal => left == right
    :unequal => left != right
    :less => left < right
    :at_least => left >= right
    :greater => left > right
    :at_most => left <= right
  }
}

pub fn compute(left: Int, operation: Operation, right: Int) -> Int {
  match operation {
    :add => left +% right
    :subtract => left -% right
    :multiply => left *% right
  }
}
