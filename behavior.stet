// Says what a program does, one step at a time, and when one can stand in for another. Only claims
// use this.

pub module

import ./bytecode { Action, Condition, Instruction, Statement, Target }
import ./machine { Registers, value_of }

// An action that the host was told to perform.
pub data Performed { action: Action, value: Int }

// These are records because a bare Int in a spec type could have more than 64 bits.
pub data Cpu { registers: Registers }
pub data Answer { value: Int }

// The host gives answers[n] to the action numbered n, or 0 if the list is too short. Whatever a
// real host does in a run, some list does the same.
pub spec data State {
  cpu: Cpu,
  performed: List<Performed>,
  answers: List<Answer>,
  // Unlike the end of the code, a `stop` also keeps any rules that are joined on from running.
  has_met_stop: Bool = false,
}

// `at` is the position of the next instruction, and `tests` counts those that have run.
pub spec data Run { state: State, at: Int = 0, tests: Int = 0 }

// A number of steps. Unlike an Int, it can be of any size.
pub spec data Steps { count: Int }

pub spec fn Run.has_stopped(self, program: [Instruction]) -> Bool { @at == program.size }

// Where a run is after so many more steps. One that has stopped stays as it is.
pub spec fn Run.after(self, program: [Instruction], steps: Int) -> Run {
  decreases steps

  if steps <= 0 { self } else { @step(program).after(program, steps - 1) }
}

pub spec fn Run.step(self, program: [Instruction]) -> Run {
  instruction = program.get(@at) else return self
  match instruction {
    :stop => Run { ..self, state: State { ..@state, has_met_stop: true }, at: program.size }
    :jump(target) => Run { ..self, at: target }
    :statement(statement) => Run { ..self, state: @state.after(statement), at: @at + 1 }
    :test(condition, if_true, if_false) => {
      target = if is_met(condition, @state.cpu.registers) { if_true } else { if_false }
      Run { ..self, at: target, tests: @tests + 1 }
    }
  }
}

pub spec fn State.after(self, statement: Statement) -> State {
  var next = self
  match statement {
    :set(destination, value) => next.cpu.registers[destination] = value_of(value, @cpu.registers)
    :compute(destination, left, operation, right) => {
      next.cpu.registers[destination] =
        machine.compute(@cpu.registers[left], operation, value_of(right, @cpu.registers))
    }
    :act(action, value) => {
      next.performed = @performed + [Performed { action, value: value_of(value, @cpu.registers) }]
    }
    :ask(destination, action, value) => {
      next.performed = @performed + [Performed { action, value: value_of(value, @cpu.registers) }]
      next.cpu.registers[destination] = @answers.get(@performed.size)?.value else 0
    }
  }

  next
}

pub spec fn is_met(condition: Condition, registers: Registers) -> Bool {
  machine.compare(
    registers[condition.left],
    condition.comparison,
    value_of(condition.right, registers),
  )
}

// Wherever a run of the new program has got to, the original gets there too, and no sooner. That's
// for any order, any answers from the host, and any number of steps.
pub spec fn is_shortcut(
  program: [Instruction],
  origins: [Target],
  original: [Instruction],
) -> Bool {
  origins.size == program.size
    and (every at, origin in origins {
      origin < original.size and stands_for(program[at], original[origin])
    })
    and every state: State {
      every steps: Steps {
        Run { state }.gets_to(
          original,
          Run { state }.after(program, steps.count),
          origins,
          steps.count,
        )
      }
    }
}

// Whether two instructions are the same but for their targets, or a jump has replaced a test.
pub spec fn stands_for(instruction: Instruction, original: Instruction) -> Bool {
  match instruction {
    :jump(_) => original is :jump(_) | :test(_, _, _)
    :test(condition, _, _) => original is :test(tested, _, _) and tested == condition
    :statement(_) | :stop => instruction == original
  }
}

// Whether a run of the original matches one of the new program, after at least so many steps.
pub spec fn Run.gets_to(
  self,
  original: [Instruction],
  goal: Run,
  origins: [Target],
  least: Int,
) -> Bool {
  opaque

  any steps: Steps {
    steps.count >= least and @after(original, steps.count).matches(original, goal, origins)
  }
}

// The two runs have the same registers and the same actions, and the new one has made no more
// tests. Either both have stopped, or the original is at the origin of the new one's instruction.
pub spec fn Run.matches(self, original: [Instruction], goal: Run, origins: [Target]) -> Bool {
  @state == goal.state
    and @tests >= goal.tests
    and 0 <= goal.at <= origins.size
    and @at == if goal.at == origins.size { original.size } else { Int(origins[goal.at]) }
}

pub proof fn steps_add_up(program: [Instruction], run: Run, first: Int, second: Int) {
  require first >= 0, second >= 0
  decreases first
  claim run.after(program, first).after(program, second) == run.after(program, first + second)

  if first > 0 { steps_add_up(program, run.step(program), first - 1, second) }
}

pub proof fn stopping_is_final(program: [Instruction], run: Run, steps: Int) {
  require run.has_stopped(program)
  claim run.after(program, steps) == run
}
