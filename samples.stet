// Sample orders, which tell the pass what's common. Running one performs no real action.

pub module

part proofs/samples

import ./behavior { Answer, Cpu, Run, State }
import ./bytecode { Condition, Instruction, Statement }
import ./machine { Registers, value_of }

pub data Sample {
  registers: Registers,
  // The host's answer to each `ask`, in order. An `act` takes none, and spare ones are ignored.
  answers: List<Int> = [],
  // How many orders it stands for. If that's 0, it isn't run.
  count: u32 = 1,
}

pub type Shortage = steps | answers

// The sample at this position in the list didn't get to the end of the code.
pub data Unfinished { position: Size, ran_out_of: Shortage }

Unfinished is Shown {
  fn text(self) -> Text { "sample {@position} ran out of {@ran_out_of.name}" }
}

// Adds up the tests that the samples take, with each one's multiplied by its count.
pub fn total_tests(program: [Instruction], orders: [Sample], max_steps: Size) -> i128
    fails Unfinished {
  claim if succeeds {
    all_finish(program, orders, max_steps) and result == tests_taken(program, orders, max_steps)
  }

  claim if fails failure { failure.is_first(program, orders, max_steps) }

  var total: i128 = 0
  for position, sample in orders {
    if sample.count == 0 { continue }
    tests = sample.tests_in(program, max_steps) catch ran_out_of {
      fail Unfinished { position, ran_out_of }
    }

    total += i128(tests) * sample.count
  }

  total
}

fn Sample.tests_in(self, program: [Instruction], max_steps: Size) -> Size fails Shortage {
  claim if succeeds {
    @shortage(program, max_steps) is none and result == @after(program, max_steps).tests
  }

  claim if fails lacking { @shortage(program, max_steps) == lacking }

  var replay = Replay.of(self), at = 0, tests: Size = 0
  for steps in 0..max_steps {
    invariant replay.answers_left.size <= @answers.size
      and replay.answers_left == @answers[@answers.size - replay.answers_left.size..]
    invariant @after(program, steps) == Progress {
      cpu: Cpu { registers: replay.registers },
      at,
      tests,
      asks: @answers.size - replay.answers_left.size,
    }

    proof @goes_on(program, steps + 1, max_steps)
    if at == program.size { break }
    match program[at] {
      :stop => at = program.size
      :jump(target) => at = target
      :test(condition, if_true, if_false) => {
        tests += 1
        at = if replay.meets(condition) { if_true } else { if_false }
      }
      :statement(statement) => {
        if not replay.run(statement) { fail :answers }
        at += 1
      }
    }
  }

  if at != program.size { fail :steps }
  tests
}

// A sample that's partway through its run. machine.run won't do for this, since its host can't tell
// an `ask` from an `act`, or see which way a test went.
internal type Replay { registers: Registers, answers_left: [Int] }

internal fn Replay.of(sample: Sample) -> Replay {
  Replay { registers: sample.registers, answers_left: sample.answers }
}

internal fn Replay.meets(self, condition: Condition) -> Bool {
  right = value_of(condition.right, @registers)
  machine.compare(@registers[condition.left], condition.comparison, right)
}

// Returns false if the statement is an `ask`, and no answer is left.
internal fn Replay.run(edit self, statement: Statement) -> Bool {
  match statement {
    :set(destination, value) => @registers[destination] = value_of(value, @registers)
    :compute(destination, left, operation, right) => {
      @registers[destination] =
        machine.compute(@registers[left], operation, value_of(right, @registers))
    }
    :act(_, _) => {}
    :ask(destination, _, _) => {
      @registers[destination] = @answers_left.first() else return false
      @answers_left = @answers_left[1..]
    }
  }

  true
}
