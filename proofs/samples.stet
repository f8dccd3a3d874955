// Says what running a sample gives, in the terms of behavior.stet.

part of samples

// How far a sample has got, and how many tests and asks it has run.
pub spec data Progress { cpu: Cpu, at: Int = 0, tests: Int = 0, asks: Int = 0 }

// Each step is behavior.stet's, with a host that has the sample's next answer ready. Only an `ask`
// uses that up.
pub spec fn Sample.after(self, program: [Instruction], steps: Int) -> Progress {
  decreases steps

  if steps <= 0 { return Progress { cpu: Cpu { registers: @registers } } }
  before = @after(program, steps - 1)
  answer = Answer { value: @answers.get(before.asks) else 0 }
  state = State { cpu: before.cpu, performed: [], answers: [answer] }
  run = Run { state, at: before.at, tests: before.tests }.step(program)
  asks = if program.get(before.at) is some(:statement(:ask(_, _, _))) { 1 } else { 0 }
  Progress { cpu: run.state.cpu, at: run.at, tests: run.tests, asks: before.asks + asks }
}

// What a sample runs out of first, if anything.
pub spec fn Sample.shortage(self, program: [Instruction], max_steps: Int) -> Shortage? {
  end = @after(program, max_steps)
  if end.asks > @answers.size { :answers } else if end.at != program.size { :steps } else { none }
}

pub spec fn all_finish(program: [Instruction], orders: [Sample], max_steps: Int) -> Bool {
  every sample in orders {
    sample.count == 0 or sample.shortage(program, max_steps) is none
  }
}

pub spec fn Unfinished.is_first(
  self,
  program: [Instruction],
  orders: [Sample],
  max_steps: Int,
) -> Bool {
  orders.get(@position) is some(sample)
    and sample.count > 0
    and sample.shortage(program, max_steps) == @ran_out_of
    and all_finish(program, orders[..@position], max_steps)
}

pub spec fn tests_taken(program: [Instruction], orders: [Sample], max_steps: Int) -> Int {
  orders.sum(sample => sample.count * sample.after(program, max_steps).tests)
}

proof fn Sample.goes_on(self, program: [Instruction], fewer: Int, more: Int) {
  require 0 <= fewer <= more
  decreases more
  claim @after(program, fewer).asks <= @after(program, more).asks
  claim if @after(program, fewer).at == program.size {
    @after(program, more) == @after(program, fewer)
  }

  if fewer < more { @goes_on(program, fewer, more - 1) }
}
