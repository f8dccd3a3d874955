// Ties the machine to behavior.stet.

part of machine

// All that a call of run has done so far.
spec data Progress { exchanges: List<Exchange?>, usage: Usage, at: Int, cpu: Cpu }

spec fn progress(usage: Usage, at: Int, registers: Registers) -> Progress {
  Progress {
    exchanges: call_host.calls.map(call => call.result),
    usage,
    at,
    cpu: Cpu { registers },
  }
}

// Whether behavior.stet makes the same progress from these registers, if it gets the same answers.
spec fn comes_to(program: [Instruction], registers: Registers, progress: Progress) -> Bool {
  opaque

  progress.usage.steps >= 0 and every start: State {
    if start.cpu.registers == registers
        and start.performed.is_empty()
        and has_answers(start, progress.exchanges) {
      progress.matches(Run { state: start }.after(program, progress.usage.steps), start)
    }
  }
}

spec fn has_answers(state: State, made: [Exchange?]) -> Bool {
  every at, entry in made {
    entry is some(exchange)
      and state.answers.get(at) is some(answer)
      and answer.value == exchange.answer
  }
}

spec fn Progress.matches(self, run: Run, start: State) -> Bool {
  run.at == @at
    and run.tests == @usage.tests
    and run.state.cpu.registers == @cpu.registers
    and run.state.answers == start.answers
    and run.state.performed.size == @exchanges.size
    and every at, entry in @exchanges { entry?.performed == run.state.performed[at] }
}

spec fn Progress.is_followed_by(self, instruction: Instruction, next: Progress, end: Int) -> Bool {
  next.usage.steps == @usage.steps + 1
    and next.usage.tests == @usage.tests + (if instruction is :test(_, _, _) { 1 } else { 0 })
    and next.at == (match instruction {
      :stop => end
      :jump(target) => target
      :test(condition, if_true, if_false) => if behavior.is_met(condition, @cpu.registers) {
        if_true
      } else {
        if_false
      }
      :statement(_) => @at + 1
    })
    and match instruction {
      :statement(:set(to, value)) => next.exchanges == @exchanges
        and next.cpu.registers == @cpu.registers.with_item_at(to, value_of(value, @cpu.registers))
      :statement(:compute(to, left, operation, right)) => next.exchanges == @exchanges
        and next.cpu.registers == @cpu.registers.with_item_at(
          to,
          compute(@cpu.registers[left], operation, value_of(right, @cpu.registers)),
        )
      :statement(:act(action, value)) => next.exchanges.last() is some(some(last))
        and next.exchanges == @exchanges + [some(last)]
        and last.performed == Performed { action, value: value_of(value, @cpu.registers) }
        and next.cpu.registers == @cpu.registers
      :statement(:ask(to, action, value)) => next.exchanges.last() is some(some(last))
        and next.exchanges == @exchanges + [some(last)]
        and last.performed == Performed { action, value: value_of(value, @cpu.registers) }
        and next.cpu.registers == @cpu.registers.with_item_at(to, last.answer)
      else => next.exchanges == @exchanges and next.cpu.registers == @cpu.registers
    }
}

proof fn one_more_step(
  program: [Instruction],
  registers: Registers,
  before: Progress,
  after: Progress,
) {
  require comes_to(program, registers, before), 0 <= before.at < program.size
  require before.is_followed_by(program[before.at], after, program.size)
  claim comes_to(program, registers, after)

  prove every start: State {
    if start.cpu.registers == registers
        and start.performed.is_empty()
        and has_answers(start, after.exchanges) {
      after.matches(Run { state: start }.after(program, after.usage.steps), start)
    }
  } by {
    behavior.steps_add_up(program, Run { state: start }, before.usage.steps, 1)
  }
}
