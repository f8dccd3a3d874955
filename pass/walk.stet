// One step along a path: what a block's body and its exit do to the facts that the path knows.

import ../behavior { State }
import ../bytecode { Instruction }
import ../machine { Registers }
import ./blocks { Block, Exit, Side, statement_at }
import ./facts { Facts }
import ./faithful { after_body, has_target, is_version, is_well_formed, successor }

// Moves the facts through a block and out by one side, and returns the exit that the block has for
// a path that knows them.
pub fn take_step(graph: [Block], input: [Instruction], side: Side, edit known: Facts) -> Exit {
  proved require is_well_formed(graph, input)

  exit = pass_through(graph[side.block], input, edit known)
  leave_by(exit, side.is_false, edit known)
  exit
}

// Does the same as far as the exit, for paths that may part there.
pub fn pass_through(block: Block, input: [Instruction], edit known: Facts) -> Exit {
  proved require is_version(block, input)

  run_body(block, input, edit known)
  settled(block.exit, known)
}

// Adds what a path learns by taking one side of an exit.
pub fn leave_by(exit: Exit, is_false: Bool, edit known: Facts) {
  if exit is :test(condition, _, _) { known.assume(condition, not is_false) }
}

pub inline fn run_body(block: Block, input: [Instruction], edit known: Facts) {
  proved require is_version(block, input)
  claim known.follow(old known, input, block.start, block.end)

  for at in block.start..block.end {
    spec before = known
    known.apply(statement_at(input, at))
    proof one_more_statement(old known, before, known, input, block.start, at)
  }
}

// Turns a test into a jump if the facts force its result. No test is skipped in any other way.
pub fn settled(exit: Exit, known: Facts) -> Exit {
  claim every state: Registers {
    if known.hold(state) { successor(result, state) == successor(exit, state) }
  }

  claim result == exit
    or (exit is :test(_, _, _) and result is :jump(target) and has_target(exit, target))

  :test(condition, if_true, if_false) = exit else return exit
  answer = known.answer(condition) else return exit
  :jump(if answer { if_true } else { if_false })
}

proof fn body_runs_on(input: [Instruction], start: Int, at: Int, state: State) {
  require 0 <= start <= at < input.size, every each in start..=at { input[each] is :statement(_) }
  decreases at - start
  claim input[at] is :statement(last)
    and after_body(input, start, at + 1, state) == after_body(input, start, at, state).after(last)

  if start < at and input[start] is :statement(first) {
    body_runs_on(input, start + 1, at, state.after(first))
  }
}

proof fn one_more_statement(
  first: Facts,
  before: Facts,
  after: Facts,
  input: [Instruction],
  start: Int,
  at: Int,
) {
  require 0 <= start <= at < input.size, every each in start..=at { input[each] is :statement(_) }
  require before.follow(first, input, start, at)
  require input[at] is :statement(statement) and every registers: Registers {
    every next: Registers {
      if before.hold(registers) and facts.leads_to(registers, statement, next) { after.hold(next) }
    }
  }

  claim after.follow(first, input, start, at + 1)

  prove every state: State {
    if first.hold(state.cpu.registers) {
      after.hold(after_body(input, start, at + 1, state).cpu.registers)
    }
  } by {
    body_runs_on(input, start, at, state)
  }
}
