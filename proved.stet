// Claims that are about several calls, such as what optimizing means for an order.

import ./behavior { Run, State, Steps, is_shortcut }
import ./bytecode { Instruction, Target }
import ./machine { Registers }
import ./samples { Sample }
import ./shortcut

// Whether a run of the new program does all that one of the original does, in no more steps.
pub spec fn keeps_up(
  program: [Instruction],
  original: [Instruction],
  start: State,
  steps: Int,
) -> Bool {
  (before, after) =
    (Run { state: start }.after(original, steps), Run { state: start }.after(program, steps))
  before.state.performed.is_prefix_of(after.state.performed)
    and (not before.has_stopped(original)
      or (after.has_stopped(program)
        and after.state == before.state
        and after.tests <= before.tests))
}

// Whether the original, given enough steps, does all that a run of the new program has done.
pub spec fn adds_nothing(
  program: [Instruction],
  original: [Instruction],
  start: State,
  steps: Int,
) -> Bool {
  after = Run { state: start }.after(program, steps)
  any enough: Steps {
    before = Run { state: start }.after(original, enough.count)
    before.state == after.state and before.has_stopped(original) == after.has_stopped(program)
  }
}

// No order loses an action or gains one, ends with other values, or takes more steps or tests. One
// that never stopped still doesn't. This doesn't rely on the origins that the pass reports.
pub proof fn no_order_is_changed(code: [u8], byte_limit: Size, start: State, steps: Int) {
  claim if shortcut.optimize(code, byte_limit) returns optimized {
    (original, program) = (bytecode.decode(code), bytecode.decode(optimized.code))
    keeps_up(program, original, start, steps) and adds_nothing(program, original, start, steps)
  }

  if bytecode.decode(code) returns original
      and shortcut.optimize(code, byte_limit) returns optimized
      and bytecode.decode(optimized.code) returns program {
    shortcut_changes_no_order(program, optimized.origins, original, start, steps)
  }
}

// The same holds with samples, whether or not the order is like any of them.
pub proof fn samples_change_no_order(
  code: [u8],
  byte_limit: Size,
  orders: [Sample],
  max_steps: Size,
  start: State,
  steps: Int,
) {
  claim if shortcut.optimize_for(code, byte_limit, orders, max_steps) returns tuned {
    (original, program) = (bytecode.decode(code), bytecode.decode(tuned.code))
    keeps_up(program, original, start, steps) and adds_nothing(program, original, start, steps)
  }

  if bytecode.decode(code) returns original
      and shortcut.optimize_for(code, byte_limit, orders, max_steps) returns tuned
      and bytecode.decode(tuned.code) returns program {
    shortcut_changes_no_order(program, tuned.origins, original, start, steps)
  }
}

// The roomy code is what a limit of the code's own size gives. If it's no larger than the old code,
// every smaller limit that covers its copies gives it too.
pub proof fn roomy_code_is_not_held_back(code: [u8], byte_limit: Size) {
  claim if shortcut.optimize(code, code.size) returns roomy
      and roomy.code.size <= code.size
      and roomy.copied_bytes <= byte_limit <= code.size {
    shortcut.optimize(code, byte_limit) returns optimized and optimized == roomy
  }
}

// The machine can run any code that decodes, whatever the host answers.
pub fn decoded_code_runs(
  code: [u8],
  edit registers: Registers,
  max_steps: Size,
  take answers: List<Int>,
) {
  claim never panics
  claim terminates

  _ = machine.run(bytecode.decode(code), edit registers, max_steps, (_, _) => answers.pop() else 0)
}

proof fn shortcut_changes_no_order(
  program: [Instruction],
  origins: [Target],
  original: [Instruction],
  start: State,
  steps: Int,
) {
  require is_shortcut(program, origins, original)
  claim keeps_up(program, original, start, steps) and adds_nothing(program, original, start, steps)

  (first, taken) = (Run { state: start }, Steps { count: max(steps, 0) })
  after = first.after(program, taken.count)
  prove every enough: Steps {
    if enough.count >= taken.count
        and first.after(original, enough.count).matches(original, after, origins) {
      keeps_up(program, original, start, steps)
    }
  } by {
    before = first.after(original, taken.count)
    behavior.steps_add_up(original, first, taken.count, enough.count - taken.count)
    actions_stay_done(original, before, enough.count - taken.count)
    if before.has_stopped(original) {
      behavior.stopping_is_final(original, before, enough.count - taken.count)
    }
  }
}

proof fn actions_stay_done(program: [Instruction], run: Run, steps: Int) {
  decreases steps
  claim run.state.performed.is_prefix_of(run.after(program, steps).state.performed)

  if steps > 0 { actions_stay_done(program, run.step(program), steps - 1) }
}
