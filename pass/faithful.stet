// Says what it means for blocks to be faithful to the input: every run through them is a run of the
// input, with some tests and jumps left out. Each stage of the pass claims to keep them so. Only
// claims use this.

import ../behavior { State, Steps, is_met }
import ../bytecode { Instruction, offset_of }
import ../machine { Registers }
import ./blocks { Block, BlockId, Exit }

pub spec fn is_faithful(graph: [Block], input: [Instruction]) -> Bool {
  is_well_formed(graph, input) and every state: State { enters(graph, input, 0, 0, state) }
}

// Whether the input, from a position, only tests and jumps until it comes to a block's start, and
// the blocks then keep to the input forever.
pub spec fn enters(graph: [Block], input: [Instruction], from: Int, id: Int, state: State) -> Bool {
  graph.get(id) is some(block)
    and leads(input, from, block.start, state.cpu.registers)
    and is_safe(graph, input, id, after_body(input, block.start, block.end, state))
}

// Whether the blocks keep to the input forever, from this state at a block's exit.
pub spec fn is_safe(graph: [Block], input: [Instruction], id: Int, state: State) -> Bool {
  opaque

  every depth: Steps { is_safe_for(graph, input, id, state, depth.count) }
}

spec fn is_safe_for(
  graph: [Block],
  input: [Instruction],
  id: Int,
  state: State,
  depth: Int,
) -> Bool {
  decreases depth

  if depth <= 0 { return true }
  block = graph.get(id) else return false
  target = successor(block.exit, state.cpu.registers) else return true
  next = graph.get(target) else return false
  leads(input, past_exit(input, block, state.cpu.registers), next.start, state.cpu.registers)
    and is_safe_for(graph, input, target, after_body(input, next.start, next.end, state), depth - 1)
}

pub spec fn after_body(input: [Instruction], start: Int, end: Int, state: State) -> State {
  decreases end - start

  if start >= end { return state }
  :statement(statement) = (input.get(start) else :stop) else return state
  after_body(input, start + 1, end, state.after(statement))
}

// Where the input is after the instruction that a block's exit came from.
pub spec fn past_exit(input: [Instruction], block: Block, registers: Registers) -> Int {
  claim 0 <= result <= u32.max_value()

  if block.exit is :fall(_) {
    block.end
  } else {
    skipped_to(input, block.end, registers) else block.end
  }
}

// Whether the input gets from one position to another by tests and jumps alone.
pub spec fn leads(input: [Instruction], from: Int, to: Int, registers: Registers) -> Bool {
  opaque

  any steps: Steps { leads_in(input, from, to, registers, steps.count) }
}

pub spec fn leads_in(
  input: [Instruction],
  from: Int,
  to: Int,
  registers: Registers,
  steps: Int,
) -> Bool {
  decreases steps

  if steps <= 0 { return steps == 0 and from == to }
  skipped_to(input, from, registers) is some(next)
    and leads_in(input, next, to, registers, steps - 1)
}

// Where a test or a jump goes. It's none for any other instruction.
pub spec fn skipped_to(input: [Instruction], at: Int, registers: Registers) -> Int? {
  instruction = try input.get(at)
  match instruction {
    :jump(target) => Int(target)
    :test(condition, if_true, if_false) =>
      Int(if is_met(condition, registers) { if_true } else { if_false })
    :statement(_) | :stop => none
  }
}

pub spec fn successor(exit: Exit, registers: Registers) -> BlockId? {
  target_of(exit, takes_false_side(exit, registers))
}

pub spec fn takes_false_side(exit: Exit, registers: Registers) -> Bool {
  exit is :test(condition, _, _) and not is_met(condition, registers)
}

pub spec fn target_of(exit: Exit, is_false: Bool) -> BlockId? {
  match exit {
    :test(_, if_true, if_false) => if is_false { if_false } else { if_true }
    :fall(target) | :jump(target) if not is_false => target
    else => none
  }
}

pub spec fn has_target(exit: Exit, id: Int) -> Bool {
  (target_of(exit, false) is some(first) and first == id)
    or (target_of(exit, true) is some(second) and second == id)
}

// Whether two blocks differ only in their targets.
pub spec fn are_alike(a: Block, b: Block) -> Bool {
  a.start == b.start and a.end == b.end and a.body_size == b.body_size and match a.exit {
    :fall(_) => b.exit is :fall(_)
    :jump(_) => b.exit is :jump(_)
    :test(condition, _, _) => b.exit is :test(other, _, _) and other == condition
    :stop | :end => a.exit == b.exit
  }
}

pub spec fn is_well_formed(graph: [Block], input: [Instruction]) -> Bool {
  (every block in graph { is_version(block, input) }) and is_linked(graph)
}

// Whether the exits lead to blocks, only the first block starts the input, and its end comes last.
pub spec fn is_linked(graph: [Block]) -> Bool {
  0 < graph.size <= 1 << 32 and every id, block in graph {
    (id == 0) == (block.start == 0) and match block.exit {
      :fall(target) => id < target < graph.size and graph[target].start == block.end
      :jump(target) => target < graph.size
      :test(_, if_true, if_false) => if_true < graph.size and if_false < graph.size
      :stop => true
      :end => graph[graph.size - 1].exit == :end
    }
  }
}

// Whether the blocks can be written out in this order, with no instruction added.
pub spec fn is_laid_out(graph: [Block]) -> Bool {
  every id, block in graph {
    match block.exit {
      :fall(target) => target == id + 1
      :end => id + 1 == graph.size
      :jump(_) | :test(_, _, _) | :stop => true
    }
  }
}

// Whether blocks that run on to one place are versions of one block, as are all those at the end.
pub spec fn versions_agree(graph: [Block]) -> Bool {
  every a in graph {
    every b in graph {
      if (a.exit is :fall(_) and b.exit is :fall(_) and a.end == b.end)
          or (a.exit is :end and b.exit is :end) {
        are_alike(a, b)
      }
    }
  }
}

// Whether a block is one of the input's, except that a jump may replace its test.
pub spec fn is_version(block: Block, input: [Instruction]) -> Bool {
  is_body(input, block.start, block.end, block.body_size) and match block.exit {
    :fall(_) => block.has_body() and is_boundary(input, block.end)
    :end => block.start == input.size and block.end == input.size
    else => block.end < input.size
      and (not block.has_body() or not is_boundary(input, block.end))
      and can_replace(block.exit, input[block.end])
  }
}

pub spec fn can_replace(exit: Exit, original: Instruction) -> Bool {
  match original {
    :jump(_) => exit is :jump(_)
    :test(condition, _, _) => exit is :jump(_) or (exit is :test(kept, _, _) and kept == condition)
    :stop => exit == :stop
    :statement(_) => false
  }
}

pub spec fn is_body(input: [Instruction], start: Int, end: Int, size: Int) -> Bool {
  opaque

  claim if result { 0 <= start <= end <= input.size }

  0 <= start <= end <= input.size
    and size == offset_of(input, end) - offset_of(input, start)
    and is_boundary(input, start)
    and every at in start..end {
      input[at] is :statement(_) and (at == start or not is_boundary(input, at))
    }
}

// Whether a block of the input starts here.
pub spec fn is_boundary(input: [Instruction], at: Int) -> Bool {
  opaque

  at == 0
    or at == input.size
    or (0 < at < input.size and input[at - 1] is not :statement(_))
    or any instruction in input { goes_to(instruction, at) }
}

pub spec fn goes_to(instruction: Instruction, at: Int) -> Bool {
  (instruction is :jump(target) | :test(_, target, _) and target == at)
    or (instruction is :test(_, _, if_false) and if_false == at)
}

// Blocks are safe in the states that some rule admits, if each exit that's taken from such a state
// follows the input, and comes to another such state.
pub proof fn admitted_states_are_safe(
  graph: [Block],
  input: [Instruction],
  admits: fn(Int, State) -> Bool,
) {
  require every id in 0..graph.size {
    every state: State {
      if admits(id, state) { exit_is_right(graph, input, admits, id, state) }
    }
  }

  claim every id in 0..graph.size {
    every state: State {
      if admits(id, state) { is_safe(graph, input, id, state) }
    }
  }

  prove every id in 0..graph.size {
    every state: State {
      every depth: Steps {
        if admits(id, state) { is_safe_for(graph, input, id, state, depth.count) }
      }
    }
  } by {
    safe_to_any_depth(graph, input, admits, id, state, depth.count)
  }
}

pub spec fn exit_is_right(
  graph: [Block],
  input: [Instruction],
  admits: fn(Int, State) -> Bool,
  id: Int,
  state: State,
) -> Bool {
  block = graph.get(id) else return false
  target = successor(block.exit, state.cpu.registers) else return true
  next = graph.get(target) else return false
  leads(input, past_exit(input, block, state.cpu.registers), next.start, state.cpu.registers)
    and admits(target, after_body(input, next.start, next.end, state))
}

proof fn safe_to_any_depth(
  graph: [Block],
  input: [Instruction],
  admits: fn(Int, State) -> Bool,
  id: Int,
  state: State,
  depth: Int,
) {
  require every each_id in 0..graph.size {
    every each_state: State {
      if admits(each_id, each_state) { exit_is_right(graph, input, admits, each_id, each_state) }
    }
  }

  require 0 <= id < graph.size, admits(id, state)
  decreases depth
  claim is_safe_for(graph, input, id, state, depth)

  if depth > 0 and successor(graph[id].exit, state.cpu.registers) is some(target) {
    next = graph[target]
    safe_to_any_depth(
      graph,
      input,
      admits,
      target,
      after_body(input, next.start, next.end, state),
      depth - 1,
    )
  }
}

// Whether taking a block's exit enters the block that it names.
pub spec fn exit_is_safe(graph: [Block], input: [Instruction], id: Int, state: State) -> Bool {
  block = graph.get(id) else return false
  target = successor(block.exit, state.cpu.registers) else return true
  enters(graph, input, past_exit(input, block, state.cpu.registers), target, state)
}

pub proof fn safe_means_safe_exit(graph: [Block], input: [Instruction], id: Int, state: State) {
  claim is_safe(graph, input, id, state) == exit_is_safe(graph, input, id, state)

  if is_safe(graph, input, id, state) {
    prove every depth: Steps { is_safe_for(graph, input, id, state, depth.count + 1) }
  }
}

pub proof fn leads_to_itself(input: [Instruction], at: Int, registers: Registers) {
  claim leads(input, at, at, registers)
}

pub proof fn leads_on(input: [Instruction], from: Int, via: Int, to: Int, registers: Registers) {
  require leads(input, from, via, registers), leads(input, via, to, registers)
  claim leads(input, from, to, registers)

  prove every steps: Steps {
    if leads_in(input, from, via, registers, steps.count) { leads(input, from, to, registers) }
  } by {
    leads_on_after(input, from, via, to, registers, steps.count)
  }
}

proof fn leads_on_after(
  input: [Instruction],
  from: Int,
  via: Int,
  to: Int,
  registers: Registers,
  steps: Int,
) {
  require leads_in(input, from, via, registers, steps), leads(input, via, to, registers)
  decreases steps
  claim leads(input, from, to, registers)

  if steps > 0 and skipped_to(input, from, registers) is some(next) {
    leads_on_after(input, next, via, to, registers, steps - 1)
    leads_from_one_earlier(input, from, next, to, registers)
  }
}

proof fn leads_from_one_earlier(
  input: [Instruction],
  from: Int,
  next: Int,
  to: Int,
  registers: Registers,
) {
  require skipped_to(input, from, registers) == next, leads(input, next, to, registers)
  claim leads(input, from, to, registers)

  unfold leads(input, next, to, registers)
  prove every steps: Steps {
    if leads_in(input, next, to, registers, steps.count) { leads(input, from, to, registers) }
  } by {
    more = Steps { count: steps.count + 1 }
    prove leads_in(input, from, to, registers, more.count)
  }
}

// A path that enters a block with no statements may as well enter the one after it.
pub proof fn empty_block_is_passed(
  graph: [Block],
  input: [Instruction],
  from: Int,
  id: Int,
  next: Int,
  state: State,
) {
  require enters(graph, input, from, id, state), not graph[id].has_body()
  require is_version(graph[id], input),
    successor(graph[id].exit, state.cpu.registers) is some(target) and target == next
  claim enters(graph, input, from, next, state)

  (block, registers) = (graph[id], state.cpu.registers)
  safe_means_safe_exit(graph, input, id, state)
  leads_from_one_earlier(
    input,
    block.start,
    past_exit(input, block, registers),
    graph[next].start,
    registers,
  )
  leads_on(input, from, block.start, graph[next].start, registers)
}

// The input's blocks don't overlap.
pub proof fn versions_are_apart(a: Block, b: Block, input: [Instruction]) {
  require is_version(a, input), is_version(b, input)
  claim if a.start == b.start {
    a.end == b.end and a.body_size == b.body_size and (a.exit is :fall(_)) == (b.exit is :fall(_))
  }

  claim if a.start < b.start { a.end < b.start or (a.end == b.start and a.exit is :fall(_)) }
}

pub proof fn well_formed_versions_agree(graph: [Block], input: [Instruction]) {
  require is_well_formed(graph, input)
  claim versions_agree(graph)
}
