// Shows that writing out faithful blocks gives a shortcut of the input.

part of blocks

// Where a block's first instruction is written.
spec fn position_of(graph: [Block], id: Int) -> Int {
  claim result >= 0

  if id <= 0 or id > graph.size { return 0 }
  block = graph[id - 1]
  position_of(graph, id - 1)
    + max(block.end - block.start, 0)
    + if writes_exit(block.exit, id - 1) { 1 } else { 0 }
}

spec fn writes_exit(exit: Exit, id: Int) -> Bool {
  exit is :test(_, _, _) | :stop or (exit is :jump(target) and target != id + 1)
}

// Whether the output is just the first so many blocks.
spec fn has_blocks(output: Flattened, graph: [Block], input: [Instruction], count: Int) -> Bool {
  output.program.size == position_of(graph, count)
    and output.origins.size == output.program.size
    and every id in 0..count { has_block(output, graph, input, id) }
}

spec fn has_block(output: Flattened, graph: [Block], input: [Instruction], id: Int) -> Bool {
  opaque

  block = graph.get(id) else return false
  (first, end) = (position_of(graph, id), position_of(graph, id + 1))
  end <= output.program.size
    and end <= output.origins.size
    and block.end <= input.size
    and (every at in first..end {
      origin = block.start + at - first
      output.origins[at] == origin
        and if origin < block.end {
          output.program[at] == input[origin]
        } else {
          is_exit(output.program[at], block.exit, graph)
        }
    })
    and match block.exit {
      :fall(target) => target == id + 1
      :end => id + 1 == graph.size
      else => true
    }
}

spec fn is_exit(instruction: Instruction, exit: Exit, graph: [Block]) -> Bool {
  match exit {
    :jump(target) => instruction is :jump(position) and position == position_of(graph, target)
    :test(condition, if_true, if_false) => {
      instruction is :test(tested, first, second)
        and tested == condition
        and first == position_of(graph, if_true)
        and second == position_of(graph, if_false)
    }
    :stop => instruction == :stop
    :fall(_) | :end => false
  }
}

proof fn one_more_block(
  before: Flattened,
  output: Flattened,
  graph: [Block],
  input: [Instruction],
  count: Int,
) {
  require has_blocks(before, graph, input, count), has_block(output, graph, input, count)
  require before.program.is_prefix_of(output.program), before.origins.is_prefix_of(output.origins)
  claim every id in 0..=count { has_block(output, graph, input, id) }
}

// The block, among the first so many, that an instruction of the output belongs to.
spec fn owner_of(graph: [Block], count: Int, at: Int) -> Int {
  require count <= graph.size, 0 <= at < position_of(graph, count)
  claim 0 <= result < count and position_of(graph, result) <= at < position_of(graph, result + 1)

  if at >= position_of(graph, count - 1) { count - 1 } else { owner_of(graph, count - 1, at) }
}

proof fn flattening_is_a_shortcut(output: Flattened, graph: [Block], input: [Instruction]) {
  require is_faithful(graph, input), has_blocks(output, graph, input, graph.size)
  claim behavior.is_shortcut(output.program, output.origins, input)

  prove every at, origin in output.origins {
    origin < input.size and behavior.stands_for(output.program[at], input[origin])
  } by {
    id = owner_of(graph, graph.size, at)
    unfold has_block(output, graph, input, id)
    unfold is_body(input, graph[id].start, graph[id].end, graph[id].body_size)
    prove is_version(graph[id], input)
  }

  prove every state: State {
    every steps: Steps {
      Run { state }.gets_to(
        input,
        Run { state }.after(output.program, steps.count),
        output.origins,
        steps.count,
      )
    }
  } by {
    keeps_up_from_entry(output, graph, input, 0, Run { state }, Run { state }, steps.count)
  }
}

spec fn is_output(output: Flattened, graph: [Block], input: [Instruction]) -> Bool {
  faithful.is_well_formed(graph, input) and has_blocks(output, graph, input, graph.size)
}

// The new run is at the start of a block, and the original may first have tests and jumps to pass.
proof fn keeps_up_from_entry(
  output: Flattened,
  graph: [Block],
  input: [Instruction],
  id: Int,
  new_run: Run,
  old_run: Run,
  steps: Int,
) {
  require is_output(output, graph, input),
    faithful.enters(graph, input, old_run.at, id, old_run.state)
  require new_run.at == position_of(graph, id),
    new_run.state == old_run.state,
    new_run.tests <= old_run.tests
  decreases (max(steps, 0), graph.size - id, 1)
  claim old_run.gets_to(input, new_run.after(output.program, steps), output.origins, steps)

  goal = new_run.after(output.program, steps)
  prove every skips: Steps {
    if faithful.leads_in(
      input,
      old_run.at,
      graph[id].start,
      old_run.state.cpu.registers,
      skips.count,
    ) {
      old_run.gets_to(input, goal, output.origins, steps)
    }
  } by {
    skips_change_nothing(input, old_run, graph[id].start, skips.count)
    keeps_up_in_block(output, graph, input, id, new_run, old_run.after(input, skips.count), steps)
    gets_there_from_earlier(input, old_run, skips.count, goal, output.origins, steps, steps)
  }
}

// Both runs are at the same place in a block.
proof fn keeps_up_in_block(
  output: Flattened,
  graph: [Block],
  input: [Instruction],
  id: Int,
  new_run: Run,
  old_run: Run,
  steps: Int,
) {
  require is_output(output, graph, input),
    0 <= id < graph.size,
    graph[id].start <= old_run.at <= graph[id].end
  require faithful.is_safe(
    graph,
    input,
    id,
    faithful.after_body(input, old_run.at, graph[id].end, old_run.state),
  )
  require new_run.at == position_of(graph, id) + old_run.at - graph[id].start
  require new_run.state == old_run.state, new_run.tests <= old_run.tests
  decreases (max(steps, 0), graph.size - id, 0)
  claim old_run.gets_to(input, new_run.after(output.program, steps), output.origins, steps)

  block = graph[id]
  (new_next, old_next) = (new_run.step(output.program), old_run.step(input))
  goal = new_run.after(output.program, steps)
  prove is_version(block, input) and has_block(output, graph, input, id)
  faithful.safe_means_safe_exit(graph, input, id, old_run.state)

  if old_run.at < block.end or writes_exit(block.exit, id) {
    // The new code has an instruction here.
    prove new_run.at < position_of(graph, id + 1) and output.origins[new_run.at] == old_run.at
    if steps <= 0 {
      gets_there_in(input, old_run, 0, goal, output.origins, steps)
    } else {
      if old_run.at < block.end {
        keeps_up_in_block(output, graph, input, id, new_next, old_next, steps - 1)
      } else {
        if faithful.successor(block.exit, old_run.state.cpu.registers) is some(target) {
          keeps_up_from_entry(output, graph, input, target, new_next, old_next, steps - 1)
        } else {
          both_have_stopped(output, input, new_next, old_next, steps - 1)
        }
      }

      gets_there_from_earlier(input, old_run, 1, goal, output.origins, steps - 1, steps)
    }
  } else if block.exit is :end {
    // Both runs are at the end of their code.
    both_have_stopped(output, input, new_run, old_run, steps)
  } else if block.exit is :fall(_) {
    keeps_up_from_entry(output, graph, input, id + 1, new_run, old_run, steps)
  } else {
    // A jump to the next block was left off, so only the original takes a step.
    prove old_next.at == faithful.past_exit(input, block, old_run.state.cpu.registers)
    keeps_up_from_entry(output, graph, input, id + 1, new_run, old_next, steps)
    gets_there_from_earlier(input, old_run, 1, goal, output.origins, steps, steps)
  }
}

proof fn both_have_stopped(
  output: Flattened,
  input: [Instruction],
  new_run: Run,
  old_run: Run,
  steps: Int,
) {
  require new_run.has_stopped(output.program),
    old_run.has_stopped(input),
    output.origins.size == output.program.size
  require new_run.state == old_run.state, new_run.tests <= old_run.tests
  claim old_run.gets_to(input, new_run.after(output.program, steps), output.origins, steps)
}

proof fn skips_change_nothing(input: [Instruction], run: Run, to: Int, skips: Int) {
  require faithful.leads_in(input, run.at, to, run.state.cpu.registers, skips)
  decreases skips
  claim skips >= 0
  claim run.after(input, skips).at == to and run.after(input, skips).state == run.state
  claim run.after(input, skips).tests >= run.tests

  if skips > 0 { skips_change_nothing(input, run.step(input), to, skips - 1) }
}

proof fn gets_there_in(
  input: [Instruction],
  run: Run,
  steps: Int,
  goal: Run,
  origins: [Target],
  least: Int,
) {
  require steps >= least, run.after(input, steps).matches(input, goal, origins)
  claim run.gets_to(input, goal, origins, least)
}

proof fn gets_there_from_earlier(
  input: [Instruction],
  run: Run,
  ahead: Int,
  goal: Run,
  origins: [Target],
  rest: Int,
  least: Int,
) {
  require ahead >= 0,
    ahead + rest >= least,
    run.after(input, ahead).gets_to(input, goal, origins, rest)
  claim run.gets_to(input, goal, origins, least)

  prove every steps: Steps {
    if steps.count >= rest
        and run.after(input, ahead).after(input, steps.count).matches(input, goal, origins) {
      run.gets_to(input, goal, origins, least)
    }
  } by {
    behavior.steps_add_up(input, run, ahead, max(steps.count, 0))
  }
}
