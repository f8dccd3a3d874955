// Shows that merging equal versions keeps the blocks faithful, and leaves one fall into each block.

part of layout

// Whether only targets have changed, and in a way that's as faithful to any input.
spec fn only_redirects(before: [Block], after: [Block]) -> Bool {
  before.size == after.size
    and (every id in 0..before.size { are_alike(before[id], after[id]) })
    and every input: List<Instruction> {
      if is_faithful(before, input) { is_faithful(after, input) }
    }
}

// Of the blocks that anything leads to, only one falls into each, and only the last is the end.
spec fn is_merged(graph: [Block]) -> Bool {
  every a in 0..graph.size {
    if is_named(graph, a) {
      (graph[a].exit is not :end or a == graph.size - 1) and every b in 0..graph.size {
        if is_named(graph, b) and graph[a].exit is :fall(_) and graph[a].exit == graph[b].exit {
          a == b
        }
      }
    }
  }
}

spec fn is_named(graph: [Block], id: Int) -> Bool {
  opaque

  id == 0 or any block in graph { has_target(block.exit, id) }
}

// Whether an exit that leads to one block may lead to the other instead.
spec fn can_stand_in(graph: [Block], id: Int, other: Int) -> Bool {
  block = graph.get(id) else return false
  graph.get(other) == block
    or (not block.has_body()
      and block.exit is :jump(target)
      and target == other
      and other < graph.size)
}

spec fn has_stand_in_targets(graph: [Block], before: Block, after: Block) -> Bool {
  are_alike(before, after) and every is_false: Bool {
    if target_of(before.exit, is_false) is some(target) {
      target_of(after.exit, is_false) is some(other) and can_stand_in(graph, target, other)
    }
  }
}

proof fn stand_ins_are_faithful(before: [Block], after: [Block], input: [Instruction]) {
  require is_faithful(before, input), is_linked(after), before.size == after.size
  require every id in 0..before.size { has_stand_in_targets(before, before[id], after[id]) }
  claim is_faithful(after, input)

  prove every id in 0..after.size {
    every state: State {
      if is_safe(before, input, id, state) {
        faithful.exit_is_right(
          after,
          input,
          (at, now) => is_safe(before, input, at, now),
          id,
          state,
        )
      }
    }
  } by {
    faithful.safe_means_safe_exit(before, input, id, state)
    is_false = faithful.takes_false_side(before[id].exit, state.cpu.registers)
    if target_of(before[id].exit, is_false) is some(target)
        and target_of(after[id].exit, is_false) is some(other) {
      stand_in_is_entered(
        before,
        input,
        faithful.past_exit(input, before[id], state.cpu.registers),
        target,
        other,
        state,
      )
    }
  }

  faithful.admitted_states_are_safe(after, input, (at, now) => is_safe(before, input, at, now))
}

proof fn stand_in_is_entered(
  graph: [Block],
  input: [Instruction],
  from: Int,
  id: Int,
  other: Int,
  state: State,
) {
  require faithful.is_well_formed(graph, input),
    enters(graph, input, from, id, state),
    can_stand_in(graph, id, other)
  claim enters(graph, input, from, other, state)

  if graph[other] == graph[id] {
    // Equal blocks have the same exit, so each is safe if the other is.
    at_exit = faithful.after_body(input, graph[id].start, graph[id].end, state)
    faithful.safe_means_safe_exit(graph, input, id, at_exit)
    faithful.safe_means_safe_exit(graph, input, other, at_exit)
  } else {
    faithful.empty_block_is_passed(graph, input, from, id, other, state)
  }
}

// What the first loop knows, once it has visited the blocks from `first` on. A block is kept if
// it's its own entry in falls.
spec fn has_stand_ins(
  graph: [Block],
  first: Int,
  kept: Map<Block, BlockId>,
  falls: [BlockId],
  jumps: [BlockId],
) -> Bool {
  0 <= first <= graph.size
    and falls.size == graph.size
    and jumps.size == graph.size
    and (every id in 0..first { falls[id] == id and jumps[id] == id })
    and (every block, id in kept {
      first <= id < graph.size and graph[id] == block and falls[id] == id
    })
    and every id in first..graph.size { is_visited(graph, id, kept, falls, jumps) }
}

spec fn is_visited(
  graph: [Block],
  id: Int,
  kept: Map<Block, BlockId>,
  falls: [BlockId],
  jumps: [BlockId],
) -> Bool {
  require 0 <= id < graph.size, falls.size == graph.size, jumps.size == graph.size

  kept.get(graph[id]) == falls[id]
    and id <= falls[id] < graph.size
    and graph[falls[id]] == graph[id]
    and id <= jumps[id] < graph.size
    and falls[jumps[id]] == jumps[id]
    and can_stand_in(graph, id, jumps[id])
    and every is_false: Bool {
      if target_of(graph[id].exit, is_false) is some(target) and target > id {
        falls.get(target) == target
      }
    }
}

proof fn one_more_merged(
  start: [Block],
  before: [Block],
  after: [Block],
  id: Int,
  kept: Map<Block, BlockId>,
  falls: [BlockId],
  jumps: [BlockId],
) {
  require only_redirects(start, before),
    is_linked(before),
    has_stand_ins(before, id + 1, kept, falls, jumps)
  require 0 <= id, after.size == before.size, after == before.with_item_at(id, after[id])
  require is_renamed(before[id], after[id], if before[id].exit is :fall(_) { falls } else { jumps })
  claim only_redirects(start, after) and is_linked(after)

  prove every input: List<Instruction> {
    if is_faithful(start, input) { is_faithful(after, input) }
  } by {
    stand_ins_are_faithful(before, after, input)
  }
}

proof fn one_more_stand_in(
  before: [Block],
  after: [Block],
  id: BlockId,
  kept: Map<Block, BlockId>,
  falls: [BlockId],
  jumps: [BlockId],
  new_kept: Map<Block, BlockId>,
  new_falls: [BlockId],
  new_jumps: [BlockId],
) {
  require is_linked(before), has_stand_ins(before, id + 1, kept, falls, jumps)
  require after.size == before.size, after == before.with_item_at(id, after[id])
  require is_renamed(before[id], after[id], if before[id].exit is :fall(_) { falls } else { jumps })
  require new_falls == falls.with_item_at(id, kept.get(after[id]) else id),
    new_kept.get(after[id]) == new_falls[id]
  require every other: Block { other == after[id] or new_kept.get(other) == kept.get(other) }
  require new_jumps == jumps.with_item_at(
    id,
    if after[id].exit is :jump(target) and target > id and not after[id].has_body() {
      target
    } else {
      new_falls[id]
    },
  )
  claim has_stand_ins(after, id, new_kept, new_falls, new_jumps)

  prove every later in id + 1..after.size {
    is_visited(after, later, new_kept, new_falls, new_jumps)
  }

  prove is_visited(after, id, new_kept, new_falls, new_jumps)
}

spec fn has_back_edges_merged(before: Block, after: Block, id: Int, jumps: [BlockId]) -> Bool {
  are_alike(before, after) and every is_false: Bool {
    if target_of(before.exit, is_false) is some(target) {
      target_of(after.exit, is_false) == if target <= id { jumps.get(target) } else { some(target) }
    }
  }
}

proof fn back_edges_finish_the_merge(
  start: [Block],
  before: [Block],
  after: [Block],
  kept: Map<Block, BlockId>,
  falls: [BlockId],
  jumps: [BlockId],
) {
  require faithful.versions_agree(start), only_redirects(start, before), is_linked(before)
  require has_stand_ins(before, 0, kept, falls, jumps), after.size == before.size
  require every id in 0..before.size { has_back_edges_merged(before[id], after[id], id, jumps) }
  claim only_redirects(start, after) and is_linked(after) and is_merged(after)

  prove every id in 0..before.size { has_stand_in_targets(before, before[id], after[id]) }
  prove every id in 0..before.size {
    if after[id].exit is :fall(_) | :end { after[id] == before[id] }
  }

  prove every id in 0..after.size {
    every is_false: Bool {
      if target_of(after[id].exit, is_false) is some(other) {
        other < after.size and falls[other] == other
      }
    }
  }

  prove is_linked(after)
  prove every input: List<Instruction> {
    if is_faithful(start, input) { is_faithful(after, input) }
  } by {
    stand_ins_are_faithful(before, after, input)
  }

  prove every id in 1..after.size {
    if is_named(after, id) { falls[id] == id }
  }
}
