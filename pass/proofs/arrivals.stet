// Shows that the facts that travel from a side are true whenever a run takes it, however the
// arrivals are merged, and wherever the path lands.

part of sweep

// A new block as it was built, when its exit still named old blocks. Both sets of facts are true
// whenever a run gets to that exit. `lasting` is what's true all through its loop.
data Version { origin: BlockId, block: Block, known: Facts, lasting: Facts }

// The blocks up to `last` can rely on `lasting`, and exits can lead back as far as `first`.
data Region { first: Size, last: Size, lasting: Facts }

spec fn no_loop(graph: [Block]) -> Region {
  require graph.size <= 1 << 32

  Region { first: Size(graph.size), last: Size(graph.size), lasting: Facts.unknown() }
}

// All that the proof needs to know to judge a side.
spec data Notes {
  graph: List<Block>,
  input: List<Instruction>,
  versions: List<Version>,
  region: Region,
}

// The states in which a run may be at this block's exit.
spec fn Version.admits(self, graph: [Block], input: [Instruction], state: State) -> Bool {
  @known.hold(state.cpu.registers)
    and @lasting.hold(state.cpu.registers)
    and faithful.is_safe(graph, input, @origin, state)
}

spec fn Version.takes(
  self,
  is_false: Bool,
  graph: [Block],
  input: [Instruction],
  state: State,
) -> Bool {
  @admits(graph, input, state)
    and faithful.takes_false_side(@block.exit, state.cpu.registers) == is_false
}

// Whether a run that takes one side of this exit may go on at an old block, and the facts are then
// true at a position in its body.
spec fn Version.brings(
  self,
  is_false: Bool,
  graph: [Block],
  input: [Instruction],
  target: Int,
  at: Int,
  known: Facts,
) -> Bool {
  opaque

  claim if result {
    0 <= target < graph.size and target_of(@block.exit, is_false) is not none
  }

  next = graph.get(target) else return false
  target_of(@block.exit, is_false) is not none
    and (@block.exit is not :fall(_) or (target > @origin and next.start == @block.end))
    and every state: State {
      if @takes(is_false, graph, input, state) {
        enters(graph, input, faithful.past_exit(input, @block, state.cpu.registers), target, state)
          and known.hold(after_body(input, next.start, at, state).cpu.registers)
      }
    }
}

// Whether one side of this exit may lead to another new block.
spec fn Version.may_join(
  self,
  is_false: Bool,
  graph: [Block],
  input: [Instruction],
  next: Version,
) -> Bool {
  opaque

  claim if result { target_of(@block.exit, is_false) is not none }

  target_of(@block.exit, is_false) is not none
    and (@block.exit is not :fall(_) or (next.origin > @origin and next.block.start == @block.end))
    and every state: State {
      if @takes(is_false, graph, input, state) {
        faithful.leads(
          input,
          faithful.past_exit(input, @block, state.cpu.registers),
          next.block.start,
          state.cpu.registers,
        ) and next.admits(graph, input, after_body(input, next.block.start, next.block.end, state))
      }
    }
}

spec fn Notes.brings(self, side: Side, target: Int, at: Int, known: Facts) -> Bool {
  side.block < @versions.size
    and @versions[side.block].brings(side.is_false, @graph, @input, target, at, known)
}

spec fn Notes.is_sent(self, side: Side, target: BlockId, known: Facts) -> Bool {
  target < @graph.size and @brings(side, target, @graph[target].start, known)
}

spec fn Notes.may_join(self, side: Side, target: BlockId) -> Bool {
  side.block < @versions.size
    and target < @versions.size
    and @versions[side.block].may_join(side.is_false, @graph, @input, @versions[target])
}

// Whether all of an arrival's sides bring its facts, and the loop's, to a position in a block.
spec fn Notes.is_right(self, arrival: Arrival, id: Int, at: Int) -> Bool {
  every side in arrival.sides {
    @brings(side, id, at, arrival.facts)
      and (id > @region.last or @brings(side, id, at, @region.lasting))
  }
}

// Whether no exit leads from this block, or a later one, to an earlier one.
spec fn is_floor(graph: [Block], floor: Int) -> Bool {
  every id in max(floor, 0)..graph.size {
    every is_false: Bool {
      if target_of(graph[id].exit, is_false) is some(target) { target >= floor }
    }
  }
}

spec fn Notes.can_visit(self, id: BlockId) -> Bool {
  floor = min(@region.first, id + 1)
  id < @graph.size
    and id <= @region.last
    and is_floor(@graph, floor)
    and (every is_false: Bool {
      if target_of(@graph[id].exit, is_false) is some(target) { target >= floor }
    })
    and @region.lasting.follow(@region.lasting, @input, @graph[id].start, @graph[id].end)
}

spec fn Notes.can_leave(self, current: BlockId, source: BlockId) -> Bool {
  @can_visit(current)
    and source < @versions.size
    and @versions[source].origin == current
    and @versions[source].lasting == @region.lasting
    and @versions[source].is_of(@graph)
}

// Whether the block is its origin, except for a test that the facts settle.
spec fn Version.is_of(self, graph: [Block]) -> Bool {
  original = graph.get(@origin) else return false
  @block == Block { ..original, exit: @block.exit }
    and (@block.exit == original.exit
      or (original.exit is :test(_, _, _)
        and @block.exit is :jump(target)
        and has_target(original.exit, target)))
    and every registers: Registers {
      if @known.hold(registers) {
        successor(@block.exit, registers) == successor(original.exit, registers)
      }
    }
}

spec fn implies(stronger: Facts, weaker: Facts) -> Bool {
  every registers: Registers {
    if stronger.hold(registers) { weaker.hold(registers) }
  }
}

// Whether facts are true at a position in the input's first block, whatever the order.
spec fn is_always_true(known: Facts, input: [Instruction], at: Int) -> Bool {
  every state: State { known.hold(after_body(input, 0, at, state).cpu.registers) }
}

spec fn has_side(arrivals: [Arrival], side: Side) -> Bool {
  any arrival in arrivals { arrival.sides.has(side) }
}

spec fn are_covered(arrivals: [Arrival], common: Facts?) -> Bool {
  every arrival in arrivals { common is some(known) and implies(arrival.facts, known) }
}

spec fn has_absorbed(first: Arrival, second: Arrival, both: Arrival) -> Bool {
  (every side: Side {
    both.sides.has(side) == (first.sides.has(side) or second.sides.has(side))
  })
    and implies(first.facts, both.facts)
    and implies(second.facts, both.facts)
}

// Whether the groups have the arrivals' sides, and each knows no more than it did.
spec fn is_regrouping(arrivals: [Arrival], groups: [Arrival]) -> Bool {
  (every arrival in arrivals {
    every side in arrival.sides { has_side(groups, side) }
  })
    and every group in groups {
      every side in group.sides { came_with(arrivals, side, group.facts) }
    }
}

spec fn came_with(arrivals: [Arrival], side: Side, known: Facts) -> Bool {
  any arrival in arrivals { arrival.sides.has(side) and implies(arrival.facts, known) }
}

proof fn one_more_grouped(sorted: [Arrival], at: Int, before: [Arrival], groups: [Arrival]) {
  require 0 <= at < sorted.size, is_regrouping(sorted[at + 1..], before), groups.size > 0
  require groups == before + [sorted[at]]
    or (groups.size == before.size
      and groups[..groups.size - 1] == before[..before.size - 1]
      and has_absorbed(before[before.size - 1], sorted[at], groups[groups.size - 1]))
  claim is_regrouping(sorted[at..], groups)
}

proof fn Notes.weaker_facts_are_brought(
  self,
  side: Side,
  target: Int,
  at: Int,
  known: Facts,
  weaker: Facts,
) {
  require @brings(side, target, at, known), implies(known, weaker)
  claim @brings(side, target, at, weaker)
}

proof fn Notes.survive_regrouping(self, arrivals: [Arrival], groups: [Arrival], id: BlockId) {
  require id < @graph.size, is_regrouping(arrivals, groups)
  require every arrival in arrivals { @is_right(arrival, id, @graph[id].start) }
  claim every group in groups { @is_right(group, id, @graph[id].start) }
}

proof fn Notes.survive_absorbing(
  self,
  first: Arrival,
  second: Arrival,
  both: Arrival,
  id: BlockId,
  at: Int,
) {
  require @is_right(first, id, at), @is_right(second, id, at), has_absorbed(first, second, both)
  claim @is_right(both, id, at)
}

spec fn has_run(
  before: Arrival,
  after: Arrival,
  input: [Instruction],
  start: Int,
  end: Int,
) -> Bool {
  after.sides == before.sides and after.facts.follow(before.facts, input, start, end)
}

proof fn Notes.survive_body(self, before: [Arrival], after: [Arrival], id: BlockId) {
  require @can_visit(id), before.size == after.size
  require every at, arrival in before {
    @is_right(arrival, id, @graph[id].start)
      and has_run(arrival, after[at], @input, @graph[id].start, @graph[id].end)
  }

  claim every arrival in after { @is_right(arrival, id, @graph[id].end) }
}

// The facts may be any that are true on this side of the exit.
proof fn Notes.exit_is_taken(self, current: BlockId, side: Side, target: BlockId, known: Facts) {
  require is_well_formed(@graph, @input), @can_leave(current, side.block)

  spec version = @versions[side.block]

  require target_of(version.block.exit, side.is_false) == target
  require every registers: Registers {
    if version.known.hold(registers)
        and faithful.takes_false_side(version.block.exit, registers) == side.is_false {
      known.hold(registers)
    }
  }

  claim @is_sent(side, target, known) and has_target(@graph[current].exit, target)
  claim version.block.exit is not :fall(_) or target > current

  prove every state: State {
    if version.takes(side.is_false, @graph, @input, state) {
      enters(
        @graph,
        @input,
        faithful.past_exit(@input, version.block, state.cpu.registers),
        target,
        state,
      )
    }
  } by {
    faithful.safe_means_safe_exit(@graph, @input, current, state)
  }
}

// Whether a run that has these facts, and enters one old block, may as well enter the other.
spec fn may_skip(
  graph: [Block],
  input: [Instruction],
  known: Facts,
  first: BlockId,
  landing: BlockId,
) -> Bool {
  every from: u32 {
    every state: State {
      if known.hold(state.cpu.registers) and enters(graph, input, from, first, state) {
        enters(graph, input, from, landing, state)
      }
    }
  }
}

proof fn one_more_skip(
  graph: [Block],
  input: [Instruction],
  known: Facts,
  first: BlockId,
  at: BlockId,
  next: BlockId,
) {
  require is_well_formed(graph, input),
    may_skip(graph, input, known, first, at),
    at < graph.size,
    not graph[at].has_body()
  require every registers: Registers {
    if known.hold(registers) { successor(graph[at].exit, registers) == next }
  }

  claim may_skip(graph, input, known, first, next)

  prove every from: u32 {
    every state: State {
      if known.hold(state.cpu.registers) and enters(graph, input, from, first, state) {
        enters(graph, input, from, next, state)
      }
    }
  } by {
    faithful.empty_block_is_passed(graph, input, from, at, next, state)
  }
}

proof fn Notes.side_may_skip(self, side: Side, target: BlockId, landing: BlockId, known: Facts) {
  require @is_sent(side, target, known),
    landing < @graph.size,
    may_skip(@graph, @input, known, target, landing)

  spec version = @versions[side.block]

  require version.block.exit is not :fall(_)

  claim @is_sent(side, landing, known)
}

proof fn Notes.side_may_wait(
  self,
  current: BlockId,
  side: Side,
  target: BlockId,
  arrival: Arrival,
) {
  require @can_leave(current, side.block),
    @is_sent(side, target, arrival.facts),
    arrival.sides == [side]
  claim @is_right(arrival, target, @graph[target].start)
}

// Whether a new block is a head that assumes only what lasts all through its loop.
spec fn Notes.is_new_head(self, id: Int, new_id: BlockId) -> Bool {
  head = @versions.get(new_id) else return false
  head.origin == id
    and head.lasting == @region.lasting
    and head.is_of(@graph)
    and head.known.follow(head.lasting, @input, head.block.start, head.block.end)
    and head.lasting.follow(head.lasting, @input, head.block.start, head.block.end)
}

proof fn Notes.side_may_go_back(
  self,
  current: BlockId,
  side: Side,
  landing: BlockId,
  known: Facts,
  head: BlockId,
) {
  require @can_leave(current, side.block),
    @is_sent(side, landing, known),
    @is_new_head(landing, head)
  claim @may_join(side, head)
}

proof fn Notes.side_may_join(self, side: Side, target: BlockId) {
  require target < @versions.size

  spec next = @versions[target]

  require next.is_of(@graph),
    @brings(side, next.origin, next.block.end, next.known),
    @brings(side, next.origin, next.block.end, next.lasting)

  claim @may_join(side, target)
}
