// Shows that the chains list each block that can be reached just once, in an order that can be
// written out, and that putting them in that order keeps them faithful.

part of layout

spec fn is_arrangement(order: [BlockId], graph: [Block]) -> Bool {
  0 < order.size <= graph.size
    and order[0] == 0
    and is_closed(order, graph)
    and has_no_repeats(order)
    and every at, id in order {
      match graph[id].exit {
        :fall(target) => order.get(at + 1) == target
        :end => at + 1 == order.size
        :jump(_) | :test(_, _, _) | :stop => true
      }
    }
}

spec fn has_no_repeats(ids: [BlockId]) -> Bool {
  every j in 0..ids.size {
    every i in 0..j { ids[i] != ids[j] }
  }
}

// Whether no exit leads out of these blocks.
spec fn is_closed(ids: [BlockId], graph: [Block]) -> Bool {
  every id in ids {
    id < graph.size and every is_false: Bool {
      if target_of(graph[id].exit, is_false) is some(target) { ids.has(target) }
    }
  }
}

spec fn is_reachable(graph: [Block], id: BlockId) -> Bool {
  opaque

  id < graph.size and is_named(graph, id) and every ids: List<BlockId> {
    if ids.has(0) and is_closed(ids, graph) { ids.has(id) }
  }
}

proof fn targets_are_reachable(graph: [Block], id: BlockId) {
  require is_linked(graph), is_reachable(graph, id)
  claim id < graph.size and every is_false: Bool {
    if target_of(graph[id].exit, is_false) is some(target) { is_reachable(graph, target) }
  }
}

spec fn marks_reached(is_reached: [Bool], graph: [Block]) -> Bool {
  is_reached.size == graph.size
    and 0 < graph.size <= 1 << 32
    and is_reached[0]
    and every id, block in graph {
      if is_reached[id] {
        is_reachable(graph, BlockId(id)) and is_named(graph, id) and every is_false: Bool {
          if target_of(block.exit, is_false) is some(target) { is_reached.get(target) == true }
        }
      }
    }
}

// What find_previous knows, once it has visited so many blocks.
spec fn has_previous(previous: [BlockId?], graph: [Block], is_reached: [Bool], count: Int) -> Bool {
  previous.size == graph.size
    and is_reached.size == graph.size
    and count <= graph.size
    and (every id, entry in previous {
      if entry is some(before) {
        before < min(id, count)
          and is_reached[before]
          and graph[before].exit is :fall(target) | :jump(target)
          and target == id
      }
    })
    and every id in 0..count {
      if is_reached[id] and graph[id].exit is :fall(target) {
        previous.get(target) is some(some(before)) and before == id
      }
    }
}

spec data Chains { graph: List<Block>, is_reached: List<Bool>, previous: List<BlockId?> }

spec fn Chains.is_valid(self) -> Bool {
  is_linked(@graph)
    and is_merged(@graph)
    and marks_reached(@is_reached, @graph)
    and has_previous(@previous, @graph, @is_reached, @graph.size)
}

// The block that this one runs on into.
spec fn Chains.next(self, id: Int) -> BlockId? {
  block = try @graph.get(id)
  :fall(target) | :jump(target) = block.exit else return none
  if id < target < @graph.size and @previous.get(target) is some(some(before)) and before == id {
    target
  } else {
    none
  }
}

// The last block of this one's chain.
spec fn Chains.last_of(self, id: Int) -> Int {
  decreases @graph.size - id
  claim result >= id and @next(result) is none
  claim if id < @graph.size { result < @graph.size }

  if @next(id) is some(target) { @last_of(target) } else { id }
}

// A chain, from its start up to this block.
spec fn Chains.ending_at(self, id: Int) -> List<BlockId> {
  decreases id

  if not (0 <= id <= u32.max_value()) { return [] }
  if @previous.get(id) is some(some(before)) and before < id {
    @ending_at(before) + [BlockId(id)]
  } else {
    [BlockId(id)]
  }
}

// What arrange's two lists hold, once it has visited so many blocks.
spec fn Chains.first_before(self, count: Int) -> List<BlockId> {
  if @last_of(0) < count { @ending_at(@last_of(0)) } else { [] }
}

spec fn Chains.others_before(self, count: Int) -> List<BlockId> {
  if count <= 0 { return [] }
  id = count - 1
  ends_chain = @is_reached.get(id) == true and @next(id) is none and id != @last_of(0)
  @others_before(id) + if ends_chain { @ending_at(id) } else { [] }
}

proof fn Chains.chain_is_linked(self, id: Int) {
  require @is_valid(), 0 <= id < @graph.size, @is_reached[id]

  spec chain = @ending_at(id)

  decreases id

  claim chain.size > 0 and chain[chain.size - 1] == id and has_no_repeats(chain)
  claim every member in chain {
    member <= id and @is_reached[member] and @last_of(member) == @last_of(id)
  }

  claim every at in 0..chain.size - 1 { @next(chain[at]) == chain[at + 1] }

  if @previous[id] is some(before) { @chain_is_linked(before) }
}

proof fn Chains.block_is_in_its_chain(self, id: Int) {
  require @is_valid(), 0 <= id < @graph.size, @is_reached[id]
  decreases @graph.size - id
  claim @is_reached[@last_of(id)] and @ending_at(id).is_prefix_of(@ending_at(@last_of(id)))

  if @next(id) is some(target) { @block_is_in_its_chain(target) }
}

proof fn Chains.only_first_starts_at_0(self, id: Int) {
  require @is_valid(), 0 <= id < @graph.size
  claim (id == @last_of(0))
    == (@is_reached[id] and @next(id) is none and @ending_at(id).get(0) == 0)

  @block_is_in_its_chain(0)
  if @is_reached[id] { @chain_is_linked(id) }
}

// Whether a list is whole chains, with no block twice.
spec fn Chains.are_whole(self, ids: [BlockId]) -> Bool {
  has_no_repeats(ids) and every at, id in ids {
    @is_reached.get(id) == true and (@next(id) is none or ids.get(at + 1) == @next(id))
  }
}

proof fn Chains.whole_chains_join(self, a: [BlockId], b: [BlockId]) {
  require @are_whole(a), @are_whole(b), every id in a { not b.has(id) }
  claim @are_whole(a + b)
}

proof fn Chains.others_are_whole(self, count: Int) {
  require @is_valid(), 0 <= count <= @graph.size

  spec others = @others_before(count)

  decreases count

  claim @are_whole(others)
  claim every id in others { @last_of(id) < count and @last_of(id) != @last_of(0) }
  claim every at, id in others { id < count - 1 or at + 1 == others.size }

  if count > 0 {
    @others_are_whole(count - 1)
    if @is_reached[count - 1] and @next(count - 1) is none and count - 1 != @last_of(0) {
      @chain_is_linked(count - 1)
    }
  }
}

proof fn Chains.block_is_listed(self, id: BlockId, count: Int) {
  require @is_valid(), id < @graph.size, @is_reached[id], @last_of(id) < count
  decreases count
  claim @first_before(count).has(id) or @others_before(count).has(id)

  if @last_of(id) < count - 1 { @block_is_listed(id, count - 1) }
  @block_is_in_its_chain(id)
}

proof fn Chains.make_an_arrangement(self) {
  require @is_valid()
  claim is_arrangement(@first_before(@graph.size) + @others_before(@graph.size), @graph)

  (first, others) = (@first_before(@graph.size), @others_before(@graph.size))
  order = first + others
  @block_is_in_its_chain(0)
  @chain_is_linked(@last_of(0))
  @others_are_whole(@graph.size)
  @whole_chains_join(first, others)
  pigeonhole_in_range(order, id => Int(id), 0, @graph.size)
  prove every id: BlockId {
    if @is_reached.get(id) == true { order.has(id) }
  } by {
    @block_is_listed(id, @graph.size)
  }

  prove is_closed(order, @graph)
  prove every at, id in order {
    if @graph[id].exit is :fall(target) { order.get(at + 1) == target }
  }

  // If the first chain runs to the end, it has no test, so no other block can be reached.
  if @graph[@last_of(0)].exit is :end and others.size > 0 {
    prove is_closed(first, @graph)
    unfold is_reachable(@graph, others[0])
    prove first.has(0) and first.size <= @graph.size
    prove first.has(others[0])
  }
}

spec fn is_reordering(
  graph: [Block],
  order: [BlockId],
  new_ids: [BlockId],
  moved: [Block],
) -> Bool {
  is_linked(graph)
    and is_arrangement(order, graph)
    and moved.size == order.size
    and new_ids.size == graph.size
    and every at, id in order {
      new_ids[id] == at and is_renamed(graph[id], moved[at], new_ids)
    }
}

proof fn target_has_moved(
  graph: [Block],
  order: [BlockId],
  new_ids: [BlockId],
  moved: [Block],
  at: Int,
  is_false: Bool,
) {
  require is_reordering(graph, order, new_ids, moved), 0 <= at < order.size
  claim are_alike(graph[order[at]], moved[at])
  claim if target_of(moved[at].exit, is_false) is some(target) {
    target < order.size
      and target_of(graph[order[at]].exit, is_false) == order[target]
      and are_alike(graph[order[target]], moved[target])
  }
}

proof fn reordering_lays_out(graph: [Block], order: [BlockId], new_ids: [BlockId], moved: [Block]) {
  require is_reordering(graph, order, new_ids, moved)
  claim is_linked(moved) and faithful.is_laid_out(moved)

  prove every at, block in moved {
    (at == 0) == (block.start == 0) and match block.exit {
      :fall(target) => target == at + 1 and target < moved.size and moved[target].start == block.end
      :jump(target) => target < moved.size
      :test(_, if_true, if_false) => if_true < moved.size and if_false < moved.size
      :stop => true
      :end => at + 1 == moved.size
    }
  }
}

proof fn reordering_is_faithful(
  graph: [Block],
  order: [BlockId],
  new_ids: [BlockId],
  moved: [Block],
  input: [Instruction],
) {
  require is_reordering(graph, order, new_ids, moved), is_faithful(graph, input), is_linked(moved)
  claim is_faithful(moved, input)

  prove every at in 0..moved.size {
    every state: State {
      if is_safe(graph, input, order[at], state) {
        faithful.exit_is_right(
          moved,
          input,
          (id, now) => is_safe(graph, input, order.get(id) else 0, now),
          at,
          state,
        )
      }
    }
  } by {
    faithful.safe_means_safe_exit(graph, input, order[at], state)
    target_has_moved(
      graph,
      order,
      new_ids,
      moved,
      at,
      faithful.takes_false_side(moved[at].exit, state.cpu.registers),
    )
  }

  faithful.admitted_states_are_safe(
    moved,
    input,
    (id, now) => is_safe(graph, input, order.get(id) else 0, now),
  )
}
