// Shows that a sweep joins every edge to a new block that it may join, so its result is faithful.

part of sweep

spec fn Sweep.notes(self) -> Notes {
  Notes { graph: @graph, input: @input, versions: @versions, region: @region }
}

spec fn is_setting(graph: [Block], input: [Instruction], is_head: [Bool]) -> Bool {
  is_faithful(graph, input)
    and faithful.is_laid_out(graph)
    and is_head.size == graph.size
    and every id, block in graph {
      every side: Bool {
        if target_of(block.exit, side) is some(target) and target <= id { is_head[target] }
      }
    }
}

spec fn Sweep.is_over(self, graph: [Block], input: [Instruction], found: Loops) -> Bool {
  @graph == graph and @input == input and @is_head == found.is_head
}

spec fn Sweep.has_setting_of(self, other: Sweep) -> Bool {
  @graph == other.graph
    and @input == other.input
    and @is_head == other.is_head
    and @ahead == other.ahead
    and @first_room == other.first_room
}

spec fn Sweep.continues(self, earlier: Sweep) -> Bool {
  @has_setting_of(earlier)
    and @region == earlier.region
    and @room == earlier.room
    and earlier.versions.is_prefix_of(@versions)
}

spec fn Sweep.only_routes_edges(self, earlier: Sweep) -> Bool {
  @continues(earlier)
    and @versions == earlier.versions
    and @output.size == earlier.output.size
    and every edge: Edge {
      if earlier.is_handled(edge) { @is_handled(edge) }
    }
}

// The arrivals of the blocks before `taken` have been taken, and the heads before `built` are
// built.
spec fn Sweep.is_sound(self, taken: Int, built: Int) -> Bool {
  is_setting(@graph, @input, @is_head)
    and @ahead.covers(0, @graph.size)
    and @arrivals.size == @graph.size
    and 0 <= built <= taken <= @graph.size
    and has_versions(@versions, @graph, @input, taken)
    and has_shapes(@versions, @output)
    and @notes().has_arrivals(@arrivals, taken)
    and every id in @region.first..built {
      if @is_head[id] {
        @new_heads.get(BlockId(id)) is some(new_id) and @notes().is_new_head(id, new_id)
      }
    }
}

spec fn has_versions(
  versions: [Version],
  graph: [Block],
  input: [Instruction],
  taken: Int,
) -> Bool {
  opaque

  versions.size <= 1 << 32
    and (every id, version in versions {
      version.is_of(graph)
        and version.origin < taken
        and (id == 0) == (version.origin == 0)
        and every earlier in 0..id { versions[earlier].origin <= version.origin }
    })
    and (versions.is_empty()
      or (is_always_true(versions[0].known, input, versions[0].block.end)
        and is_always_true(versions[0].lasting, input, versions[0].block.end)))
}

spec fn has_shapes(versions: [Version], output: [Block]) -> Bool {
  versions.size == output.size
    and every id, version in versions { are_alike(version.block, output[id]) }
}

spec fn Notes.has_arrivals(self, arrivals: [List<Arrival>], taken: Int) -> Bool {
  opaque

  arrivals.size == @graph.size and every id, waiting in arrivals {
    every arrival in waiting { id >= taken and @is_right(arrival, id, @graph[id].start) }
  }
}

spec fn Notes.is_joined(self, edge: Edge, output: [Block]) -> Bool {
  edge.source < output.size
    and target_of(output[edge.source].exit, edge.is_false_side) is some(target)
    and @may_join(edge, target)
}

spec fn is_waiting(arrivals: [List<Arrival>], edge: Edge) -> Bool {
  opaque

  any waiting in arrivals { has_edge(waiting, edge) }
}

// Whether an edge, if there is one, has been joined or will be.
spec fn Sweep.is_handled(self, edge: Edge) -> Bool {
  edge.source >= @versions.size
    or target_of(@versions[edge.source].block.exit, edge.is_false_side) is none
    or @notes().is_joined(edge, @output)
    or is_waiting(@arrivals, edge)
}

spec fn Sweep.has_all_edges(self, held: [Arrival]) -> Bool {
  every edge: Edge { @is_handled(edge) or has_edge(held, edge) }
}

// What's true between one block's visit and the next.
spec fn Sweep.has_reached(self, next: Int) -> Bool {
  @is_sound(next, next)
    and @has_paid(next)
    and @has_ids_for(next)
    and (every edge: Edge { @is_handled(edge) })
    and (next == 0) == @output.is_empty()
    and (next > 0
      or (@arrivals[0].size == 1
        and is_always_true(@arrivals[0][0].facts, @input, 0)
        and is_always_true(@region.lasting, @input, 0)))
}

spec fn Sweep.can_add(self, id: BlockId, arrival: Arrival) -> Bool {
  block = @graph.get(id) else return false
  @is_sound(id + 1, id)
    and @has_ids_for(id)
    and @notes().can_visit(id)
    and @notes().is_right(arrival, id, block.end)
    and (id == 0) == @output.is_empty()
    and (id > 0
      or (is_always_true(arrival.facts, @input, block.end)
        and is_always_true(@region.lasting, @input, 0)))
    and (id < @region.first
      or not @is_head[id]
      or arrival.facts.follow(@region.lasting, @input, block.start, block.end))
}

// The blocks from start up to end lie between two loops, of which the second is at `next_loop`.
proof fn nothing_leads_back_over(
  found: Loops,
  graph: [Block],
  next_loop: Int,
  start: Int,
  end: Int,
) {
  require found.cover(graph, graph.size), 0 <= next_loop <= found.list.size
  require start == if next_loop == 0 { 0 } else { found.list[next_loop - 1].last + 1 }
  require end == if next_loop == found.list.size { graph.size } else { found.list[next_loop].first }
  claim start <= end <= graph.size
  claim every id in start..=end { is_floor(graph, id) }
  claim every id in start..end { not has_target(graph[id].exit, id) }

  prove every at, each_loop in found.list { each_loop.last < start or each_loop.first >= end } by {
    cases at < next_loop - 1, at <= next_loop
  }

  prove every id in start..graph.size {
    every side: Bool {
      if target_of(graph[id].exit, side) is some(target) and target <= id { target >= end }
    }
  } by {
    if target_of(graph[id].exit, side) is some(head) and head <= id { prove found.span(head, id) }
  }
}

proof fn Sweep.takes_arrivals(self, after: Sweep, id: BlockId) {
  require @has_reached(id),
    id < @graph.size,
    identical(after, Sweep { ..self, arrivals: after.arrivals })
  require after.arrivals.size == @arrivals.size, after.arrivals[id].is_empty()
  require every other in 0..@arrivals.size {
    other == id or after.arrivals[other] == @arrivals[other]
  }

  claim after.is_sound(id + 1, id) and after.has_all_edges(@arrivals[id])
  claim every arrival in @arrivals[id] { @notes().is_right(arrival, id, @graph[id].start) }

  unfold @notes().has_arrivals(@arrivals, id)
  unfold has_versions(@versions, @graph, @input, id)
  prove has_versions(@versions, @graph, @input, id + 1)
  prove @notes().has_arrivals(after.arrivals, id + 1)
  prove every edge: Edge {
    if is_waiting(@arrivals, edge) {
      is_waiting(after.arrivals, edge) or has_edge(@arrivals[id], edge)
    }
  } by {
    unfold is_waiting(@arrivals, edge)
    unfold is_waiting(after.arrivals, edge)
  }
}

proof fn Sweep.gains_arrival(
  self,
  after: Sweep,
  current: BlockId,
  target: BlockId,
  arrival: Arrival,
) {
  require @is_sound(current + 1, current + 1), current < target < @graph.size
  require @notes().is_right(arrival, target, @graph[target].start)
  require identical(after, Sweep { ..self, arrivals: after.arrivals })
  require after.arrivals.size == @arrivals.size,
    after.arrivals[target] == @arrivals[target] + [arrival]
  require every other in 0..@arrivals.size {
    other == target or after.arrivals[other] == @arrivals[other]
  }

  claim after.is_sound(current + 1, current + 1) and after.only_routes_edges(self)
  claim every edge in arrival.edges { after.is_handled(edge) }

  unfold @notes().has_arrivals(@arrivals, current + 1)
  prove @notes().has_arrivals(after.arrivals, current + 1)
  prove every edge: Edge {
    if is_waiting(@arrivals, edge) or arrival.edges.has(edge) { is_waiting(after.arrivals, edge) }
  } by {
    unfold is_waiting(@arrivals, edge)
    unfold is_waiting(after.arrivals, edge)
    prove after.arrivals[target][@arrivals[target].size] == arrival
    prove if has_edge(@arrivals[target], edge) or arrival.edges.has(edge) {
      has_edge(after.arrivals[target], edge)
    }
  }
}

proof fn Sweep.adds_version(self, after: Sweep, id: BlockId, arrival: Arrival) {
  require @can_add(id, arrival),
    @versions.size < 1 << 32,
    after.continues(self),
    after.arrivals == @arrivals
  require after.versions.size == @versions.size + 1

  spec (source, version) = (BlockId(@versions.size), after.versions[@versions.size])

  require version.origin == id,
    version.known == arrival.facts,
    version.lasting == @region.lasting,
    version.is_of(@graph)
  require after.output == @output + [version.block]
  require every other: BlockId {
    after.new_heads.get(other)
      == if other == id and @is_head[id] { some(source) } else { @new_heads.get(other) }
  }

  claim after.is_sound(id + 1, id + 1) and after.notes().can_leave(id, source)
  claim every edge in arrival.edges { after.notes().may_join(edge, source) }
  claim every edge: Edge {
    if @is_handled(edge) and edge.source != source { after.is_handled(edge) }
  }

  prove every earlier in 0..@versions.size { after.versions[earlier] == @versions[earlier] }
  prove has_versions(after.versions, @graph, @input, id + 1) by {
    unfold has_versions(@versions, @graph, @input, id + 1)
  }

  prove after.notes().has_arrivals(@arrivals, id + 1) by {
    unfold @notes().has_arrivals(@arrivals, id + 1)
  }

  prove every edge in arrival.edges { after.notes().may_join(edge, source) } by {
    after.notes().edge_may_join(edge, source)
  }

  prove every head in @region.first..=id {
    if @is_head[head] {
      after.new_heads.get(BlockId(head)) is some(new_id) and after.notes().is_new_head(head, new_id)
    }
  } by {
    cases head == id
  }
}

proof fn Sweep.passes_unentered_loop(self, visited: Loop) {
  require @has_reached(visited.first),
    @region == no_loop(@graph),
    visited.first <= visited.last < @graph.size
  require every id in visited.first..=visited.last { are_covered(@arrivals[id], none) }
  claim @has_reached(visited.last + 1)

  copies.more_pieces_have_more_copies(block_pieces(@graph), visited.first, visited.last + 1)
  prove every id in visited.first..=visited.last { @arrivals[id].is_empty() } by {
    if @arrivals[id].size > 0 { prove @arrivals[id].has(@arrivals[id][0]) }
  }

  prove has_versions(@versions, @graph, @input, visited.last + 1) by {
    unfold has_versions(@versions, @graph, @input, visited.first)
  }

  prove @notes().has_arrivals(@arrivals, visited.last + 1) by {
    unfold @notes().has_arrivals(@arrivals, visited.first)
  }
}

proof fn Sweep.enters_loop(self, after: Sweep, common: Facts) {
  spec region = after.region

  require @has_reached(region.first), identical(after, Sweep { ..self, region: after.region })
  require region.first <= region.last < @graph.size, implies(common, region.lasting)
  require every id in region.first..=region.last { are_covered(@arrivals[id], common) }

  claim after.has_reached(region.first)

  unfold @notes().has_arrivals(@arrivals, region.first)
  prove every id, waiting in @arrivals {
    every arrival in waiting {
      every edge in arrival.edges {
        id > region.last or @notes().brings(edge, id, @graph[id].start, region.lasting)
      }
    }
  } by {
    if id <= region.last {
      prove id >= region.first and are_covered(waiting, common)
      @notes().weaker_facts_are_brought(edge, id, @graph[id].start, arrival.facts, region.lasting)
    }
  }

  prove after.notes().has_arrivals(@arrivals, region.first)
  if region.first == 0 {
    prove are_covered(@arrivals[0], common) and implies(@arrivals[0][0].facts, common)
  }
}

proof fn Sweep.leaves_loop(self, after: Sweep, next: Int) {
  require @has_reached(next),
    next > 0,
    identical(after, Sweep { ..self, region: after.region }),
    after.region == no_loop(@graph)
  claim after.has_reached(next)

  unfold @notes().has_arrivals(@arrivals, next)
  prove every id, waiting in @arrivals {
    every arrival in waiting {
      every edge in arrival.edges {
        @notes().brings(edge, id, @graph[id].start, after.region.lasting)
      }
    }
  } by {
    @notes()
      .weaker_facts_are_brought(edge, id, @graph[id].start, arrival.facts, after.region.lasting)
  }

  prove after.notes().has_arrivals(@arrivals, next)
}

proof fn Sweep.ends_faithful(self) {
  require @has_reached(@graph.size)
  claim is_faithful(@output, @input) and block_pieces(@output) == @pieces()

  unfold @notes().has_arrivals(@arrivals, @graph.size)
  prove every edge: Edge { not is_waiting(@arrivals, edge) } by {
    unfold is_waiting(@arrivals, edge)
  }

  prove has_versions(@versions, @graph, @input, @graph.size) and @versions.size <= 1 << 32
  prove every id in 0..@output.size {
    every side: Bool {
      if target_of(@output[id].exit, side) is some(target) {
        target < @versions.size and @versions[id].may_join(side, @graph, @input, @versions[target])
      }
    }
  } by {
    prove @is_handled(Edge { source: BlockId(id), is_false_side: side })
      and are_alike(@versions[id].block, @output[id])
  }

  joined_versions_are_well_formed(@graph, @input, @versions, @output)
  joined_versions_are_faithful(@graph, @input, @versions, @output)
}

spec fn are_joined(
  graph: [Block],
  input: [Instruction],
  versions: [Version],
  output: [Block],
) -> Bool {
  is_faithful(graph, input)
    and faithful.is_laid_out(graph)
    and output.size > 0
    and has_versions(versions, graph, input, graph.size)
    and has_shapes(versions, output)
    and every id in 0..output.size {
      every side: Bool {
        if target_of(output[id].exit, side) is some(target) {
          target < versions.size and versions[id].may_join(side, graph, input, versions[target])
        }
      }
    }
}

proof fn joined_versions_are_well_formed(
  graph: [Block],
  input: [Instruction],
  versions: [Version],
  output: [Block],
) {
  require are_joined(graph, input, versions, output)
  claim is_well_formed(output, input)

  unfold has_versions(versions, graph, input, graph.size)
  prove every id in 0..output.size {
    faithful.is_version(output[id], input) and (id == 0) == (output[id].start == 0)
  } by {
    prove versions[id].is_of(graph) and are_alike(versions[id].block, output[id])
    prove faithful.is_version(graph[versions[id].origin], input)
    prove faithful.is_version(versions[id].block, input)
  }

  prove every id in 0..output.size {
    if output[id].exit is :fall(target) {
      id < target < output.size and output[target].start == output[id].end
    }
  } by {
    if target_of(output[id].exit, false) is some(next) {
      prove are_alike(versions[id].block, output[id])
        and are_alike(versions[next].block, output[next])
      unfold versions[id].may_join(false, graph, input, versions[next])
    }
  }

  last = output.size - 1
  prove every id in 0..output.size {
    if output[id].exit is :end { output[last].exit == :end }
  } by {
    prove versions[id].is_of(graph) and are_alike(versions[id].block, output[id])
    prove versions[last].is_of(graph) and are_alike(versions[last].block, output[last])
    prove versions[id].origin == graph.size - 1
    prove versions[last].origin == graph.size - 1
  }

  prove every id in 0..output.size {
    (target_of(output[id].exit, false) else 0) < output.size
      and (target_of(output[id].exit, true) else 0) < output.size
  }
}

proof fn joined_versions_are_faithful(
  graph: [Block],
  input: [Instruction],
  versions: [Version],
  output: [Block],
) {
  require are_joined(graph, input, versions, output)
  claim every state: State { enters(output, input, 0, 0, state) }

  prove every id in 0..output.size {
    every state: State {
      if versions[id].admits(graph, input, state) {
        faithful.exit_is_right(
          output,
          input,
          (at, now) => versions.get(at) is some(version) and version.admits(graph, input, now),
          id,
          state,
        )
      }
    }
  } by {
    prove are_alike(versions[id].block, output[id])
    side = faithful.takes_false_side(output[id].exit, state.cpu.registers)
    prove versions[id].takes(side, graph, input, state)
    if target_of(output[id].exit, side) is some(target) {
      prove are_alike(versions[target].block, output[target])
      unfold versions[id].may_join(side, graph, input, versions[target])
    }
  }

  faithful.admitted_states_are_safe(
    output,
    input,
    (at, now) => versions.get(at) is some(version) and version.admits(graph, input, now),
  )
  unfold has_versions(versions, graph, input, graph.size)
  prove versions[0].is_of(graph)
    and versions[0].origin == 0
    and are_alike(versions[0].block, output[0])
    and graph[0].start == 0
  prove every state: State { enters(output, input, 0, 0, state) } by {
    prove enters(graph, input, 0, 0, state)
    prove versions[0].admits(graph, input, after_body(input, 0, output[0].end, state))
  }
}
