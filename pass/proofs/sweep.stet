// Shows that a sweep joins every side to a new block that it may join, so its result is faithful.

part of sweep

spec fn Sweep.notes(self) -> Notes {
  Notes { graph: @graph, input: @input, versions: @versions, region: @region }
}

spec fn is_setting(graph: [Block], input: [Instruction], is_head: [Bool]) -> Bool {
  is_faithful(graph, input)
    and faithful.is_laid_out(graph)
    and is_head.size == graph.size
    and every id, block in graph {
      every is_false: Bool {
        if target_of(block.exit, is_false) is some(target) and target <= id { is_head[target] }
      }
    }
}

spec fn Sweep.is_over(self, graph: [Block], input: [Instruction], found: Loops) -> Bool {
  @graph == graph and @input == input and @is_head == found.is_head
}

spec fn Sweep.has_setting_of(self, other: Sweep) -> Bool {
  @graph == other.graph
    and @input == other.input
    and @is_head == other.is_head
    and @ahead == other.ahead
    and @pairs == other.pairs
    and @first_room == other.first_room
}

spec fn Sweep.continues(self, earlier: Sweep) -> Bool {
  @has_setting_of(earlier)
    and @region == earlier.region
    and @room == earlier.room
    and earlier.versions.is_prefix_of(@versions)
}

spec fn Sweep.only_routes_sides(self, earlier: Sweep) -> Bool {
  @continues(earlier)
    and @versions == earlier.versions
    and @output.size == earlier.output.size
    and every side: Side {
      if earlier.is_handled(side) { @is_handled(side) }
    }
}

// The arrivals of the blocks before `taken` have been taken, and the heads before `built` are
// built.
spec fn Sweep.is_sound(self, taken: Int, built: Int) -> Bool {
  is_setting(@graph, @input, @is_head)
    and @ahead.covers(0, @graph.size)
    and @pairs.covers(0, @graph.size)
    and @arrivals.size == @graph.size
    and 0 <= built <= taken <= @graph.size
    and has_versions(@versions, @graph, @input, taken)
    and has_shapes(@versions, @output)
    and @notes().has_arrivals(@arrivals, taken)
    and every id in @region.first..built {
      if @is_head[id] {
        @new_heads.get(BlockId(id)) is some(new_id) and @notes().is_new_head(id, new_id)
      }
    }
}

spec fn has_versions(
  versions: [Version],
  graph: [Block],
  input: [Instruction],
  taken: Int,
) -> Bool {
  opaque

  versions.size <= 1 << 32
    and (every id, version in versions {
      version.is_of(graph)
        and version.origin < taken
        and (id == 0) == (version.origin == 0)
        and every earlier in 0..id { versions[earlier].origin <= version.origin }
    })
    and (versions.is_empty()
      or (is_always_true(versions[0].known, input, versions[0].block.end)
        and is_always_true(versions[0].lasting, input, versions[0].block.end)))
}

spec fn has_shapes(versions: [Version], output: [Block]) -> Bool {
  versions.size == output.size
    and every id, version in versions { are_alike(version.block, output[id]) }
}

spec fn Notes.has_arrivals(self, arrivals: [List<Arrival>], taken: Int) -> Bool {
  opaque

  arrivals.size == @graph.size and every id, waiting in arrivals {
    every arrival in waiting { id >= taken and @is_right(arrival, id, @graph[id].start) }
  }
}

spec fn Notes.is_joined(self, side: Side, output: [Block]) -> Bool {
  side.block < output.size
    and target_of(output[side.block].exit, side.is_false) is some(target)
    and @may_join(side, target)
}

spec fn is_waiting(arrivals: [List<Arrival>], side: Side) -> Bool {
  opaque

  any waiting in arrivals { has_side(waiting, side) }
}

// Whether a side, if there is one, has been joined or will be.
spec fn Sweep.is_handled(self, side: Side) -> Bool {
  side.block >= @versions.size
    or target_of(@versions[side.block].block.exit, side.is_false) is none
    or @notes().is_joined(side, @output)
    or is_waiting(@arrivals, side)
}

spec fn Sweep.has_all_sides(self, held: [Arrival]) -> Bool {
  every side: Side { @is_handled(side) or has_side(held, side) }
}

// What's true between one block's visit and the next.
spec fn Sweep.has_reached(self, next: Int) -> Bool {
  @is_sound(next, next)
    and @has_paid(next)
    and @has_ids_for(next)
    and (every side: Side { @is_handled(side) })
    and (next == 0) == @output.is_empty()
    and (next > 0
      or (@arrivals[0].size == 1
        and is_always_true(@arrivals[0][0].facts, @input, 0)
        and is_always_true(@region.lasting, @input, 0)))
}

spec fn Sweep.can_add(self, id: BlockId, arrival: Arrival) -> Bool {
  block = @graph.get(id) else return false
  @is_sound(id + 1, id)
    and @has_ids_for(id)
    and @notes().can_visit(id)
    and @notes().is_right(arrival, id, block.end)
    and (id == 0) == @output.is_empty()
    and (id > 0
      or (is_always_true(arrival.facts, @input, block.end)
        and is_always_true(@region.lasting, @input, 0)))
    and (id < @region.first
      or not @is_head[id]
      or arrival.facts.follow(@region.lasting, @input, block.start, block.end))
}

// The blocks from start up to end lie between two loops, of which the second is at `next_loop`.
proof fn nothing_leads_back_over(
  found: Loops,
  graph: [Block],
  next_loop: Int,
  start: Int,
  end: Int,
) {
  require found.cover(graph, graph.size), 0 <= next_loop <= found.list.size
  require start == if next_loop == 0 { 0 } else { found.list[next_loop - 1].last + 1 }
  require end == if next_loop == found.list.size { graph.size } else { found.list[next_loop].first }
  claim start <= end <= graph.size
  claim every id in start..=end { is_floor(graph, id) }
  claim every id in start..end { not has_target(graph[id].exit, id) }

  prove every id in start..graph.size {
    every is_false: Bool {
      if target_of(graph[id].exit, is_false) is some(target) and target <= id { target >= end }
    }
  } by {
    if target_of(graph[id].exit, is_false) is some(head) and head <= id {
      prove found.span(head, id)
    }
  }
}

proof fn Sweep.takes_arrivals(self, after: Sweep, id: BlockId) {
  require @has_reached(id),
    id < @graph.size,
    identical(after, Sweep { ..self, arrivals: after.arrivals })
  require after.arrivals.size == @arrivals.size, after.arrivals[id].is_empty()
  require every other in 0..@arrivals.size {
    other == id or after.arrivals[other] == @arrivals[other]
  }

  claim after.is_sound(id + 1, id) and after.has_all_sides(@arrivals[id])
  claim every arrival in @arrivals[id] { @notes().is_right(arrival, id, @graph[id].start) }
}

proof fn Sweep.adds_version(self, after: Sweep, id: BlockId, arrival: Arrival) {
  require @can_add(id, arrival),
    @versions.size < 1 << 32,
    after.continues(self),
    after.arrivals == @arrivals
  require after.versions.size == @versions.size + 1

  spec (source, version) = (BlockId(@versions.size), after.versions[@versions.size])

  require version.origin == id,
    version.known == arrival.facts,
    version.lasting == @region.lasting,
    version.is_of(@graph)
  require after.output == @output + [version.block]
  require every other: BlockId {
    after.new_heads.get(other)
      == if other == id and @is_head[id] { some(source) } else { @new_heads.get(other) }
  }

  claim after.is_sound(id + 1, id + 1) and after.notes().can_leave(id, source)
  claim every side in arrival.sides { after.notes().may_join(side, source) }
  claim every side: Side {
    if @is_handled(side) and side.block != source { after.is_handled(side) }
  }

  prove after.notes().has_arrivals(@arrivals, id + 1)

  prove every side in arrival.sides { after.notes().may_join(side, source) } by {
    after.notes().side_may_join(side, source)
  }
}

proof fn Sweep.enters_loop(self, after: Sweep, common: Facts) {
  spec region = after.region

  require @has_reached(region.first), identical(after, Sweep { ..self, region: after.region })
  require region.first <= region.last < @graph.size, implies(common, region.lasting)
  require every id in region.first..=region.last { are_covered(@arrivals[id], common) }

  claim after.has_reached(region.first)

  prove every id, waiting in @arrivals {
    every arrival in waiting {
      every side in arrival.sides {
        id > region.last or @notes().brings(side, id, @graph[id].start, region.lasting)
      }
    }
  } by {
    if id <= region.last {
      @notes().weaker_facts_are_brought(side, id, @graph[id].start, arrival.facts, region.lasting)
    }
  }

  prove after.notes().has_arrivals(@arrivals, region.first)
}

proof fn Sweep.leaves_loop(self, after: Sweep, next: Int) {
  require @has_reached(next),
    next > 0,
    identical(after, Sweep { ..self, region: after.region }),
    after.region == no_loop(@graph)
  claim after.has_reached(next)

  prove every id, waiting in @arrivals {
    every arrival in waiting {
      every side in arrival.sides {
        @notes().brings(side, id, @graph[id].start, after.region.lasting)
      }
    }
  } by {
    @notes()
      .weaker_facts_are_brought(side, id, @graph[id].start, arrival.facts, after.region.lasting)
  }

  prove after.notes().has_arrivals(@arrivals, next)
}

proof fn Sweep.ends_faithful(self) {
  require @has_reached(@graph.size)
  claim is_faithful(@output, @input) and block_pieces(@output) == @pieces()

  // Every block's arrivals have been taken, so each side has been joined.
  prove every side: Side { not is_waiting(@arrivals, side) }
  prove every id in 0..@output.size {
    every is_false: Bool {
      if target_of(@output[id].exit, is_false) is some(target) {
        target < @versions.size
          and @versions[id].may_join(is_false, @graph, @input, @versions[target])
      }
    }
  } by {
    prove @is_handled(Side { block: BlockId(id), is_false })
      and are_alike(@versions[id].block, @output[id])
  }

  joined_versions_are_well_formed(@graph, @input, @versions, @output)
  joined_versions_are_faithful(@graph, @input, @versions, @output)
}

spec fn are_joined(
  graph: [Block],
  input: [Instruction],
  versions: [Version],
  output: [Block],
) -> Bool {
  is_faithful(graph, input)
    and faithful.is_laid_out(graph)
    and output.size > 0
    and has_versions(versions, graph, input, graph.size)
    and has_shapes(versions, output)
    and every id in 0..output.size {
      every is_false: Bool {
        if target_of(output[id].exit, is_false) is some(target) {
          target < versions.size and versions[id].may_join(is_false, graph, input, versions[target])
        }
      }
    }
}

proof fn joined_versions_are_well_formed(
  graph: [Block],
  input: [Instruction],
  versions: [Version],
  output: [Block],
) {
  require are_joined(graph, input, versions, output)
  claim is_well_formed(output, input)
}

proof fn joined_versions_are_faithful(
  graph: [Block],
  input: [Instruction],
  versions: [Version],
  output: [Block],
) {
  require are_joined(graph, input, versions, output)
  claim every state: State { enters(output, input, 0, 0, state) }

  faithful.admitted_states_are_safe(
    output,
    input,
    (at, now) => versions.get(at) is some(version) and version.admits(graph, input, now),
  )
}
