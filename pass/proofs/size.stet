// Shows that blocks are only larger than the input by their copies, so they fit the format.

part of blocks

pub spec fn size_of_blocks(graph: [Block]) -> Int { copies.total_of(block_pieces(graph)) }

// The position that follows a block's instructions.
spec fn Block.extent(self) -> Int {
  if @exit is :fall(_) | :end { Int(@end) } else { @end + 1 }
}

// The blocks that start before a position, and finish by end, keep no more than the input has
// there.
proof fn kept_blocks_fit(graph: [Block], input: [Instruction], before: Int, end: Int) {
  require faithful.is_well_formed(graph, input), 0 <= end <= input.size
  require every block in graph { block.start >= before or block.extent() <= end }
  decreases before
  claim copies.kept_bytes(block_pieces(graph), before) <= offset_of(input, end)

  if before > 0 {
    largest = largest_of(block_pieces(graph), before - 1)
    if graph.first_where(block => block.start == before - 1 and block.byte_size() == largest)
        is some(last) {
      prove is_version(last, input)

      kept_blocks_fit(graph, input, before - 1, last.start)
      prove last.byte_size() <= bytes_before(last, input, last.extent())
    } else {
      kept_blocks_fit(graph, input, before - 1, end)
    }
  }
}

pub proof fn blocks_only_grow_by_copies(graph: [Block], input: [Instruction]) {
  require faithful.is_well_formed(graph, input), faithful.is_laid_out(graph)
  claim graph.size - 1
    <= size_of_blocks(graph)
    <= bytecode.size_of(input) + among(block_pieces(graph))

  pieces = block_pieces(graph)
  copies.bytes_are_kept_or_copied(pieces, input.size + 1)
  kept_blocks_fit(graph, input, input.size + 1, input.size)
  bytecode.offset_is_size(input, input.size)
  prove every id in 0..graph.size - 1 { pieces[id].size >= 1 } by {
    bytecode.offsets_rise(input, graph[id].start, graph[id].end)
  }
}

proof fn positions_fit(graph: [Block], input: [Instruction], count: Int) {
  require faithful.is_well_formed(graph, input), 0 <= count <= graph.size
  decreases count
  claim position_of(graph, count) <= copies.total_of(block_pieces(graph)[..count])
  claim every id in 0..=count { position_of(graph, id) <= position_of(graph, count) }

  if count > 0 {
    last = graph[count - 1]
    positions_fit(graph, input, count - 1)
    bytecode.offsets_rise(input, last.start, last.end)
  }
}

proof fn targets_stay_within(output: Flattened, graph: [Block], input: [Instruction]) {
  require is_output(output, graph, input)
  claim every at in 0..output.program.size {
    output.program[at].stays_within(output.program.size)
  } by {
    id = owner_of(graph, graph.size, at)
    prove is_version(graph[id], input)
  }
}
