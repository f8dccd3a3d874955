// Shows that writing out the blocks gives no more bytes of copies than the blocks had.

part of blocks

// How many of a block's bytes come before the instruction that has this origin.
spec fn bytes_before(block: Block, input: [Instruction], origin: Int) -> Int {
  offset_of(input, origin) - offset_of(input, block.start)
}

proof fn instruction_is_in_block(
  output: Flattened,
  graph: [Block],
  input: [Instruction],
  id: Int,
  at: Int,
) {
  require is_output(output, graph, input), 0 <= id < graph.size
  require position_of(graph, id) <= at < position_of(graph, id + 1)

  spec block = graph[id]
  spec origin = block.start + at - position_of(graph, id)
  claim at < output.program.size and output.origins[at] == origin
  claim origin < block.end or (origin == block.end and block.exit is not :fall(_))
  claim bytes_before(block, input, origin) + output.program[at].byte_size()
    <= min(bytes_before(block, input, origin + 1), block.byte_size())
}

// An instruction can only repeat one in an earlier version of its block, which is at least as long.
proof fn repeats_are_in_versions(
  output: Flattened,
  graph: [Block],
  input: [Instruction],
  id: Int,
  at: Int,
) {
  require is_output(output, graph, input), 0 <= id < graph.size
  require position_of(graph, id) <= at < position_of(graph, id + 1) <= output.program.size
  claim every earlier in 0..at {
    if output.origins[earlier] == output.origins[at] {
      bytes_before(graph[id], input, output.origins[at]) + output.program[earlier].byte_size()
        <= largest_of(block_pieces(graph)[..id], graph[id].start)
    }
  } by {
    instruction_is_in_block(output, graph, input, id, at)
    owner = owner_of(graph, id + 1, earlier)
    instruction_is_in_block(output, graph, input, owner, earlier)
    faithful.versions_are_apart(graph[id], graph[owner], input)
    faithful.versions_are_apart(graph[owner], graph[id], input)
  }
}

proof fn block_adds_no_more_copies(
  output: Flattened,
  graph: [Block],
  input: [Instruction],
  id: Int,
  end: Int,
) {
  require is_output(output, graph, input), 0 <= id < graph.size

  spec (block, first) = (graph[id], position_of(graph, id))

  require first <= end <= position_of(graph, id + 1) <= output.program.size

  spec pieces = instruction_pieces(output.program, output.origins)
  spec added = among(pieces[..end]) - among(pieces[..first])

  decreases end

  claim added <= bytes_before(block, input, block.start + end - first)
  claim added <= block.byte_size() and added <= largest_of(block_pieces(graph)[..id], block.start)

  if end > first {
    block_adds_no_more_copies(output, graph, input, id, end - 1)
    instruction_is_in_block(output, graph, input, id, end - 1)
    repeats_are_in_versions(output, graph, input, id, end - 1)
  }
}

proof fn flattening_adds_no_copies(
  output: Flattened,
  graph: [Block],
  input: [Instruction],
  count: Int,
) {
  require is_output(output, graph, input), 0 <= count <= graph.size
  decreases count
  claim position_of(graph, count) <= output.program.size
  claim among(instruction_pieces(output.program, output.origins)[..position_of(graph, count)])
    <= among(block_pieces(graph)[..count])

  if count > 0 {
    flattening_adds_no_copies(output, graph, input, count - 1)
    block_adds_no_more_copies(output, graph, input, count - 1, position_of(graph, count))
  }
}
