// Shows that dividing the input gives faithful blocks.

part of blocks

spec fn marks_labels(is_label: [Bool], input: [Instruction]) -> Bool {
  is_label.size == input.size + 1 and every at in 0..=input.size {
    is_label[at] == (at == input.size or any instruction in input { goes_to(instruction, at) })
  }
}

// Whether these are the input's blocks that start before a position, in order.
spec fn covers(pieces: [Block], input: [Instruction], end: Int) -> Bool {
  opaque

  claim if result { pieces.size <= end }

  pieces.size <= end
    and (every piece in pieces { piece.start < end and is_piece(piece, input) })
    and (every j in 0..pieces.size {
      every i in 0..j { pieces[i].start < pieces[j].start }
    })
    and every at in 0..end {
      if is_boundary(input, at) {
        any piece in pieces { piece.start == at }
      }
    }
}

spec fn is_piece(block: Block, input: [Instruction]) -> Bool {
  is_version(block, input) and match block.exit {
    :fall(target) => target == block.end
    :jump(target) => input[block.end] == :jump(target)
    :test(condition, if_true, if_false) => input[block.end] == :test(condition, if_true, if_false)
    :stop | :end => true
  }
}

// Whether a block is another with each target replaced by its entry in a list.
pub spec fn is_renamed(before: Block, after: Block, ids: [BlockId]) -> Bool {
  faithful.are_alike(before, after)
    and (if faithful.target_of(before.exit, false) is some(target) {
      target < ids.size and faithful.target_of(after.exit, false) == ids[target]
    } else {
      true
    })
    and (if faithful.target_of(before.exit, true) is some(target) {
      target < ids.size and faithful.target_of(after.exit, true) == ids[target]
    } else {
      true
    })
}

proof fn division_is_faithful(
  input: [Instruction],
  pieces: [Block],
  ids: [BlockId],
  graph: [Block],
) {
  require bytecode.is_encodable(input), covers(pieces, input, input.size + 1)
  require ids.size == input.size + 1,
    every id, piece in pieces { piece.start < ids.size and ids[piece.start] == id }
  require graph.size == pieces.size,
    every id in 0..graph.size { is_renamed(pieces[id], graph[id], ids) }
  claim is_faithful(graph, input) and faithful.is_laid_out(graph)

  prove is_boundary(input, 0) and is_boundary(input, input.size)
  prove every at in 0..=input.size {
    if is_boundary(input, at) {
      ids[at] < graph.size and pieces[ids[at]].start == at and graph[ids[at]].start == at
    }
  }

  prove graph.size > 0 and pieces[0].start == 0

  prove every id in 0..graph.size { is_version(graph[id], input) }

  prove faithful.is_linked(graph)
  prove every id, block in graph {
    if block.exit is :fall(target) { target == id + 1 }
  } by {
    if id + 1 < graph.size { faithful.versions_are_apart(block, graph[id + 1], input) }
  }

  prove every id in 0..graph.size {
    every state: State {
      faithful.exit_is_right(graph, input, (_, _) => true, id, state)
    }
  } by {
    faithful.leads_to_itself(
      input,
      faithful.past_exit(input, graph[id], state.cpu.registers),
      state.cpu.registers,
    )
  }

  faithful.admitted_states_are_safe(graph, input, (_, _) => true)
  prove every state: State { faithful.enters(graph, input, 0, 0, state) }
}
