// Measures duplicated code. Of the pieces that have one origin, all but the largest are copies.

import ../bytecode { Target }
import ./blocks { Block, Flattened }

// This counts jumps that flattening may leave off, so it's never less than in_program.
pub fn in_blocks(graph: [Block], input_size: Size) -> Size {
  copied_bytes(graph.size, input_size, id => (graph[id].start, graph[id].byte_size()))
}

pub fn in_program(output: Flattened, input_size: Size) -> Size {
  copied_bytes(
    output.program.size,
    input_size,
    at => (output.origins[at], output.program[at].byte_size()),
  )
}

// piece returns an origin, which is at most input_size, and a size in bytes.
fn copied_bytes(count: Size, input_size: Size, piece: fn(Int) -> (Target, Size)) -> Size {
  var largest = List.filled(input_size + 1, Size(0)), total: Size = 0
  for at in 0..count {
    (origin, size) = piece(at)
    total += min(size, largest[origin])
    largest[origin] = max(size, largest[origin])
  }

  total
}
