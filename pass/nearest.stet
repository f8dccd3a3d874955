// Spends room as if all paths were equally common, on the nearest tests first.

import ../bytecode { Instruction }
import ./blocks { Block }
import ./copies { fits_limit, is_within }
import ./faithful
import ./layout
import ./sweep

// How many bytes ahead each sweep looks. Near tests are the cheapest to skip, so all over the
// program they get their copies before any far ones do.
const reaches = [0, 16, 32, 64, 256, bytecode.max_code_size]

// The whole pass without samples. It never has more than `limit` reserved bytes along the way.
pub fn run_pass(input: [Instruction], limit: Size) -> List<Block> {
  proved require bytecode.is_encodable(input),
    bytecode.size_of(input) + limit <= bytecode.max_code_size
  claim is_within(result, input, limit)

  spend(layout.bring_in_line(blocks.divide(input)), input, limit)
}

// Spends what the blocks have left of `limit` copied bytes. The format has room for `ceiling`
// reserved bytes.
pub fn spend_the_rest(
  take graph: List<Block>,
  input: [Instruction],
  limit: Size,
  ceiling: Size,
) -> List<Block> {
  proved require is_within(graph, input, ceiling), fits_limit(graph, input, limit), limit <= ceiling
  claim is_within(result, input, ceiling) and fits_limit(result, input, limit)

  proof blocks.blocks_only_grow_by_copies(graph, input)
  room = limit - copies.copied_bytes(blocks.flatten(graph, input), input)
  spent = spend(graph, input, min(copies.reserved_bytes(graph, input.size) + room, ceiling))

  // A new layout might need some of the jumps that the earlier copies had left off.
  if fits_limit(spent, input, limit) { spent } else { graph }
}

// Sweeps at each reach in turn, until the blocks have `limit` reserved bytes.
fn spend(take graph: List<Block>, input: [Instruction], limit: Size) -> List<Block> {
  proved require is_within(graph, input, limit)
  claim is_within(result, input, limit)
  claim never panics

  var room: Size = limit - copies.reserved_bytes(graph, input.size)
  for reach in reaches {
    invariant faithful.is_faithful(graph, input) and faithful.is_laid_out(graph)
    invariant copies.among(copies.block_pieces(graph)) + room <= limit

    proof blocks.blocks_only_grow_by_copies(graph, input)
    swept = sweep.skip_answered_tests(graph, input, room, :lookahead(min(reach, room)))
    proof faithful.well_formed_versions_agree(swept, input)
    graph = layout.tidy(swept)
    prove copies.among(copies.block_pieces(graph)) <= limit

    // Counting afresh gives back the room of copies that were merged again.
    room = Size.of(limit - copies.reserved_bytes(graph, input.size)) else panic("a sweep overspent")
    if room <= reach { break }
  }

  graph
}
