// Spends the room on the samples, in rounds. Each takes the copies that pay at some price, in tests
// for each byte, and the next has a lower one. So the best copies come first, wherever they are.

import ../bytecode { Instruction }
import ../samples { Sample }
import ./blocks { Block }
import ./copies { is_within }
import ./faithful
import ./layout
import ./planner
import ./survey { Survey }
import ./sweep
import ./traces

// Each round's price is this share of the last. With a smaller one, middling copies crowd out good
// ones.
const price_step = 0.7

// About 20 is usual. This is enough for counts that are as far apart as they can be.
const max_rounds = 100

// The result's copies take at most `limit` bytes once it's flattened, and `ceiling` as blocks. The
// two differ by the jumps that are left off, which are about half of a long run of copies.
pub fn spend_on_samples(
  take graph: List<Block>,
  input: [Instruction],
  orders: [Sample],
  limit: Size,
  ceiling: Size,
) -> List<Block> {
  proved require is_within(graph, input, 0), is_within(graph, input, ceiling), limit <= ceiling
  claim is_within(result, input, ceiling) and bytes_copied(result, input) <= limit

  routes = traces.routes_of(graph, input, orders)

  // Nothing pays in the first round, which only finds the price to start from.
  var price = F64.max_value(), room: Int = limit
  for _ in 0..max_rounds {
    invariant is_within(graph, input, ceiling) and bytes_copied(graph, input) <= limit
    invariant room <= limit

    // The last few bytes of a large limit aren't worth more rounds.
    if room <= limit / 1000 { break }
    proposal = planner.propose(Survey.of(graph, input, orders, routes), price, room)
    if proposal.best_rate == 0.0 { break }
    price = price_step * min(price, proposal.best_rate)
    if proposal.plan.is_empty() { continue }

    spare = ceiling - copies.in_blocks(graph, input.size)
    proof blocks.blocks_only_grow_by_copies(graph, input)
    swept = sweep.skip_answered_tests(graph, input, spare, 0, proposal.plan)
    proof faithful.well_formed_versions_agree(swept, input)
    tidied = layout.tidy(swept)

    // The plan only guessed which jumps would be left off. If it was over, the next has that much
    // less.
    left = limit - bytes_copied(tidied, input)
    if left >= 0 { (graph, room) = (tidied, left) } else { room += left }
  }

  graph
}

pub fn bytes_copied(graph: [Block], input: [Instruction]) -> Size {
  spec in_blocks = copies.among(copies.block_pieces(graph))
  proved require is_within(graph, input, in_blocks)
  claim result <= in_blocks
  claim never panics

  proof blocks.blocks_only_grow_by_copies(graph, input)
  copies.in_program(blocks.flatten(graph, input), input)
}
