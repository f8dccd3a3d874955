// Spends the room on the samples, in rounds. Each takes the copies that pay at some price, in tests
// for each byte, and the next has a lower one. So the best copies come first, wherever they are.
// If a sample still takes an answered test, their whole paths are copied instead, where those fit.

import ../bytecode { Instruction }
import ../samples { Sample }
import ./blocks { Block }
import ./copies { is_within }
import ./faithful
import ./guide { Guide }
import ./layout
import ./loops { Loops }
import ./planner
import ./survey { Survey }
import ./sweep
import ./traces { Route }
import ./whole_paths

// Each round's price is this share of the last. With a smaller one, middling copies crowd out good
// ones.
const price_step = 0.7

// About 20 is usual. This is enough for counts that are as far apart as they can be.
const max_rounds = 100

// The result's copies take at most `limit` bytes once it's flattened, and `ceiling` as blocks. The
// two differ by the jumps that are left off, which are about half of a long run of copies.
pub fn spend_on_samples(
  graph: [Block],
  input: [Instruction],
  orders: [Sample],
  limit: Size,
  ceiling: Size,
) -> List<Block> {
  proved require is_within(graph, input, ceiling), bytes_copied(graph, input) == 0, limit <= ceiling
  claim is_within(result, input, ceiling) and bytes_copied(result, input) <= limit

  routes = traces.routes_of(graph, input, orders)
  greedy = spend_in_rounds(graph, input, orders, routes, limit, ceiling)
  if not Loops.of(graph).list.is_empty() { return greedy }
  if not routes.any(route => whole_paths.has_answered_test(greedy, input, orders[route.position])) {
    return greedy
  }

  tree = whole_paths.tree_within(graph, input, orders, routes, limit) else return greedy
  whole = with_copies(graph, input, :whole_paths(tree), ceiling)
  if bytes_copied(whole, input) <= limit { whole } else { greedy }
}

fn spend_in_rounds(
  take graph: List<Block>,
  input: [Instruction],
  orders: [Sample],
  routes: [Route],
  limit: Size,
  ceiling: Size,
) -> List<Block> {
  proved require is_within(graph, input, ceiling), bytes_copied(graph, input) == 0, limit <= ceiling
  claim is_within(result, input, ceiling) and bytes_copied(result, input) <= limit

  budget = limit + bytes_spent(graph, input)

  // Nothing pays in the first round, which only finds the price to start from.
  var price = F64.max_value(), room: Int = limit
  for _ in 0..max_rounds {
    invariant is_within(graph, input, ceiling) and bytes_copied(graph, input) <= limit
    invariant room <= limit

    // The last few bytes of a large limit aren't worth more rounds.
    if room <= limit / 1000 { break }
    proposal = planner.propose(Survey.of(graph, input, orders, routes), price, room)
    if proposal.best_rate == 0.0 { break }
    price = price_step * min(price, proposal.best_rate)
    if proposal.plan.is_empty() { continue }

    tidied = with_copies(graph, input, :plan(take proposal.plan), ceiling)

    // The plan only guessed which jumps would be left off. If it was over, the next has that much
    // less.
    left = min(budget - bytes_spent(tidied, input), limit - bytes_copied(tidied, input))
    if left >= 0 { (graph, room) = (tidied, left) } else { room += left }
  }

  graph
}

fn with_copies(graph: [Block], input: [Instruction], guide: Guide, ceiling: Size) -> List<Block> {
  proved require is_within(graph, input, ceiling)
  claim is_within(result, input, ceiling)

  spare = ceiling - copies.in_blocks(graph, input.size)
  proof blocks.blocks_only_grow_by_copies(graph, input)
  swept = sweep.skip_answered_tests(graph, input, spare, guide)
  proof faithful.well_formed_versions_agree(swept, input)
  layout.tidy(swept)
}

// The rounds pay for jumps that stand in for tests, as their plans do. If those were free, the last
// few bytes would never run out, and would take a round for each jump.
fn bytes_spent(graph: [Block], input: [Instruction]) -> Size {
  proved require is_within(graph, input, copies.among(copies.block_pieces(graph)))

  proof blocks.blocks_only_grow_by_copies(graph, input)
  copies.with_stand_ins(blocks.flatten(graph, input), input.size)
}

pub fn bytes_copied(graph: [Block], input: [Instruction]) -> Size {
  spec in_blocks = copies.among(copies.block_pieces(graph))
  proved require is_within(graph, input, in_blocks)
  claim result <= in_blocks
  claim never panics

  proof blocks.blocks_only_grow_by_copies(graph, input)
  copies.in_program(blocks.flatten(graph, input), input)
}
