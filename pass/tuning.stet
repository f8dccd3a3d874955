// Spends the room on the samples, in rounds. Each takes the copies that pay at some price, in tests
// for each byte, and the next has a lower one. So the best copies come first, wherever they are.
// If a sample still takes an answered test, their whole paths are copied instead, where those fit.

import ../bytecode { Instruction }
import ../samples { Sample }
import ./blocks { Block }
import ./copies { can_flatten, fits_limit, is_within }
import ./faithful
import ./guide { Guide }
import ./layout
import ./loops { Loops }
import ./planner
import ./survey { Survey }
import ./sweep
import ./traces { Route }
import ./whole_paths

// Each round's price is this share of the last. With a smaller one, middling copies crowd out good
// ones.
const price_step = 0.7

// About 20 is usual. This is enough for counts that are as far apart as they can be.
const max_rounds = 100

// The most that the rounds may leave in the code, by two of the counts in copies.stet.
type Budget { max_copied: Size, max_charged: Int }

type Balance = spare(Int) | over(Int)

// The result has at most `limit` copied bytes. Its reserved bytes can be about twice that, since a
// long run of copies needs few of its jumps, so those are held only to the format's `ceiling`.
pub fn spend_on_samples(
  graph: [Block],
  input: [Instruction],
  orders: [Sample],
  limit: Size,
  ceiling: Size,
) -> List<Block> {
  proved require is_within(graph, input, ceiling), fits_limit(graph, input, 0), limit <= ceiling
  claim is_within(result, input, ceiling) and fits_limit(result, input, limit)

  routes = traces.routes_of(graph, input, orders)
  greedy = spend_in_rounds(graph, input, orders, routes, limit, ceiling)
  if not Loops.of(graph).list.is_empty() { return greedy }
  if not routes.any(route => whole_paths.has_answered_test(greedy, input, orders[route.position])) {
    return greedy
  }

  tree = whole_paths.tree_within(graph, input, orders, routes, limit) else return greedy
  whole = with_copies(graph, input, :whole_paths(tree), ceiling)
  if fits_limit(whole, input, limit) { whole } else { greedy }
}

fn spend_in_rounds(
  take graph: List<Block>,
  input: [Instruction],
  orders: [Sample],
  routes: [Route],
  limit: Size,
  ceiling: Size,
) -> List<Block> {
  proved require is_within(graph, input, ceiling), fits_limit(graph, input, 0), limit <= ceiling
  claim is_within(result, input, ceiling) and fits_limit(result, input, limit)

  budget = Budget.of(graph, input, limit)

  // Nothing pays in the first round, which only finds the price to start from.
  var price = F64.max_value(), room: Int = limit
  for _ in 0..max_rounds {
    invariant is_within(graph, input, ceiling) and fits_limit(graph, input, limit)
    invariant room <= limit

    // The last few bytes of a large limit aren't worth more rounds.
    if room <= limit / 1000 { break }
    proposal = planner.propose(Survey.of(graph, input, orders, routes), price, room)
    if proposal.best_rate == 0.0 { break }
    price = price_step * min(price, proposal.best_rate)
    if proposal.plan.is_empty() { continue }

    tidied = with_copies(graph, input, :plan(take proposal.plan), ceiling)

    // The plan only guessed which jumps would be left off. If it was over, the next has that much
    // less.
    match budget.balance(tidied, input) {
      :spare(bytes) => (graph, room) = (tidied, bytes)
      :over(bytes) => room -= bytes
    }
  }

  graph
}

// The rounds are charged for new jumps that stand in for tests, as their plans are. If those were
// free, the last few bytes would never run out, and would take a round for each jump.
fn Budget.of(start: [Block], input: [Instruction], limit: Size) -> Budget {
  proved require can_flatten(start, input)

  proof blocks.blocks_only_grow_by_copies(start, input)
  already_charged = copies.charged_bytes(blocks.flatten(start, input), input.size)
  Budget { max_copied: limit, max_charged: already_charged + limit }
}

// Goes by whichever count leaves less.
fn Budget.balance(self, graph: [Block], input: [Instruction]) -> Balance {
  proved require can_flatten(graph, input)
  claim if result is :spare(_) { fits_limit(graph, input, @max_copied) }

  proof blocks.blocks_only_grow_by_copies(graph, input)
  output = blocks.flatten(graph, input)
  spare = min(
    @max_copied - copies.copied_bytes(output, input),
    @max_charged - copies.charged_bytes(output, input.size),
  )

  if spare >= 0 { :spare(spare) } else { :over(-spare) }
}

fn with_copies(graph: [Block], input: [Instruction], guide: Guide, ceiling: Size) -> List<Block> {
  proved require is_within(graph, input, ceiling)
  claim is_within(result, input, ceiling)

  spare = ceiling - copies.reserved_bytes(graph, input.size)
  proof blocks.blocks_only_grow_by_copies(graph, input)
  swept = sweep.skip_answered_tests(graph, input, spare, guide)
  proof faithful.well_formed_versions_agree(swept, input)
  layout.tidy(swept)
}
