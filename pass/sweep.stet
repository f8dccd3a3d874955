// Goes through the blocks in order, carrying facts along each edge, and builds new blocks in which
// a path skips the tests that it has already answered.

import ../bytecode { Instruction }
import ./blocks { Block, BlockId, Exit, statement_at }
import ./facts { Facts }
import ./loops { Loop, Loops }

// An edge is followed past this many blocks, and then travels on with the others that get there.
// Otherwise a long run of answered tests would be quadratic, and an empty loop would never end.
const max_skips = 256

// One way out of a new block. Only a test has a false side.
type Edge { source: BlockId, is_false_side: Bool = false }

// Edges that lead to one block, and what's known on all of them.
type Arrival { edges: List<Edge>, facts: Facts }

type Sweep {
  input: [Instruction],
  graph: [Block],
  is_head: [Bool],
  // For each block that's still to be visited, the paths that have reached it.
  arrivals: List<List<Arrival>>,
  // For each loop head that has been visited, its one new block.
  new_heads: Map<BlockId, BlockId> = Map(),
  output: List<Block> = [],
}

// The result has to be tidied before it's flattened or swept again.
pub fn skip_answered_tests(graph: [Block], input: [Instruction]) -> List<Block> {
  found = Loops.of(graph)
  var sweep = Sweep {
    input,
    graph,
    is_head: found.is_head,
    arrivals: List.filled(graph.size, List<Arrival>()),
  }

  sweep.arrivals[0].push(Arrival { edges: [], facts: Facts.unknown() })

  var next: Size = 0
  for each_loop in found.list {
    for id in next..each_loop.first { sweep.visit(BlockId(id)) }

    sweep.visit_loop(each_loop)
    next = each_loop.last + 1
  }

  for id in next..graph.size { sweep.visit(BlockId(id)) }

  sweep.output
}

fn Sweep.visit(edit self, id: BlockId) {
  arrival = merged(@arrivals[id].take()) else return
  @add_block(id, arrival)
}

// A head is built before the edges that lead back to it are seen. So it can only assume what held
// on every way into the loop, about registers that the loop never changes.
fn Sweep.visit_loop(edit self, visited: Loop) {
  var lasting = @facts_on_entry(visited) else return
  for register in visited.changed_registers(@graph, @input) { lasting.forget(register) }

  for at in visited.first..=visited.last {
    id = BlockId(at)
    if @is_head[id] {
      @new_heads[id] = BlockId(@output.size)
      edges = @arrivals[id].take().flat_map(arrival => arrival.edges)
      @add_block(id, Arrival { edges, facts: lasting })
    } else {
      @visit(id)
    }
  }
}

// Returns none if no path enters the loop.
fn Sweep.facts_on_entry(self, entered: Loop) -> Facts? {
  waiting = @arrivals[entered.first..=entered.last].flat_map(arrivals => arrivals)
  (try merged(waiting)).facts
}

fn merged(take arrivals: List<Arrival>) -> Arrival? {
  var all = try arrivals.pop()
  for arrival in arrivals { all.absorb(arrival) }

  all
}

fn Arrival.absorb(edit self, other: Arrival) {
  @edges.extend(other.edges)
  @facts = @facts.joined(other.facts)
}

fn Sweep.add_block(edit self, id: BlockId, take arrival: Arrival) {
  block = @graph[id]
  var known = take arrival.facts
  for at in block.start..block.end { known.apply(statement_at(@input, at)) }

  exit = settled(block.exit, known)
  source = BlockId(@output.size)
  @output.push(Block { ..block, exit })
  for edge in arrival.edges { @connect(edge, source) }

  @leave(id, source, known)
}

// Sends a new block's paths on. Until they're connected, its exit still names the old blocks.
fn Sweep.leave(edit self, current: BlockId, source: BlockId, take known: Facts) {
  match @output[source].exit {
    // This edge has no instruction, so it can't be pointed anywhere else.
    :fall(target) => @arrivals[target].push(Arrival { edges: [Edge { source }], facts: known })
    :jump(target) => @send(current, Edge { source }, target, known)
    :test(condition, if_true, if_false) => {
      var when_true = copy known
      when_true.assume(condition, true)
      known.assume(condition, false)
      @send(current, Edge { source }, if_true, when_true)
      @send(current, Edge { source, is_false_side: true }, if_false, known)
    }
    :stop | :end => {}
  }
}

fn Sweep.send(edit self, current: BlockId, edge: Edge, target: BlockId, take known: Facts) {
  landing = @landing(current, target, known)
  if landing > current {
    @arrivals[landing].push(Arrival { edges: [edge], facts: known })
  } else {
    @connect(edge, @new_heads.get(landing) else panic("a head is built before its loop"))
  }
}

// Follows an edge past jumps and answered tests that have no statements before them, which takes no
// copying. Of the blocks that have been visited, it can only land on a head, since the others were
// built on facts that this path may not share.
fn Sweep.landing(self, current: BlockId, target: BlockId, known: Facts) -> BlockId {
  var landing = target, at = target
  for _ in 0..max_skips {
    if @graph[at].has_body() { break }
    :jump(next) = settled(@graph[at].exit, known) else break
    at = next
    if at > current or @is_head[at] { landing = at }
  }

  landing
}

// Turns a test into a jump if the facts force its result. No test is skipped in any other way.
fn settled(exit: Exit, known: Facts) -> Exit {
  :test(condition, if_true, if_false) = exit else return exit
  answer = known.answer(condition) else return exit
  :jump(if answer { if_true } else { if_false })
}

fn Sweep.connect(edit self, edge: Edge, target: BlockId) {
  edit exit = @output[edge.source].exit
  exit = match exit {
    :test(condition, if_true, _) if edge.is_false_side => :test(condition, if_true, target)
    :test(condition, _, if_false) => :test(condition, target, if_false)
    else => exit.redirected(_ => target)
  }
}
