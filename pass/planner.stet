// Plans one sweep's copies for the samples. It probes from each edge by which they enter a block
// that has other ways in, and takes the best offers that fit.

import ../bytecode
import ./blocks { BlockId }
import ./facts { Facts }
import ./lookahead { Lookahead, Question }
import ./offers { Offer }
import ./plan { Plan }
import ./probe { Finding, Terms }
import ./scout
import ./survey { Edge, Survey, Traffic }
import ./walk

// Every probe may go this many blocks before it has to pay its way.
const min_patience = 8

// `best_rate` is the most tests that any copies were seen to save for each byte.
pub data Proposal { plan: Plan, best_rate: F64 }

type Planner {
  survey: read Survey,
  horizons: List<BlockId>,
  price: F64,
  room: Size,
  // For each trace, the block from which no offer has it.
  free_from: List<BlockId>,
  offered: List<Offer> = [],
  new_bytes: Int = 0,
  probes: Size = 0,
  best_rate: F64 = 0.0,
}

pub fn propose(seen: Survey, price: F64, room: Size) -> Proposal {
  proved require room <= bytecode.max_code_size

  var starting = List.filled(seen.graph.size, Traffic())
  for at, each_trace in seen.traces { starting[each_trace.start].push(u32(at)) }

  ahead = Lookahead.of(seen.graph, seen.input, seen.loops, room)
  var arriving = List.filled(seen.graph.size, List<Edge>())
  var planner = Planner {
    survey: seen,
    horizons: scout.horizons(seen),
    price,
    room,
    free_from: List.filled(seen.traces.size, BlockId(0)),
  }

  for at in 0..seen.graph.size {
    (id, edges) = (BlockId(at), arriving[at].take())
    traffic = starting[id] + edges.flat_map(edge => edge.flow.traffic)
    if traffic.is_empty() { continue }
    if seen.facts[id] is not none {
      for _, alike in planner.grouped(edges, ahead.at(id)) { planner.consider(alike) }
    }

    var known = copy (seen.facts[id] else edges[0].flow.facts)
    exit = walk.pass_through(seen.graph[id], seen.input, edit known)
    seen.each_edge(id, exit, seen.flow(traffic, known), edge => {
      if not seen.loops.is_head[edge.target] { arriving[edge.target].push(edge) }
    })
  }

  Proposal {
    plan: offers.plan_of(offers.best_within(take planner.offered, room)),
    best_rate: planner.best_rate,
  }
}

// Groups edges by the nearest question that they answer, without the traces that an offer has.
fn Planner.grouped(
  self,
  take edges: List<Edge>,
  questions: [Question],
) -> Map<(Size, Bool)?, List<Edge>> {
  var groups = Map<(Size, Bool)?, List<Edge>>()
  for edge in take edges {
    free = edge.flow.traffic.filter(at => @free_from[at] <= edge.side.block)
    if free.is_empty() { continue }
    answer = nearest_answer(edge.flow.facts, questions)
    groups.get_or_insert(answer, [])
      .push(Edge { ..edge, flow: @survey.flow(free, edge.flow.facts) })
  }

  groups
}

fn nearest_answer(known: Facts, questions: [Question]) -> (Size, Bool)? {
  for at, question in questions {
    if known.answer(question.condition) is some(answer) { return (at, answer) }
  }

  none
}

// Edges that share their copies pay for them once, but each may skip more with its own.
fn Planner.consider(edit self, alike: [Edge]) {
  if alike.size > 1 {
    together = @explore(alike)
    profit = together.offer.profit(@price)
    if profit > 0.0 and profit > alike.sum(edge => @explore([edge]).offer.profit(@price)) {
      @accept(together)
      return
    }
  }

  for edge in alike { @accept(@explore([edge])) }
}

fn Planner.explore(edit self, edges: [Edge]) -> Finding {
  horizon = edges.map(edge => @horizons[edge.side.block]).max() else 0
  terms = Terms { price: @price, room: @room, patience: @next_patience(), horizon }
  region = probe.explore(@survey, edges, :region, terms)
  @best_rate = max(@best_rate, region.best_rate)
  if not region.has_forked { return region }

  tree = probe.explore(@survey, edges, :tree, terms)
  @best_rate = max(@best_rate, tree.best_rate)
  if tree.offer.profit(@price) > region.offer.profit(@price) { tree } else { region }
}

fn Planner.accept(edit self, take found: Finding) {
  if found.offer.bytes == 0 { return }
  for (traffic, block) in found.returns {
    for at in traffic { @free_from[at] = block }
  }

  // The worst offers are dropped from time to time, to keep memory in proportion to the room.
  @new_bytes += found.offer.bytes
  @offered.push(found.offer)
  if @new_bytes > @room {
    @offered = offers.best_within(@offered.take(), @room)
    @new_bytes = 0
  }
}

// A run of copies may have to repeat many tests before it starts to pay, but to allow for that from
// every edge would be quadratic. So every second probe goes twice as far, every fourth four times,
// and so on.
fn Planner.next_patience(edit self) -> Size {
  span = if @probes == 0 { @survey.graph.size } else { 1 << u64(@probes).trailing_zeros() }
  @probes += 1
  min_patience + 2 * span
}
