// Plans one sweep's copies for the samples. It probes from each edge by which they enter a block
// that has other ways in, and takes the best offers that fit.

import ./blocks { BlockId }
import ./offers { Offer }
import ./plan { Plan }
import ./probe { Finding, Shape, Terms }
import ./survey { Edge, Survey, Traffic }

const min_patience = 8

// `best_rate` is the most tests that any copies were seen to save for each byte.
pub data Proposal { plan: Plan, best_rate: F64 }

type Planner {
  survey: read Survey,
  price: F64,
  room: Size,
  // For each trace, the block from which no offer has it.
  free_from: List<BlockId>,
  offered: List<Offer> = [],
  new_bytes: Int = 0,
  probes: Size = 0,
  best_rate: F64 = 0.0,
}

pub fn propose(seen: Survey, price: F64, room: Size) -> Proposal {
  var ways_in = List.filled(seen.graph.size, 0)
  for block in seen.graph { block.exit.each_target(target => ways_in[target] += 1) }

  var arriving = List.filled(seen.graph.size, Traffic())
  for at, each_trace in seen.traces { arriving[each_trace.start].push(u32(at)) }

  var planner = Planner {
    survey: seen,
    price,
    room,
    free_from: List.filled(seen.traces.size, BlockId(0)),
  }

  for at in 0..seen.graph.size {
    (id, traffic) = (BlockId(at), arriving[at].take())
    if traffic.is_empty() { continue }
    var known = copy seen.facts[id] else continue
    exit = seen.pass_through(id, edit known)
    seen.each_edge(id, exit, seen.flow(traffic, known), edge => {
      if seen.is_head[edge.target] { return }
      arriving[edge.target].extend(edge.flow.traffic)
      if ways_in[edge.target] > 1 { planner.consider(edge) }
    })
  }

  Proposal {
    plan: offers.plan_of(offers.best_within(take planner.offered, room)),
    best_rate: planner.best_rate,
  }
}

fn Planner.consider(edit self, take edge: Edge) {
  free = edge.flow.traffic.filter(at => @free_from[at] <= edge.source)
  if free.is_empty() { return }
  edge.flow = @survey.flow(free, edge.flow.facts)

  terms = Terms { price: @price, room: @room, patience: @next_patience() }
  tree = probe.explore(@survey, edge, :tree, terms)
  region = probe.explore(@survey, edge, :region, terms)
  @best_rate = max(@best_rate, max(tree.best_rate, region.best_rate))
  best = if tree.offer.profit(@price) > region.offer.profit(@price) { tree } else { region }
  if best.offer.bytes == 0 { return }

  for (traffic, block) in best.returns {
    for at in traffic { @free_from[at] = block }
  }

  @new_bytes += best.offer.bytes
  @offered.push(best.offer)
  if @new_bytes > @room {
    @offered = offers.best_within(@offered.take(), @room)
    @new_bytes = 0
  }
}

// A run of copies may have to repeat many tests before it starts to pay, but to allow for that from
// every edge would be quadratic. So every second probe goes twice as far, every fourth four times,
// and so on.
fn Planner.next_patience(edit self) -> Size {
  span = if @probes == 0 { @survey.graph.size } else { 1 << u64(@probes).trailing_zeros() }
  @probes += 1
  min_patience * span
}
