// What there is to go on in choosing copies for the samples: their traces, and what each block
// knows as it is.

import ../bytecode { Instruction }
import ../samples { Sample }
import ./blocks { Block, BlockId, Exit, Side }
import ./faithful { is_well_formed }
import ./facts { Facts }
import ./loops { Loops }
import ./traces { Route, Trace }
import ./walk

// The positions of some traces in a survey's list.
pub type Traffic = List<u32>

pub type Survey {
  pub readonly graph: [Block],
  pub readonly input: [Instruction],
  pub readonly loops: Loops,
  pub readonly traces: List<Trace>,
  // What's known at the first block, at each head and wherever paths meet. Any other block knows
  // what its one way in does, which could take kilobytes to keep.
  pub readonly facts: List<Facts?>,
}
  claim is_well_formed(@graph, @input) and @loops.cover(@graph, @graph.size)

pub fn Survey.of(
  graph: [Block],
  input: [Instruction],
  orders: [Sample],
  routes: [Route],
) -> Survey {
  proved require is_well_formed(graph, input)

  found = Loops.of(graph)
  var survey = Survey {
    graph,
    input,
    loops: found,
    traces: traces.record(graph, input, found.is_head, orders, routes),
    facts: List<Facts?>.filled(graph.size, none),
  }

  survey.find_facts()
  survey
}

// This is a guess at what a sweep will know, which takes each loop to be entered at its top.
fn Survey.find_facts(edit self) {
  var ways_in = List.filled(@graph.size, 0)
  for block in @graph { block.exit.each_target(target => ways_in[target] += 1) }

  @facts[0] = Facts.unknown()
  var lasting = Facts.unknown(), loops_entered: Size = 0
  for id in 0..@graph.size {
    if @loops.list.get(loops_entered) is some(entered) and entered.first == id {
      loops_entered += 1
      lasting = @facts[id] else Facts.unknown()
      for register in entered.changed_registers(@graph, @input) { lasting.forget(register) }
    }

    if @loops.is_head[id] { @facts[id] = lasting }
    var known = @facts[id].take() else continue
    if id == 0 or @loops.is_head[id] or ways_in[id] > 1 { @facts[id] = known }
    exit = walk.pass_through(@graph[id], @input, edit known)
    for is_false in [false, true] {
      target = exit.target(is_false) else continue
      if target <= id { continue }
      var sent = copy known
      walk.leave_by(exit, is_false, edit sent)
      @facts[target] = if @facts[target] is some(others) { others.joined(sent) } else { sent }
    }
  }
}

// The traffic that leaves a block by one side, and where it goes. It's a fork if some of the
// block's traffic took the other side.
pub data Edge { side: Side, exit: Exit, is_fork: Bool, target: BlockId, flow: Flow }

// Calls visit with each side of a block's exit that some of the traffic takes.
pub fn Survey.each_edge(self, source: BlockId, exit: Exit, take flow: Flow, visit: fn(take Edge)) {
  turning = if exit is :test(_, _, _) {
    flow.traffic.count(at => @traces[at].takes_false_side(source))
  } else {
    0
  }

  if turning == 0 or turning == flow.traffic.size {
    is_false = turning > 0
    target = exit.target(is_false) else return
    walk.leave_by(exit, is_false, edit flow.facts)
    visit(Edge { side: Side { block: source, is_false }, exit, is_fork: false, target, flow })
    return
  }

  for is_false in [false, true] {
    target = exit.target(is_false) else continue
    traffic = flow.traffic.filter(at => @traces[at].takes_false_side(source) == is_false)
    var part = @flow(traffic, flow.facts)
    walk.leave_by(exit, is_false, edit part.facts)
    visit(Edge { side: Side { block: source, is_false }, exit, is_fork: true, target, flow: part })
  }
}

// Some traces that are at one place, how many orders they stand for, and what's known on them all.
pub data Flow { traffic: Traffic, weight: F64, facts: Facts }

// The traces that weren't kept may be like several that were, but none is just like a single one.
pub fn Survey.flow(self, take traffic: Traffic, take known: Facts) -> Flow {
  weight = if traffic is [only] {
    @traces[only].count
  } else {
    traffic.sum(at => @traces[at].weight)
  }

  Flow { traffic, weight, facts: known }
}

// Returns one edge that stands for several into the same block.
pub fn Survey.merged(self, take edges: List<Edge>) -> Edge {
  var all = edges.swap_remove(0)
  if edges.is_empty() { return all }

  for edge in edges {
    all.flow.traffic.extend(edge.flow.traffic)
    all.flow.facts = all.flow.facts.joined(edge.flow.facts)

    // The layout puts a block after one that falls into it, or else after one that jumps to it.
    if edge.exit is :fall(_) or all.exit is :test(_, _, _) { all.exit = edge.exit }
  }

  all.flow = @flow(take all.flow.traffic, take all.flow.facts)
  all
}
