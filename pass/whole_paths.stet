// Plans a copy of each sample's whole path, for code without loops. No other path joins such a
// copy, so it skips every test that it has answered, and takes no more than the sample's path size.

import ../bytecode { Instruction }
import ../samples { Sample }
import ./blocks { Block, Exit, Side, statement_at }
import ./facts { Facts }
import ./plan { Plan }
import ./sweep
import ./traces { Route }

pub fn has_answered_test(graph: [Block], input: [Instruction], sample: Sample) -> Bool {
  var is_found = false
  follow_alone(graph, input, sample, (side, exit) => {
    if exit != graph[side.block].exit { is_found = true }
  })

  is_found
}

// Returns none if the paths have over `limit` bytes, without their jumps or what they share.
pub fn plan_within(
  graph: [Block],
  input: [Instruction],
  orders: [Sample],
  routes: [Route],
  limit: Size,
) -> Plan? {
  var planned = Plan.for_whole_paths(), bytes = 0
  for route in routes {
    var lane = planned.first_lane(), is_shared = true
    follow_alone(graph, input, orders[route.position], (side, exit) => {
      block = graph[side.block]
      if not is_shared {
        bytes += if exit is :jump(_) { Int(block.body_size) } else { block.byte_size() }
      }

      if exit is not :test(_, _, _) { return }
      taken = planned.turn(lane, side)
      is_shared = taken is not none
      lane = taken else planned.branch_off(lane, [side])
    })

    if bytes > limit { return none }
  }

  planned
}

// Calls visit with the side by which a sample leaves each block, and the exit that the block has
// for a path that no other joins.
fn follow_alone(graph: [Block], input: [Instruction], sample: Sample, visit: fn(Side, Exit)) {
  var known = Facts.unknown()
  traces.follow(graph, input, sample, side => {
    for at in graph[side.block].start..graph[side.block].end {
      known.apply(statement_at(input, at))
    }

    exit = sweep.settled(graph[side.block].exit, known)
    if exit is :test(condition, _, _) { known.assume(condition, not side.is_false) }
    visit(side, exit)
  })
}
