// Plans a copy of each sample's whole path, for code without loops. No other path joins such a
// copy, so it skips every test that it has answered, and takes no more than the sample's path size.

import ../bytecode { Instruction }
import ../samples { Sample }
import ./blocks { Block, Exit, Side }
import ./facts { Facts }
import ./faithful { is_well_formed }
import ./plan { Plan }
import ./traces { Route }
import ./walk

pub fn has_answered_test(graph: [Block], input: [Instruction], sample: Sample) -> Bool {
  proved require is_well_formed(graph, input)

  var is_found = false
  follow_alone(graph, input, sample, (side, exit) => {
    if exit != graph[side.block].exit { is_found = true }
  })

  is_found
}

// Returns none if the paths have over `limit` bytes, without their jumps or what they share.
pub fn plan_within(
  graph: [Block],
  input: [Instruction],
  orders: [Sample],
  routes: [Route],
  limit: Size,
) -> Plan? {
  proved require is_well_formed(graph, input)

  var planned = Plan.for_whole_paths(), bytes = 0
  for route in routes {
    var lane = planned.first_lane(), is_shared = true
    follow_alone(graph, input, orders[route.position], (side, exit) => {
      block = graph[side.block]
      if not is_shared {
        bytes += if exit is :jump(_) { Int(block.body_size) } else { block.byte_size() }
      }

      if exit is not :test(_, _, _) { return }
      taken = planned.turn(lane, side)
      is_shared = taken is not none
      lane = taken else planned.branch_off(lane, [side])
    })

    if bytes > limit { return none }
  }

  planned
}

// Calls visit with the side by which a sample leaves each block, and the exit that the block has
// for a path that no other joins.
fn follow_alone(graph: [Block], input: [Instruction], sample: Sample, visit: fn(Side, Exit)) {
  proved require is_well_formed(graph, input)

  var known = Facts.unknown()
  traces.follow(graph, input, sample, side => {
    visit(side, walk.take_step(graph, input, side, edit known))
  })
}
