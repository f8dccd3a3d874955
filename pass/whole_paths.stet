// Plans a copy of each sample's whole path, for code without loops. No other path joins such a
// copy, so it skips every test that it has answered, and takes no more than the sample's path size.

import ../bytecode { Instruction }
import ../samples { Sample }
import ./blocks { Block, Exit, Side }
import ./facts { Facts }
import ./faithful { is_well_formed }
import ./plan { Lane, common_lane }
import ./traces { Route }
import ./walk

// The lane that all of the paths start in.
pub const trunk_lane = common_lane + 1

// The samples' paths, which share a lane until they part. Each side that a sample takes, of a test
// that its path hasn't answered, starts a new lane.
pub type PathTree { branches: Map<(Lane, Side), Lane> = Map() }

// A path leaves the tree where it goes a way that no sample does.
pub fn PathTree.lane_after(self, from: Lane, side: Side) -> Lane {
  if @branches.get((from, side)) is some(lane) { return lane }

  other_side = Side { ..side, is_false: not side.is_false }
  if @branches.has((from, other_side)) { common_lane } else { from }
}

pub fn has_answered_test(graph: [Block], input: [Instruction], sample: Sample) -> Bool {
  proved require is_well_formed(graph, input)

  var is_found = false
  follow_alone(graph, input, sample, (side, exit) => {
    if exit != graph[side.block].exit { is_found = true }
  })

  is_found
}

// Returns none if the paths have over `limit` bytes, without their jumps or what they share.
pub fn tree_within(
  graph: [Block],
  input: [Instruction],
  orders: [Sample],
  routes: [Route],
  limit: Size,
) -> PathTree? {
  proved require is_well_formed(graph, input)

  var tree = PathTree {}, bytes = 0
  for route in routes {
    var lane: Lane = trunk_lane, is_shared = true
    follow_alone(graph, input, orders[route.position], (side, exit) => {
      block = graph[side.block]
      if not is_shared {
        bytes += if exit is :jump(_) { Int(block.body_size) } else { block.byte_size() }
      }

      if exit is not :test(_, _, _) { return }
      new_lane = trunk_lane + 1 + tree.branches.size
      lane = tree.branches.get_or_insert((lane, side), new_lane)
      is_shared = lane != new_lane
    })

    if bytes > limit { return none }
  }

  tree
}

// Calls visit with the side by which a sample leaves each block, and the exit that the block has
// for a path that no other joins.
fn follow_alone(graph: [Block], input: [Instruction], sample: Sample, visit: fn(Side, Exit)) {
  proved require is_well_formed(graph, input)

  var known = Facts.unknown()
  traces.follow(graph, input, sample, side => {
    visit(side, walk.take_step(graph, input, side, edit known))
  })
}
