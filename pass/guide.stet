// Tells a sweep which paths to keep apart. A wrong guide can waste bytes or leave a test in place,
// but can't change what an order does.

import ../bytecode { Instruction }
import ./blocks { Block, BlockId, Side }
import ./faithful
import ./lookahead { Lookahead }
import ./loops { Loops }
import ./plan { Lane, Plan, common_lane }
import ./whole_paths { PathTree, trunk_lane }

// How many bytes ahead to look.
pub type Reach = Int where 0 <= it <= bytecode.max_code_size

pub type Guide =
  | lookahead(Reach)       // The paths that give different answers to a test within reach.
  | plan(Plan)             // The stretches of the samples' paths that a round has chosen.
  | whole_paths(PathTree)  // Each sample's path, from the start of the code to its end.

// The tests whose answers keep paths apart. The other two guides do that by lanes alone.
pub fn Guide.questions(self, graph: [Block], input: [Instruction], found: Loops) -> Lookahead {
  proved require faithful.is_well_formed(graph, input), found.is_head.size == graph.size
  claim result.covers(0, graph.size)
  claim never panics

  match self {
    :lookahead(reach) => Lookahead.of(graph, input, found, reach)
    :plan(_) | :whole_paths(_) => Lookahead.empty(graph)
  }
}

pub fn Guide.first_lane(self) -> Lane {
  match self {
    :lookahead(_) | :plan(_) => common_lane
    :whole_paths(_) => trunk_lane
  }
}

// The lane that a path is in when it has left a block by one side, and comes to the target.
pub fn Guide.lane_after(self, from: Lane, side: Side, target: BlockId) -> Lane {
  match self {
    :lookahead(_) => common_lane
    :plan(planned) => planned.lane_after(from, side, target)
    :whole_paths(tree) => tree.lane_after(from, side)
  }
}

// Beside whole paths, the other blocks are left as they are. To skip a test there could take a new
// jump, which the samples' path sizes don't allow for.
pub fn Guide.carries_facts(self, lane: Lane) -> Bool {
  self is not :whole_paths(_) or lane != common_lane
}
