// The copies that one round has chosen for the samples. Each path that's kept apart has a lane, and
// a sweep gives a block a version for each lane that goes through it.

import ./blocks { BlockId, Side }

pub type Lane = Size

// The lane of every path that isn't kept apart.
pub const common_lane = 0

pub type Plan { turns: Map<(Lane, Side), Lane> = Map(), copies: Set<(Lane, BlockId)> = Set() }

pub fn Plan.new() -> Plan { Plan {} }

pub fn Plan.is_empty(self) -> Bool { @turns.is_empty() }

// Starts a lane for the paths that leave another by any of these sides.
pub fn Plan.branch_off(edit self, from: Lane, sides: [Side]) -> Lane {
  lane = common_lane + 1 + @turns.size
  for side in sides { @turns[(from, side)] = lane }
  lane
}

pub fn Plan.add_copy(edit self, lane: Lane, block: BlockId) { @copies.add((lane, block)) }

// A path stays in its lane, or the one that it turns into, as far as that lane has copies.
pub fn Plan.lane_after(self, from: Lane, side: Side, target: BlockId) -> Lane {
  lane = @turns.get((from, side)) else from
  if @copies.has((lane, target)) { lane } else { common_lane }
}
