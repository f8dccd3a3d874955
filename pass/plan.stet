// Tells a sweep which paths to keep apart. Each such path has a lane, and a block gets a version
// for each lane that goes through it. This only guides what's copied: a wrong plan can waste bytes,
// but can't change what an order does.

import ./blocks { BlockId, Side }

pub type Lane = Size

// The lane of every path that isn't kept apart.
pub const common_lane = 0

// The lane that whole paths start in.
const trunk_lane = 1

pub type Plan {
  turns: Map<(Lane, Side), Lane> = Map(),
  copies: Set<(Lane, BlockId)> = Set(),
  has_whole_paths: Bool = false,
}

pub fn Plan.new() -> Plan { Plan {} }

// In this plan, a lane has a copy of every block that it reaches, up to a test where it has a turn.
pub fn Plan.for_whole_paths() -> Plan { Plan { has_whole_paths: true } }

pub fn Plan.is_empty(self) -> Bool { @turns.is_empty() }

pub fn Plan.first_lane(self) -> Lane {
  if @has_whole_paths { trunk_lane } else { common_lane }
}

// Beside whole paths, the other blocks are left as they are. To skip a test there could take a new
// jump, which the samples' path sizes don't allow for.
pub fn Plan.carries_facts(self, lane: Lane) -> Bool { not @has_whole_paths or lane != common_lane }

// Starts a lane for the paths that leave another by any of these sides.
pub fn Plan.branch_off(edit self, from: Lane, sides: [Side]) -> Lane {
  lane = trunk_lane + 1 + @turns.size
  for side in sides { @turns[(from, side)] = lane }
  lane
}

pub fn Plan.turn(self, from: Lane, side: Side) -> Lane? { @turns.get((from, side)) }

pub fn Plan.add_copy(edit self, lane: Lane, block: BlockId) { @copies.add((lane, block)) }

// A path stays in its lane, or the one that it turns into, as far as that lane has copies.
pub fn Plan.lane_after(self, from: Lane, side: Side, target: BlockId) -> Lane {
  if @is_empty() { return common_lane }
  lane = @turn(from, side) else from
  if @has_whole_paths {
    has_ended = lane == from and @turns.has((from, Side { ..side, is_false: not side.is_false }))
    return if has_ended { common_lane } else { lane }
  }

  if @copies.has((lane, target)) { lane } else { common_lane }
}
