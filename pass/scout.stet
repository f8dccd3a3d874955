// Follows the commonest traces to find the tests that they've already answered, however long ago.
// It marks the last block that could have known each answer, so that a probe from there goes far
// enough.

import bitset { BitSet }
import ./blocks { BlockId, Side }
import ./facts { Facts }
import ./survey { Survey }
import ./traces { Trace }
import ./walk

// It follows each trace that goes somewhere new, until they add up to this many times the program's
// length.
const passes = 32

// Going back over a trace can take this many steps for each one ahead, which keeps it from being
// quadratic.
const steps_back = 4

// For each block, the furthest test that's known to need copies from there on, or else 0.
pub fn horizons(seen: Survey) -> List<BlockId> {
  var furthest = List.filled(seen.graph.size, BlockId(0)), taken = BitSet.new()
  var steps_left = passes * seen.graph.size, credit = steps_back * seen.graph.size
  for at in List.filled_by(seen.traces.size, at => at).sorted_by(at => -seen.traces[at].weight) {
    if steps_left <= 0 { break }
    steps = steps_of(seen, seen.traces[at])
    if steps.all(step => taken.has(step.number())) { continue }
    for step in steps { taken.add(step.number()) }

    steps_left -= steps.size
    var known = known_at(seen, steps[0].block)
    for count, step in steps {
      credit += steps_back
      if answers_step(seen, step, edit known) and credit > 0 {
        start = steps[latest_start(seen, steps[..count + 1], edit credit)].block
        furthest[start] = max(furthest[start], step.block)
      }
    }
  }

  furthest
}

fn steps_of(seen: Survey, followed: Trace) -> List<Side> {
  var steps = List<Side>(), id = followed.start
  loop {
    is_false = followed.takes_false_side(id)
    steps.push(Side { block: id, is_false })
    id = seen.graph[id].exit.target(is_false) else return steps
    if seen.loops.is_head[id] { return steps }
  }
}

// Finds the latest step from which a path answers the last step's test, by doubling and then
// halving.
fn latest_start(seen: Survey, steps: [Side], edit credit: Int) -> Size {
  var too_few: Size = 0, enough = steps.size
  while too_few + 1 < enough {
    count = min(2 * too_few + 1, (too_few + enough) / 2)
    if answers_last(seen, steps, steps.size - count, edit credit) {
      enough = count
    } else {
      too_few = count
    }
  }

  steps.size - enough
}

// Whether a path that's kept apart from one step on answers the last step's test.
fn answers_last(seen: Survey, steps: [Side], from: Size, edit credit: Int) -> Bool {
  met = steps[..from + 1].find_last_where(step => seen.facts[step.block] is not none) else 0
  credit -= steps.size - met
  var known = known_at(seen, steps[met].block), is_answered = false
  for step in steps[met..] { is_answered = answers_step(seen, step, edit known) }

  is_answered
}

fn known_at(seen: Survey, id: BlockId) -> Facts { seen.facts[id] else Facts.unknown() }

// Takes a step, and returns whether the facts answered the block's test.
fn answers_step(seen: Survey, step: Side, edit known: Facts) -> Bool {
  walk.take_step(seen.graph, seen.input, step, edit known) != seen.graph[step.block].exit
}
