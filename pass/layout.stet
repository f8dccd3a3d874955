// Tidies the blocks after a sweep: merges versions that came out the same, drops those that can't
// be reached, and puts the rest in an order that needs few jumps.

import ./blocks { Block, BlockId }

pub fn tidy(take graph: List<Block>) -> List<Block> {
  merge_equal_versions(edit graph)
  order = arrange(graph)

  var new_ids = List.filled(graph.size, BlockId(0))
  for new_id, id in order { new_ids[id] = BlockId(new_id) }

  order.map(id => Block { ..graph[id], exit: graph[id].exit.redirected(target => new_ids[target]) })
}

// Points each exit at the last of its target's equal versions, and past blocks that only jump.
// Versions that fall into the same block are equal, so afterward at most one block that can be
// reached falls into each. That's why no path ever needs an extra jump.
fn merge_equal_versions(edit graph: [Block]) {
  var kept = Map<Block, BlockId>()
  var fall_targets = List.filled_by(graph.size, id => BlockId(id)), jump_targets = copy fall_targets
  for id in reverse 0..graph.size {
    edit block = graph[id]
    block.exit = match block.exit {
      :fall(target) => :fall(fall_targets[target])
      else => block.exit.redirected(target => jump_targets[target])
    }

    fall_targets[id] = kept.get_or_insert(block, BlockId(id))
    jump_targets[id] = match block.exit {
      :jump(target) if target > id and not block.has_body() => target
      else => fall_targets[id]
    }
  }

  // An exit that leads backward was visited before its target.
  for id, edit block in graph {
    block.exit =
      block.exit.redirected(target => if target <= id { jump_targets[target] } else { target })
  }
}

// Lists the blocks that can be reached. They form chains, in which each runs on into the next. A
// chain takes the place of its last block, so an exit that led forward still does.
fn arrange(graph: [Block]) -> List<BlockId> {
  is_reached = find_reached(graph)
  var previous = List<BlockId?>.filled(graph.size, none)
  for id, block in graph {
    if not is_reached[id] { continue }
    if block.exit is :fall(target) | :jump(target) and target > id {
      is_taken = previous[target] is some(other) and graph[other].exit is :fall(_)
      if not is_taken { previous[target] = BlockId(id) }
    }
  }

  var first_chain = List<BlockId>(), others = List<BlockId>(), chain = List<BlockId>()
  for id, block in graph {
    runs_on = block.exit is :fall(target) | :jump(target) and previous[target] == BlockId(id)
    if runs_on or not is_reached[id] { continue }

    chain.clear()
    chain.push(BlockId(id))
    while previous[chain[chain.size - 1]] is some(before) { chain.push(before) }

    chain.reverse()
    if chain[0] == 0 { first_chain.extend(chain) } else { others.extend(chain) }
  }

  first_chain + others
}

fn find_reached(graph: [Block]) -> List<Bool> {
  var is_reached = List.filled(graph.size, false), pending: List<BlockId> = [0]
  while pending.pop() is some(id) {
    if is_reached[id] { continue }
    is_reached[id] = true
    graph[id].exit.each_target(target => pending.push(target))
  }

  is_reached
}
