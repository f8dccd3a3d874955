// Puts the blocks in order for the first sweep, and tidies them after each one: merges versions
// that came out the same, drops those that can't be reached, and puts the rest in an order that
// needs few jumps.

part proofs/merge, proofs/arrange, proofs/ranks

import ../behavior { State }
import ../bytecode { Instruction }
import ./blocks { Block, BlockId, is_renamed }
import ./copies { among, block_pieces }
import ./faithful { are_alike, enters, has_target, is_faithful, is_linked, is_safe, target_of }
import ./flow
import ./loops { Loops }

// Moves each rare case that's out of line ahead of the block that it jumps back to, since a sweep
// takes any exit that leads back for a loop's.
pub fn bring_in_line(take graph: List<Block>) -> List<Block> {
  proved require is_linked(graph), faithful.is_laid_out(graph)
  claim faithful.is_laid_out(result)
  claim among(block_pieces(result)) <= among(block_pieces(graph))
  claim every input: List<Instruction> {
    if is_faithful(graph, input) { is_faithful(result, input) }
  }

  claim never panics

  if Loops.of(graph).list.is_empty() { return graph }

  (ranks, is_reached) = (find_ranks(graph), find_reached(graph))
  reached = blocks.all_ids(graph.size).filter(id => is_reached[id])
  order = reached.map(id => (ranks[id], id)).sorted().map(((_, id)) => id)
  proof ranks_make_an_arrangement(graph, is_reached, ranks, order)
  reordered(graph, order)
}

// Ranks the blocks in the order of their flow, as far as that takes no new jump.
fn find_ranks(graph: [Block]) -> List<Int> {
  proved require is_linked(graph), faithful.is_laid_out(graph)
  claim are_ranks(result, graph)

  var ranks = List.filled(graph.size, 0)
  for rank, id in flow.order(graph) { ranks[id] = rank }

  // The code's start and end stay where they are, and a block moves with the one it falls into.
  ranks[graph.size - 1] = Int.max_value()
  first_exit = graph.find_where(block => block.exit is not :fall(_)) else panic("the code ends")
  ranks[first_exit] = 0
  for id, block in reverse graph {
    invariant ranks.size == graph.size and every rank in ranks { 0 <= rank }
    invariant every at in min(id, first_exit)..=first_exit { ranks[at] == 0 }
    invariant first_exit == graph.size - 1 or ranks[graph.size - 1] == Int.max_value()
    invariant every done in id..graph.size {
      graph[done].exit is not :fall(_) or ranks.get(done + 1) == ranks[done]
    }

    if block.exit is :fall(_) { ranks[id] = ranks[id + 1] }
  }

  ranks
}

pub fn tidy(take graph: List<Block>) -> List<Block> {
  proved require is_linked(graph), faithful.versions_agree(graph)
  claim faithful.is_laid_out(result)
  claim among(block_pieces(result)) <= among(block_pieces(graph))
  claim every input: List<Instruction> {
    if is_faithful(graph, input) { is_faithful(result, input) }
  }

  merge_equal_versions(edit graph)
  prove block_pieces(graph) == block_pieces(old graph)
  reordered(graph, arrange(graph))
}

fn reordered(graph: [Block], order: [BlockId]) -> List<Block> {
  proved require is_linked(graph), is_arrangement(order, graph)
  claim faithful.is_laid_out(result)
  claim among(block_pieces(result)) <= among(block_pieces(graph))
  claim every input: List<Instruction> {
    if is_faithful(graph, input) { is_faithful(result, input) }
  }

  var new_ids = List.filled(graph.size, BlockId(0))
  for new_id, id in order {
    invariant new_ids.size == graph.size
      and every done in 0..new_id { new_ids[order[done]] == done }

    new_ids[id] = BlockId(new_id)
  }

  moved = order.map(id => Block {
    ..graph[id],
    exit: graph[id].exit.redirected(target => new_ids[target]),
  })

  prove moved.size == order.size
    and every at, id in order { is_renamed(graph[id], moved[at], new_ids) }
  proof reordering_lays_out(graph, order, new_ids, moved)
  proof copies.chosen_pieces_have_fewer_copies(block_pieces(graph), order, block_pieces(moved))
  prove every input: List<Instruction> {
    if is_faithful(graph, input) { is_faithful(moved, input) }
  } by {
    reordering_is_faithful(graph, order, new_ids, moved, input)
  }

  moved
}

// Points each exit at the last of its target's equal versions, and past blocks that only jump.
// Versions that fall into the same block are equal, so afterward at most one block that can be
// reached falls into each. That's why no path ever needs an extra jump.
fn merge_equal_versions(edit graph: [Block]) {
  proved require is_linked(graph), faithful.versions_agree(graph)
  claim only_redirects(old graph, graph) and is_linked(graph) and is_merged(graph)

  var kept = Map<Block, BlockId>()
  var fall_targets = List.filled_by(graph.size, id => BlockId(id)), jump_targets = copy fall_targets
  for id in reverse 0..graph.size {
    invariant only_redirects(old graph, graph) and is_linked(graph)

    // Each block that's been visited names one that's kept, and that can stand in for it.
    invariant has_stand_ins(graph, id, kept, fall_targets, jump_targets)

    spec before = graph
    spec (was_kept, falls, jumps) = (kept, fall_targets, jump_targets)
    edit block = graph[id]
    block.exit = match block.exit {
      :fall(target) => :fall(fall_targets[target])
      else => block.exit.redirected(target => jump_targets[target])
    }

    fall_targets[id] = kept.get_or_insert(block, BlockId(id))
    jump_targets[id] = match block.exit {
      :jump(target) if target > id and not block.has_body() => target
      else => fall_targets[id]
    }

    proof one_more_merged(old graph, before, graph, id, was_kept, falls, jumps)
    proof one_more_stand_in(
      before,
      graph,
      BlockId(id),
      was_kept,
      falls,
      jumps,
      kept,
      fall_targets,
      jump_targets,
    )
  }

  // An exit that leads backward was visited before its target.
  spec forward = graph
  for id, edit block in graph {
    block.exit =
      block.exit.redirected(target => if target <= id { jump_targets[target] } else { target })
  }

  proof back_edges_finish_the_merge(old graph, forward, graph, kept, fall_targets, jump_targets)
}

// Lists the blocks that can be reached. They form chains, in which each runs on into the next. A
// chain takes the place of its last block, so an exit that led forward still does.
fn arrange(graph: [Block]) -> List<BlockId> {
  proved require is_linked(graph), is_merged(graph)
  claim is_arrangement(result, graph)

  is_reached = find_reached(graph)
  previous = find_previous(graph, is_reached)
  spec chains = Chains { graph, is_reached, previous }
  prove chains.is_valid()

  var first_chain = List<BlockId>(), others = List<BlockId>(), chain = List<BlockId>()
  for id, block in graph {
    invariant first_chain == chains.first_before(id) and others == chains.others_before(id)

    runs_on = block.exit is :fall(target) | :jump(target) and previous[target] == BlockId(id)
    prove runs_on == (chains.next(id) is not none)
    proof chains.only_first_starts_at_0(id)
    if runs_on or not is_reached[id] { continue }

    chain.clear()
    chain.push(BlockId(id))
    while previous[chain[chain.size - 1]] is some(before) {
      invariant chain.size > 0 and chain[chain.size - 1] + chain.size <= id + 1
      invariant chains.ending_at(id)
        == chains.ending_at(chain[chain.size - 1]) + chain[..chain.size - 1].reversed()
      decreases chain[chain.size - 1]

      chain.push(before)
    }

    chain.reverse()
    prove chain == chains.ending_at(id)
    if chain[0] == 0 { first_chain.extend(chain) } else { others.extend(chain) }
  }

  proof chains.make_an_arrangement()
  first_chain + others
}

// Chooses the block that runs on into each one. A fall has to be chosen, and a jump may be.
fn find_previous(graph: [Block], is_reached: [Bool]) -> List<BlockId?> {
  proved require is_linked(graph), is_merged(graph), marks_reached(is_reached, graph)
  claim has_previous(result, graph, is_reached, graph.size)

  var previous = List<BlockId?>.filled(graph.size, none)
  for id, block in graph {
    invariant has_previous(previous, graph, is_reached, id)

    if not is_reached[id] { continue }
    if block.exit is :fall(target) | :jump(target) and target > id {
      is_taken = previous[target] is some(other) and graph[other].exit is :fall(_)
      if not is_taken { previous[target] = BlockId(id) }
    }
  }

  previous
}

fn find_reached(graph: [Block]) -> List<Bool> {
  proved require is_linked(graph)
  claim marks_reached(result, graph)

  var is_reached = List.filled(graph.size, false), pending: List<BlockId> = [0]
  while pending.pop() is some(id) {
    invariant is_reached.size == graph.size and (is_reached[0] or pending.has(0))
    invariant every source, block in graph {
      every target in 0..graph.size {
        if is_reached[source] and has_target(block.exit, target) {
          is_reached[target] or pending.has(BlockId(target))
        }
      }
    }

    invariant every found in pending { is_reachable(graph, found) }
    invariant every found in 0..graph.size {
      if is_reached[found] { is_reachable(graph, BlockId(found)) }
    }

    decreases (is_reached.count(is_seen => not is_seen), pending.size)

    if is_reached[id] { continue }
    is_reached[id] = true
    proof targets_are_reachable(graph, id)
    graph[id].exit.each_target(target => pending.push(target))
  }

  is_reached
}
