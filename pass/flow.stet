// Finds an order for the blocks in which only a loop's exits lead back. So a rare case that's out
// of line comes before the block that it returns to. This only guides the layout: a wrong order can
// leave a test in place, but can't change what a run does.

import ./blocks { Block, BlockId }
import ./faithful

// For each block, the blocks that it leads to, or else those that lead to it.
type Links = List<List<BlockId>>

// The least goes next. `wait` is 0 if all that lead to the block have gone, and else its depth.
type Candidate { group: Size, wait: Int, id: BlockId }

Candidate is Ordered

// The blocks in the order that a depth-first search finished them, and for each block, its place in
// that list and the start that it was found from.
type Search { finished: List<BlockId>, places: List<Size>, roots: List<BlockId> }

// A block follows all those that lead to it, and a loop's blocks stay together. One block of each
// loop can't wait, and becomes its head. That's always one that only jumps back are holding up, so
// an exit that led forward still does.
pub fn order(graph: [Block]) -> List<BlockId> {
  proved require faithful.is_linked(graph)
  claim are_below(result, graph.size)
  claim never panics

  targets = targets_of(graph)
  var awaited = sources_of(targets)
  (groups, depths) = (find_groups(targets, awaited), find_depths(targets, awaited))

  var placed = List<BlockId>(), is_placed = List.filled(graph.size, false)
  var candidates = Heap<Candidate>(), affected = blocks.all_ids(graph.size)
  loop {
    invariant is_placed.size == graph.size and are_links(awaited, graph.size)
    invariant are_below(placed, graph.size) and are_below(affected, graph.size)
    invariant every candidate in candidates.items() { candidate.id < graph.size }
    decreases (is_placed.count(is_done => not is_done), affected.size, candidates.size)

    if affected.pop() is some(id) {
      drop_placed(edit awaited[id], is_placed)
      if awaited[id].last() is some(lowest) and lowest < id { continue }
      wait = if awaited[id].is_empty() { 0 } else { depths[id] }
      candidates.push(Candidate { group: groups[id], wait, id }, (a, b) => a < b)
    } else {
      next = candidates.pop((a, b) => a < b) else return placed
      if is_placed[next.id] { continue }
      is_placed[next.id] = true
      placed.push(next.id)
      affected.extend(targets[next.id])
    }
  }
}

fn drop_placed(edit sources: List<BlockId>, is_placed: [Bool]) {
  proved require are_below(sources, is_placed.size)
  claim are_below(sources, is_placed.size)

  while sources.last() is some(lowest) and is_placed[lowest] {
    decreases sources.size

    sources.pop()
  }
}

// The nearest target ahead is listed first, so that a search enters a loop at its top if it can.
fn targets_of(graph: [Block]) -> Links {
  proved require faithful.is_linked(graph)
  claim are_links(result, graph.size)

  var targets = Links()
  for id, block in graph {
    var ahead = List<BlockId>()
    block.exit.each_target(target => ahead.push(target))
    targets.push(ahead.sorted_by(target => (target <= id, target)))
  }

  targets
}

// The lowest source is listed last.
fn sources_of(targets: Links) -> Links {
  proved require are_links(targets, targets.size)
  claim are_links(result, targets.size)

  var sources = List.filled(targets.size, List<BlockId>())
  for id in reverse 0..targets.size {
    for target in targets[id] { sources[target].push(BlockId(id)) }
  }

  sources
}

// Gives blocks the same number if each leads round to the other, by Kosaraju's algorithm. Every
// other exit leads to a higher number, and the numbers keep to the code's order where they can.
fn find_groups(targets: Links, sources: Links) -> List<Size> {
  proved require are_links(targets, targets.size), are_links(sources, targets.size)
  claim result.size == targets.size

  backward = search(sources, blocks.all_ids(sources.size))
  search(targets, backward.finished.reversed()).roots.map(root => backward.places[root])
}

// Numbers the blocks so that a loop's top comes before the rest of it, and before what follows it.
fn find_depths(targets: Links, sources: Links) -> List<Int> {
  proved require are_links(targets, targets.size), are_links(sources, targets.size)
  claim result.size == targets.size

  // If a search comes round to a block again from above, it entered that loop partway, by jumping
  // over its top. A second search goes to the top first.
  places = search(targets, [0]).places
  var links = copy targets
  for id, from in sources {
    if not from.any(source => source < id and places[source] < places[id]) { continue }
    for source in from {
      if source < id and places[source] > places[id] { links[source].insert(0, source + 1) }
    }
  }

  search(links, [0]).places.map(place => links.size - place)
}

fn search(links: Links, starts: [BlockId]) -> Search {
  proved require are_links(links, links.size), are_below(starts, links.size)
  claim result.is_of(links.size)

  var found = Search {
    finished: [],
    places: List.filled(links.size, Size(links.size)),
    roots: List.filled(links.size, BlockId(0)),
  }

  var is_seen = List.filled(links.size, false), pending = List<(BlockId, Bool)>()
  for start in starts {
    pending.push((start, false))
    while pending.pop() is some((id, is_finished)) {
      invariant every step in pending { step.0 < links.size }
      decreases (is_seen.count(is_done => not is_done), pending.size)

      if is_finished {
        found.places[id] = found.finished.size
        found.finished.push(id)
      } else if not is_seen[id] {
        is_seen[id] = true
        found.roots[id] = start
        pending.push((id, true))
        for next in reverse links[id] { pending.push((next, false)) }
      }
    }
  }

  found
}

spec fn are_below(ids: [BlockId], count: Int) -> Bool {
  every id in ids { id < count }
}

spec fn are_links(links: Links, count: Int) -> Bool {
  0 < count <= 1 << 32 and links.size == count and every ids in links { are_below(ids, count) }
}

spec fn Search.is_of(self, count: Int) -> Bool {
  @places.size == count
    and @roots.size == count
    and are_below(@finished, count)
    and are_below(@roots, count)
}
