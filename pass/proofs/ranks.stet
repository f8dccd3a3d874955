// Shows that sorting the blocks by their ranks gives an order that can be written out.

part of layout

spec fn are_ranks(ranks: [Int], graph: [Block]) -> Bool {
  ranks.size == graph.size and every id, block in graph {
    ranks[0] <= ranks[id] <= ranks[graph.size - 1]
      and (block.exit is not :fall(_) or ranks.get(id + 1) == ranks[id])
  }
}

spec fn goes_before(ranks: [Int], a: Int, b: Int) -> Bool {
  ranks.get(a) is some(first)
    and ranks.get(b) is some(second)
    and (first < second or (first == second and a < b))
}

proof fn ranks_make_an_arrangement(
  graph: [Block],
  is_reached: [Bool],
  ranks: [Int],
  order: [BlockId],
) {
  require is_linked(graph), faithful.is_laid_out(graph), marks_reached(is_reached, graph)
  require are_ranks(ranks, graph), order.size <= graph.size
  require every id: BlockId { order.has(id) == (is_reached.get(id) == true) }
  require every j in 0..order.size {
    every i in 0..j { goes_before(ranks, order[i], order[j]) }
  }

  claim is_arrangement(order, graph)

  prove order.has(0)
  prove every at, id in order {
    if graph[id].exit is :fall(target) { order.get(at + 1) == target }
  } by {
    if graph[id].exit is :fall(next) { prove order.has(next) }
  }
}
