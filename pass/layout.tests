import random
import ../bytecode { Condition }
import ../test/helpers/programs { Shape }
import ./blocks { Exit }

const is_small = Condition { left: 0, comparison: :less, right: :constant(5) }

fn full(start: u32, exit: Exit) -> Block { Block { start, end: start + 1, body_size: 4, exit } }

fn empty(start: u32, exit: Exit) -> Block { Block { start, end: start, body_size: 0, exit } }

test "copies that gained nothing are merged again" {
  graph: List<Block> = [
    empty(0, :test(is_small, 1, 2)),
    full(1, :fall(3)),
    full(1, :fall(4)),
    full(2, :fall(5)),
    full(2, :fall(5)),
    empty(3, :end),
  ]

  expect tidy(graph)
    == [empty(0, :test(is_small, 1, 1)), full(1, :fall(2)), full(2, :fall(3)), empty(3, :end)]
}

test "each version comes just before the one that it falls into" {
  graph: List<Block> = [
    empty(0, :test(is_small, 1, 2)),
    full(1, :fall(3)),
    full(1, :fall(4)),
    empty(2, :jump(6)),
    empty(2, :jump(5)),
    full(3, :fall(6)),
    empty(4, :end),
  ]

  expect tidy(graph) == [
    empty(0, :test(is_small, 1, 3)),
    full(1, :fall(2)),
    empty(2, :jump(6)),
    full(1, :fall(4)),
    empty(2, :jump(5)),
    full(3, :fall(6)),
    empty(4, :end),
  ]
}

test "a jump to a jump goes straight there, and what can't be reached is dropped" {
  graph: List<Block> = [full(0, :jump(1)), empty(2, :jump(2)), empty(3, :jump(2)), empty(4, :end)]
  expect tidy(graph) == [full(0, :jump(1)), empty(3, :jump(1))]
}

test "the first block stays first, even if its chain ends late" {
  graph: List<Block> = [full(0, :jump(2)), full(2, :stop), full(4, :jump(1))]
  expect tidy(graph) == [full(0, :jump(1)), full(4, :jump(2)), full(2, :stop)]
}

fn leads_to(graph: [Block], from: Int, goal: Int) -> Bool {
  var seen = Set<Int>(), pending: List<Int> = [from]
  while pending.pop() is some(id) {
    if seen.has(id) { continue }
    seen.add(id)
    graph[id].exit.each_target(target => pending.push(target))
  }

  seen.has(goal)
}

test "once the blocks are in line, an exit leads back only if it did before, and in a real loop" {
  shape = each(Shape.all)
  for seed in 0..1000 {
    var rng = random.new(seed)
    input = programs.random_program(edit rng, shape, programs.small_palette)
    graph = bring_in_line(blocks.divide(input))
    for id, block in graph {
      block.exit.each_target(target => {
        if target <= id {
          expect graph[target].start <= block.start and leads_to(graph, target, id)
        }
      })
    }
  }
}
