// Finds the loops, so that a sweep can go through the blocks just once, in order. Any exit that
// leads back counts, so rare cases have to be brought in line first.

import bitset { BitSet }
import ../bytecode { Instruction, Register }
import ./blocks { Block, statement_at }
import ./faithful { has_target, is_linked, is_well_formed }

// A run of blocks that exits lead back over. Loops that nest or overlap count as one, so a loop can
// only be entered from the blocks before it, though at any of its own.
pub data Loop { first: Size, last: Size }

// A head is a block that an exit leads back to. The list of loops is in order.
pub data Loops { list: List<Loop>, is_head: List<Bool> }

pub fn Loops.of(graph: [Block]) -> Loops {
  proved require is_linked(graph)
  claim result.cover(graph, graph.size)

  var found = Loops { list: [], is_head: List.filled(graph.size, false) }
  for id, block in graph {
    block.exit.each_target(target => {
      if target <= id { found.add(target, id) }
    })
  }

  found
}

// Records an exit that leads back from a block, which is the latest so far, to a head.
fn Loops.add(edit self, head: Size, id: Size) {
  proved require head <= id < @is_head.size, @are_in_order(id + 1)
  claim @is_head.size == old @is_head.size and @are_in_order(id + 1) and @span(head, id)
  claim every a: Size {
    every b: Size {
      if (old self).span(a, b) { @span(a, b) }
    }
  }

  @is_head[head] = true
  var first = head
  while @list.last() is some(earlier) and earlier.last >= first {
    decreases @list.size

    first = min(first, earlier.first)
    @list.pop()
  }

  @list.push(Loop { first, last: id })
}

pub fn Loop.changed_registers(self, graph: [Block], input: [Instruction]) -> List<Register> {
  proved require is_well_formed(graph, input), @first <= @last < graph.size
  claim every id in @first..=@last {
    every at in graph[id].start..graph[id].end {
      if changed_at(input, at) is some(register) { result.has(register) }
    }
  }

  var changed = BitSet.new()
  for id in @first..@last + 1 {
    invariant every number: Int {
      if changed.has(number) { 0 <= number < bytecode.register_count }
    }

    invariant every done in @first..id {
      every at in graph[done].start..graph[done].end {
        if changed_at(input, at) is some(register) { changed.has(register) }
      }
    }

    spec before = changed
    for at in graph[id].start..graph[id].end {
      invariant every number: Int {
        if before.has(number) { changed.has(number) }
      }

      if statement_at(input, at).destination() is some(register) { changed.add(register) }
    }
  }

  changed.list().map(register => Register(register))
}

pub spec fn changed_at(input: [Instruction], at: Int) -> Register? {
  if input.get(at) is some(:statement(statement)) { statement.destination() } else { none }
}

// Whether each exit that leads back, from one of the first so many blocks, stays within a loop.
pub spec fn Loops.cover(self, graph: [Block], count: Int) -> Bool {
  @is_head.size == graph.size
    and count <= graph.size
    and @are_in_order(count)
    and every id in 0..count {
      every target in 0..=id {
        if has_target(graph[id].exit, target) { @span(target, id) }
      }
    }
}

pub spec fn Loops.are_in_order(self, count: Int) -> Bool {
  every at, each_loop in @list {
    each_loop.first <= each_loop.last < count
      and every earlier in 0..at { @list[earlier].last < each_loop.first }
  }
}

pub spec fn Loops.span(self, head: Int, id: Int) -> Bool {
  @is_head.get(head) == true
    and any each_loop in @list { each_loop.first <= head and id <= each_loop.last }
}
