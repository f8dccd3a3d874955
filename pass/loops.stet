// Finds the loops, so that a sweep can go through the blocks just once, in order.

import bitset { BitSet }
import ../bytecode { Instruction, Register }
import ./blocks { Block, statement_at }

// A run of blocks that exits lead back over. Loops that nest or overlap count as one, so a loop can
// only be entered from the blocks before it, though at any of its own.
pub data Loop { first: Size, last: Size }

// A head is a block that an exit leads back to. The list of loops is in order.
pub data Loops { list: List<Loop>, is_head: List<Bool> }

pub fn Loops.of(graph: [Block]) -> Loops {
  var list = List<Loop>(), is_head = List.filled(graph.size, false)
  for id, block in graph {
    block.exit.each_target(target => {
      if target > id { return }
      is_head[target] = true
      var first: Size = target
      while list.last() is some(earlier) and earlier.last >= first {
        first = min(first, earlier.first)
        list.pop()
      }

      list.push(Loop { first, last: id })
    })
  }

  Loops { list, is_head }
}

pub fn Loop.changed_registers(self, graph: [Block], input: [Instruction]) -> List<Register> {
  var changed = BitSet.new()
  for block in graph[@first..=@last] {
    for at in block.start..block.end {
      if statement_at(input, at).destination() is some(register) { changed.add(register) }
    }
  }

  changed.list().map(register => Register(register))
}
