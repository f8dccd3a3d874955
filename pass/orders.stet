// The ways in which one number may stand to another.

import ../bytecode { Comparison }
import ../machine

pub data Orders { less: Bool, equal: Bool, greater: Bool }

pub const any_order = Orders { less: true, equal: true, greater: true }
pub const only_equal = Orders { less: false, equal: true, greater: false }

// The orders in which a comparison has this answer.
pub fn Orders.giving(comparison: Comparison, answer: Bool) -> Orders {
  claim every x: Int {
    every y: Int {
      result.allows(x, y) == (machine.compare(x, comparison, y) == answer)
    }
  }

  Orders {
    less: comparison.if_less == answer,
    equal: comparison.if_equal == answer,
    greater: comparison.if_greater == answer,
  }
}

pub fn Orders.allows(self, left: Int, right: Int) -> Bool {
  if left < right { @less } else if left == right { @equal } else { @greater }
}

// Returns the comparison's answer, if it's the same in all of these orders.
pub fn Orders.answer(self, comparison: Comparison) -> Bool? {
  claim every x: Int {
    every y: Int {
      if @allows(x, y) and result is some(forced) { machine.compare(x, comparison, y) == forced }
    }
  }

  if @intersection(Orders.giving(comparison, true)) == self { return true }
  if @intersection(Orders.giving(comparison, false)) == self { return false }
  none
}

pub fn Orders.intersection(self, other: Orders) -> Orders {
  Orders {
    less: @less and other.less,
    equal: @equal and other.equal,
    greater: @greater and other.greater,
  }
}

pub fn Orders.union(self, other: Orders) -> Orders {
  Orders {
    less: @less or other.less,
    equal: @equal or other.equal,
    greater: @greater or other.greater,
  }
}

// The same orders, with the two numbers swapped.
pub fn Orders.flipped(self) -> Orders { Orders { less: @greater, equal: @equal, greater: @less } }
