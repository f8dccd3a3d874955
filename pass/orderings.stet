// The ways in which one number may stand to another.

import ../bytecode { Comparison }
import ../machine

pub data Orderings { less: Bool, equal: Bool, greater: Bool }

pub const any_ordering = Orderings { less: true, equal: true, greater: true }
pub const only_equal = Orderings { less: false, equal: true, greater: false }

// The orderings in which a comparison has this answer.
pub fn Orderings.giving(comparison: Comparison, answer: Bool) -> Orderings {
  claim every x: Int {
    every y: Int {
      result.allows(x, y) == (machine.compare(x, comparison, y) == answer)
    }
  }

  Orderings {
    less: comparison.if_less == answer,
    equal: comparison.if_equal == answer,
    greater: comparison.if_greater == answer,
  }
}

pub fn Orderings.allows(self, left: Int, right: Int) -> Bool {
  if left < right { @less } else if left == right { @equal } else { @greater }
}

// Returns the comparison's answer, if it's the same in all of these orderings.
pub fn Orderings.answer(self, comparison: Comparison) -> Bool? {
  claim every x: Int {
    every y: Int {
      if @allows(x, y) and result is some(forced) { machine.compare(x, comparison, y) == forced }
    }
  }

  if @intersection(Orderings.giving(comparison, true)) == self { return true }
  if @intersection(Orderings.giving(comparison, false)) == self { return false }
  none
}

pub fn Orderings.intersection(self, other: Orderings) -> Orderings {
  Orderings {
    less: @less and other.less,
    equal: @equal and other.equal,
    greater: @greater and other.greater,
  }
}

pub fn Orderings.union(self, other: Orderings) -> Orderings {
  Orderings {
    less: @less or other.less,
    equal: @equal or other.equal,
    greater: @greater or other.greater,
  }
}

// The same orderings, with the two numbers swapped.
pub fn Orderings.flipped(self) -> Orderings {
  Orderings { less: @greater, equal: @equal, greater: @less }
}
