// The values that a register may hold: a range, less some gaps. Every operation may keep a value
// that's impossible, but never loses one that's possible.

import ../bytecode { Operation }
import ../machine
import ./orderings { Orderings }

// Further gaps are forgotten, so that a long list of unequal tests isn't quadratic. There's room
// to rule out every country.
const max_gaps = 256

type Gap { first: Int, last: Int }

// The gaps are in order, and touch neither each other nor the ends. Only precision depends on that.
pub type Values { low: Int, high: Int, gaps: List<Gap> = [] }

pub data Overlap { is_found: Bool, gaps_passed: Size }

pub const anything = Values.between(Int.min_value(), Int.max_value())

pub fn Values.between(low: Int, high: Int) -> Values { Values { low, high } }

pub fn Values.only(value: Int) -> Values { Values.between(value, value) }

fn Gap.has(self, value: Int) -> Bool { @first <= value <= @last }

fn Gap.touches(self, other: Gap) -> Bool {
  @first <= i128(other.last) + 1 and other.first <= i128(@last) + 1
}

pub fn Values.has(self, value: Int) -> Bool {
  @low <= value <= @high and not @gaps.any(gap => gap.has(value))
}

pub fn Values.are_within(self, low: Int, high: Int) -> Bool { low <= @low and @high <= high }

// How one of these values may stand to a number.
pub fn Values.orderings_to(self, number: Int) -> Orderings {
  claim every x: Int {
    if @has(x) { result.allows(x, number) }
  }

  Orderings {
    less: @low < number,
    equal: @low <= number <= @high and not @is_in_gap(number),
    greater: @high > number,
  }
}

fn Values.is_in_gap(self, number: Int) -> Bool {
  @gaps.get(@gaps.partition_point(gap => gap.last < number)) is some(nearest)
    and nearest.has(number)
}

// How one of these values may stand to one of the others.
pub fn Values.orderings(self, other: Values) -> Orderings {
  claim every x: Int {
    every y: Int {
      if @has(x) and other.has(y) { result.allows(x, y) }
    }
  }

  if other.low == other.high { return @orderings_to(other.low) }

  Orderings { less: @low < other.high, equal: @overlap(other).is_found, greater: @high > other.low }
}

// Looks for a value that both may hold, going up through the gaps until it finds one.
pub fn Values.overlap(self, other: Values) -> Overlap {
  claim every x: Int {
    if @has(x) and other.has(x) { result.is_found }
  }

  var lowest = i128(max(@low, other.low)), gaps_passed: Size = 0
  var mine = @gaps.partition_point(gap => gap.last < lowest)
  var theirs = other.gaps.partition_point(gap => gap.last < lowest)
  while lowest <= min(@high, other.high) {
    decreases @gaps.size - mine + other.gaps.size - theirs

    if @gaps.get(mine) is some(gap) and gap.first <= lowest {
      (lowest, mine) = (max(lowest, i128(gap.last) + 1), mine + 1)
    } else if other.gaps.get(theirs) is some(gap) and gap.first <= lowest {
      (lowest, theirs) = (max(lowest, i128(gap.last) + 1), theirs + 1)
    } else {
      return Overlap { is_found: true, gaps_passed }
    }

    gaps_passed += 1
  }

  Overlap { is_found: false, gaps_passed }
}

// Keeps the values that stand in one of these orderings to one of the others.
pub fn Values.narrow(edit self, orderings: Orderings, other: Values) {
  claim every x: Int {
    every y: Int {
      if (old self).has(x) and other.has(y) and orderings.allows(x, y) { @has(x) }
    }
  }

  if not orderings.less and not orderings.greater {
    @intersect(other)
  } else if not orderings.less {
    @keep_between(other.low, Int.max_value())
    if not orderings.equal { @remove(Gap { first: other.low, last: other.low }) }
  } else if not orderings.greater {
    @keep_between(Int.min_value(), other.high)
    if not orderings.equal { @remove(Gap { first: other.high, last: other.high }) }
  } else if not orderings.equal and other.low == other.high {
    @remove(Gap { first: other.low, last: other.low })
  }
}

fn Values.intersect(edit self, other: Values) {
  claim every x: Int {
    if (old self).has(x) and other.has(x) { @has(x) }
  }

  @keep_between(other.low, other.high)
  for gap in other.gaps { @remove(gap) }

  // A single value is often all that's left, and it may be kept for a long time.
  @gaps.shrink_to_fit()
}

fn Values.keep_between(edit self, low: Int, high: Int) {
  claim every x: Int {
    if (old self).has(x) and low <= x <= high { @has(x) }
  }

  if low > @low { @remove(Gap { first: @low, last: low - 1 }) }
  if high < @high { @remove(Gap { first: high + 1, last: @high }) }
}

fn Values.remove(edit self, removed: Gap) {
  claim every x: Int {
    if (old self).has(x) and not removed.has(x) { @has(x) }
  }

  if removed.last < @low or removed.first > @high { return }

  first = @gaps.partition_point(gap => i128(gap.last) + 1 < removed.first)
  var joined = removed, end = first
  while @gaps.get(end) is some(gap) and gap.touches(joined) {
    joined = Gap { first: min(gap.first, joined.first), last: max(gap.last, joined.last) }
    end += 1
  }

  @gaps.remove_range(first, end)
  if joined.first <= @low and joined.last >= @high {
    self = Values.between(1, 0)  // Nothing is left.
  } else if joined.first <= @low {
    @low = joined.last + 1
  } else if joined.last >= @high {
    @high = joined.first - 1
  } else if @gaps.size < max_gaps {
    @gaps.insert(@gaps.partition_point(gap => gap.first < joined.first), joined)
  }
}

pub fn Values.without_gaps(self) -> Values { Values.between(@low, @high) }

pub fn Values.gap_count(self) -> Size { @gaps.size }

// Whether each of the others is one of these values.
pub fn Values.include(self, other: Values) -> Bool {
  claim every x: Int {
    if result and other.has(x) { @has(x) }
  }

  if self == other { return true }
  if not other.are_within(@low, @high) { return false }

  var theirs = other.first_exclusion()
  for gap in @gaps {
    while other.exclusion(theirs) is some(passed) and passed.last < gap.last {
      decreases other.gaps.size + 1 - theirs

      theirs += 1
    }

    around = other.exclusion(theirs) else return false
    if around.first > gap.first { return false }
  }

  true
}

// Keeps the lowest of the gaps, if there are more than most_gaps.
pub fn Values.union(self, other: Values, most_gaps: Size = max_gaps) -> Values {
  claim result.gap_count() <= most_gaps
  claim every x: Int {
    if @has(x) or other.has(x) { result.has(x) }
  }

  (low, high) = (min(@low, other.low), max(@high, other.high))
  var gaps = List<Gap>(), mine = @first_exclusion(), theirs = other.first_exclusion()
  while gaps.size < min(most_gaps, max_gaps) {
    decreases max(@gaps.size + 1 - mine, 0) + max(other.gaps.size + 1 - theirs, 0)

    a = @exclusion(mine) else break
    b = other.exclusion(theirs) else break
    common = Gap { first: max(a.first, b.first), last: min(a.last, b.last) }
    if low < common.first <= common.last < high { gaps.push(common) }
    if a.last < b.last { mine += 1 } else { theirs += 1 }
  }

  gaps.shrink_to_fit()
  Values { low, high, gaps }
}

// Numbers the runs of impossible values: -1 is below the range, then the gaps, and then above it.
fn Values.exclusion(self, at: Int) -> Gap? {
  claim if result is some(gap) {
    every x: Int { not (gap.has(x) and @has(x)) }
  }

  if at == -1 and @low > Int.min_value() { return Gap { first: Int.min_value(), last: @low - 1 } }
  if at == @gaps.size and @high < Int.max_value() {
    return Gap { first: @high + 1, last: Int.max_value() }
  }

  @gaps.get(at)
}

fn Values.first_exclusion(self) -> Int {
  if @low > Int.min_value() { -1 } else { 0 }
}

// The results of an operation on one of these values and one of the others. If it might wrap,
// nothing is known.
pub fn Values.combined(self, operation: Operation, other: Values) -> Values {
  claim every x: Int {
    every y: Int {
      if @has(x) and other.has(y) { result.has(machine.compute(x, operation, y)) }
    }
  }

  claim never panics

  (a, b) = (i128(@low), i128(@high))
  (low, high) = match operation {
    :add => (a + other.low, b + other.high)
    :subtract => (a - other.high, b - other.low)
    :multiply => {
      (p, q, r, s) = (a * other.low, a * other.high, b * other.low, b * other.high)
      (min(min(p, q), min(r, s)), max(max(p, q), max(r, s)))
    }
  }

  // In an empty range, low is above high.
  if min(low, high) < Int.min_value() or max(low, high) > Int.max_value() { return anything }

  var results = Values.between(Int(low), Int(high))
  if other.low == other.high and (operation != :multiply or other.low > 0) {
    // The values keep their order, so each gap stays between the results of its two neighbors.
    for gap in @gaps {
      if not (@low < gap.first <= gap.last < @high) { continue }
      below = machine.compute(gap.first - 1, operation, other.low)
      above = machine.compute(gap.last + 1, operation, other.low)
      results.gaps.push(Gap { first: below + 1, last: above - 1 })
    }
  }

  results
}
