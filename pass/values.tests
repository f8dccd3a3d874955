// The tests try every set of five neighboring numbers, at each end of Int and around 0.
const width = 5
const bases = [Int.min_value(), -2, Int.max_value() - (width - 1)]

fn members(base: Int, bits: Int) -> List<Int> {
  List.filled_by(width, i => i).filter(i => ((bits >> i) & 1) == 1).map(i => base + i)
}

// The one right way to hold some sorted numbers.
fn values_of(numbers: [Int]) -> Values {
  var gaps = List<Gap>()
  for i in 1..numbers.size {
    if numbers[i - 1] + 1 < numbers[i] {
      gaps.push(Gap { first: numbers[i - 1] + 1, last: numbers[i] - 1 })
    }
  }

  Values { low: numbers[0], high: numbers[numbers.size - 1], gaps }
}

fn each_pair_of_sets(check: fn([Int], [Int])) {
  for base in bases {
    for a in 1..1 << width {
      for b in 1..1 << width { check(members(base, a), members(base, b)) }
    }
  }
}

test "the union of small sets is exact" {
  each_pair_of_sets((xs, ys) => {
    var both = (xs + ys).sorted()
    both.dedup()
    expect values_of(xs).union(values_of(ys)) == values_of(both)
  })
}

test "a small set includes just its subsets" {
  each_pair_of_sets((xs, ys) => {
    expect values_of(xs).include(values_of(ys)) == ys.all(y => xs.has(y))
  })
}

test "the orderings of small sets are exact" {
  each_pair_of_sets((xs, ys) => {
    expected = Orderings {
      less: xs.any(x => ys.any(y => x < y)),
      equal: xs.any(x => ys.has(x)),
      greater: xs.any(x => ys.any(y => x > y)),
    }

    expect values_of(xs).orderings(values_of(ys)) == expected
    if ys is [only] { expect values_of(xs).orderings_to(only) == expected }
  })
}

test "narrowing a small set is exact" {
  orderings = Orderings {
    less: each(false, true),
    equal: each(false, true),
    greater: each(false, true),
  }

  if not (orderings.less or orderings.equal or orderings.greater) { return }
  each_pair_of_sets((xs, ys) => {
    var values = values_of(xs)
    values.narrow(orderings, values_of(ys))
    kept = xs.filter(x => ys.any(y => orderings.allows(x, y)))
    if kept.is_empty() { expect values.low > values.high } else { expect values == values_of(kept) }
  })
}

test "arithmetic that keeps a small set's order keeps all that's known of it" {
  (operation, number) = (each(Operation.all), each(1, 3))
  for bits in 1..1 << width {
    xs = members(-2, bits)
    results = values_of(xs).combined(operation, Values.only(number))
    for x in -3..=3 {
      expect results.orderings_to(machine.compute(x, operation, number))
        == values_of(xs).orderings_to(x)
    }
  }
}

test "arithmetic keeps every result, even one that wraps" {
  (a, b, operation) = (each(bases), each(bases), each(Operation.all))
  results = Values.between(a, a + 4).combined(operation, Values.between(b, b + 4))
  for x in a..=a + 4 {
    for y in b..=b + 4 { expect results.has(machine.compute(x, operation, y)) }
  }
}

expect Values.between(1, 3).combined(:add, Values.between(10, 20)) == Values.between(11, 23)
expect Values.between(1, 3).combined(:subtract, Values.between(10, 20)) == Values.between(-19, -7)
expect Values.between(-2, 3).combined(:multiply, Values.between(-7, 4)) == Values.between(-21, 14)

test "past the limit on gaps, no possible value is lost" {
  var odd = anything, even = Values.only(0)
  for i in 0..2 * max_gaps {
    odd.narrow(Orderings.giving(:equal, false), Values.only(2 * i))
    even = even.union(Values.only(2 * i))
  }

  expect odd.gaps.size == max_gaps and even.gaps.size == max_gaps
  for i in 0..2 * max_gaps { expect odd.has(2 * i + 1) and even.has(2 * i) }
}

test "arithmetic on an empty range doesn't overflow" {
  nothing = Values.between(1, 0)
  expect nothing.combined(:add, Values.only(Int.max_value())) == anything
  expect Values.only(Int.min_value()).combined(:subtract, nothing) == anything
}
