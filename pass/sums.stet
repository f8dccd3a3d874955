// Tracks the registers that are another, their base, plus a number. What a test shows of such a
// register is passed on to its base at once. The others on that base look it up when they need it,
// since building all of their ranges anew could take a megabyte for each test.

part of facts

// The sum wraps at 64 bits, so it's true whatever the base's range is.
type Sum { register: Register, base: Register, amount: Int }

fn Facts.sum_of(self, register: Register) -> Sum? {
  claim every state: Registers {
    if @hold(state) and result is some(sum) { state[register] == state[sum.base] +% sum.amount }
  }

  leader = @leader(register)
  nearest = try @sums.get(@sums.partition_point(sum => sum.register < leader))
  if nearest.register == leader { nearest } else { none }
}

// Returns the sum that a statement's destination has after it.
fn Facts.sum_after(self, statement: Statement) -> Sum? {
  claim every state: Registers {
    every next: Registers {
      if @hold(state) and leads_to(state, statement, next) and result is some(sum) {
        sum.holds(next)
      }
    }
  }

  :compute(register, source, operation, :constant(number)) = statement else return none
  amount = match operation {
    :add => Int(number)
    :subtract => -Int(number)
    :multiply => return none
  }

  if source != register { return Sum { register, base: source, amount } }

  // The old value is gone, so the base has to be another register that it was tied to.
  equal = if @leader(source) != source { some(@leader(source)) } else { @follower(source) }
  if equal is some(base) { return Sum { register, base, amount } }
  (base, total) = @on_first_base(source, amount)
  if base == register { none } else { Sum { register, base, amount: total } }
}

fn Facts.add_sum(edit self, sum: Sum) {
  claim every state: Registers {
    if (old self).hold(state) and sum.holds(state) { @hold(state) }
  }

  (base, amount) = @on_first_base(sum.base, sum.amount)
  at = @sums.partition_point(other => other.register < sum.register)
  @sums.insert(at, Sum { ..sum, base, amount })
}

// Restates a sum of a sum as one on the first's base, unless the second might undo a wrap in the
// first. The lookahead doesn't see through that, and so wouldn't keep such a path apart.
fn Facts.on_first_base(self, register: Register, amount: Int) -> (Register, Int) {
  claim every state: Registers {
    if @hold(state) { state[result.0] +% result.1 == state[register] +% amount }
  }

  if @sum_of(register) is some(first)
      and (first.amount.sign() * amount.sign() >= 0 or @cannot_wrap(first)) {
    return (first.base, first.amount +% amount)
  }

  (@leader(register), amount)
}

// Before a base is forgotten, one of the registers on it takes its place.
fn Facts.replace_base(edit self, former: Register) {
  claim every state: Registers {
    if (old self).hold(state) { @hold(state) }
  }

  claim every other: Register {
    if (old self).ignore(other) { @ignore(other) }
  }

  heir = copy (@sums.first_where(sum => sum.base == former) else return)
  @set_values(heir.register, @latest_values(heir.register))
  @sums = @sums.map(sum => if sum.base == former and sum != heir {
    Sum { ..sum, base: heir.register, amount: sum.amount -% heir.amount }
  } else {
    sum
  })
}

// Whether these facts tie a sum's two registers in the same way.
fn Facts.has_sum(self, sum: Sum) -> Bool {
  claim every state: Registers {
    if @hold(state) and result { sum.holds(state) }
  }

  (base, amount) = @base_and_amount(sum.register)
  (other_base, other_amount) = @base_and_amount(sum.base)
  base == other_base and amount == other_amount +% sum.amount
}

fn Facts.base_and_amount(self, register: Register) -> (Register, Int) {
  if @sum_of(register) is some(sum) { (sum.base, sum.amount) } else { (@leader(register), 0) }
}

fn Facts.cannot_wrap(self, sum: Sum) -> Bool {
  claim every state: Registers {
    if @hold(state) and result {
      state[sum.base] +% sum.amount == state[sum.base] + sum.amount
    }
  }

  low = Int.min_value().saturating_sub(sum.amount)
  high = Int.max_value().saturating_sub(sum.amount)
  @values(sum.base).are_within(low, high)
}

// What a register's base says about how it stands to a number.
fn Facts.orderings_by_base(self, register: Register, number: Int) -> Orderings {
  claim every state: Registers {
    if @hold(state) { result.allows(state[register], number) }
  }

  sum = @sum_of(register) else return any_ordering
  moved = number.checked_sub(sum.amount) else return any_ordering
  if @cannot_wrap(sum) { @values(sum.base).orderings_to(moved) } else { any_ordering }
}

// Passes on to a register's base how the register stands to a number.
fn Facts.narrow_base(edit self, register: Register, possible: Orderings, number: Int) {
  claim every state: Registers {
    if (old self).hold(state) and possible.allows(state[register], number) { @hold(state) }
  }

  sum = @sum_of(register) else return
  if @cannot_wrap(sum) and number.checked_sub(sum.amount) is some(moved) {
    @narrow(sum.base, possible, Values.only(moved))
  } else {
    // The register's own range may show that nothing wraps.
    sources = @values(register).combined(:subtract, Values.only(sum.amount))
    prove every state: Registers {
      if @hold(state) { sources.has(state[sum.base]) }
    }

    @narrow(sum.base, only_equal, sources)
  }
}

// A register's values, less those that its base has since ruled out.
fn Facts.latest_values(self, register: Register) -> Values {
  claim every state: Registers {
    if @hold(state) { result.has(state[register]) }
  }

  sum = @sum_of(register) else return @values(register)
  var latest = @values(sum.base).combined(:add, Values.only(sum.amount))
  if not @values(register).include(latest) { latest.narrow(only_equal, @values(register)) }
  latest
}

// The same without their gaps, which is quick however many there are.
fn Facts.latest_ends(self, register: Register) -> Values {
  claim every state: Registers {
    if @hold(state) { result.has(state[register]) }
  }

  var ends = @values(register).without_gaps()
  if @sum_of(register) is some(sum) {
    from_base = @values(sum.base).without_gaps().combined(:add, Values.only(sum.amount))
    ends.narrow(only_equal, from_base)
  }

  ends
}

spec fn Sum.holds(self, state: Registers) -> Bool { state[@register] == state[@base] +% @amount }
