// Tracks the registers that are another, their base, plus a number. What a test shows of such a
// register is passed on to its base at once. The others on that base look it up when they need it,
// since building all of their ranges anew could take a megabyte for each test.

part of facts

// The sum wraps at 64 bits, so it's true whatever the base's range is.
type Offset { register: Register, base: Register, amount: Int }

fn Facts.offset_of(self, register: Register) -> Offset? {
  claim every state: Registers {
    if @hold(state) and result is some(offset) {
      state[register] == state[offset.base] +% offset.amount
    }
  }

  leader = @leader(register)
  nearest = try @offsets.get(@offsets.partition_point(offset => offset.register < leader))
  if nearest.register == leader { nearest } else { none }
}

// Returns the offset that a statement's destination has after it.
fn Facts.offset_after(self, statement: Statement) -> Offset? {
  claim every state: Registers {
    every next: Registers {
      if @hold(state) and leads_to(state, statement, next) and result is some(offset) {
        offset.holds(next)
      }
    }
  }

  :compute(register, source, operation, :constant(number)) = statement else return none
  amount = match operation {
    :add => Int(number)
    :subtract => -Int(number)
    :multiply => return none
  }

  if source != register { return Offset { register, base: source, amount } }

  // The old value is gone, so the base has to be another register that it was tied to.
  equal = if @leader(source) != source { some(@leader(source)) } else { @follower(source) }
  if equal is some(base) { return Offset { register, base, amount } }
  (base, total) = @on_first_base(source, amount)
  if base == register { none } else { Offset { register, base, amount: total } }
}

fn Facts.add_offset(edit self, offset: Offset) {
  claim every state: Registers {
    if (old self).hold(state) and offset.holds(state) { @hold(state) }
  }

  (base, amount) = @on_first_base(offset.base, offset.amount)
  at = @offsets.partition_point(other => other.register < offset.register)
  @offsets.insert(at, Offset { ..offset, base, amount })
}

// Restates a sum of a sum as one on the first's base, unless the second might undo a wrap in the
// first. The lookahead doesn't see through that, and so wouldn't keep such a path apart.
fn Facts.on_first_base(self, register: Register, amount: Int) -> (Register, Int) {
  claim every state: Registers {
    if @hold(state) { state[result.0] +% result.1 == state[register] +% amount }
  }

  if @offset_of(register) is some(first)
      and (first.amount.sign() * amount.sign() >= 0 or @cannot_wrap(first)) {
    return (first.base, first.amount +% amount)
  }

  (@leader(register), amount)
}

// Before a base is forgotten, one of the registers on it takes its place.
fn Facts.replace_base(edit self, former: Register) {
  claim every state: Registers {
    if (old self).hold(state) { @hold(state) }
  }

  claim every other: Register {
    if (old self).ignore(other) { @ignore(other) }
  }

  heir = copy (@offsets.first_where(offset => offset.base == former) else return)
  @set_values(heir.register, @latest_values(heir.register))
  @offsets = @offsets.map(offset => if offset.base == former and offset != heir {
    Offset { ..offset, base: heir.register, amount: offset.amount -% heir.amount }
  } else {
    offset
  })
}

// Whether these facts tie an offset's two registers in the same way.
fn Facts.has_offset(self, offset: Offset) -> Bool {
  claim every state: Registers {
    if @hold(state) and result { offset.holds(state) }
  }

  (base, amount) = @base_and_amount(offset.register)
  (other_base, other_amount) = @base_and_amount(offset.base)
  base == other_base and amount == other_amount +% offset.amount
}

fn Facts.base_and_amount(self, register: Register) -> (Register, Int) {
  if @offset_of(register) is some(offset) {
    (offset.base, offset.amount)
  } else {
    (@leader(register), 0)
  }
}

fn Facts.cannot_wrap(self, offset: Offset) -> Bool {
  claim every state: Registers {
    if @hold(state) and result {
      state[offset.base] +% offset.amount == state[offset.base] + offset.amount
    }
  }

  low = Int.min_value().saturating_sub(offset.amount)
  high = Int.max_value().saturating_sub(offset.amount)
  @values(offset.base).are_within(low, high)
}

// What a register's base says about how it stands to a number.
fn Facts.orderings_by_base(self, register: Register, number: Int) -> Orderings {
  claim every state: Registers {
    if @hold(state) { result.allows(state[register], number) }
  }

  offset = @offset_of(register) else return any_ordering
  moved = number.checked_sub(offset.amount) else return any_ordering
  if @cannot_wrap(offset) { @values(offset.base).orderings_to(moved) } else { any_ordering }
}

// Passes on to a register's base how the register stands to a number.
fn Facts.narrow_base(edit self, register: Register, possible: Orderings, number: Int) {
  claim every state: Registers {
    if (old self).hold(state) and possible.allows(state[register], number) { @hold(state) }
  }

  offset = @offset_of(register) else return
  if @cannot_wrap(offset) and number.checked_sub(offset.amount) is some(moved) {
    @narrow(offset.base, possible, Values.only(moved))
  } else {
    // The register's own range may show that nothing wraps.
    sources = @values(register).combined(:subtract, Values.only(offset.amount))
    prove every state: Registers {
      if @hold(state) { sources.has(state[offset.base]) }
    }

    @narrow(offset.base, only_equal, sources)
  }
}

// A register's values, less those that its base has since ruled out.
fn Facts.latest_values(self, register: Register) -> Values {
  claim every state: Registers {
    if @hold(state) { result.has(state[register]) }
  }

  offset = @offset_of(register) else return @values(register)
  var sums = @values(offset.base).combined(:add, Values.only(offset.amount))
  if not @values(register).include(sums) { sums.narrow(only_equal, @values(register)) }
  sums
}

// The same without their gaps, which is quick however many there are.
fn Facts.latest_ends(self, register: Register) -> Values {
  claim every state: Registers {
    if @hold(state) { result.has(state[register]) }
  }

  var ends = @values(register).without_gaps()
  if @offset_of(register) is some(offset) {
    sums = @values(offset.base).without_gaps().combined(:add, Values.only(offset.amount))
    ends.narrow(only_equal, sums)
  }

  ends
}

spec fn Offset.holds(self, state: Registers) -> Bool { state[@register] == state[@base] +% @amount }
