// What's known about the registers at one point on a path.

part sums

import ../behavior { State, is_met }
import ../bytecode { Condition, Instruction, Operand, Register, Statement }
import ../machine { Registers, value_of }
import ./faithful { after_body }
import ./loops { changed_at }
import ./orderings { Orderings, any_ordering, only_equal }
import ./values { Values, anything }

// Older relations are forgotten, since the list is searched and copied at every test.
const max_relations = 64

// The ranges that are built where two paths meet have this many gaps between them. Otherwise a few
// bytes of code could take a long list for every register.
const max_new_gaps = 512

type Range { register: Register, values: Values }
type Relation { left: Register, right: Register, orderings: Orderings }

// Registers that are known to be equal have the same leader, which is one of them. The other lists
// name only leaders, so what's learned about one register applies to all of its equals. Every
// waiting path has its own facts, so a range, which can have kilobytes of gaps, is shared.
pub type Facts {
  leaders: List<Register> = [],      // A register beyond the end of this list leads itself.
  ranges: List<Frozen<Range>> = [],  // These are sorted by register.
  sums: List<Sum> = [],              // So are these, and a register has at most one.
  relations: List<Relation> = [],
}
  claim @leaders.size <= bytecode.register_count
  claim every i in 0..@ranges.size {
    every j in 0..i { @ranges[j].register < @ranges[i].register }
  }

pub fn Facts.unknown() -> Facts {
  claim every state: Registers { result.hold(state) }

  Facts {}
}

// Returns the condition's result if these facts force it.
pub fn Facts.answer(self, condition: Condition) -> Bool? {
  claim every state: Registers {
    if @hold(state) and result is some(forced) { is_met(condition, state) == forced }
  }

  @orderings(condition.left, condition.right).answer(condition.comparison)
}

// How many gaps `answer` goes through, to see whether a condition's two registers may be equal.
pub fn Facts.gaps_passed(self, condition: Condition) -> Size {
  :register(right) = condition.right else return 0
  @values(condition.left).overlap(@values(right)).gaps_passed
}

// Whether a register is known to be from low to high.
pub fn Facts.is_within(self, register: Register, low: Int, high: Int) -> Bool {
  @latest_ends(register).are_within(low, high)
}

// Records the result of a test.
pub fn Facts.assume(edit self, condition: Condition, answer: Bool) {
  claim every state: Registers {
    if (old self).hold(state) and is_met(condition, state) == answer { @hold(state) }
  }

  possible = @orderings(condition.left, condition.right)
    .intersection(Orderings.giving(condition.comparison, answer))
  left = @leader(condition.left)
  @narrow(left, possible, @operand_values(condition.right))
  if condition.right is :constant(number) { @narrow_base(left, possible, number) }

  :register(register) = condition.right else return
  right = @leader(register)
  if possible == only_equal {
    if left == right { return }
    if @sum_of(left) is not none { @sums.retain(sum => sum.register != right) }
    @replace_leader(right, left)
  } else {
    @narrow(right, possible.flipped(), @latest_values(left))
    @relate(Relation { left, right, orderings: possible })
  }
}

// Moves past a statement.
pub fn Facts.apply(edit self, statement: Statement) {
  claim every state: Registers {
    every next: Registers {
      if (old self).hold(state) and leads_to(state, statement, next) { @hold(next) }
    }
  }

  match statement {
    :act(_, _) => {}
    :ask(destination, _, _) => @forget(destination)
    :set(destination, :constant(value)) => @assign(destination, Values.only(value))
    :set(destination, :register(source)) => {
      if @leader(destination) == @leader(source) { return }
      @forget(destination)
      @set_leader(destination, @leader(source))
    }
    :compute(destination, left, operation, right) => {
      sum = @sum_after(statement)
      @assign(destination, @latest_values(left).combined(operation, @operand_values(right)))
      if sum is some(made) { @add_sum(made) }
    }
  }
}

// Drops all that's known of a register. If it had equals, one of them inherits that.
pub fn Facts.forget(edit self, register: Register) {
  claim every state: Registers {
    if (old self).hold(state) { @hold(state) }
  }

  claim @ignore(register)
  claim every other: Register {
    if (old self).ignore(other) { @ignore(other) }
  }

  if @follower(register) is some(heir) {
    @set_values(heir, copy @values(register))
    @replace_leader(register, heir)
  }

  @replace_base(register)
  if register < @leaders.size { @leaders[register] = register }
  @set_values(register, anything)
  @relations.retain(relation => relation.left != register and relation.right != register)
  @sums.retain(sum => sum.register != register and sum.base != register)
}

// Returns facts that hold on both of two paths.
pub fn Facts.joined(self, other: Facts) -> Facts {
  claim every state: Registers {
    if @hold(state) or other.hold(state) { result.hold(state) }
  }

  var joined = Facts {}, new_leaders = List<Register>(), spare_gaps: Size = max_new_gaps
  for at, leader in @leaders {
    register = Register(at)
    if leader == register { continue }
    if other.are_equal(register, leader) {
      joined.set_leader(register, leader)
    } else if new_leaders.first_where(
      known => @are_equal(register, known) and other.are_equal(register, known)
    ) is some(found) {
      joined.set_leader(register, found)
    } else {
      new_leaders.push(register)
      joined.set_union(register, @values(register), other.values(register), edit spare_gaps)
    }
  }

  for range in @ranges {
    theirs = other.values(range.register)
    if range.values.include(theirs) {
      joined.set_range(range)
    } else if other.range(range.register) is some(wider) and wider.values.include(range.values) {
      joined.set_range(wider)
    } else {
      joined.set_union(range.register, range.values, theirs, edit spare_gaps)
    }
  }

  // Paths that split and rejoin usually keep their relations, and comparing each pair is slow.
  if @relations == other.relations {
    joined.relations = copy @relations
  } else {
    for relation in @relations { joined.relate(relation.widened(other)) }
    for relation in other.relations { joined.relate(relation.widened(self)) }
  }

  joined.sums = copy @sums
  if @sums != other.sums { joined.sums.retain(sum => other.has_sum(sum)) }
  joined
}

fn Facts.set_union(edit self, leader: Register, a: Values, b: Values, edit spare_gaps: Size) {
  claim every state: Registers {
    if (old self).hold(state) and (a.has(state[leader]) or b.has(state[leader])) { @hold(state) }
  }

  either = a.union(b, spare_gaps)
  spare_gaps -= either.gap_count()
  @set_values(leader, either)
}

// Weakens a relation until it holds on another path too.
fn Relation.widened(self, path: Facts) -> Relation {
  Relation { ..self, orderings: @orderings.union(path.orderings(@left, :register(@right))) }
}

fn Facts.orderings(self, left: Register, right: Operand) -> Orderings {
  claim every state: Registers {
    if @hold(state) { result.allows(state[left], value_of(right, state)) }
  }

  match right {
    :constant(value) =>
      @values(left).orderings_to(value).intersection(@orderings_by_base(left, value))
    :register(other) if @are_equal(left, other) => only_equal
    :register(other) => {
      known = @values(left)
        .orderings(@values(other))
        .intersection(@related(@leader(left), @leader(other)))
      if @sums.is_empty() { return known }
      known.intersection(@latest_ends(left).orderings(@latest_ends(other)))
    }
  }
}

// What the relations alone say about two leaders.
fn Facts.related(self, left: Register, right: Register) -> Orderings {
  claim every state: Registers {
    if @hold(state) { result.allows(state[left], state[right]) }
  }

  var possible = any_ordering
  for relation in @relations {
    if relation.left == left and relation.right == right {
      possible = possible.intersection(relation.orderings)
    } else if relation.left == right and relation.right == left {
      possible = possible.intersection(relation.orderings.flipped())
    }
  }

  possible
}

// Adds a relation, unless it says nothing new.
fn Facts.relate(edit self, relation: Relation) {
  claim every state: Registers {
    if (old self).hold(state) and relation.holds(state) { @hold(state) }
  }

  (left, right) = (@leader(relation.left), @leader(relation.right))
  known = @related(left, right)
  if known.intersection(relation.orderings) == known { return }
  if @relations.size >= max_relations { @relations.remove(0) }
  @relations.push(Relation { left, right, orderings: relation.orderings })
}

fn Facts.leader(self, register: Register) -> Register { @leaders.get(register) else register }

fn Facts.are_equal(self, a: Register, b: Register) -> Bool { @leader(a) == @leader(b) }

// Returns another register that this one leads.
fn Facts.follower(self, register: Register) -> Register? {
  for at, leader in @leaders {
    if leader == register and at != register { return Register(at) }
  }

  none
}

fn Facts.set_leader(edit self, register: Register, leader: Register) {
  claim every state: Registers {
    if (old self).hold(state) and state[register] == state[leader] { @hold(state) }
  }

  for at in @leaders.size..=Int(register) { @leaders.push(Register(at)) }

  @leaders[register] = leader
}

// Gives a leader's followers, relations and sums to an equal register, and drops its range.
fn Facts.replace_leader(edit self, former: Register, heir: Register) {
  claim every state: Registers {
    if (old self).hold(state) and state[former] == state[heir] { @hold(state) }
  }

  claim every other: Register {
    if (old self).ignore(other) and other != former and other != heir { @ignore(other) }
  }

  @set_values(former, anything)
  @set_leader(former, heir)
  for edit leader in @leaders {
    if leader == former { leader = heir }
  }

  for edit relation in @relations {
    if relation.left == former { relation.left = heir }
    if relation.right == former { relation.right = heir }
  }

  for edit sum in @sums {
    if sum.register == former { sum.register = heir }
    if sum.base == former { sum.base = heir }
  }

  @sums.sort_by(sum => sum.register)
}

fn Facts.values(self, register: Register) -> read Values {
  claim every state: Registers {
    if @hold(state) { result.has(state[register]) }
  }

  if @range(@leader(register)) is some(range) { range.values } else { anything }
}

fn Facts.range(self, leader: Register) -> read Frozen<Range>? {
  at = @ranges.partition_point(range => range.register < leader)
  if at < @ranges.size and @ranges[at].register == leader { @ranges[at] } else { none }
}

fn Facts.operand_values(self, operand: Operand) -> Values {
  claim every state: Registers {
    if @hold(state) { result.has(value_of(operand, state)) }
  }

  match operand {
    :register(register) => @latest_values(register)
    :constant(value) => Values.only(value)
  }
}

fn Facts.set_values(edit self, leader: Register, take known: Values) {
  claim every state: Registers {
    if (old self).hold(state) and (old known).has(state[leader]) { @hold(state) }
  }

  @set_range(Frozen.of(Range { register: leader, values: known }))
}

fn Facts.set_range(edit self, take known: Frozen<Range>) {
  claim every state: Registers {
    if (old self).hold(state) and (old known).values.has(state[old known.register]) { @hold(state) }
  }

  at = @ranges.partition_point(range => range.register < known.register)
  if at < @ranges.size and @ranges[at].register == known.register { @ranges.remove(at) }
  if known.values != anything { @ranges.insert(at, known) }
}

fn Facts.assign(edit self, register: Register, take known: Values) {
  @forget(register)
  @set_values(register, known)
}

fn Facts.narrow(edit self, leader: Register, possible: Orderings, others: Values) {
  claim every state: Registers {
    every other: Int {
      if (old self).hold(state) and others.has(other) and possible.allows(state[leader], other) {
        @hold(state)
      }
    }
  }

  var narrowed = copy @values(leader)
  narrowed.narrow(possible, others)

  // A range that hasn't changed stays shared.
  if narrowed != @values(leader) { @set_values(leader, narrowed) }
}

// Whether the facts are true of the machine's registers.
pub spec fn Facts.hold(self, state: Registers) -> Bool {
  (every at, leader in @leaders { at < state.size and state[at] == state[leader] })
    and (every range in @ranges { range.values.has(state[range.register]) })
    and (every relation in @relations { relation.holds(state) })
    and every sum in @sums { sum.holds(state) }
}

spec fn Relation.holds(self, state: Registers) -> Bool {
  @orderings.allows(state[@left], state[@right])
}

// Whether the facts say nothing about a register.
pub spec fn Facts.ignore(self, register: Register) -> Bool {
  (every at, leader in @leaders { (at == register) == (leader == register) })
    and (every range in @ranges { range.register != register })
    and (every relation in @relations { relation.left != register and relation.right != register })
    and every sum in @sums { sum.register != register and sum.base != register }
}

// Whether a statement can take the registers from one state to the next. A host can answer
// anything.
pub spec fn leads_to(state: Registers, statement: Statement, next: Registers) -> Bool {
  (every register: Register {
    statement.destination() == register or next[register] == state[register]
  })
    and match statement {
      :set(destination, value) => next[destination] == value_of(value, state)
      :compute(destination, left, operation, right) => {
        next[destination] == machine.compute(state[left], operation, value_of(right, state))
      }
      :act(_, _) | :ask(_, _, _) => true
    }
}

// Whether these facts are true after a run of statements, whenever the others were true before it.
pub spec fn Facts.follow(self, before: Facts, input: [Instruction], start: Int, end: Int) -> Bool {
  every state: State {
    if before.hold(state.cpu.registers) {
      @hold(after_body(input, start, end, state).cpu.registers)
    }
  }
}

// Statements can't disturb facts that say nothing about the registers that they change.
pub proof fn Facts.outlast(self, input: [Instruction], start: Int, end: Int, state: State) {
  require @hold(state.cpu.registers)
  require every at in start..end {
    if changed_at(input, at) is some(register) { @ignore(register) }
  }

  decreases end - start
  claim @hold(after_body(input, start, end, state).cpu.registers)

  if start < end and input.get(start) is some(:statement(statement)) {
    @outlast(input, start + 1, end, state.after(statement))
  }
}
