// Finds the tests that lie ahead of each block, so that paths that answer them differently can be
// kept apart. This only guides what's copied: a wrong question can waste bytes or leave a test in
// place, but can't change what an order does.

import ../bytecode { Comparison, Condition, Instruction, Operand, Operation, Statement }
import ./blocks { Block, BlockId, statement_at }
import ./faithful
import ./loops { Loops }

// Each block keeps this many different questions, the nearest ones.
pub const max_questions = 16

// A later test, in terms of the registers as they are at the start of a block. The distance is the
// fewest bytes between the two. If there's arithmetic on the way, they have the same answer only
// while the left register is within `unwrapped`. Few questions have that, so it's stored apart.
pub data Question { condition: Condition, distance: u32, unwrapped: Frozen<Span>? = none }

pub data Span { low: Int = Int.min_value(), high: Int = Int.max_value() }

// The questions of block id are from bounds[id + 1] up to bounds[id], since they're found backward.
pub type Lookahead { questions: List<Question>, bounds: List<Size> }

// Has no questions for any block.
pub fn Lookahead.empty(graph: [Block]) -> Lookahead {
  Lookahead { questions: [], bounds: List.filled(graph.size + 1, Size(0)) }
}

// Looks at most reach bytes ahead, and not past a loop's head, which is never copied.
pub fn Lookahead.of(graph: [Block], input: [Instruction], found: Loops, reach: Size) -> Lookahead {
  proved require faithful.is_well_formed(graph, input), found.is_head.size == graph.size
  proved require reach <= bytecode.max_code_size
  claim result.covers(0, graph.size)
  claim never panics

  find_questions(graph, input, reach, (id, _) => not found.is_head[id])
}

// Finds just the tests that compare two registers, however far ahead they are.
pub fn Lookahead.of_pairs(graph: [Block], input: [Instruction]) -> Lookahead {
  proved require faithful.is_well_formed(graph, input)
  claim result.covers(0, graph.size)
  claim never panics

  find_questions(graph, input, bytecode.max_code_size, (_, asked) => asked.right is :register(_))
}

// A question that a block doesn't keep isn't passed on to the blocks before it.
fn find_questions(
  graph: [Block],
  input: [Instruction],
  reach: Size,
  keeps: fn(Int, Condition) -> Bool,
) -> Lookahead {
  proved require faithful.is_well_formed(graph, input), reach <= bytecode.max_code_size
  claim result.covers(0, graph.size)

  var ahead = Lookahead.empty(graph)
  var at_exit = List<Question>()
  for id, block in reverse graph {
    invariant ahead.covers(id, graph.size) and ahead.bounds[id] == ahead.questions.size

    at_exit.clear()
    if block.exit is :test(condition, _, _) and block.body_size <= reach {
      at_exit.push(Question { condition, distance: block.body_size })
    }

    block.exit.each_target(target => {
      if target <= id { return }
      for later in ahead.at(target) {
        distance = Int(later.distance) + block.byte_size()
        if distance <= reach { at_exit.push(Question { ..later, distance: u32(distance) }) }
      }
    })

    at_exit.sort_by(question => question.distance)
    first = ahead.questions.size
    spec bounds = ahead.bounds
    for question in at_exit {
      invariant ahead.bounds == bounds and first <= ahead.questions.size <= first + max_questions

      if ahead.questions.size - first == max_questions { break }
      asked = before_body(question, block, input) else continue
      if keeps(id, asked.condition)
          and not ahead.questions[first..].any(kept => kept.repeats(asked)) {
        ahead.questions.push(asked)
      }
    }

    ahead.bounds[id] = ahead.questions.size
  }

  ahead
}

// Returns a block's questions, nearest first.
pub fn Lookahead.at(self, id: BlockId) -> [Question] {
  @questions[@bounds[Int(id) + 1]..@bounds[id]]
}

fn Question.repeats(self, other: Question) -> Bool {
  @condition == other.condition and @unwrapped == other.unwrapped
}

fn before_body(at_exit: Question, block: Block, input: [Instruction]) -> Question? {
  var condition = at_exit.condition, unwrapped = at_exit.unwrapped
  for at in reverse block.start..block.end {
    statement = statement_at(input, at)
    if statement is :compute(changed, _, operation, :constant(amount))
        and changed == condition.left {
      after = unwrapped?.value else Span {}
      unwrapped = Frozen.of(try after.before(operation, amount))
    }

    condition = try before(condition, statement)
  }

  Question { ..at_exit, condition, unwrapped }
}

// Returns the 64-bit values that an operation takes into this span without wrapping.
fn Span.before(self, operation: Operation, amount: Int) -> Span? {
  match operation {
    :add => Span { low: @low.saturating_sub(amount), high: @high.saturating_sub(amount) }
    :subtract => Span { low: @low.saturating_add(amount), high: @high.saturating_add(amount) }
    :multiply if amount > 0 => Span { low: @low.ceil_div(amount), high: @high.floor_div(amount) }
    :multiply => none
  }
}

// Returns what to ask before a statement, to learn a condition's answer after it.
fn before(condition: Condition, statement: Statement) -> Condition? {
  changed = statement.destination() else return condition
  (changes_left, changes_right) = (condition.left == changed, condition.right == :register(changed))
  if not changes_left and not changes_right { return condition }

  if statement is :set(_, value) {
    left: Operand = if changes_left { value } else { :register(condition.left) }
    return comparing(
      left,
      condition.comparison,
      if changes_right { value } else { condition.right },
    )
  }

  :compute(_, source, operation, :constant(amount)) = statement else return none
  :constant(bound) = condition.right else return none
  moved = match operation {
    :add => bound.checked_sub(amount)
    :subtract => bound.checked_add(amount)
    :multiply => bound_before_multiplying(bound, amount, condition.comparison)
  }

  Condition { ..condition, left: source, right: :constant(try moved) }
}

// Returns the number that x compares with in the way that x * factor does with bound.
fn bound_before_multiplying(bound: Int, factor: Int, comparison: Comparison) -> i32? {
  if factor <= 0 { return none }
  match comparison {
    :less | :at_least => i32.of(bound.ceil_div(factor))
    :greater | :at_most => i32.of(bound.floor_div(factor))
    :equal | :unequal => if bound % factor == 0 { i32.of(bound / factor) } else { none }
  }
}

// Returns none for two constants, since every path gives those the same answer.
fn comparing(left: Operand, comparison: Comparison, right: Operand) -> Condition? {
  if left is :register(register) { return Condition { left: register, comparison, right } }
  :register(register) = right else return none
  Condition { left: register, comparison: mirrored(comparison), right: left }
}

table mirrored(comparison: Comparison) -> Comparison {
  :equal    => :equal
  :unequal  => :unequal
  :less     => :greater
  :at_least => :at_most
  :greater  => :less
  :at_most  => :at_least
}

// Whether each block from first up to end has its questions, and no more than it may keep.
pub spec fn Lookahead.covers(self, first: Int, end: Int) -> Bool {
  first >= 0 and @bounds.size == end + 1 and every id in first..end {
    @bounds[id + 1] <= @bounds[id] <= min(@questions.size, @bounds[id + 1] + max_questions)
  }
}
