// Goes through the blocks in order, carrying facts along each edge, and builds new blocks in which
// a path skips the tests that it has already answered. Where paths meet that answer later tests
// differently, each gets its own version of the block, for as long as there's room.

import ../behavior
import ../bytecode { Instruction }
import ../machine { Registers }
import ./blocks { Block, BlockId, Exit, statement_at }
import ./facts { Facts }
import ./lookahead { Lookahead, Question, max_questions }
import ./loops { Loop, Loops }

// An edge is followed past this many blocks, and then travels on with the others that get there.
// Otherwise a long run of answered tests would be quadratic, and an empty loop would never end.
const max_skips = 256

// One way out of a new block. Only a test has a false side.
type Edge { source: BlockId, is_false_side: Bool = false }

// Edges that lead to one block, and what's known on all of them. They're grouped by their answers.
type Arrival { edges: List<Edge>, facts: Facts, answers: u64 = 0 }

type Sweep {
  input: [Instruction],
  graph: [Block],
  is_head: [Bool],
  ahead: Lookahead,
  // How many more bytes may be copied.
  room: Size,
  // For each block that's still to be visited, the paths that have reached it.
  arrivals: List<List<Arrival>>,
  // For each loop head that has been visited, its one new block.
  new_heads: Map<BlockId, BlockId> = Map(),
  output: List<Block> = [],
}

// Copies at most room bytes, for the sake of tests that are at most reach bytes ahead.
// The result has to be tidied before it's flattened or swept again.
pub fn skip_answered_tests(
  graph: [Block],
  input: [Instruction],
  room: Size,
  reach: Size,
) -> List<Block> {
  found = Loops.of(graph)
  var sweep = Sweep {
    input,
    graph,
    is_head: found.is_head,
    ahead: Lookahead.of(graph, input, found, reach),
    room,
    arrivals: List.filled(graph.size, List<Arrival>()),
  }

  sweep.arrivals[0].push(Arrival { edges: [], facts: Facts.unknown() })

  var next: Size = 0
  for each_loop in found.list {
    for id in next..each_loop.first { sweep.visit(BlockId(id)) }

    sweep.visit_loop(each_loop)
    next = each_loop.last + 1
  }

  for id in next..graph.size { sweep.visit(BlockId(id)) }

  sweep.output
}

fn Sweep.visit(edit self, id: BlockId) {
  var groups = grouped(@arrivals[id].take(), @ahead.at(id), @room)
  for edit group in groups { @run_body(id, edit group.facts) }

  // The group that knows least keeps the original, and shares it with any that get no copy.
  var original = groups.pop() else return
  block = @graph[id]
  for group in take groups {
    size = Block { ..block, exit: settled(block.exit, group.facts) }.byte_size()
    if size <= @room {
      @room -= size
      @add_version(id, group)
    } else {
      original.absorb(group)
    }
  }

  @add_version(id, original)
}

// Merges the arrivals that give the same answers, to the questions that there's room to reach.
// Those that answer the nearest questions come first.
fn grouped(take arrivals: List<Arrival>, questions: [Question], room: Size) -> List<Arrival> {
  if arrivals.size <= 1 { return arrivals }
  for edit arrival in arrivals { arrival.answers = answer_bits(arrival.facts, questions) }
  arrivals.sort_by(arrival => arrival.answers)
  affordable = affordable_questions(arrivals, questions, room)

  var groups = List<Arrival>()
  while arrivals.pop() is some(arrival) {
    if edit groups.last() is some(group) and shared_answers(group, arrival) >= affordable {
      group.absorb(arrival)
    } else {
      groups.push(arrival)
    }
  }

  groups
}

// Two paths that differ on a question need separate copies all the way to it. Starting more of
// those than there's room to finish would use up the room, and skip no test.
fn affordable_questions(sorted: [Arrival], questions: [Question], room: Size) -> Size {
  var splits = [0; max_questions], cost = 0
  for at in 1..sorted.size {
    differing = shared_answers(sorted[at - 1], sorted[at])
    if differing < questions.size { splits[differing] += 1 }
  }

  for at, question in questions {
    cost += splits[at] * question.distance
    if cost > room { return at }
  }

  questions.size
}

// Packs two bits for each question, with the nearest at the top.
fn answer_bits(known: Facts, questions: [Question]) -> u64 {
  var bits: u64 = 0
  for at, question in questions {
    if known.answer(question.condition) is some(answer) {
      bits |= (u64(answer) + 1) << (62 - 2 * at)
    }
  }

  bits
}

// Counts the questions before the first one that two arrivals answer differently.
fn shared_answers(a: Arrival, b: Arrival) -> Int { (a.answers ^ b.answers).leading_zeros() / 2 }

// A head is built before the edges that lead back to it are seen. So it can only assume what held
// on every way into the loop, about registers that the loop never changes.
fn Sweep.visit_loop(edit self, visited: Loop) {
  var lasting = @facts_on_entry(visited) else return
  for register in visited.changed_registers(@graph, @input) { lasting.forget(register) }

  for at in visited.first..=visited.last {
    id = BlockId(at)
    if @is_head[id] {
      @new_heads[id] = BlockId(@output.size)
      edges = @arrivals[id].take().flat_map(arrival => arrival.edges)
      var arrival = Arrival { edges, facts: lasting }
      @run_body(id, edit arrival.facts)
      @add_version(id, arrival)
    } else {
      @visit(id)
    }
  }
}

// Returns none if no path enters the loop.
fn Sweep.facts_on_entry(self, entered: Loop) -> Facts? {
  var common: Facts? = none
  for waiting in @arrivals[entered.first..=entered.last] {
    for arrival in waiting {
      common = if common is some(so_far) { so_far.joined(arrival.facts) } else { arrival.facts }
    }
  }

  common
}

fn Arrival.absorb(edit self, other: Arrival) {
  @edges.extend(other.edges)
  @facts = @facts.joined(other.facts)
}

fn Sweep.run_body(self, id: BlockId, edit known: Facts) {
  for at in @graph[id].start..@graph[id].end { known.apply(statement_at(@input, at)) }
}

// The arrival's facts are those at the end of the block's body.
fn Sweep.add_version(edit self, id: BlockId, take arrival: Arrival) {
  source = BlockId(@output.size)
  @output.push(Block { ..@graph[id], exit: settled(@graph[id].exit, arrival.facts) })
  for edge in arrival.edges { @connect(edge, source) }

  @leave(id, source, take arrival.facts)
}

// Sends a new block's paths on. Until they're connected, its exit still names the old blocks.
fn Sweep.leave(edit self, current: BlockId, source: BlockId, take known: Facts) {
  match @output[source].exit {
    // This edge has no instruction, so it can't be pointed anywhere else.
    :fall(target) => @arrivals[target].push(Arrival { edges: [Edge { source }], facts: known })
    :jump(target) => @send(current, Edge { source }, target, known)
    :test(condition, if_true, if_false) => {
      var when_true = copy known
      when_true.assume(condition, true)
      known.assume(condition, false)
      @send(current, Edge { source }, if_true, when_true)
      @send(current, Edge { source, is_false_side: true }, if_false, known)
    }
    :stop | :end => {}
  }
}

fn Sweep.send(edit self, current: BlockId, edge: Edge, target: BlockId, take known: Facts) {
  landing = @landing(current, target, known)
  if landing > current {
    @arrivals[landing].push(Arrival { edges: [edge], facts: known })
  } else {
    @connect(edge, @new_heads.get(landing) else panic("a head is built before its loop"))
  }
}

// Follows an edge past jumps and answered tests that have no statements before them, which takes no
// copying. Of the blocks that have been visited, it can only land on a head, since the others were
// built on facts that this path may not share.
fn Sweep.landing(self, current: BlockId, target: BlockId, known: Facts) -> BlockId {
  var landing = target, at = target
  for _ in 0..max_skips {
    if @graph[at].has_body() { break }
    :jump(next) = settled(@graph[at].exit, known) else break
    at = next
    if at > current or @is_head[at] { landing = at }
  }

  landing
}

// Turns a test into a jump if the facts force its result. No test is skipped in any other way.
fn settled(exit: Exit, known: Facts) -> Exit {
  claim every state: Registers {
    if known.hold(state) { successor(result, state) == successor(exit, state) }
  }

  :test(condition, if_true, if_false) = exit else return exit
  answer = known.answer(condition) else return exit
  :jump(if answer { if_true } else { if_false })
}

spec fn successor(exit: Exit, state: Registers) -> BlockId? {
  match exit {
    :fall(target) | :jump(target) => target
    :test(condition, if_true, if_false) => if behavior.is_met(condition, state) {
      if_true
    } else {
      if_false
    }
    :stop | :end => none
  }
}

fn Sweep.connect(edit self, edge: Edge, target: BlockId) {
  edit exit = @output[edge.source].exit
  exit = match exit {
    :test(condition, if_true, _) if edge.is_false_side => :test(condition, if_true, target)
    :test(condition, _, if_false) => :test(condition, target, if_false)
    else => exit.redirected(_ => target)
  }
}
