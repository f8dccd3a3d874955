// Goes through the blocks in order, carrying facts along each path, and builds new blocks in which
// a path skips the tests that it has already answered. Where paths meet that its guide keeps apart,
// each gets its own version of the block, for as long as there's room.

part proofs/arrivals, proofs/room, proofs/sweep

import ../behavior { State }
import ../bytecode { Instruction }
import ../machine { Registers }
import ./blocks { Block, BlockId, Exit, Side }
import ./copies { Piece, among, block_pieces, largest_of }
import ./faithful {
  after_body, are_alike, enters, has_target, is_faithful, is_well_formed, successor, target_of,
}
import ./facts { Facts }
import ./guide { Guide }
import ./lookahead { Lookahead, Question, max_questions }
import ./loops { Loop, Loops }
import ./plan { Lane, common_lane }
import ./walk { settled }

// A path is followed past this many blocks, and then travels on with the others that get there.
// Otherwise a long run of answered tests would be quadratic, and an empty loop would never end.
const max_skips = 256

// A test of two registers can take hundreds of gaps to answer, so a path also stops once its tests
// have taken this many.
const max_gaps_passed = 2048

// Sides of new blocks that lead to one old block, and what's known on all of them. Arrivals are
// grouped by their answers.
type Arrival { sides: List<Side>, facts: Facts, lane: Lane = common_lane, answers: u64 = 0 }

// Where a path ends up, and how many tests it skipped on the way.
pub data Landing { block: BlockId, tests_passed: Size = 0 }

type Sweep {
  input: [Instruction],
  graph: [Block],
  is_head: [Bool],
  guide: read Guide,
  // The guide's questions for each block.
  ahead: Lookahead,
  // The later tests between two registers, whose answers have to outlast a meeting of paths.
  pairs: Lookahead,
  // How many more bytes may be copied.
  room: Size,
  // For each block that's still to be visited, the paths that have reached it.
  arrivals: List<List<Arrival>>,
  // For each loop head that has been visited, its one new block.
  new_heads: Map<BlockId, BlockId> = Map(),
  output: List<Block> = [],
  // What each new block was built on, the loop that's being visited, and the room at the start.
  versions: ProofOnly<List<Version>> = proof_only([]),
  region: ProofOnly<Region>,
  first_room: ProofOnly<Size>,
}

// Copies at most room bytes. The result has to be tidied before it's flattened or swept again.
pub fn skip_answered_tests(
  graph: [Block],
  input: [Instruction],
  room: Size,
  guide: Guide,
) -> List<Block> {
  proved require is_faithful(graph, input), faithful.is_laid_out(graph)
  proved require graph.size + room <= 1 << 32
  claim is_faithful(result, input)
  claim among(block_pieces(result)) <= among(block_pieces(graph)) + room
  claim never panics

  found = Loops.of(graph)
  var sweep = Sweep {
    input,
    graph,
    is_head: found.is_head,
    guide,
    ahead: guide.questions(graph, input, found),
    pairs: Lookahead.of_pairs(graph, input),
    room,
    arrivals: List.filled(graph.size, List<Arrival>()),
    region: proof_only(no_loop(graph)),
    first_room: proof_only(room),
  }

  sweep.arrivals[0].push(Arrival { sides: [], facts: Facts.unknown(), lane: guide.first_lane() })

  var next: Size = 0
  for at, each_loop in found.list {
    invariant next == (if at == 0 { 0 } else { found.list[at - 1].last + 1 })
    invariant sweep.is_over(graph, input, found)
      and sweep.has_reached(next)
      and sweep.region == no_loop(graph)

    proof nothing_leads_back_over(found, graph, at, next, each_loop.first)
    sweep.visit_straight(next, each_loop.first)
    sweep.visit_loop(each_loop)
    next = each_loop.last + 1
  }

  proof nothing_leads_back_over(found, graph, found.list.size, next, graph.size)
  sweep.visit_straight(next, graph.size)
  proof sweep.ends_faithful()
  sweep.output
}

// Visits blocks that aren't in a loop.
fn Sweep.visit_straight(edit self, start: Size, end: Size) {
  proved require @has_reached(start), @region == no_loop(@graph), start <= end <= @graph.size
  proved require every id in start..=end { is_floor(@graph, id) }
  proved require every id in start..end { not has_target(@graph[id].exit, id) }
  claim @has_reached(end) and @has_setting_of(old self) and @region == old @region

  for id in start..end {
    invariant @has_reached(id) and @has_setting_of(old self) and @region == old @region

    prove is_floor(@graph, id) and is_floor(@graph, id + 1)
    @visit(BlockId(id))
  }
}

fn Sweep.visit(edit self, id: BlockId) {
  proved require @has_reached(id), @notes().can_visit(id), id < @region.first or not @is_head[id]
  claim @has_reached(id + 1) and @has_setting_of(old self) and @region == old @region

  spec (start, end) = (@graph[id].start, @graph[id].end)
  var groups = grouped(@arrivals[id].take(), @ahead.at(id), @pairs.at(id), @room)
  proof Sweep.takes_arrivals(old self, self, id)
  proof @notes().survive_regrouping((old @arrivals)[id], groups, id)

  spec arrived = groups
  for edit group in groups { walk.run_body(@graph[id], @input, edit group.facts) }

  proof @notes().survive_body(arrived, groups, id)

  // The group that knows least keeps the original, and shares it with any that get no copy.
  spec ready = groups
  var original = groups.pop() else return
  block = @graph[id]
  spec others = groups
  prove ready == others + [original]
  for at, group in take groups {
    invariant @is_sound(id + 1, id) and @has_setting_of(old self) and @region == old @region
    invariant @has_paid_since(old self, start) and @has_ids_for(id)
    invariant @notes().is_right(original, id, end)
    invariant every later in at..others.size { @notes().is_right(others[later], id, end) }
    invariant every side: Side {
      @is_handled(side)
        or original.sides.has(side)
        or any later in at..others.size { others[later].sides.has(side) }
    }

    invariant (id == 0) == @output.is_empty()
      and (id != 0 or (others.is_empty() and is_always_true(original.facts, @input, end)))

    // The end of the code has no bytes, and nothing is gained by copying it.
    size = Block { ..block, exit: settled(block.exit, group.facts) }.byte_size()
    if 0 < size <= @room {
      @room -= size
      @add_version(id, group)
    } else {
      spec before = original
      original.absorb(group, @pairs.at(id))
      proof @notes().survive_absorbing(before, group, original, id, end)
    }
  }

  spec copied = self
  @add_version(id, original)
  proof Sweep.original_is_free(old self, copied, self, id)
}

// Merges a lane's arrivals that give the same answers, to the questions that there's room to reach.
// Those that answer the nearest questions come first.
fn grouped(
  take arrivals: List<Arrival>,
  questions: [Question],
  pairs: [Question],
  room: Size,
) -> List<Arrival> {
  proved require questions.size <= max_questions
  claim is_regrouping(arrivals, result)
  claim if arrivals.size <= 1 { result == arrivals }
  claim never panics

  if arrivals.size <= 1 { return arrivals }
  for edit arrival in arrivals { arrival.answers = answer_bits(arrival.facts, questions) }

  arrivals.sort_by(arrival => (arrival.lane, arrival.answers))
  affordable = affordable_questions(arrivals, questions, room)

  spec sorted = arrivals
  var groups = List<Arrival>()
  while arrivals.pop() is some(arrival) {
    invariant arrivals.is_prefix_of(sorted) and is_regrouping(sorted[arrivals.size..], groups)
    decreases arrivals.size

    spec before = groups
    if edit groups.last() is some(group)
        and group.lane == arrival.lane
        and shared_answers(group, arrival) >= affordable {
      group.absorb(arrival, pairs)
    } else {
      groups.push(arrival)
    }

    proof one_more_grouped(sorted, arrivals.size, before, groups)
  }

  groups
}

// Two paths that differ on a question need separate copies all the way to it. Starting more of
// those than there's room to finish would use up the room, and skip no test.
fn affordable_questions(sorted: [Arrival], questions: [Question], room: Size) -> Size {
  var splits = [0; max_questions], cost: i128 = 0
  for at in 1..sorted.size {
    differing = shared_answers(sorted[at - 1], sorted[at])
    if differing < questions.size { splits[differing] += 1 }
  }

  for at, question in questions {
    cost += i128(splits[at]) * question.distance
    if cost > room { return at }
  }

  questions.size
}

// Packs two bits for each question, with the nearest at the top.
fn answer_bits(known: Facts, questions: [Question]) -> u64 {
  var bits: u64 = 0
  for at, Question { condition, unwrapped, .. } in questions {
    if unwrapped is some(span) and not known.is_within(condition.left, span.low, span.high) {
      continue
    }

    if known.answer(condition) is some(answer) { bits |= (u64(answer) + 1) << (62 - 2 * at) }
  }

  bits
}

// Counts the questions before the first one that two arrivals answer differently.
fn shared_answers(a: Arrival, b: Arrival) -> Int { (a.answers ^ b.answers).leading_zeros() / 2 }

// A head is built before the exits that lead back to it are seen. So it can only assume what held
// on every way into the loop, about registers that the loop never changes.
fn Sweep.visit_loop(edit self, visited: Loop) {
  proved require @has_reached(visited.first), @region == no_loop(@graph)
  proved require visited.first <= visited.last < @graph.size, is_floor(@graph, visited.first)
  claim @has_reached(visited.last + 1) and @has_setting_of(old self) and @region == old @region

  var lasting = @facts_on_entry(visited) else return

  spec common = lasting
  changed = visited.changed_registers(@graph, @input)
  for at, register in changed {
    invariant implies(common, lasting) and every done in 0..at { lasting.ignore(changed[done]) }

    lasting.forget(register)
  }

  @region = proof_only(Region { first: visited.first, last: visited.last, lasting })
  proof Sweep.enters_loop(old self, self, common)

  spec region = @region
  for at in visited.first..visited.last + 1 {
    invariant @has_reached(at) and @has_setting_of(old self) and @region == region

    id = BlockId(at)
    prove lasting.follow(lasting, @input, @graph[id].start, @graph[id].end) by {
      prove every state: State {
        if lasting.hold(state.cpu.registers) {
          lasting.hold(after_body(@input, @graph[id].start, @graph[id].end, state).cpu.registers)
        }
      } by {
        lasting.outlast(@input, @graph[id].start, @graph[id].end, state)
      }
    }

    if @is_head[id] { @visit_head(id, lasting) } else { @visit(id) }
  }

  spec within = self
  @region = proof_only(no_loop(@graph))
  proof within.leaves_loop(self, visited.last + 1)
}

fn Sweep.visit_head(edit self, id: BlockId, lasting: Facts) {
  proved require @has_reached(id),
    @notes().can_visit(id),
    id >= @region.first,
    lasting == @region.lasting
  claim @has_reached(id + 1) and @has_setting_of(old self) and @region == old @region

  var merged = Arrival { sides: [], facts: lasting }
  arrivals = @arrivals[id].take()
  proof Sweep.takes_arrivals(old self, self, id)
  for at, arrival in arrivals {
    invariant merged.facts == lasting
      and every side: Side { merged.sides.has(side) == has_side(arrivals[..at], side) }

    merged.sides.extend(arrival.sides)
  }

  spec arrived = merged
  walk.run_body(@graph[id], @input, edit merged.facts)
  proof @notes().survive_body([arrived], [merged], id)
  @add_version(id, merged)
  proof Sweep.original_is_free(old self, old self, self, id)
}

// Returns none if no path enters the loop.
fn Sweep.facts_on_entry(self, entered: Loop) -> Facts? {
  proved require entered.first <= entered.last < @arrivals.size
  claim every id in entered.first..=entered.last { are_covered(@arrivals[id], result) }

  var common: Facts? = none
  for id in entered.first..entered.last + 1 {
    invariant every done in entered.first..id { are_covered(@arrivals[done], common) }

    for arrival in @arrivals[id] {
      common = if common is some(so_far) {
        common_facts(so_far, arrival.facts, @pairs.at(BlockId(id)))
      } else {
        arrival.facts
      }
    }
  }

  common
}

fn Arrival.absorb(edit self, other: Arrival, pairs: [Question]) {
  claim has_absorbed(old self, other, self)

  @sides.extend(other.sides)
  @facts = common_facts(@facts, other.facts, pairs)
}

// Two registers' ranges can be apart on each path, and yet overlap once they're joined. So an
// answer that both paths give is recorded again.
fn common_facts(a: Facts, b: Facts, pairs: [Question]) -> Facts {
  claim implies(a, result) and implies(b, result)

  var common = a.joined(b)
  for Question { condition, .. } in pairs {
    answer = a.answer(condition) else continue
    if b.answer(condition) == answer and common.answer(condition) is none {
      common.assume(condition, answer)
    }
  }

  common
}

// The arrival's facts are those at the end of the block's body.
fn Sweep.add_version(edit self, id: BlockId, take arrival: Arrival) {
  proved require @can_add(id, arrival)
  spec size =
    Block { ..old @graph[id], exit: settled(old @graph[id].exit, old arrival.facts) }.byte_size()
  claim @pieces() == (old self).pieces() + [Piece { origin: @graph[id].start, size }]
  claim @is_sound(id + 1, id + 1) and @continues(old self) and @output.size == old @output.size + 1
  claim every side: Side {
    if (old self).is_handled(side) or arrival.sides.has(side) { @is_handled(side) }
  }

  source = BlockId(@output.size)
  block = Block { ..@graph[id], exit: settled(@graph[id].exit, arrival.facts) }
  @output.push(block)
  @versions = proof_only(
    @versions + [Version { origin: id, block, known: arrival.facts, lasting: @region.lasting }]
  )
  if @is_head[id] { @new_heads[id] = source }
  proof Sweep.adds_version(old self, self, id, arrival)

  spec added = self
  for at, side in arrival.sides {
    invariant @is_sound(id + 1, id + 1) and @only_routes_sides(added)
    invariant every done in 0..at { @is_handled(arrival.sides[done]) }

    @connect(side, source)
  }

  @leave(id, arrival.lane, source, block.exit, take arrival.facts)
}

// Sends a new block's paths on. Until they're connected, its exit still names the old blocks.
fn Sweep.leave(
  edit self,
  current: BlockId,
  lane: Lane,
  source: BlockId,
  exit: Exit,
  take known: Facts,
) {
  proved require @is_sound(current + 1, current + 1), @notes().can_leave(current, source)
  proved require @versions[source].block.exit == exit, @versions[source].known == known
  claim @is_sound(current + 1, current + 1) and @only_routes_sides(old self)
  claim every is_false: Bool { @is_handled(Side { block: source, is_false }) }

  side = Side { block: source }
  match exit {
    // This exit has no instruction, so it can't be pointed anywhere else.
    :fall(target) => {
      proof @notes().exit_is_taken(current, side, target, known)
      @wait_at(current, lane, side, target, known)
    }
    :jump(target) => {
      proof @notes().exit_is_taken(current, side, target, known)
      @send(current, lane, side, target, known)
    }
    :test(condition, if_true, if_false) => {
      false_side = Side { ..side, is_false: true }
      var when_true = copy known
      when_true.assume(condition, true)
      known.assume(condition, false)
      proof @notes().exit_is_taken(current, side, if_true, when_true)
      proof @notes().exit_is_taken(current, false_side, if_false, known)
      @send(current, lane, side, if_true, when_true)
      @send(current, lane, false_side, if_false, known)
    }
    :stop | :end => {}
  }
}

fn Sweep.send(
  edit self,
  current: BlockId,
  lane: Lane,
  side: Side,
  target: BlockId,
  take known: Facts,
) {
  proved require @is_sound(current + 1, current + 1), @notes().can_leave(current, side.block)
  proved require @notes().is_sent(side, target, known), has_target(@graph[current].exit, target)
  proved require @versions[side.block].block.exit is not :fall(_)
  claim @is_sound(current + 1, current + 1) and @only_routes_sides(old self) and @is_handled(side)

  landing = landing_of(@graph, @is_head, current, target, known).block
  proof @notes().side_may_skip(side, target, landing, known)
  if landing > current {
    @wait_at(current, lane, side, landing, known)
  } else {
    head = @new_heads.get(landing) else panic("a head is built before its loop")
    proof @notes().side_may_go_back(current, side, landing, known, head)
    @connect(side, head)
  }
}

fn Sweep.wait_at(
  edit self,
  current: BlockId,
  lane: Lane,
  side: Side,
  target: BlockId,
  take known: Facts,
) {
  proved require @is_sound(current + 1, current + 1), @notes().can_leave(current, side.block)
  proved require @notes().is_sent(side, target, known), target > current
  claim @is_sound(current + 1, current + 1) and @only_routes_sides(old self) and @is_handled(side)

  next_lane = @guide.lane_after(lane, Side { ..side, block: current }, target)
  carried = if @guide.carries_facts(next_lane) { known } else { Facts.unknown() }
  arrival = Arrival { sides: [side], facts: carried, lane: next_lane }
  proof @notes().side_may_wait(current, side, target, arrival)
  @arrivals[target].push(arrival)
}

// Follows a path past jumps and answered tests that have no statements before them, which takes no
// copying. Of the blocks that have been visited, it can only land on a head, since the others were
// built on facts that this path may not share.
pub fn landing_of(
  graph: [Block],
  is_head: [Bool],
  current: BlockId,
  target: BlockId,
  known: Facts,
) -> Landing {
  proved require faithful.is_linked(graph), is_head.size == graph.size
  require target < graph.size
  claim result.block < graph.size
    and (result.block == target or result.block > current or is_head[result.block])
  claim every floor in 0..=target {
    if is_floor(graph, floor) { result.block >= floor }
  }

  claim every input: List<Instruction> {
    if is_well_formed(graph, input) { may_skip(graph, input, known, target, result.block) }
  }

  var landing = Landing { block: target }, at = target, tests_passed: Size = 0, gaps_passed = 0
  for _ in 0..max_skips {
    invariant at < graph.size and every floor in 0..=target {
      if is_floor(graph, floor) { at >= floor }
    }

    invariant every input: List<Instruction> {
      if is_well_formed(graph, input) { may_skip(graph, input, known, target, at) }
    }

    if graph[at].has_body() or gaps_passed >= max_gaps_passed { break }
    :jump(next) = settled(graph[at].exit, known) else break
    if graph[at].exit is :test(condition, _, _) {
      tests_passed += 1
      gaps_passed += known.gaps_passed(condition)
    }

    prove every input: List<Instruction> {
      if is_well_formed(graph, input) { may_skip(graph, input, known, target, next) }
    } by {
      one_more_skip(graph, input, known, target, at, next)
    }

    at = next
    if at > current or is_head[at] { landing = Landing { block: at, tests_passed } }
  }

  landing
}

fn Sweep.connect(edit self, side: Side, target: BlockId) {
  proved require has_shapes(@versions, @output), @notes().may_join(side, target)
  claim identical(self, Sweep { ..old self, output: @output }) and has_shapes(@versions, @output)
  claim @only_routes_sides(old self) and @is_handled(side)

  edit exit = @output[side.block].exit
  exit = match exit {
    :test(condition, if_true, _) if side.is_false => :test(condition, if_true, target)
    :test(condition, _, if_false) => :test(condition, target, if_false)
    else => exit.redirected(_ => target)
  }
}
