// Looks ahead from some edges into a block, to find the copies that would pay if their samples were
// kept apart. A copy pays if the tests that it saves are worth its bytes, at a price in tests for
// each byte.

import sorted { SortedMap }
import ../bytecode { Instruction }
import ./blocks { Block, BlockId }
import ./offers { Copied, Offer }
import ./survey { Edge, Survey, Traffic }
import ./sweep { Landing }
import ./walk

// A path counts only this share of what it saves toward going on. Otherwise, at just the wrong
// price, every probe would go to the end of the code, and none would pay.
const reinvested = 0.9

// In a `tree`, paths that part stay apart, so each skips all that it can. In a `region` they meet
// again, so tests about other things don't multiply the copies.
pub type Shape = tree | region

// A probe that isn't paying its way goes on for `patience` blocks, and at least to the horizon.
pub data Terms { price: F64, room: Size, patience: Size, horizon: BlockId }

pub data Finding {
  offer: Offer,
  // If the samples never parted, the other shape would be just the same.
  has_forked: Bool,
  // Where the traces come back to blocks that aren't copied, if the offer is taken.
  returns: List<(Traffic, BlockId)>,
  // The most tests that any path saved for each byte, whether or not that paid.
  best_rate: F64,
}

// An edge that has landed at a block, and the copy that it left, unless it's the first.
type Path { edge: Edge, parent: Size? }

// Traces that the probe gave up on, with their last copy and the block that they went on to.
type Ending { traffic: Traffic, parent: Size?, block: BlockId }

// How things stand after a copy and its ancestors. The surplus is bytes that they've lately earned.
type Account {
  weight: F64,
  patience: F64,
  horizon: BlockId,
  surplus: F64 = 0.0,
  bytes: Int = 0,
  saved: F64 = 0.0,
}

type Probe {
  survey: read Survey,
  shape: Shape,
  terms: Terms,
  waiting: SortedMap<BlockId, List<Path>> = SortedMap(),
  ended: List<Ending> = [],
  copies: List<Copied> = [],
  accounts: List<Account> = [],
  has_forked: Bool = false,
  best_rate: F64 = 0.0,
}

pub fn explore(seen: Survey, edges: [Edge], shape: Shape, terms: Terms) -> Finding {
  var probe = Probe { survey: seen, shape, terms }
  _ = probe.send(seen.merged(edges), none)
  while probe.waiting.pop_first() is some(next) {
    if shape == :tree {
      for path in take next.value { probe.copy_block(path) }
    } else {
      // A region is taken in order, as far as it pays, so each copy's parent is the one before it.
      edge = seen.merged(next.value.map(path => path.edge))
      probe.copy_block(Path { edge, parent: Size.of(probe.copies.size - 1) })
    }
  }

  is_kept = offers.paying(probe.copies, terms.price)
  Finding {
    offer: Offer.of(edges.map(edge => edge.side), probe.copies, is_kept),
    has_forked: probe.has_forked,
    returns: probe.returns(is_kept),
    best_rate: probe.best_rate,
  }
}

// A trace comes back at the first of its copies that isn't kept, or else where it was given up on.
fn Probe.returns(self, is_kept: [Bool]) -> List<(Traffic, BlockId)> {
  var first_dropped = List<BlockId?>()
  for at, copied in @copies {
    earlier = if copied.parent is some(parent) { first_dropped[parent] } else { none }
    first_dropped.push(if is_kept[at] { none } else { some(earlier else copied.block) })
  }

  @ended.map(ending => {
    dropped = if ending.parent is some(parent) { first_dropped[parent] } else { none }
    (ending.traffic, dropped else ending.block)
  })
}

// Returns the tests that the edge's samples skip on the way.
fn Probe.send(edit self, take edge: Edge, parent: Size?) -> F64 {
  landing = if edge.exit is :fall(_) {
    Landing { block: edge.target }
  } else {
    sweep.landing_of(
      @survey.graph, @survey.loops.is_head, edge.side.block, edge.target, edge.flow.facts,
    )
  }

  saved = F64(landing.tests_passed) * edge.flow.weight
  if edge.is_fork and parent is not none { @has_forked = true }
  edge.target = landing.block
  @waiting.get_or_insert(landing.block, []).push(Path { edge, parent })
  saved
}

// Without `inline` here and on walk.run_body, optimize_for runs about 4% more instructions.
inline fn Probe.copy_block(edit self, take path: Path) {
  id = path.edge.target
  weight = path.edge.flow.weight
  exit = walk.pass_through(@survey.graph[id], @survey.input, edit path.edge.flow.facts)
  size = Block { ..@survey.graph[id], exit }.byte_size()

  // A copy is laid out just after the one that jumps to it, which then needs no jump.
  saves_jump = path.parent is not none and path.edge.exit is :jump(_)
  bytes = size - if saves_jump { Instruction.jump(0).byte_size() } else { 0 }
  var account = @account_of(path)
  if size == 0
      or @survey.loops.is_head[id]
      or account.bytes + bytes > @terms.room
      or @copies.size >= @terms.room + @terms.patience
      or (id > account.horizon
        and account.patience < 1.0
        and account.surplus < F64(max(bytes, 1))) {
    @ended.push(Ending { traffic: path.edge.flow.traffic, parent: path.parent, block: id })
    return
  }

  starts_lane = path.parent is not none and @shape == :tree and path.edge.is_fork
  turn = if starts_lane { some(path.edge.side) } else { none }
  var saved = if exit != @survey.graph[id].exit { weight } else { 0.0 }
  at = @copies.size
  seen = @survey
  seen.each_edge(id, exit, take path.edge.flow, edge => saved += @send(edge, at))
  @copies.push(Copied { block: id, parent: path.parent, turn, bytes, saved })

  account.bytes += bytes
  account.saved += saved
  account.patience -= 1.0
  earned = reinvested * saved / @terms.price
  account.surplus = min(max(account.surplus - F64(bytes), 0.0) + earned, F64(account.bytes))
  @accounts.push(account)
  @best_rate = max(@best_rate, account.saved / F64(account.bytes))
}

// The branches of a tree share out what their parent had left, and only the main one keeps its
// horizon.
fn Probe.account_of(self, path: Path) -> Account {
  weight = path.edge.flow.weight
  parent = path.parent
    else return Account { weight, patience: F64(@terms.patience), horizon: @terms.horizon }
  before = @accounts[parent]
  share = if @shape == :tree { weight / before.weight } else { 1.0 }
  Account {
    ..before,
    weight,
    patience: share * before.patience,
    surplus: share * before.surplus,
    horizon: if share > 0.5 { before.horizon } else { 0 },
  }
}
