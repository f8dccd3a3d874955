// Records the ways that the samples go through the blocks. No copy goes past a loop's head, so a
// run is cut at each one, and equal laps are counted together.

import bitset { BitSet }
import ../bytecode { Instruction }
import ../samples { Replay, Sample }
import ./blocks { Block, BlockId, Side, statement_at }

// On average, at most this many traces pass each block. So memory doesn't grow with the samples'
// steps.
const traces_per_block = 1024

// A trace is charged a bit for each block that it passes, and this many more.
const bits_per_trace = 256

// Small programs get as many bits as one with this many blocks.
const min_blocks = 1024

// A sample's position in the list, and how many orders take its path.
pub data Route { position: Size, count: i128 }

// A stretch of a run, from the first block or a head, up to the next head.
pub type Trace {
  pub readonly start: BlockId,
  last: BlockId,
  // The blocks whose test was false, counting from start.
  false_sides: BitSet,
  // How often the orders took it.
  pub readonly count: F64 = 0.0,
  // The same, plus its share of the traces that there was no room for.
  pub readonly weight: F64 = 0.0,
}

// The traces, by the hashes of their paths. None that was dropped had a priority above `threshold`.
type Recording { traces: Map<u64, Trace> = Map(), spare_bits: Int, threshold: F64 = 0.0 }

pub fn Trace.takes_false_side(self, id: BlockId) -> Bool { @false_sides.has(Int(id) - @start) }

// Picks one sample for each path that's taken. The order of the list makes no difference to that.
pub fn routes_of(graph: [Block], input: [Instruction], orders: [Sample]) -> List<Route> {
  var routes = Map<u64, Route>()
  for position, sample in orders {
    if sample.count == 0 { continue }
    var path: u64 = 0
    follow(graph, input, sample, side => path = hashed(path, side))

    edit route = routes.get_or_insert(path, Route { position, count: 0 })
    route.count += sample.count

    // Two paths might share a hash, so the first sample won't do.
    chosen = orders[route.position]
    if (sample.registers[..], sample.answers[..]) < (chosen.registers[..], chosen.answers[..]) {
      route.position = position
    }
  }

  routes.into_list().sorted_by(((path, _)) => path).map(((_, route)) => route)
}

pub fn record(
  graph: [Block],
  input: [Instruction],
  is_head: [Bool],
  orders: [Sample],
  routes: [Route],
) -> List<Trace> {
  var recording = Recording { spare_bits: traces_per_block * max(graph.size, min_blocks) }
  for Route { position, count } in routes {
    var steps = List<Side>()
    follow(graph, input, orders[position], side => {
      if is_head[side.block] {
        recording.add(steps, F64(count))
        steps.clear()
      }

      steps.push(side)
    })

    recording.add(steps, F64(count))
  }

  recording.drop_up_to(recording.threshold)
  recording.traces.map((_, kept) => Trace { ..kept, weight: max(kept.count, recording.threshold) })
}

// Calls visit with the side by which a sample leaves each block that it runs.
pub fn follow(graph: [Block], input: [Instruction], sample: Sample, visit: fn(Side)) {
  var replay = Replay.of(sample), id: BlockId = 0
  loop {
    block = graph[id]
    for at in block.start..block.end {
      if not replay.run(statement_at(input, at)) { panic("the sample has enough answers") }
    }

    is_false = block.exit is :test(condition, _, _) and not replay.meets(condition)
    visit(Side { block: id, is_false })
    id = block.exit.target(is_false) else return
  }
}

fn Recording.add(edit self, steps: [Side], count: F64) {
  start = steps.first()?.block else return
  var path: u64 = 0
  for side in steps { path = hashed(path, side) }

  if edit @traces.get(path) is some(known) {
    known.count += count
    return
  }

  var added = Trace { start, last: steps[steps.size - 1].block, false_sides: BitSet.new(), count }
  for side in reverse steps {
    if side.is_false { added.false_sides.add(side.block - start) }
  }

  @spare_bits -= added.bits()
  @traces[path] = added
  if @spare_bits < 0 {
    priorities = @traces.map((hash, kept) => priority(hash, kept)).sorted()
    @drop_up_to(max(@threshold, priorities[priorities.size / 2]))
  }
}

fn Recording.drop_up_to(edit self, threshold: F64) {
  @threshold = threshold
  for path, dropped in @traces {
    if priority(path, dropped) <= threshold { @spare_bits += dropped.bits() }
  }

  @traces.retain((path, kept) => priority(path, kept) > threshold)
}

fn Trace.bits(self) -> Int { bits_per_trace + Int(@last) - @start }

// This is priority sampling, with the hash as its random number. Every common trace is kept, and a
// rare one's chance is in proportion to its count.
fn priority(path: u64, counted: Trace) -> F64 {
  counted.count * F64(1 << 53) / F64(Int(path >> 11) + 1)
}

// The constants are SplitMix64's.
fn hashed(path: u64, side: Side) -> u64 {
  mixed = (path +% 0x9e37_79b9_7f4a_7c15 +% u64(side.number())) *% 0xbf58_476d_1ce4_e5b9
  (mixed ^ (mixed >> 27)) *% 0x94d0_49bb_1331_11eb
}
