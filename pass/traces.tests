import ../bytecode
import ../test/helpers/checkout { sample }
import ../test/helpers/shop { code_of, three_laps }
import ./loops { Loops }

fn traces_of(code: [u8], orders: [Sample]) -> List<Trace> {
  input = bytecode.decode(code)
  graph = blocks.divide(input)
  record(graph, input, Loops.of(graph).is_head, orders, routes_of(graph, input, orders))
}

test "a run is cut at each head, and equal laps are counted together" {
  orders = [three_laps([10, 10, 10], 2), three_laps([], 0), three_laps([11, 60, 12], 5)]
  found = traces_of(shop.rules_with_a_loop(), orders).sorted_by(lap => (lap.count, lap.start))

  // Block 4 is the head, which tests the answer, and block 8 leaves the loop by its false side.
  expect found.map(lap => (lap.start, lap.takes_false_side(4), lap.takes_false_side(8), lap.count))
    == [
      (4, true, false, 5.0),
      (0, false, false, 7.0),
      (4, false, true, 7.0),
      (4, false, false, 9.0),
    ]
  expect found.all(lap => lap.weight == lap.count)
}

test "of too many traces, the common ones are kept, and some rare ones stand for the rest" {
  code = code_of(List.filled_by(13, i => "if r{i} == 0 goto a{i}; act 1 r0; a{i}:").join(""))
  var orders = List.filled_by(8192, n => sample(List.filled_by(13, i => (n >> i) & 1)))
  orders[77].count = 100

  found = traces_of(code, orders)
  expect 1024 <= found.size <= traces_per_block * min_blocks / bits_per_trace
  expect found.any(kept => kept.count == 100.0 and kept.weight == 100.0)
  expect 7000.0 < found.sum(kept => kept.weight) < 9500.0
  expect traces_of(code, orders.reversed()).map(kept => kept.false_sides.list())
    == found.map(kept => kept.false_sides.list())
}
