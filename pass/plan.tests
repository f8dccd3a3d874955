import ../assembly
import ../bytecode
import ../test/helpers/shop { code_of, program_of }
import ./blocks
import ./layout
import ./sweep

// Blocks 0, 2 and 4 end in the tests.
const rules = """
  if r0 < 5 goto a; act 1 r0; a:
  if r1 < 5 goto b; act 2 r0; b:
  act 3 r0; if r0 < 9 goto c; act 4 r0; c:
  """

fn swept(copied: [BlockId], room: Size) -> Text {
  var planned = Plan.new()
  lane = planned.branch_off(common_lane, [Side { block: 0 }])
  for id in copied { planned.add_copy(lane, id) }

  input = program_of(rules)
  graph = layout.tidy(sweep.skip_answered_tests(blocks.divide(input), input, room, :plan(planned)))
  assembly.disassemble(bytecode.encode(blocks.flatten(graph, input).program))
}

test "a lane gets its own blocks, and its paths meet again within it" {
  expect swept([2, 3, 4], 99) == assembly.disassemble(code_of("""
    if r0 < 5 goto small else large
    small: if r1 < 5 goto small_3 else small_2
    large: act 1 r0; if r1 < 5 goto large_3 else large_2
    small_2: act 2 r0; small_3: act 3 r0; goto end
    large_2: act 2 r0; large_3: act 3 r0; if r0 < 9 goto end; act 4 r0
    end:
    """))
}

test "a lane that stops short of its test, or runs out of room, changes nothing" {
  expect swept([2, 3], 99) == assembly.disassemble(code_of(rules))
  expect swept([2, 3, 4], 26) == assembly.disassemble(code_of(rules))
}

test "no room goes to a path that the plan leaves out" {
  var planned = Plan.new()
  _ = planned.branch_off(common_lane, [Side { block: 2 }])
  input = program_of("if r0 < 9 goto a; act 1 r0; a: if r0 < 5 goto b; act 2 r0; b:")
  graph = blocks.divide(input)
  expect sweep.skip_answered_tests(graph, input, 99, :lookahead(0)).size == graph.size + 1
  expect sweep.skip_answered_tests(graph, input, 99, :plan(planned)) == graph
}
