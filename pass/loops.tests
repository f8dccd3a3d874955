import ../test/helpers/shop { program_of }

test "loops that overlap count as one, and those that follow each other don't" {
  input = program_of("""
      r9 = 0
    a:
      r1 = r1 + 1
    b:
      r2 = ask 1 r8
      if r2 < 5 goto a
      act 1 r7
      if r2 < 9 goto b
    c:
      r3 = r4
      if r3 < 9 goto c
      r5 = 0
    """)

  graph = blocks.divide(input)
  found = Loops.of(graph)
  expect found.list == [Loop { first: 1, last: 3 }, Loop { first: 4, last: 4 }]
  expect found.is_head == [false, true, true, false, true, false, false]
  expect found.list[0].changed_registers(graph, input) == [1, 2]
  expect found.list[1].changed_registers(graph, input) == [3]
}
