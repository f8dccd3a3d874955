import ../test/helpers/shop { program_of }

test "a block ends at a test, a jump, a stop or a label, and flattening undoes that" {
  input = program_of("""
    top:
      act 1 r0
      if r0 < 5 goto small
      act 2 r0
      r1 = 7
    small:
      goto top
      stop
    """)

  is_small = Condition { left: 0, comparison: :less, right: :constant(5) }
  graph = divide(input)
  expect graph == [
    Block { start: 0, end: 1, body_size: 4, exit: :test(is_small, 2, 1) },
    Block { start: 2, end: 4, body_size: 10, exit: :fall(2) },
    Block { start: 4, end: 4, body_size: 0, exit: :jump(0) },
    Block { start: 5, end: 5, body_size: 0, exit: :stop },
    Block { start: 6, end: 6, body_size: 0, exit: :end },
  ]

  expect graph.sum(block => block.byte_size()) == bytecode.encode(input).size
  expect flatten(graph, input) == Flattened { program: input, origins: [0, 1, 2, 3, 4, 5] }
}

test "a jump to the next block is left off" {
  input = program_of("goto next\nnext:\nact 1 r0\ngoto end\nend:")
  expect flatten(divide(input), input)
    == Flattened { program: program_of("act 1 r0"), origins: [1] }
}

expect flatten(divide([]), []).program.is_empty()
