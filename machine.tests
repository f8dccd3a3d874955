import ./test/helpers/shop { program_of }

test "a loop adds up the host's answers" {
  program = program_of("""
    next_item:
      r2 = ask 1 r0
      r1 = r1 + r2
      r0 = r0 - 1
      if r0 > 0 goto next_item
      r3 = r1
      goto charge
      act 8 0
    charge:
      act 2 r3
      stop
      act 9 0
    """)

  var registers = [0; register_count], actions = List<(Action, Int)>()
  registers[0] = 2
  usage = run(program, edit registers, 100, (action, value) => {
    actions.push((action, value))
    value * 100
  })

  expect actions == [(1, 2), (1, 1), (2, 300)]
  expect registers[..4] == [0, 300, 100, 300]
  expect usage == Usage { steps: 12, tests: 2 }
}

test "a program may take max_steps, and no more" {
  var registers = [0; register_count]
  expect run(program_of("r0 = 1\nr0 = 2"), edit registers, 2, (_, _) => 0).steps == 2
  expect run(program_of("r0 = 1\nr0 = 2"), edit registers, 1, (_, _) => 0) fails OutOfSteps { .. }
  expect run(program_of("a:\ngoto a"), edit registers, 50, (_, _) => 0) fails OutOfSteps { .. }
}

test "arithmetic wraps" {
  expect compute(Int.max_value(), :add, 1) == Int.min_value()
  expect compute(Int.min_value(), :subtract, 1) == Int.max_value()
  expect compute(1 << 62, :multiply, 4) == 0
}

test "each comparison does what its table says" {
  comparison = each(Comparison.all)
  expect compare(1, comparison, 2) == comparison.if_less
  expect compare(2, comparison, 2) == comparison.if_equal
  expect compare(3, comparison, 2) == comparison.if_greater
}
