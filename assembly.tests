test "every kind of line reads back as it was written" {
  source = """
    L0:
      r1 = -2147483648
      r255 = r1 * r2
      act 65535 r1
      r3 = ask 4 9
      if r3 <= r1 goto L0
      if r3 != 7 goto L52 else L53
      goto L53
    L52:
      stop
    L53:

    """

  expect disassemble(assemble(source)) == source
}

test "a test with no else goes on to the next instruction, past comments and blank lines" {
  code = assemble("if r1 > 5 goto end # large\n\n# small\nr2 = r1 - 1\nend:")
  expect bytecode.decode(code) == [
    :test(Condition { left: 1, comparison: :greater, right: :constant(5) }, 2, 1),
    :statement(:compute(2, 1, :subtract, :constant(1))),
  ]
}

test "a mistake is reported with its line" {
  expect assemble("\nhalt") fails SyntaxError { line: 2, problem: :unknown_instruction }
  expect assemble("r1 = r1 / 2") fails SyntaxError { line: 1, problem: :unknown_instruction }
  expect assemble("act 1 r0:") fails SyntaxError { line: 1, problem: :bad_register("r0:") }
  expect assemble("r256 = 1") fails SyntaxError { line: 1, problem: :bad_register("r256") }
  expect assemble("r1 = 2147483648") fails SyntaxError { line: 1, problem: :bad_operand(_) }
  expect assemble("act 65536 0") fails SyntaxError { line: 1, problem: :bad_action("65536") }
  expect assemble("a:\ngoto b") fails SyntaxError { line: 2, problem: :unknown_label("b") }
  expect assemble("a:\nstop\na:") fails SyntaxError { line: 3, problem: :repeated_label("a") }
}

fn message_for(source: Str) -> Text {
  _ = assemble(source) catch mistake { return "{mistake}" }
  panic("the source should have a mistake")
}

expect message_for("a:\ngoto b") == "line 2: there's no label b"
expect message_for("r256 = 1") == "line 1: r256 isn't a register from r0 to r255"

test "a space before a label's colon isn't part of its name" {
  expect assemble("goto a\na :\nact 1 0\na:") fails SyntaxError {
    line: 4,
    problem: :repeated_label("a"),
  }

  expect assemble("a :\ngoto a") == assemble("a:\ngoto a")
}

test "a comment ends at a carriage return" {
  expect assemble("# fee\ract 1 0\r") == assemble("act 1 0")
}
