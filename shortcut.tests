import ./assembly

// Assembles lines that are separated by semicolons, where a label can share its line.
fn code_of(source: Str) -> List<u8> {
  assembly.assemble(source.replace(";", "\n").replace(":", ":\n"))
}

fn listing(source: Str) -> Text { assembly.disassemble(code_of(source)) }

fn optimized(source: Str) -> Text { assembly.disassemble(optimize(code_of(source)).code) }

test "a test that's simply repeated disappears" {
  expect optimized("if r0 < 50 goto a; act 1 0; a: if r0 < 50 goto b; act 2 0; b:")
    == listing("if r0 < 50 goto b; act 1 0; act 2 0; b:")
}

test "only the path that settles a test skips it" {
  expect optimized("if r0 < 50 goto a; act 1 0; a: if r0 < 90 goto b; act 2 0; b:")
    == listing("if r0 < 50 goto b; act 1 0; if r0 < 90 goto b; act 2 0; b:")
}

test "a test stays if its operand has changed" {
  change = each("r0 = ask 3 0", "r0 = r0 - 1", "r1 = r2")
  source = "if r0 < r1 goto a; act 1 0; a: {change}; if r0 < r1 goto b; act 2 0; b:"
  expect optimized(source) == listing(source)
}

test "a loop keeps the facts about what it doesn't change, and only those" {
  expect optimized(
    "r0 = 0; r1 = 0; a: act 1 0; if r1 != 0 goto b; r0 = r0 + 1; if r0 < 9 goto a; b:"
  ) == listing("r0 = 0; r1 = 0; a: act 1 0; r0 = r0 + 1; if r0 < 9 goto a")
}

test "a loop's head doesn't trust one entrance when there's another" {
  source = "if r1 == 0 goto b; a: act 1 0; if r1 == 0 goto c; b: r0 = ask 2 0; if r0 < 9 goto a; c:"
  expect optimized(source) == listing(source)
}

test "a path that settles a loop's own test leaves directly" {
  expect optimized("a: if r1 == 1 goto b; r0 = ask 1 0; if r0 < 9 goto a; r1 = 1; goto a; b:")
    == listing("a: if r1 == 1 goto b; r0 = ask 1 0; if r0 < 9 goto a; r1 = 1; b:")
}

test "a loop that never ends still doesn't" {
  expect optimized("a: if r0 == r0 goto a; act 1 0") == listing("a: goto a")
}

expect optimize([]).code.is_empty()
expect optimize([0, 0xff]) fails :unknown_opcode(1)
