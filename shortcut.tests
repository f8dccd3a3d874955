import ./assembly
import ./test/helpers/checkout { ample_steps, sample }
import ./test/helpers/shop { code_of }

fn listing(source: Str) -> Text { assembly.disassemble(code_of(source)) }

fn held_to(code: [u8], byte_limit: Size) -> Optimized {
  code_within(bytecode.decode(code), byte_limit)
}

// The pass has to get there within the limit too, or the roomy code could hide what it missed.
fn optimized(source: Str, byte_limit: Size = 0) -> Text {
  code = optimize(code_of(source), byte_limit).code
  expect held_to(code_of(source), byte_limit).code == code
  assembly.disassemble(code)
}

test "a test that's simply repeated disappears" {
  expect optimized("if r0 < 50 goto a; act 1 0; a: if r0 < 50 goto b; act 2 0; b:")
    == listing("if r0 < 50 goto b; act 1 0; act 2 0; b:")
}

test "only the path that settles a test skips it" {
  expect optimized("if r0 < 50 goto a; act 1 0; a: if r0 < 90 goto b; act 2 0; b:")
    == listing("if r0 < 50 goto b; act 1 0; if r0 < 90 goto b; act 2 0; b:")
}

test "a test disappears if each country's own threshold settles it in the same way" {
  thresholds = """
    if r1 != 276 goto abroad; r2 = 5000; if r0 >= 2000 goto end else a
    abroad: r2 = 9000; if r0 >= 7000 goto end
    a: act 1 r0
    """

  expect optimized("{thresholds}; if r0 < r2 goto end; act 2 r0; end:", each(0, 999))
    == listing("{thresholds}; end:")
}

test "a value that was ruled out is still ruled out after arithmetic" {
  guards = "if r0 < 0 goto end; if r0 > 99 goto end; if r0 == 5 goto end"
  step = each("r1 = r0 + 5", "r1 = r0 - -5", "r1 = r0 * 2")
  expect optimized("{guards}; {step}; if r1 == 10 goto end; act 1 0; end:")
    == listing("{guards}; {step}; act 1 0; end:")
}

test "a path skips tests of long lists up to 2,048 gaps, or all if it's alone or copied" {
  bounds = "if r2 < 0 goto end; if r2 > 499 goto end; if r3 < 0 goto end; if r3 > 499 goto end;"
  blocked = List.filled_by(500, i => "if r{2 + i % 2} == {i} goto end;").join("")
  lists = bounds + blocked + List.filled_by(8, i => "r{4 + i} = r3 + 0;").join("")
  rest = "act 1 r0; end:"
  checks = List.filled_by(8, i => "if r2 == r{4 + i} goto end;").join("")
  expect optimized("{lists} {checks} {rest}") == listing("{lists} {rest}")

  // Each test takes 498 gaps, so after five the path joins one that knows nothing.
  code = code_of("if r0 == 1 goto check; {lists} goto check; check: {checks} {rest}")
  (byte_limit, checks_left) = each((0, 3), (999, 0))
  program = bytecode.decode(held_to(code, byte_limit).code)
  expect checkout.run(program, [0, 0, 1, 2], 999).usage.tests == 505 + checks_left

  // The copy is gone by the end, so optimize gives that code at any limit.
  expect optimize(code, byte_limit) == held_to(code, 999)
}

test "a test stays if its operand has changed" {
  change = each("r0 = ask 3 0", "r0 = r0 - 1", "r1 = r2")
  source = "if r0 < r1 goto a; act 1 0; a: {change}; if r0 < r1 goto b; act 2 0; b:"
  expect optimized(source, each(0, 999)) == listing(source)
}

test "a test that isn't settled stays, though both of its sides lead to the same place" {
  (code, byte_limit) = (code_of("if r0 < 5 goto a; a: act 1 r0"), each(0, 100))
  expect code.size == 18 and optimize(code, byte_limit).code == code

  found = optimize_for(code, byte_limit, [sample([])], ample_steps)
  expect found.code == code and found.old_tests == 1 and found.new_tests == 1
}

test "a loop keeps the facts about what it doesn't change, and only those" {
  expect optimized(
    "r0 = 0; r1 = 0; a: act 1 0; if r1 != 0 goto b; r0 = r0 + 1; if r0 < 9 goto a; b:"
  ) == listing("r0 = 0; r1 = 0; a: act 1 0; r0 = r0 + 1; if r0 < 9 goto a")
}

test "a loop's head doesn't trust one entrance when there's another" {
  source = "if r1 == 0 goto b; a: act 1 0; if r1 == 0 goto c; b: r0 = ask 2 0; if r0 < 9 goto a; c:"
  expect optimized(source) == listing(source)
}

test "a path that settles a loop's own test leaves directly" {
  expect optimized("a: if r1 == 1 goto b; r0 = ask 1 0; if r0 < 9 goto a; r1 = 1; goto a; b:")
    == listing("a: if r1 == 1 goto b; r0 = ask 1 0; if r0 < 9 goto a; r1 = 1; b:")
}

test "a loop that never ends still doesn't" {
  expect optimized("a: if r0 == r0 goto a; act 1 0") == listing("a: goto a")
}

test "the instructions between two tests are copied, if they fit" {
  source = "if r0 < 50 goto a; act 1 0; a: act 2 0; if r0 < 90 goto b; act 3 0; b:"

  // The copy is an action of seven bytes, and a jump of five.
  expect optimize(code_of(source), each(12, 999)).copied_bytes == 12
  expect optimized(source, 11) == listing(source)
  expect optimized(source, 12) == listing("""
    if r0 < 50 goto small else large
    small: act 2 0; goto end
    large: act 1 0; act 2 0; if r0 < 90 goto end; act 3 0
    end:
    """)
}

test "a path skips a test after a discount, though another path's total might wrap" {
  tiers = code_of("if r0 < 2000 goto end; act 1 0; if r0 < 5000 goto end; act 2 0; end:")
  discount = code_of("r1 = r0 - 500; if r1 < 9000 goto end; act 3 0; end:")
  code = optimize(tiers + discount, 999).code
  expect checkout.run(bytecode.decode(code), [3000], 99).usage.tests == 2
}

test "a whole rule about something else is copied, with its own test" {
  source = """
    if r0 < 50 goto a; act 1 0; a:
    if r1 != 7 goto b; act 2 0; b:
    r2 = r0; if r2 < 50 goto c; act 3 0; c:
    """

  expect optimized(source, 999) == listing("""
    if r0 < 50 goto small else large
    small: if r1 != 7 goto small_3 else small_2
    large: act 1 0; if r1 != 7 goto large_3 else large_2
    small_2: act 2 0; small_3: r2 = r0; goto end
    large_2: act 2 0; large_3: r2 = r0; act 3 0
    end:
    """)
}

test "a loop's body is copied like any other code" {
  source = "top: r0 = ask 1 0; if r0 < 5 goto a; act 2 0; a: act 3 0; if r0 < 5 goto top"
  expect optimized(source, 999) == listing(
    "top: r0 = ask 1 0; if r0 < 5 goto a else b; a: act 3 0; goto top; b: act 2 0; act 3 0"
  )
}

test "a tight limit goes to two cheap copies, though a dear one comes first" {
  rules = [(0, 3), (1, 1), (2, 1)].map(((register, actions)) => {
    between = "act 2 0;".repeat(actions)
    code_of(
      "if r{register} < 5 goto a; act 1 0; a: {between} if r{register} < 9 goto b; act 3 0; b:"
    )
  })

  // The first rule's copy takes 26 bytes, and each of the others takes 12.
  expect optimize(rules[0], 26).copied_bytes == 26
  expect optimize(rules[0] + rules[1] + rules[2], 26).code
    == rules[0] + optimize(rules[1], 12).code + optimize(rules[2], 12).code
}

test "a far test is skipped when there's room" {
  between = "act 2 0;".repeat(1000)
  code = code_of("if r0 < 5 goto a; act 1 0; a: {between} if r0 < 9 goto b; act 3 0; b:")
  expect optimize(code, 7004).code == code
  expect optimize(code, each(7005, 1 << 56)).copied_bytes == 7005
}

test "room isn't wasted on more copies than can be finished" {
  // Skipping all of the second round of tests would take 2^16 versions of a block.
  round =
    List.filled_by(16, i => code_of("if r{i} == 0 goto a; act 1 r0; a:")).flat_map(rule => rule)
  program = bytecode.decode(optimize(round + round, 3000).code)
  expect checkout.run(program, [], 99).usage.tests < 32
}

// Names the candidate that wins, given the tests that the samples take in each.
fn winner_among(plain: Int, tuned: Int, spread: Int?, may_lose_gains: Bool) -> Text {
  found = winner(candidate("plain", plain), candidate("tuned", tuned), may_lose_gains, () => {
    candidate("spread", spread else panic("this candidate needn't be made"))
  })

  found.code.utf8_lossy()
}

fn candidate(name: Str, new_tests: Int) -> Tuned {
  Tuned { code: name.bytes, copied_bytes: 0, origins: [], old_tests: 9, new_tests }
}

test winner_among {
  5, 4, none, false => "tuned"
  5, 5, none, false => "plain"
  5, 6, none, false => "plain"
  5, 4, none, true  => "tuned"
  5, 5, 5, true     => "spread"
  5, 6, 4, true     => "spread"
  5, 5, 6, true     => "tuned"
  5, 6, 6, true     => "plain"
}

fn message_of(call: fn() fails Damaged | Unfinished) -> Text {
  call() catch failure { return "{failure}" }
  panic("the call should have failed")
}

test "both calls say what the damage is, and where" {
  cases: List<(List<u8>, Text)> = [
    ([0, 5, 1], "the instruction at byte 1 is incomplete"),
    ([0, 255], "byte 1 isn't an opcode"),
    ([0, 2, 1, 0, 0, 0], "the instruction at byte 1 leads to no instruction"),
  ]

  for (code, message) in cases {
    expect message_of(() => _ = optimize(code, 99)) == message
    expect message_of(() => _ = optimize_for(code, 99, [sample([])], ample_steps)) == message
  }
}

expect optimize([], 99).code.is_empty()
expect optimize([0, 0xff], 99) fails :unknown_opcode(1)
