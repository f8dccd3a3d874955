// Builds rules for the tests, and counts the tests that orders take in them.

import ../../assembly
import ../../bytecode { Instruction }
import ../../samples { Sample }
import ../../shortcut { Tuned }
import ./checkout { ample_steps, sample }

// Assembles lines that are separated by semicolons, where a label can share its line.
pub fn code_of(source: Str) -> List<u8> {
  assembly.assemble(source.replace(";", "\n").replace(":", ":\n"))
}

pub fn program_of(source: Str) -> List<Instruction> { bytecode.decode(code_of(source)) }

// The copy repeats 4 bytes, so code with this rule doesn't get its roomy code at a smaller limit.
pub fn rule_with_a_copy() -> List<u8> {
  code_of("if r7 < 5 goto a; act 1 r7; a: act 2 r7; if r7 < 9 goto b; act 3 r7; b:")
}

// One test can be skipped before the loop, and one in each lap. Either takes a copy of 9 bytes.
pub fn rules_with_a_loop() -> List<u8> {
  code_of("""
    if r0 < 5000 goto a; act 1 r0; a: act 2 r0; if r0 < 9000 goto top; act 3 r0
    top: r2 = ask 9 r5
    if r2 < 50 goto b; act 4 r2; b: act 5 r2; if r2 < 90 goto next; act 6 r2
    next: r5 = r5 - 1; if r5 > 0 goto top
    """)
}

pub fn three_laps(answers: [Int], count: u32 = 1) -> Sample {
  sample([100, 0, 0, 0, 0, 3], count, answers)
}

pub fn joined_rules(count: Size, rule: fn(Int) -> Text) -> List<u8> {
  List.filled_by(count, k => code_of(rule(k))).flat_map(code => code)
}

pub fn tuned(code: [u8], byte_limit: Size, orders: [Sample]) -> Tuned {
  found = shortcut.optimize_for(code, byte_limit, orders, ample_steps)
  expect found.copied_bytes <= byte_limit
  found
}

// The host always answers 0.
pub fn tests_in(code: [u8], orders: [Sample]) -> Int {
  program = bytecode.decode(code)
  orders.sum(order => checkout.run(program, order.registers, ample_steps).usage.tests * order.count)
}
