// Times a test that's repeated between two blocklisted registers, with thousands of paths into it.
// One register is odd and the other even, so it takes every gap to show that they differ.

import ../assembly
import ../bytecode
import ../shortcut
import ./helpers/checkout
import ./helpers/resources { micros_used }

fn rules() -> List<u8> {
  var source =
    "if r2 < 0 goto end\nif r2 > 499 goto end\nif r3 < 0 goto end\nif r3 > 499 goto end\n"
  for value in 0..500 by 2 { source.add("if r2 == {value} goto end\n") }
  for value in 1..500 by 2 { source.add("if r3 == {value} goto end\n") }
  for path in 0..4000 { source.add("if r0 == {path} goto check\n") }

  assembly.assemble("{source}check:\n{"if r2 == r3 goto end\n".repeat(256)}act 1 r0\nend:")
}

fn main() {
  optimized = shortcut.optimize(rules(), 0)
  micros = micros_used()
  if micros > 1_000_000 { panic("the pass took {micros / 1000} ms") }

  outcome = checkout.run(bytecode.decode(optimized.code), [0, 0, 1, 2], 9999)
  if outcome.action_numbers() != [1] { panic("the order got the wrong actions") }
}
