// Optimizes two sets of 64 blocklists that share their refusals. Each list differs from its twin in
// one entry, so the two paths into a refusal agree on almost all that they know.

import ../assembly
import ../bytecode { Instruction }
import ../shortcut
import ./helpers/checkout
import ./helpers/resources { peak_bytes }

const memory_per_byte = 400

const entry_count = 16_000

fn blocklists() -> List<u8> {
  var source = "if r0 == 0 goto set0 else set1\n"
  for set in 0..2 {
    source.add("set{set}:\n")
    for i in 0..entry_count {
      value = if i % 250 == 0 { 2 * i + set } else { 2 * i }
      source.add("if r{2 + i / 250} == {value} goto x{i}\n")
    }

    source.add("goto end\n")
  }

  for i in 0..entry_count { source.add("x{i}:\nact {i} r0\ngoto end\n") }

  assembly.assemble("{source}end:")
}

fn actions_of(program: [Instruction], r0: Int, r2: Int) -> List<Int> {
  checkout.run(program, [r0, 0, r2], program.size).action_numbers()
}

fn main() {
  code = blocklists()
  optimized = shortcut.optimize(code, 0)
  peak = peak_bytes()
  if peak > memory_per_byte * code.size { panic("{code.size} bytes of code took {peak >> 20} MB") }

  program = bytecode.decode(optimized.code)
  if actions_of(program, 0, 0) != [0] { panic("the first set didn't refuse 0") }
  if not actions_of(program, 1, 0).is_empty() { panic("the second set refused 0") }
  if actions_of(program, 1, 1) != [0] { panic("the second set didn't refuse 1") }
}
