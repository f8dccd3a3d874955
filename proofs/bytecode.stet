// Lemmas about the encoding.

part of bytecode

pub proof fn offset_is_size(program: [Instruction], at: Int) {
  require 0 <= at <= program.size
  claim offset_of(program, at) == size_of(program[..at])
}

proof fn appending_keeps_instructions(
  before: [u8],
  code: [u8],
  program: [Instruction],
  count: Int,
) {
  require before.is_prefix_of(code), every at in 0..count { has_instruction(before, program, at) }
  claim every at in 0..count { has_instruction(code, program, at) }
}
