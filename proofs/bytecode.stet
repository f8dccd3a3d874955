// Lemmas about the encoding.

part of bytecode

pub proof fn offset_is_size(program: [Instruction], at: Int) {
  require 0 <= at <= program.size
  claim offset_of(program, at) == size_of(program[..at])
}

proof fn appending_keeps_instructions(
  before: [u8],
  code: [u8],
  program: [Instruction],
  count: Int,
) {
  require before.is_prefix_of(code), every at in 0..count { has_instruction(before, program, at) }
  claim every at in 0..count { has_instruction(code, program, at) }
}

// Whether positions numbers the starts up to the one after count instructions, and no other byte.
spec fn lists_starts(positions: [Target], code: [u8], count: Int) -> Bool {
  (every at in 0..=count {
    start_of(code, at) < positions.size and positions[start_of(code, at)] == at
  })
    and every offset, position in positions {
      position == no_position or (position <= count and start_of(code, position) == offset)
    }
}

// Whether an instruction's targets are where the distances that were read for it lead.
spec fn is_resolved(
  code: [u8],
  count: Int,
  at: Int,
  read: Instruction,
  found: Instruction,
) -> Bool {
  end = start_of(code, at + 1)
  found.stays_within(count) and match found {
    :jump(target) => read is :jump(distance) and start_of(code, target) == end + i32.wrap(distance)
    :test(condition, if_true, if_false) => {
      read is :test(tested, to_true, to_false)
        and tested == condition
        and start_of(code, if_true) == end + i32.wrap(to_true)
        and start_of(code, if_false) == end + i32.wrap(to_false)
    }
    :statement(_) | :stop => read == found
  }
}

proof fn starts_are_offsets(code: [u8], read: [Instruction]) {
  require start_of(code, read.size) == code.size
  require every at, instruction in read { is_written(code, start_of(code, at), instruction) }
  claim every at in 0..read.size {
    start_of(code, at + 1) == start_of(code, at) + read[at].byte_size()
  }

  claim every count in read.size..=code.size { start_of(code, count) == code.size }
}

proof fn resolving_gives_the_program(code: [u8], read: [Instruction], program: [Instruction]) {
  require start_of(code, read.size) == code.size <= max_code_size, program.size == read.size
  require every at, instruction in read { is_written(code, start_of(code, at), instruction) }
  require every at in 0..read.size { is_resolved(code, read.size, at, read[at], program[at]) }
  claim encodes(code, program)

  starts_are_offsets(code, read)
  prove every at in 0..read.size { program[at].byte_size() == read[at].byte_size() }
  prove every at in 0..=read.size { offset_of(program, at) == start_of(code, at) }
  prove every at in 0..read.size { with_distances(program, at) == read[at] }
  offset_is_size(program, program.size)
}
