// Lemmas about the encoding.

part of bytecode

pub proof fn offset_is_size(program: [Instruction], at: Int) {
  require 0 <= at <= program.size
  claim offset_of(program, at) == size_of(program[..at])
}

// Whether positions numbers the starts up to the one after count instructions, and no other byte.
spec fn lists_starts(positions: [Target], code: [u8], count: Int) -> Bool {
  (every at in 0..=count {
    start_of(code, at) < positions.size and positions[start_of(code, at)] == at
  })
    and every offset, position in positions {
      position == no_position or (position <= count and start_of(code, position) == offset)
    }
}

// Whether an instruction's targets are where the distances that were read for it lead.
spec fn is_resolved(
  code: [u8],
  count: Int,
  at: Int,
  read: Instruction,
  found: Instruction,
) -> Bool {
  end = start_of(code, at + 1)
  found.stays_within(count) and match found {
    :jump(target) => read is :jump(distance) and start_of(code, target) == end + i32.wrap(distance)
    :test(condition, if_true, if_false) => {
      read is :test(tested, to_true, to_false)
        and tested == condition
        and start_of(code, if_true) == end + i32.wrap(to_true)
        and start_of(code, if_false) == end + i32.wrap(to_false)
    }
    :statement(_) | :stop => read == found
  }
}

proof fn starts_are_offsets(code: [u8], read: [Instruction]) {
  require start_of(code, read.size) == code.size
  require every at, instruction in read { is_written(code, start_of(code, at), instruction) }
  claim every at in 0..read.size {
    start_of(code, at + 1) == start_of(code, at) + read[at].byte_size()
  }

  claim every count in read.size..=code.size { start_of(code, count) == code.size }
}

proof fn resolving_gives_the_program(code: [u8], read: [Instruction], program: [Instruction]) {
  require start_of(code, read.size) == code.size <= max_code_size, program.size == read.size
  require every at, instruction in read { is_written(code, start_of(code, at), instruction) }
  require every at in 0..read.size { is_resolved(code, read.size, at, read[at], program[at]) }
  claim encodes(code, program) and is_encodable(program)

  prove every at in 0..=read.size { offset_of(program, at) == start_of(code, at) }
}

pub proof fn offsets_rise(program: [Instruction], low: Int, high: Int) {
  require 0 <= low <= high <= program.size
  claim offset_of(program, low) + (high - low) <= offset_of(program, high)
}

proof fn valid_code_has_these_starts(code: [u8], program: [Instruction]) {
  require encodes(code, program)
  claim program.size <= code.size and offset_of(program, program.size) == code.size
  claim every at in 0..=code.size + 1 { start_of(code, at) == offset_of(program, at) }
  claim every at in program.size..=code.size + 1 { offset_of(program, at) == code.size }
}

proof fn bytes_have_one_meaning(code: [u8], offset: Int, a: Instruction, b: Instruction) {
  require is_written(code, offset, a), is_written(code, offset, b)
  claim a == b

  prove a.bytes()[0] == b.bytes()[0]
  prove a.bytes() == b.bytes()

  if a is :statement(first) and b is :statement(second) {
    prove first == second by { cases first, second }
  }

  if a is :test(first, _, _) and b is :test(second, _, _) {
    prove first.comparison == second.comparison
    prove first == second by { cases first.right, second.right }
    end = offset + a.byte_size()
    prove a is :test(_, x, y) and code.le32(end - 8) == x and code.le32(end - 4) == y
    prove b is :test(_, x, y) and code.le32(end - 8) == x and code.le32(end - 4) == y
  }

  if a is :jump(first) and b is :jump(second) {
    prove code.le32(offset + 1) == first and code.le32(offset + 1) == second
  }

  prove a == b by { cases a, b }
}

proof fn distance_is_exact(program: [Instruction], at: Int, target: Int) {
  require 0 <= at < program.size, 0 <= target <= program.size
  require offset_of(program, program.size) <= max_code_size
  claim offset_of(program, at + 1) + i32.wrap(distance_bits(program, at, target))
    == offset_of(program, target)
}

proof fn valid_code_has_no_damage(code: [u8], program: [Instruction], damage: Damaged) {
  require encodes(code, program)
  claim not has_damage(code, damage)

  valid_code_has_these_starts(code, program)
  prove every at in 0..program.size { not leads_nowhere(code, offset_of(program, at)) } by {
    offset = offset_of(program, at)
    prove every read: Instruction {
      if is_written(code, offset, read) { read == with_distances(program, at) }
    } by {
      bytes_have_one_meaning(code, offset, read, with_distances(program, at))
    }

    prove every target in 0..=program.size {
      is_start(code, offset_of(program, at + 1) + i32.wrap(distance_bits(program, at, target)))
    } by {
      distance_is_exact(program, at, target)
    }
  }
}

proof fn code_has_one_meaning(code: [u8], a: [Instruction], b: [Instruction]) {
  require encodes(code, a), encodes(code, b)
  claim a == b

  valid_code_has_these_starts(code, a)
  valid_code_has_these_starts(code, b)
  prove a.size == b.size

  prove every at in 0..a.size { a[at] == b[at] } by {
    bytes_have_one_meaning(code, offset_of(a, at), with_distances(a, at), with_distances(b, at))
    prove every x in 0..=a.size {
      every y in 0..=a.size {
        if distance_bits(a, at, x) == distance_bits(b, at, y) { x == y }
      }
    } by {
      distance_is_exact(a, at, x)
      offsets_rise(a, min(x, y), max(x, y))
    }
  }
}
