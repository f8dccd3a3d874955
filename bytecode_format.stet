// Says exactly which bytes stand for a program, and what counts as damage. Only claims use this.

part of bytecode

// Whether the code is the program's instructions, one after the other, and nothing else.
pub spec fn encodes(code: [u8], program: [Instruction]) -> Bool {
  code.size == size_of(program)
    and code.size <= max_code_size
    and every at in 0..program.size { has_instruction(code, program, at) }
}

pub spec fn is_encodable(program: [Instruction]) -> Bool {
  program.size <= offset_of(program, program.size) <= max_code_size
    and every instruction in program { instruction.stays_within(program.size) }
}

pub spec fn size_of(program: [Instruction]) -> Int {
  program.sum(instruction => instruction.byte_size())
}

// The byte at which an instruction starts.
pub spec fn offset_of(program: [Instruction], at: Int) -> Int {
  claim result >= 0

  if at <= 0 { return 0 }
  offset_of(program, at - 1) + if at <= program.size { program[at - 1].byte_size() } else { 0 }
}

// Whether each target is one of so many instructions, or the end.
pub spec fn Instruction.stays_within(self, count: Int) -> Bool {
  match self {
    :jump(target) => target <= count
    :test(_, if_true, if_false) => if_true <= count and if_false <= count
    :statement(_) | :stop => true
  }
}

spec fn has_instruction(code: [u8], program: [Instruction], at: Int) -> Bool {
  0 <= at < program.size
    and program[at].stays_within(program.size)
    and is_written(code, offset_of(program, at), with_distances(program, at))
}

spec fn is_written(code: [u8], offset: Int, instruction: Instruction) -> Bool {
  end = offset + instruction.byte_size()
  0 <= offset and end <= code.size and code[offset..end] == instruction.bytes()
}

// An instruction, with the bits of each target's distance in place of that target.
spec fn with_distances(program: [Instruction], at: Int) -> Instruction {
  require 0 <= at < program.size

  match program[at] {
    :jump(target) => :jump(distance_bits(program, at, target))
    :test(condition, if_true, if_false) => {
      :test(condition, distance_bits(program, at, if_true), distance_bits(program, at, if_false))
    }
    :statement(_) | :stop => program[at]
  }
}

spec fn distance_bits(program: [Instruction], at: Int, target: Int) -> u32 {
  u32((offset_of(program, target) - offset_of(program, at + 1)).floor_mod(1 << 32))
}

spec fn Instruction.bytes(self) -> [u8] {
  claim result.size == @byte_size() and length_of(result[0]) == result.size

  match self {
    :stop => [0x00]
    :jump(distance) => [0x02] + four_bytes(distance)
    :statement(statement) => statement.bytes()
    :test(Condition { left, comparison, right }, if_true, if_false) => {
      opcode: u8 = match comparison {
        :equal => 0x10
        :unequal => 0x12
        :less => 0x14
        :at_least => 0x16
        :greater => 0x18
        :at_most => 0x1a
      }

      with_operand(opcode, [left], right) + four_bytes(if_true) + four_bytes(if_false)
    }
  }
}

spec fn Statement.bytes(self) -> [u8] {
  match self {
    :set(destination, value) => with_operand(0x04, [destination], value)
    :act(action, value) => with_operand(0x06, two_bytes(action), value)
    :ask(destination, action, value) => with_operand(0x08, [destination] + two_bytes(action), value)
    :compute(destination, left, :add, right) => with_operand(0x0a, [destination, left], right)
    :compute(destination, left, :subtract, right) => with_operand(0x0c, [destination, left], right)
    :compute(destination, left, :multiply, right) => with_operand(0x0e, [destination, left], right)
  }
}

spec fn with_operand(opcode: u8, fields: [u8], operand: Operand) -> [u8] {
  match operand {
    :register(register) => [opcode] + fields + [register]
    :constant(value) => [opcode +% 1] + fields + four_bytes(u32.wrap(value))
  }
}

spec fn two_bytes(n: u16) -> [u8] { [u8.wrap(n), u8.wrap(n >> 8)] }

spec fn four_bytes(n: u32) -> [u8] {
  [u8.wrap(n), u8.wrap(n >> 8), u8.wrap(n >> 16), u8.wrap(n >> 24)]
}

// Whether the code has this damage, at this place.
pub spec fn has_damage(code: [u8], damage: Damaged) -> Bool {
  match damage {
    :too_large => code.size > max_code_size
    :unknown_opcode(offset) =>
      is_start(code, offset) and offset < code.size and length_of(code[offset]) == 0
    :truncated(offset) =>
      is_start(code, offset) and offset < code.size and offset + length_of(code[offset]) > code.size
    :bad_target(offset) => is_start(code, offset) and leads_nowhere(code, offset)
  }
}

spec fn leads_nowhere(code: [u8], offset: Int) -> Bool {
  any instruction: Instruction {
    is_written(code, offset, instruction) and has_bad_distance(code, offset, instruction)
  }
}

spec fn has_bad_distance(code: [u8], offset: Int, instruction: Instruction) -> Bool {
  end = offset + instruction.byte_size()
  match instruction {
    :jump(distance) => not is_start(code, end + i32.wrap(distance))
    :test(_, if_true, if_false) => {
      not is_start(code, end + i32.wrap(if_true)) or not is_start(code, end + i32.wrap(if_false))
    }
    :statement(_) | :stop => false
  }
}

// Whether reading whole instructions from the first byte comes to this one.
spec fn is_start(code: [u8], offset: Int) -> Bool {
  any count in 0..=code.size { start_of(code, count) == offset }
}

// Where so many instructions end. It goes no further than the end of the code, or a bad opcode.
spec fn start_of(code: [u8], count: Int) -> Int {
  claim result >= 0

  if count <= 0 { return 0 }
  before = start_of(code, count - 1)
  if before < code.size { before + length_of(code[before]) } else { before }
}

// The size of an instruction that starts with this byte, or 0 if none does.
spec fn length_of(opcode: u8) -> Int {
  extra = 3 * Int(opcode % 2)  // A constant is three bytes longer than a register.
  match opcode {
    0x00 => 1
    0x02 => 5
    0x04..=0x05 => 3 + extra
    0x06..=0x07 | 0x0a..=0x0f => 4 + extra
    0x08..=0x09 => 5 + extra
    0x10..=0x1b => 11 + extra
    else => 0
  }
}

// Whatever encodes a program is accepted, and read as that program.
pub proof fn valid_code_is_read(code: [u8], program: [Instruction]) {
  require encodes(code, program)
  claim decode(code) == program

  prove every damage: Damaged { not has_damage(code, damage) } by {
    valid_code_has_no_damage(code, program, damage)
  }

  if decode(code) returns read { code_has_one_meaning(code, program, read) }
}

pub proof fn decoding_undoes_encoding(program: [Instruction]) {
  claim if encode(program) returns code { decode(code) == program }

  if encode(program) returns code { valid_code_is_read(code, program) }
}
