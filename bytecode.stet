// The instructions of a machine with 256 registers of 64 bits, and their encoding as bytes.
//
//   opcode      instruction   what follows the opcode
//   00          stop
//   02          jump          distance
//   04          set           destination, operand
//   06          act           action, operand
//   08          ask           destination, action, operand
//   0a 0c 0e    + - *         destination, register, operand
//   10 to 1a    test          register, operand, distance if true, distance if false
//
// A register is one byte, an action is a u16 and a distance is an i32, all little-endian. An
// operand is a register, or an i32 if 1 is added to the opcode. A distance counts bytes from the
// end of its instruction, and code stops at its end, so joining two programs' bytes runs one after
// the other.

pub module

part bytecode_format, proofs/bytecode

import cursor { Cursor }

pub const register_count = 256

// This is the longest distance that a jump can hold.
pub const max_code_size = 0x7fff_ffff

pub type Register = u8
pub type Action = u16
pub type Operand = register(Register) | constant(i32)

// The position of an instruction in its list. The list's size stands for the end of the code.
pub type Target = u32

// Arithmetic wraps at 64 bits.
pub table Operation | symbol: Str {
  add               | "+"
  subtract          | "-"
  multiply          | "*"
}

// The last three columns say whether it's true when the left side is below, at or above the right.
pub table Comparison | symbol: Str | if_less: Bool | if_equal: Bool | if_greater: Bool {
  equal              | "=="        | false         | true           | false
  unequal            | "!="        | true          | false          | true
  less               | "<"         | true          | false          | false
  at_least           | ">="        | false         | true           | true
  greater            | ">"         | false         | false          | true
  at_most            | "<="        | true          | true           | false
}

pub data Condition { left: Register, comparison: Comparison, right: Operand }

// An instruction that always goes on to the next. `act` has the host perform an action on a value,
// and `ask` does the same and keeps the host's answer. A destination always comes first.
pub type Statement =
  | set(Register, Operand)
  | compute(Register, Register, Operation, Operand)
  | act(Action, Operand)
  | ask(Register, Action, Operand)

// A test goes to its first target if the condition is true, and otherwise to its second.
pub type Instruction = statement(Statement) | test(Condition, Target, Target) | jump(Target) | stop

// Each offset is that of the first byte of the damaged instruction.
pub type Damaged = truncated(Size) | unknown_opcode(Size) | bad_target(Size) | too_large

Damaged is Shown {
  fn text(self) -> Text {
    match self {
      :truncated(offset) => "the instruction at byte {offset} is incomplete"
      :unknown_opcode(offset) => "byte {offset} isn't an opcode"
      :bad_target(offset) => "the instruction at byte {offset} leads to no instruction"
      :too_large => "the code is longer than {max_code_size} bytes"
    }
  }
}

// Returns the register that the statement changes.
pub fn Statement.destination(self) -> Register? {
  match self {
    :set(register, _) | :compute(register, _, _, _) | :ask(register, _, _) => register
    :act(_, _) => none
  }
}

pub fn Instruction.byte_size(self) -> Size {
  match self {
    :stop => 1
    :jump(_) => 5
    :test(condition, _, _) => 10 + condition.right.byte_size()
    :statement(:set(_, operand)) => 2 + operand.byte_size()
    :statement(:compute(_, _, _, operand) | :act(_, operand)) => 3 + operand.byte_size()
    :statement(:ask(_, _, operand)) => 4 + operand.byte_size()
  }
}

fn Operand.byte_size(self) -> Size {
  if self is :constant(_) { 4 } else { 1 }
}

// Returns the byte at which each instruction starts, and then the size of the code.
pub fn offsets_of(program: [Instruction]) -> List<Size> {
  claim result.size == program.size + 1
  claim every at in 0..=program.size { result[at] == offset_of(program, at) }

  var offsets: List<Size> = [0], offset: Size = 0
  for at, instruction in program {
    invariant offsets.size == at + 1 and offset == offset_of(program, at)

    offset += instruction.byte_size()
    offsets.push(offset)
  }

  offsets
}

// Panics if a target is beyond the end of the program, or if the code would exceed max_code_size.
pub fn encode(program: [Instruction]) -> List<u8> {
  claim encodes(result, program)

  offsets = offsets_of(program)
  if offsets[program.size] > max_code_size { panic("the program is too large to encode") }

  var code = List<u8>()
  for at, instruction in program {
    invariant code.size == offset_of(program, at)
    invariant every done in 0..at { has_instruction(code, program, done) }

    end = offsets[at + 1]
    put_instruction(edit code, match instruction {
      :jump(target) => :jump(u32.wrap(offsets[target] - end))
      :test(condition, if_true, if_false) => {
        :test(condition, u32.wrap(offsets[if_true] - end), u32.wrap(offsets[if_false] - end))
      }
      :statement(_) | :stop => instruction
    })
  }

  code
}

// In place of each target, the instruction holds the bits of its distance.
fn put_instruction(edit code: List<u8>, instruction: Instruction) {
  claim code == old code + instruction.bytes()

  match instruction {
    :stop => code.push(0x00)
    :statement(statement) => put_statement(edit code, statement)
    :jump(distance) => {
      code.push(0x02)
      code.put_le32(distance)
    }
    :test(Condition { left, comparison, right }, if_true, if_false) => {
      put_with_operand(edit code, u8(0x10 + 2 * Int(comparison)), [left], right)
      code.put_le32(if_true)
      code.put_le32(if_false)
    }
  }
}

fn put_statement(edit code: List<u8>, statement: Statement) {
  claim code == old code + statement.bytes()

  match statement {
    :set(destination, value) => put_with_operand(edit code, 0x04, [destination], value)
    :act(action, value) => put_with_operand(edit code, 0x06, action.le_bytes(), value)
    :ask(destination, action, value) => {
      [low, high] = action.le_bytes()
      put_with_operand(edit code, 0x08, [destination, low, high], value)
    }
    :compute(destination, left, operation, right) => {
      put_with_operand(edit code, u8(0x0a + 2 * Int(operation)), [destination, left], right)
    }
  }
}

fn put_with_operand(edit code: List<u8>, opcode: u8, fields: [u8], operand: Operand) {
  claim code == old code + with_operand(opcode, fields, operand)

  code.push(if operand is :constant(_) { opcode + 1 } else { opcode })
  code.extend(fields)
  match operand {
    :register(register) => code.push(register)
    :constant(value) => code.put_le32(u32.wrap(value))
  }
}

// Checks all of the code, even parts that can't be reached.
pub fn decode(code: [u8]) -> List<Instruction> fails Damaged {
  claim if succeeds { encodes(code, result) and is_encodable(result) }
  claim if fails damage { has_damage(code, damage) }
  claim never panics
  claim terminates

  if code.size > max_code_size { fail :too_large }

  // A target can be ahead, so the instructions hold distances until all of them have been found.
  var program = List<Instruction>(), positions = List.filled(code.size + 1, no_position)
  var reader = cursor.new(code)
  positions[0] = 0
  while not reader.is_at_end() {
    invariant reader.position() == start_of(code, program.size)
    invariant reader.rest == code[reader.position()..]
    invariant positions.size == code.size + 1 and program.size <= reader.position()
    invariant lists_starts(positions, code, program.size)
    decreases reader.remaining()

    start = reader.position()
    instruction = read_instruction(edit reader) catch cursor.Error(_) {
      fail Damaged.truncated(start)
    }

    program.push(instruction)
    positions[reader.position()] = Target(program.size)
  }

  spec read = program
  proof starts_are_offsets(code, read)
  var start: Size = 0
  for at, edit instruction in program {
    invariant start == start_of(code, at) and program.size == read.size

    end = start + instruction.byte_size()
    instruction = resolved(instruction, end, positions) else fail Damaged.bad_target(start)
    start = end
  }

  proof resolving_gives_the_program(code, read, program)
  program
}

// Marks a byte in the middle of an instruction.
const no_position: Target = 0xffff_ffff

// Turns an instruction's distances into targets. It returns none if one leads to no instruction.
fn resolved(instruction: Instruction, end: Size, positions: [Target]) -> Instruction? {
  match instruction {
    :jump(distance) => :jump(try target_at(end, distance, positions))
    :test(condition, if_true, if_false) => {
      :test(
        condition,
        try target_at(end, if_true, positions),
        try target_at(end, if_false, positions),
      )
    }
    :statement(_) | :stop => instruction
  }
}

fn target_at(end: Size, distance: u32, positions: [Target]) -> Target? {
  position = try positions.get(end + i32.wrap(distance))
  if position == no_position { none } else { position }
}

// In place of each target, the result holds the bits of its distance.
fn read_instruction(edit reader: Cursor) -> Instruction fails cursor.Error | Damaged {
  spec rest = old reader.rest
  proved require rest.size > 0
  claim if succeeds {
    is_written(rest, 0, result) and reader.rest == rest[result.byte_size()..]
  }

  claim if succeeds {
    reader.position() == old reader.position() + result.byte_size()
  }

  claim if fails cursor.Error(_) { length_of(rest[0]) > rest.size }
  claim if fails Damaged(damage) {
    damage == :unknown_opcode(old reader.position()) and length_of(rest[0]) == 0
  }

  start = reader.position()
  opcode = reader.u8()
  match opcode {
    0x00 => :stop
    0x02 => :jump(reader.le32())
    0x04..=0x05 => :statement(:set(reader.u8(), read_operand(edit reader, opcode)))
    0x06..=0x07 => :statement(:act(reader.le16(), read_operand(edit reader, opcode)))
    0x08..=0x09 => :statement(:ask(reader.u8(), reader.le16(), read_operand(edit reader, opcode)))
    0x0a..=0x0f => {
      operation = Operation.all[(opcode - 0x0a) / 2]
      :statement(:compute(reader.u8(), reader.u8(), operation, read_operand(edit reader, opcode)))
    }
    0x10..=0x1b => {
      comparison = Comparison.all[(opcode - 0x10) / 2]
      left = reader.u8()
      right = read_operand(edit reader, opcode)
      :test(Condition { left, comparison, right }, reader.le32(), reader.le32())
    }
    else => fail Damaged.unknown_opcode(start)
  }
}

fn read_operand(edit reader: Cursor, opcode: u8) -> Operand {
  if opcode % 2 == 1 { :constant(i32.wrap(reader.le32())) } else { :register(reader.u8()) }
}
