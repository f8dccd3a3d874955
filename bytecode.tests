const sample: List<Instruction> = [
  :statement(:set(1, :constant(-2))),
  :test(Condition { left: 1, comparison: :less, right: :register(9) }, 2, 7),
  :statement(:compute(3, 4, :multiply, :register(5))),
  :statement(:act(0x102, :register(3))),
  :statement(:ask(6, 0x304, :constant(7))),
  :jump(4),
  :stop,
]

test "the format, worked by hand" {
  expected: List<List<u8>> = [
    [0x05, 1, 0xfe, 0xff, 0xff, 0xff],
    [0x14, 1, 9, 0, 0, 0, 0, 22, 0, 0, 0],
    [0x0e, 3, 4, 5],
    [0x06, 2, 1, 3],
    [0x09, 6, 4, 3, 7, 0, 0, 0],
    [0x02, 0xf3, 0xff, 0xff, 0xff],
    [0x00],
  ]

  expect encode(sample) == expected.flat_map(bytes => bytes)
  expect decode(encode(sample)) == sample
  expect decode([]).is_empty()
}

test "decoding undoes encoding, and the sizes are right" (instructions: List<Instruction>) {
  places = u32(instructions.size + 1)
  program = instructions.map(instruction => match instruction {
    :jump(target) => Instruction.jump(target % places)
    :test(condition, a, b) => Instruction.test(condition, a % places, b % places)
    else => instruction
  })

  code = encode(program)
  expect decode(code) == program
  expect code.size == program.sum(instruction => instruction.byte_size())
}

test "damage is refused, with its place" {
  expect decode([0, 0x05, 1, 0, 0, 0]) fails :truncated(1)
  expect decode([0, 0, each(0x01, 0x03, 0x1c, 0xff)]) fails :unknown_opcode(2)

  // These lead past the end, into the jump itself, and before the start.
  expect decode([0, 0x02, 1, 0, 0, 0]) fails :bad_target(1)
  expect decode([0, 0x02, 0xfe, 0xff, 0xff, 0xff]) fails :bad_target(1)
  expect decode([0, 0x02, 0xf9, 0xff, 0xff, 0xff]) fails :bad_target(1)
  expect decode([0x10, 0, 0, 1, 0, 0, 0, 0, 0, 0, 0]) fails :bad_target(0)
  expect decode([0x10, 0, 0, 0, 0, 0, 0, 1, 0, 0, 0]) fails :bad_target(0)
}

test "code with any one byte changed is refused, or read as exactly what it says" {
  for at in 0..encode(sample).size {
    var code = encode(sample)
    for byte in 0..256 {
      code[at] = u8(byte)
      program = decode(code) catch _ { continue }
      expect encode(program) == code
    }
  }
}
