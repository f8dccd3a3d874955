// Makes random programs. Each has few registers and constants, so its tests often settle each
// other.

import random { Rng }
import ../../bytecode { Comparison, Condition, Instruction, Operand, Operation, Statement }

// The registers and constants that one program uses.
pub data Palette { registers: List<u8>, constants: List<i32> }

pub const small_palette = Palette { registers: [0, 1, 2], constants: [-1, 0, 1, 2] }

// `rules` jumps a short way ahead, as rules that are strung together do. `loops` sometimes jumps a
// short way back, and `tangle` jumps anywhere.
pub type Shape = rules | loops | tangle

// Any three registers, and constants at the ends of 32 bits.
pub fn extreme_palette(edit rng: Rng) -> Palette {
  (low, high) = (i32.min_value(), i32.max_value())
  constants: List<i32> = match rng.below(3) {
    0 => [low, low + 1, low + 2, -1, 1]
    1 => [high - 2, high - 1, high, -1, 1]
    else => [low, high, -1, 0, 2]
  }

  // The first two differ in just one bit, in case a set of registers drops that bit.
  first = u8(rng.below(256))
  Palette { registers: [first, first ^ u8(1 << rng.below(8)), 255], constants }
}

// The values of orders and of the host's answers. Most are around the constants, and some make
// arithmetic wrap.
pub fn Palette.values(self) -> List<Int> {
  var values: List<Int> = [Int.min_value(), Int.max_value()]
  for constant in @constants {
    for value in Int(constant) - 1..=Int(constant) + 1 { values.push_unique(value) }
  }

  values
}

pub fn random_program(edit rng: Rng, shape: Shape, palette: Palette) -> List<Instruction> {
  size = 1 + rng.below(40)
  List.filled_by(size, at => match rng.below(40) {
    0 => Instruction.stop
    1..=3 => Instruction.jump(target(edit rng, shape, at, size))
    4..=20 => {
      tested = condition(edit rng, palette)
      if_false = if rng.chance(0.8) { u32(at + 1) } else { target(edit rng, shape, at, size) }
      Instruction.test(tested, target(edit rng, shape, at, size), if_false)
    }
    else => Instruction.statement(statement(edit rng, u16(at), palette))
  })
}

// A short random program, and then a loop with 300 to 700 jumps and tests in a row. That's more
// than the pass follows one edge past. The loop is entered partway, and may have no statement.
pub fn random_long_loop(edit rng: Rng, palette: Palette) -> List<Instruction> {
  var program = random_program(edit rng, :rules, palette)
  head = program.size + 1
  tail = head + 300 + rng.below(400)
  end = tail + 4
  program.push(:test(condition(edit rng, palette), u32(head + rng.below(tail - head)), u32(head)))

  // A few tests leave the loop or start it again, and the others skip a jump or don't.
  repeated = condition(edit rng, palette)
  for at in head..tail {
    next = u32(at + 1)
    program.push(match rng.below(300) {
      0 => Instruction.test(condition(edit rng, palette), u32(end), next)
      1 => Instruction.test(
        condition(edit rng, palette),
        u32(head + rng.below(at + 1 - head)),
        next,
      )
      2..=199 => Instruction.jump(next)
      else => Instruction.test(repeated, next + 1, next)
    })
  }

  is_silent = rng.chance(0.25)
  for at in tail..end - 1 {
    program.push(
      if is_silent {
        Instruction.jump(u32(at + 1))
      } else {
        Instruction.statement(statement(edit rng, u16(at), palette))
      }
    )
  }

  program.push(:test(condition(edit rng, palette), u32(head), u32(end)))
  program.push(:statement(:act(u16(end), operand(edit rng, palette))))
  program
}

// Seven rules, each of which compares r0 or r1 with one or two numbers from 0 to 4, and then acts.
pub fn random_guarded_actions(edit rng: Rng) -> List<Instruction> {
  var program = List<Instruction>()
  for rule in 0..7 {
    guards = 1 + rng.below(2)
    end = u32(program.size + guards + 1)
    for _ in 0..guards {
      (left, comparison, bound) =
        (u8(rng.below(2)), Comparison.all[rng.below(6)], i32(rng.below(5)))
      condition = Condition { left, comparison, right: :constant(bound) }
      program.push(:test(condition, end, u32(program.size + 1)))
    }

    program.push(:statement(:act(u16(rule), :register(0))))
  }

  program
}

pub fn random_registers(edit rng: Rng, palette: Palette) -> List<Int> {
  values = palette.values()
  var registers = List.filled((palette.registers.max() else 0) + Int(1), 0)
  for used in palette.registers { registers[used] = values[rng.below(values.size)] }

  registers
}

pub fn random_symbol(edit rng: Rng) -> Str { Comparison.all[rng.below(6)].symbol }

fn target(edit rng: Rng, shape: Shape, at: Int, size: Int) -> u32 {
  if shape == :tangle { return u32(rng.below(size + 1)) }
  if shape == :loops and rng.chance(0.15) { return u32(max(at - rng.below(8), 0)) }
  u32(min(at + 2 + rng.below(4), size))
}

fn condition(edit rng: Rng, palette: Palette) -> Condition {
  comparison = Comparison.all[rng.below(6)]
  Condition { left: register(edit rng, palette), comparison, right: operand(edit rng, palette) }
}

fn statement(edit rng: Rng, action: u16, palette: Palette) -> Statement {
  match rng.below(10) {
    0..=1 => :set(register(edit rng, palette), operand(edit rng, palette))
    2 => :compute(
      register(edit rng, palette),
      register(edit rng, palette),
      Operation.all[rng.below(3)],
      operand(edit rng, palette),
    )
    3 => :ask(register(edit rng, palette), action, operand(edit rng, palette))
    else => :act(action, operand(edit rng, palette))
  }
}

fn register(edit rng: Rng, palette: Palette) -> u8 {
  palette.registers[rng.below(palette.registers.size)]
}

fn operand(edit rng: Rng, palette: Palette) -> Operand {
  if rng.chance(0.35) { return :register(register(edit rng, palette)) }
  :constant(palette.constants[rng.below(palette.constants.size)])
}
