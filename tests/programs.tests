// Makes random programs. They have few registers and constants, so tests often settle each other.

import random { Rng }
import ../bytecode { Comparison, Condition, Instruction, Operand, Operation, Statement }

pub const registers_used = 3

// `rules` jumps a short way ahead, as rules that are strung together do. `loops` sometimes jumps a
// short way back, and `tangle` jumps anywhere.
pub type Shape = rules | loops | tangle

pub fn random_program(edit rng: Rng, shape: Shape) -> List<Instruction> {
  size = 1 + rng.below(40)
  List.filled_by(size, at => match rng.below(40) {
    0 => Instruction.stop
    1..=3 => Instruction.jump(target(edit rng, shape, at, size))
    4..=20 => {
      comparison = Comparison.all[rng.below(6)]
      condition = Condition { left: register(edit rng), comparison, right: operand(edit rng) }
      if_false = if rng.chance(0.8) { u32(at + 1) } else { target(edit rng, shape, at, size) }
      Instruction.test(condition, target(edit rng, shape, at, size), if_false)
    }
    else => Instruction.statement(statement(edit rng, u16(at)))
  })
}

// Seven rules, each of which compares r0 or r1 with one or two numbers from 0 to 4, and then acts.
pub fn random_guarded_actions(edit rng: Rng) -> List<Instruction> {
  var program = List<Instruction>()
  for rule in 0..7 {
    guards = 1 + rng.below(2)
    end = u32(program.size + guards + 1)
    for _ in 0..guards {
      (left, comparison, bound) =
        (u8(rng.below(2)), Comparison.all[rng.below(6)], i32(rng.below(5)))
      condition = Condition { left, comparison, right: :constant(bound) }
      program.push(:test(condition, end, u32(program.size + 1)))
    }

    program.push(:statement(:act(u16(rule), :register(0))))
  }

  program
}

// Mostly values around the programs' constants, and sometimes ones that make arithmetic wrap.
pub fn random_registers(edit rng: Rng) -> List<Int> {
  choices = [Int.min_value(), -2, -1, 0, 1, 2, 3, Int.max_value()]
  List.filled_by(registers_used, _ => choices[rng.below(choices.size)])
}

fn target(edit rng: Rng, shape: Shape, at: Int, size: Int) -> u32 {
  if shape == :tangle { return u32(rng.below(size + 1)) }
  if shape == :loops and rng.chance(0.15) { return u32(max(at - rng.below(8), 0)) }
  u32(min(at + 2 + rng.below(4), size))
}

fn statement(edit rng: Rng, action: u16) -> Statement {
  match rng.below(10) {
    0..=1 => :set(register(edit rng), operand(edit rng))
    2 => :compute(
      register(edit rng),
      register(edit rng),
      Operation.all[rng.below(3)],
      operand(edit rng),
    )
    3 => :ask(register(edit rng), action, operand(edit rng))
    else => :act(action, operand(edit rng))
  }
}

fn register(edit rng: Rng) -> u8 { u8(rng.below(registers_used)) }

fn operand(edit rng: Rng) -> Operand {
  if rng.chance(0.35) { :register(register(edit rng)) } else { :constant(i32(rng.below(4) - 1)) }
}
