// Tries the machine and the assembler on random programs, where their proofs don't reach.

import random
import ../assembly
import ../bytecode { Instruction, register_count }
import ../machine { OutOfSteps, Usage }
import ./helpers/model
import ./helpers/programs { Shape }

const max_steps = 30

// What the model's host answered to each action. The machine has to ignore the answer to an `act`.
fn answers_in(run: model.Run, program: [Instruction]) -> List<Int> {
  var answers = List<Int>()
  for at, step in run.steps {
    if step.action is not none { answers.push(run.answer_at(at, program) else 99) }
  }

  answers
}

test "the machine agrees with the model, even when it runs out of steps" {
  shape = each(Shape.all)
  for seed in 0..300 {
    var rng = random.new(seed)
    palette = programs.extreme_palette(edit rng)
    program = programs.random_program(edit rng, shape, palette)
    start = programs.random_registers(edit rng, palette)
    expected = model.run(program, start, palette.values(), max_steps)
    answers = answers_in(expected, program)

    var registers = [0; register_count], actions = List<(Int, Int)>()
    registers[..start.size].copy_from(start)
    usage: Usage? = machine.run(program, edit registers, max_steps, (action, value) => {
      actions.push((Int(action), value))
      answers[actions.size - 1]
    }) catch OutOfSteps { .. } {
      none
    }

    tests = expected.test_count(program)
    expect usage
      == if expected.has_stopped { some(Usage { steps: expected.steps.size, tests }) } else { none }
    expect actions == expected.actions()
    expect registers[..start.size] == expected.registers
  }
}

test "a listing assembles to the bytes that it came from" {
  shape = each(Shape.all)
  for seed in 0..300 {
    var rng = random.new(seed)
    palette = programs.extreme_palette(edit rng)
    code = bytecode.encode(programs.random_program(edit rng, shape, palette))
    expect assembly.assemble(assembly.disassemble(code)) == code
  }
}

test "spaces, comments and the kind of line end don't change what a listing means" {
  line_end = each("\n", "\r\n", "\r")
  for seed in 0..100 {
    var rng = random.new(seed), source = ""
    code = bytecode.encode(programs.random_program(edit rng, :tangle, programs.small_palette))
    lines = assembly.disassemble(code).lines()
    for line in lines {
      space = [" ", "\t", "  "][rng.below(3)]
      comment = ["", space, "# stop", " #L0:"][rng.below(4)]
      source.add("{line.replace(":", " :").replace(" ", space)}{comment}{line_end}")
    }

    expect assembly.assemble(source) == code
    _ = assembly.assemble("{source}halt") catch mistake {
      expect mistake == assembly.SyntaxError { line: lines.size + 1, problem: :unknown_instruction }
      continue
    }

    panic("halt isn't an instruction")
  }
}
