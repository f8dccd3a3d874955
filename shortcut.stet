// Rewrites bytecode so that a path skips the tests that it has already answered. Compilers call
// this jump threading.

pub module

import ./bytecode { Damaged, Target }
import ./pass/blocks
import ./pass/layout
import ./pass/sweep

pub data Optimized {
  code: List<u8>,
  // For each instruction of the new code, the position of the old one that it stands for.
  origins: List<Target>,
}

// Returns code that performs the same actions in the same order, and in which no path is longer.
pub fn optimize(code: [u8]) -> Optimized fails Damaged {
  input = bytecode.decode(code)
  graph = layout.tidy(sweep.skip_answered_tests(blocks.divide(input), input))
  output = blocks.flatten(graph, input)
  Optimized { code: bytecode.encode(output.program), origins: output.origins }
}
