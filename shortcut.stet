// Rewrites bytecode so that a path skips the tests that it has already answered. Compilers call
// this jump threading.

pub module

import ./behavior
import ./bytecode { Damaged, Instruction, Target }
import ./pass/blocks { Block }
import ./pass/copies { can_flatten, fits_limit, is_within }
import ./pass/nearest
import ./pass/tuning
import ./samples { Sample, Unfinished }

pub data Optimized {
  code: List<u8>,
  // The bytes of old instructions that are repeated, or the code's growth if that's more. A jump
  // that stands in for a skipped test repeats nothing.
  copied_bytes: Size,
  // For each instruction of the new code, the position of the old one that it stands for.
  origins: List<Target>,
}

pub data Tuned {
  // These three are as in Optimized.
  code: List<u8>,
  copied_bytes: Size,
  origins: List<Target>,
  // The tests that the samples take in the old code and the new, each multiplied by its count.
  old_tests: i128,
  new_tests: i128,
}

// The blocks that optimize_for builds on, which have no copied bytes. They're the roomy code's if
// that has none. A sweep only removes tests, so every order then keeps its gains there.
type Base { input: [Instruction], graph: List<Block>, is_roomy: Bool, limit: Size, ceiling: Size }
  claim is_within(@graph, @input, @ceiling) and fits_limit(@graph, @input, 0) and @limit <= @ceiling

// Returns code that performs the same actions in the same order, and in which no path is longer.
// It has at most byte_limit bytes of copies, and so is at most that much larger.
pub fn optimize(code: [u8], byte_limit: Size) -> Optimized fails Damaged {
  // Every run of the new code is one of the old, with some tests and jumps left out, and
  // copied_bytes counts its duplicates.
  claim if succeeds {
    bytecode.decode(code) returns original
      and bytecode.decode(result.code) returns program
      and behavior.is_shortcut(program, result.origins, original)
      and result.copied_bytes == copies.duplicated_bytes(program, result.origins, original)
  }

  claim if succeeds {
    result.copied_bytes <= byte_limit and result.code.size <= code.size + result.copied_bytes
  }

  // The result is the pass's own at this limit, unless it's roomy code that takes no extra space.
  claim if succeeds {
    bytecode.decode(code) returns original
      and (result == code_within(original, min(byte_limit, bytecode.max_code_size - code.size))
        or (byte_limit < code.size
          and result == roomy_code(original, code.size)
          and result.code.size <= code.size))
  }

  // It refuses damaged code, with the place of the damage, and accepts all other code.
  claim fails == (bytecode.decode(code) fails _)
  claim if fails damage { bytecode.has_damage(code, damage) }
  claim never panics
  claim terminates

  input = bytecode.decode(code)

  // A sweep needs room even for a copy whose original is dropped later. So the roomy code may fit a
  // limit that's too small to make it in.
  if byte_limit < code.size {
    roomy = roomy_code(input, code.size)
    if roomy.code.size <= code.size and roomy.copied_bytes <= byte_limit { return roomy }
  }

  code_within(input, min(byte_limit, ceiling_for(code.size)))
}

// Does what optimize does, but spends the limit first where it saves these orders the most tests.
// Each of them has to finish the old code within max_steps.
pub fn optimize_for(code: [u8], byte_limit: Size, orders: [Sample], max_steps: Size) -> Tuned
    fails Damaged | Unfinished {
  // These are optimize's claims, and are about every order.
  claim if succeeds {
    bytecode.decode(code) returns original
      and bytecode.decode(result.code) returns program
      and behavior.is_shortcut(program, result.origins, original)
      and result.copied_bytes == copies.duplicated_bytes(program, result.origins, original)
  }

  claim if succeeds {
    result.copied_bytes <= byte_limit and result.code.size <= code.size + result.copied_bytes
  }

  // The totals are what running the samples gives.
  claim if succeeds {
    bytecode.decode(code) returns original
      and bytecode.decode(result.code) returns program
      and samples.all_finish(original, orders, max_steps)
      and samples.all_finish(program, orders, max_steps)
      and result.old_tests == samples.tests_taken(original, orders, max_steps)
      and result.new_tests == samples.tests_taken(program, orders, max_steps)
  }

  // The code is optimize's, unless the samples take fewer tests in it. They may also take as many,
  // where the limit is over the code's size and the roomy code has no copies.
  claim if succeeds {
    optimize(code, byte_limit) returns untuned
      and bytecode.decode(untuned.code) returns program
      and (result.code == untuned.code
        or result.new_tests < samples.tests_taken(program, orders, max_steps)
        or (result.new_tests == samples.tests_taken(program, orders, max_steps)
          and byte_limit > code.size
          and bytecode.decode(code) returns original
          and roomy_code(original, code.size).copied_bytes == 0))
  }

  claim if fails Damaged(damage) { bytecode.decode(code) fails found and found == damage }
  claim if fails Unfinished(failure) {
    bytecode.decode(code) returns original and failure.is_first(original, orders, max_steps)
  }

  input = bytecode.decode(code)
  old_tests = samples.total_tests(input, orders, max_steps)
  plain = with_totals(optimize(code, byte_limit), old_tests, orders, max_steps)
  if plain.new_tests == 0 or byte_limit == 0 { return plain }

  base = Base.of(input, code.size, byte_limit)
  tuned = with_totals(base.tuned_to(orders), old_tests, orders, max_steps)

  // Over the code's size, the plain code isn't built on the roomy code, and may slow some order.
  may_lose_gains =
    base.is_roomy and byte_limit > code.size and plain.code != encoded(base.graph, input).code
  winner(
    plain,
    tuned,
    may_lose_gains,
    () => with_totals(base.spread(), old_tests, orders, max_steps),
  )
}

// The rule for which of three candidates optimize_for returns.
//
//   tuned    Spends the room on the samples first. It wins if they take fewer tests than in plain.
//   plain    Is optimize's code. It wins otherwise, unless it may lose the roomy code's gains.
//   spread   Keeps those gains, as tuned does, but spends the room as plain does. So it can match
//            plain where tuned falls short. It's only made if it could win.
fn winner(
  take plain: Tuned,
  take tuned: Tuned,
  may_lose_gains: Bool,
  spread: fn() -> Tuned,
) -> Tuned {
  if tuned.new_tests < plain.new_tests {
    tuned
  } else if may_lose_gains {
    // The gains are kept only if the samples are no worse off for it.
    [spread(), tuned].first_where(built => built.new_tests <= plain.new_tests) else plain
  } else {
    plain
  }
}

fn Base.of(input: [Instruction], code_size: Size, byte_limit: Size) -> Base {
  proved require has_size(input, code_size)

  roomy = roomy_blocks(input, code_size)
  is_roomy = fits_limit(roomy, input, 0)
  graph = if is_roomy { roomy } else { nearest.run_pass(input, 0) }
  ceiling = ceiling_for(code_size)
  Base { input, graph, is_roomy, limit: min(byte_limit, ceiling), ceiling }
}

// What the samples can't use goes to other paths.
fn Base.tuned_to(self, orders: [Sample]) -> Optimized {
  graph = tuning.spend_on_samples(@graph, @input, orders, @limit, @ceiling)
  encoded(nearest.spend_the_rest(graph, @input, @limit, @ceiling), @input)
}

fn Base.spread(self) -> Optimized {
  encoded(nearest.spend_the_rest(@graph, @input, @limit, @ceiling), @input)
}

// The roomy code is what the pass makes when the limit is the old code's own size.
fn roomy_code(input: [Instruction], code_size: Size) -> Optimized {
  proved require has_size(input, code_size)
  claim result == code_within(input, min(code_size, bytecode.max_code_size - code_size))

  encoded(roomy_blocks(input, code_size), input)
}

fn roomy_blocks(input: [Instruction], code_size: Size) -> List<Block> {
  proved require has_size(input, code_size)

  nearest.run_pass(input, min(code_size, ceiling_for(code_size)))
}

// What the pass makes without samples, if it's held to the limit all along the way.
fn code_within(input: [Instruction], limit: Size) -> Optimized {
  proved require bytecode.is_encodable(input),
    bytecode.size_of(input) + limit <= bytecode.max_code_size

  encoded(nearest.run_pass(input, limit), input)
}

// The ceiling is how far code can grow and still fit the format, whatever the limit is.
fn ceiling_for(code_size: Size) -> Size { bytecode.max_code_size - code_size }

// Runs the samples in the new code, and adds both of their totals to it.
fn with_totals(
  take optimized: Optimized,
  old_tests: i128,
  orders: [Sample],
  max_steps: Size,
) -> Tuned {
  Optimized { code, copied_bytes, origins } = take optimized
  new_tests = samples.total_tests(bytecode.decode(code), orders, max_steps) catch _ {
    panic("the new code asks the same questions as the old, in no more steps")
  }

  Tuned { code, copied_bytes, origins, old_tests, new_tests }
}

// Turns blocks into bytes, and counts their copies.
fn encoded(graph: [Block], input: [Instruction]) -> Optimized {
  proved require can_flatten(graph, input)
  claim bytecode.decode(result.code) returns program
    and behavior.is_shortcut(program, result.origins, input)
    and result.copied_bytes == copies.duplicated_bytes(program, result.origins, input)
  claim every limit: Size {
    fits_limit(graph, input, limit) == (result.copied_bytes <= limit)
  }

  claim result.code.size <= bytecode.size_of(input) + result.copied_bytes
  claim never panics

  proof blocks.blocks_only_grow_by_copies(graph, input)
  output = blocks.flatten(graph, input)
  proof copies.growth_is_copies(output.program, output.origins, input)
  proof bytecode.offset_is_size(output.program, output.program.size)
  new_code = bytecode.encode(output.program)
  proof bytecode.valid_code_is_read(new_code, output.program)
  Optimized {
    code: new_code,
    copied_bytes: copies.copied_bytes(output, input),
    origins: output.origins,
  }
}

spec fn has_size(input: [Instruction], code_size: Int) -> Bool {
  bytecode.is_encodable(input) and bytecode.size_of(input) == code_size
}
