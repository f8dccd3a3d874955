// Rewrites bytecode so that a path skips the tests that it has already answered. Compilers call
// this jump threading.

pub module

import ./behavior
import ./bytecode { Damaged, Instruction, Target }
import ./pass/blocks { Block }
import ./pass/copies { can_flatten, fits_limit, is_within }
import ./pass/faithful
import ./pass/layout
import ./pass/sweep
import ./pass/tuning
import ./samples { Sample, Unfinished }

// How many bytes ahead each sweep looks. Near tests are the cheapest to skip, so all over the
// program they get their copies before any far ones do.
const reaches = [0, 16, 32, 64, 256, bytecode.max_code_size]

pub data Optimized {
  code: List<u8>,
  // The bytes of old instructions that are repeated, or the code's growth if that's more. A jump
  // that stands in for a skipped test repeats nothing.
  copied_bytes: Size,
  // For each instruction of the new code, the position of the old one that it stands for.
  origins: List<Target>,
}

pub data Tuned {
  // These three are as in Optimized.
  code: List<u8>,
  copied_bytes: Size,
  origins: List<Target>,
  // The tests that the samples take in the old code and the new, each multiplied by its count.
  old_tests: i128,
  new_tests: i128,
}

// Returns code that performs the same actions in the same order, and in which no path is longer.
// It has at most byte_limit bytes of copies, and so is at most that much larger.
pub fn optimize(code: [u8], byte_limit: Size) -> Optimized fails Damaged {
  // Every run of the new code is one of the old, with some tests and jumps left out, and
  // copied_bytes counts its duplicates.
  claim if succeeds {
    bytecode.decode(code) returns original
      and bytecode.decode(result.code) returns program
      and behavior.is_shortcut(program, result.origins, original)
      and result.copied_bytes == copies.duplicated_bytes(program, result.origins, original)
  }

  claim if succeeds {
    result.copied_bytes <= byte_limit and result.code.size <= code.size + result.copied_bytes
  }

  // The result is the pass's own at this limit, unless it's roomy code that takes no extra space.
  claim if succeeds {
    most = bytecode.max_code_size - code.size
    bytecode.decode(code) returns original
      and (result == rewritten(original, min(byte_limit, most))
        or (byte_limit < code.size
          and result == rewritten(original, min(code.size, most))
          and result.code.size <= code.size))
  }

  // It refuses damaged code, with the place of the damage, and accepts all other code.
  claim fails == (bytecode.decode(code) fails _)
  claim if fails damage { bytecode.has_damage(code, damage) }
  claim never panics
  claim terminates

  input = bytecode.decode(code)

  // The result has to fit the format too.
  ceiling = bytecode.max_code_size - code.size

  // A sweep needs room even for a copy whose original is dropped later. So the roomy code, which is
  // what a limit of the code's own size gives, may fit a limit that's too small to make it in.
  if byte_limit < code.size {
    roomy = rewritten(input, min(code.size, ceiling))
    if roomy.code.size <= code.size and roomy.copied_bytes <= byte_limit { return roomy }
  }

  rewritten(input, min(byte_limit, ceiling))
}

// Does what optimize does, but spends the limit first where it saves these orders the most tests.
// Each of them has to finish the old code within max_steps.
pub fn optimize_for(code: [u8], byte_limit: Size, orders: [Sample], max_steps: Size) -> Tuned
    fails Damaged | Unfinished {
  // These are optimize's claims, and are about every order.
  claim if succeeds {
    bytecode.decode(code) returns original
      and bytecode.decode(result.code) returns program
      and behavior.is_shortcut(program, result.origins, original)
      and result.copied_bytes == copies.duplicated_bytes(program, result.origins, original)
  }

  claim if succeeds {
    result.copied_bytes <= byte_limit and result.code.size <= code.size + result.copied_bytes
  }

  // The totals are what running the samples gives.
  claim if succeeds {
    bytecode.decode(code) returns original
      and bytecode.decode(result.code) returns program
      and samples.all_finish(original, orders, max_steps)
      and samples.all_finish(program, orders, max_steps)
      and result.old_tests == samples.tests_taken(original, orders, max_steps)
      and result.new_tests == samples.tests_taken(program, orders, max_steps)
  }

  // The code is optimize's, unless the samples take fewer tests in it. They may also take as many,
  // where the limit is over the code's size and the roomy code has no copies.
  claim if succeeds {
    optimize(code, byte_limit) returns untuned
      and bytecode.decode(untuned.code) returns program
      and (result.code == untuned.code
        or result.new_tests < samples.tests_taken(program, orders, max_steps)
        or (result.new_tests == samples.tests_taken(program, orders, max_steps)
          and byte_limit > code.size
          and bytecode.decode(code) returns original
          and rewritten(original, min(code.size, bytecode.max_code_size - code.size)).copied_bytes
            == 0))
  }

  claim if fails Damaged(damage) { bytecode.decode(code) fails found and found == damage }
  claim if fails Unfinished(failure) {
    bytecode.decode(code) returns original and failure.is_first(original, orders, max_steps)
  }

  input = bytecode.decode(code)
  old_tests = samples.total_tests(input, orders, max_steps)
  plain = measured(optimize(code, byte_limit), old_tests, orders, max_steps)
  if plain.new_tests == 0 or byte_limit == 0 { return plain }

  ceiling = bytecode.max_code_size - code.size
  limit = min(byte_limit, ceiling)

  // A sweep only removes tests, so every order keeps its gains in the code that's built on.
  roomy = threaded(input, min(code.size, ceiling))
  is_roomy_free = fits_limit(roomy, input, 0)
  start = if is_roomy_free { roomy } else { threaded(input, 0) }
  graph = samples_first(start, input, orders, limit, ceiling)
  tuned = measured(written(graph, input), old_tests, orders, max_steps)
  if tuned.new_tests < plain.new_tests { return tuned }
  if not is_roomy_free or byte_limit <= code.size or plain.code == written(start, input).code {
    return plain
  }

  // The plain code wasn't built on the roomy code, so it may be slower for some order.
  spread_graph = samples_first(start, input, [], limit, ceiling)
  spread = measured(written(spread_graph, input), old_tests, orders, max_steps)
  if spread.new_tests <= plain.new_tests { return spread }
  if tuned.new_tests == plain.new_tests { tuned } else { plain }
}

// Runs the pass without samples, and never has more than `limit` bytes of copies along the way.
fn rewritten(input: [Instruction], limit: Size) -> Optimized {
  proved require bytecode.is_encodable(input),
    bytecode.size_of(input) + limit <= bytecode.max_code_size

  written(threaded(input, limit), input)
}

fn threaded(input: [Instruction], limit: Size) -> List<Block> {
  proved require bytecode.is_encodable(input),
    bytecode.size_of(input) + limit <= bytecode.max_code_size
  claim is_within(result, input, limit)

  nearest_first(layout.bring_in_line(blocks.divide(input)), input, limit)
}

fn measured(
  take optimized: Optimized,
  old_tests: i128,
  orders: [Sample],
  max_steps: Size,
) -> Tuned {
  Optimized { code, copied_bytes, origins } = take optimized
  new_tests = samples.total_tests(bytecode.decode(code), orders, max_steps) catch _ {
    panic("the new code asks the same questions as the old, in no more steps")
  }

  Tuned { code, copied_bytes, origins, old_tests, new_tests }
}

// What the samples can't use goes to other paths. The format has room for ceiling bytes of copies.
fn samples_first(
  start: [Block],
  input: [Instruction],
  orders: [Sample],
  limit: Size,
  ceiling: Size,
) -> List<Block> {
  proved require is_within(start, input, ceiling), fits_limit(start, input, 0), limit <= ceiling
  claim is_within(result, input, ceiling) and fits_limit(result, input, limit)

  tuned = tuning.spend_on_samples(start, input, orders, limit, ceiling)
  proof blocks.blocks_only_grow_by_copies(tuned, input)
  room = limit - copies.copied_bytes(blocks.flatten(tuned, input), input)
  spread =
    nearest_first(tuned, input, min(copies.reserved_bytes(tuned, input.size) + room, ceiling))

  // A new layout might need some of the jumps that the samples' copies had left off.
  if fits_limit(spread, input, limit) { spread } else { tuned }
}

// Spends what's left of the limit as if all paths were equally common.
fn nearest_first(take graph: List<Block>, input: [Instruction], limit: Size) -> List<Block> {
  proved require is_within(graph, input, limit)
  claim is_within(result, input, limit)
  claim never panics

  var room: Size = limit - copies.reserved_bytes(graph, input.size)
  for reach in reaches {
    invariant faithful.is_faithful(graph, input) and faithful.is_laid_out(graph)
    invariant copies.among(copies.block_pieces(graph)) + room <= limit

    proof blocks.blocks_only_grow_by_copies(graph, input)
    swept = sweep.skip_answered_tests(graph, input, room, :lookahead(min(reach, room)))
    proof faithful.well_formed_versions_agree(swept, input)
    graph = layout.tidy(swept)
    prove copies.among(copies.block_pieces(graph)) <= limit

    // Counting afresh gives back the room of copies that were merged again.
    room = Size.of(limit - copies.reserved_bytes(graph, input.size)) else panic("a sweep overspent")
    if room <= reach { break }
  }

  graph
}

fn written(graph: [Block], input: [Instruction]) -> Optimized {
  proved require can_flatten(graph, input)
  claim bytecode.decode(result.code) returns program
    and behavior.is_shortcut(program, result.origins, input)
    and result.copied_bytes == copies.duplicated_bytes(program, result.origins, input)
  claim every limit: Size {
    fits_limit(graph, input, limit) == (result.copied_bytes <= limit)
  }

  claim result.code.size <= bytecode.size_of(input) + result.copied_bytes
  claim never panics

  proof blocks.blocks_only_grow_by_copies(graph, input)
  output = blocks.flatten(graph, input)
  proof copies.growth_is_copies(output.program, output.origins, input)
  proof bytecode.offset_is_size(output.program, output.program.size)
  new_code = bytecode.encode(output.program)
  proof bytecode.valid_code_is_read(new_code, output.program)
  Optimized {
    code: new_code,
    copied_bytes: copies.copied_bytes(output, input),
    origins: output.origins,
  }
}
