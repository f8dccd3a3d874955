// Counts the bytes of copies. Of the pieces that have one origin, all but the largest are copies,
// and the three counts differ in what they take for a piece.
//
//   copied_bytes     The old instructions in the code as it's written, or else the code's growth if
//                    that's more. This is the caller's count, and the one that their limit bounds.
//   charged_bytes    All of its instructions, including the jumps that stand in for skipped tests.
//                    This is what the rounds for samples pay.
//   reserved_bytes   Whole blocks, including the jumps that flattening will leave off. This is what
//                    a sweep needs room for, and it's the largest of the three.

part proofs/copies

import ../behavior
import ../bytecode { Instruction, Target, size_of }
import ./blocks { Block, Flattened }
import ./faithful

// A block or an instruction, and the position in the input that it came from.
pub data Piece { origin: Target, size: Size }

// For each origin, this has the size of its largest piece so far.
type Tally { largest: List<Size>, copied: Size = 0 }

pub fn reserved_bytes(graph: [Block], input_size: Size) -> Size {
  spec pieces = block_pieces(graph)
  proved require can_tally(pieces, input_size)
  claim result == among(pieces)
  claim never panics

  var tally = Tally.new(input_size)
  for id, block in graph {
    invariant tally.is_of(pieces[..id], input_size)

    proof more_pieces_have_more_copies(pieces, id + 1, pieces.size)
    tally.add(Piece { origin: block.start, size: block.byte_size() })
  }

  tally.copied
}

pub fn copied_bytes(output: Flattened, input: [Instruction]) -> Size {
  spec most = among(instruction_pieces(output.program, output.origins))
  proved require behavior.is_shortcut(output.program, output.origins, input)
  proved require max(input.size, size_of(input) + most) <= bytecode.max_code_size
  claim result == duplicated_bytes(output.program, output.origins, input) and result <= most
  claim never panics

  spec pieces = old_pieces(output.program, output.origins, input)
  proof smaller_pieces_have_fewer_copies(pieces, instruction_pieces(output.program, output.origins))
  var tally = Tally.new(input.size)
  for at, instruction in output.program {
    invariant tally.is_of(pieces[..at], input.size)

    proof one_more_piece(pieces, at)
    origin = output.origins[at]
    is_stand_in = instruction is :jump(_) and input[origin] is :test(_, _, _)
    tally.add(Piece { origin, size: if is_stand_in { 0 } else { instruction.byte_size() } })
  }

  proof bytes_are_kept_or_copied(pieces, input.size)
  proof growth_is_copies(output.program, output.origins, input)
  max(tally.copied, byte_size(output.program) - byte_size(input))
}

pub fn charged_bytes(output: Flattened, input_size: Size) -> Size {
  var tally = Tally.new(input_size)
  for at, instruction in output.program {
    tally.add(Piece { origin: output.origins[at], size: instruction.byte_size() })
  }

  tally.copied
}

// Whether the blocks would have at most `limit` copied bytes, if they were written out.
pub fn fits_limit(graph: [Block], input: [Instruction], limit: Size) -> Bool {
  proved require can_flatten(graph, input)
  claim if among(block_pieces(graph)) <= limit { result }
  claim never panics

  proof blocks.blocks_only_grow_by_copies(graph, input)
  copied_bytes(blocks.flatten(graph, input), input) <= limit
}

fn byte_size(program: [Instruction]) -> Size {
  proved require size_of(program) <= bytecode.max_code_size
  claim result == size_of(program)

  program.sum(instruction => instruction.byte_size())
}

fn Tally.new(input_size: Size) -> Tally { Tally { largest: List.filled(input_size + 1, Size(0)) } }

fn Tally.add(edit self, piece: Piece) {
  @copied += min(piece.size, @largest[piece.origin])
  @largest[piece.origin] = max(piece.size, @largest[piece.origin])
}

// Whether blocks can be swept or written out, and have at most `limit` reserved bytes, which the
// format has room for.
pub spec fn is_within(graph: [Block], input: [Instruction], limit: Int) -> Bool {
  faithful.is_faithful(graph, input)
    and faithful.is_laid_out(graph)
    and among(block_pieces(graph)) <= limit <= bytecode.max_code_size - size_of(input)
}

pub spec fn can_flatten(graph: [Block], input: [Instruction]) -> Bool {
  is_within(graph, input, among(block_pieces(graph)))
}

// What the limit bounds: the bytes of the old instructions in a program, once one of each has been
// set aside, or else its growth if that's more.
pub spec fn duplicated_bytes(
  program: [Instruction],
  origins: [Target],
  original: [Instruction],
) -> Int {
  pieces = old_pieces(program, origins, original)
  max(total_of(pieces) - kept_bytes(pieces, original.size), size_of(program) - size_of(original))
}

// Adds up the largest piece of each origin before end.
pub spec fn kept_bytes(pieces: [Piece], end: Int) -> Int {
  if end <= 0 { 0 } else { kept_bytes(pieces, end - 1) + largest_of(pieces, end - 1) }
}

pub spec fn largest_of(pieces: [Piece], origin: Int) -> Int {
  claim result >= 0 and every piece in pieces { piece.origin != origin or piece.size <= result }
  claim result == 0 or any piece in pieces { piece.origin == origin and piece.size == result }

  last = pieces.last() else return 0
  max(
    largest_of(pieces[..pieces.size - 1], origin),
    if last.origin == origin { last.size } else { 0 },
  )
}

// The bytes of copies among some pieces. Each adds itself or the largest before it, whichever is
// smaller.
pub spec fn among(pieces: [Piece]) -> Int {
  claim result >= 0

  last = pieces.last() else return 0
  earlier = pieces[..pieces.size - 1]
  among(earlier) + min(last.size, largest_of(earlier, last.origin))
}

pub spec fn block_pieces(graph: [Block]) -> [Piece] {
  graph.map(block => Piece { origin: block.start, size: block.byte_size() })
}

pub spec fn instruction_pieces(program: [Instruction], origins: [Target]) -> [Piece] {
  range_list(0, program.size)
    .map(at => Piece { origin: origins.get(at) else 0, size: program.get(at)?.byte_size() else 0 })
}

// A jump that stands in for a skipped test is no old instruction, so its piece is empty.
pub spec fn old_pieces(
  program: [Instruction],
  origins: [Target],
  original: [Instruction],
) -> [Piece] {
  range_list(0, program.size).map(at => {
    origin = origins.get(at) else 0
    is_old = program.get(at) is not some(:jump(_)) or original.get(origin) is some(:jump(_))
    Piece { origin, size: if is_old { program.get(at)?.byte_size() else 0 } else { 0 } }
  })
}
