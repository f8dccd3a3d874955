// Measures duplicated code. Of the pieces that have one origin, all but the largest are copies.

part proofs/copies

import ../behavior
import ../bytecode { Instruction, Target, size_of }
import ./blocks { Block, Flattened }
import ./faithful

// A block or an instruction, and the position in the input that it came from.
pub data Piece { origin: Target, size: Size }

// For each origin, this has the size of its largest piece so far.
type Tally { largest: List<Size>, copied: Size = 0 }

// This counts jumps that flattening may leave off. blocks.flatten claims that it's never less than
// in_program.
pub fn in_blocks(graph: [Block], input_size: Size) -> Size {
  spec pieces = block_pieces(graph)
  proved require can_tally(pieces, input_size)
  claim result == among(pieces)
  claim never panics

  var tally = Tally.new(input_size)
  for id, block in graph {
    invariant tally.is_of(pieces[..id], input_size)

    proof more_pieces_have_more_copies(pieces, id + 1, pieces.size)
    tally.add(Piece { origin: block.start, size: block.byte_size() })
  }

  tally.copied
}

pub fn in_program(output: Flattened, input_size: Size) -> Size {
  proved require output.origins.size == output.program.size
  spec pieces = instruction_pieces(output.program, output.origins)
  proved require can_tally(pieces, input_size)
  claim result == among(pieces)
  claim never panics

  var tally = Tally.new(input_size)
  for at, instruction in output.program {
    invariant tally.is_of(pieces[..at], input_size)

    proof one_more_piece(pieces, at)
    tally.add(Piece { origin: output.origins[at], size: instruction.byte_size() })
  }

  tally.copied
}

fn Tally.new(input_size: Size) -> Tally { Tally { largest: List.filled(input_size + 1, Size(0)) } }

fn Tally.add(edit self, piece: Piece) {
  @copied += min(piece.size, @largest[piece.origin])
  @largest[piece.origin] = max(piece.size, @largest[piece.origin])
}

// Whether blocks can be swept or written out, and have at most `limit` bytes of copies, which the
// format has room for.
pub spec fn is_within(graph: [Block], input: [Instruction], limit: Int) -> Bool {
  faithful.is_faithful(graph, input)
    and faithful.is_laid_out(graph)
    and among(block_pieces(graph)) <= limit <= bytecode.max_code_size - size_of(input)
}

// The bytes that are left of a program, once its largest version of each old instruction has been
// set aside.
pub spec fn duplicated_bytes(
  program: [Instruction],
  origins: [Target],
  original: [Instruction],
) -> Int {
  size_of(program) - kept_bytes(instruction_pieces(program, origins), original.size)
}

// Adds up the largest piece of each origin before end.
pub spec fn kept_bytes(pieces: [Piece], end: Int) -> Int {
  if end <= 0 { 0 } else { kept_bytes(pieces, end - 1) + largest_of(pieces, end - 1) }
}

pub spec fn largest_of(pieces: [Piece], origin: Int) -> Int {
  claim result >= 0 and every piece in pieces { piece.origin != origin or piece.size <= result }
  claim result == 0 or any piece in pieces { piece.origin == origin and piece.size == result }

  last = pieces.last() else return 0
  max(
    largest_of(pieces[..pieces.size - 1], origin),
    if last.origin == origin { last.size } else { 0 },
  )
}

// The bytes of copies among some pieces. Each adds itself or the largest before it, whichever is
// smaller.
pub spec fn among(pieces: [Piece]) -> Int {
  claim result >= 0

  last = pieces.last() else return 0
  earlier = pieces[..pieces.size - 1]
  among(earlier) + min(last.size, largest_of(earlier, last.origin))
}

pub spec fn block_pieces(graph: [Block]) -> [Piece] {
  graph.map(block => Piece { origin: block.start, size: block.byte_size() })
}

pub spec fn instruction_pieces(program: [Instruction], origins: [Target]) -> [Piece] {
  range_list(0, program.size)
    .map(at => Piece { origin: origins.get(at) else 0, size: program.get(at)?.byte_size() else 0 })
}
