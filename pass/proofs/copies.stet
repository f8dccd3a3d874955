// Shows that a tally counts all but the largest piece of each origin, and that code only grows by
// its copies.

part of copies

spec fn Tally.is_of(self, pieces: [Piece], input_size: Int) -> Bool {
  @copied == among(pieces)
    and @largest.size == input_size + 1
    and every origin, size in @largest { size == largest_of(pieces, origin) }
}

pub spec fn can_tally(pieces: [Piece], input_size: Int) -> Bool {
  max(input_size, among(pieces)) <= bytecode.max_code_size
    and every piece in pieces { piece.origin <= input_size }
}

pub spec fn total_of(pieces: [Piece]) -> Int { pieces.sum(piece => piece.size) }

pub proof fn one_more_piece(pieces: [Piece], at: Int) {
  require 0 <= at < pieces.size

  spec (before, after, piece) = (pieces[..at], pieces[..at + 1], pieces[at])
  claim among(after) == among(before) + min(piece.size, largest_of(before, piece.origin))
  claim every origin: Int {
    largest_of(after, origin)
      == max(largest_of(before, origin), if origin == piece.origin { piece.size } else { 0 })
  }
}

proof fn one_more_kept(pieces: [Piece], end: Int) {
  require pieces.size > 0

  spec (earlier, last) = (pieces[..pieces.size - 1], pieces[pieces.size - 1])

  decreases end

  claim kept_bytes(pieces, end)
    == kept_bytes(earlier, end)
      + if last.origin < end { max(last.size - largest_of(earlier, last.origin), 0) } else { 0 }

  if end > 0 { one_more_kept(pieces, end - 1) }
}

pub proof fn bytes_are_kept_or_copied(pieces: [Piece], end: Int) {
  require every piece in pieces { piece.origin < end }
  decreases pieces.size
  claim total_of(pieces) == kept_bytes(pieces, end) + among(pieces)

  if pieces.size > 0 {
    bytes_are_kept_or_copied(pieces[..pieces.size - 1], end)
    one_more_kept(pieces, end)
  }
}

pub proof fn growth_is_copies(program: [Instruction], origins: [Target], original: [Instruction]) {
  require behavior.is_shortcut(program, origins, original)

  spec pieces = instruction_pieces(program, origins)
  claim size_of(program) <= size_of(original) + among(pieces)

  bytes_are_kept_or_copied(pieces, original.size)
}

pub proof fn different_origins_have_no_copies(pieces: [Piece]) {
  require every j in 0..pieces.size {
    every i in 0..j { pieces[i].origin != pieces[j].origin }
  }

  decreases pieces.size
  claim among(pieces) == 0

  if pieces.size > 0 { different_origins_have_no_copies(pieces[..pieces.size - 1]) }
}

pub proof fn more_pieces_have_more_copies(pieces: [Piece], fewer: Int, more: Int) {
  require 0 <= fewer <= more <= pieces.size
  decreases more
  claim among(pieces[..fewer]) <= among(pieces[..more])

  if fewer < more { more_pieces_have_more_copies(pieces, fewer, more - 1) }
}

proof fn smaller_pieces_have_fewer_copies(smaller: [Piece], pieces: [Piece]) {
  require smaller.size == pieces.size
  require every at, piece in pieces {
    smaller[at].origin == piece.origin and smaller[at].size <= piece.size
  }

  decreases pieces.size
  claim among(smaller) <= among(pieces)
  claim every origin: Int { largest_of(smaller, origin) <= largest_of(pieces, origin) }

  last = pieces.size - 1
  if last >= 0 {
    smaller_pieces_have_fewer_copies(smaller[..last], pieces[..last])
  }
}

spec fn emptied(pieces: [Piece], at: Int) -> [Piece] {
  require 0 <= at < pieces.size

  pieces.with_item_at(at, Piece { ..pieces[at], size: 0 })
}

// The order doesn't matter, so any piece can be counted as if it came last.
proof fn any_piece_can_be_last(pieces: [Piece], at: Int) {
  require 0 <= at < pieces.size

  spec (others, piece) = (emptied(pieces, at), pieces[at])

  decreases pieces.size

  claim among(pieces) == among(others) + min(piece.size, largest_of(others, piece.origin))
  claim every origin: Int {
    largest_of(pieces, origin)
      == max(largest_of(others, origin), if origin == piece.origin { piece.size } else { 0 })
  }

  last = pieces.size - 1
  if at < last { any_piece_can_be_last(pieces[..last], at) }
}

pub proof fn chosen_pieces_have_fewer_copies(pieces: [Piece], order: [u32], chosen: [Piece]) {
  require chosen.size == order.size
  require every at, id in order {
    pieces.get(id) == chosen[at] and every earlier in 0..at { order[earlier] != id }
  }

  decreases order.size
  claim among(chosen) <= among(pieces)

  if order.last() is some(id) {
    (last, others) = (order.size - 1, emptied(pieces, id))
    any_piece_can_be_last(pieces, id)
    chosen_pieces_have_fewer_copies(others, order[..last], chosen[..last])
  }
}
