// Shows that a sweep pays for every copy that it makes out of its room.

part of sweep

spec fn Sweep.pieces(self) -> [Piece] {
  @versions.map(version => Piece { origin: version.block.start, size: version.block.byte_size() })
}

// Whether the room that's gone covers the copies that were added to the blocks before this one.
spec fn Sweep.has_paid(self, next: Int) -> Bool {
  0 <= next <= @graph.size
    and among(@pieces()) + @room <= among(block_pieces(@graph)[..next]) + @first_room
}

// Whether there's an id left for each block from this one on, and for each byte of room.
spec fn Sweep.has_ids_for(self, next: Int) -> Bool {
  @output.size + (@graph.size - next) + @room <= 1 << 32
}

// Whether each new block since then has this origin, and was paid for in full.
spec fn Sweep.has_paid_since(self, earlier: Sweep, origin: Int) -> Bool {
  largest_of(@pieces(), origin) >= largest_of(earlier.pieces(), origin)
    and among(@pieces()) + largest_of(@pieces(), origin) + @room
      == among(earlier.pieces()) + largest_of(earlier.pieces(), origin) + earlier.room
}

// The original takes no room. If it's a copy, so was the old block that it replaces.
proof fn Sweep.original_is_free(self, copied: Sweep, after: Sweep, id: BlockId) {
  require @has_reached(id), id < @graph.size, after.has_setting_of(self), after.room == copied.room

  spec block = @graph[id]

  require copied.has_paid_since(self, block.start)
  require after.pieces().last() is some(piece)
    and after.pieces() == copied.pieces() + [piece]
    and piece.origin == block.start
    and piece.size <= block.byte_size()

  claim after.has_paid(id + 1)

  visited = block_pieces(@graph)[..id]
  unfold has_versions(@versions, @graph, @input, id)

  // No new block is larger than the old one that it was made from.
  prove every at, piece in @pieces() { piece.size <= largest_of(visited, piece.origin) } by {
    version = @versions[at]
    prove version.is_of(@graph) and version.origin < id
  }

  // So the original adds no more to the new blocks' copies than the old block did to theirs.
  prove largest_of(@pieces(), block.start) <= largest_of(visited, block.start)
}
