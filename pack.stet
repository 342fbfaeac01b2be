// Puts a tree's blocks in the usual order with no gaps, so that all of a buffer's room is at its
// end. What dtc writes is like that already, and then nothing moves.

import ./format { Block, Layout }

internal spec fn is_packed(layout: Layout) -> Bool {
  layout.reservations.start == format.header_size
    and layout.structure.start == layout.reservations.end()
    and layout.names.start == layout.structure.end()
    and layout.size == layout.names.end()
}

// Returns where the blocks of a tree would be once it's packed.
internal fn packed(layout: Layout) -> Layout {
  proved require format.holds_its_blocks(layout)
  claim never panics
  claim result.size <= layout.size

  prove format.header_size + layout.reservations.size + layout.structure.size + layout.names.size
    <= layout.size

  reservations = Block { start: format.header_size, size: layout.reservations.size }
  structure = Block { start: u32(reservations.end()), size: layout.structure.size }
  names = Block { start: u32(structure.end()), size: layout.names.size }
  Layout { size: u32(names.end()), reservations, structure, names }
}

// Moves the blocks, and leaves the header as it was.
internal fn move_blocks(edit buffer: [u8], layout: Layout) {
  proved require format.holds_its_blocks(layout), layout.size <= buffer.size
  claim never panics

  var blocks = [layout.reservations, layout.structure, layout.names], to = format.header_size
  for index in 0..3 {
    block = blocks[index]
    if block.size > 0 and block.start != to {
      // A rotation brings the block down, and lifts whatever was in its way without losing it.
      buffer[to..block.end()].rotate_right(block.size)
      for edit later in blocks[index + 1..] {
        if later.start < block.start { later.start += block.size }
      }
    }

    to += block.size
  }
}

internal fn write_header(edit buffer: [u8], layout: Layout) {
  buffer.store_be32(format.total_size_at, layout.size)
  buffer.store_be32(format.reservations_start_at, layout.reservations.start)
  buffer.store_be32(format.structure_start_at, layout.structure.start)
  buffer.store_be32(format.structure_size_at, layout.structure.size)
  buffer.store_be32(format.names_start_at, layout.names.start)
  buffer.store_be32(format.names_size_at, layout.names.size)

  // Whatever a later version added to the header is gone.
  buffer.store_be32(format.version_at, format.version)
}
