// Puts a tree's blocks in the usual order with no gaps, so that all of a buffer's room is at its
// end. What dtc writes is like that already, and then nothing moves.

import ./format { Block, Layout }

internal spec fn is_packed(layout: Layout) -> Bool {
  layout.reservations.start == format.header_size
    and layout.structure.start == layout.reservations.end()
    and layout.names.start == layout.structure.end()
    and layout.size == layout.names.end()
}

// Returns where the blocks of a tree would be once it's packed.
internal fn packed(layout: Layout) -> Layout {
  proved require format.holds_its_blocks(layout)
  claim never panics
  claim result.size <= layout.size

  reservations = Block { start: format.header_size, size: layout.reservations.size }
  structure = Block { start: u32(reservations.end()), size: layout.structure.size }
  names = Block { start: u32(structure.end()), size: layout.names.size }
  Layout { size: u32(names.end()), reservations, structure, names }
}

// Moves the blocks, and leaves the header as it was.
internal fn move_blocks(edit buffer: [u8], layout: Layout) {
  proved require format.holds_its_blocks(layout), layout.size <= buffer.size
  claim buffer.size == old buffer.size and was_packed(old buffer, buffer, layout)
  claim was_copied(packed_bytes(old buffer, layout), 0, buffer, 0, packed(layout).size)
  claim never panics

  Layout { reservations, structure, names, .. } = layout
  after = packed(layout)
  bring_down(edit buffer, reservations, after.reservations.start)
  lifted_structure = lifted(structure, reservations)
  bring_down(edit buffer, lifted_structure, after.structure.start)
  bring_down(edit buffer, lifted(lifted(names, reservations), lifted_structure), after.names.start)
}

// A rotation brings the block down, and lifts whatever was in its way without losing it.
fn bring_down(edit buffer: [u8], block: Block, to: u32) {
  proved require block.size == 0 or (to <= block.start and block.end() <= buffer.size)
  claim never panics
  claim buffer.size == old buffer.size
  claim every at in 0..buffer.size {
    buffer[at]
      == (old buffer)[
        if at < to or at >= block.end() {
          at
        } else if at < to + block.size {
          at - to + block.start
        } else {
          at - block.size
        }
      ]
  }

  if block.size > 0 and block.start != to { buffer[to..block.end()].rotate_right(block.size) }
}

// Returns where a block is once another has been brought down.
fn lifted(block: Block, lowered: Block) -> Block {
  if block.start < lowered.start {
    Block { ..block, start: block.start + lowered.size }
  } else {
    block
  }
}

internal spec fn was_packed(before: [u8], after: [u8], layout: Layout) -> Bool {
  Layout { reservations, structure, names, .. } = layout
  structure_to = format.header_size + reservations.size
  was_copied(before, 0, after, 0, format.header_size)
    and was_copied(before, reservations.start, after, format.header_size, reservations.size)
    and was_copied(before, structure.start, after, structure_to, structure.size)
    and was_copied(before, names.start, after, structure_to + structure.size, names.size)
}

// A tree's bytes once it's packed.
internal spec fn packed_bytes(bytes: [u8], layout: Layout) -> [u8] {
  opaque

  require format.holds_its_blocks(layout), layout.size <= bytes.size
  claim was_packed(bytes, result, layout)

  Layout { reservations, structure, names, .. } = layout
  bytes[..format.header_size]
    + bytes[reservations.start..reservations.end()]
    + bytes[structure.start..structure.end()]
    + bytes[names.start..names.end()]
}

// Whether the bytes that were at one offset are now at another.
internal spec fn was_copied(before: [u8], at: Int, after: [u8], to: Int, size: Int) -> Bool {
  0 <= at <= before.size - size
    and 0 <= to <= after.size - size
    and (every place in to..to + size { after[place] == before[place - to + at] })
}

// The magic number, the oldest version that can read the tree and the boot CPU are as they were.
internal spec fn has_new_header(before: [u8], after: [u8], layout: Layout) -> Bool {
  format.has_header(after, layout)
    and format.has_word(after, format.version_at, format.version)
    and was_copied(before, 0, after, 0, 4)
    and was_copied(before, format.oldest_version_at, after, format.oldest_version_at, 8)
}

internal fn write_header(edit buffer: [u8], layout: Layout) {
  proved require buffer.size >= format.header_size
  claim buffer.size == old buffer.size
  claim has_new_header(old buffer, buffer, layout)
  claim every at in format.header_size..buffer.size { buffer[at] == (old buffer)[at] }

  buffer.store_be32(format.total_size_at, layout.size)
  buffer.store_be32(format.reservations_start_at, layout.reservations.start)
  buffer.store_be32(format.structure_start_at, layout.structure.start)
  buffer.store_be32(format.structure_size_at, layout.structure.size)
  buffer.store_be32(format.names_start_at, layout.names.start)
  buffer.store_be32(format.names_size_at, layout.names.size)

  // Whatever a later version added to the header is gone.
  buffer.store_be32(format.version_at, format.version)
}
