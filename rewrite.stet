// Carries out a list of splices in the buffer. This is the only code that changes it, and nothing
// here can fail.

import ./format
import ./inputs { base_input, new_bytes }
import ./pack
import ./scratch {
  NameId, NodeId, Property, Slot, no_name, no_node, no_reference, node, property, reference, splice,
}
import ./splices { Splices }

internal fn run(edit buffer: [u8], overlays: [[u8]], slots: [Slot], plan: Splices) {
  claim buffer.size == old buffer.size

  pack.move_blocks(edit buffer, plan.before)
  shift_kept_bytes(edit buffer, slots, plan)
  for index in plan.first..plan.end { write_piece(edit buffer, overlays, slots, plan, index) }

  for id in 1..scratch.header(slots).used {
    if not slots[id].is_name() { continue }
    name = scratch.name(slots, NameId(id))
    if name.offset is some(offset) and offset >= plan.before.names.size {
      at = plan.after.names.start + offset
      buffer[at..at + name.text.size].copy_from(new_bytes(overlays, name.text))
      buffer[at + name.text.size] = 0
    }
  }

  pack.write_header(edit buffer, plan.after)
}

// Moves each run of bytes between two splices straight to its place, so no byte moves twice, and no
// room is needed beyond the finished size. Runs that move down go first to last, and runs that move
// up go last to first, so that none lands on one that has yet to move.
fn shift_kept_bytes(edit buffer: [u8], slots: [Slot], plan: Splices) {
  for index in plan.first..plan.end {
    kept = run_after(slots, plan, index)
    if kept.to < kept.at { buffer.copy_items(kept.at, kept.to, kept.size) }
  }

  for index in reverse plan.first..plan.end {
    kept = run_after(slots, plan, index)
    if kept.to > kept.at { buffer.copy_items(kept.at, kept.to, kept.size) }
  }
}

data Run { at: Size, to: Size, size: Size }

// The last run includes the base's names, which follow its structure.
fn run_after(slots: [Slot], plan: Splices, index: Int) -> Run {
  before = splice(slots, index)
  end = if index + 1 < plan.end {
    splice(slots, index + 1).at
  } else {
    pack.packed(plan.before).size
  }

  at = before.at + before.removed
  Run { at, to: before.to + before.size, size: end - at }
}

fn write_piece(edit buffer: [u8], overlays: [[u8]], slots: [Slot], plan: Splices, index: Int) {
  next = splice(slots, index)

  // Any padding is in the last word.
  buffer.store_be32(next.to + next.size - 4, 0)
  match next.piece {
    :begin_node(id) => {
      name = new_bytes(overlays, node(slots, id).name)
      buffer.store_be32(next.to, format.begin_node_tag)
      buffer[next.to + 4..next.to + 4 + name.size].copy_from(name)
    }
    :end_node => buffer.store_be32(next.to, format.end_node_tag)
    :property(id) =>
      write_property(edit buffer, overlays, slots, plan, property(slots, id), next.to)
  }
}

fn write_property(
  edit buffer: [u8],
  overlays: [[u8]],
  slots: [Slot],
  plan: Splices,
  planned: Property,
  to: Size,
) {
  name_offset = if planned.new_name == no_name {
    Int(planned.name.at - plan.before.names.start)
  } else {
    scratch.name(slots, planned.new_name).offset else panic("every name has been placed")
  }

  size = splices.value_size(slots, planned)
  buffer.store_be32(to, format.property_tag)
  buffer.store_be32(to + 4, u32(size))
  buffer.store_be32(to + 8, u32(name_offset))

  at = to + format.property_header_size
  match planned.change {
    :kept => panic("a property that's kept has no splice")
    :copy_of(given) =>
      write_copy(edit buffer[at..at + size], overlays, slots, property(slots, given))
    :number => buffer.store_be32(at, node(slots, planned.owner).number)
    :path_of(labeled) => write_path(edit buffer, overlays, slots, plan, labeled, at, size)
  }
}

fn write_copy(edit value: [u8], overlays: [[u8]], slots: [Slot], given: Property) {
  value.copy_from(new_bytes(overlays, given.value))
  var id = given.first_reference
  while id != no_reference {
    value.store_be32(reference(slots, id).offset, reference(slots, id).number)
    id = reference(slots, id).next
  }
}

// Writes a node's path from its end back to its start. Its zero byte was written with the padding.
fn write_path(
  edit buffer: [u8],
  overlays: [[u8]],
  slots: [Slot],
  plan: Splices,
  last: NodeId,
  start: Size,
  size: Size,
) {
  var id = last, at = start + size - 1
  buffer[start] = '/'
  while node(slots, id).parent != no_node {
    name = node(slots, id).name
    at -= name.size
    if name.input == base_input {
      buffer.copy_items(moved(slots, plan, name.at), at, name.size)
    } else {
      buffer[at..at + name.size].copy_from(new_bytes(overlays, name))
    }

    at -= 1
    buffer[at] = '/'
    id = node(slots, id).parent
  }
}

// Returns where a byte that was kept from the base's structure has been shifted to.
fn moved(slots: [Slot], plan: Splices, stored_at: Size) -> Size {
  at = stored_at - plan.before.structure.start + plan.after.structure.start
  before = slots[plan.first..plan.end].partition_point(slot => slot.splice_at() <= at)
  if before == 0 { return at }
  kept = run_after(slots, plan, plan.first + before - 1)
  at - kept.at + kept.to
}
