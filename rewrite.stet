// Carries out a list of splices in the buffer. This is the only code that changes it, and nothing
// here can fail.

part rewritten, proofs/reopening, proofs/rewritten

import ./format { Phase, Place, Tokens, has_word }
import ./inputs { base_input, new_bytes }
import ./ledger
import ./pack { was_copied }
import ./preflight { is_in_order, listed, moved, nesting, run_after, start_at, start_to }
import ./references
import ./scratch {
  Change, Content, Extension, NodeId, Property, PropertyId, ReferenceId, Slot, Splice, extension,
  is_sound, known, no_node, no_reference, node, property, reference, splice,
}
import ./sites
import ./splices { Part, Splices, parts_of }

internal fn run(edit buffer: [u8], overlays: [[u8]], slots: [Slot], plan: Splices) {
  proved require can_run(buffer.size, overlays, slots, plan), is_plan_for(buffer, slots, plan)
  claim never panics
  claim terminates
  claim format.is_tree(buffer, plan.after)
  claim buffer.size == old buffer.size

  // Whatever no splice replaces comes through unchanged, and each new token is written in full.
  claim has_kept_bytes(pack.packed_bytes(old buffer, plan.before), buffer, slots, plan)
  claim has_contents(buffer, overlays, slots, plan, plan.end)
  claim has_kept_values(pack.packed_bytes(old buffer, plan.before), buffer, slots, plan)

  spec base = pack.packed_bytes(buffer, plan.before)
  pack.move_blocks(edit buffer, plan.before)
  shift_kept_bytes(edit buffer, slots, plan)
  prove has_kept_bytes(base, buffer, slots, plan)
  spec shifted = buffer
  write_contents(edit buffer, overlays, slots, plan)
  prove has_kept_bytes(base, buffer, slots, plan)
  spec spliced = buffer
  write_names(edit buffer, overlays, slots, plan)
  pack.write_header(edit buffer, plan.after)
  prove every index in plan.first..plan.end {
    has_content(buffer, overlays, slots, plan, index)
  } by {
    content_stays(spliced, buffer, overlays, slots, plan, index)
  }

  prove every index in plan.first..plan.end {
    has_kept_value(base, listed(slots, index).at, buffer, slots, index)
  } by {
    prove has_kept_value(base, listed(slots, index).at, shifted, slots, index)
    value_stays(base, listed(slots, index).at, shifted, spliced, slots, index)
  }

  proof has_its_layout(old buffer, buffer, overlays, slots, plan)
  proof is_a_tree_again(old buffer, buffer, overlays, slots, plan)
}

// What the rewrite relies on. None of it is about the buffer's contents.
internal spec fn can_run(room: Int, overlays: [[u8]], slots: [Slot], plan: Splices) -> Bool {
  preflight.is_valid(overlays, slots, plan)
    and max(plan.before.size, plan.after.size) <= room
    and known(slots).sources.has_overlays(overlays)
}

fn write_names(edit buffer: [u8], overlays: [[u8]], slots: [Slot], plan: Splices) {
  proved require can_run(buffer.size, overlays, slots, plan)
  claim has_new_names(old buffer, buffer, plan)
  claim never panics

  buffer[plan.after.names.start + plan.before.names.size..plan.after.size].fill(0)
  for index in plan.first..plan.end {
    :property(id, _) = splice(slots, index).content else continue
    :added(new_name) = property(slots, id).kind else continue
    name = scratch.name(slots, new_name)
    if name.offset is some(offset) and offset >= plan.before.names.size {
      at = plan.after.names.start + offset
      buffer[at..at + name.text.size].copy_from(new_bytes(overlays, name.text))
    }
  }
}

// Moves each run of bytes between two splices straight to its place, so no byte moves twice, and no
// room is needed beyond the finished size. Runs that move down go first to last, and runs that move
// up go last to first, so that none lands on one that has yet to move. Each takes with it the bytes
// that the next splice carries.
fn shift_kept_bytes(edit buffer: [u8], slots: [Slot], plan: Splices) {
  proved require is_in_order(slots, plan), max(plan.packed.size, plan.after.size) <= buffer.size
  claim buffer.size == old buffer.size and has_kept_bytes(old buffer, buffer, slots, plan)
  claim was_copied(old buffer, 0, buffer, 0, format.header_size)
  claim every index in plan.first..plan.end {
    here = listed(slots, index)
    was_copied(old buffer, here.at, buffer, here.to, here.carried())
  }

  claim never panics

  for index in plan.first..plan.end {
    invariant every other in plan.first..plan.end {
      has_long_run(
        old buffer,
        buffer,
        slots,
        plan,
        other,
        other < index and shift(slots, other) < 0,
      )
    }

    proof long_runs_are_apart(slots, plan, index)
    kept = moving_after(slots, plan, index)
    if kept.to < kept.at { buffer.copy_items(kept.at, kept.to, kept.size) }
  }

  for index in reverse plan.first..plan.end {
    invariant was_copied(
      old buffer,
      0,
      buffer,
      0,
      start_to(slots, plan, plan.first) + carried_by(slots, plan, plan.first),
    )
    invariant every other in plan.first..plan.end {
      has_long_run(
        old buffer,
        buffer,
        slots,
        plan,
        other,
        other >= index or shift(slots, other) < 0,
      )
    }

    proof long_runs_are_apart(slots, plan, index)
    kept = moving_after(slots, plan, index)
    if kept.to > kept.at { buffer.copy_items(kept.at, kept.to, kept.size) }
  }
}

fn moving_after(slots: [Slot], plan: Splices, index: Int) -> preflight.Run {
  proved require is_in_order(slots, plan), plan.first <= index < plan.end
  claim result.at == listed(slots, index).at + listed(slots, index).removed
  claim result.to == listed(slots, index).to + listed(slots, index).size
  claim 0 <= result.size
  claim result.at + result.size
    == start_at(slots, plan, index + 1) + carried_by(slots, plan, index + 1)
    <= plan.packed.size
  claim result.to + result.size
    == start_to(slots, plan, index + 1) + carried_by(slots, plan, index + 1)
    <= plan.after.size

  var moving = run_after(slots, plan, index)
  if index + 1 < plan.end { moving.size += splice(slots, index + 1).carried() }
  moving
}

fn write_contents(edit buffer: [u8], overlays: [[u8]], slots: [Slot], plan: Splices) {
  proved require can_run(buffer.size, overlays, slots, plan)
  claim never panics
  claim has_contents(buffer, overlays, slots, plan, plan.end)
  claim leaves_runs(old buffer, buffer, slots, plan)
  claim leaves_values(old buffer, buffer, slots, plan)

  for index in plan.first..plan.end {
    invariant leaves_runs(old buffer, buffer, slots, plan)
    invariant leaves_values(old buffer, buffer, slots, plan)

    spec before = buffer
    write_content(edit buffer, overlays, slots, plan, index)
    proof runs_are_apart(slots, plan, index)
    prove every done in plan.first..index { has_content(buffer, overlays, slots, plan, done) } by {
      content_stays(before, buffer, overlays, slots, plan, done)
    }

    prove every other in plan.first..plan.end {
      has_kept_value(old buffer, listed(slots, other).to, buffer, slots, other)
    } by {
      value_stays(old buffer, listed(slots, other).to, before, buffer, slots, other)
    }
  }
}

fn write_content(edit buffer: [u8], overlays: [[u8]], slots: [Slot], plan: Splices, index: Int) {
  proved require can_run(buffer.size, overlays, slots, plan)
  proved require plan.first <= index < plan.end
  claim is_same_outside(
    old buffer,
    buffer,
    listed(slots, index).to,
    listed(slots, index).to + listed(slots, index).size,
  )
  claim has_content(buffer, overlays, slots, plan, index)
  claim has_kept_value(old buffer, listed(slots, index).to, buffer, slots, index)
  claim never panics

  next = splice(slots, index)
  match next.content {
    :begin_node(id) => {
      // The name's zero byte and any padding are in the last word.
      buffer.store_be32(next.to + next.size - 4, 0)
      name = new_bytes(overlays, node(slots, id).name)
      buffer.store_be32(next.to, format.begin_node_tag)
      buffer[next.to + 4..next.to + 4 + name.size].copy_from(name)
    }
    :end_node => buffer.store_be32(next.to, format.end_node_tag)
    :removal => {}
    :property(id, size) => {
      buffer[next.to + format.property_header_size + size..next.to + next.size].fill(0)
      write_property(edit buffer, overlays, slots, plan, id, next.to, size)
    }
  }
}

fn write_property(
  edit buffer: [u8],
  overlays: [[u8]],
  slots: [Slot],
  plan: Splices,
  id: PropertyId,
  to: Size,
  size: Size,
) {
  proved require can_run(buffer.size, overlays, slots, plan)
  proved require preflight.has_valid_name(overlays, slots, plan, :property(id, size))
  proved require to + format.property_header_size + size <= plan.after.size
  proved require preflight.content_fits(
    slots,
    plan,
    :property(id, size),
    format.property_header_size + format.padded(size),
  )
  claim is_same_outside(old buffer, buffer, to, to + format.property_header_size + size)
  claim is_same_inside(old buffer, buffer, to + 12, kept_size(slots, :property(id, size)))
  claim is_content(buffer, to, overlays, slots, plan, :property(id, size))
  claim never panics

  planned = property(slots, id)
  name_offset = if planned.kind is :added(new_name) {
    scratch.name(slots, new_name).offset else panic("every name has been placed")
  } else {
    Int(planned.name.at - plan.before.names.start)
  }

  buffer.store_be32(to, format.property_tag)
  buffer.store_be32(to + 4, u32(size))
  buffer.store_be32(to + 8, u32(name_offset))
  write_value(edit buffer, overlays, slots, plan, planned, to + format.property_header_size, size)
}

// Writes a value's parts from the last back to the first.
fn write_value(
  edit buffer: [u8],
  overlays: [[u8]],
  slots: [Slot],
  plan: Splices,
  planned: Property,
  at: Size,
  size: Size,
) {
  proved require can_run(buffer.size, overlays, slots, plan), known(slots).has_node(planned.owner)
  proved require scratch.allows_change(known(slots), planned.change)
  proved require preflight.value_fits(slots, plan, planned, size), at + size <= buffer.size
  claim is_same_outside(old buffer, buffer, at, at + size)
  claim is_same_inside(old buffer, buffer, at, kept_in(parts_of(slots, planned.change, size)[0]))
  claim has_value(buffer, at, size, overlays, slots, planned)
  claim never panics

  var change = planned.change, left = size
  spec var written = List<Part>()
  while change is :extended(id) {
    invariant scratch.allows_change(known(slots), change) and 0 <= left <= size
    invariant parts_of(slots, planned.change, size) == parts_of(slots, change, left) + written
    invariant is_same_outside(old buffer, buffer, at + left, at + size)
    invariant every part in written {
      part.at >= left and has_part(buffer, at + part.at, overlays, slots, planned, part.change)
    }

    decreases ledger.extensions_left(change)

    Extension { before, added, added_size } = extension(slots, id)
    left -= added_size
    write_part(edit buffer, overlays, slots, plan, planned, added, at + left, added_size)
    spec written = [Part { change: added, at: left, size: added_size }] + written
    change = before
  }

  // The base's value was carried here when the bytes before it were shifted.
  if change is not :kept {
    write_part(edit buffer, overlays, slots, plan, planned, change, at, left)
  }
}

fn write_part(
  edit buffer: [u8],
  overlays: [[u8]],
  slots: [Slot],
  plan: Splices,
  planned: Property,
  change: Change,
  at: Size,
  size: Size,
) {
  proved require can_run(buffer.size, overlays, slots, plan), known(slots).has_node(planned.owner)
  proved require change is not :kept, preflight.part_fits(slots, plan, planned, change, size)
  proved require at + size <= buffer.size
  claim is_same_outside(old buffer, buffer, at, at + size)
  claim has_part(buffer, at, overlays, slots, planned, change)
  claim never panics

  match change {
    :removed => {}
    :copy_of(given) => write_copy(edit buffer[at..at + size], overlays, slots, given)
    :number => buffer.store_be32(at, node(slots, planned.owner).number)
    :path_of(labeled) => write_path(edit buffer, overlays, slots, plan, labeled, at, size)
    :kept | :extended(_) => panic("write_value deals with these")
  }
}

fn write_copy(edit value: [u8], overlays: [[u8]], slots: [Slot], given: PropertyId) {
  proved require is_sound(slots), known(slots).sources.has_overlays(overlays)
  proved require known(slots).has_given(given), value.size == property(slots, given).value.size
  claim value == references.final_value(slots, overlays, given)
  claim never panics

  value.copy_from(new_bytes(overlays, property(slots, given).value))
  spec stored = references.stored_value(slots, overlays, given)
  prove every at in 0..value.size {
    is_patched_after(
      slots,
      given,
      property(slots, given).first_reference,
      at,
      stored[at],
      value[at],
    )
  } by {
    unfold references.patched(slots, given, at, stored[at])
  }

  var id = property(slots, given).first_reference
  while id != no_reference {
    invariant known(slots).has_references(id, given) and value.size == stored.size
    invariant every at in 0..value.size {
      is_patched_after(slots, given, id, at, stored[at], value[at])
    }

    decreases Int(id)

    spec before = value
    value.store_be32(reference(slots, id).offset, reference(slots, id).number)
    prove every at in 0..value.size {
      is_patched_after(slots, given, reference(slots, id).next, at, stored[at], value[at])
    } by {
      patches_one_more(slots, given, id, at, stored[at], before[at], value[at])
    }

    id = reference(slots, id).next
  }
}

// Writes a node's path from its end back to its start.
fn write_path(
  edit buffer: [u8],
  overlays: [[u8]],
  slots: [Slot],
  plan: Splices,
  last: NodeId,
  start: Size,
  size: Size,
) {
  proved require can_run(buffer.size, overlays, slots, plan)
  proved require known(slots).has_node(last), preflight.names_fit(slots, plan, last)
  proved require size == max(splices.path_length(slots, last), 1) + 1, start + size <= buffer.size
  claim is_same_outside(old buffer, buffer, start, start + size)
  claim never panics

  var id = last, at = start + size - 1
  buffer[start] = '/'
  buffer[at] = 0
  while node(slots, id).parent != no_node {
    invariant known(slots).has_node(id) and preflight.names_fit(slots, plan, id)
    invariant is_same_outside(old buffer, buffer, start, start + size)
    invariant start + splices.path_length(slots, id) <= at < start + size
    decreases Int(id)

    name = node(slots, id).name
    at -= name.size
    if name.input == base_input {
      buffer.copy_items(moved(slots, plan, name.at), at, name.size)
    } else {
      buffer[at..at + name.size].copy_from(new_bytes(overlays, name))
    }

    at -= 1
    buffer[at] = '/'
    id = node(slots, id).parent
  }
}
