// What the buffer holds once a list of splices has been carried out.

part of rewrite

spec fn is_same_outside(before: [u8], after: [u8], start: Int, end: Int) -> Bool {
  after.size == before.size
    and every at in 0..after.size { start <= at < end or after[at] == before[at] }
}

// What follows the base's names is text, and ends with a zero byte.
spec fn has_new_names(before: [u8], after: [u8], plan: Splices) -> Bool {
  (start, end) = (plan.after.names.start + plan.before.names.size, plan.after.size)
  is_same_outside(before, after, start, end)
    and start <= end <= after.size
    and (every at in start..end { after[at] < 128 })
    and (start == end or after[end - 1] == 0)
}

// Each byte of the packed base's blocks that no splice removes is in its place in the finished
// tree.
spec fn has_kept_bytes(base: [u8], buffer: [u8], slots: [Slot], plan: Splices) -> Bool {
  start = format.header_size
  was_copied(base, start, buffer, start, start_to(slots, plan, plan.first) - start)
    and (every index in plan.first..plan.end { has_run(base, buffer, slots, plan, index) })
}

spec fn has_run(base: [u8], buffer: [u8], slots: [Slot], plan: Splices, index: Int) -> Bool {
  at = listed(slots, index).at + listed(slots, index).removed
  was_copied(base, at, buffer, at + shift(slots, index), start_at(slots, plan, index + 1) - at)
}

// The same for a run together with the bytes that the next splice carries, which may not have moved
// yet.
spec fn has_long_run(
  base: [u8],
  buffer: [u8],
  slots: [Slot],
  plan: Splices,
  index: Int,
  has_moved: Bool,
) -> Bool {
  at = listed(slots, index).at + listed(slots, index).removed
  size = start_at(slots, plan, index + 1) + carried_by(slots, plan, index + 1) - at
  if has_moved {
    was_copied(base, at, buffer, at + shift(slots, index), size)
  } else {
    was_copied(base, at, buffer, at, size)
  }
}

spec fn carried_by(slots: [Slot], plan: Splices, index: Int) -> Int {
  if index < plan.end { listed(slots, index).carried() } else { 0 }
}

// A value that extends one of the base's starts with what the token that it replaces held.
spec fn has_kept_values(base: [u8], buffer: [u8], slots: [Slot], plan: Splices) -> Bool {
  every index in plan.first..plan.end {
    has_kept_value(base, listed(slots, index).at, buffer, slots, index)
  }
}

spec fn has_kept_value(before: [u8], at: Int, buffer: [u8], slots: [Slot], index: Int) -> Bool {
  opaque

  here = listed(slots, index)
  size = min(kept_size(slots, here.content), min(here.removed, here.size) - 12)
  size <= 0 or was_copied(before, at + 12, buffer, here.to + 12, size)
}

// How many bytes at the start of a property's value are the base's.
spec fn kept_size(slots: [Slot], content: Content) -> Int {
  :property(id, size) = content else return 0
  :property(planned) = scratch.item_at(slots, Int(id)) else return 0
  kept_in(parts_of(slots, planned.change, size)[0])
}

spec fn kept_in(first: Part) -> Int {
  if first.change is :kept { first.size } else { 0 }
}

spec fn is_same_inside(before: [u8], after: [u8], start: Int, size: Int) -> Bool {
  size <= 0 or was_copied(before, start, after, start, size)
}

// How far the run after a splice moves.
spec fn shift(slots: [Slot], index: Int) -> Int {
  Splice { at, removed, to, size, .. } = listed(slots, index)
  to + size - at - removed
}

spec fn leaves_runs(before: [u8], after: [u8], slots: [Slot], plan: Splices) -> Bool {
  after.size == before.size
    and was_copied(before, 0, after, 0, start_to(slots, plan, plan.first))
    and (every index in plan.first..plan.end {
      to = listed(slots, index).to + listed(slots, index).size
      was_copied(before, to, after, to, start_to(slots, plan, index + 1) - to)
    })
}

spec fn leaves_values(before: [u8], after: [u8], slots: [Slot], plan: Splices) -> Bool {
  every index in plan.first..plan.end {
    has_kept_value(before, listed(slots, index).to, after, slots, index)
  }
}

spec fn has_contents(
  buffer: [u8],
  overlays: [[u8]],
  slots: [Slot],
  plan: Splices,
  end: Int,
) -> Bool {
  every index in plan.first..end { has_content(buffer, overlays, slots, plan, index) }
}

spec fn has_content(
  buffer: [u8],
  overlays: [[u8]],
  slots: [Slot],
  plan: Splices,
  index: Int,
) -> Bool {
  opaque

  is_content(buffer, listed(slots, index).to, overlays, slots, plan, listed(slots, index).content)
}

// This doesn't spell out a node's path, or a value that was carried from the base.
spec fn is_content(
  buffer: [u8],
  to: Int,
  overlays: [[u8]],
  slots: [Slot],
  plan: Splices,
  content: Content,
) -> Bool {
  match content {
    :begin_node(id) => scratch.item_at(slots, Int(id)) is :node(added)
      and has_word(buffer, to, format.begin_node_tag)
      and has_bytes(buffer, to + 4, inputs.new_text(overlays, added.name))
      and buffer.get(to + 4 + added.name.size) == 0
    :end_node => has_word(buffer, to, format.end_node_tag)
    :removal => true
    :property(id, size) => scratch.item_at(slots, Int(id)) is :property(planned)
      and has_word(buffer, to, format.property_tag)
      and has_word(buffer, to + 4, size)
      and has_word(buffer, to + 8, offset_of_name(slots, plan, planned))
      and has_value(buffer, to + 12, size, overlays, slots, planned)
  }
}

spec fn offset_of_name(slots: [Slot], plan: Splices, planned: Property) -> Int {
  :added(new_name) = planned.kind else return planned.name.at - plan.before.names.start
  if scratch.item_at(slots, Int(new_name)) is :name(name) { name.offset else 0 } else { 0 }
}

spec fn has_value(
  buffer: [u8],
  at: Int,
  size: Int,
  overlays: [[u8]],
  slots: [Slot],
  planned: Property,
) -> Bool {
  every part in parts_of(slots, planned.change, size) {
    has_part(buffer, at + part.at, overlays, slots, planned, part.change)
  }
}

spec fn has_part(
  buffer: [u8],
  at: Int,
  overlays: [[u8]],
  slots: [Slot],
  planned: Property,
  change: Change,
) -> Bool {
  match change {
    :copy_of(given) => has_bytes(buffer, at, references.final_value(slots, overlays, given))
    :number => scratch.item_at(slots, Int(planned.owner)) is :node(owner)
      and has_word(buffer, at, owner.number)
    :kept | :removed | :path_of(_) => true
    :extended(_) => false
  }
}

spec fn has_bytes(buffer: [u8], at: Int, bytes: [u8]) -> Bool {
  was_copied(bytes, 0, buffer, at, bytes.size)
}

// Whether a byte is right, if only the references after `id` have been written.
spec fn is_patched_after(
  slots: [Slot],
  given: PropertyId,
  id: ReferenceId,
  at: Int,
  stored: u8,
  byte: u8,
) -> Bool {
  byte == references.patched(slots, given, at, stored)
    or any other in 1..Int(id) + 1 { known(slots).covers(other, given, at) }
}

spec fn precedes(slots: [Slot], plan: Splices, one: Int, other: Int) -> Bool {
  start_at(slots, plan, one) <= start_at(slots, plan, other)
    and start_to(slots, plan, one) <= start_to(slots, plan, other)
}
