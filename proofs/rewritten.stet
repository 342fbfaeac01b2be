// Lemmas which show that one write to the buffer doesn't spoil another.

part of rewrite

proof fn patches_one_more(
  slots: [Slot],
  given: PropertyId,
  id: ReferenceId,
  at: Int,
  stored: u8,
  before: u8,
  after: u8,
) {
  require is_sound(slots), known(slots).is_reference_in(Int(id), given)
  require is_patched_after(slots, given, id, at, stored, before)
  require after
    == if known(slots).covers(Int(id), given, at) {
      references.byte_of(slots, Int(id), at)
    } else {
      before
    }

  claim is_patched_after(slots, given, reference(slots, id).next, at, stored, after)

  unfold scratch.are_in_sequence(known(slots).entries)
}

proof fn content_stays(
  before: [u8],
  after: [u8],
  overlays: [[u8]],
  slots: [Slot],
  plan: Splices,
  index: Int,
) {
  spec next = listed(slots, index)

  require is_sound(slots), known(slots).sources.has_overlays(overlays)
  require preflight.content_fits(slots, plan, next.content, next.size)
  require has_content(before, overlays, slots, plan, index),
    was_copied(before, next.to, after, next.to, next.size)

  claim has_content(after, overlays, slots, plan, index)
}

proof fn value_stays(base: [u8], at: Int, before: [u8], after: [u8], slots: [Slot], index: Int) {
  require has_kept_value(base, at, before, slots, index)
  require has_kept_value(before, listed(slots, index).to, after, slots, index)
  claim has_kept_value(base, at, after, slots, index)
}

proof fn runs_are_apart(slots: [Slot], plan: Splices, index: Int) {
  require is_in_order(slots, plan), plan.first <= index < plan.end
  claim precedes(slots, plan, plan.first, index) by { starts_rise(slots, plan, plan.first, index) }
  claim every other in plan.first..index { precedes(slots, plan, other + 1, index) }

  claim every other in index + 1..plan.end { precedes(slots, plan, index + 1, other) }
}

// One run and the bytes that it takes with it end before another starts, both before and after they
// move.
spec fn ends_before(slots: [Slot], plan: Splices, one: Int, other: Int) -> Bool {
  Splice { at, removed, to, size, .. } = listed(slots, other)
  start_at(slots, plan, one + 1) + carried_by(slots, plan, one + 1) <= at + removed
    and start_to(slots, plan, one + 1) + carried_by(slots, plan, one + 1) <= to + size
}

proof fn long_runs_are_apart(slots: [Slot], plan: Splices, index: Int) {
  require is_in_order(slots, plan), plan.first <= index < plan.end
  claim ends_before(slots, plan, plan.first - 1, index)
  claim every other in plan.first..index { ends_before(slots, plan, other, index) }
  claim every other in index + 1..plan.end { ends_before(slots, plan, index, other) }

  ends_rise(slots, plan, plan.first - 1, index)
}

proof fn ends_rise(slots: [Slot], plan: Splices, one: Int, other: Int) {
  require is_in_order(slots, plan), plan.first - 1 <= one < other < plan.end
  claim ends_before(slots, plan, one, other)

  if one + 1 < other { starts_rise(slots, plan, one + 2, other) }
}

proof fn starts_rise(slots: [Slot], plan: Splices, one: Int, other: Int) {
  require is_in_order(slots, plan), plan.first <= one <= other <= plan.end
  claim precedes(slots, plan, one, other)
  decreases other - one

  if one < other { starts_rise(slots, plan, one + 1, other) }
}
