// Lemmas about connecting references, and the bytes that they stand for.

part of references

proof fn stay_connected(before: [Slot], slots: [Slot], given: PropertyId, id: ReferenceId) {
  require is_sound(before), scratch.keeps_references(before, slots)
  require known(before).is_reference_in(Int(id), given), are_connected(before, given, id)
  claim are_connected(slots, given, id) and leads_to(slots, Int(id)) == leads_to(before, Int(id))
}

proof fn one_more_is_connected(
  before: [Slot],
  slots: [Slot],
  given: PropertyId,
  id: ReferenceId,
  number: u32,
) {
  require is_sound(before), known(slots) == known(before)
  require known(before).is_reference_in(Int(id), given), are_connected(before, given, id)
  require number != 0, known(before).numbers.get(Int(leads_to(before, Int(id)))) == Int(number)
  require slots.size == before.size,
    every other in 0..slots.size { other == Int(id) or slots[other] == before[other] }
  require scratch.item_at(slots, Int(id))
    == :reference(Reference { ..reference(before, id), number })
  claim are_connected(slots, given, reference(slots, id).next)
}

// References don't overlap, so a byte comes from any that includes it.
internal proof fn is_patched_by(slots: [Slot], given: PropertyId, at: Int, stored: u8, id: Int) {
  require is_sound(slots), known(slots).covers(id, given, at)
  claim patched(slots, given, at, stored) == byte_of(slots, id, at)

  unfold scratch.are_in_sequence(known(slots).entries)
}

internal proof fn only_one_covers(slots: [Slot], given: PropertyId, at: Int, id: Int) {
  require is_sound(slots), known(slots).covers(id, given, at)
  claim every other in 0..known(slots).entries.size {
    other == id or not known(slots).covers(other, given, at)
  }

  unfold scratch.are_in_sequence(known(slots).entries)
}

internal proof fn is_not_patched(slots: [Slot], given: PropertyId, at: Int, stored: u8) {
  require every id in 0..known(slots).entries.size { not known(slots).covers(id, given, at) }
  claim patched(slots, given, at, stored) == stored
}

internal proof fn is_as_stored(slots: [Slot], overlays: [[u8]], given: PropertyId) {
  require is_sound(slots),
    known(slots).has_property(given),
    property(slots, given).first_reference == no_reference
  claim final_value(slots, overlays, given) == stored_value(slots, overlays, given)
  claim every at: Int { not has_new_number(slots, given, at) }
}
