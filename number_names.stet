// What overlays can do to the two names of a node's number, which format.stet spells.
//
// - Setting either name gives the node a number if it has none, whatever value is written.
// - A new number is only written under the modern name. One of the base's gains no name.
// - Neither name can be extended.
// - A name can be removed if the number has another that no overlay removes. Setting it again
//   brings it back.
// - Two setters always agree, so a setter can only conflict with a remover.

import ./format
import ./index
import ./inputs { Inputs, Span, base_input, number_name }
import ./numbers
import ./refusal { Refusal }
import ./scratch {
  NodeId, Property, PropertyId, Slot, is_ready, is_sound, keeps_references, known, node, property,
  stays_sound,
}

// Plans the property that holds the number which a node has just been given.
internal fn add_for_new_number(edit slots: [Slot], inputs: Inputs, id: NodeId) fails Refusal {
  proved require is_ready(slots, inputs), known(slots).has_planned(id)
  claim if succeeds { keeps_references(old slots, slots) }

  planned = index.find_or_add_property(edit slots, inputs, id, number_name)

  // Removing it is refused just as it would be if the number had come first. The name is in the
  // overlay that removed it.
  if property(slots, planned).was_removed { fail refusal_of(property(slots, planned).name) }
  property(edit slots, planned).change = :number
}

// Sets one of the names on a planned node, and returns the planned property of that name.
internal fn set(edit slots: [Slot], inputs: Inputs, id: NodeId, name: Span) -> PropertyId
    fails Refusal {
  proved require is_ready(slots, inputs), known(slots).has_planned(id)
  proved require known(slots).sources.has(name), name.input != base_input
  claim if succeeds {
    stays_sound(old slots, slots) and known(slots).has_property(result)
  }

  _ = numbers.assign(edit slots, inputs, id)
  index.list_base_properties(edit slots, inputs, id)
  planned = index.find_property(slots, inputs, id, inputs.bytes(name))
    else index.add_property(edit slots, inputs, Property { kind: :absent, owner: id, name })

  restore(edit slots, planned)
  planned
}

// Undoes any removal of a name that the base has. A new number has only one name, so that can't
// have been removed.
internal fn restore(edit slots: [Slot], planned: PropertyId) {
  proved require is_sound(slots), known(slots).has_property(planned)
  claim stays_sound(old slots, slots)

  if property(slots, planned).kind is :in_base { property(edit slots, planned).change = :kept }
}

// Many overlays may label one node, and so set its number. This saves comparing each pair of them.
internal fn can_setter_conflict(slots: [Slot], planned: PropertyId) -> Bool {
  property(slots, planned).was_removed
}

// Call this for any piece, with the name of what it extends.
internal fn check_piece(extended: [u8], piece_name: Span) fails Refusal {
  if format.is_number_name(extended) { fail refusal_of(piece_name) }
}

// Call this after any removal from a planned node. References rely on a node's number, and the
// base's aren't marked, so any number may be in use.
internal fn check_removal(slots: [Slot], inputs: Inputs, id: NodeId, removal_name: Span)
    fails Refusal {
  proved require is_ready(slots, inputs), known(slots).has_planned(id)

  if node(slots, id).number != 0
      and not keeps_name(slots, inputs, id, format.number_name)
      and not keeps_name(slots, inputs, id, format.legacy_number_name) {
    fail refusal_of(removal_name)
  }
}

// A restored name doesn't count, or the answer would depend on which overlay went first.
fn keeps_name(slots: [Slot], inputs: Inputs, id: NodeId, name: [u8]) -> Bool {
  proved require is_ready(slots, inputs)

  index.find_property(slots, inputs, id, name) is some(found)
    and property(slots, found).kind is not :absent
    and not property(slots, found).was_removed
}

fn refusal_of(name: Span) -> Refusal { name.damaged(:edits_number) }
