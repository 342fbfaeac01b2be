// An overlay may override the base, and the overlays that it builds on. With any other overlay it
// has to agree, or the result would depend on which of the two happened to go last.

import ./givers
import ./inputs { Inputs }
import ./references
import ./refusal { Excerpt, Refusal }
import ./scratch {
  Property, PropertyId, Slot, giver, no_giver, no_node, no_reference, node, overlay, property,
  reference,
}

// Compares the value that a planned property has just been given with each that it had before. The
// latest one isn't enough, as that may be from a relative and hide an equal one from a stranger.
internal fn check(edit slots: [Slot], inputs: Inputs, planned: PropertyId) fails Refusal {
  latest = giver(slots, property(slots, planned).givers)
  var id = latest.next
  if id != no_giver { givers.mark_foundations(edit slots, latest.input) }
  while id != no_giver {
    earlier = giver(slots, id)
    is_related = overlay(slots, earlier.input).supports == latest.input
    if not is_related and not have_same_value(slots, inputs, earlier.given, latest.given) {
      (one, other) = (earlier.input.position(), latest.input.position())
      fail :conflict(
        min(one, other),
        max(one, other),
        describe(slots, inputs, property(slots, planned)),
      )
    }

    id = earlier.next
  }
}

// It's the bytes that would be written that count, with their references connected.
fn have_same_value(slots: [Slot], inputs: Inputs, one: PropertyId, other: PropertyId) -> Bool {
  (first, second) = (property(slots, one), property(slots, other))
  if first.value.size != second.value.size { return false }
  if first.first_reference == no_reference and second.first_reference == no_reference {
    return inputs.bytes(first.value) == inputs.bytes(second.value)
  }

  for at in 0..first.value.size {
    if final_byte(slots, inputs, one, at) != final_byte(slots, inputs, other, at) { return false }
  }

  true
}

fn final_byte(slots: [Slot], inputs: Inputs, given: PropertyId, at: u32) -> u8 {
  id = references.covering(slots, given, at)
    else return inputs.bytes(property(slots, given).value)[at]
  reference(slots, id).number.be_bytes()[at - reference(slots, id).offset]
}

// Returns a text such as "/body/seat:level".
fn describe(slots: [Slot], inputs: Inputs, planned: Property) -> Excerpt {
  var text = Excerpt(inputs.bytes(planned.name)), id = planned.owner
  text.prepend(if node(slots, id).parent == no_node { "/:" } else { ":" })
  while node(slots, id).parent != no_node {
    text.prepend(inputs.bytes(node(slots, id).name))
    text.prepend("/")
    id = node(slots, id).parent
  }

  text
}
