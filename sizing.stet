// An upper bound on the scratch slots that planning takes.

import ./format
import ./plan
import ./refusal { Refusal }
import ./tree { Node }

// The header, the name of new numbers, and a new /__symbols__ with its two splices.
const fixed_slots = 5

// Its own slot, the planned node's, a giver and two splices.
const slots_per_overlay_node = 5

// Its own slot, the planned property's, a name, a giver and a splice. A number, a target or a list
// of fixups takes other slots, but no more.
const slots_per_overlay_property = 5

// A piece takes an extension too.
const slots_per_piece = slots_per_overlay_property + 1

// A new number that's given under the legacy name is planned under both names.
const slots_per_legacy_number = slots_per_overlay_property + 2

internal fn slots_needed(base: [u8], overlays: [[u8]]) -> Size fails Refusal {
  var total = fixed_slots + overlays.size
  for step in plan.open_base(base).root().walk() {
    match step {
      :enter(_) => total += 1
      :property(property) => total += if property.as_number() is none { 1 } else { 2 }
      :leave => {}
    }
  }

  for position, bytes in overlays {
    root = plan.open_overlay(bytes, position).root()
    total += count_references(root)
    for step in root.walk() {
      match step {
        :enter(_) => total += slots_per_overlay_node
        :property(given) if given.name().ends_with("+") => total += slots_per_piece
        :property(given) if given.name() == format.legacy_number_name =>
          total += slots_per_legacy_number
        :property(_) => total += slots_per_overlay_property
        :leave => {}
      }
    }
  }

  total
}

fn count_references(root: Node) -> Size {
  var count = 0
  if root.child(format.fixups_name) is some(outside) {
    for uses in outside.properties() { count += uses.value.count(byte => byte == 0) }
  }

  if root.child(format.local_fixups_name) is some(local) {
    for step in local.walk() {
      if step is :property(offsets) { count += offsets.value.size / 4 }
    }
  }

  count
}
