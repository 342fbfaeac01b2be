// Gives an overlay's properties to the planned nodes that its own nodes have landed on.

import ./index
import ./inputs { Input, Inputs }
import ./numbers
import ./references
import ./refusal { Refusal }
import ./scratch { NodeId, PropertyId, Slot, no_node, no_property, node, overlay, property }

internal fn set_properties(edit slots: [Slot], inputs: Inputs, input: Input) fails Refusal {
  each_given(edit slots, input, (edit plan, target, given) => {
    if property(plan, given).is_number {
      _ = numbers.assign(edit plan, inputs, target)
    } else {
      planned = index.find_or_add_property(edit plan, inputs, target, property(plan, given).name)
      property(edit plan, planned).change = :copy_of(given)
      references.connect(edit plan, inputs, given)
    }
  })
}

// Visits each property in the bodies of an overlay's fragments, with the planned node that it's
// for.
fn each_given(
  edit slots: [Slot],
  input: Input,
  visit: fn(edit [Slot], NodeId, PropertyId) fails Refusal,
) fails Refusal {
  root = overlay(slots, input).root
  var id = root
  while id != no_node {
    target = node(slots, id).lands_on
    var given = node(slots, id).first_property
    while target != no_node and given != no_property {
      visit(edit slots, target, given)
      given = property(slots, given).next
    }

    id = index.next_below(slots, root, id)
  }
}
