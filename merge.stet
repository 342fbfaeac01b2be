// Gives an overlay's properties to the planned nodes that its own nodes have landed on.

import ./conflicts
import ./givers
import ./index
import ./inputs { Input, Inputs }
import ./numbers
import ./references
import ./refusal { Refusal }
import ./scratch {
  NodeId, PropertyId, Slot, giver, no_giver, no_node, no_property, node, overlay, property,
}

internal fn set_properties(edit slots: [Slot], inputs: Inputs, input: Input) fails Refusal {
  each_given(edit slots, input, (edit plan, target, given) => {
    if property(plan, given).is_number {
      _ = numbers.assign(edit plan, inputs, target)
    } else {
      set(edit plan, inputs, target, given)
    }
  })

  // This waits until they're all set, since a later fragment may override an earlier one.
  each_given(edit slots, input, (edit plan, target, given) => {
    if property(plan, given).is_number { return }
    planned = index.find_property(plan, inputs, target, inputs.bytes(property(plan, given).name))
      else panic("it has just been set")

    conflicts.check(edit plan, inputs, planned)
  })
}

fn set(edit slots: [Slot], inputs: Inputs, target: NodeId, given: PropertyId) fails Refusal {
  name = property(slots, given).name
  planned = index.find_or_add_property(edit slots, inputs, target, name)
  property(edit slots, planned).change = :copy_of(given)
  references.connect(edit slots, inputs, given)

  latest = property(slots, planned).givers
  if latest == no_giver or giver(slots, latest).input != name.input {
    longer = givers.prepend(edit slots, name.input, given, latest)
    property(edit slots, planned).givers = longer
  } else {
    giver(edit slots, latest).given = given
  }
}

// Visits each property in the bodies of an overlay's fragments, with the planned node that it's
// for.
fn each_given(
  edit slots: [Slot],
  input: Input,
  visit: fn(edit [Slot], NodeId, PropertyId) fails Refusal,
) fails Refusal {
  root = overlay(slots, input).root
  var id = root
  while id != no_node {
    target = node(slots, id).lands_on
    var given = node(slots, id).first_property
    while target != no_node and given != no_property {
      visit(edit slots, target, given)
      given = property(slots, given).next
    }

    id = index.next_below(slots, root, id)
  }
}
