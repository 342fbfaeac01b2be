// Finds the planned node that each node of an overlay lands on, and adds those that are new.
//
// A fragment is a child of an overlay's root that has a child named __overlay__, its body. The body
// lands on the fragment's target, and each node below it on the child of the same name.

import ./format
import ./givers
import ./index
import ./inputs { Input, Inputs, base_input }
import ./labels
import ./numbers
import ./references
import ./refusal { Refusal }
import ./scratch {
  NodeId, PropertyId, Slot, header, no_node, no_reference, node, overlay, property,
}

const body_name = "__overlay__"

// Carries on from the fragment where it last stopped, and returns false if it has to stop again,
// for a target path that isn't there yet.
internal fn place(edit slots: [Slot], inputs: Inputs, input: Input) -> Bool fails Refusal {
  while overlay(slots, input).next_fragment != no_node {
    fragment = overlay(slots, input).next_fragment
    if index.find_child(slots, inputs, fragment, body_name) is some(body) {
      target = find_target(edit slots, inputs, fragment) else return false
      graft(edit slots, inputs, body, target)
    }

    overlay(edit slots, input).next_fragment = node(slots, fragment).next_sibling
  }

  true
}

fn find_target(edit slots: [Slot], inputs: Inputs, fragment: NodeId) -> NodeId? fails Refusal {
  if index.find_property(slots, inputs, fragment, "target") is some(target) {
    return numbered_target(slots, inputs, target)
  }

  found = try index.at_path(slots, inputs, header(slots).root, target_path(slots, inputs, fragment))
  input = node(slots, fragment).name.input
  if givers.build_on(edit slots, input, node(slots, found).givers) { found } else { none }
}

internal fn target_path(slots: [Slot], inputs: Inputs, fragment: NodeId) -> [u8] fails Refusal {
  from inputs

  id = index.find_property(slots, inputs, fragment, "target-path")
    else fail node(slots, fragment).name.damaged(:bad_target)

  value = property(slots, id).value
  format.string_in(inputs.bytes(value)) else fail value.damaged(:bad_target)
}

// A target is a reference, or else the plain number of a node in the base.
fn numbered_target(slots: [Slot], inputs: Inputs, id: PropertyId) -> NodeId fails Refusal {
  target = property(slots, id)
  if target.value.size != 4 { fail target.value.damaged(:bad_target) }
  if target.first_reference != no_reference {
    return references.destination(slots, target.first_reference)
      else fail target.value.damaged(:bad_target)
  }

  number = inputs.bytes(target.value).load_be32(0)
  numbers.find(slots, base_input, number)
    else fail :missing_number(target.value.input.position(), number)
}

fn graft(edit slots: [Slot], inputs: Inputs, body: NodeId, target: NodeId) fails Refusal {
  var id = body
  while id != no_node {
    name = node(slots, id).name
    planned = if id == body { target } else { add_or_merge(edit slots, inputs, id) }

    // That would be a way to move a label to another node.
    if labels.is_symbols_node(slots, inputs, planned) { fail name.damaged(:edits_labels) }
    node(edit slots, id).lands_on = planned
    id = index.next_below(slots, body, id)
  }
}

fn add_or_merge(edit slots: [Slot], inputs: Inputs, id: NodeId) -> NodeId fails Refusal {
  name = node(slots, id).name
  parent = node(slots, node(slots, id).parent).lands_on
  planned = index.find_or_add_child(edit slots, inputs, parent, name)
  if node(slots, planned).name.input != base_input {
    longer = givers.prepend(edit slots, name.input, node(slots, planned).givers)
    node(edit slots, planned).givers = longer
  }

  planned
}
