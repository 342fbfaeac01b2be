// Finds the planned node that each node of an overlay lands on, and adds those that are new.
//
// A fragment is a child of an overlay's root that has a child named __overlay__, its body. The body
// lands on the fragment's target, and each node below it on the child of the same name.

import ./format
import ./index
import ./inputs { Input, Inputs, base_input }
import ./labels
import ./numbers
import ./references
import ./refusal { Excerpt, Refusal }
import ./scratch {
  NodeId, PropertyId, Slot, header, no_node, no_reference, node, overlay, property,
}

const body_name = "__overlay__"

internal fn place(edit slots: [Slot], inputs: Inputs, input: Input) fails Refusal {
  var fragment = node(slots, overlay(slots, input).root).first_child
  while fragment != no_node {
    if index.find_child(slots, inputs, fragment, body_name) is some(body) {
      graft(edit slots, inputs, body, find_target(slots, inputs, fragment))
    }

    fragment = node(slots, fragment).next_sibling
  }
}

fn find_target(slots: [Slot], inputs: Inputs, fragment: NodeId) -> NodeId fails Refusal {
  if index.find_property(slots, inputs, fragment, "target") is some(target) {
    return numbered_target(slots, inputs, target)
  }

  name = node(slots, fragment).name
  id = index.find_property(slots, inputs, fragment, "target-path")
    else fail name.damaged(:bad_target)

  value = property(slots, id).value
  path = format.string_in(inputs.bytes(value)) else fail value.damaged(:bad_target)
  index.at_path(slots, inputs, header(slots).root, path)
    else fail :missing_path(name.input.position(), Excerpt(path))
}

// A target is a reference, or else the plain number of a node in the base.
fn numbered_target(slots: [Slot], inputs: Inputs, id: PropertyId) -> NodeId fails Refusal {
  target = property(slots, id)
  if target.value.size != 4 { fail target.value.damaged(:bad_target) }
  if target.first_reference != no_reference {
    return references.destination(slots, target.first_reference)
      else fail target.value.damaged(:bad_target)
  }

  number = inputs.bytes(target.value).load_be32(0)
  numbers.find(slots, base_input, number)
    else fail :missing_number(target.value.input.position(), number)
}

fn graft(edit slots: [Slot], inputs: Inputs, body: NodeId, target: NodeId) fails Refusal {
  var id = body
  while id != no_node {
    name = node(slots, id).name
    planned = if id == body {
      target
    } else {
      parent = node(slots, node(slots, id).parent).lands_on
      index.find_or_add_child(edit slots, inputs, parent, name)
    }

    // That would be a way to move a label to another node.
    if labels.is_symbols_node(slots, inputs, planned) { fail name.damaged(:edits_labels) }
    node(edit slots, id).lands_on = planned
    id = index.next_below(slots, body, id)
  }
}
