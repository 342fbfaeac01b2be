// Finds the planned node that each node of an overlay lands on, and adds those that are new.
//
// A fragment is a child of an overlay's root that has a child named __overlay__, its body. The body
// lands on the fragment's target, and each node below it on the child of the same name. One
// that's switched off has a child named __dormant__ instead, which is left out.

import ./format
import ./givers
import ./index
import ./inputs { Input, Inputs, base_input }
import ./labels
import ./ledger
import ./numbers
import ./references
import ./refusal { Refusal }
import ./scratch {
  NodeId, PropertyId, Slot, header, is_ready, is_sound_for, keeps_references, known, no_node,
  no_property, no_reference, node, overlay, property, stays_sound,
}

const body_name = "__overlay__"
const dormant_name = "__dormant__"
const target_name = "target"

// A child of the root that's none of an overlay's parts may be one whose name is damaged. Passing
// over it would apply half of an option, or misdirect its references.
internal fn check_parts(slots: [Slot], inputs: Inputs, root: NodeId) fails Refusal {
  proved require is_sound_for(slots, inputs), known(slots).has_node(root)
  claim never panics

  var id = node(slots, root).first_child
  while id != no_node {
    invariant id == no_node or known(slots).has_node(id)
    decreases ledger.siblings_left(id)

    if not is_part(slots, inputs, id) { fail node(slots, id).name.damaged(:outside_fragment) }
    id = node(slots, id).next_sibling
  }
}

fn is_part(slots: [Slot], inputs: Inputs, id: NodeId) -> Bool {
  proved require is_sound_for(slots, inputs), known(slots).has_node(id)

  name = inputs.bytes(node(slots, id).name)
  name == format.symbols_name.bytes
    or name == format.fixups_name.bytes
    or name == format.local_fixups_name.bytes
    or name == format.overrides_name.bytes
    or index.find_child(slots, inputs, id, body_name) is not none
    or index.find_child(slots, inputs, id, dormant_name) is not none
}

// Whether a property of the overlay with this root is in a fragment's body, or is the target of a
// fragment that has one.
internal fn is_target_or_in_body(
  slots: [Slot],
  inputs: Inputs,
  root: NodeId,
  given: PropertyId,
) -> Bool {
  proved require is_sound_for(slots, inputs), known(slots).has_property(given)
  claim never panics

  // This climbs to the root's child, and `below` is the node that it came through.
  var id = property(slots, given).owner, below = no_node
  while node(slots, id).parent != root {
    decreases Int(id)

    if node(slots, id).parent == no_node { return false }
    (id, below) = (node(slots, id).parent, id)
  }

  body = index.find_child(slots, inputs, id, body_name) else return false
  below == body
    or (below == no_node and inputs.bytes(property(slots, given).name) == target_name.bytes)
}

// Carries on from the fragment where it last stopped, and returns false if it has to stop again,
// for a target path that isn't there yet.
internal fn place(edit slots: [Slot], inputs: Inputs, input: Input) -> Bool fails Refusal {
  proved require is_ready(slots, inputs), known(slots).has_overlay(input)
  claim never panics
  claim if succeeds { stays_sound(old slots, slots) }

  while overlay(slots, input).next_fragment != no_node {
    invariant stays_sound(old slots, slots)
    decreases ledger.siblings_left(overlay(slots, input).next_fragment)

    fragment = overlay(slots, input).next_fragment
    if index.find_child(slots, inputs, fragment, body_name) is some(body) {
      target = find_target(edit slots, inputs, fragment) else return false
      graft(edit slots, inputs, body, target)
    }

    overlay(edit slots, input).next_fragment = node(slots, fragment).next_sibling
  }

  true
}

fn find_target(edit slots: [Slot], inputs: Inputs, fragment: NodeId) -> NodeId? fails Refusal {
  proved require is_ready(slots, inputs), known(slots).has_own(fragment)
  claim if succeeds { stays_sound(old slots, slots) }
  claim if succeeds and result is some(id) { known(slots).has_planned(id) }

  if index.find_property(slots, inputs, fragment, target_name) is some(target) {
    return numbered_target(slots, inputs, target)
  }

  found = try index.at_path(slots, inputs, header(slots).root, target_path(slots, inputs, fragment))
  input = node(slots, fragment).name.input
  if givers.build_on(edit slots, input, node(slots, found).givers) { found } else { none }
}

internal fn target_path(slots: [Slot], inputs: Inputs, fragment: NodeId) -> [u8] fails Refusal {
  from inputs
  proved require is_ready(slots, inputs), known(slots).has_own(fragment)
  claim never panics

  id = index.find_property(slots, inputs, fragment, "target-path")
    else fail node(slots, fragment).name.damaged(:bad_target)

  value = property(slots, id).value
  format.string_in(inputs.bytes(value)) else fail value.damaged(:bad_target)
}

// A target is a reference, or else the plain number of a node in the base.
fn numbered_target(slots: [Slot], inputs: Inputs, id: PropertyId) -> NodeId fails Refusal {
  proved require is_ready(slots, inputs), known(slots).has_given(id)
  claim if succeeds { known(slots).has_planned(result) }

  target = property(slots, id)
  if target.value.size != 4 { fail target.value.damaged(:bad_target) }
  if target.first_reference != no_reference {
    return references.destination(slots, target.first_reference)
      else fail target.value.damaged(:bad_target)
  }

  number = inputs.bytes(target.value).load_be32(0)
  numbers.find(slots, base_input, number)
    else fail :missing_number(target.value.input.position(), number)
}

fn graft(edit slots: [Slot], inputs: Inputs, body: NodeId, target: NodeId) fails Refusal {
  proved require is_ready(slots, inputs)
  proved require known(slots).has_own(body), known(slots).has_planned(target)
  claim never panics
  claim if succeeds { stays_sound(old slots, slots) }

  var id = body
  while id != no_node {
    invariant stays_sound(old slots, slots)
    invariant id == no_node or known(slots).is_within(id, body)
    invariant id == no_node
      or have_landed(slots, known(slots).path(id), known(slots).depth(body), known(slots).depth(id))

    decreases if id == no_node { 0 } else { 1 + known(slots).left_at(id) }

    proof scratch.parent_is_above(slots, id)
    name = node(slots, id).name
    spec path = known(slots).path(id)
    spec top = known(slots).depth(body)
    planned = if id == body { target } else { add_or_merge(edit slots, inputs, id) }
    prove known(slots).path(id) == path and known(slots).depth(body) == top
    prove have_landed(slots, path, top, path.size - 1)

    // That would be a way to move a label to another node.
    if labels.is_symbols_node(slots, inputs, planned) { fail name.damaged(:edits_labels) }
    node(edit slots, id).lands_on = planned
    prove have_landed(slots, path, top, path.size)
    id = index.next_below(slots, body, id)
    proof if id != no_node { share_ancestors(slots, path, top, id) }
  }
}

fn add_or_merge(edit slots: [Slot], inputs: Inputs, id: NodeId) -> NodeId fails Refusal {
  proved require is_ready(slots, inputs), known(slots).has_own(id)
  proved require has_landed(slots, node(slots, id).parent)
  claim if succeeds {
    keeps_references(old slots, slots) and known(slots).has_planned(result)
  }

  name = node(slots, id).name
  parent = node(slots, node(slots, id).parent).lands_on
  planned = index.find_or_add_child(edit slots, inputs, parent, name)
  if node(slots, planned).name.input != base_input {
    longer = givers.prepend(edit slots, name.input, no_property, node(slots, planned).givers)
    node(edit slots, planned).givers = longer
  }

  planned
}

spec fn has_landed(slots: [Slot], id: NodeId) -> Bool {
  known(slots).has_node(id)
    and scratch.item_at(slots, Int(id)) is :node(found)
    and found.lands_on != no_node
}

spec fn have_landed(slots: [Slot], path: [NodeId], start: Int, end: Int) -> Bool {
  every depth in max(start, 0)..min(end, path.size) { has_landed(slots, path[depth]) }
}

proof fn share_ancestors(slots: [Slot], path: [NodeId], top: Int, id: NodeId) {
  require scratch.is_sound(slots),
    known(slots).has_node(id),
    have_landed(slots, path, top, path.size)
  require known(slots).path(node(slots, id).parent).is_prefix_of(path)
  claim have_landed(slots, known(slots).path(id), top, known(slots).depth(id))
}
