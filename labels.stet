// Labels, which are the properties of /__symbols__. Each one's value is the path of its node.

import ./format
import ./givers
import ./index
import ./inputs { Input, Inputs, Span, base_input, symbols_name }
import ./ledger
import ./refusal { Excerpt, Refusal }
import ./scratch {
  NodeId, PropertyId, Slot, header, is_ready, known, no_node, no_property, node, overlay, property,
  stays_sound,
}

// Adds the labels of an overlay whose nodes have landed.
internal fn define(edit slots: [Slot], inputs: Inputs, input: Input) fails Refusal {
  proved require is_ready(slots, inputs), known(slots).has_overlay(input)
  claim never panics
  claim if succeeds { stays_sound(old slots, slots) }

  var id = index.first_property_of(slots, inputs, input, format.symbols_name)
  while id != no_property {
    invariant stays_sound(old slots, slots)
    invariant id == no_property or known(slots).has_given(id)
    decreases ledger.properties_left(id)

    landed = node(slots, follow(slots, inputs, overlay(slots, input).root, id)).lands_on
    if landed != no_node { put_label(edit slots, inputs, id, landed) }

    id = property(slots, id).next
  }
}

// If a label could move to another node, the overlays that use it might not reach the one that they
// meant, so that's refused.
fn put_label(edit slots: [Slot], inputs: Inputs, given: PropertyId, labeled: NodeId) fails Refusal {
  proved require is_ready(slots, inputs)
  proved require known(slots).has_given(given), known(slots).has_planned(labeled)
  claim if succeeds { stays_sound(old slots, slots) }

  name = property(slots, given).name
  label =
    find(edit slots, inputs, inputs.bytes(name)) else add_label(edit slots, inputs, name, labeled)

  if node_of(slots, inputs, label) != labeled {
    fail :label_taken(name.input.position(), Excerpt(inputs.bytes(name)))
  }

  if property(slots, label).change is not :kept {
    longer = givers.prepend(edit slots, name.input, given, property(slots, label).givers)
    property(edit slots, label).givers = longer
  }
}

fn add_label(edit slots: [Slot], inputs: Inputs, name: Span, labeled: NodeId) -> PropertyId
    fails Refusal {
  proved require is_ready(slots, inputs), known(slots).has_planned(labeled)
  proved require known(slots).sources.has(name), name.input != base_input
  claim if succeeds {
    stays_sound(old slots, slots) and known(slots).has_property(result)
  }

  symbols = index.find_or_add_child(edit slots, inputs, header(slots).root, symbols_name)
  added = index.find_or_add_property(edit slots, inputs, symbols, name)
  property(edit slots, added).change = :path_of(labeled)
  added
}

// Finds a label in the planned tree.
internal fn find(edit slots: [Slot], inputs: Inputs, name: [u8]) -> PropertyId? fails Refusal {
  proved require is_ready(slots, inputs)
  claim never panics
  claim if succeeds { stays_sound(old slots, slots) }
  claim if succeeds and result is some(label) { known(slots).has_property_in(label, base_input) }

  symbols = try index.find_child(slots, inputs, header(slots).root, format.symbols_name)
  index.list_base_properties(edit slots, inputs, symbols)
  index.find_property(slots, inputs, symbols, name)
}

internal fn node_of(slots: [Slot], inputs: Inputs, label: PropertyId) -> NodeId fails Refusal {
  proved require is_ready(slots, inputs), known(slots).has_property(label)
  claim never panics
  claim if succeeds { known(slots).has_planned(result) }

  if property(slots, label).change is :path_of(planned) { return planned }
  follow(slots, inputs, header(slots).root, label)
}

// A stored label has to lead to a node of its own input.
fn follow(slots: [Slot], inputs: Inputs, root: NodeId, label: PropertyId) -> NodeId fails Refusal {
  proved require is_ready(slots, inputs),
    known(slots).has_node(root),
    known(slots).has_property(label)
  claim if succeeds { known(slots).has_node_in(result, known(slots).tree_of(root)) }

  value = property(slots, label).value
  path = format.string_in(inputs.bytes(value)) else fail value.damaged(:bad_label)
  found = index.at_path(slots, inputs, root, path) else fail value.damaged(:bad_label)
  if node(slots, found).name.input != value.input { fail value.damaged(:bad_label) }
  found
}

internal fn is_symbols_node(slots: [Slot], inputs: Inputs, id: NodeId) -> Bool {
  proved require is_ready(slots, inputs), known(slots).has_node(id)
  claim never panics

  node(slots, id).parent == header(slots).root
    and inputs.bytes(node(slots, id).name) == format.symbols_name.bytes
}
