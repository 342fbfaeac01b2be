// Labels, which are the properties of /__symbols__. Each one's value is the path of its node.

import ./format
import ./index
import ./inputs { Input, Inputs, symbols_name }
import ./refusal { Excerpt, Refusal }
import ./scratch { NodeId, PropertyId, Slot, header, no_node, no_property, node, overlay, property }

// Adds the labels of an overlay whose nodes have landed. If a label could move to another node, the
// overlays that use it might not reach the one that they meant, so that's refused.
internal fn define(edit slots: [Slot], inputs: Inputs, input: Input) fails Refusal {
  var id = index.first_property_of(slots, inputs, input, format.symbols_name)
  while id != no_property {
    own = property(slots, id)
    landed = node(slots, follow(slots, inputs, overlay(slots, input).root, id)).lands_on
    if landed != no_node {
      if find(edit slots, inputs, inputs.bytes(own.name)) is some(label) {
        if node_of(slots, inputs, label) != landed {
          fail :label_taken(input.position(), Excerpt(inputs.bytes(own.name)))
        }
      } else {
        symbols = index.find_or_add_child(edit slots, inputs, header(slots).root, symbols_name)
        label = index.find_or_add_property(edit slots, inputs, symbols, own.name)
        property(edit slots, label).change = :path_of(landed)
      }
    }

    id = own.next
  }
}

// Finds a label in the planned tree.
internal fn find(edit slots: [Slot], inputs: Inputs, name: [u8]) -> PropertyId? fails Refusal {
  symbols = try index.find_child(slots, inputs, header(slots).root, format.symbols_name)
  index.list_base_properties(edit slots, inputs, symbols)
  index.find_property(slots, inputs, symbols, name)
}

internal fn node_of(slots: [Slot], inputs: Inputs, label: PropertyId) -> NodeId fails Refusal {
  if property(slots, label).change is :path_of(planned) { return planned }
  follow(slots, inputs, header(slots).root, label)
}

// A stored label has to lead to a node of its own input.
fn follow(slots: [Slot], inputs: Inputs, root: NodeId, label: PropertyId) -> NodeId fails Refusal {
  value = property(slots, label).value
  path = format.string_in(inputs.bytes(value)) else fail value.damaged(:bad_label)
  found = index.at_path(slots, inputs, root, path) else fail value.damaged(:bad_label)
  if node(slots, found).name.input != value.input { fail value.damaged(:bad_label) }
  found
}

internal fn is_symbols_node(slots: [Slot], inputs: Inputs, id: NodeId) -> Bool {
  node(slots, id).parent == header(slots).root
    and inputs.bytes(node(slots, id).name) == format.symbols_name.bytes
}
