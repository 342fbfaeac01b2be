// Path references, which are values that spell the path of a node in one of their overlay's bodies.
//
// dtc compiles `hitch = &tow;` to a string such as "/fragment@0/__overlay__/tow", and lists no
// fixup for it, so one can only be told by its text.

import ./format
import ./index
import ./inputs { Inputs }
import ./scratch {
  NodeId, PropertyId, Slot, is_ready, known, no_node, no_reference, node, overlay, property,
}

// Returns the planned node that a value leads to, or no_node if it isn't a path reference. All of
// its overlay's fragments have to have landed.
internal fn destination(slots: [Slot], inputs: Inputs, given: PropertyId) -> NodeId {
  proved require is_ready(slots, inputs), known(slots).has_given(given)
  claim never panics
  claim result == no_node or known(slots).has_planned(result)

  // The value is exactly the path from its overlay's root to a node that has landed on the result.
  claim result == no_node or any own: NodeId {
    stored = property(slots, given).value
    root = overlay(slots, stored.input).root
    known(slots).has_node_in(own, stored.input)
      and text_of(slots, inputs, root) + inputs.bytes(stored) == text_of(slots, inputs, own) + [0]
      and node(slots, own).lands_on == result
  }

  // Bytes that have a fixup only hold a number's place, and writing a path would lose that number.
  if property(slots, given).first_reference != no_reference { return no_node }
  value = property(slots, given).value
  bytes = inputs.bytes(value)

  // This rules out most values without reading through them.
  if bytes.first() != '/' { return no_node }
  path = format.string_in(bytes) else return no_node
  own = at_exact_path(slots, inputs, overlay(slots, value.input).root, path) else return no_node
  prove bytes == path + [0]

  // Only the nodes in the bodies of fragments have landed anywhere.
  node(slots, own).lands_on
}

// Unlike `index.at_path`, this doesn't overlook a doubled slash, or one at the end.
fn at_exact_path(slots: [Slot], inputs: Inputs, root: NodeId, path: [u8]) -> NodeId? {
  proved require is_ready(slots, inputs), known(slots).has_node(root)
  claim if result is some(id) {
    known(slots).has_node_in(id, known(slots).tree_of(root))
      and text_of(slots, inputs, id) == text_of(slots, inputs, root) + path
  }

  var found = root, at = 0
  while at < path.size {
    invariant 0 <= at <= path.size and known(slots).has_node_in(found, known(slots).tree_of(root))
    invariant text_of(slots, inputs, found) == text_of(slots, inputs, root) + path[..at]
    decreases path.size - at

    if path[at] != '/' { return none }
    (name, _) = path[at + 1..].cut('/')
    found = try index.find_child(slots, inputs, found, name)
    at += 1 + name.size
  }

  found
}

// A node's path in its own tree, where the root's is empty.
internal spec fn text_of(slots: [Slot], inputs: Inputs, id: NodeId) -> [u8] {
  decreases Int(id)

  :node(found) = scratch.item_at(slots, Int(id)) else return []
  if not no_node < found.parent < id { return [] }
  text_of(slots, inputs, found.parent) + ['/'] + inputs.text_at(found.name)
}

// What a path reference to this node has to be written as.
internal spec fn value_for(slots: [Slot], inputs: Inputs, id: NodeId) -> [u8] {
  text = text_of(slots, inputs, id)
  if text.size == 0 { ['/', 0] } else { text + [0] }
}
