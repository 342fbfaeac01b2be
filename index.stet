// Indexes the nodes and properties of the inputs in the scratch space, and looks them up by name.

import ./format { Token }
import ./inputs { Input, Inputs, Span, base_input }
import ./numbers
import ./refusal { Refusal }
import ./scratch {
  Name, NameId, Node, NodeId, Property, PropertyId, Slot, no_node, no_property, node, property,
}
import ./tree { Tree }

// Adds every node of an input, and returns its root. Most of the base's properties are never looked
// at, so those wait for `list_base_properties`.
internal fn add_input(edit slots: [Slot], inputs: Inputs, input: Input, tree: Tree) -> NodeId
    fails Refusal {
  first = tree.token_at(tree.layout.structure.start)
  root =
    NodeId(scratch.add(edit slots, :node(Node { name: name_of(input, first), parent: no_node })))
  if input != base_input { list_properties(edit slots, inputs, root, tree) }

  var current = root, at = first.next
  while current != no_node {
    token = tree.token_at(at)
    at = token.next
    if token.kind is :begin_node {
      name = name_of(input, token)
      if find_child(slots, inputs, current, token.data) is not none {
        fail name.damaged(:duplicate_name)
      }

      current = add_child(edit slots, inputs, current, name)
      if input != base_input { list_properties(edit slots, inputs, current, tree) }
    } else if token.kind is :end_node {
      node(edit slots, current).end = u32(token.at)
      current = node(slots, current).parent
    } else if tree.is_number_name(token.name_offset) {
      numbers.record(edit slots, current, token)
    }
  }

  root
}

fn name_of(input: Input, token: Token) -> Span {
  Span { input, at: u32(token.at + 4), size: u32(token.data.size) }
}

// Call this before looking for a property of a planned node, or adding one to it.
internal fn list_base_properties(edit slots: [Slot], inputs: Inputs, id: NodeId) fails Refusal {
  if node(slots, id).name.input == base_input and node(slots, id).properties_end == 0 {
    list_properties(edit slots, inputs, id, inputs.base)
  }
}

fn list_properties(edit slots: [Slot], inputs: Inputs, owner: NodeId, tree: Tree) fails Refusal {
  Span { input, at: name_at, size: name_size } = node(slots, owner).name
  var at = name_at + format.padded(Int(name_size) + 1)
  loop {
    token = tree.token_at(at)
    if token.kind is not :property { break }
    text = tree.name_at(token.name_offset)
    name = Span { input, at: tree.layout.names.start + token.name_offset, size: u32(text.size) }
    value = Span {
      input,
      at: u32(token.at + format.property_header_size),
      size: u32(token.data.size),
    }

    if find_property(slots, inputs, owner, text) is not none { fail value.damaged(:duplicate_name) }
    is_number = tree.is_number_name(token.name_offset)
    _ = add_property(edit slots, inputs, Property { owner, name, value, is_number })
    at = token.next
  }

  node(edit slots, owner).properties_end = u32(at)
}

fn add_child(edit slots: [Slot], inputs: Inputs, parent: NodeId, name: Span) -> NodeId
    fails Refusal {
  hash = scratch.hash_name(u32(parent), inputs.bytes(name))
  id = NodeId(scratch.add_keyed(edit slots, hash, :node(Node { name, parent })))
  last = replace(edit node(edit slots, parent).last_child, id)
  if last == no_node {
    node(edit slots, parent).first_child = id
  } else {
    node(edit slots, last).next_sibling = id
  }

  id
}

internal fn add_property(edit slots: [Slot], inputs: Inputs, added: Property) -> PropertyId
    fails Refusal {
  hash = scratch.hash_name(u32(added.owner), inputs.bytes(added.name))
  id = PropertyId(scratch.add_keyed(edit slots, hash, :property(added)))
  last = replace(edit node(edit slots, added.owner).last_property, id)
  if last == no_property {
    node(edit slots, added.owner).first_property = id
  } else {
    property(edit slots, last).next = id
  }

  id
}

internal fn find_child(slots: [Slot], inputs: Inputs, parent: NodeId, name: [u8]) -> NodeId? {
  NodeId(try scratch.find(slots, scratch.hash_name(u32(parent), name), item => {
    item is :node(found) and found.parent == parent and inputs.bytes(found.name) == name
  }))
}

internal fn find_property(slots: [Slot], inputs: Inputs, owner: NodeId, name: [u8]) -> PropertyId? {
  PropertyId(try scratch.find(slots, scratch.hash_name(u32(owner), name), item => {
    item is :property(found) and found.owner == owner and inputs.bytes(found.name) == name
  }))
}

internal fn at_path(slots: [Slot], inputs: Inputs, root: NodeId, path: [u8]) -> NodeId? {
  var found = root
  for name in (try path.strip_prefix("/")).split('/') {
    if not name.is_empty() { found = try find_child(slots, inputs, found, name) }
  }

  found
}

// Returns the node that follows this one when `top` and all below it are listed parents first, or
// no_node after the last. Following links needs no stack, however deep the tree is.
internal fn next_below(slots: [Slot], top: NodeId, id: NodeId) -> NodeId {
  if node(slots, id).first_child != no_node { return node(slots, id).first_child }
  var done = id
  while done != top {
    if node(slots, done).next_sibling != no_node { return node(slots, done).next_sibling }
    done = node(slots, done).parent
  }

  no_node
}

// Returns the planned node's property of this name, which is added if there's none.
internal fn find_or_add_property(
  edit slots: [Slot],
  inputs: Inputs,
  owner: NodeId,
  name: Span,
) -> PropertyId fails Refusal {
  list_base_properties(edit slots, inputs, owner)
  text = inputs.bytes(name)
  if find_property(slots, inputs, owner, text) is some(found) { return found }
  new_name = find_name(slots, inputs, text) else {
    NameId(scratch.add_keyed(edit slots, scratch.hash_name(0, text), :name(Name { text: name })))
  }

  add_property(edit slots, inputs, Property { owner, name, new_name })
}

internal fn find_name(slots: [Slot], inputs: Inputs, text: [u8]) -> NameId? {
  NameId(try scratch.find(slots, scratch.hash_name(0, text), item => {
    item is :name(found) and inputs.bytes(found.text) == text
  }))
}

internal fn find_or_add_child(
  edit slots: [Slot],
  inputs: Inputs,
  parent: NodeId,
  name: Span,
) -> NodeId fails Refusal {
  find_child(slots, inputs, parent, inputs.bytes(name))
    else add_child(edit slots, inputs, parent, name)
}

// Returns the first property of a child of an overlay's root, such as __symbols__, or no_property.
internal fn first_property_of(
  slots: [Slot],
  inputs: Inputs,
  input: Input,
  child_name: [u8],
) -> PropertyId {
  child = find_child(slots, inputs, scratch.overlay(slots, input).root, child_name)
    else return no_property
  node(slots, child).first_property
}
