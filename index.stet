// Indexes the nodes and properties of the inputs in the scratch space, and looks them up by name.

import ./format { Token }
import ./inputs { Input, Inputs, Span, base_input }
import ./numbers
import ./refusal { Refusal }
import ./scratch {
  Name, NameId, Node, NodeId, Property, PropertyId, PropertyKind, Slot, is_ready, is_sound,
  is_sound_for, keeps_references, known, no_node, no_property, node, property,
}
import ./sites
import ./tree as trees { Tree }

// Adds every node of an input, and returns its root. Most of the base's properties are never looked
// at, so those wait for `list_base_properties`.
internal fn add_input(edit slots: [Slot], inputs: Inputs, input: Input, tree: Tree) -> NodeId
    fails Refusal {
  proved require is_sound_for(slots, inputs), inputs.has_tree(input, tree)
  proved require known(slots).indexed == Int(input)
  claim never panics
  claim if succeeds { keeps_references(old slots, slots) }
  claim if succeeds { known(slots).has_node_in(result, input) }

  proof if input == base_input {
    sites.around_token(known(slots).sources.sites, tree.layout.structure.start)
  }

  first = tree.token_at(tree.layout.structure.start)
  root =
    NodeId(scratch.add(edit slots, :node(Node { name: name_of(input, first), parent: no_node })))
  if input != base_input { list_properties(edit slots, inputs, root, tree) }

  // Among an overlay's local fixups, a property named "phandle" holds an offset and not a number.
  var current = root, at = first.next, is_in_fixups = false
  while current != no_node {
    invariant keeps_references(old slots, slots)
    invariant current == no_node or known(slots).has_node_in(current, input)
    invariant current == no_node or tree.closes(at, known(slots).depth(current) + 1)
    invariant known(slots).has_node_in(root, input)
    invariant input != base_input or known(slots).sources.sites.is_between_tokens(at)
    decreases tree.bytes.size - at

    proof scratch.parent_is_above(slots, current)
    proof if input == base_input { sites.around_token(known(slots).sources.sites, at) }
    token = tree.token_at(at)
    prove token.kind is not :property or token.name_offset < tree.layout.names.size
    at = token.next
    if token.kind is :begin_node {
      proof trees.innermost_closes(tree, at, known(slots).depth(current) + 2)
      name = name_of(input, token)
      if find_child(slots, inputs, current, token.data) is not none {
        fail name.damaged(:duplicate_name)
      }

      if current == root and input != base_input {
        is_in_fixups = token.data == format.local_fixups_name.bytes
      }

      current = add_child(edit slots, inputs, current, name)
      if input != base_input { list_properties(edit slots, inputs, current, tree) }
    } else if token.kind is :end_node {
      node(edit slots, current).end = u32(token.at)
      current = node(slots, current).parent
    } else if token.kind is :property
        and tree.is_number_name(token.name_offset)
        and not is_in_fixups {
      numbers.record(edit slots, current, token)
    }
  }

  root
}

fn name_of(input: Input, token: Token) -> Span {
  Span { input, at: u32(token.at + 4), size: u32(token.data.size) }
}

// Call this before looking for a property of a planned node, or adding one to it.
internal fn list_base_properties(edit slots: [Slot], inputs: Inputs, id: NodeId) fails Refusal {
  proved require is_sound_for(slots, inputs), known(slots).has_planned(id)
  claim never panics
  claim if succeeds { keeps_references(old slots, slots) }

  if node(slots, id).name.input == base_input and node(slots, id).properties_end == 0 {
    list_properties(edit slots, inputs, id, inputs.base)
  }
}

fn list_properties(edit slots: [Slot], inputs: Inputs, owner: NodeId, tree: Tree) fails Refusal {
  proved require is_sound_for(slots, inputs), known(slots).has_node(owner)
  proved require known(slots).tree_of(owner) == node(slots, owner).name.input
  proved require inputs.has_tree(known(slots).tree_of(owner), tree)
  proved require tree.closes(node(slots, owner).name.next_token(), 1)
  claim never panics
  claim if succeeds { keeps_references(old slots, slots) }

  input = node(slots, owner).name.input
  var at = node(slots, owner).name.next_token()
  loop {
    invariant keeps_references(old slots, slots)
    invariant tree.closes(at, 1)
    invariant input != base_input or known(slots).sources.sites.takes_property(at, 0)
    decreases tree.bytes.size - at

    proof if input == base_input { sites.around_token(known(slots).sources.sites, at) }
    token = tree.token_at(at)
    if token.kind is not :property { break }
    text = tree.name_at(token.name_offset)
    name = Span { input, at: tree.layout.names.start + token.name_offset, size: u32(text.size) }
    value = Span {
      input,
      at: u32(token.at + format.property_header_size),
      size: u32(token.data.size),
    }

    if find_property(slots, inputs, owner, text) is not none { fail value.damaged(:duplicate_name) }
    kind = stored_kind(input, tree, token)
    _ = add_property(edit slots, inputs, Property { kind, owner, name, value })
    at = token.next
  }

  node(edit slots, owner).properties_end = u32(at)
}

fn stored_kind(input: Input, tree: Tree, token: Token) -> PropertyKind {
  if input == base_input { return :in_base }
  if tree.is_number_name(token.name_offset) { :number } else { :plain }
}

fn add_child(edit slots: [Slot], inputs: Inputs, parent: NodeId, name: Span) -> NodeId
    fails Refusal {
  proved require is_sound_for(slots, inputs), known(slots).has_node(parent)
  proved require scratch.can_add(slots, :node(Node { name, parent }))
  claim if succeeds { keeps_references(old slots, slots) }
  claim if succeeds {
    known(slots).has_child(parent, result) and node(slots, result).name == name
  }

  claim if succeeds { known(slots).depth(result) == known(slots).depth(parent) + 1 }

  hash = scratch.hash_name(u32(parent), inputs.bytes(name))
  id = NodeId(scratch.add_keyed(edit slots, hash, :node(Node { name, parent })))
  last = replace(edit node(edit slots, parent).last_child, id)
  if last == no_node {
    node(edit slots, parent).first_child = id
  } else {
    node(edit slots, last).next_sibling = id
  }

  id
}

internal fn add_property(edit slots: [Slot], inputs: Inputs, added: Property) -> PropertyId
    fails Refusal {
  proved require is_sound_for(slots, inputs), scratch.can_add(slots, :property(added))
  claim if succeeds { keeps_references(old slots, slots) }
  claim if succeeds {
    known(slots).has_property_in(result, known(slots).tree_of(added.owner))
  }

  claim if succeeds {
    property(slots, result).owner == added.owner and property(slots, result).name == added.name
  }

  hash = scratch.hash_name(u32(added.owner), inputs.bytes(added.name))
  id = PropertyId(scratch.add_keyed(edit slots, hash, :property(added)))
  last = replace(edit node(edit slots, added.owner).last_property, id)
  if last == no_property {
    node(edit slots, added.owner).first_property = id
  } else {
    property(edit slots, last).next = id
  }

  id
}

internal fn find_child(slots: [Slot], inputs: Inputs, parent: NodeId, name: [u8]) -> NodeId? {
  proved require is_sound_for(slots, inputs), known(slots).has_node(parent)
  claim never panics
  claim if result is some(id) {
    known(slots).has_child(parent, id) and inputs.bytes(node(slots, id).name) == name
  }

  claim if result is some(id) { known(slots).depth(id) == known(slots).depth(parent) + 1 }

  NodeId(try scratch.find(slots, scratch.hash_name(u32(parent), name), item => {
    item is :node(found) and found.parent == parent and inputs.bytes(found.name) == name
  }))
}

internal fn find_property(slots: [Slot], inputs: Inputs, owner: NodeId, name: [u8]) -> PropertyId? {
  proved require is_sound_for(slots, inputs)
  claim never panics
  claim if result is some(id) {
    known(slots).has_property_in(id, known(slots).tree_of(owner))
  }

  claim if result is some(id) {
    property(slots, id).owner == owner and inputs.bytes(property(slots, id).name) == name
  }

  PropertyId(try scratch.find(slots, scratch.hash_name(u32(owner), name), item => {
    item is :property(found) and found.owner == owner and inputs.bytes(found.name) == name
  }))
}

internal fn at_path(slots: [Slot], inputs: Inputs, root: NodeId, path: [u8]) -> NodeId? {
  proved require is_sound_for(slots, inputs), known(slots).has_node(root)
  claim never panics
  claim if result is some(id) { known(slots).has_node_in(id, known(slots).tree_of(root)) }

  var found = root
  for name in (try path.strip_prefix("/")).split('/') {
    if not name.is_empty() { found = try find_child(slots, inputs, found, name) }
  }

  found
}

// Returns the node that follows this one when `top` and all below it are listed parents first, or
// no_node after the last. Following links needs no stack, however deep the tree is.
internal fn next_below(slots: [Slot], top: NodeId, id: NodeId) -> NodeId {
  spec ledger = known(slots)

  proved require is_sound(slots), ledger.is_within(id, top)
  claim never panics
  claim result == no_node or (ledger.is_within(result, top) and result != top)
  claim result == no_node or ledger.is_within(id, node(slots, result).parent)
  claim result == no_node or ledger.path(node(slots, result).parent).is_prefix_of(ledger.path(id))
  claim result == no_node or ledger.depth(result) > ledger.depth(top)
  claim result == no_node or ledger.left_at(result) < ledger.left_at(id)

  proof scratch.links_lead_on(slots, id)

  if node(slots, id).first_child != no_node { return node(slots, id).first_child }
  var done = id
  while done != top {
    invariant ledger.is_within(done, top) and ledger.path(done).is_prefix_of(ledger.path(id))
    invariant ledger.left_after(done) <= ledger.left_at(id)
    decreases Int(done)

    proof scratch.links_lead_on(slots, done)

    if node(slots, done).next_sibling != no_node { return node(slots, done).next_sibling }
    done = node(slots, done).parent
  }

  no_node
}

// Returns the planned node's property of this name, which is added if there's none.
internal fn find_or_add_property(
  edit slots: [Slot],
  inputs: Inputs,
  owner: NodeId,
  name: Span,
) -> PropertyId fails Refusal {
  proved require is_ready(slots, inputs), known(slots).has_planned(owner)
  proved require known(slots).sources.has(name), name.input != base_input
  claim never panics
  claim if succeeds { keeps_references(old slots, slots) }
  claim if succeeds { known(slots).has_property_in(result, base_input) }
  claim if succeeds {
    property(slots, result).owner == owner
      and inputs.bytes(property(slots, result).name) == inputs.bytes(name)
  }

  list_base_properties(edit slots, inputs, owner)
  text = inputs.bytes(name)
  if find_property(slots, inputs, owner, text) is some(found) { return found }
  new_name = find_name(slots, inputs, text) else {
    NameId(scratch.add_keyed(edit slots, scratch.hash_name(0, text), :name(Name { text: name })))
  }

  add_property(edit slots, inputs, Property { kind: :added(new_name), owner, name })
}

internal fn find_name(slots: [Slot], inputs: Inputs, text: [u8]) -> NameId? {
  proved require is_sound_for(slots, inputs)
  claim never panics
  claim if result is some(id) { known(slots).has_name(id) }

  NameId(try scratch.find(slots, scratch.hash_name(0, text), item => {
    item is :name(found) and inputs.bytes(found.text) == text
  }))
}

internal fn find_or_add_child(
  edit slots: [Slot],
  inputs: Inputs,
  parent: NodeId,
  name: Span,
) -> NodeId fails Refusal {
  proved require is_ready(slots, inputs), known(slots).has_planned(parent)
  proved require known(slots).sources.has(name), name.input != base_input
  claim never panics
  claim if succeeds { keeps_references(old slots, slots) }
  claim if succeeds { known(slots).has_planned(result) }

  find_child(slots, inputs, parent, inputs.bytes(name))
    else add_child(edit slots, inputs, parent, name)
}

// Returns the first property of a child of an overlay's root, such as __symbols__, or no_property.
internal fn first_property_of(
  slots: [Slot],
  inputs: Inputs,
  input: Input,
  child_name: [u8],
) -> PropertyId {
  proved require is_sound_for(slots, inputs), known(slots).has_overlay(input)
  proved require Int(input) < known(slots).indexed
  claim result == no_property or known(slots).has_property_in(result, input)

  child = find_child(slots, inputs, scratch.overlay(slots, input).root, child_name)
    else return no_property
  node(slots, child).first_property
}
