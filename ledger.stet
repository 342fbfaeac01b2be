// What proofs remember about the scratch space. None of it exists when the program runs.
//
// A ledger has the facts about each slot that other slots rely on, such as its kind. Since each
// slot's rules in soundness.stet only read the ledger, editing one slot can't break another's.

import ./format
import ./inputs { Input, Inputs, Span, base_input, built_in, built_in_names }
import ./scratch {
  Change, FoundationId, GiverId, Item, NameId, NodeId, PropertyId, ReferenceId, no_foundation,
  no_giver, no_node, no_property, no_reference,
}
import ./sites { Sites, shift_of, sites_of }

internal spec data Ledger {
  sources: Sources = Sources {},
  // These two have an item for each slot in use. A number is 0 unless a planned node has it.
  entries: List<Entry> = [],
  numbers: List<Int> = [],
  // How many of the inputs have been indexed, starting with the base.
  indexed: Int = 0,
  // For each input, when it was applied, counting from 1. It's 0 for the base and those that wait.
  turns: List<Int> = [],
}

// `tree` is the overlay whose own tree has the node or the property, or the base for the planned
// tree. A node's `path` goes from its root down to itself.
internal spec data Entry {
  kind: Kind,
  tree: Input = base_input,
  parent: NodeId = no_node,
  path: List<NodeId> = [],
}

internal spec type Kind =
  | other
  | node
  | property(value_size: u32)
  | number(u32)
  | reference(owner: PropertyId, offset: u32, next: ReferenceId)
  | giver(has_value: Bool)
  | foundation
  | extension
  | name

// What has to be known of the inputs in order to read them.
internal spec data Sources {
  sizes: List<Int> = [],
  sites: Sites = Sites {},
  // How far packing moves the base's structure.
  shift: Int = 0,
  base_names_size: Int = 0,
}

internal spec fn sources_of(inputs: Inputs) -> Sources {
  claim result.are(inputs)

  Sources {
    sizes: [inputs.base.bytes.size] + inputs.overlays.map(bytes => bytes.size),
    sites: sites_of(inputs.base.bytes, inputs.base.layout),
    shift: shift_of(inputs.base.layout),
    base_names_size: inputs.base.layout.names.size,
  }
}

internal spec fn Sources.are(self, inputs: Inputs) -> Bool {
  @has_overlays(inputs.overlays)
    and @sizes[0] == inputs.base.bytes.size
    and @sites == sites_of(inputs.base.bytes, inputs.base.layout)
    and @shift == shift_of(inputs.base.layout)
    and @base_names_size == inputs.base.layout.names.size
}

internal spec fn Sources.has_overlays(self, overlays: [[u8]]) -> Bool {
  @sizes.size == overlays.size + 1
    and every i in 1..@sizes.size { @sizes[i] == overlays[i - 1].size }
}

internal spec fn Sources.has(self, span: Span) -> Bool {
  span.at + span.size
    <= if span.input == built_in {
      built_in_names.size
    } else {
      @sizes.get(Int(span.input)) else -1
    }
}

// Whether a node's tokens follow this name in the base.
internal spec fn Sources.has_body_after(self, name: Span) -> Bool {
  opaque

  @sites.tokens.bytes.size <= 1 << 33
    and format.closes(@sites.tokens.bytes, @base_names_size, name.next_token(), 1)
}

internal spec fn Ledger.entry(self, id: Int) -> Entry {
  @entries.get(id) else Entry { kind: :other }
}

internal spec fn Ledger.has_overlay(self, input: Input) -> Bool {
  1 <= Int(input) < @sources.sizes.size
}

internal spec fn Ledger.has_node(self, id: NodeId) -> Bool { @entry(Int(id)).kind is :node }

internal spec fn Ledger.tree_of(self, id: NodeId) -> Input { @entry(Int(id)).tree }

internal spec fn Ledger.has_node_in(self, id: NodeId, tree: Input) -> Bool {
  @has_node(id) and @tree_of(id) == tree
}

internal spec fn Ledger.has_planned(self, id: NodeId) -> Bool { @has_node_in(id, base_input) }

internal spec fn Ledger.has_own(self, id: NodeId) -> Bool {
  @has_node(id) and @has_overlay(@tree_of(id))
}

internal spec fn Ledger.has_child(self, parent: NodeId, id: NodeId) -> Bool {
  parent != no_node and @has_node_in(id, @tree_of(parent)) and @entry(Int(id)).parent == parent
}

internal spec fn Ledger.has_property(self, id: PropertyId) -> Bool {
  @entry(Int(id)).kind is :property(_)
}

internal spec fn Ledger.has_property_in(self, id: PropertyId, tree: Input) -> Bool {
  @has_property(id) and @entry(Int(id)).tree == tree
}

internal spec fn Ledger.has_given(self, id: PropertyId) -> Bool {
  @has_property(id) and @has_overlay(@entry(Int(id)).tree)
}

internal spec fn Ledger.has_name(self, id: NameId) -> Bool { @entry(Int(id)).kind is :name }

internal spec fn Ledger.is_reference_in(self, id: Int, given: PropertyId) -> Bool {
  @entry(id).kind is :reference(owner, _, _) and owner == given
}

// Whether a slot has a reference that includes this byte of a value.
internal spec fn Ledger.covers(self, id: Int, given: PropertyId, at: Int) -> Bool {
  @entry(id).covers(given, at)
}

internal spec fn Entry.covers(self, given: PropertyId, at: Int) -> Bool {
  @kind is :reference(owner, offset, _) and owner == given and offset <= at < offset + 4
}

// These three are about a list, which may be empty.
internal spec fn Ledger.has_references(self, id: ReferenceId, owner: PropertyId) -> Bool {
  id == no_reference or @is_reference_in(Int(id), owner)
}

internal spec fn Ledger.has_givers(self, id: GiverId, need_values: Bool) -> Bool {
  id == no_giver or (@entry(Int(id)).kind is :giver(has_value) and (has_value or not need_values))
}

internal spec fn Ledger.has_foundations(self, id: FoundationId) -> Bool {
  id == no_foundation or @entry(Int(id)).kind is :foundation
}

internal spec fn Ledger.path(self, id: NodeId) -> [NodeId] { @entry(Int(id)).path }

internal spec fn Ledger.depth(self, id: NodeId) -> Int { @path(id).size - 1 }

// Whether a node is `top`, or is below it.
internal spec fn Ledger.is_within(self, id: NodeId, top: NodeId) -> Bool {
  @has_node(top) and @has_node_in(id, @tree_of(top)) and @path(id).get(@depth(top)) == top
}

// These bound the nodes that a walk has yet to visit, when it enters a node and when it leaves it.
// They fall at each step, since a child or a later sibling has a higher id.
internal spec fn Ledger.left_at(self, id: NodeId) -> Int { @left_after(id) + weight(Int(id)) }

internal spec fn Ledger.left_after(self, id: NodeId) -> Int { total_weight(@path(id)) }

internal spec fn total_weight(path: [NodeId]) -> Int {
  opaque

  claim result >= 0

  path.sum(id => weight(Int(id)))
}

internal spec fn weight(id: Int) -> Int {
  opaque

  claim result >= 0
  decreases max((1 << 32) - id, 0)

  if id >= 1 << 32 { 0 } else { 2 * weight(id + 1) + 1 }
}

internal proof fn weight_falls(low: Int, high: Int) {
  require low < high < 1 << 32
  claim 2 * weight(high) < weight(low)
  decreases high - low

  if low + 1 < high { weight_falls(low + 1, high) }
}

internal spec fn Ledger.turn(self, input: Input) -> Int { @turns.get(Int(input)) else 0 }

internal spec fn Ledger.entry_for(self, item: Item, id: u32) -> Entry {
  match item {
    :node(node) => if node.parent == no_node {
      Entry { kind: :node, tree: node.name.input, path: [NodeId(id)] }
    } else {
      Entry {
        kind: :node,
        tree: @tree_of(node.parent),
        parent: node.parent,
        path: @path(node.parent) + [NodeId(id)],
      }
    }
    :property(property) => Entry {
      kind: :property(property.value.size),
      tree: @tree_of(property.owner),
    }
    :number(number) => Entry { kind: :number(number.number), tree: number.input }
    :reference(reference) => Entry {
      kind: :reference(reference.owner, reference.offset, reference.next),
    }
    :giver(giver) => Entry { kind: :giver(giver.given != no_property) }
    :foundation(_) => Entry { kind: :foundation }
    :extension(_) => Entry { kind: :extension }
    :name(_) => Entry { kind: :name }
    :free | :header(_) | :overlay(_) | :splice(_) => Entry { kind: :other }
  }
}

internal spec fn Ledger.with_entry(self, entry: Entry) -> Ledger {
  Ledger { ..self, entries: @entries + [entry], numbers: @numbers + [0] }
}

internal spec fn Ledger.with_number(self, id: NodeId, number: u32) -> Ledger {
  require Int(id) < @numbers.size

  Ledger { ..self, numbers: @numbers.with_item_at(Int(id), number) }
}

// Every id still means what it did, and every planned node that had a number has the same one.
internal spec fn Ledger.extends(self, before: Ledger) -> Bool {
  @sources == before.sources
    and @indexed == before.indexed
    and @turns == before.turns
    and before.entries.size <= @entries.size
    and before.numbers.size <= @numbers.size
    and (every id in 0..before.entries.size { @entries[id] == before.entries[id] })
    and (every id in 0..before.numbers.size {
      before.numbers[id] == 0 or @numbers[id] == before.numbers[id]
    })
}

internal spec fn repeated<T: Exact>(item: T, count: Int) -> [T] {
  claim result.size == max(count, 0)
  claim every i in 0..result.size { identical(result[i], item) }

  range_list(0, count).map(_ => item)
}

// These fall along a list of properties or of siblings, since their ids rise.
internal spec fn properties_left(id: PropertyId) -> Int {
  if id == no_property { 0 } else { (1 << 32) - Int(id) }
}

internal spec fn siblings_left(id: NodeId) -> Int {
  if id == no_node { 0 } else { (1 << 32) - Int(id) }
}

// This falls from an extended value to the one that it was before.
internal spec fn extensions_left(change: Change) -> Int {
  if change is :extended(id) { 1 + Int(id) } else { 0 }
}
