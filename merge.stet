// Gives an overlay's properties to the planned nodes that its own nodes have landed on.
//
// One that's named NAME+ is a piece, which goes on the end of NAME, and one that's named NAME-
// removes NAME. Any other sets its property.

import ./conflicts
import ./damage { Problem }
import ./format
import ./givers
import ./index
import ./inputs { Input, Inputs, Span }
import ./ledger
import ./numbers
import ./paths
import ./references
import ./refusal { Refusal }
import ./scratch {
  Change, Extension, ExtensionId, Giver, NodeId, Property, PropertyId, Role, Slot, giver, is_ready,
  is_sound, known, no_giver, no_node, no_property, no_reference, node, overlay, property,
  stays_sound,
}

type Pass = setting | comparing | joining

type Action = set | extend | remove

internal fn set_properties(edit slots: [Slot], inputs: Inputs, input: Input) fails Refusal {
  proved require is_ready(slots, inputs), known(slots).has_overlay(input)
  claim if succeeds { stays_sound(old slots, slots) }

  visit_nodes(edit slots, inputs, input, :setting)

  // This waits until they're all set, since a later fragment may override an earlier one.
  visit_nodes(edit slots, inputs, input, :comparing)
}

// Puts an overlay's pieces on the ends of their lists, once `set_properties` has accepted them.
internal fn join_pieces(edit slots: [Slot], inputs: Inputs, input: Input) fails Refusal {
  proved require is_ready(slots, inputs), known(slots).has_overlay(input)
  claim if succeeds { stays_sound(old slots, slots) }

  visit_nodes(edit slots, inputs, input, :joining)
}

// Only the nodes in the bodies of an overlay's fragments have landed anywhere.
fn visit_nodes(edit slots: [Slot], inputs: Inputs, input: Input, pass: Pass) fails Refusal {
  proved require is_ready(slots, inputs), known(slots).has_overlay(input)
  claim if succeeds { stays_sound(old slots, slots) }

  root = overlay(slots, input).root
  proof scratch.parent_is_above(slots, root)
  var id = root
  while id != no_node {
    invariant stays_sound(old slots, slots)
    invariant id == no_node or known(slots).is_within(id, root)
    decreases if id == no_node { 0 } else { 1 + known(slots).left_at(id) }

    target = node(slots, id).lands_on
    if target != no_node { visit_properties(edit slots, inputs, id, target, pass) }
    id = index.next_below(slots, root, id)
  }
}

fn visit_properties(edit slots: [Slot], inputs: Inputs, own: NodeId, target: NodeId, pass: Pass)
    fails Refusal {
  proved require is_ready(slots, inputs)
  proved require known(slots).has_own(own), known(slots).has_planned(target)
  claim if succeeds { stays_sound(old slots, slots) }

  var given = node(slots, own).first_property
  while given != no_property {
    invariant stays_sound(old slots, slots)
    invariant given == no_property or known(slots).has_given(given)
    decreases ledger.properties_left(given)

    match pass {
      :setting if property(slots, given).is_number => set_number(edit slots, inputs, target, given)
      :setting => set(edit slots, inputs, target, given)
      :comparing => compare(edit slots, inputs, target, given)
      :joining => join(edit slots, inputs, target, given)
    }

    given = property(slots, given).next
  }
}

fn set(edit slots: [Slot], inputs: Inputs, target: NodeId, given: PropertyId) fails Refusal {
  proved require is_ready(slots, inputs)
  proved require known(slots).has_planned(target), known(slots).has_given(given)
  claim if succeeds { stays_sound(old slots, slots) }
  claim if succeeds { references.are_connected(slots, given, after: no_reference) }

  Property { name, value, .. } = property(slots, given)
  action = action_of(inputs, name)
  if problem_with(action, inputs.bytes(planned_name(inputs, name)), value) is some(problem) {
    fail name.damaged(problem)
  }

  planned = if action is :remove {
    remove(edit slots, inputs, target, name)
  } else {
    index.find_or_add_property(edit slots, inputs, target, planned_name(inputs, name))
  }

  path_to = paths.destination(slots, inputs, given)
  property(edit slots, given).path_to = path_to
  change = value_of(slots, given, action)
  if action is :set { property(edit slots, planned).change = change }

  note_giver(edit slots, planned, given, action)
  references.connect(edit slots, inputs, given)
}

// Whatever value an overlay gives to a name of a node's number, it stands for the node's own.
fn set_number(edit slots: [Slot], inputs: Inputs, target: NodeId, given: PropertyId) fails Refusal {
  proved require is_ready(slots, inputs)
  proved require known(slots).has_planned(target), known(slots).has_given(given)
  claim if succeeds { stays_sound(old slots, slots) }

  name = property(slots, given).name
  _ = numbers.assign(edit slots, inputs, target)
  planned = index.find_or_add_absent(edit slots, inputs, target, name)
  numbers.restore_name(edit slots, planned)
  note_giver(edit slots, planned, given, :set)
}

// Even a property that isn't there is planned as removed, since a stranger may go on to give it.
fn remove(edit slots: [Slot], inputs: Inputs, target: NodeId, name: Span) -> PropertyId
    fails Refusal {
  proved require is_ready(slots, inputs), known(slots).has_planned(target)
  proved require known(slots).sources.has(name), known(slots).has_overlay(name.input)
  proved require inputs.bytes(name).last() == '-'
  claim if succeeds {
    stays_sound(old slots, slots) and known(slots).has_property(result)
  }

  // It's the target's property of that name, without the "-", that's planned as removed.
  claim if succeeds {
    planned = property(slots, result)
    planned.change is :removed
      and planned.owner == target
      and inputs.bytes(planned.name) == inputs.bytes(name)[..name.size - 1]
  }

  id = index.find_or_add_property(edit slots, inputs, target, planned_name(inputs, name))
  property(edit slots, id).change = :removed
  property(edit slots, id).was_removed = true

  // References rely on a node's number, and the base's aren't marked, so any may be in use.
  if not numbers.is_written(slots, inputs, target) { fail name.damaged(:edits_number) }
  id
}

fn action_of(inputs: Inputs, name: Span) -> Action {
  match inputs.bytes(name).last() {
    some('+') => :extend
    some('-') => :remove
    else => :set
  }
}

fn planned_name(inputs: Inputs, name: Span) -> Span {
  if action_of(inputs, name) is :set { name } else { Span { ..name, size: name.size - 1 } }
}

fn problem_with(action: Action, name: [u8], value: Span) -> Problem? {
  match action {
    :extend | :remove if not is_plain(name) => :bad_name
    // A node has only one number.
    :extend if format.is_number_name(name) => :edits_number
    :remove if value.size != 0 => :removal_has_value
    else => none
  }
}

fn is_plain(name: [u8]) -> Bool { name.last() is not (none | some('+' | '-')) }

fn value_of(slots: [Slot], given: PropertyId, action: Action) -> Change {
  if action is :remove { return :removed }
  path_to = property(slots, given).path_to
  if path_to == no_node { :copy_of(given) } else { :path_of(path_to) }
}

fn note_giver(edit slots: [Slot], planned: PropertyId, given: PropertyId, action: Action)
    fails Refusal {
  proved require is_sound(slots), known(slots).has_property(planned), known(slots).has_given(given)
  claim if succeeds { stays_sound(old slots, slots) }

  // This value goes first in the list, and only the same overlay's earlier value can drop out.
  claim if succeeds {
    was = property(old slots, planned).givers
    now = giver(slots, property(slots, planned).givers)
    now.given == given
      and now.input == known(slots).entry(Int(given)).tree
      and (now.role is :sets) == (action is :set)
      and (now.role is :removes) == (action is :remove)
      and (now.next == was or now == Giver { ..giver(old slots, was), given, role: now.role })
  }

  name = property(slots, given).name
  latest = property(slots, planned).givers
  if latest == no_giver or giver(slots, latest).input != name.input {
    longer = givers.prepend(edit slots, name.input, given, latest)
    giver(edit slots, longer).role = role_after(none, action)
    property(edit slots, planned).givers = longer
  } else {
    edit own = giver(edit slots, latest)
    own.given = given
    own.role = role_after(own.role, action)
  }
}

table role_after(earlier: Role?, action: Action) -> Role {
  _                      | :set    => :sets
  _                      | :remove => :removes
  none or some(:extends) | :extend => :extends
  _                      | :extend => :sets_and_extends
}

fn compare(edit slots: [Slot], inputs: Inputs, target: NodeId, given: PropertyId) fails Refusal {
  proved require is_ready(slots, inputs)
  proved require known(slots).has_planned(target), known(slots).has_given(given)
  claim if succeeds { stays_sound(old slots, slots) }

  planned = find_planned(slots, inputs, target, given)
  if property(slots, planned).givers == no_giver { property_was_lost() }

  // Only a removal can conflict with setting a number, and many overlays may label one node.
  if property(slots, given).is_number and not property(slots, planned).was_removed { return }
  conflicts.check(edit slots, inputs, planned)
}

// Setting or removing is done again, which discards its overlay's earlier pieces. It can't discard
// another's from this round, since those would have conflicted with it.
fn join(edit slots: [Slot], inputs: Inputs, target: NodeId, given: PropertyId) fails Refusal {
  proved require is_ready(slots, inputs)
  proved require known(slots).has_planned(target), known(slots).has_given(given)
  claim if succeeds { stays_sound(old slots, slots) }

  planned = find_planned(slots, inputs, target, given)
  action = action_of(inputs, property(slots, given).name)
  value = value_of(slots, given, action)
  if action is :extend {
    extend(edit slots, planned, value)
  } else if property(slots, given).is_number {
    numbers.restore_name(edit slots, planned)
  } else {
    property(edit slots, planned).change = value
  }
}

fn extend(edit slots: [Slot], planned: PropertyId, added: Change) fails Refusal {
  proved require is_sound(slots), known(slots).has_property(planned)
  proved require scratch.allows_change(known(slots), added), added is :copy_of(_) | :path_of(_)
  claim if succeeds { stays_sound(old slots, slots) }

  // The value is all that it was, and then this piece.
  claim if succeeds {
    property(slots, planned).change is :extended(id)
      and scratch.extension(slots, id)
        == Extension { before: property(old slots, planned).change, added }
  }

  before = property(slots, planned).change
  longer = ExtensionId(scratch.add(edit slots, :extension(Extension { before, added })))
  property(edit slots, planned).change = :extended(longer)
}

fn find_planned(slots: [Slot], inputs: Inputs, target: NodeId, given: PropertyId) -> PropertyId {
  proved require is_ready(slots, inputs), known(slots).has_given(given)
  claim known(slots).has_property(result)

  name = planned_name(inputs, property(slots, given).name)
  index.find_property(slots, inputs, target, inputs.bytes(name)) else property_was_lost()
}

fn property_was_lost() -> never { panic("it has just been set") }
