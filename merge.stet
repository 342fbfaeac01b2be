// Gives an overlay's properties to the planned nodes that its own nodes have landed on.

import ./conflicts
import ./damage { Problem }
import ./givers
import ./index
import ./inputs { Input, Inputs, Span }
import ./ledger
import ./number_names
import ./paths
import ./references
import ./refusal { Refusal }
import ./scratch {
  Change, Extension, ExtensionId, Giver, NodeId, Property, PropertyId, Role, Slot, giver, is_ready,
  is_sound, known, no_giver, no_node, no_property, no_reference, node, overlay, property,
  stays_sound,
}

type Pass = planning | comparing | joining

// All that one of an overlay's properties can do.
type Action =
  | set
  // It has one of the names of a node's number, whose rules are in number_names.stet.
  | give_number
  // It's named NAME+, and its value is a piece, which goes on the end of NAME.
  | extend
  // It's named NAME-, and removes NAME.
  | remove

internal fn set_properties(edit slots: [Slot], inputs: Inputs, input: Input) fails Refusal {
  proved require is_ready(slots, inputs), known(slots).has_overlay(input)
  claim if succeeds { stays_sound(old slots, slots) }

  visit_nodes(edit slots, inputs, input, :planning)

  // This waits until they're all planned, since a later fragment may override an earlier one.
  visit_nodes(edit slots, inputs, input, :comparing)
}

// Puts an overlay's pieces on the ends of their lists, once `set_properties` has accepted them.
internal fn join_pieces(edit slots: [Slot], inputs: Inputs, input: Input) fails Refusal {
  proved require is_ready(slots, inputs), known(slots).has_overlay(input)
  claim if succeeds { stays_sound(old slots, slots) }

  visit_nodes(edit slots, inputs, input, :joining)
}

// Only the nodes in the bodies of an overlay's fragments have landed anywhere.
fn visit_nodes(edit slots: [Slot], inputs: Inputs, input: Input, pass: Pass) fails Refusal {
  proved require is_ready(slots, inputs), known(slots).has_overlay(input)
  claim if succeeds { stays_sound(old slots, slots) }

  root = overlay(slots, input).root
  proof scratch.parent_is_above(slots, root)
  var id = root
  while id != no_node {
    invariant stays_sound(old slots, slots)
    invariant id == no_node or known(slots).is_within(id, root)
    decreases if id == no_node { 0 } else { 1 + known(slots).left_at(id) }

    target = node(slots, id).lands_on
    if target != no_node { visit_properties(edit slots, inputs, id, target, pass) }
    id = index.next_below(slots, root, id)
  }
}

fn visit_properties(edit slots: [Slot], inputs: Inputs, own: NodeId, target: NodeId, pass: Pass)
    fails Refusal {
  proved require is_ready(slots, inputs)
  proved require known(slots).has_own(own), known(slots).has_planned(target)
  claim if succeeds { stays_sound(old slots, slots) }

  var given = node(slots, own).first_property
  while given != no_property {
    invariant stays_sound(old slots, slots)
    invariant given == no_property or known(slots).has_given(given)
    decreases ledger.properties_left(given)

    match pass {
      :planning => plan(edit slots, inputs, target, given)
      :comparing => compare(edit slots, inputs, target, given)
      :joining => join(edit slots, inputs, target, given)
    }

    given = property(slots, given).next
  }
}

fn plan(edit slots: [Slot], inputs: Inputs, target: NodeId, given: PropertyId) fails Refusal {
  proved require is_ready(slots, inputs)
  proved require known(slots).has_planned(target), known(slots).has_given(given)
  claim if succeeds { stays_sound(old slots, slots) }
  claim if succeeds and action_of(inputs, property(old slots, given)) is not :give_number {
    references.are_connected(slots, given, after: no_reference)
  }

  Property { name: written_name, value, .. } = property(slots, given)
  action = action_of(inputs, property(slots, given))
  name = planned_name(written_name, action)
  if problem_with(action, inputs.bytes(name), value) is some(problem) {
    fail written_name.damaged(problem)
  }

  planned = match action {
    :set => index.find_or_add_property(edit slots, inputs, target, name)
    :give_number => number_names.set(edit slots, inputs, target, name)
    :extend => {
      number_names.check_piece(inputs.bytes(name), written_name)
      index.find_or_add_property(edit slots, inputs, target, name)
    }
    :remove => remove(edit slots, inputs, target, written_name)
  }

  note_giver(edit slots, planned, given, action)
  if action is :set | :extend { plan_value(edit slots, inputs, planned, given, action) }
}

// Works out where the references in a value lead. A piece then waits for `join`.
fn plan_value(
  edit slots: [Slot],
  inputs: Inputs,
  planned: PropertyId,
  given: PropertyId,
  action: Action,
) fails Refusal {
  proved require is_ready(slots, inputs)
  proved require known(slots).has_property(planned), known(slots).has_given(given)
  claim if succeeds { stays_sound(old slots, slots) }
  claim if succeeds { references.are_connected(slots, given, after: no_reference) }

  destination = paths.destination(slots, inputs, given)
  if destination != no_node {
    property(edit slots, given).kind = :path_reference(destination)
  }

  value = value_of(slots, given)
  if action is :set { property(edit slots, planned).change = value }
  references.connect(edit slots, inputs, given)
}

// Even a property that isn't there is planned as removed, since a stranger may go on to give it.
fn remove(edit slots: [Slot], inputs: Inputs, target: NodeId, name: Span) -> PropertyId
    fails Refusal {
  proved require is_ready(slots, inputs), known(slots).has_planned(target)
  proved require known(slots).sources.has(name), known(slots).has_overlay(name.input)
  proved require inputs.bytes(name).last() == '-'
  claim if succeeds {
    stays_sound(old slots, slots) and known(slots).has_property(result)
  }

  // It's the target's property of that name, without the "-", that's planned as removed.
  claim if succeeds {
    planned = property(slots, result)
    planned.change is :removed
      and planned.owner == target
      and inputs.bytes(planned.name) == inputs.bytes(name)[..name.size - 1]
  }

  id = index.find_or_add_property(edit slots, inputs, target, planned_name(name, :remove))
  property(edit slots, id).change = :removed
  property(edit slots, id).was_removed = true
  number_names.check_removal(slots, inputs, target, name)
  id
}

fn action_of(inputs: Inputs, given: Property) -> Action {
  if given.kind is :number { return :give_number }
  match inputs.bytes(given.name).last() {
    some('+') => :extend
    some('-') => :remove
    else => :set
  }
}

// The name of the property that's acted on.
fn planned_name(written: Span, action: Action) -> Span {
  match action {
    :set | :give_number => written
    :extend | :remove => Span { ..written, size: written.size - 1 }
  }
}

fn problem_with(action: Action, name: [u8], value: Span) -> Problem? {
  match action {
    :extend | :remove if not is_plain(name) => :bad_name
    :remove if value.size != 0 => :removal_has_value
    else => none
  }
}

fn is_plain(name: [u8]) -> Bool { name.last() is not (none | some('+' | '-')) }

fn value_of(slots: [Slot], given: PropertyId) -> Change {
  if property(slots, given).kind is :path_reference(id) { :path_of(id) } else { :copy_of(given) }
}

fn note_giver(edit slots: [Slot], planned: PropertyId, given: PropertyId, action: Action)
    fails Refusal {
  proved require is_sound(slots), known(slots).has_property(planned), known(slots).has_given(given)
  claim if succeeds { stays_sound(old slots, slots) }

  // This value goes first in the list, and only the same overlay's earlier value can drop out.
  claim if succeeds {
    was = property(old slots, planned).givers
    now = giver(slots, property(slots, planned).givers)
    now.given == given
      and now.input == known(slots).entry(Int(given)).tree
      and (now.role is :sets) == (action is :set | :give_number)
      and (now.role is :removes) == (action is :remove)
      and (now.next == was or now == Giver { ..giver(old slots, was), given, role: now.role })
  }

  name = property(slots, given).name
  latest = property(slots, planned).givers
  if latest == no_giver or giver(slots, latest).input != name.input {
    longer = givers.prepend(edit slots, name.input, given, latest)
    giver(edit slots, longer).role = role_after(none, action)
    property(edit slots, planned).givers = longer
  } else {
    edit own = giver(edit slots, latest)
    own.given = given
    own.role = role_after(own.role, action)
  }
}

table role_after(earlier: Role?, action: Action) -> Role {
  _                      | :set or :give_number => :sets
  _                      | :remove              => :removes
  none or some(:extends) | :extend              => :extends
  _                      | :extend              => :sets_and_extends
}

fn compare(edit slots: [Slot], inputs: Inputs, target: NodeId, given: PropertyId) fails Refusal {
  proved require is_ready(slots, inputs)
  proved require known(slots).has_planned(target), known(slots).has_given(given)
  claim if succeeds { stays_sound(old slots, slots) }

  planned = find_planned(slots, inputs, target, given)
  if property(slots, planned).givers == no_giver { property_was_lost() }
  action = action_of(inputs, property(slots, given))
  if action is :give_number and not number_names.can_setter_conflict(slots, planned) { return }
  conflicts.check(edit slots, inputs, planned)
}

// Setting or removing is done again, which discards its overlay's earlier pieces. It can't discard
// another's from this round, since those would have conflicted with it.
fn join(edit slots: [Slot], inputs: Inputs, target: NodeId, given: PropertyId) fails Refusal {
  proved require is_ready(slots, inputs)
  proved require known(slots).has_planned(target), known(slots).has_given(given)
  claim if succeeds { stays_sound(old slots, slots) }

  planned = find_planned(slots, inputs, target, given)
  match action_of(inputs, property(slots, given)) {
    :set => property(edit slots, planned).change = value_of(slots, given)
    :give_number => number_names.restore(edit slots, planned)
    :extend => extend(edit slots, planned, value_of(slots, given))
    :remove => property(edit slots, planned).change = :removed
  }
}

fn extend(edit slots: [Slot], planned: PropertyId, added: Change) fails Refusal {
  proved require is_sound(slots), known(slots).has_property(planned)
  proved require scratch.allows_change(known(slots), added), added is :copy_of(_) | :path_of(_)
  claim if succeeds { stays_sound(old slots, slots) }

  // The value is all that it was, and then this piece.
  claim if succeeds {
    property(slots, planned).change is :extended(id)
      and scratch.extension(slots, id)
        == Extension { before: property(old slots, planned).change, added }
  }

  before = property(slots, planned).change
  longer = ExtensionId(scratch.add(edit slots, :extension(Extension { before, added })))
  property(edit slots, planned).change = :extended(longer)
}

fn find_planned(slots: [Slot], inputs: Inputs, target: NodeId, given: PropertyId) -> PropertyId {
  proved require is_ready(slots, inputs), known(slots).has_given(given)
  claim known(slots).has_property(result)

  name = planned_name(property(slots, given).name, action_of(inputs, property(slots, given)))
  index.find_property(slots, inputs, target, inputs.bytes(name)) else property_was_lost()
}

fn property_was_lost() -> never { panic("it has just been set") }
