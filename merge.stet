// Gives an overlay's properties to the planned nodes that its own nodes have landed on.

import ./conflicts
import ./givers
import ./index
import ./inputs { Input, Inputs }
import ./ledger
import ./numbers
import ./paths
import ./references
import ./refusal { Refusal }
import ./scratch {
  Giver, NodeId, PropertyId, Slot, giver, is_ready, is_sound, known, no_giver, no_node, no_property,
  no_reference, node, overlay, property, stays_sound,
}

type Pass = setting | comparing

internal fn set_properties(edit slots: [Slot], inputs: Inputs, input: Input) fails Refusal {
  proved require is_ready(slots, inputs), known(slots).has_overlay(input)
  claim if succeeds { stays_sound(old slots, slots) }

  visit_nodes(edit slots, inputs, input, :setting)

  // This waits until they're all set, since a later fragment may override an earlier one.
  visit_nodes(edit slots, inputs, input, :comparing)
}

// Only the nodes in the bodies of an overlay's fragments have landed anywhere.
fn visit_nodes(edit slots: [Slot], inputs: Inputs, input: Input, pass: Pass) fails Refusal {
  proved require is_ready(slots, inputs), known(slots).has_overlay(input)
  claim if succeeds { stays_sound(old slots, slots) }

  root = overlay(slots, input).root
  proof scratch.parent_is_above(slots, root)
  var id = root
  while id != no_node {
    invariant stays_sound(old slots, slots)
    invariant id == no_node or known(slots).is_within(id, root)
    decreases if id == no_node { 0 } else { 1 + known(slots).left_at(id) }

    target = node(slots, id).lands_on
    if target != no_node { visit_properties(edit slots, inputs, id, target, pass) }
    id = index.next_below(slots, root, id)
  }
}

fn visit_properties(edit slots: [Slot], inputs: Inputs, own: NodeId, target: NodeId, pass: Pass)
    fails Refusal {
  proved require is_ready(slots, inputs)
  proved require known(slots).has_own(own), known(slots).has_planned(target)
  claim if succeeds { stays_sound(old slots, slots) }

  var given = node(slots, own).first_property
  while given != no_property {
    invariant stays_sound(old slots, slots)
    invariant given == no_property or known(slots).has_given(given)
    decreases ledger.properties_left(given)

    is_number = property(slots, given).is_number
    match pass {
      :setting if is_number => _ = numbers.assign(edit slots, inputs, target)
      :setting => set(edit slots, inputs, target, given)
      :comparing => if not is_number { compare(edit slots, inputs, target, given) }
    }

    given = property(slots, given).next
  }
}

fn set(edit slots: [Slot], inputs: Inputs, target: NodeId, given: PropertyId) fails Refusal {
  proved require is_ready(slots, inputs)
  proved require known(slots).has_planned(target), known(slots).has_given(given)
  claim if succeeds { stays_sound(old slots, slots) }
  claim if succeeds { references.are_connected(slots, given, after: no_reference) }

  name = property(slots, given).name
  planned = index.find_or_add_property(edit slots, inputs, target, name)
  path_to = paths.destination(slots, inputs, given)
  property(edit slots, given).path_to = path_to
  property(edit slots, planned).change = if path_to == no_node {
    :copy_of(given)
  } else {
    :path_of(path_to)
  }

  note_giver(edit slots, planned, given)
  references.connect(edit slots, inputs, given)
}

fn note_giver(edit slots: [Slot], planned: PropertyId, given: PropertyId) fails Refusal {
  proved require is_sound(slots), known(slots).has_property(planned), known(slots).has_given(given)
  claim if succeeds { stays_sound(old slots, slots) }

  // This value goes first in the list, and only the same overlay's earlier value can drop out.
  claim if succeeds {
    was = property(old slots, planned).givers
    now = giver(slots, property(slots, planned).givers)
    now.given == given
      and now.input == known(slots).entry(Int(given)).tree
      and (now.next == was or now == Giver { ..giver(old slots, was), given })
  }

  name = property(slots, given).name
  latest = property(slots, planned).givers
  if latest == no_giver or giver(slots, latest).input != name.input {
    longer = givers.prepend(edit slots, name.input, given, latest)
    property(edit slots, planned).givers = longer
  } else {
    giver(edit slots, latest).given = given
  }
}

fn compare(edit slots: [Slot], inputs: Inputs, target: NodeId, given: PropertyId) fails Refusal {
  proved require is_ready(slots, inputs)
  proved require known(slots).has_planned(target), known(slots).has_given(given)
  claim if succeeds { stays_sound(old slots, slots) }

  planned = index.find_property(slots, inputs, target, inputs.bytes(property(slots, given).name))
    else property_was_lost()

  if property(slots, planned).givers == no_giver { property_was_lost() }
  conflicts.check(edit slots, inputs, planned)
}

fn property_was_lost() -> never { panic("it has just been set") }
