// An overlay may override the base, and the overlays that it builds on. With any other overlay it
// has to agree, or the result would depend on which of the two happened to go last. For the
// same reason it can't set what the other extends, or remove what the other gives, though both may
// extend it and both may remove it.

import ./givers
import ./inputs { Inputs, base_input }
import ./numbers
import ./paths
import ./references { final_value, has_new_number }
import ./refusal { Excerpt, Refusal }
import ./scratch {
  Giver, GiverId, NodeId, Property, PropertyId, Role, Slot, giver, is_ready, known, no_giver,
  no_node, no_reference, node, overlay, property, reference,
}

// Compares the value that a planned property has just been given with each that it had before. The
// latest one isn't enough, as that may be from a relative and hide an equal one from a stranger.
internal fn check(edit slots: [Slot], inputs: Inputs, planned: PropertyId) fails Refusal {
  proved require is_ready(slots, inputs), known(slots).has_property(planned)
  proved require property(slots, planned).givers != no_giver
  claim never panics
  claim givers.only_marks(old slots, slots)

  // It fails exactly if the latest value clashes with an earlier one, and then names two that
  // clash.
  claim fails == any earlier in givers_of(slots, planned)[1..] {
    clash(slots, inputs, earlier, givers_of(slots, planned)[0])
  }

  claim if fails refusal {
    refusal is :conflict(first, second, _) and any earlier in givers_of(slots, planned)[1..] {
      latest = givers_of(slots, planned)[0]
      clash(slots, inputs, earlier, latest)
        and first + 1 == min(Int(earlier.input), Int(latest.input))
        and second + 1 == max(Int(earlier.input), Int(latest.input))
    }
  }

  latest = giver(slots, property(slots, planned).givers)
  var id = latest.next
  if id != no_giver { givers.mark_foundations(edit slots, latest.input) }
  prove givers_of(slots, planned) == [latest] + listed_from(slots, latest.next)
  spec var compared = List<Giver>()
  while id != no_giver {
    invariant known(slots).has_givers(id, true)
    invariant listed_from(slots, latest.next) == compared + listed_from(slots, id)
    invariant every passed in compared { not clash(slots, inputs, passed, latest) }
    decreases Int(id)

    earlier = giver(slots, id)
    is_related = overlay(slots, earlier.input).supports == latest.input
    if not is_related and not get_along(slots, inputs, earlier, latest) {
      // These are the two that the refusal's claim is about.
      prove clash(slots, inputs, earlier, latest)
        and givers_of(slots, planned)[1..][compared.size] == earlier

      (one, other) = (earlier.input.position(), latest.input.position())
      fail :conflict(
        min(one, other),
        max(one, other),
        describe(slots, inputs, property(slots, planned)),
      )
    }

    spec compared += [earlier]
    id = earlier.next
  }
}

// The overlays that have set a planned property, latest first.
spec fn givers_of(slots: [Slot], planned: PropertyId) -> [Giver] {
  :property(found) = scratch.item_at(slots, Int(planned)) else return []
  listed_from(slots, found.givers)
}

spec fn listed_from(slots: [Slot], id: GiverId) -> [Giver] {
  decreases Int(id)

  :giver(found) = scratch.item_at(slots, Int(id)) else return []
  [found] + if found.next < id { listed_from(slots, found.next) } else { [] }
}

// The later overlay isn't marked as building on the earlier, and either just one of them removes
// the property, or one sets what the other extends, or both set it and their values differ.
spec fn clash(slots: [Slot], inputs: Inputs, earlier: Giver, latest: Giver) -> Bool {
  scratch.item_at(slots, Int(earlier.input)) is :overlay(found)
    and found.supports != latest.input
    and ((earlier.role is :removes) != (latest.role is :removes)
      or (sets(earlier.role) and extends(latest.role))
      or (extends(earlier.role) and sets(latest.role))
      or (sets(earlier.role)
        and sets(latest.role)
        and not agree(slots, inputs, earlier.given, latest.given)))
}

spec fn sets(role: Role) -> Bool { role is :sets | :sets_and_extends }

spec fn extends(role: Role) -> Bool { role is :extends | :sets_and_extends }

spec fn agree(slots: [Slot], inputs: Inputs, one: PropertyId, other: PropertyId) -> Bool {
  if is_number(slots, one) and is_number(slots, other) { return true }
  (first, second) = (path_to(slots, one), path_to(slots, other))
  match (first != no_node, second != no_node) {
    (true, true) => first == second
    (true, false) => is_path_of(slots, inputs, other, first)
    (false, true) => is_path_of(slots, inputs, one, second)
    (false, false) => are_written_alike(slots, inputs, one, other)
  }
}

// It would be written as its node's own number, whatever its value.
spec fn is_number(slots: [Slot], given: PropertyId) -> Bool {
  scratch.item_at(slots, Int(given)) is :property(found) and found.kind is :number
}

spec fn path_to(slots: [Slot], given: PropertyId) -> NodeId {
  :property(found) = scratch.item_at(slots, Int(given)) else return no_node
  if found.kind is :path_reference(id) { id } else { no_node }
}

// A value would be written as this node's path, whichever new numbers were given.
spec fn is_path_of(slots: [Slot], inputs: Inputs, given: PropertyId, id: NodeId) -> Bool {
  written = final_value(slots, inputs.overlays, given)
  written == paths.value_for(slots, inputs, id)
    and every at in 0..written.size { not has_new_number(slots, given, at) }
}

// Two values would be written alike, and not just by the luck of which new number a node was given.
spec fn are_written_alike(
  slots: [Slot],
  inputs: Inputs,
  one: PropertyId,
  other: PropertyId,
) -> Bool {
  written = final_value(slots, inputs.overlays, one)
  written == final_value(slots, inputs.overlays, other) and every at in 0..written.size {
    has_new_number(slots, one, at) == has_new_number(slots, other, at)
  }
}

fn get_along(slots: [Slot], inputs: Inputs, one: Giver, other: Giver) -> Bool {
  proved require is_ready(slots, inputs)
  proved require known(slots).has_given(one.given), known(slots).has_given(other.given)

  match (one.role, other.role) {
    (:sets, :sets) => have_same_value(slots, inputs, one.given, other.given)
    (:extends, :extends) | (:removes, :removes) => true
    else => false
  }
}

fn have_same_value(slots: [Slot], inputs: Inputs, one: PropertyId, other: PropertyId) -> Bool {
  proved require is_ready(slots, inputs)
  proved require known(slots).has_given(one), known(slots).has_given(other)
  claim result == agree(slots, inputs, one, other)

  match (property(slots, one).kind, property(slots, other).kind) {
    (:number, :number) => true
    (:path_reference(first), :path_reference(second)) => first == second
    (:path_reference(first), _) => spells_path(slots, inputs, other, first)
    (_, :path_reference(second)) => spells_path(slots, inputs, one, second)
    else => have_same_bytes(slots, inputs, one, other)
  }
}

fn have_same_bytes(slots: [Slot], inputs: Inputs, one: PropertyId, other: PropertyId) -> Bool {
  proved require is_ready(slots, inputs)
  proved require known(slots).has_given(one), known(slots).has_given(other)
  claim result == are_written_alike(slots, inputs, one, other)

  (first, second) = (property(slots, one), property(slots, other))
  if first.value.size != second.value.size { return false }
  if first.first_reference == no_reference and second.first_reference == no_reference {
    proof references.is_as_stored(slots, inputs.overlays, one)
    proof references.is_as_stored(slots, inputs.overlays, other)
    return inputs.bytes(first.value) == inputs.bytes(second.value)
  }

  for at in 0..first.value.size {
    invariant every done in 0..at {
      final_value(slots, inputs.overlays, one)[done]
          == final_value(slots, inputs.overlays, other)[done]
        and has_new_number(slots, one, done) == has_new_number(slots, other, done)
    }

    if final_byte(slots, inputs, one, at) != final_byte(slots, inputs, other, at) { return false }
    if starts_new_number(slots, one, at) != starts_new_number(slots, other, at) { return false }
  }

  true
}

// A node only links to its parent, so its path is compared from the end back to the start.
fn spells_path(slots: [Slot], inputs: Inputs, given: PropertyId, last: NodeId) -> Bool {
  proved require is_ready(slots, inputs), known(slots).has_given(given), known(slots).has_node(last)
  claim result == is_path_of(slots, inputs, given, last)

  spec written = final_value(slots, inputs.overlays, given)
  size = property(slots, given).value.size
  if has_any_new_number(slots, given) { return false }
  if node(slots, last).parent == no_node { return start_of(slots, inputs, given, size, "/\0") == 0 }

  var id = last, end = start_of(slots, inputs, given, size, "\0") else return false
  while node(slots, id).parent != no_node {
    invariant known(slots).has_node(id) and end <= size
    invariant (written == paths.value_for(slots, inputs, last))
      == (written[..end] == paths.text_of(slots, inputs, id))
    decreases Int(id)

    end = start_of(slots, inputs, given, end, inputs.bytes(node(slots, id).name)) else return false
    end = start_of(slots, inputs, given, end, "/") else return false
    id = node(slots, id).parent
  }

  end == 0
}

// If a value would be written with this text just before `end`, returns where the text starts.
fn start_of(slots: [Slot], inputs: Inputs, given: PropertyId, end: u32, text: [u8]) -> u32? {
  spec written = final_value(slots, inputs.overlays, given)

  proved require is_ready(slots, inputs), known(slots).has_given(given), end <= written.size
  claim (result is not none) == (text.size <= end and written[end - text.size..end] == text)
  claim if result is some(start) { start == end - text.size }

  start = try u32.of(end - text.size)
  for i, byte in text {
    if final_byte(slots, inputs, given, u32(start + i)) != byte { return none }
  }

  start
}

fn has_any_new_number(slots: [Slot], given: PropertyId) -> Bool {
  proved require scratch.is_sound(slots), known(slots).has_given(given)
  claim result
    == any at in 0..property(slots, given).value.size { has_new_number(slots, given, at) }

  for at in 0..property(slots, given).value.size {
    if starts_new_number(slots, given, at) { return true }
  }

  false
}

fn final_byte(slots: [Slot], inputs: Inputs, given: PropertyId, at: u32) -> u8 {
  proved require is_ready(slots, inputs), known(slots).has_given(given)
  proved require at < property(slots, given).value.size
  claim result == final_value(slots, inputs.overlays, given)[at]

  stored = inputs.bytes(property(slots, given).value)[at]
  id = references.covering(slots, given, at) else {
    proof references.is_not_patched(slots, given, at, stored)
    return stored
  }

  proof references.is_patched_by(slots, given, at, stored, Int(id))
  reference(slots, id).number.be_bytes()[at - reference(slots, id).offset]
}

fn starts_new_number(slots: [Slot], given: PropertyId, at: u32) -> Bool {
  proved require scratch.is_sound(slots)
  claim result == has_new_number(slots, given, at)

  id = references.covering(slots, given, at) else return false
  proof references.only_one_covers(slots, given, at, Int(id))
  found = reference(slots, id)
  found.offset == at and numbers.find(slots, base_input, found.number) is none
}

// Returns a text such as "/body/seat:level".
fn describe(slots: [Slot], inputs: Inputs, planned: Property) -> Excerpt {
  proved require is_ready(slots, inputs)
  proved require known(slots).has_node(planned.owner), known(slots).sources.has(planned.name)

  var text = Excerpt(inputs.bytes(planned.name)), id = planned.owner
  text.prepend(if node(slots, id).parent == no_node { "/:" } else { ":" })
  while node(slots, id).parent != no_node {
    invariant known(slots).has_node(id)
    decreases Int(id)

    text.prepend(inputs.bytes(node(slots, id).name))
    text.prepend("/")
    id = node(slots, id).parent
  }

  text
}
