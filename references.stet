// Finds the numbered references in an overlay's values, and the planned nodes that they lead to.
//
// __local_fixups__ lists those to the overlay's own nodes. It has the shape of the overlay's tree,
// and each of its properties has the offsets of the references in the property of the same name.
//
// __fixups__ lists those to outside labels. It has a property for each label, whose value has a
// string for each use, as in "/fragment@0:target:0": a path, a property's name and an offset.

part proofs/references

import ./format
import ./fragments
import ./index
import ./inputs { Input, Inputs, Span, base_input, new_text }
import ./ledger
import ./numbers
import ./refusal { Refusal }
import ./scratch {
  NodeId, PropertyId, Reference, ReferenceId, Slot, is_ready, is_sound, is_sound_for, known,
  no_node, no_property, no_reference, node, overlay, property, reference, stays_sound,
}

internal fn read_local(edit slots: [Slot], inputs: Inputs, input: Input) fails Refusal {
  proved require is_sound_for(slots, inputs), known(slots).has_overlay(input)
  proved require Int(input) < known(slots).indexed
  claim never panics
  claim if succeeds { stays_sound(old slots, slots) }

  root = overlay(slots, input).root
  top = index.find_child(slots, inputs, root, format.local_fixups_name) else return

  // `described` is the node whose references `id` lists.
  var id = top, described = root
  loop {
    invariant stays_sound(old slots, slots)
    invariant known(slots).is_within(id, top) and known(slots).has_node_in(described, input)
    invariant known(slots).depth(described) >= known(slots).depth(id) - known(slots).depth(top)
    decreases known(slots).left_at(id)

    read_offsets(edit slots, inputs, id, described)
    next = index.next_below(slots, top, id)
    if next == no_node { return }
    proof scratch.parent_is_above(slots, next)
    while id != node(slots, next).parent {
      invariant known(slots).is_within(id, node(slots, next).parent)
      invariant known(slots).has_node_in(described, input)
      invariant known(slots).depth(described) >= known(slots).depth(id) - known(slots).depth(top)
      decreases Int(id)

      proof scratch.parent_is_above(slots, id)
      proof scratch.parent_is_above(slots, described)
      id = node(slots, id).parent
      described = node(slots, described).parent
    }

    name = node(slots, next).name
    id = next
    described = index.find_child(slots, inputs, described, inputs.bytes(name))
      else fail name.damaged(:bad_reference)
  }
}

fn read_offsets(edit slots: [Slot], inputs: Inputs, lists: NodeId, described: NodeId)
    fails Refusal {
  proved require is_sound_for(slots, inputs), known(slots).has_node(lists)
  claim if succeeds { stays_sound(old slots, slots) }

  var id = node(slots, lists).first_property
  while id != no_property {
    invariant stays_sound(old slots, slots)
    invariant id == no_property or known(slots).has_property(id)
    decreases ledger.properties_left(id)

    list = property(slots, id)
    owner = index.find_property(slots, inputs, described, inputs.bytes(list.name))
      else fail list.value.damaged(:bad_reference)

    offsets = inputs.bytes(list.value)
    if offsets.size % 4 != 0 { fail list.value.damaged(:bad_reference) }
    spec before = slots
    for at in 0..offsets.size by 4 {
      invariant stays_sound(before, slots)

      offset = offsets.load_be32(at)
      number = inputs.bytes(property(slots, owner).value).be32(offset)
        else fail list.value.damaged(:bad_reference)

      target =
        numbers.find(slots, list.value.input, number) else fail list.value.damaged(:bad_reference)

      add(edit slots, Reference { owner, offset, target: :own(target) }, list.value)
    }

    id = list.next
  }
}

// Every fixup is checked here, even if its label is missing or won't be looked for.
internal fn read_outside(edit slots: [Slot], inputs: Inputs, input: Input) fails Refusal {
  proved require is_sound_for(slots, inputs), known(slots).has_overlay(input)
  proved require Int(input) < known(slots).indexed
  claim never panics
  claim if succeeds { stays_sound(old slots, slots) }

  root = overlay(slots, input).root
  var fixup = index.first_property_of(slots, inputs, input, format.fixups_name)
  while fixup != no_property {
    invariant stays_sound(old slots, slots)
    invariant fixup == no_property or known(slots).has_property(fixup)
    decreases ledger.properties_left(fixup)

    read_uses(edit slots, inputs, root, fixup)
    fixup = property(slots, fixup).next
  }
}

fn read_uses(edit slots: [Slot], inputs: Inputs, root: NodeId, fixup: PropertyId) fails Refusal {
  proved require is_sound_for(slots, inputs)
  proved require known(slots).has_node(root), known(slots).has_property(fixup)
  claim if succeeds { stays_sound(old slots, slots) }

  value = property(slots, fixup).value
  places = inputs.bytes(value).strip_suffix("\0") else fail value.damaged(:bad_reference)
  for place in places.split(0) {
    invariant stays_sound(old slots, slots)

    (owner, offset) = find_place(slots, inputs, root, place) else fail value.damaged(:bad_reference)
    if fragments.is_target_or_in_body(slots, inputs, root, owner) {
      property(edit slots, fixup).kind = :awaited_label
    }

    add(edit slots, Reference { owner, offset, target: :outside(fixup) }, value)
  }
}

fn find_place(slots: [Slot], inputs: Inputs, root: NodeId, place: [u8]) -> (PropertyId, u32)? {
  proved require is_sound_for(slots, inputs), known(slots).has_node(root)
  claim if result is some((owner, _)) { known(slots).has_property(owner) }

  (rest, digits) = place.cut_last(':')
  (path, name) = rest.cut_last(':')
  holder = try index.at_path(slots, inputs, root, path)
  (
    try index.find_property(slots, inputs, holder, try name),
    try u32.of(try (try digits).parse_digits(10)),
  )
}

// If two references overlapped, writing the second would spoil the first.
fn add(edit slots: [Slot], added: Reference, listed_at: Span) fails Refusal {
  proved require is_sound(slots), known(slots).has_property(added.owner)
  proved require scratch.allows_target(known(slots), added.target)
  claim if succeeds { stays_sound(old slots, slots) }

  Reference { owner, offset, .. } = added
  if Int(offset) + 4 > property(slots, owner).value.size
      or covering(slots, owner, offset) is not none
      or covering(slots, owner, offset + 3) is not none {
    fail listed_at.damaged(:bad_reference)
  }

  next = property(slots, owner).first_reference
  hash = scratch.hash_number(u32(owner), offset / 4)
  id = scratch.add_keyed(edit slots, hash, :reference(Reference { ..added, next }))
  property(edit slots, owner).first_reference = ReferenceId(id)
}

// Finds the reference that includes this byte of a value. A reference is filed under the word that
// it starts in, and one that isn't aligned runs on into the next.
internal fn covering(slots: [Slot], owner: PropertyId, at: u32) -> ReferenceId? {
  proved require is_sound(slots)
  claim if result is some(found) {
    known(slots).covers(Int(found), owner, at)
  } else {
    every other in 0..known(slots).entries.size { not known(slots).covers(other, owner, at) }
  }

  for word in at.saturating_sub(3) / 4..at / 4 + 1 {
    invariant every other in 0..known(slots).entries.size {
      if known(slots).covers(other, owner, at)
          and known(slots).entry(other).kind is :reference(_, offset, _) {
        offset / 4 >= word
      }
    }

    id = scratch.find(slots, scratch.hash_number(u32(owner), word), item => {
      item is :reference(found) and found.owner == owner and found.offset <= at < found.offset + 4
    })

    if id is some(found) { return ReferenceId(found) }
  }

  none
}

// Returns the planned node that a reference leads to. It's none for one of the overlay's own nodes
// that hasn't landed anywhere, and for a label that hasn't been found.
internal fn destination(slots: [Slot], id: ReferenceId) -> NodeId? {
  proved require is_sound(slots), known(slots).entry(Int(id)).kind is :reference(_, _, _)
  claim if result is some(found) {
    known(slots).has_planned(found) and leads_to(slots, Int(id)) == found
  }

  planned = match reference(slots, id).target {
    :own(own) => node(slots, own).lands_on
    :outside(fixup) => if property(slots, fixup).kind is :found_label(labeled) {
      labeled
    } else {
      no_node
    }
  }

  if planned == no_node { none } else { planned }
}

// The planned node that the reference in this slot is meant to reach.
spec fn leads_to(slots: [Slot], id: Int) -> NodeId {
  :reference(found) = scratch.item_at(slots, id) else return no_node
  match found.target {
    :outside(fixup) => if scratch.item_at(slots, Int(fixup)) is :property(label)
        and label.kind is :found_label(labeled) {
      labeled
    } else {
      no_node
    }
    :own(own) => if scratch.item_at(slots, Int(own)) is :node(target) {
      target.lands_on
    } else {
      no_node
    }
  }
}

// Whether the reference in this slot has that node's number, which no other planned node has.
spec fn is_connected(slots: [Slot], id: Int) -> Bool {
  scratch.item_at(slots, id) is :reference(found)
    and found.number != 0
    and known(slots).numbers.get(Int(leads_to(slots, id))) == Int(found.number)
}

internal spec fn are_connected(slots: [Slot], given: PropertyId, after: ReferenceId) -> Bool {
  every id in Int(after) + 1..known(slots).entries.size {
    if known(slots).is_reference_in(id, given) { is_connected(slots, id) }
  }
}

// Works out the number that each reference in a property is to have.
internal fn connect(edit slots: [Slot], inputs: Inputs, given: PropertyId) fails Refusal {
  proved require is_ready(slots, inputs), known(slots).has_property(given)
  claim if succeeds { stays_sound(old slots, slots) }
  claim if succeeds { are_connected(slots, given, after: no_reference) }

  var id = property(slots, given).first_reference
  while id != no_reference {
    invariant stays_sound(old slots, slots)
    invariant known(slots).has_references(id, given) and are_connected(slots, given, after: id)
    decreases Int(id)

    planned = destination(slots, id) else fail property(slots, given).value.damaged(:bad_reference)
    spec before = slots
    number = numbers.assign(edit slots, inputs, planned)
    proof stay_connected(before, slots, given, id)
    spec numbered = slots
    reference(edit slots, id).number = number
    proof one_more_is_connected(numbered, slots, given, id, number)
    id = reference(slots, id).next
  }
}

// An overlay's value as it has to be written: its stored bytes, with each reference's number put
// in.
internal spec fn final_value(slots: [Slot], overlays: [[u8]], given: PropertyId) -> [u8] {
  opaque

  claim result.size == stored_value(slots, overlays, given).size
  claim every at in 0..result.size {
    result[at] == patched(slots, given, at, stored_value(slots, overlays, given)[at])
  }

  stored = stored_value(slots, overlays, given)
  range_list(0, stored.size).map(at => patched(slots, given, at, stored.get(at) else 0))
}

internal spec fn stored_value(slots: [Slot], overlays: [[u8]], given: PropertyId) -> [u8] {
  :property(found) = scratch.item_at(slots, Int(given)) else return []
  new_text(overlays, found.value)
}

internal spec fn patched(slots: [Slot], given: PropertyId, at: Int, stored: u8) -> u8 {
  opaque

  id = known(slots).entries.find_where(entry => entry.covers(given, at)) else return stored
  byte_of(slots, id, at)
}

internal spec fn byte_of(slots: [Slot], id: Int, at: Int) -> u8 {
  :reference(found) = scratch.item_at(slots, id) else return 0
  big_endian_bytes(Int(found.number), 4).get(at - found.offset) else 0
}

// Whether a reference starts at this byte of a value, with a number that the base doesn't have.
internal spec fn has_new_number(slots: [Slot], given: PropertyId, at: Int) -> Bool {
  opaque

  any id in 0..known(slots).entries.size {
    known(slots).covers(id, given, at)
      and scratch.item_at(slots, id) is :reference(found)
      and found.offset == at
      and not scratch.lists_number(known(slots).entries, base_input, found.number)
  }
}
