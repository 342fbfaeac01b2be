// Finds the references in an overlay's values, and the planned nodes that they lead to.
//
// __local_fixups__ lists those to the overlay's own nodes. It has the shape of the overlay's tree,
// and each of its properties has the offsets of the references in the property of the same name.
//
// __fixups__ lists those to outside labels. It has a property for each label, whose value has a
// string for each use, as in "/fragment@0:target:0": a path, a property's name and an offset.

import ./format
import ./index
import ./inputs { Input, Inputs, Span }
import ./numbers
import ./refusal { Refusal }
import ./scratch {
  NodeId, PropertyId, Reference, ReferenceId, Slot, no_node, no_property, no_reference, node,
  overlay, property, reference,
}

internal fn read_local(edit slots: [Slot], inputs: Inputs, input: Input) fails Refusal {
  root = overlay(slots, input).root
  top = index.find_child(slots, inputs, root, format.local_fixups_name) else return

  // `described` is the node whose references `id` lists.
  var id = top, described = root
  loop {
    read_offsets(edit slots, inputs, id, described)
    next = index.next_below(slots, top, id)
    if next == no_node { return }
    while id != node(slots, next).parent {
      id = node(slots, id).parent
      described = node(slots, described).parent
    }

    name = node(slots, next).name
    id = next
    described = index.find_child(slots, inputs, described, inputs.bytes(name))
      else fail name.damaged(:bad_reference)
  }
}

fn read_offsets(edit slots: [Slot], inputs: Inputs, lists: NodeId, described: NodeId)
    fails Refusal {
  var id = node(slots, lists).first_property
  while id != no_property {
    list = property(slots, id)
    owner = index.find_property(slots, inputs, described, inputs.bytes(list.name))
      else fail list.value.damaged(:bad_reference)

    offsets = inputs.bytes(list.value)
    if offsets.size % 4 != 0 { fail list.value.damaged(:bad_reference) }
    for at in 0..offsets.size by 4 {
      offset = offsets.load_be32(at)
      number = inputs.bytes(property(slots, owner).value).be32(offset)
        else fail list.value.damaged(:bad_reference)

      target =
        numbers.find(slots, list.value.input, number) else fail list.value.damaged(:bad_reference)

      add(edit slots, Reference { owner, offset, target: :own(target) }, list.value)
    }

    id = list.next
  }
}

// Reads one property of __fixups__, whose label is on this planned node.
internal fn read_outside(edit slots: [Slot], inputs: Inputs, fixup: PropertyId, planned: NodeId)
    fails Refusal {
  value = property(slots, fixup).value
  root = overlay(slots, value.input).root
  places = inputs.bytes(value).strip_suffix("\0") else fail value.damaged(:bad_reference)
  for place in places.split(0) {
    (owner, offset) = find_place(slots, inputs, root, place) else fail value.damaged(:bad_reference)
    add(edit slots, Reference { owner, offset, target: :planned(planned) }, value)
  }
}

fn find_place(slots: [Slot], inputs: Inputs, root: NodeId, place: [u8]) -> (PropertyId, u32)? {
  (rest, digits) = place.cut_last(':')
  (path, name) = rest.cut_last(':')
  holder = try index.at_path(slots, inputs, root, path)
  (
    try index.find_property(slots, inputs, holder, try name),
    try u32.of(try (try digits).parse_digits(10)),
  )
}

// If two references overlapped, writing the second would spoil the first.
fn add(edit slots: [Slot], added: Reference, listed_at: Span) fails Refusal {
  Reference { owner, offset, .. } = added
  if Int(offset) + 4 > property(slots, owner).value.size
      or covering(slots, owner, offset) is not none
      or covering(slots, owner, offset + 3) is not none {
    fail listed_at.damaged(:bad_reference)
  }

  next = property(slots, owner).first_reference
  hash = scratch.hash_number(u32(owner), offset / 4)
  id = scratch.add_keyed(edit slots, hash, :reference(Reference { ..added, next }))
  property(edit slots, owner).first_reference = ReferenceId(id)
}

// Finds the reference that includes this byte of a value. A reference is filed under the word that
// it starts in, and one that isn't aligned runs on into the next.
internal fn covering(slots: [Slot], owner: PropertyId, at: u32) -> ReferenceId? {
  for word in at.saturating_sub(3) / 4..=at / 4 {
    id = scratch.find(slots, scratch.hash_number(u32(owner), word), item => {
      item is :reference(found) and found.owner == owner and found.offset <= at < found.offset + 4
    })

    if id is some(found) { return ReferenceId(found) }
  }

  none
}

// Returns the planned node that a reference leads to. It's none for one of the overlay's own nodes
// that hasn't landed anywhere.
internal fn destination(slots: [Slot], id: ReferenceId) -> NodeId? {
  planned = match reference(slots, id).target {
    :own(own) => node(slots, own).lands_on
    :planned(labeled) => labeled
  }

  if planned == no_node { none } else { planned }
}

// Works out the number that each reference in a property is to have.
internal fn connect(edit slots: [Slot], inputs: Inputs, given: PropertyId) fails Refusal {
  var id = property(slots, given).first_reference
  while id != no_reference {
    planned = destination(slots, id) else fail property(slots, given).value.damaged(:bad_reference)
    number = numbers.assign(edit slots, inputs, planned)
    reference(edit slots, id).number = number
    id = reference(slots, id).next
  }
}
