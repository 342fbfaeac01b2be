// Node numbers. The base's never change, so its references stay good. An overlay's numbers only
// mean something inside that overlay, and are never copied: a node that needs one gets a fresh one,
// and a node that has one keeps it, even if an overlay that's merged into it had another.

import ./format { Token }
import ./index
import ./inputs { Input, Inputs, base_input, number_name }
import ./refusal { Refusal }
import ./scratch { NodeId, Number, Slot, header, node, property }

const max_number: u32 = 0xffff_fffe

// Notes the number that a property of an input gives to its node.
internal fn record(edit slots: [Slot], owner: NodeId, token: Token) fails Refusal {
  input = node(slots, owner).name.input
  if token.data.size != 4 { fail input.damaged(:bad_number, token.at) }
  number = token.data.load_be32(0)
  if not 1 <= number <= max_number { fail input.damaged(:bad_number, token.at) }

  // It may be written under both of its names.
  if node(slots, owner).number == number { return }
  if node(slots, owner).number != 0 { fail input.damaged(:bad_number, token.at) }
  if find(slots, input, number) is not none { fail input.damaged(:duplicate_number, token.at) }

  node(edit slots, owner).number = number
  hash = scratch.hash_number(u32(input), number)
  _ = scratch.add_keyed(edit slots, hash, :number(Number { input, number, owner }))
  if input == base_input {
    header(edit slots).last_number = max(header(slots).last_number, number)
  }
}

// Finds the node that has this number in an input's own bytes.
internal fn find(slots: [Slot], input: Input, number: u32) -> NodeId? {
  id = try scratch.find(slots, scratch.hash_number(u32(input), number), item => {
    item is :number(found) and found.input == input and found.number == number
  })

  scratch.number(slots, id).owner
}

// Returns a planned node's number, and gives it one if it has none.
internal fn assign(edit slots: [Slot], inputs: Inputs, id: NodeId) -> u32 fails Refusal {
  if node(slots, id).number == 0 {
    planned = index.find_or_add_property(edit slots, inputs, id, number_name)
    property(edit slots, planned).change = :number
    number = fresh(edit slots)
    node(edit slots, id).number = number
  }

  node(slots, id).number
}

// Counts up from the base's highest number. If that reaches the top, it goes on with the low
// numbers that the base doesn't use. It can't come full circle, as there are fewer slots than
// numbers.
fn fresh(edit slots: [Slot]) -> u32 {
  var number = header(slots).last_number
  loop {
    number = if number == max_number { 1 } else { number + 1 }
    if find(slots, base_input, number) is none { break }
  }

  header(edit slots).last_number = number
  number
}
