// Node numbers. The base's never change, so its references stay good. An overlay's numbers only
// mean something inside that overlay, and are never copied: a node that needs one gets a fresh one,
// and a node that has one keeps it, even if an overlay that's merged into it had another.
// number_names.stet has the rules for the properties that hold them.

import ./format { Token }
import ./inputs { Input, Inputs, base_input }
import ./number_names
import ./refusal { Refusal }
import ./scratch {
  NodeId, Number, Slot, header, is_ready, is_sound, keeps_references, known, lists_number,
  max_number, node, stays_sound,
}

// Notes the number that a property of an input gives to its node.
internal fn record(edit slots: [Slot], owner: NodeId, token: Token) fails Refusal {
  proved require is_sound(slots), known(slots).has_node(owner)
  proved require known(slots).indexed == Int(known(slots).tree_of(owner))
  claim if succeeds { keeps_references(old slots, slots) }
  claim if succeeds { token.data.be32(0) == node(slots, owner).number }

  input = node(slots, owner).name.input
  if token.data.size != 4 { fail input.damaged(:bad_number, token.at) }
  number = token.data.load_be32(0)
  if not 1 <= number <= max_number { fail input.damaged(:bad_number, token.at) }

  // It may be written under both of its names.
  if node(slots, owner).number == number { return }
  if node(slots, owner).number != 0 { fail input.damaged(:bad_number, token.at) }
  if find(slots, input, number) is not none { fail input.damaged(:duplicate_number, token.at) }
  add_stored(edit slots, input, number, owner)
}

fn add_stored(edit slots: [Slot], input: Input, number: u32, owner: NodeId) fails Refusal {
  proved require is_sound(slots), known(slots).indexed == Int(input)
  proved require known(slots).has_node_in(owner, input), node(slots, owner).number == 0
  proved require 1 <= number <= max_number, not lists_number(known(slots).entries, input, number)
  claim if succeeds {
    keeps_references(old slots, slots) and node(slots, owner).number == number
  }

  hash = scratch.hash_number(u32(input), number)
  _ = scratch.add_keyed(edit slots, hash, :number(Number { input, number, owner }))
  scratch.set_number(edit slots, owner, number)
  if input == base_input { raise_highest(edit slots, number) }
}

fn raise_highest(edit slots: [Slot], number: u32) {
  proved require is_sound(slots), known(slots).indexed == 0, number <= max_number
  claim keeps_references(old slots, slots)

  header(edit slots).highest_number = max(header(slots).highest_number, number)
}

// Finds the node that has this number in an input's own bytes.
internal fn find(slots: [Slot], input: Input, number: u32) -> NodeId? {
  proved require is_sound(slots)
  claim (result is not none) == lists_number(known(slots).entries, input, number)
  claim if result is some(id) { known(slots).has_node_in(id, input) }

  id = try scratch.find(slots, scratch.hash_number(u32(input), number), item => {
    item is :number(found) and found.input == input and found.number == number
  })

  scratch.number(slots, id).owner
}

// Returns a planned node's number, and gives it one if it has none.
internal fn assign(edit slots: [Slot], inputs: Inputs, id: NodeId) -> u32 fails Refusal {
  proved require is_ready(slots, inputs), known(slots).has_planned(id)
  claim if succeeds { keeps_references(old slots, slots) }
  claim if succeeds { result != 0 and result == known(slots).numbers[Int(id)] }

  // A node keeps the number that it had, or else gets a valid one that no planned node had.
  spec before = known(old slots).numbers
  claim if succeeds and before[Int(id)] != 0 { result == before[Int(id)] }
  claim if succeeds and before[Int(id)] == 0 { result <= 0xffff_fffe and not before.has(result) }

  if node(slots, id).number == 0 {
    number = fresh(edit slots)
    scratch.set_number(edit slots, id, number)
    number_names.add_for_new_number(edit slots, inputs, id)
  }

  node(slots, id).number
}

// Counts up from the base's highest number. If that reaches the top, it goes on with the low
// numbers that the base doesn't use. No number is tried twice.
fn fresh(edit slots: [Slot]) -> u32 {
  proved require is_sound(slots), known(slots).indexed > 0
  claim 1 <= result <= 0xffff_fffe and not known(slots).numbers.has(result)
  claim scratch.steps_to(result, header(slots).highest_number) <= header(slots).numbers_tried
  claim keeps_references(old slots, slots) and known(slots) == known(old slots)

  highest = Int(header(slots).highest_number)
  for steps in Int(header(slots).numbers_tried) + 1..=max_number {
    number =
      u32(if highest + steps > max_number { highest + steps - max_number } else { highest + steps })
    if find(slots, base_input, number) is none {
      header(edit slots).numbers_tried = u32(steps)
      return number
    }
  }

  numbers_ran_out()
}

fn numbers_ran_out() -> never { panic("there are fewer slots than numbers") }
