import ./damage { Damage }
import ./support/dtc
import ./tree as trees

const car = dtc.base(`/ { body { seat { size = <4>; side = "left"; }; roof { }; }; seat { }; };`)

fn index_base(edit slots: [Slot], inputs: Inputs, expected_keys: Size = 20) -> NodeId {
  scratch.start(edit slots, inputs, expected_keys)
  add_input(edit slots, inputs, base_input, inputs.base)
}

// With one bucket, every key collides.
test "nodes and properties are found by name" {
  inputs = Inputs { base: trees.open(car), overlays: [] }
  var slots = [Slot(); 20]
  root = index_base(edit slots, inputs, each(0, 20))
  seat = try at_path(slots, inputs, root, "/body/seat")
  expect at_path(slots, inputs, root, "/seat") is some(other) and other != seat
  expect at_path(slots, inputs, root, "/roof") is none

  list_base_properties(edit slots, inputs, seat)
  list_base_properties(edit slots, inputs, seat)
  side = try find_property(slots, inputs, seat, "side")
  expect inputs.bytes(property(slots, side).value) == "left\0"
  expect find_property(slots, inputs, root, "side") is none
}

test "nodes are listed parents first, without leaving the top one" {
  inputs = Inputs { base: trees.open(car), overlays: [] }
  var slots = [Slot(); 20], names = List<Text>()
  root = index_base(edit slots, inputs)
  body = try at_path(slots, inputs, root, "/body")
  var id = body
  while id != no_node {
    names.push(inputs.bytes(node(slots, id).name).utf8_lossy())
    id = next_below(slots, body, id)
  }

  expect names == ["body", "seat", "roof"]
}

test "the base takes a slot for each node, and one for the header" {
  inputs = Inputs { base: trees.open(car), overlays: [] }
  var slots = [Slot(); 6]
  expect index_base(edit slots, inputs) succeeds
  expect index_base(edit slots[..each(0..6)], inputs) fails :out_of_scratch
}

test "siblings of one name are refused, since a path couldn't tell them apart" {
  ambiguous = dtc.base(`/ { a { }; a { }; };`)
  var slots = [Slot(); 20]
  expect index_base(edit slots, Inputs {
    base: trees.open(ambiguous),
    overlays: [],
  }) fails :damaged_base(Damage { problem: :duplicate_name, at: 80 })
}
