import devicetree { Node, Refusal }
import random
import ../support/by_hand { table_of_names }
import ../support/disguise
import ../support/helpers { applied_to_bytes }
import ../support/source
import ./garage { Order }
import ./model { Car, number_names }

const room = 20_000

test "made-up orders come out as the plain version says" (seed: Int) {
  _ = compare(garage.make_order(seed, each(garage.Style.all)))
}

test "so do a thousand fixed ones, which have every outcome" {
  set_time_limit(120s)
  var counts = Map<Text, Int>()
  style = each(garage.Style.all)
  for seed in 0..1000 { counts.increment(compare(garage.make_order(seed, style))) }

  expect counts["finished"] > 400
  for name in ["conflict", "label_taken", "missing_label", "missing_path", "cycle"] {
    expect counts[name] > 10
  }
}

test "so do those whose bytes aren't as dtc leaves them" (seed: Int) {
  order = garage.make_order(seed, each(garage.Style.all))
  var rng = random.new(seed)
  for _ in 0..4 {
    _ = compare_bytes(order, order.compile().map(bytes => disguise.at_random(bytes, edit rng)))
  }
}

// Made-up orders seldom have three overlays that meet in just the way that tells two rules apart.
test "so does every way for two overlays to disagree about a node, with a third beside them" {
  set_time_limit(120s)
  for first in garage.ways_to_reach_a_node("p = [01];") {
    for second in garage.ways_to_reach_a_node("p = [02];") {
      for third in Set.of(garage.ways_to_reach_a_node("")) {
        _ = compare(Order { base: `/ { };`, overlays: [first, second, third] })
      }
    }
  }
}

test "so does every way for two overlays to set, extend and remove a property, related or not" {
  set_time_limit(120s)
  base: Text = each(`/ { p = [09]; };`, `/ { };`)
  (opening, other_opening) = each(("", ""), ("", `&{/} { };`), (`&{/} { l: n { }; };`, `&l { };`))
  for first in garage.ways_to_write_a_list() {
    for second in garage.ways_to_write_a_list() {
      for third in ["", `&{/} { p = [01]; };`, `&{/} { p+ = [03]; };`, `&{/} { p-; };`] {
        overlays: List<Text> = [other_opening + second, third, opening + first]
        _ = compare(Order { base, overlays })
      }
    }
  }
}

test "so does every way for two overlays to set and remove a number's names, related or not" {
  set_time_limit(120s)
  had = each("", "phandle = <1>;", "linux,phandle = <1>;", "phandle = <1>; linux,phandle = <1>;")
  (opening, other_opening) = each(("", ""), (`&{/} { l: m { }; };`, `&l { };`))
  (piece, other_piece) = (each("", `&{/} { p+; };`), each("", `&{/} { p+; };`))
  for first in garage.ways_to_write_a_number() {
    for second in garage.ways_to_write_a_number() {
      overlays: List<Text> = [other_opening + second + other_piece, opening + first + piece]
      _ = compare(Order { base: "/ \{ n \{ {had} }; };", overlays })
    }
  }
}

test "the order of the list changes neither whether it works nor what's described" (seed: Int) {
  order = garage.make_order(seed, each(garage.Style.all))
  backward = Order { ..order, overlays: order.overlays.reversed() }.compile()
  match expected_of(order, order.compile()[1..]) {
    :finished(car) => expect_same(applied_to_bytes(backward[0], backward[1..], room), car)
    :refused(_) => expect applied_to_bytes(backward[0], backward[1..], room) fails
  }
}

fn expected_of(order: Order, compiled: [List<u8>]) -> model.Outcome {
  overlays = order.overlays.map(text => copy source.parse_overlay(text).fragments)
  model.apply(source.parse_base(order.base), overlays, compiled)
}

// Returns the name of the outcome.
fn compare(order: Order) -> Text { compare_bytes(order, order.compile()) }

fn compare_bytes(order: Order, inputs: [List<u8>]) -> Text {
  (base, overlays) = (inputs[0], inputs[1..])
  expected = expected_of(order, overlays)
  finished = applied_to_bytes(base, overlays, room) catch refusal {
    expect expected is :refused(reasons) and reasons.has(reason_for(refusal))
    return refusal.name
  }

  :finished(car) = expected else panic("it should have been refused")
  expect_same(finished, car)

  now = nodes_of(finished)
  for path, node in nodes_of(base) {
    for name in number_names {
      if node.get(name) is some(number) and car.nodes[path].has(name) {
        expect now[path][name] == number
      }
    }
  }

  expect_no_waste(base, finished)
  expect applied_to_bytes(base, overlays, max(base.size, finished.size)) == finished
  if finished.size > base.size {
    expect applied_to_bytes(base, overlays, finished.size - 1) fails :no_room(needed)
      and needed == finished.size
  }

  "finished"
}

// The base's table of names is still whole, and each name after it is new and is in use.
fn expect_no_waste(base: [u8], finished: [u8]) {
  had = table_of_names(base)
  added = table_of_names(finished).strip_prefix(had) else panic("the base's names have changed")
  var unplaced = Set.of(nodes_of(finished).values().flat_map(properties => properties.keys()))
  for name in had.utf8_lossy().split('\0') { _ = unplaced.swap_remove(name) }
  for name in added.utf8_lossy().split('\0') {
    expect name.is_empty() or unplaced.swap_remove(name)
  }
}

fn reason_for(refusal: Refusal) -> Text {
  match refusal {
    :conflict(first, second, place) => "conflict {first} {second} {place}"
    :label_taken(overlay, label) | :missing_label(overlay, label) | :cycle(overlay, label) =>
      "{refusal.name} {overlay} {label}"
    :missing_path(overlay, _) => "missing_path {overlay}"
    :damaged_overlay(overlay, damage) if damage.problem is :edits_number => "loses_number {overlay}"
    else => "{refusal}"
  }
}

// Each reference has to be the number of the node that was meant, and of no other.
fn expect_same(bytes: [u8], car: Car) {
  var nodes = nodes_of(bytes), numbers = Map<Text, List<u8>>()
  symbols = nodes.swap_remove("/__symbols__") else Map()
  expect symbols == Map.of_pairs(
    car.labels.map(
      (label, path) => (copy label, concat([if path == "" { "/" } else { path }, "\0"]))
    )
  )

  for path, properties in nodes {
    for name in number_names {
      number = properties.get(name) else continue
      expect numbers.get_or_insert(path, number) == number
    }
  }

  expect Set.of(numbers.values()).size == numbers.size
  expect Set.of(numbers.keys()) == Set.of(car.labels.values()).union(car.numbered)

  var expected = Map<Text, Map<Text, List<u8>>>()
  for path, properties in car.nodes {
    expected[path] = Map()
    for name, value in properties {
      expected[path][name] = value.flat_map(element => match element {
        :byte(byte) => [byte]
        :reference(target) => numbers[target]
      })
    }
  }

  expect nodes == expected
}

fn nodes_of(bytes: [u8]) -> Map<Text, Map<Text, List<u8>>> {
  var nodes = Map<Text, Map<Text, List<u8>>>()
  collect(devicetree.open(bytes).root(), "", edit nodes)
  nodes
}

fn collect(node: Node, path: Str, edit nodes: Map<Text, Map<Text, List<u8>>>) {
  expect not nodes.has(path)
  nodes[path] = Map()
  for property in node.properties() {
    expect not nodes[path].has(property.name())
    nodes[path][property.name()] = copy property.value
  }

  for child in node.children() { collect(child, "{path}/{child.name}", edit nodes) }
}
