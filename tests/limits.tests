// Limits that can surprise an option's author, which README.md lists.

import devicetree
import ../support/by_hand
import ../support/dtc
import ../support/helpers { applied_in_any_order, applied_to_bytes }

const source = `/ { can: can@1000 { }; seat: seat { manual; }; gw: gateway { names = "door"; }; };`
const car = dtc.base(source)

fn value_at(finished: [u8], path: Str, name: Str) -> List<u8>? {
  devicetree.open(finished).at_path(path)?.property(name)?.value
}

fn children_at(finished: [u8], path: Str) -> List<Text> {
  node = devicetree.open(finished).at_path(path) else panic("{path} is missing")
  node.children().map(child => copy child.name)
}

test "two options' nodes of one name and parent become one node" {
  finished = applied_in_any_order(car, [
    `&can { tow: ecu@20 { load = <750>; }; };`,
    `&can { cam: ecu@20 { pixels = <9>; }; };`,
  ])

  expect children_at(finished, "/can@1000") == ["ecu@20"]
  for (name, number) in [("load", u32(750)), ("pixels", u32(9)), ("phandle", u32(4))] {
    expect value_at(finished, "/can@1000/ecu@20", name) == by_hand.words([number])
  }

  tree = devicetree.open(finished)
  expect tree.labeled("tow")?.number() == 4 and tree.labeled("cam")?.number() == 4
}

test "a node that's written without its address is a different node" {
  finished = applied_in_any_order(car, [`&{/} { can { status = "okay"; }; };`])
  expect value_at(finished, "/can", "status") == concat(["okay\0"])
  expect value_at(finished, "/can@1000", "status") is none
  expect applied_in_any_order(car, [`&{/can} { status = "okay"; };`]) fails refusal
    and "{refusal}" == "overlay 0 targets /can, which isn't there"
}

test "options share even the labels that they only use for themselves" {
  sources: List<Text> = [`&can { pins: a { }; };`, `&seat { pins: b { }; };`]
  expect applied_in_any_order(car, sources) fails :label_taken(1, label) and "{label}" == "pins"
}

test "a reference that's written as a plain number isn't renumbered" {
  finished = applied_in_any_order(car, [`&can { tow { phandle = <2>; }; }; &gw { hitch = <2>; };`])
  tree = devicetree.open(finished)
  expect tree.numbered(try tree.labeled("gw")?.property("hitch")?.cell(0))?.name == "seat"
}

test "targeting a shared parent hides a conflict, and writing that parent doesn't" {
  heated = `&{/} { options { a { }; }; }; &seat { heated; };`
  finished = applied_in_any_order(car, [heated, `&{/options} { b { }; }; &seat { heated-; };`])
  expect children_at(finished, "/options") == ["a", "b"]
  expect value_at(finished, "/seat", "heated") is none

  unrelated = `&{/} { options { b { }; }; }; &seat { heated-; };`
  expect applied_in_any_order(car, [heated, unrelated]) fails :conflict(0, 1, place)
    and "{place}" == "/seat:heated"
}

test "options in separate calls don't conflict" {
  (low, high) = (`&seat { level = <1>; };`, `&seat { level = <2>; };`)
  expect applied_in_any_order(car, [low, high]) fails :conflict(0, 1, place)
    and "{place}" == "/seat:level"

  finished = applied_in_any_order(applied_in_any_order(car, [low]), [high])
  expect value_at(finished, "/seat", "level") == by_hand.words([2])
}

test "twins are told by their bytes alone" {
  option = dtc.overlay(`&gw { loads+ = <5>; };`)
  expect value_at(applied_to_bytes(car, [option, option]), "/gateway", "loads")
    == by_hand.words([5])

  padded = by_hand.with_word(option + [0; 4], 4, u32(option.size + 4))
  overlays: List<List<u8>> = each([option, padded], [padded, option])
  expect value_at(applied_to_bytes(car, overlays), "/gateway", "loads") == by_hand.words([5, 5])
}
