// A bootloader that deletes or shortens something in place fills the gap with `nothing` tokens.

import ../support/by_hand
import ../support/disguise { tokens_of, with_nothings, without_nothings }
import ../support/dtc
import ../support/helpers { applied_to_bytes, outline, outline_of }

// Values grow and shrink, nodes and properties are added, and a label's path has the base's names.
const sample = [
  dtc.base(`/ { v = <1 2 3>; body { seat: seat { level = <4>; }; roof { }; }; can: bus { }; };`),
  dtc.overlay(`&seat { level = <4 4>; heated; pad: pad { links = <&can &pad>; }; };`),
  dtc.overlay(`&{/} { v; w; body { roof { p = <&pad>; }; }; last { }; };`),
]

test "tokens that mean nothing can be before any token of a base or an overlay" {
  expected = applied_to_bytes(sample[0], sample[1..])
  (which, count) = (each(0..sample.size), each(1, 3))
  for place in 0..tokens_of(sample[which]).size {
    var inputs = copy sample[..]
    inputs[which] = with_nothings(sample[which], i => if i == place { count } else { 0 })
    finished = applied_to_bytes(inputs[0], inputs[1..])
    expect without_nothings(finished) == expected
    expect outline_of(finished) == outline_of(expected)
  }
}

test "the base's are kept and take up room, and an overlay's are left out" {
  inputs = sample.map(tree => with_nothings(tree, _ => 1))
  size = applied_to_bytes(sample[0], sample[1..]).size + 4 * tokens_of(sample[0]).size
  expect applied_to_bytes(inputs[0], inputs[1..], size).size == size
  expect applied_to_bytes(inputs[0], inputs[1..], size - 1) fails :no_room(needed)
    and needed == size
}

// Overwrites the words from one offset up to another, as libfdt's fdt_nop_node does.
fn erased(tree: [u8], start: Size, end: Size) -> List<u8> {
  var bytes = copy tree
  for at in start..end by 4 { bytes.store_be32(at, 4) }
  bytes
}

test "a property, a number or a node that was erased in place can be added again" {
  (start, end, expected) = each(
    (64, 80, `/ { model = "rs"; seat { phandle = <7>; }; };`),
    (92, 108, `/ { model = "rs"; seat { phandle = <1>; }; };`),
    (80, 112, `/ { model = "rs"; seat { phandle = <1>; }; };`),
  )

  overlay = dtc.overlay(`&{/} { model = "rs"; seat { phandle = <3>; }; };`)
  finished = applied_to_bytes(erased(by_hand.small_car(), start, end), [overlay])
  expect outline_of(finished) == outline(expected)
}

test "a node that was erased can't be targeted" {
  base = erased(by_hand.small_car(), 80, 112)
  by_number = dtc.base(`/ { f { target = <7>; __overlay__ { }; }; };`)
  expect applied_to_bytes(base, [dtc.overlay(`&{/seat} { };`)]) fails :missing_path(0, _)
  expect applied_to_bytes(base, [by_number]) fails :missing_number(0, 7)
}

test "removing a property leaves the tokens that mean nothing on both sides of it" {
  base = with_nothings(dtc.base(`/ { p; q = <1>; n { }; };`), _ => 1)
  finished = applied_to_bytes(base, [dtc.overlay(`&{/} { q-; p-; };`)], base.size)
  expect outline_of(finished) == outline(`/ { n { }; };`) and finished.size == base.size - 28
}
