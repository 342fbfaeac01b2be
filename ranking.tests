import ./plan
import ./support/dtc

// Returns the positions of the overlays that are ranked, in order, and those of the twins.
fn ranking_of(overlays: [List<u8>]) -> (List<Int>, List<Int>) {
  base = dtc.base(`/ { };`) + [0; 4000]
  given = Inputs { base: plan.open_base(base), overlays: overlays.map(bytes => bytes[..]) }
  var slots = List.filled(20 * (overlays.size + 1), Slot())
  _ = plan.make(edit slots, base, given.overlays)

  var order = List<Int>(), twins = List<Int>()
  for position in 0..overlays.size {
    if at(slots, position) is some(input) { order.push(input.position()) }
    if overlay(slots, overlay_at(position)).is_twin { twins.push(position) }
  }

  (order, twins)
}

// It has no fragments, so it changes nothing.
fn holding(value: Str) -> List<u8> { dtc.base("/ \{ p+ = {value}; };") }

test "the smaller goes first, and then the one with the lower byte where they first differ" {
  overlays =
    ["<0 0>", "<0x80000000>", "<0x7fffffff>", "<0x7f000000>", "[]"].map(value => holding(value))
  expect ranking_of(overlays) == ([4, 3, 2, 1, 0], [])
}

test "a twin is left out, and so is an overlay that has no name that ends in +" {
  plain = dtc.base(`/ { a+b; };`)
  expect ranking_of([plain, holding("<2>"), plain, holding("<1>"), holding("<2>")]) == ([3, 1], [4])
}

test "bytes past the size in the header don't count" {
  expect ranking_of([holding("<2>"), holding("<1>") + [9; 50], holding("<1>") + [7]])
    == ([1, 0], [2])
}
