// Ranks the overlays that may extend a property. Within a round, their pieces go in this order,
// which depends only on their bytes.
//
// The ranking is an array that's spread over the overlays' slots, so it takes none of its own.

import ./inputs { Input, Inputs, Span, base_input, overlay_at }
import ./scratch { Slot, is_ready, known, overlay, stays_sound }

// An overlay with the same bytes as one that's ranked already is marked as its twin, and left out.
internal fn rank(edit slots: [Slot], inputs: Inputs) {
  proved require is_ready(slots, inputs)
  claim stays_sound(old slots, slots)
  claim never panics

  var count = 0
  for position in 0..inputs.overlays.size {
    invariant stays_sound(old slots, slots) and 0 <= count <= position

    input = overlay_at(position)
    if not overlay(slots, input).may_extend { continue }
    if place_for(slots, inputs, bytes_of(slots, inputs, input), count) is some(place) {
      insert(edit slots, input, place, count)
      count += 1
    } else {
      overlay(edit slots, input).is_twin = true
    }
  }
}

// Returns the overlay at a place in the ranking, counting from 0, or none past its end.
internal fn at(slots: [Slot], place: Size) -> Input? {
  proved require scratch.is_sound(slots), place + 1 < known(slots).sources.sizes.size
  claim if result is some(input) { known(slots).has_overlay(input) }

  if ranked(slots, place) == base_input { none } else { ranked(slots, place) }
}

// Returns where these bytes go among the `count` that are ranked, or none if they're there already.
fn place_for(slots: [Slot], inputs: Inputs, bytes: [u8], count: Size) -> Size? {
  var low = 0, high = count
  while low < high {
    middle = (low + high) / 2
    other = bytes_of(slots, inputs, ranked(slots, middle))
    if bytes == other { return none }
    if goes_before(bytes, other) { high = middle } else { low = middle + 1 }
  }

  low
}

fn goes_before(one: [u8], other: [u8]) -> Bool {
  if one.size != other.size { one.size < other.size } else { one < other }
}

fn insert(edit slots: [Slot], input: Input, place: Size, count: Size) {
  for later in reverse place..count {
    moved = ranked(slots, later)
    overlay(edit slots, overlay_at(later + 1)).ranked = moved
  }

  overlay(edit slots, overlay_at(place)).ranked = input
}

fn ranked(slots: [Slot], place: Size) -> Input { overlay(slots, overlay_at(place)).ranked }

// Whatever follows the size in its header is no part of an overlay.
fn bytes_of(slots: [Slot], inputs: Inputs, input: Input) -> [u8] {
  from inputs

  inputs.bytes(Span { input, at: 0, size: overlay(slots, input).size })
}
