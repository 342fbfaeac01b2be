// Ranks the overlays that may extend a property. Within a round, their pieces go in this order,
// which depends only on their bytes.
//
// The ranking is an array that's spread over the overlays' slots, so it takes none of its own.

part proofs/ranking

import ./inputs { Input, Inputs, Span, base_input, overlay_at }
import ./scratch { Overlay, Slot, is_ready, is_sound, known, overlay, stays_sound }

// An overlay with the same bytes as one that's ranked already is marked as its twin, and left out.
internal fn rank(edit slots: [Slot], inputs: Inputs) {
  proved require is_ready(slots, inputs)
  claim stays_sound(old slots, slots)
  claim never panics
  claim any count in 0..=inputs.overlays.size {
    has_ranked(slots, inputs, inputs.overlays.size, count)
  }

  var count = 0
  for position in 0..inputs.overlays.size {
    // The overlays before this position have been dealt with.
    invariant stays_sound(old slots, slots) and has_ranked(slots, inputs, position, count)

    if add(edit slots, inputs, position, count) { count += 1 }
  }
}

// Returns whether the overlay at this position was put in the ranking.
fn add(edit slots: [Slot], inputs: Inputs, position: Size, count: Size) -> Bool {
  proved require is_ready(slots, inputs), position < inputs.overlays.size
  proved require has_ranked(slots, inputs, position, count)
  claim stays_sound(old slots, slots)
  claim has_ranked(slots, inputs, position + 1, if result { count + 1 } else { count })
  claim never panics

  input = overlay_at(position)
  may_extend = overlay(slots, input).may_extend
  found = if may_extend { place_for(slots, inputs, input, count) } else { none }
  note_whether_twin(edit slots, input, is_twin: may_extend and found is none)
  add_empty_place(edit slots, input)
  place = found else {
    proof one_more_is_left_out(old slots, slots, inputs, position, count)
    return false
  }

  insert(edit slots, input, place, count)
  proof one_more_is_ranked(old slots, slots, inputs, position, count, place)
  true
}

fn note_whether_twin(edit slots: [Slot], input: Input, is_twin: Bool) {
  proved require is_sound(slots), known(slots).has_overlay(input)
  claim stays_sound(old slots, slots)
  claim noted(slots, Int(input)) == Overlay { ..noted(old slots, Int(input)), is_twin }
  claim every other in 1..Int(input) { noted(slots, other) == noted(old slots, other) }

  overlay(edit slots, input).is_twin = is_twin
}

// Gives the ranking one more place, which is in this overlay's slot.
fn add_empty_place(edit slots: [Slot], input: Input) {
  proved require is_sound(slots), known(slots).has_overlay(input)
  claim stays_sound(old slots, slots)
  claim noted(slots, Int(input)) == Overlay { ..noted(old slots, Int(input)), ranked: base_input }
  claim every other in 1..Int(input) { noted(slots, other) == noted(old slots, other) }

  overlay(edit slots, input).ranked = base_input
}

// The ranking has `count` of the first overlays, in order, and none is marked as a twin. Each of
// those first ones that may extend is in it, or else is marked as the twin of one that is.
spec fn has_ranked(slots: [Slot], inputs: Inputs, first: Int, count: Int) -> Bool {
  0 <= count <= first
    and (every place in 0..count {
      0 < ranked(slots, place) <= first and not noted(slots, ranked(slots, place)).is_twin
    })
    and (every place in count..first { ranked(slots, place) == 0 })
    and (every place in 1..count {
      precedes(
        text_of(slots, inputs, ranked(slots, place - 1)),
        text_of(slots, inputs, ranked(slots, place)),
      )
    })
    and (every input in 1..first + 1 {
      not noted(slots, input).may_extend
        or any place in 0..count { stands_for(slots, inputs, ranked(slots, place), input) }
    })
}

spec fn stands_for(slots: [Slot], inputs: Inputs, one: Int, input: Int) -> Bool {
  one == input
    or (noted(slots, input).is_twin
      and text_of(slots, inputs, one) == text_of(slots, inputs, input))
}

// It's smaller, or else has the lower byte where they first differ.
spec fn precedes(one: [u8], other: [u8]) -> Bool {
  opaque

  if one.size != other.size { return one.size < other.size }
  any i in 0..one.size { one[..i] == other[..i] and one[i] < other[i] }
}

spec fn noted(slots: [Slot], input: Int) -> Overlay {
  if scratch.item_at(slots, input) is :overlay(found) { found } else { Overlay {} }
}

spec fn ranked(slots: [Slot], place: Int) -> Int { Int(noted(slots, place + 1).ranked) }

spec fn text_of(slots: [Slot], inputs: Inputs, input: Int) -> [u8] {
  inputs.overlays.get(input - 1)?.slice(0, noted(slots, input).size) else []
}

// Returns the overlay at a place in the ranking, counting from 0, or none past its end.
internal fn at(slots: [Slot], place: Size) -> Input? {
  proved require is_sound(slots), place + 1 < known(slots).sources.sizes.size
  claim if result is some(input) { known(slots).has_overlay(input) }

  input = overlay(slots, overlay_at(place)).ranked
  if input == base_input { none } else { input }
}

// Returns where an overlay goes among the `count` that are ranked, or none if its twin is there.
fn place_for(slots: [Slot], inputs: Inputs, input: Input, count: Size) -> Size? {
  spec text = text_of(slots, inputs, Int(input))

  proved require is_ready(slots, inputs), known(slots).has_overlay(input), count < Int(input)
  proved require every place in 0..count { ranked(slots, place) > 0 }
  claim never panics
  claim if result is some(place) {
    belongs_at(slots, inputs, Int(input), place, count)
  } else {
    any place in 0..count { text_of(slots, inputs, ranked(slots, place)) == text }
  }

  bytes = bytes_of(slots, inputs, input)
  var low = 0, high = count
  while low < high {
    invariant 0 <= low <= high <= count
    invariant low == 0 or precedes(text_of(slots, inputs, ranked(slots, low - 1)), text)
    invariant high == count or precedes(text, text_of(slots, inputs, ranked(slots, high)))
    decreases high - low

    middle = (low + high) / 2
    other = bytes_of(slots, inputs, overlay(slots, overlay_at(middle)).ranked)
    if bytes == other { return none }
    if goes_before(bytes, other) { high = middle } else { low = middle + 1 }
  }

  low
}

spec fn belongs_at(slots: [Slot], inputs: Inputs, input: Int, place: Int, count: Int) -> Bool {
  text = text_of(slots, inputs, input)
  0 <= place <= count
    and (place == 0 or precedes(text_of(slots, inputs, ranked(slots, place - 1)), text))
    and (place == count or precedes(text, text_of(slots, inputs, ranked(slots, place))))
}

fn goes_before(one: [u8], other: [u8]) -> Bool {
  proved require one != other
  claim if result { precedes(one, other) } else { precedes(other, one) }

  if one.size != other.size { return one.size < other.size }
  same = one.common_prefix(other).size
  one[same] < other[same]
}

fn insert(edit slots: [Slot], input: Input, place: Size, count: Size) {
  proved require is_sound(slots), known(slots).has_overlay(input), place <= count < Int(input)
  claim stays_sound(old slots, slots) and only_ranks(old slots, slots)
  claim never panics
  claim every other in 0..Int(input) {
    ranked(slots, other)
      == if other == place {
        Int(input)
      } else {
        ranked(old slots, if place < other <= count { other - 1 } else { other })
      }
  }

  for later in reverse place..count {
    invariant stays_sound(old slots, slots) and only_ranks(old slots, slots)
    invariant every other in 0..Int(input) {
      ranked(slots, other)
        == ranked(old slots, if later < other <= count { other - 1 } else { other })
    }

    moved = overlay(slots, overlay_at(later)).ranked
    overlay(edit slots, overlay_at(later + 1)).ranked = moved
  }

  overlay(edit slots, overlay_at(place)).ranked = input
}

spec fn only_ranks(before: [Slot], after: [Slot]) -> Bool {
  every input in 1..known(before).sources.sizes.size {
    noted(after, input) == Overlay { ..noted(before, input), ranked: noted(after, input).ranked }
  }
}

// Whatever follows the size in its header is no part of an overlay.
fn bytes_of(slots: [Slot], inputs: Inputs, input: Input) -> [u8] {
  from inputs
  proved require is_ready(slots, inputs), known(slots).has_overlay(input)
  claim result == text_of(slots, inputs, Int(input))

  inputs.bytes(Span { input, at: 0, size: overlay(slots, input).size })
}
