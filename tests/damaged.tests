import random
import ../support/by_hand
import ../support/disguise
import ../support/dtc
import ../support/helpers { applied_to_bytes, outline_of }
import ./garage

// Damage can leave something that's still a tree, and then the result has to be a sound one.
fn expect_no_harm(inputs: [List<u8>]) {
  finished = applied_to_bytes(inputs[0], inputs[1..], 20_000) catch refusal {
    expect refusal is not (:out_of_scratch | :no_room(_))
    return
  }

  // Applying nothing checks that names and numbers are unique.
  expect applied_to_bytes(finished, [], finished.size) == finished
  expect not outline_of(finished).is_empty()
}

const sample = [
  dtc.base(`/ { body { seat: seat { level = <1>; bus = <&can>; }; }; can: bus { }; };`),
  dtc.overlay(`&pad { level = <3>; }; &{/body/seat/pad} { bus = [01], <&can>; };`),
  dtc.overlay(`&seat { level = <2 2>; pad: pad { links = <&can &pad>; }; };`),
  dtc.overlay(`&seat { bus+ = [01], <&pad>; }; &pad { links+ = &fan; fan: fan { }; };`),
  dtc.overlay(`&fan { gone-; }; &seat { level-; bus-; bus+ = [02]; };`),
]

test "any one byte of a base or an overlay can be wrong" {
  set_time_limit(120s)
  which = each(0..sample.size)
  for at, byte in sample[which] {
    for wrong in [0, 0xff, byte ^ 1, byte ^ 2, byte +% 4, '/', ':'] {
      var inputs = copy sample[..]
      inputs[which][at] = wrong
      expect_no_harm(inputs)
    }
  }
}

test "words can be copied from one place to another" (seed: Int) {
  compiled = garage.make_order(seed, each(garage.Style.all)).compile()
  var rng = random.new(seed)
  for _ in 0..20 {
    var inputs = copy compiled
    edit bytes = inputs[rng.below(compiled.size)]
    for _ in 0..1 + rng.below(3) {
      words = bytes.size / 4
      bytes.copy_items(4 * rng.below(words), 4 * rng.below(words), 4)
    }

    expect_no_harm(inputs)
  }
}

// Most damage to bytes is refused when they're opened. This kind usually gets as far as the plan.
test "whole properties can be moved, repeated, renamed or lost" (seed: Int) {
  compiled = garage.make_order(seed, each(garage.Style.all)).compile()
  var rng = random.new(seed)
  for _ in 0..20 {
    var inputs = copy compiled
    which = rng.below(compiled.size)
    var tokens = disguise.tokens_of(compiled[which])
    (one, other) = (rng.below(tokens.size), rng.below(tokens.size))
    if tokens[one][0] != 3 or tokens[other][0] != 3 { continue }
    match rng.below(4) {
      0 => tokens.swap(one, other)
      1 => tokens.insert(other, copy tokens[one])
      2 => tokens[one][2] = tokens[other][2]
      else => tokens.remove(one)
    }

    names = by_hand.table_of_names(compiled[which])
    inputs[which] = disguise.at_random(by_hand.tree_of(tokens.flatten(), names), edit rng)
    expect_no_harm(inputs)
  }
}

// Where each name is that tells a part of an overlay from the others, as its offset and size.
fn names_of_parts(overlay: [u8]) -> List<(Int, Int)> {
  var found = List<(Int, Int)>(), path = List<Text>(), at = Int(overlay.load_be32(8))
  for token in disguise.tokens_of(overlay) {
    if token[0] == 1 {
      name = overlay[at + 4..].cut(0).0.utf8_lossy()
      is_near_top = path.size == 1 or (path.size == 2 and not path[1].starts_with("__"))
      if is_near_top and name.starts_with("__") { found.push((at + 4, name.size)) }
      path.push(name)
    }

    if token[0] == 2 { _ = path.pop() }
    at += 4 * token.size
  }

  found
}

test "no part of an option is passed over because its name has a bad bit" (seed: Int) {
  compiled = garage.make_order(seed, each(garage.Style.all)).compile()
  var rng = random.new(seed)
  for which, overlay in compiled[1..] {
    for (at, size) in names_of_parts(overlay) {
      var overlays = copy compiled[1..]
      overlays[which][at + rng.below(size)] ^= u8(1 << rng.below(8))
      expect applied_to_bytes(compiled[0], overlays, 20_000) fails :damaged_overlay(blamed, _)
        and blamed == which
    }
  }
}
