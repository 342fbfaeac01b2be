import ./support/by_hand { every_order, rearranged }
import ./support/dtc
import ./support/helpers { applied, applied_to_bytes, outline, refused }

const car = `/ { body { seat { side = "left"; level = <1>; }; }; bus { }; };`

test "an overlay sets properties and adds nodes, and leaves the rest alone" {
  heated =
    `&{/body} { seat { level = <2 3>; heated; pad { watts = <60>; }; }; }; &{/} { v = "2"; };`
  expect applied(car, [heated]) == outline(`
    / {
      v = "2";
      body { seat { side = "left"; level = <2 3>; heated; pad { watts = <60>; }; }; };
      bus { };
    };
    `)
}

test "the bytes are those that were worked out by hand" {
  base = by_hand.tree_of([1, 0, 3, 5, 0, 0x6261_7365, 0, 2, 9], "model\0")
  overlay = dtc.overlay(`&{/} { model = "gt"; seat { size = <7>; }; };`)
  tokens: List<u32> = [1, 0, 3, 3, 0, 0x6774_0000, 1, 0x7365_6174, 0, 3, 4, 6, 7, 2, 2, 9]
  expect applied_to_bytes(base, [overlay]) == by_hand.tree_of(tokens, "model\0size\0")
}

test "no overlays, or an empty one, change nothing" {
  expect applied_to_bytes(dtc.base(car), []) == dtc.base(car)
  expect applied_to_bytes(dtc.base(car), [dtc.overlay("")]) == dtc.base(car)
}

test "a later fragment can target what an earlier one added, and override it" {
  expect applied(`/ { };`, [`&{/} { a { p = <1>; }; }; &{/a} { p = <2>; b { }; };`])
    == outline(`/ { a { p = <2>; b { }; }; };`)
}

test "a target has to be there" {
  expect refused(car, [`&{/bus} { p; };`, `&{/body/roof} { p; };`])
    == "overlay 1 targets /body/roof, which isn't there"

  expect refused(car, ["&\{/{"x".repeat(200)}y} \{ };"])
    == "overlay 0 targets …{"x".repeat(119)}y, which isn't there"
}

test "the finished tree fits in a buffer of its own size, and in no smaller one" {
  base = dtc.base(car)
  overlays = [dtc.overlay(`&{/bus} { speed = <500>; node { }; };`)]
  finished = applied_to_bytes(base, overlays)
  expect applied_to_bytes(base, overlays, finished.size) == finished
  for room in base.size..finished.size {
    expect applied_to_bytes(base, overlays, room) fails :no_room(needed) and needed == finished.size
  }
}

test "a base's gaps count as room, and its reservations and boot CPU are kept" {
  base = by_hand.with_word(dtc.base(car), 28, 3)
  overlays = [dtc.overlay(`&{/body/seat} { side; heated; };`)]
  spread = rearranged(base, every_order[each(0..6)], 16)
  finished = applied_to_bytes(spread, overlays, spread.size)
  expect finished == rearranged(applied_to_bytes(base, overlays), every_order[0], 0)
  expect finished.be32(28) == 3
}

test "with too few slots nothing changes, and slots can be used again" {
  base = dtc.base(car)
  compiled = [dtc.overlay(`&pad { p = <&pad>; };`), dtc.overlay(`&{/bus} { pad: pad { }; };`)]
  overlays = compiled.map(bytes => bytes[..])
  expected = applied_to_bytes(base, compiled)
  var slots = [Slot(); 100], has_fitted = false
  for count in 0..=slots_needed(base, overlays) {
    var buffer = base + [0; 200]
    size = apply(edit buffer, overlays, edit slots[..count]) catch :out_of_scratch {
      expect not has_fitted and buffer == base + [0; 200]
      continue
    }

    has_fitted = true
    expect buffer[..size] == expected
  }

  expect has_fitted
}

test "a refusal says which input is damaged" {
  base = dtc.base(car)
  sound = dtc.overlay(`&{/} { p; };`)
  expect applied_to_bytes(base[4..], [sound]) fails :damaged_base(Damage {
    problem: :not_a_tree,
    ..,
  })

  expect applied_to_bytes(base, [sound, copy sound[..50]]) fails :damaged_overlay(1, Damage {
    problem: :truncated,
    at: 50,
  })

  expect refused(car, [`&{/} { p; p; };`]).starts_with("overlay 0 is damaged: two children or two")
}
