import ./support/dtc
import ./support/helpers { applied_as_listed, applied_in_any_order, outline, outline_of, refused }

const car = `/ { seat: seat { }; };`

test "an overlay follows those whose labels and paths it uses, however they're listed" {
  overlays: List<Text> = [
    `&seat { pad: pad { level = <1>; }; };`,
    `&pad { level = <2>; sensor { }; };`,
    `&{/seat/pad/sensor} { reads = <&pad>; }; &pad { level = <3>; };`,
  ]

  expect outline_of(applied_in_any_order(dtc.base(car), overlays)) == outline(`
    / {
      seat { phandle = <1>; pad { level = <3>; phandle = <2>; sensor { reads = <2>; }; }; };
      __symbols__ { seat = "/seat"; pad = "/seat/pad"; };
    };
    `)
}

test "mentioning a node that's been added already doesn't make a cycle" {
  overlays: List<Text> = [
    `&seat { pad { }; };`,
    `&{/seat/pad} { sensor: sensor { }; };`,
    `&seat { pad { reads = <&sensor>; }; };`,
  ]

  expect outline_of(applied_in_any_order(dtc.base(car), overlays))
    == outline_of(applied_as_listed(dtc.base(car), overlays))
}

test "a cycle is reported by one of its members" {
  overlays = [`&a { };`, `&b { a: a { }; };`, `&a { b: b { }; };`]
  expect refused(car, overlays) == "overlay 1 needs &b from an overlay that's waiting for it"
}

test "the overlay that lacks something is blamed, and not those that wait for it" {
  expect refused(car, [`&pad { };`, `&seat { pad: pad { p = <&gone>; }; };`])
    == "overlay 1 uses &gone, which nothing defines"

  expect refused(car, [`&pad { };`, `&{/gone} { pad: pad { }; };`])
    == "overlay 1 targets /gone, which isn't there"
}

test "a node can't be targeted while the overlay that adds it is waiting" {
  expect refused(car, [`&seat { a { }; }; &{/seat/b} { };`, `&seat { b { }; }; &{/seat/a} { };`])
    == "overlay 0 targets /seat/b, which isn't there"
}
