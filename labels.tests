import ./damage { Damage, Problem }
import ./support/by_hand { every_order, rearranged }
import ./support/dtc
import ./support/helpers {
  applied, applied_raw, applied_to_bytes, outline, outline_of, problem_in_raw, refused,
}

const car = `/ { body { seat: seat { }; }; can: bus { }; };`
const heated = `&seat { pad: heater { links = <&can 1 &pad &can>; }; };`

test "outside labels are connected, and the overlay's own are added with their new paths" {
  expect applied(car, [heated]) == outline(`
    / {
      body { seat { phandle = <1>; heater { links = <2 1 3 2>; phandle = <3>; }; }; };
      bus { phandle = <2>; };
      __symbols__ { seat = "/body/seat"; can = "/bus"; pad = "/body/seat/heater"; };
    };
    `)
}

test "an overlay can use the labels that another adds, in the same call or a later one" {
  memory = `&can { watches = <&pad>; };`
  first = applied_to_bytes(dtc.base(car), [dtc.overlay(heated)])
  expect outline_of(applied_to_bytes(first, [dtc.overlay(memory)]))
    == applied(car, [heated, memory])
  expect applied(car, [heated, memory]).contains("watches = [00000003]")
}

test "a missing label is refused, even after other overlays that are fine" {
  expect refused(car, [heated, `&can { p = <&roof>; };`])
    == "overlay 1 uses &roof, which nothing defines"
  expect refused(`/ { };`, [heated]) == "overlay 0 uses &seat, which nothing defines"
}

test "a label can be repeated on its node, but can't move" {
  expect applied(car, [`&{/} { can: bus { }; };`]) == outline(car)
  expect refused(car, [`&seat { can: bus { }; };`]) == "overlay 0 puts &can on a second node"
  expect refused(car, [heated, `&can { pad: pad { }; };`]) == "overlay 1 puts &pad on a second node"

  direct = each(`&{/__symbols__} { can = "/body"; };`, `&{/} { __symbols__ { can = "/body"; }; };`)
  expect applied(car, [direct]) fails :damaged_overlay(0, Damage { problem: :edits_labels, .. })
}

test "a path has the names of nodes that have shifted, before or after the labels" {
  base = dtc.base(`/ { p; a { q = <1 2 3>; }; __symbols__ { }; b { c { }; }; };`)
  overlay = dtc.overlay(`&{/} { p = <1>; x: a { q; }; b { r; c { y: d { }; }; }; };`)
  finished = applied_to_bytes(rearranged(base, every_order[each(0..6)], 8), [overlay])
  expect outline_of(finished) == outline(`
    / {
      p = <1>;
      a { q; phandle = <1>; };
      __symbols__ { x = "/a"; y = "/b/c/d"; };
      b { r; c { d { phandle = <2>; }; }; };
    };
    `)
}

test "a label on a fragment's body goes to its target, and one on the fragment is left out" {
  overlay = `
    / {
      f { target-path = "/"; __overlay__ { }; };
      __symbols__ { top = "/f/__overlay__"; own = "/f"; };
    };
    `

  expect applied_raw(`/ { };`, overlay) == outline(`/ { __symbols__ { top = "/"; }; };`)
}

test "a labeled node that has no number gets one when it's referred to" {
  expect applied(`/ { a { }; __symbols__ { a = "/a"; }; };`, [`&a { p = <&a>; };`])
    == outline(`/ { a { p = <1>; phandle = <1>; }; __symbols__ { a = "/a"; }; };`)
}

test "a label that leads nowhere is refused" {
  symbols = "__symbols__ \{ a = {each(`"/gone"`, `"gone"`, `<1>`)}; };"
  expect problem_in_raw(car, "/ \{ {symbols} };") == :bad_label
  expect applied("/ \{ {symbols} };", [`&{/} { gone { }; };`, `&a { };`]) fails :damaged_base(
    Damage { problem: :bad_label, .. }
  )
}

fn problem_in_fixup(value: Str) -> Problem? {
  fragment = `f { target-path = "/"; __overlay__ { p = <0 0>; }; };`
  problem_in_raw(car, "/ \{ {fragment} __fixups__ \{ can = {value}; }; };")
}

test problem_in_fixup {
  `"/f/__overlay__:p:4"`                       => none
  `"/f/__overlay__:p:5"`                       => :bad_reference
  `"/f/__overlay__:p:4294967295"`              => :bad_reference
  `"/f/__overlay__:p:4294967296"`              => :bad_reference
  `"/f/__overlay__:p:-4"`                      => :bad_reference
  `"/f/__overlay__:p:"`                        => :bad_reference
  `"/f/__overlay__:p"`                         => :bad_reference
  `"/f/__overlay__:q:0"`                       => :bad_reference
  `"/g:p:0"`                                   => :bad_reference
  `"/f/__overlay__:p:0", "/f/__overlay__:p:2"` => :bad_reference
  `[]`                                         => :bad_reference
}
