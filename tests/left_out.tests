// The parts of an overlay that are outside its fragments' bodies.

import devicetree
import ../support/dtc
import ../support/helpers {
  applied_as_listed, applied_in_any_order, applied_to_bytes, in_any_order,
}

const source = `/ { can: can@1000 { }; seat: seat { manual; }; gw: gateway { names = "door"; }; };`
const car = dtc.base(source)
const wake = dtc.overlay(`&can { tow: tow { }; }; &gw { wake = <&tow>; };`)

// Changes the last byte of the first place that has this text.
fn misspelled(take overlay: List<u8>, text: Str, last: u8) -> List<u8> {
  at = overlay.find_bytes(text) else panic("{text} is missing")
  overlay[at + text.size - 1] = last
  overlay
}

fn expect_outside(overlay: List<u8>, name: Str) {
  at = overlay.find_bytes("{name}\0") else panic("{name} is missing")
  expect applied_to_bytes(car, [overlay]) fails refusal
    and "{refusal}" == "overlay 0 is damaged: a node is outside every fragment (at byte {at})"
}

test "an option's reference leads to its own node" {
  finished = applied_to_bytes(car, [wake])
  tree = devicetree.open(finished)
  expect tree.numbered(try tree.labeled("gw")?.property("wake")?.cell(0))?.name == "tow"
}

test "but it's refused if its list of references or labels is misnamed" {
  stem = each("__local_fixup", "__fixup", "__symbol")
  expect_outside(misspelled(wake, "{stem}s", 'r'), "{stem}r__")
}

test "so is an option with a misnamed body" {
  overlay = each(dtc.overlay(`&{/seat} { manual-; }; &{/seat} { power; };`), wake)
  expect_outside(misspelled(overlay, "__overlay", 'x'), "fragment@0")
}

test "and a plain tree" {
  expect_outside(dtc.overlay(`/ { seat { manual-; }; };`), "seat")
  expect_outside(car, "can@1000")
}

test "an overlay needn't have a fragment" {
  overlay: Text = each(`/ { };`, `/ { compatible = "car"; __overrides__ { }; };`)
  expect applied_in_any_order(car, [overlay]) == car
}

test "a child of the root is accepted just if it's a fragment or has one of the four names" {
  own_names = ["__symbols__", "__fixups__", "__local_fixups__", "__overrides__"]
  for name in own_names {
    expect applied_in_any_order(car, ["/ \{ {name} \{ }; };"]) == car
  }

  name = each("f", "__overlay__", "__dormant__", "__symbols__@1", "__overrides")
  (inside, is_fragment) = each(
    (`__overlay__ { };`, true),
    (`__dormant__ { x; };`, true),
    (`a { }; __dormant__ { x; }; __overlay__ { };`, true),
    ("", false),
    (`__overlay__; __dormant__;`, false),
    (`__overlay__@1 { }; __overrides__ { };`, false),
    (`a { __overlay__ { }; __dormant__ { }; };`, false),
  )

  var children: List<Text> = [`g { __dormant__ { }; };`, `h { __dormant__ { }; };`]
  children.insert(each(0..3), "{name} \{ target-path = \"/\"; {inside} };")
  overlay = "/ \{ {children.join(" ")} };"
  if is_fragment {
    expect applied_in_any_order(car, [overlay]) == car
  } else {
    expect applied_in_any_order(car, [overlay]) fails :damaged_overlay(0, damage)
      and damage.problem is :outside_fragment
  }
}

const tow = `&can { tow: tow { }; }; &seat { level = <1>; };`
const level_two = `&seat { level = <2>; };`
const switched_off = `/ { fragment@9 { target = <&tow>; __dormant__ { x; }; }; };`

fn level_with(sources: [Text]) -> u32? {
  finished = applied_in_any_order(car, sources)
  devicetree.open(finished).labeled("seat")?.property("level")?.cell(0)
}

test "a label that's only used in a part that's left out isn't needed, and hides no conflict" {
  off = level_two + each(switched_off, `/ { x = <&tow>; };`)
  expect level_with([tow, off]) fails :conflict(0, 1, place) and "{place}" == "/seat:level"
  expect level_with([off]) == 2
}

test "but it's built on if a fragment that's switched on uses it too" {
  on = level_two + switched_off + `&tow { };`
  expect level_with([tow, on]) == 2
  expect level_with([on]) fails :missing_label(0, label) and "{label}" == "tow"
}

test "a switched-off fragment changes nothing, but its fixups have to be well formed" {
  overlay =
    dtc.overlay(`/ { fragment@0 { target = <&nowhere>; __dormant__ { x = <&nowhere>; }; }; };`)
  expect applied_to_bytes(car, [overlay]) == car
  expect applied_to_bytes(car, [misspelled(overlay, ":x:0", '4')]) fails :damaged_overlay(0, damage)
    and damage.problem is :bad_reference
}

test "a label in a switched-off fragment isn't added" {
  off = `/ { f { target-path = "/"; __dormant__ { tow: tow { }; }; }; };`
  expect applied_in_any_order(car, [off]) == car

  listed = in_any_order([off, `&tow { };`])
  user = try listed.find(`&tow { };`)
  expect applied_as_listed(car, listed) fails refusal
    and "{refusal}" == "overlay {user} uses &tow, which nothing defines"
}

test "a child of the root that has a body is a fragment, even if it's named __overrides__" {
  option = `/ { __overrides__ { target-path = "/seat"; __overlay__ { heated; }; }; };`
  finished = applied_in_any_order(car, [option])
  expect devicetree.open(finished).labeled("seat")?.property("heated") is not none
}

// What an overlay has at its root, with # for a use of a label, and whether that use counts.
const places = [
  (`f { target = #; __overlay__ { }; };`, true),
  (`f { target = #; __dormant__ { }; __overlay__ { }; };`, true),
  (`f { target-path = "/"; __overlay__ { x = #; }; };`, true),
  (`f { target-path = "/"; __overlay__ { __dormant__ { a { x = #; }; }; }; };`, true),
  (`f { target-path = "/"; __overlay__ { x = #; x-; }; };`, true),
  (`f { target-path = "/"; x = #; __overlay__ { }; };`, false),
  (`f { target = <1>; target-path = #; __overlay__ { }; };`, false),
  (`f { target-path = "/"; __overlay__ { }; __dormant__ { x = #; }; };`, false),
  (`f { target-path = "/"; __overlay__ { }; __overlay__2 { x = #; }; };`, false),
  (`f { target-path = "/"; __overlay__ { }; g { target = #; __overlay__ { }; }; };`, false),
  (`f { target = #; __dormant__ { __overlay__ { }; }; };`, false),
  (`f { __dormant__ { __overlay__ { x = #; }; }; };`, false),
  (`target = #; __overlay__ { __dormant__ { }; };`, false),
  (`__overlay__ { x = #; __dormant__ { }; };`, false),
  (`__overrides__ { target = #; };`, false),
]

test "a use of a label counts just in a body, or as the target of a fragment that has one" {
  (place, counts) = places[each(0..places.size)]
  option = "{level_two} / \{ {place.replace("#", "<&tow>")} };"
  if counts {
    expect level_with([tow, option]) == 2
    expect level_with([option]) fails :missing_label(0, _)
  } else {
    expect level_with([tow, option]) fails :conflict(0, 1, _)
    expect level_with([option]) == 2
  }
}

test "a malformed fixup is damage wherever it points, and whether or not its label is there" {
  (place, _) = places[each(0..places.size)]
  overlay =
    dtc.overlay("/ \{ {place.replace("#", each("<&can &can>", "<&can &no>", "<&no &nor>"))} };")

  // The second of the two uses then overlaps the first, is out of bounds or has no offset.
  for offset in "05x".bytes {
    malformed = misspelled(overlay, ":4", offset)
    expect applied_to_bytes(car, [malformed]) fails :damaged_overlay(0, damage)
      and damage.problem is :bad_reference
  }
}
