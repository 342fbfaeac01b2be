// Removing and setting the two names of a node's number.

import devicetree
import ../support/dtc
import ../support/helpers {
  applied_as_listed, applied_in_any_order, in_any_order, outline, outline_of,
}

const source = `/ { door { phandle = <1>; linux,phandle = <1>; }; gw { wake = <1>; }; };`
const door = dtc.base(source)

// Puts the name in place of each #.
fn with_name(name: Str, sources: [Text]) -> List<Text> {
  sources.map(text => text.replace("#", name))
}

fn either_name() -> Text { each("phandle", "linux,phandle") }

test "a name comes back with the node's own number when its remover sets it again" {
  option: Text = each(`&{/door} { #-; # = <1>; };`, `&{/door} { #-; # = <7>; };`)
  sources = with_name(either_name(), List.filled(each(1, 2), option))
  expect applied_in_any_order(door, sources) == door
}

test "or when an overlay that builds on the remover does" {
  sources = with_name(either_name(), [
    `&{/} { a: a { }; }; &{/door} { #-; };`,
    `&a { }; &{/door} { # = <7>; };`,
  ])

  finished = applied_in_any_order(door, sources)
  expect outline_of(finished) == outline(source.replace("}; };", "}; a: a \{ }; };"))
}

test "an unrelated setter conflicts with the remover" {
  name = either_name()
  sources = with_name(name, [`&{/door} { #-; };`, `&{/door} { # = <7>; };`])
  expect applied_in_any_order(door, sources) fails :conflict(0, 1, place)
    and "{place}" == "/door:{name}"
}

test "but not with another setter" {
  sources = with_name(either_name(), [`&{/door} { # = <7>; };`, `&{/door} { # = <8>; };`])
  expect applied_in_any_order(door, sources) == door
}

test "an overlay that labels the node is a setter too" {
  sources: List<Text> = [`&{/door} { phandle-; };`, `&{/} { d: door { }; };`]
  expect applied_in_any_order(door, sources) fails :conflict(0, 1, place)
    and "{place}" == "/door:phandle"
}

test "both names can't be removed, even if one is set again" {
  sources: List<Text> = [`&{/door} { phandle-; phandle = <7>; };`, `&{/door} { linux,phandle-; };`]
  expect applied_in_any_order(door, sources) fails :damaged_overlay(1, damage)
    and damage.problem is :edits_number
}

test "one overlay can't remove both names either, even if it sets one again in between" {
  option = `&{/door} { phandle-; phandle = <7>; linux,phandle-; };`
  expect applied_in_any_order(door, [option]) fails :damaged_overlay(0, damage)
    and damage.problem.message == "a node's number can't be removed or extended"
}

test "a numbered node gains no name that it lacked" {
  name = either_name()
  base = dtc.base(source.replace(" {name} = <1>;", ""))
  option: Text = each(`&{/door} { # = <7>; };`, `&{/door} { #-; # = <7>; };`)
  expect applied_in_any_order(base, with_name(name, [option])) == base
}

test "whatever a property is named, removing it and setting it again never silently loses it" {
  names = ["phandle", "linux,phandle", "level", "target", "phandles", "__overlay__"]
  base = dtc.base("/ \{ door \{ {names.map(had => "{had} = <1>;").join(" ")} }; };")
  name = names[each(0..names.size)]
  (remover, setter) =
    (`&{/door} { #-; };` + maybe_piece(), `&{/door} { # = <1>; };` + maybe_piece())
  strangers = with_name(name, [remover, each(setter, remover + setter)])
  expect applied_in_any_order(base, strangers) fails :conflict(0, 1, _)

  sources: List<Text> = each(
    [remover + setter],
    [remover + setter, setter],
    [remover + `&{/} { a { }; };`, setter + `&{/a} { };`],
  )

  finished = applied_in_any_order(base, with_name(name, sources))
  expect devicetree.open(finished).at_path("/door")?.property(name)?.cell(0) == 1
}

// An overlay that has a piece is gone over once more, at the end of its round.
fn maybe_piece() -> Text { each("", `&{/} { list+; };`) }

test "setting a name that the node doesn't gain changes no byte, even of the table of names" {
  base = dtc.base(`/ { door { linux,phandle = <1>; }; };`)
  rest = `&{/} { added; n { phandle = <8>; }; };`
  expect applied_in_any_order(base, [`&{/door} { phandle = <7>; };` + rest])
    == applied_in_any_order(base, [rest])
}

const numbered = `
  / {
    all = <1 2 3>;
    modern { phandle = <1>; };
    legacy { linux,phandle = <2>; };
    both { linux,phandle = <3>; phandle = <3>; };
    bare { };
    __symbols__ { bare = "/bare"; };
  };
  `

test "a node's number can't be taken away, whether it has it or gets it before or after" {
  (remover, other) = each(
    (`&{/modern} { phandle-; };`, ""),
    (`&{/legacy} { linux,phandle-; };`, ""),
    (`&{/both} { phandle-; linux,phandle-; };`, ""),
    (`&bare { phandle-; };`, `&{/} { user = <&bare>; };`),
    (`&bare { phandle-; };`, `&bare { phandle = <9>; };`),
    (`&bare { phandle-; user = <&bare>; };`, ""),
    (`&bare { user = <&bare>; phandle-; };`, ""),
    (`&tow { phandle-; };`, `&{/} { user = <&tow>; tow: tow { }; };`),
  )

  listed = in_any_order([remover, other])
  expect applied_as_listed(dtc.base(numbered), listed) fails :damaged_overlay(blamed, damage)
    and damage.problem is :edits_number
    and listed[blamed] == remover
}

test "nor can two overlays each remove one of its names" {
  listed = in_any_order([`&{/both} { phandle-; };`, `&{/both} { linux,phandle-; };`])
  expect applied_as_listed(dtc.base(numbered), listed) fails :damaged_overlay(1, damage)
    and damage.problem is :edits_number
}

test "a number's name can be removed if no node loses its number" {
  (option, before, after) = each(
    (`&bare { phandle-; linux,phandle-; };`, `bare { }`, `bare { }`),
    (`&{/modern} { linux,phandle-; }; &{/legacy} { phandle-; };`, `bare { }`, `bare { }`),
    (`&{/both} { linux,phandle-; };`, "linux,phandle = <3>;", ""),
    (`&{/both} { phandle-; };`, " phandle = <3>;", ""),
    (`&bare { linux,phandle-; phandle = <9>; };`, `bare { }`, `bare { phandle = <4>; }`),
  )

  finished = applied_as_listed(dtc.base(numbered), [option])
  expect outline_of(finished) == outline(numbered.replace(before, after))
  expect devicetree.open(finished).numbered(3)?.name == "both"
}
