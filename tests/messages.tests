// A refusal has to name the mistake that the author made.

import ../support/dtc
import ../support/helpers { applied_in_any_order, applied_to_bytes }

const car =
  dtc.base(`/ { can: can@1000 { }; seat: seat { manual; }; gw: gateway { names = "door"; }; };`)

const has_value = "a removal has a value"
const edits_number = "a node's number can't be removed or extended"
const bad_name = "a name is missing or has a character that isn't allowed"

// It's refused at the byte where the property's name starts.
fn expect_damage(base: [u8], source: Str, name: Str, message: Str) {
  overlay = dtc.overlay(source)
  at = 1 + (overlay.find_bytes("\0{name}\0") else panic("{name} is missing"))
  expect applied_to_bytes(base, [overlay]) fails refusal
    and "{refusal}" == "overlay 0 is damaged: {message} (at byte {at})"
}

test "a refused removal or piece says what's wrong with it" {
  (body, name, message) = each(
    ("level- = <1>;", "level-", has_value),
    ("phandle- = <1>;", "phandle-", has_value),
    ("phandle-;", "phandle-", edits_number),
    ("phandle-; phandle = <7>;", "phandle-", edits_number),
    ("linux,phandle+ = <1>;", "linux,phandle+", edits_number),
    ("odd--;", "odd--", bad_name),
    ("odd-- = <1>;", "odd--", bad_name),
  )

  expect_damage(car, "&seat \{ {body} };", name, message)
}

test "a conflict doesn't say that the values differ" {
  (one, other, place) = each(
    (`&seat { heated-; };`, `&seat { heated; };`, "/seat:heated"),
    (`&gw { names = "x"; };`, `&gw { names+ = "x"; };`, "/gateway:names"),
  )

  expect applied_in_any_order(car, [one, other]) fails refusal
    and "{refusal}" == "overlays 0 and 1 conflict over {place}, and neither builds on the other"
}

// Each message is asked for just where its words are true.
test "every kind of name and value is accepted, or refused for a mistake that it has" {
  stem = each("", "level", "phandles", "phandle", "linux,phandle")
  name = stem + each("+", "-", "++", "--", "+-", "-+")
  value = each("", " = <1>")
  number = each("", "phandle", "linux,phandle")
  base = dtc.base("/ \{ {if number == "" { "" } else { "{number} = <1>;" }} };")
  source = "&\{/} \{ {name}{value}; };"
  if stem == "" or name.size > stem.size + 1 {
    expect_damage(base, source, name, bad_name)
  } else if name.ends_with("-") and value != "" {
    expect_damage(base, source, name, has_value)
  } else if name is "phandle+" | "linux,phandle+" or name == "{number}-" {
    expect_damage(base, source, name, edits_number)
  } else {
    expect applied_in_any_order(base, [source]) succeeds
  }
}

test "a number that the node only gets afterward is named as the mistake too" {
  expect_damage(dtc.base(`/ { };`), `&{/} { phandle-; phandle = <7>; };`, "phandle-", edits_number)
}
