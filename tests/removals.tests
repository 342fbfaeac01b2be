// Properties named NAME-, with which an option removes NAME.

import devicetree { Problem }
import ../support/by_hand { table_of_names }
import ../support/dtc
import ../support/helpers {
  applied_as_listed, applied_in_any_order, applied_to_bytes, in_any_order, outline, outline_of,
}

const source = `
  / {
    can: can@1000 { door: door { }; };
    seat: seat { manual; level = <1>; odd- = <7>; };
    gw: gateway { wake = <&door>; names = "door"; };
  };
  `

const car = dtc.base(source)
const power_seat = `&seat { manual-; };`

// The outline of the car, with one part of its source replaced.
fn car_with(before: Str, after: Str) -> Text { outline(source.replace(before, after)) }

fn names_at(finished: [u8], path: Str) -> List<Text> {
  node = devicetree.open(finished).at_path(path) else panic("{path} is missing")
  node.properties().map(property => copy property.name())
}

test "a removed flag takes no room, however many options remove it" {
  others: List<Text> = each([], [power_seat], [`&{/seat} { manual-; };`])
  finished = applied_in_any_order(car, others + [power_seat], car.size)
  expect outline_of(finished) == car_with("manual;", "")
  expect finished.size == car.size - 12 and table_of_names(finished) == table_of_names(car)
}

test "removing what isn't there changes no byte" {
  expect applied_in_any_order(car, [each(`&seat { heated-; };`, `&seat { odd-; };`)], car.size)
    == car
}

test "the room that's needed is exact" {
  option: Text = `&seat { manual-; level = <1 2 3 4 5>; };`
  finished = applied_in_any_order(car, [option], car.size + 4)
  expect finished.size == car.size + 4
  expect outline_of(finished) == car_with("manual; level = <1>;", "level = <1 2 3 4 5>;")
  expect applied_in_any_order(car, [option], car.size + 3) fails :no_room(needed)
    and needed == car.size + 4
}

test "an option removes what one that it builds on gave, and a list goes with its pieces" {
  finished = applied_in_any_order(car, [
    `&can { tow: tow { lamp; load = <750>; }; }; &gw { wake+ = <&tow>; };`,
    `&tow { lamp-; }; &gw { wake-; };`,
  ])

  expect names_at(finished, "/can@1000/tow") == ["load", "phandle"]
  expect names_at(finished, "/gateway") == ["names", "phandle"]
  expect not finished.contains("lamp")
}

test "a name stays if another node or a label still has it" {
  finished = applied_in_any_order(car, [
    `&can { tow: tow { tow; lamp; }; }; &seat { lamp; };`,
    `&tow { tow-; lamp-; };`,
  ])

  expect names_at(finished, "/can@1000/tow") == ["phandle"]
  expect names_at(finished, "/seat").has("lamp") and names_at(finished, "/__symbols__").has("tow")
}

test "within an overlay, removing, setting and extending take effect as written" {
  (option, wake) = each(
    (`&gw { wake-; wake+ = <&can>; };`, "wake = <&can>;"),
    (`&gw { wake+ = <&can>; wake-; };`, ""),
    (`&gw { wake-; }; &gw { wake = <&seat>; };`, "wake = <&seat>;"),
    (`&gw { wake = <&seat>; wake-; };`, ""),
    (`&gw { wake-; wake+; };`, "wake;"),
    (`&gw { wake+ = <&gw>; wake-; }; &gw { wake+ = <&can>; };`, "wake = <&can>;"),
  )

  expect outline_of(applied_in_any_order(car, List.filled(each(1, 2), option)))
    == car_with("wake = <&door>;", wake)
}

test "an overlay that builds on a remover sets it again, or extends it from empty" {
  finished = applied_in_any_order(car, [
    `&can { van: van { }; }; &gw { names-; };`,
    each(`&van { }; &gw { names+ = "van"; };`, `&van { }; &gw { names = "van"; };`),
  ])

  expect devicetree.open(finished).labeled("gw")?.property("names")?.text() == "van"
}

test "removing conflicts with a stranger that gives the property, even one that the base lacks" {
  name = each("manual", "heated")
  giving = each("#;", "# = <1>;", "#+;", "#+ = <1>;", "#-; #;", "#-; #+;").replace("#", name)
  expect applied_in_any_order(car, [
    "&seat \{ {name}-; };",
    "&seat \{ {giving} };",
  ]) fails :conflict(0, 1, place) and "{place}" == "/seat:{name}"
}

test "what an overlay removes or discards for itself causes no conflict" {
  expect applied_in_any_order(car, [power_seat, `&seat { manual+ = <1>; manual = <2>; manual-; };`])
    == applied_as_listed(car, [power_seat])
  expect outline_of(applied_in_any_order(car, [
    `&seat { level = <2>; };`,
    `&seat { level-; level = <2>; };`,
  ])) == car_with("level = <1>;", "level = <2>;")
}

test "a removal with a value or a bad name is refused" {
  (wrong, expected) = each(
    (`&seat { level- = <1>; };`, Problem.removal_has_value),
    (`&seat { -; };`, Problem.bad_name),
    (`&seat { odd--; };`, Problem.bad_name),
    (`&gw { wake+-; };`, Problem.bad_name),
    (`&seat { odd-+ = <1>; };`, Problem.bad_name),
    (`&seat { -+; };`, Problem.bad_name),
    (`&door { phandle-; };`, Problem.edits_number),
  )

  listed = in_any_order([power_seat, wrong])
  expect applied_as_listed(car, listed) fails :damaged_overlay(blamed, damage)
    and listed[blamed] == wrong
    and damage.problem == expected
}

test "the base's names aren't special, and nor are those outside an overlay's bodies" {
  overlay = dtc.base(`
    / {
      x--; - = <1>;
      f { target-path = "/seat"; target-path-; level- = <1>; __overlay__ { manual-; }; };
      __symbols__ { gw- = "/f/__overlay__"; };
    };
    `)

  finished = applied_to_bytes(car, [overlay])
  tree = devicetree.open(finished)
  expect names_at(finished, "/seat") == ["level", "odd-", "phandle"]
  expect tree.labeled("gw-")?.name == "seat" and tree.labeled("gw")?.name == "gateway"

  odd = dtc.base(`/ { -; x-- = <1>; x+-; x-+; x-; x; };`)
  expect outline_of(applied_to_bytes(odd, [dtc.overlay(`&{/} { x-; };`)]))
    == outline(`/ { -; x-- = <1>; x+-; x-+; x-; };`)
}

test "a thousand options each remove a flag from a different seat" {
  seats = "/ \{ {List.filled_by(1000, i => "s{i}: seat@{i} \{ manual; };").join(" ")} };"
  base = dtc.base(seats)
  overlays = List.filled_by(1000, i => dtc.overlay("&s{i * 7919 % 1000} \{ manual-; };"))
  finished = applied_to_bytes(base, overlays, base.size)
  expect outline_of(finished) == outline(seats.replace("manual;", ""))
  expect finished.size == base.size - 12_000
}
