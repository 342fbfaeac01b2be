// Properties named NAME+, with which several options extend one list.

import devicetree { Problem }
import random
import ../support/dtc
import ../support/helpers {
  applied_as_listed, applied_in_any_order, applied_to_bytes, in_any_order,
}

const car = dtc.base(`
  / {
    can: can@1000 { door: door { }; };
    gw: gateway { wake = <&door>; names = "door"; odd+ = <7>; };
  };
  `)

fn option(word: Str) -> Text {
  `&can { #: # { }; }; &gw { wake+ = <&#>; names+ = "#"; levels+ = <1>; };`.replace("#", word)
}

const tow = option("tow")
const keyless = option("keyless")

fn of_gateway(finished: [u8], name: Str) -> devicetree.Property {
  from finished

  devicetree.open(finished).at_path("/gateway")?.property(name) else panic("{name} is missing")
}

fn strings(finished: [u8], name: Str) -> List<Text>? {
  (try of_gateway(finished, name).texts()).map(text => copy text)
}

// The names of the nodes that `wake` refers to.
fn wakers(finished: [u8]) -> List<Text> {
  tree = devicetree.open(finished)
  of_gateway(finished, "wake").value.chunks(4).map(cell => {
    copy (tree.numbered(cell.load_be32(0))?.name else panic("a reference leads nowhere"))
  })
}

test "each option's piece goes on the end, and one that's listed twice counts once" {
  finished =
    applied_in_any_order(car, if each(false, true) { [tow, keyless, tow] } else { [tow, keyless] })
  expect wakers(finished) == ["door", "tow", "keyless"]
  expect strings(finished, "names") == ["door", "tow", "keyless"]
  expect of_gateway(finished, "levels").value == [0, 0, 0, 1, 0, 0, 0, 1]
  expect of_gateway(finished, "odd+").value == [0, 0, 0, 7]

  for step in devicetree.open(finished).root().walk() {
    if step is :property(found) {
      expect found.name() == "odd+" or not found.name().ends_with("+")
    }
  }
}

test "the room that's needed is exact" {
  size = applied_to_bytes(car, [dtc.overlay(tow), dtc.overlay(keyless)]).size
  expect applied_in_any_order(car, [tow, keyless], size).size == size
  expect applied_in_any_order(car, [tow, keyless], size - 1) fails :no_room(needed)
    and needed == size
}

test "options of one size go in the order of their bytes" {
  expect wakers(applied_in_any_order(car, [option("horn"), option("hook")]))
    == ["door", "hook", "horn"]
}

test "a later round goes last, however small its overlay is" {
  finished = applied_in_any_order(car, [tow, keyless, `&tow { }; &gw { wake+ = <&can>; };`])
  expect wakers(finished) == ["door", "tow", "keyless", "can@1000"]
}

test "an option only follows the earliest to add a label, so it should use one that isn't shared" {
  early = `&can { k: k { }; };`
  first = `&k { }; &{/} { ctl: ctl { }; }; &gw { names+ = "first"; };`
  second = `&ctl { }; &gw { names+ = "second"; };`
  sharer = `&{/} { ctl: ctl { }; };`
  expect strings(applied_in_any_order(car, [early, first, second]), "names")
    == ["door", "first", "second"]
  expect strings(applied_in_any_order(car, [early, first, second, sharer]), "names")
    == ["door", "second", "first"]

  (own, user) = (first.replace("ctl:", "ctl: mine:"), second.replace("&ctl", "&mine"))
  expect strings(applied_in_any_order(car, [early, own, user, sharer]), "names")
    == ["door", "first", "second"]
}

test "setting conflicts with an unrelated piece, even if it sets the base's value" {
  expect applied_in_any_order(car, [tow, `&gw { wake = <&door>; };`]) fails :conflict(0, 1, place)
    and "{place}" == "/gateway:wake"
}

const tow_only = `&gw { wake = <&tow>; };`

test "setting discards the pieces of an overlay that it builds on" {
  finished = applied_in_any_order(car, [tow, tow_only])
  expect wakers(finished) == ["tow"] and strings(finished, "names") == ["door", "tow"]
}

test "but it can't discard a stranger's" {
  sources = in_any_order([tow, keyless, tow_only])
  expect applied_as_listed(car, sources) fails :conflict(first, second, place)
    and Set.of([sources[first], sources[second]]) == Set.of([keyless, tow_only])
    and "{place}" == "/gateway:wake"
}

test "an overlay that builds on a setter extends what was set" {
  van = `&can { van: van { }; }; &gw { wake = <&van>; };`
  expect wakers(applied_in_any_order(car, [van, `&van { }; &gw { wake+ = <&door>; };`]))
    == ["van", "door"]
}

test "an overlay discards its own pieces, and doesn't conflict with its twin" {
  both: Text = `&gw { wake+ = <&door>; }; &gw { wake = <&can>; }; &gw { wake+ = <&gw>; };`
  expect wakers(applied_in_any_order(car, List.filled(each(1, 2), both))) == ["can@1000", "gateway"]
}

const tow_by_path = `&can { tow: tow { }; }; &gw { names+ = &tow; flag+; };`

test "a piece can be a path reference, and an empty one creates its property" {
  finished = applied_in_any_order(car, [tow_by_path])
  expect strings(finished, "names") == ["door", "/can@1000/tow"]
  expect strings(finished, "flag") == []
}

test "a reference can follow a path, at any offset" {
  finished = applied_in_any_order(car, [tow_by_path + `&gw { names+ = <&tow>; };`])
  number = try devicetree.open(finished).labeled("tow")?.number()
  names = of_gateway(finished, "names")
  expect names.value == concat(["door\0/can@1000/tow\0", number.be_bytes()])
  expect names.value.size == 23 and names.value.be32(19) == number and names.texts() is none
}

test "a number can't be extended, and nor can a name that's empty or ends in +" {
  piece = each("phandle+ = <9>", "linux,phandle+", "+ = <9>", "odd++ = <9>", "++")
  expected: Problem = if piece.contains("phandle") { :edits_number } else { :bad_name }
  position = each(0, 1)
  var overlays: List<List<u8>> = [dtc.overlay(tow)]
  overlays.insert(position, dtc.overlay("&gw \{ {piece}; };"))
  expect applied_to_bytes(car, overlays) fails :damaged_overlay(blamed, damage)
    and blamed == position
    and damage.problem == expected
}

test "a path reference that was set keeps its meaning, and pieces don't add up to one" {
  finished = applied_in_any_order(car, [
    `&can { tow: tow { }; }; &gw { names = &tow; halves = [2f]; };`,
    `&tow { plug: plug { }; }; &gw { names+ = &plug; halves+ = "fragment@0/__overlay__"; };`,
  ])

  expect strings(finished, "names") == ["/can@1000/tow", "/can@1000/tow/plug"]
  expect strings(finished, "halves") == ["/fragment@0/__overlay__"]
}

test "twins may differ past the size in their headers" {
  finished = applied_to_bytes(car, [
    dtc.overlay(tow) + [1; 99],
    dtc.overlay(keyless),
    dtc.overlay(tow) + [2],
  ])
  expect wakers(finished) == ["door", "tow", "keyless"]
}

test "a later call extends a finished list again" {
  first = applied_to_bytes(car, [dtc.overlay(keyless)])
  second = applied_to_bytes(first, [dtc.overlay(keyless), dtc.overlay(tow)])
  expect wakers(second) == ["door", "keyless", "tow", "keyless"]
}

test "the base's names aren't special, and nor are those outside an overlay's bodies" {
  overlay =
    dtc.base(`/ { x++; f { target-path = "/gateway"; phandle+; __overlay__ { odd+ = [09]; }; }; };`)
  finished = applied_to_bytes(car, [overlay])
  expect of_gateway(finished, "odd").value == [9]
    and of_gateway(finished, "odd+").value == [0, 0, 0, 7]

  odd = dtc.base(`/ { +; phandle+ = <1>; x++; };`)
  expect applied_to_bytes(odd, [dtc.overlay(`&{/} { x+; };`)])
    == dtc.base(`/ { +; phandle+ = <1>; x++; x; };`)
}

test "a thousand options keep their lists aligned" {
  words = List.filled_by(1000, i => "o{i.zero_pad(3)}")
  var overlays = words.map(word => dtc.overlay(option(word))), rng = random.new(1)
  rng.shuffle(edit overlays)
  finished = applied_to_bytes(car, overlays, 100_000)
  expect strings(finished, "names") == ["door"] + words
  expect wakers(finished) == ["door"] + words
}
