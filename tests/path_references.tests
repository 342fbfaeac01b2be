// Values that are the path of one of their overlay's own nodes, such as aliases.

import devicetree
import ../support/dtc
import ../support/helpers {
  applied_in_any_order, applied_raw, applied_to_bytes, outline, outline_of,
}

const car_source = `/ { aliases { }; chosen { }; can: can@1000 { }; seat: seat { }; };`
const car = dtc.base(car_source)
const tow = `&can { tow: tow { }; }; &{/aliases} { hitch = &tow; };`

fn text_at(finished: [u8], path: Str, name: Str) -> Text? {
  devicetree.open(finished).at_path(path)?.property(name)?.text()
}

test "an alias to an option's own device leads to it" {
  finished = applied_in_any_order(car, [tow])
  hitch = try text_at(finished, "/aliases", "hitch")
  expect hitch == "/can@1000/tow"

  tree = devicetree.open(finished)
  expect tree.at_path(hitch)?.number() == try tree.labeled("tow")?.number()
}

test "aliases to different devices conflict, though they're stored alike" {
  other = `&seat { tow { }; }; &{/aliases} { hitch = "/fragment@0/__overlay__/tow"; };`
  expect applied_in_any_order(car, [tow, other]) fails :conflict(0, 1, place)
    and "{place}" == "/aliases:hitch"
}

test "aliases to one device agree, however they're stored" {
  finished = applied_in_any_order(car, [
    tow,
    `&{/aliases} { hitch = "/fragment@1/__overlay__/tow"; }; &can { tow { }; };`,
    `&{/aliases} { hitch = "/can@1000/tow"; };`,
  ])

  expect text_at(finished, "/aliases", "hitch") == "/can@1000/tow"
}

test "an overlay can move the alias of one that it builds on, to a node that gets no number" {
  plug = `&tow { plug { }; }; &{/aliases} { hitch = "/fragment@0/__overlay__/plug"; };`
  finished = applied_in_any_order(car, [tow, plug])
  expect text_at(finished, "/aliases", "hitch") == "/can@1000/tow/plug"
  expect (try devicetree.open(finished).at_path("/can@1000/tow/plug")).number() is none
}

test "a path can lead to a fragment's target, or to a node that the base has too" {
  finished = applied_in_any_order(car, [
    `
      &{/} { seat { }; };
      &{/chosen} { a = "/fragment@0/__overlay__"; b = "/fragment@0/__overlay__/seat"; };
      `,
  ])

  expect text_at(finished, "/chosen", "a") == "/"
  expect text_at(finished, "/chosen", "b") == "/seat"
}

test "values that only resemble such a path stay as they're written" {
  values = `
    a = "/fragment@0/__overlay__/gone";
    b = "/fragment@0";
    c = "/fragment@0/__overlay__/tow:9600";
    d = "/fragment@0/__overlay__/tow", "/fragment@0/__overlay__/tow";
    e = [2f 667261676d656e744030 2f 5f5f6f7665726c61795f5f 2f 746f77];
    `

  finished = applied_in_any_order(car, ["&can \{ tow \{ }; }; &\{/chosen} \{ {values} };"])
  expect outline_of(finished).contains("chosen{outline("/ \{ {values} };")}")
}

test "a buffer of the finished size is just enough, whether the path shrinks or grows" {
  zoned = `
    / {
      aliases { };
      chosen { };
      body-domain-controller { rear-zone { can: can@1000 { }; }; };
      seat: seat { };
    };
    `

  (source, hitch) =
    each((car_source, "/can@1000/tow"), (zoned, "/body-domain-controller/rear-zone/can@1000/tow"))

  (base, overlays) = (dtc.base(source), [dtc.overlay(tow)])
  finished = applied_to_bytes(base, overlays)
  expect text_at(finished, "/aliases", "hitch") == hitch
  expect applied_to_bytes(base, overlays, finished.size) == finished
  expect applied_to_bytes(base, overlays, finished.size - 1) fails :no_room(needed)
    and needed == finished.size
}

// Values in one group would be written alike, in the overlay below. The number of `n` spells "/ab".
const meanings: List<List<Text>> = [
  [`"/fragment@0/__overlay__"`, `"/"`],
  [`"/fragment@0/__overlay__/a"`, `"/fragment@1/__overlay__"`, `"/a"`],
  [`"/fragment@0/__overlay__/b"`, `"/b"`],
  [`"/fragment@0/__overlay__/ab"`, `"/ab"`, `<&n>`],
  [`"/fragment@0/__overlay__/a/ab"`, `"/fragment@1/__overlay__/ab"`, `"/a/ab"`, `[2f61], <&n>`],
  [`"/fragment@0/__overlay__/b/ab"`, `"/b/ab"`],
  [`"/fragment@1/__overlay__/"`],
  [`"/a/"`],
  [`"//a"`],
  [`"/a.ab"`],
  [`"/a", ""`],
  [`"a"`],
  [`[2f61]`],
  [`[2f6162]`],
  [`""`],
  [`[]`],
]

test "paths agree exactly if they'd be written alike" {
  base = dtc.base(`/ { a { }; n: n { phandle = <0x2f616200>; }; };`)
  template = `&{/} { p = VALUE; a { ab { }; }; b { ab { }; }; ab { }; }; &{/a} { ab { }; };`
  (one, other) = (each(0..meanings.size), each(0..meanings.size))
  for first in meanings[one] {
    for second in meanings[other] {
      overlays = [first, second].map(value => dtc.overlay(template.replace("VALUE", value)))
      if one == other {
        expect applied_to_bytes(base, overlays) succeeds
      } else {
        expect applied_to_bytes(base, overlays) fails :conflict(0, 1, _)
      }
    }
  }
}

test "a value with a numbered reference in it isn't a path, whatever holds the number's place" {
  overlay = `
    / {
      f { target-path = "/"; __overlay__ { p = "/f/__overlay__"; }; };
      __fixups__ { can = "/f/__overlay__:p:0"; };
    };
    `

  expect applied_raw(`/ { can: can { }; };`, overlay)
    == outline(`/ { p = <&can>, "_overlay__"; can: can { }; };`)
}

test "a fragment can have any name, but what's beside its body isn't inside it" {
  overlay = `
    / {
      f {
        target-path = "/n";
        __overlay__ { a = "/f/__overlay__"; b = "/f/g/__overlay__"; c = "/"; d = ""; };
        g { __overlay__ { }; };
      };
    };
    `

  expect applied_raw(`/ { n { }; };`, overlay)
    == outline(`/ { n { a = "/n"; b = "/f/g/__overlay__"; c = "/"; d = ""; }; };`)
}

test "a fragment's target is always a path in the car" {
  option = `&can { tow { }; }; &{/fragment@0/__overlay__/tow} { };`
  expect applied_in_any_order(car, [option]) fails :missing_path(0, _)
}

test "a path to a node that another overlay adds too doesn't build on that one" {
  points = `&can { p = <2>; q = "/fragment@0/__overlay__/tow"; tow { }; }; &{/seat/late} { };`
  sources: List<Text> = [`&can { p = <1>; tow { }; };`, points, `&seat { late { }; };`]
  expect applied_in_any_order(car, sources) fails :conflict(_, _, _)
}

test "a path doesn't agree with a reference whose new number happens to spell it" {
  base = dtc.base(`/ { phandle = <0x2f6161ff>; };`)
  numbered = dtc.overlay(`&{/} { p = <&n>; n: n { }; };`)
  expect text_at(applied_to_bytes(base, [numbered]), "/", "p") == "/ab"

  path = dtc.overlay(`&{/} { p = "/fragment@0/__overlay__/ab"; ab { }; };`)
  expect applied_to_bytes(base, [numbered, path]) fails :conflict(0, 1, _)
  expect applied_to_bytes(base, [path, numbered]) fails :conflict(0, 1, _)
}
