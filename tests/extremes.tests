import devicetree
import ../support/by_hand
import ../support/dtc
import ../support/helpers { applied_to_bytes }

// The tokens of a chain of nodes that are all named "a", with these tokens in the innermost.
fn nested(depth: Size, inside: [u32]) -> List<u32> {
  [u32(1), 0x6100_0000].repeat(depth) + inside + [u32(2)].repeat(depth)
}

// The tokens for `/ { f { target-path = "/"; __overlay__ {`.
const opening: List<u32> = [
  1, 0, 1, 0x6600_0000, 3, 2, 0, 0x2f00_0000, 1, 0x5f5f_6f76, 0x6572_6c61, 0x795f_5f00,
]

test "a tree of any depth needs no stack" {
  names = "target-path\0p\0"
  base = by_hand.tree_of([u32(1), 0] + nested(50_000, []) + [2, 9], names)
  overlay = by_hand.tree_of(opening + nested(100_000, [3, 0, 12]) + [2, 2, 2, 9], names)

  expected = by_hand.tree_of([u32(1), 0] + nested(100_000, [3, 0, 12]) + [2, 9], names)
  expect applied_to_bytes(base, [overlay], expected.size) == expected
  expect devicetree.open(expected).root().walk().count() == 200_003
}

test "a path of any depth is rewritten, and agrees with a plain string" {
  names = "target-path\0p\0"
  base = by_hand.tree_of([1, 0, 2, 9], names)
  path = "/a".repeat(100_000)
  overlays = ["/f/__overlay__{path}", path].map(text => {
    by_hand.tree_of(opening + string_property(text) + nested(100_000, []) + [2, 2, 2, 9], names)
  })

  tokens = [u32(1), 0] + string_property(path) + nested(100_000, []) + [2, 9]
  expected = by_hand.tree_of(tokens, names)
  expect applied_to_bytes(base, overlays, expected.size) == expected
}

// The token for `p = "text";`.
fn string_property(text: Str) -> List<u32> {
  var bytes = concat([text, "\0"])
  size = u32(bytes.size)
  bytes.grow_to(bytes.size.round_up(4), 0)
  [u32(3), size, 12] + List.filled_by(bytes.size / 4, i => bytes.load_be32(4 * i))
}

test "a long chain of overlays, listed last first, lets the last override the first" {
  base = dtc.base(`/ { n0: n0 { }; };`)
  overlays = List.filled_by(300, i => {
    dtc.overlay("&n{299 - i} \{ }; &\{/} \{ last = <&n{300 - i}>; n{300 - i}: n{300 - i} \{ }; };")
  })

  finished = applied_to_bytes(base, overlays, 30_000)
  tree = devicetree.open(finished)
  expect tree.numbered(try tree.root().property("last")?.cell(0))?.name == "n300"
}

test "a value can be nothing but references, and overlays can agree on it" {
  base = dtc.base(`/ { a: a { }; };`)
  overlay = dtc.overlay("&a \{ all = <{"&a &b ".repeat(5000)}>; b: b \{ }; };")
  finished = applied_to_bytes(base, [overlay, overlay], 50_000)
  all = try devicetree.open(finished).labeled("a")?.property("all")
  expect all.value == by_hand.words([u32(1), 2].repeat(5000))
}

test "a list can have any number of pieces" {
  fragments = List.filled_by(20_000, i => "&\{/} \{ p+ = <{i}>; };").join("")
  expected = dtc.base("/ \{ p = [07], <{List.filled_by(20_000, i => "{i}").join(" ")}>; };")
  base = dtc.base(`/ { p = [07]; };`)
  expect applied_to_bytes(base, [dtc.overlay(fragments)], expected.size) == expected
}

test "names can be shared and added far into a large table" {
  had = List.filled_by(4000, i => "one-of-the-bases-{i};").join(" ")
  added = had.replace("bases", "overlays")
  overlay = dtc.overlay("&\{/} \{ {had} n \{ {had} {added} }; };")
  expected = dtc.base("/ \{ {had} n \{ {had} {added} }; };")
  expect applied_to_bytes(dtc.base("/ \{ {had} };"), [overlay], expected.size) == expected
}

// slow/oversized.sh goes much further.
test "small inputs that would make a tree of over 4 GiB are refused" {
  base = dtc.base("/ \{ l: {"x".repeat(1 << 20)} \{ }; };")
  labels = List.filled_by(4096, i => "l{i}: ").join("")
  paths = List.filled_by(4096, i => "p{i} = \"/fragment@0/__overlay__\"; ").join("")
  pieces = `&l { p+ = "/fragment@0/__overlay__"; };`.repeat(4096)
  overlay = dtc.overlay(each("{labels}&l \{ };", "&l \{ {paths}};", pieces))
  expect applied_to_bytes(base, [overlay], base.size) fails :no_room(needed) and needed == 1 << 32
}

test "but over 4 GiB of pieces take no room if they're discarded" {
  base = dtc.base("/ \{ l: {"x".repeat(1 << 20)} \{ p; }; };")
  pieces = `&l { p+ = "/fragment@0/__overlay__"; };`.repeat(4096)
  expect applied_to_bytes(base, [dtc.overlay(pieces + `&l { p; };`)], base.size) == base
  expect applied_to_bytes(base, [dtc.overlay(pieces + `&l { p-; };`)], base.size).size
    == base.size - 12
}
