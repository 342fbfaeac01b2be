import ./support/helpers { applied, refused }

const car = `/ { body { seat: seat { level = <0>; }; }; can: bus { }; lin: bus2 { }; };`

// Tries the overlays forward and backward.
fn conflict_in(overlays: List<Text>) -> Text? {
  listed = if each(true, false) { overlays } else { overlays.reversed() }
  _ = applied(car, listed.map(text => text[..])) catch :conflict(_, _, place) { return "{place}" }
  none
}

test "a conflict names both overlays and the property" {
  expect refused(car, [
    `&seat { level = <1>; };`,
    `&can { p; };`,
    `&{/body} { seat { level = <2>; }; };`,
  ]) == "overlays 0 and 2 conflict over /body/seat:level, and neither builds on the other"

  expect conflict_in([`&{/} { p; };`, `&{/} { p = [00]; };`]) == "/:p"
}

test "it's a conflict even if one of them repeats the base's value" {
  expect conflict_in([`&seat { level = <0>; };`, `&seat { level = <1>; };`]) == "/body/seat:level"
}

test "unrelated overlays can agree, or set different properties" {
  expect conflict_in([`&seat { level = <1>; a { p; }; };`, `&seat { level = <1>; a { q; }; };`])
    is none
}

test "only an overlay's last value counts" {
  twice = `&seat { level = <1>; }; &seat { level = <2>; };`
  expect conflict_in([twice, `&seat { level = <2>; };`]) is none
  expect conflict_in([twice, `&seat { level = <1>; };`]) == "/body/seat:level"
}

test "references are compared by where they lead, and not by their bytes in the overlays" {
  expect conflict_in([`&seat { p = <&can>; };`, `&seat { p = <&lin>; };`]) == "/body/seat:p"
  expect conflict_in([`&seat { p = <&x>; x: a { }; };`, `&seat { p = <&y>; y: b { }; };`])
    == "/body/seat:p"
  expect conflict_in([`&seat { p = <&can 1>; };`, `&seat { p = <&can 2>; };`]) == "/body/seat:p"
  expect conflict_in([
    `&seat { p = [01], <&x>; x: a { }; };`,
    `&seat { p = [01], <&z>; y: b { }; z: a { }; };`,
  ]) is none
}

test "a plain number doesn't agree with a reference to a new node that happens to get it" {
  expect conflict_in([`&seat { p = <&pad>; pad: pad { }; };`, `&seat { p = <4>; };`])
    == "/body/seat:p"
}

// Values in one group mean the same. The base gives `a` the number 1, and gives `b` none.
const meanings: List<List<Text>> = [
  ["<&a 0>", "<1 0>"],
  ["<&b 0>"],
  ["<&c 0>", "<&c_too 0>"],
  ["<0 &c>"],
  ["<&c 2>"],
  ["<2 &c>"],
  ["<2 0>"],
  ["<3 0>"],
  ["<4 0>"],
  ["[00], <&a>, [000000]", "<0 0x1000000>"],
  ["[00], <&c>, [000000]"],
  ["<0 0x2000000>"],
]

test "values agree exactly if they mean the same, whichever new numbers are given" {
  base = `/ { a { phandle = <1>; }; b { }; __symbols__ { a = "/a"; b = "/b"; }; };`
  (one, other) = (each(0..meanings.size), each(0..meanings.size))
  for first in meanings[one] {
    for second in meanings[other] {
      for place in 0..3 {
        var overlays = [first, second].map(value => "&\{/} \{ p = {value}; c: c_too: c \{ }; };")
        overlays.insert(place, `&{/} { bystander: d { }; };`)
        sources = overlays.map(text => text[..])
        if one == other {
          expect applied(base, sources) succeeds
        } else {
          expect applied(base, sources) fails :conflict(_, _, _)
        }
      }
    }
  }
}

const heated = `&seat { level = <1>; pad: pad { }; };`

test "an overlay can override one that it builds on, directly or not" {
  expect conflict_in([heated, `&pad { }; &seat { level = <2>; };`]) is none
  expect conflict_in([heated, `&{/body/seat/pad} { }; &seat { level = <2>; };`]) is none
  expect conflict_in([heated, `&pad { fan: fan { }; };`, `&fan { }; &seat { level = <2>; };`])
    is none
}

test "however four overlays depend on each other, one can override only those that it leads to" {
  var sources = List<Text>(), foundations = List<Set<Int>>()
  for user in 0..4 {
    var text = "&seat \{ l{user}: n{user} \{ }; };", reached = Set<Int>()
    for used in 0..user {
      if each(true, false) {
        text.add("&l{used} \{ };")
        reached.add(used)
        reached.add_all(foundations[used])
      }
    }

    sources.push(text)
    foundations.push(reached)
  }

  later = each(1..4)
  earlier = each(0..later)
  sources[earlier].add(`&can { p = <1>; };`)
  sources[later].add(`&can { p = <2>; };`)
  expect (conflict_in(sources) is none) == foundations[later].has(earlier)
}

test "building on the same overlay doesn't make two related" {
  expect conflict_in([heated, `&pad { p = <1>; };`, `&pad { p = <2>; };`]) == "/body/seat/pad:p"
}

test "a relative's value doesn't hide an equal one from a stranger" {
  expect conflict_in([`&seat { level = <1>; };`, heated, `&pad { }; &seat { level = <2>; };`])
    == "/body/seat:level"
}

test "an overlay builds on all that add a label, but not on one that repeats it" {
  expect conflict_in([heated, heated, `&pad { }; &seat { level = <2>; };`]) is none
  expect conflict_in([`&{/} { can: bus { p = <1>; }; };`, `&can { p = <2>; };`]) == "/bus:p"
}

test "targeting a node builds on its adder, unless an earlier fragment wrote that node too" {
  other = `&{/} { n { p = <1>; }; };`
  (adds, targets) = (`&{/} { n { }; };`, `&{/n} { p = <2>; };`)
  expect conflict_in([other, adds + targets]) == "/n:p"
  expect conflict_in([other, targets + adds]) is none
  expect applied(car, [targets + adds, other]).contains("n \{ p = [00000002]; }")
}

test "an overlay that has to wait builds on no more of a node's writers than it otherwise would" {
  delays: List<Text> = [`&can { a { }; };`, `&{/bus/a} { b { }; };`]
  (adds, targets) = (`&{/} { n { }; };`, `&{/bus/a/b} { }; &{/n} { p = <2>; };`)
  sets = `&{/} { n { p = <1>; }; };`
  expect conflict_in(delays + [targets, adds, sets]) is none
  expect conflict_in(delays + [targets, adds, `&{/n} { };` + sets]) == "/n:p"
  expect conflict_in(delays + [targets, adds, sets + `&{/bus/a} { };`]) == "/n:p"
  expect conflict_in(delays + [adds + targets, sets]) == "/n:p"
}

test "using a label that it defines itself doesn't build on another that defines it" {
  expect conflict_in([`&{/} { n: n { p = <1>; }; };`, `&{/} { n: n { }; }; &n { p = <2>; };`])
    == "/n:p"
}

test "a node's label and its path can lead to different overlays to build on" {
  (unlabeled, labeled) = (`&{/} { n { p = <1>; }; };`, `&{/} { n: n { }; };`)
  expect conflict_in([unlabeled, labeled, `&n { p = <2>; };`]) == "/n:p"
  expect conflict_in([unlabeled, labeled, `&n { }; &{/n} { p = <2>; };`]) is none
}
