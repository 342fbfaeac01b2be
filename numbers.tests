import ./damage { Problem }
import ./support/helpers { applied, applied_raw, outline, problem_in_raw }

// Every overlay numbers its own nodes from 1, as the base does. None of these list any labels.
fn adding(name: Str) -> Text { "&\{/} \{ {name} \{ phandle = <1>; }; };" }

test "new nodes are numbered after the base's highest" {
  expect applied(`/ { a { phandle = <1>; }; b { linux,phandle = <7>; }; };`, [
    adding("c"),
    adding("d"),
  ])
    == outline(`
      / {
        a { phandle = <1>; }; b { linux,phandle = <7>; };
        c { phandle = <8>; }; d { phandle = <9>; };
      };
      `)
}

test "after the last number there is, the gaps in the base's are used" {
  base = `/ { a { phandle = <0xfffffffd>; }; b { phandle = <1>; }; };`
  expect applied(base, [adding("c"), adding("d"), adding("e")]) == outline(`
    / {
      a { phandle = <0xfffffffd>; }; b { phandle = <1>; };
      c { phandle = <0xfffffffe>; }; d { phandle = <2>; }; e { phandle = <3>; };
    };
    `)
}

test "a node keeps its number when an overlay brings another" {
  base = `/ { user = <5>; a { phandle = <5>; linux,phandle = <5>; }; };`
  expect applied(base, [adding("a")]) == outline(base)
}

test "a fragment can target a number in the base" {
  base = `/ { a { phandle = <5>; }; };`
  expect applied_raw(base, `/ { f { target = <5>; __overlay__ { p; }; }; };`)
    == outline(`/ { a { phandle = <5>; p; }; };`)

  expect applied_raw(base, `/ { f { target = <6>; __overlay__ { p; }; }; };`) fails :missing_number(
    0,
    6,
  )
}

test "all 32 bits of a target's number count" {
  base = `/ { a { phandle = <5>; }; b { phandle = <0x80000005>; }; };`
  expect applied_raw(base, `/ { f { target = <0x80000005>; __overlay__ { p; }; }; };`)
    == outline(`/ { a { phandle = <5>; }; b { phandle = <0x80000005>; p; }; };`)
}

test "a number that's invalid or used twice is refused" {
  (nodes, expected) = each(
    (`a { phandle = <0>; };`, Problem.bad_number),
    (`a { phandle = <0xffffffff>; };`, Problem.bad_number),
    (`a { phandle = <1 2>; };`, Problem.bad_number),
    (`a { phandle; };`, Problem.bad_number),
    (`a { phandle = <1>; linux,phandle = <2>; };`, Problem.bad_number),
    (`a { phandle = <1>; }; b { linux,phandle = <1>; };`, Problem.duplicate_number),
  )

  expect applied("/ \{ {nodes} };", []) fails :damaged_base(found) and found.problem == expected
  expect problem_in_raw(`/ { };`, "/ \{ {nodes} };") == expected
}
