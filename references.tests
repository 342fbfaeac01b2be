import ./damage { Problem }
import ./support/helpers { applied_raw, outline, problem_in_raw }

const car = `/ { seat { phandle = <1>; }; };`

fn with_fixups(body: Str, fixups: Str) -> Text {
  fragment = "f \{ target-path = \"/\"; __overlay__ \{ {body} }; };"
  "/ \{ {fragment} __local_fixups__ \{ f \{ __overlay__ \{ {fixups} }; }; }; };"
}

test "local references are renumbered, aligned or not, and other numbers aren't" {
  overlay = with_fixups(
    `a { phandle = <1>; b { p = <1 1 2>; }; }; c { phandle = <2>; q = [ff], <1 2>; };`,
    `a { b { p = <4 8>; }; }; c { q = <5 1>; };`,
  )

  expect applied_raw(car, overlay) == outline(`
    / {
      seat { phandle = <1>; };
      a { phandle = <2>; b { p = <1 2 3>; }; };
      c { phandle = <3>; q = [ff], <2 3>; };
    };
    `)
}

test "a reference to a node that's merged into one of the base's gets that one's number" {
  expect applied_raw(car, with_fixups(`p = <9>; seat { phandle = <9>; };`, `p = <0>;`))
    == outline(`/ { p = <1>; seat { phandle = <1>; }; };`)
}

// This is how `a: a { linux,phandle = <&a>; };` is compiled.
test "a node's number can be written as a reference to itself" {
  overlay = with_fixups(`a { linux,phandle = <1>; phandle = <1>; };`, `a { linux,phandle = <0>; };`)
  expect applied_raw(car, overlay)
    == outline(`/ { seat { phandle = <1>; }; a { phandle = <2>; }; };`)
}

test "a fragment can target a node of an earlier fragment, but not of a later one" {
  adds = `f { target-path = "/"; __overlay__ { a { phandle = <1>; }; }; };`
  uses = `g { target = <1>; __overlay__ { p; }; };`
  fixups = `__local_fixups__ { g { target = <0>; }; };`
  expect applied_raw(car, "/ \{ {adds} {uses} {fixups} };")
    == outline(`/ { seat { phandle = <1>; }; a { phandle = <2>; p; }; };`)

  expect problem_in_raw(car, "/ \{ {uses} {adds} {fixups} };") == :bad_target
}

test "a reference to a node outside any body is refused, unless it's outside too" {
  nodes = `f { phandle = <1>; target-path = "/"; __overlay__ { p = <1>; }; notes { p = <1>; }; };`
  outside = `__local_fixups__ { f { notes { p = <0>; }; }; };`
  expect applied_raw(car, "/ \{ {nodes} {outside} };") succeeds
  inside = `__local_fixups__ { f { __overlay__ { p = <0>; }; }; };`
  expect problem_in_raw(car, "/ \{ {nodes} {inside} };") == :bad_reference
}

fn problem_in_fixups(fixups: Str) -> Problem? {
  body = `p = <1 1 7>; q = [00000100 000100]; a { phandle = <1>; }; b { phandle = <256>; };`
  problem_in_raw(car, with_fixups(body, fixups))
}

test problem_in_fixups {
  `p = <0 4>;`        => none
  `q = <3>;`          => none
  `q = <0 3>;`        => :bad_reference
  `q = <3 0>;`        => :bad_reference
  `p = <0 0>;`        => :bad_reference
  `p = <8>;`          => :bad_reference
  `p = <9>;`          => :bad_reference
  `p = <0xffffffff>;` => :bad_reference
  `p = [00];`         => :bad_reference
  `r = <0>;`          => :bad_reference
  `c { };`            => :bad_reference
}

test "a fragment needs a target that makes sense" {
  target = each("", `target = <1 1>;`, `target-path;`, `target-path = "/", "/seat";`)
  expect problem_in_raw(car, "/ \{ f \{ {target} __overlay__ \{ }; }; };") == :bad_target
}
