import ./by_hand

test "a base is compiled to the bytes that were worked out by hand" {
  expect base(`/dts-v1/; / { model = "gt"; seat { phandle = <7>; }; };`) == by_hand.small_car()
}

test "labels get numbers that aren't taken, and are listed" {
  expect base(`/ { a: x { p = <&b>, [01 02]; }; b: y { phandle = <1>; }; };`) == base(`
    / {
      x { p = [00000001 0102]; phandle = <2>; };
      y { phandle = <1>; };
      __symbols__ { a = "/x"; b = "/y"; };
    };
    `)

  expect base(`/ { p = <&nobody>; };`) fails UnknownLabel { label: "nobody" }
}

// The second text has the form that the Linux kernel's notes on overlays describe.
test "an overlay has fragments, and lists its references" {
  compiled = overlay(`&seat { pad: pad { p = <5 &bus &pad>; }; }; &{/body} { q = <&bus>; };`)
  expect compiled == base(`
    / {
      fragment@0 {
        target = <0xffffffff>;
        __overlay__ { pad { p = <5 0xffffffff 1>; phandle = <1>; }; };
      };
      fragment@1 { target-path = "/body"; __overlay__ { q = <0xffffffff>; }; };
      __symbols__ { pad = "/fragment@0/__overlay__/pad"; };
      __fixups__ {
        seat = "/fragment@0:target:0";
        bus = "/fragment@0/__overlay__/pad:p:4", "/fragment@1/__overlay__:q:0";
      };
      __local_fixups__ { fragment@0 { __overlay__ { pad { p = <8>; }; }; }; };
    };
    `)
}

test "labels before a fragment are on its body" {
  expect overlay(`a: b: &{/} { };`) == base(`
    / {
      fragment@0 { target-path = "/"; __overlay__ { phandle = <1>; }; };
      __symbols__ { a = "/fragment@0/__overlay__"; b = "/fragment@0/__overlay__"; };
    };
    `)
}

test "a label that isn't among cells stands for its node's path in the same source" {
  expect base(`/ { p = &a, [01]; x { a: y { }; }; };`)
    == base(`/ { p = "/x/y", [01]; x { a: y { }; }; };`)
  expect overlay(`&bus { p = &a; a: y { }; };`)
    == overlay(`&bus { p = "/fragment@0/__overlay__/y"; a: y { }; };`)

  expect overlay(`&bus { p = &bus; };`) fails UnknownLabel { label: "bus" }
}

test "what's written at an overlay's root follows its fragments, and has its references listed" {
  expect overlay(`/ { p = <&bus>; off { target = <&bus>; }; }; &{/} { };`) == base(`
    / {
      p = <0xffffffff>;
      fragment@0 { target-path = "/"; __overlay__ { }; };
      off { target = <0xffffffff>; };
      __fixups__ { bus = "/:p:0", "/off:target:0"; };
    };
    `)
}
