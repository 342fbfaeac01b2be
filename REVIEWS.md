# Reviews

## 2027-01-08, at c87ac6d

One small bug, which needs a base that writes a node's number under both of its names.

### What was tried

All of it went through the public calls, with a tree writer, a reader and a model that were written from
README.md and NOTES.md, and share nothing with the project's. There was no dtc or libfdt to try.

- 40,000 made-up sets of overlays, each shuffled three times, with removals, pieces, path references,
  twins, unaligned references, numbers that wrap, rearranged blocks and used slots. All agreed with the
  model. The exact size was always enough room, one byte less wasn't, and `slots_needed` was enough.
- 360,000 of those calls with a few bytes changed, some with too few slots as well. None panicked, and no
  refusal changed the buffer.
- The ticket's cases, the gaps below, and thousands of overlays in chains, cycles and ties. Case 8 took
  1 ms, and removing 100,000 properties from one node took 0.3 s.

### Bug: a `phandle` that's removed and then set again is silently lost

- **Input:** the base `/ { door { phandle = <1>; linux,phandle = <1>; }; gw { wake = <1>; }; };` and the
  overlay `&{/door} { phandle-; phandle = <1>; };`.
- **Right answer:** the door has `phandle = <1>`. README.md says that removing and setting take effect as
  written, and NOTES.md that `phandle-` works as usual if the node keeps its number under the other name.
- **What it did:** it succeeded, and the door has only `linux,phandle`. This package can still follow
  `wake`, but a reader that only knows `phandle` can't.
- It's the same with the two names swapped, or if the setter is an overlay that builds on the remover.
  If it's an unrelated one, the two should conflict, but they're accepted and `phandle` is gone.

### For the owner to decide

Each of these was seen, follows README.md or NOTES.md, and could hurt a user. Some are settled already.
The base is `/ { can: can@1000 { }; seat: seat { manual; }; gw: gateway { names = "door"; }; };`.

These succeed with no warning:

1. **An unrelated option can undo "builds on", and so reorder a list.** Take `&can { k: k { }; };`, then
   `&k { }; &{/} { ctl: ctl { }; }; &gw { names+ = "first"; };` and `&ctl { }; &gw { names+ = "second"; };`.
   They give "door", "first", "second". Add `&{/} { ctl: ctl { }; };`, and they give "door", "second",
   "first", since a label that's only repeated in a later round isn't built on. An override becomes a
   conflict in the same way, and so it does for a shared path. README.md's advice on order doesn't say so.
2. **Targeting a shared parent hides conflicts, now with removals too.**
   `&{/options} { b { }; }; &seat { heated-; };` takes away the flag that
   `&{/} { options { a { }; }; }; &seat { heated; };` gives.
3. **A reference that's written as a plain number reaches the wrong node.** In
   `&can { tow { phandle = <2>; }; }; &gw { hitch = <2>; };`, tow is renumbered, and hitch leads to the
   base's node 2. Likewise, a base's leftover reference can come to lead to a new node.
4. **A path in a list or with a suffix leads nowhere.** In tow's overlay, `a = &tow, &tow;` and
   `b = "/fragment@0/__overlay__/tow:9600";` still start with "/fragment@0" in the finished tree.
5. **An option with no fragments does nothing,** such as the plain tree `/ { seat { manual-; }; };`.
6. **Separate calls aren't checked against each other.** A second call with `&gw { names+ = "x"; };` adds
   "x" again, and two options that disagree are accepted one at a time.

These are refused, or are slow:

7. **Two options may remove a list, but then one that builds on just one of them can't refill it.** The
   ticket's case 6 becomes a conflict if `&gw { names-; };` is listed too. So is `heated-` beside an
   unrelated `heated`, even on a base that lacks it. This is NOTES.md's second open question.
8. **Two messages mislead.** `level- = <1>`, and `phandle-` on a numbered node, get "a name is missing or
   has a character that isn't allowed". A conflict over a removal says that both give "different values".
9. **Equal lists of references are slow to compare.** 1,000 overlays that each set one property to the
   same 100 references took 16 s, and 40 of them took 18 ms.

## 2027-01-08, a second look, at 184da9e

No new bug. The one above is still there.

### What was tried

This looked where the first review didn't, from a separate program that imports the package by
`stet add`. The tree writer, the reader and the model were again new. There was still no dtc or libfdt.

- slow/importer.sh, and README.md's first example just as it's printed. Both work. So does a freestanding
  C library that applies and walks the demo's car, and it links with no allocator.
- 120,000 made-up calls, half of them in a release build, in runs of three where each finished tree was
  the next base. They had targets by number and by the overlay's own labels, fragments with both kinds of
  target or with no `__overlay__`, labels on a fragment's body, and nodes with the format's special
  names. All agreed with the model.
- The 45,000 refusals among those. Each named the right overlays, and the right label, path or property.
- Each call on `Tree`, `Node` and `Property`, throughout the 75,000 finished trees, with values that were
  empty, unaligned or not UTF-8. All gave the right answers.
- The gaps below, a base of 200 MB (49 ms), and 200,000 siblings with similar names or evenly spaced
  numbers (under 0.25 s).

### For the owner to decide

Each of these was seen, is allowed by README.md or NOTES.md, and could hurt a user. The base is the one
above, and the numbers carry on from its list.

These succeed with no warning:

10. **A part of an overlay that's left out can still hide a conflict.** `&seat { level = <2>; };` conflicts
    with `&can { tow: tow { }; }; &seat { level = <1>; };`. Give the first a switched-off fragment,
    `fragment@9 { target = <&tow>; __dormant__ { x; }; };`, and it builds on the second and overrides it.
    Alone, it's then refused for lack of `&tow`. So is `/ { x = <&tow>; };`. That does use a label, but
    NOTES.md also says that such parts are left out, and doesn't say which rule wins.
11. **Two devices at one address become one.** `&can { tow: ecu@20 { tow-load = <750>; }; };` and
    `&can { cam: ecu@20 { pixels = <9>; }; };` give one node with both properties and both labels.
12. **A name without its address makes a second node.** `&{/} { can { status = "okay"; }; };` adds /can,
    and leaves /can@1000 as it was.
13. **A flag whose real name ends in `+` turns on another.** `&gw { dab+; };`, as for a DAB+ radio, gives
    `dab`, even where the base has `dab+`.
14. **Twins go by their bytes alone.** Two different options that each say just `&gw { loads+ = <5>; };`
    add one 5 between them. Two copies of one option add its piece twice if one copy's size has padding.
15. **There's no checksum, so one bad bit can misdirect a reference.** In
    `&can { tow: tow { }; }; &gw { wake = <&tow>; };`, turn `__local_fixups__` into `__local_fixupr__`, and
    wake leads to /can@1000. Likewise, a fragment whose `__overlay__` is misspelled is skipped while the
    rest of its option is applied. README.md doesn't tell callers to check their files first.
16. **A node that only has `linux,phandle` can't be given `phandle`.** On `n { linux,phandle = <1>; };`,
    `phandle = <1>;` adds nothing, and `phandle = <1>; linux,phandle-;` is refused. This is worth settling
    along with the bug above.

These are refused, or are slow:

17. **Labels that options only use for themselves still collide.** `&can { pins: a { }; };` and
    `&seat { pins: b { }; };` are refused together as `:label_taken`, so the car gets none of its options.
18. **Two slow cases aren't among README.md's.** An overlay that writes a new /o in each of 20,000
    fragments, with one that targets /o as often, took 4.7 s. And 2,000 overlays that each use 100 labels
    of the last one apply in 0.1 s, but took 2 s to refuse when that one lacked a label.
