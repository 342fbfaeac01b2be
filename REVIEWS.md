# Reviews

## 2027-01-08, at c87ac6d

One small bug, which needs a base that writes a node's number under both of its names.

### What was tried

All of it went through the public calls, with a tree writer, a reader and a model that were written from
README.md and NOTES.md, and share nothing with the project's. There was no dtc or libfdt to try.

- 40,000 made-up sets of overlays, each shuffled three times, with removals, pieces, path references,
  twins, unaligned references, numbers that wrap, rearranged blocks and used slots. All agreed with the
  model. The exact size was always enough room, one byte less wasn't, and `slots_needed` was enough.
- 360,000 of those calls with a few bytes changed, some with too few slots as well. None panicked, and no
  refusal changed the buffer.
- The ticket's cases, the gaps below, and thousands of overlays in chains, cycles and ties. Case 8 took
  1 ms, and removing 100,000 properties from one node took 0.3 s.

### Bug: a `phandle` that's removed and then set again is silently lost

- **Input:** the base `/ { door { phandle = <1>; linux,phandle = <1>; }; gw { wake = <1>; }; };` and the
  overlay `&{/door} { phandle-; phandle = <1>; };`.
- **Right answer:** the door has `phandle = <1>`. README.md says that removing and setting take effect as
  written, and NOTES.md that `phandle-` works as usual if the node keeps its number under the other name.
- **What it did:** it succeeded, and the door has only `linux,phandle`. This package can still follow
  `wake`, but a reader that only knows `phandle` can't.
- It's the same with the two names swapped, or if the setter is an overlay that builds on the remover.
  If it's an unrelated one, the two should conflict, but they're accepted and `phandle` is gone.

### For the owner to decide

Each of these was seen, follows README.md or NOTES.md, and could hurt a user. Some are settled already.
The base is `/ { can: can@1000 { }; seat: seat { manual; }; gw: gateway { names = "door"; }; };`.

These succeed with no warning:

1. **An unrelated option can undo "builds on", and so reorder a list.** Take `&can { k: k { }; };`, then
   `&k { }; &{/} { ctl: ctl { }; }; &gw { names+ = "first"; };` and `&ctl { }; &gw { names+ = "second"; };`.
   They give "door", "first", "second". Add `&{/} { ctl: ctl { }; };`, and they give "door", "second",
   "first", since a label that's only repeated in a later round isn't built on. An override becomes a
   conflict in the same way, and so it does for a shared path. README.md's advice on order doesn't say so.
2. **Targeting a shared parent hides conflicts, now with removals too.**
   `&{/options} { b { }; }; &seat { heated-; };` takes away the flag that
   `&{/} { options { a { }; }; }; &seat { heated; };` gives.
3. **A reference that's written as a plain number reaches the wrong node.** In
   `&can { tow { phandle = <2>; }; }; &gw { hitch = <2>; };`, tow is renumbered, and hitch leads to the
   base's node 2. Likewise, a base's leftover reference can come to lead to a new node.
4. **A path in a list or with a suffix leads nowhere.** In tow's overlay, `a = &tow, &tow;` and
   `b = "/fragment@0/__overlay__/tow:9600";` still start with "/fragment@0" in the finished tree.
5. **An option with no fragments does nothing,** such as the plain tree `/ { seat { manual-; }; };`.
6. **Separate calls aren't checked against each other.** A second call with `&gw { names+ = "x"; };` adds
   "x" again, and two options that disagree are accepted one at a time.

These are refused, or are slow:

7. **Two options may remove a list, but then one that builds on just one of them can't refill it.** The
   ticket's case 6 becomes a conflict if `&gw { names-; };` is listed too. So is `heated-` beside an
   unrelated `heated`, even on a base that lacks it. This is NOTES.md's second open question.
8. **Two messages mislead.** `level- = <1>`, and `phandle-` on a numbered node, get "a name is missing or
   has a character that isn't allowed". A conflict over a removal says that both give "different values".
9. **Equal lists of references are slow to compare.** 1,000 overlays that each set one property to the
   same 100 references took 16 s, and 40 of them took 18 ms.
