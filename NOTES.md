# Notes

## Open questions about the spec
None.

## Rules that must always hold
1. Every reference still reaches the node that its author meant, whether it's a number or a path
   reference, which README.md defines.
2. No two nodes have the same number.
3. Two unrelated overlays that give one property different values are reported as conflicting, in any
   order. That includes pointing it at different nodes, and one setting it while the other extends it,
   whatever the values. It also includes one removing it while the other sets or extends it. Overlays
   that only extend it don't conflict over it, and nor do those that leave it removed, or twins, or
   those that set a name of a node's number.
4. A refusal, such as for a missing label or too little room, leaves the buffer byte for byte
   unchanged.
5. Each overlay is applied after those that it builds on, however they're listed, and nothing that
   no overlay mentions is changed.
6. Neither applying overlays nor walking the tree allocates memory.
7. Damaged bytes are refused, and never crash startup.
8. The buffer is never left half changed. A finished tree opens, and walking an opened tree can't fail.
9. A finished list is its starting value and then each piece that wasn't discarded, whole and exactly
   once, in the same order however the overlays are listed.
10. A property that was removed, and not given again, isn't in the finished tree. It takes no room, and
    the base's table of names stays whole but gains no name that the finished tree doesn't use.
11. The size that a refusal gives for room is exact, and `slots_needed` gives enough slots.
12. A part of an overlay that's left out never changes which overlays build on which.
13. Removing a property and setting it again never silently loses it. A name of a number that the node
    never had isn't lost, and stays absent.
14. With enough room and slots, whether options are accepted doesn't depend on how they're listed.

## Other rules
- The base is a flattened devicetree (a .dtb) of version 17, and the overlays are .dtbo files. A "node
  number" is a `phandle`.
- One overlay builds on another if it uses a label, or targets a path, that the other adds, directly or
  through others. It may then override the other's values. Any other two are unrelated. What an overlay
  supplies for itself doesn't count: a label that it defines, or a path to a node that's written inside
  one of its earlier fragments. So one that adds /n and then targets /n doesn't build on another that
  adds /n, but with those two fragments swapped it does.
- If several overlays each write a new `/options { … }` around their own nodes, one that targets
  /options builds on them all. It can then override any of their values, anywhere, with no conflict.
- If one overlay of several is refused, none is applied. The refusal says which it was.
- Overlays from separate calls don't conflict. A finished tree is just a base to the next call, which
  may override it.
- `:missing_path` names the first overlay in the list that's waiting for a path, even if another would
  have added it but is stuck too, on a path of its own or in a cycle.
- A label in a part that's left out is never added. But while its overlay is stuck, one that waits for that
  label isn't blamed by `:missing_label`, and the two may be reported as a `:cycle`.
- For a tree that's too large for the format, `:no_room` has 2^32 as the size.
- The base's node numbers never change. A node keeps its number when an overlay that's merged into it
  has another, and that overlay's references get the kept one.
- New numbers count up from the base's highest, and after 0xfffffffe use the gaps from 1. They're
  written as `phandle` alone, whichever name an overlay sets. `linux,phandle` is read too.
- A base doesn't mark its references. If one is left over from an erased node, a new node may get its
  number.
- A label named `phandle` or `linux,phandle` is read as a number, so an overlay with one is refused.
- A labeled node that has no number gets one when a value refers to it.
- The order of the list can change which new numbers are given, the order of added nodes and
  properties, and which of several faults is reported. Added ones follow those that were there.
- Overlays go in rounds, each as soon as what it needs is there. If several add the same node or
  label in one round, its users build on them all. One that only repeats it later isn't built on.
- Values are compared by what they mean. A numbered reference agrees with another to the same node,
  and with a plain number only if the base gives the node that number.
- A string with a doubled slash, or one at its end, isn't a path reference, though `at_path` allows both.
- A value that has a fixup is never a path reference, even if its stored bytes spell such a path.
- A fragment's own `target-path` isn't a path reference, so targeting "/fragment@0/__overlay__/tow" is
  refused as `:missing_path`.
- If an overlay sets or removes a property twice, only the last counts, so `p-; p = <1>;` agrees with
  another's `p = <1>;`. A conflict stands even if a third overlay would override both, remove the
  property, or discard the piece that caused it.
- Two unrelated overlays conflict if each sets a property and then extends it, even in just the same way,
  unless they're twins. The owner has settled this.
- `phandle-` and `linux,phandle-` are refused if they'd take away a number that the node has, or gets in
  the same call, even one that nothing uses or that's then set again. They work as usual if it has none,
  or still has it under the other name. The owner has settled this.
- So a call can't remove both names of a node's number, even if one is set again before the other goes.
  Removing its only name is reported as damage, even beside an unrelated setter.
- An overlay that removes a property conflicts with an unrelated one that sets or extends it, even if the
  base doesn't have it. So do two that each remove it and then extend it, unless they're twins. The owner
  has settled this.
- A name that ends in `+` or `-` is only special inside an overlay's `__overlay__` nodes. So a fragment's
  own `target-` or `x++` is left out and isn't refused, and a label named `a+` or `a-` is an ordinary
  label. The owner has settled this.
- Within a node, `NAME`, `NAME+` and `NAME-` take effect as written, so `p+ = <1>; p = <2>;` gives `<2>`.
- The references in a discarded piece or a removed value still have to lead somewhere, and still give
  their nodes numbers, as an overridden value's do.
- A property that's removed and given again in one call keeps its place in its node. An added one's
  place is where it was first mentioned, even if that was to remove it.
- A conflict with an overlay that extends something, and is listed twice, names the first of the twins.
- Of a property's problems, `:bad_name` comes first, then `:removal_has_value`, and then `:edits_number`.
  So `odd-- = <1>` has a bad name, and `phandle- = <1>` is a removal with a value.
- An overlay can't set, extend or remove a property of the base whose name ends in `+` or `-`. Its `odd+`
  extends `odd`, and its `odd-` removes `odd`.
- A fragment may target a node that an earlier fragment of its overlay added, but not a later one.
- A path starts with `/` and spells each name in full, with its `@address`. Aliases aren't followed.
- Only the references that an overlay lists as fixups are renumbered.
- Whatever README.md allows outside the `__overlay__` nodes of an overlay is left out, as are labels on it.
  A child of the root that has an `__overlay__` is a fragment, even if it's named `__overrides__`.
- A malformed fixup is reported as damage even if its label is missing too.
- `:outside_fragment` has the byte where the first such node's name starts.
- An overlay can't remove a node or a label, or write to `/__symbols__` through a fragment.
- Names have to be ASCII. `apply` refuses two siblings of one name, and two properties of one name in
  an overlay or in a node whose properties it looks up. `open` doesn't check for those, or that
  numbers are unique.
- The finished tree is packed, and its header gives its exact size, so any padding around the base's
  blocks counts as room. Reservations and the boot CPU are kept. The bytes past its end mean nothing.
- The base's `nothing` tokens (FDT_NOP) are kept, and don't count as room. An overlay's are left out.
- A name or path in a refusal keeps only its last 120 bytes, and is shown after "…" if it was cut.
