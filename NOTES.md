# Notes

README.md defines the words that are used here.

## Rules that must always hold
1. Every reference still reaches the node that its author meant, whether it's a number or a path
   reference.
2. No two nodes have the same number.
3. Two unrelated overlays that give one property different values are reported as conflicting, in any
   order. That includes pointing it at different nodes, and one setting it while the other extends it,
   whatever the values. It also includes one removing it while the other sets or extends it. Overlays
   that only extend it don't conflict over it, and nor do those that leave it removed, or twins, or
   those that set a name of a node's number.
4. The buffer is never left half changed. A refusal, such as for a missing label or too little room,
   leaves it byte for byte unchanged, and a finished tree opens.
5. Each overlay is applied after those that it builds on, however they're listed. A part of an overlay
   that's left out never changes which overlays build on which.
6. With enough room and slots, whether options are accepted doesn't depend on how they're listed.
7. Nothing that no overlay mentions is changed.
8. Neither applying overlays nor walking the tree allocates memory.
9. Damaged bytes are refused, and never crash startup. Walking an opened tree can't fail.
10. A finished list is its starting value and then each piece that wasn't discarded, whole and exactly
    once, in the same order however the overlays are listed.
11. A property that was removed, and not given again, isn't in the finished tree and takes no room. One
    that's set again is never silently lost, though a name of a number that the node never had stays
    absent. The base's table of names stays whole, but gains no name that the finished tree doesn't use.
12. The size that a refusal gives for room is exact, and `slots_needed` gives enough slots.

## Other rules

### Targets, labels and building on
- A fragment may target a node that an earlier fragment of its overlay added, but not a later one. So an
  overlay that targets /n and then adds /n waits for another that adds /n, and builds on it.
- A path starts with `/` and spells each name in full, with its `@address`. Aliases aren't followed.
- An overlay can't remove a node or a label, or write to `/__symbols__` through a fragment.

### Parts that are left out
- Whatever README.md allows outside the `__overlay__` nodes of an overlay is left out, and a label on it
  is never added.
- A child of the root that has an `__overlay__` is a fragment, even if it's named `__overrides__`.

### Node numbers
- The base's numbers never change. A node keeps its number when an overlay that's merged into it has
  another, and that overlay's references get the kept one.
- A node that has no number gets one when an overlay sets either name, or when a value has a numbered
  reference to it. New numbers count up from the base's highest, and after 0xfffffffe use the gaps from 1.
- A new number is written as `phandle` alone, whichever name an overlay sets. Each number that a node
  has, or gets in the same call, has to keep a name that no overlay removes, even if nothing uses it. So a
  call can't remove both names, even if one is set again before the other goes. Removing the only name is
  reported as damage, even beside an unrelated setter. On a node with no number, removing either name
  works as any removal does.
- A label named `phandle` or `linux,phandle` is read as a number, so an overlay with one is refused.

### Path references
- A string with a doubled slash, or one at its end, isn't a path reference, though `at_path` allows both.
- A value that has a fixup is never a path reference, even if its stored bytes spell such a path.
- A fragment's own `target-path` isn't a path reference, so targeting "/fragment@0/__overlay__/tow" is
  refused as `:missing_path`.

### Extending and removing
- A name that ends in `+` or `-` is only special inside an overlay's `__overlay__` nodes. So a fragment's
  own `target-` or `x++` is left out and isn't refused, and a label named `a+` or `a-` is an ordinary
  label.
- The references in a discarded piece, or in a value that's removed or overridden, still have to lead
  somewhere, and still give their nodes numbers.

### Conflicts
- Values are compared by what they mean. A numbered reference agrees with another to the same node,
  and with a plain number only if the base gives the node that number.
- If an overlay sets or removes a property twice, only the last counts, so `p-; p = <1>;` agrees with
  another's `p = <1>;`.
- Two unrelated overlays conflict if each sets or removes a property and then extends it, even in just
  the same way, unless they're twins.
- A conflict stands even if a third overlay would override both, remove the property, or discard the
  piece that caused it.

### The finished tree
- It's packed, and its header gives its exact size, so any padding around the base's blocks counts as
  room. Reservations and the boot CPU are kept. The bytes past its end mean nothing.
- The base's `nothing` tokens (FDT_NOP) are kept, and don't count as room. An overlay's are left out.
- Added nodes and properties follow those that were there. The order of the list can change their order,
  and which new numbers are given.
- A property that's removed and given again in one call keeps its place in its node. An added one's
  place is where it was first mentioned, even if that was to remove it.

### Refusals
- The order of the list can change which of several faults is reported.
- `:missing_path` names the first overlay in the list that's waiting for a path, even if another would
  have added it but is stuck too, on a path of its own or in a cycle.
- While an overlay is stuck, one that waits for a label in its left-out parts isn't blamed by
  `:missing_label`, and the two may be reported as a `:cycle`.
- A malformed fixup is reported as damage even if its label is missing too.
- Of a property's problems, `:bad_name` comes first, then `:removal_has_value`, and then `:edits_number`.
  So `odd-- = <1>` has a bad name, and `phandle- = <1>` is a removal with a value.
- Names have to be ASCII. `apply` refuses two siblings of one name, and two properties of one name in
  an overlay or in a node whose properties it looks up. `open` doesn't check for those, or that
  numbers are unique.
- A conflict with an overlay that extends something, and is listed twice, names the first of the twins.
- `:outside_fragment` has the byte where the first such node's name starts.
- A name or path in a refusal keeps only its last 120 bytes, and is shown after "…" if it was cut.
