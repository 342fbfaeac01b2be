# devicetree

A carmaker ships one description of a car's electronics, the *base*, and a small *overlay* for each
option, such as heated seats. This Stet package applies a car's overlays to its base at startup, in a
fixed buffer and with no heap. Startup code can then walk the finished description where it lies. If the
options conflict, need something that's missing or don't fit, the package refuses them all and leaves the
buffer as it was.

The base is a flattened devicetree (a .dtb file, version 17), and each overlay is a .dtbo file, in the form
that the devicetree compiler writes with `dtc -@`.

## A first example

This program is demo/first.stet. Its base has a seat, one option adds a heater to the seat, and another
turns that heater up and adds a heated wheel. It compiles them with the project's stand-in for dtc, so it
needs nothing but Stet.

```stet
import devicetree { Slot }
import ../support/dtc

const car = dtc.base(`/ { seat: seat { }; };`)
const heated_seat = dtc.overlay(`&seat { heater: heater { watts = <60>; }; };`)
const winter_pack = dtc.overlay(`&heater { watts = <90>; }; &{/} { wheel { watts = <40>; }; };`)

fn main() {
  var buffer = [u8(0); 4096], slots = [Slot(); 256]
  buffer[..car.size].copy_from(car)

  // List all of the car's options in one call, in any order.
  size = devicetree.apply(edit buffer, [winter_pack, heated_seat], edit slots)

  for step in devicetree.open(buffer[..size]).root().walk() {
    if step is :enter(node) and node.property("watts")?.cell(0) is some(watts) {
      Console.print("{node.name}: {watts} W")
    }
  }
}
```

Run it from the top of this project:

```console
$ stet run demo/first.stet
heater: 90 W
wheel: 40 W
```

The winter pack is listed first, but it's applied second, because it uses the heater that the other option
adds. For a larger car and two refusals, run `stet run demo/main.stet`.

## The words that this page uses

- A devicetree is a tree of *nodes*, such as `seat`. Each has named values, its *properties*, such as
  `watts = <60>`. A node's name may end in an address, as in `can@1000`, and its *path* lists the names
  down from the root, as in /seat/heater.
- A *label* is a name by which any overlay can find a node. `heater: heater { };` defines one, and
  `&heater` uses it.
- A *fragment* is one part of an overlay. It has a *target*, which is a node of the car, and a *body*, whose
  properties and nodes are merged into that target. `&seat { … };` targets a label, and `&{/} { … };`
  targets a path. In a compiled overlay, the first fragment's body is the node `/fragment@0/__overlay__`.
- A *node number* identifies a node. It's stored in the node's `phandle` property, or under the older name
  `linux,phandle`, or under both. A *reference*, written `<&heater>`, puts that number in a value. Each
  overlay is compiled with numbers of its own, so the package renumbers its nodes and references.
- A *fixup* is the compiler's note of where an overlay has a reference.
- Overlays are applied in *rounds*. The first round takes each overlay that needs only the base, and each
  later one takes those whose labels and target paths the earlier rounds have added.
- An overlay *builds on* another if it uses a label, or targets a path, that the other adds, directly or
  through others. Two overlays are *unrelated* if neither builds on the other.
- Two overlays are *twins* if they have the same bytes, up to the size in their headers.

## Using it in your program

Add the package with `stet add PATH/TO/devicetree cars/devicetree`, and write
`import cars/devicetree { Slot }`. The stand-in for dtc is only for this project, so compile your own sources
with the real one, as in `dtc -@ -I dts -O dtb -o car.dtb car.dts`, and include each file as in
`const car: [u8] = embed "car.dtb"`. The example's `main` then stays the same.

You provide all the memory. The buffer starts with the base, and the rest of it is room to grow. The
*slots* are scratch space, in which `apply` plans the result.

| Call | What it does |
|-|-|
| `apply(edit buffer, overlays, edit slots)` | Applies every overlay to the tree at the buffer's start and returns the new size, or fails with a `Refusal` and applies none. |
| `slots_needed(buffer, overlays)` | Returns a number of scratch slots that's sure to be enough. A slot is 72 bytes. The bound is generous, and fewer slots can only cause `:out_of_scratch`. |
| `open(bytes)` | Checks a tree's structure and returns a `Tree`, or fails with a `Damage`. |
| `Tree`: `root`, `at_path`, `labeled`, `numbered` | Find a node. `numbered` follows a reference. Each search reads through the tree, so `walk` is the way to visit many nodes. |
| `Node`: `name`, `number`, `property`, `child`, `properties`, `children`, `walk` | Read a node. |
| `Property`: `name`, `value`, `cell`, `text`, `texts` | Read a property as bytes, 32-bit numbers, a string or a list of strings. |

### Refusals

A `Refusal` prints as a message, and names overlays by their positions in your list, from 0. "Writing an
option", below, explains how an overlay extends or removes a property.

| Refusal | When |
|-|-|
| `:conflict` | Two overlays give one property different values, or one sets it and the other extends it, or one removes it and the other sets or extends it, and neither builds on the other. |
| `:missing_label`, `:missing_path`, `:missing_number` | An overlay needs something that isn't there. |
| `:cycle` | Overlays need each other's labels. |
| `:label_taken` | An overlay puts a label that's in use on a different node. |
| `:no_room` | The finished tree wouldn't fit. It has the exact size that's needed, or 2^32 if the tree would be too large for the format, and then no buffer will do. |
| `:out_of_scratch` | There are too few slots. |
| `:damaged_base`, `:damaged_overlay` | The bytes are invalid. It says how and where. |

A `Damage` has a `problem` that a caller can match, and damage.stet lists them all. Among them are
`:outside_fragment`, `:removal_has_value`, and `:edits_number` for removing or extending a node's number.

The overlay that `:missing_path` names may only be waiting for another that's stuck.

## Writing an option

### Overriding another option

Any overlay may override the base's values. It may also override those of the overlays that it builds on,
since it's applied after them. But two unrelated overlays that give one property different values
*conflict*, and the call is refused.

To build on another overlay without changing anything, add an empty fragment such as `&heater { };`. A label
that an overlay defines itself doesn't count, and nor does the path of a node that's written inside one of
its earlier fragments.

### An overlay's parts

Each child of an overlay's root has to be a fragment, with a child named `__overlay__` or `__dormant__`, or
else be named `__symbols__`, `__fixups__`, `__local_fixups__` or `__overrides__`. Any other makes it a damaged
overlay. Switched-off (`__dormant__`) parts, `__overrides__` and the root's properties are left out.

A use of a label only counts inside a fragment's `__overlay__`, or as the target of a fragment that has one.
Any other needs no such label, makes nothing wait, and makes no overlay build on another. A malformed fixup
is damage, wherever it points.

### Path references

An overlay can give one of its own nodes an alias:

```dts
&can { tow: tow { }; };
&{/aliases} { hitch = &tow; };  // Stored as "/fragment@0/__overlay__/tow", and becomes "/can@1000/tow".
```

The format doesn't mark such strings. So a value that an overlay gives to any property is a *path
reference* if it's a single string, whose only zero byte is its last, and is exactly the path, in that
overlay's own tree, of a fragment's `__overlay__` node or of a node inside one. The fragment may come
earlier or later, and the node needs no label.

- It's written as the node's full path in the finished tree. For an `__overlay__` node that's its
  target's path, and the root's is "/".
- For conflicts it's compared as it would be written, so it agrees with another path reference to the
  same node, and with a plain string that spells the finished path.
- It gives no node a number, and makes no overlay build on another.

### Extending a list

Several options can each add to one property. One that's named `NAME+` *extends* its node's NAME: its
value, a *piece*, goes on the end with nothing between. No property `NAME+` is written.

```dts
gw: gateway { wake = <&door>; names = "door"; };  // The base

&gw { wake+ = <&tow>; names+ = "tow"; };          // In the towing option
&gw { wake+ = <&keyless>; names+ = "keyless"; };  // In keyless entry, whose overlay is larger

gw: gateway { wake = <&door &tow &keyless>; names = "door", "tow", "keyless"; };  // The result
```

- A missing NAME starts empty, so even an empty piece creates it. A later call extends it again.
- References in a piece work as in any value, and each piece is judged on its own as a path reference.
- Pieces go in the order of their overlays' rounds. Within a round the smaller overlay goes first, by the
  size in its header, and in a tie the one with the lower byte where they first differ. Within an overlay
  they go as written.
- Equal pieces are all kept, so lists that run side by side stay aligned. But twins contribute once
  between them, and never conflict with each other.
- Overlays that only extend a property never conflict over it. If one sets it and an unrelated one
  extends it, they conflict over NAME, whatever the values.
- An overlay that builds on a setter extends the value that was set. Setting a property discards its
  earlier pieces, from the overlays that the setter builds on and from the setter itself. Its own
  discarded pieces cause no conflict.
- `phandle+`, `linux,phandle+`, a lone `+` and a name that ends in `++` are refused as a damaged overlay.
  The base's names are never special.

`texts` steps through a list of strings. An empty value is an empty list, and it returns none for any
other that doesn't end in a zero byte or isn't UTF-8.

```stet
if tree.labeled("gw")?.property("names")?.texts() is some(names) {
  for name in names { Console.print("{name} can wake the car") }
}
```

### Removing a property

A flag counts as on just by being there, so an option has to be able to take it away. An empty property
that's named `NAME-` *removes* its node's NAME. No property `NAME-` is written.

```dts
seat: seat { manual; level = <1>; };  // The base

&seat { manual-; };                   // In the power seat option

seat: seat { level = <1>; };          // The result
```

- NAME may come from the base, from an overlay that this one builds on, or from this one. A list goes
  with all its pieces.
- Removing what isn't there is no error and adds nothing. Several options may remove the same property.
- Within an overlay, removing, setting and extending take effect as written. After a removal, that
  overlay or one that builds on it may set NAME again, or extend it from empty.
- If one overlay removes NAME and an unrelated one sets or extends it, they conflict, even if the base
  has no NAME. Removing it and then extending it counts as setting and extending.
- A removed property takes no room, so the finished tree may be smaller than the base. The base's table
  of names stays whole, and gains no name that the finished tree doesn't use.
- A `NAME-` that has a value, a lone `-`, and a name that ends in `--`, `+-` or `-+` are refused as a
  damaged overlay. The base's names are never special.
- **A node's number can't be taken away,** since references rely on it. A `phandle-` or `linux,phandle-`
  that would do so is refused as a damaged overlay too, even if it's then set again.
- A node that has both names may lose one. That comes back if its remover, or an overlay that builds on
  the remover, sets it again, and holds the node's own number whatever was written. An unrelated setter
  conflicts with the remover, but two setters never conflict. A numbered node gains no name that it lacked.
  dtc sets `phandle` in each node that an overlay labels, so that overlay is a setter too.

NOTES.md has the finer rules.

## Limits that can surprise you

These cases succeed with no warning, though the result may not be what you meant.

- **Two options' nodes of one name and parent become one node.** If each adds its own `ecu@20` to a bus,
  the car gets one device with the properties and labels of both, unless their values conflict.
- **A node that's written without its `@address` is a different node.** `&{/} { can { … }; };` adds /can,
  and leaves /can@1000 as it was.
- **A reference that's written as a plain number isn't renumbered,** since it has no fixup. `hitch = <2>`
  leads to whichever node ends up with that number, so write `hitch = <&tow>`. Likewise, a reference that
  the base has left over from an erased node can come to lead to a new node.
- **A path with a suffix, such as ":9600", or in a list of strings, isn't rewritten.** Nor is any of the
  base's values. To get a path into a list, give it as a piece of its own.
- **Targeting a shared parent hides conflicts.** An overlay that targets /options builds on all who add it,
  and can then override or remove any of their values, anywhere. To stay unrelated, it should write that
  parent itself, as in `&{/} { options { … }; };`.
- **Any edit to an overlay can move its pieces in a list,** though the order of your call's list can't. An
  option that must come after another should build on it, as by `&tow { };`, since extending doesn't itself
  do that. If several options add a label or a path, only those of the earliest round are built on, so use a
  label that just one option defines.
- **Two different options with the same bytes are twins.** If each says only `&gw { loads+ = <5>; };`, they
  add one 5 between them. Two copies of one option aren't twins if the size in one's header includes padding.
- **Separate calls aren't checked against each other.** A finished tree is just a base to the next call,
  which may override its values with no conflict, or add the same pieces again.
- **An overlay can't set, extend or remove a property whose own name ends in `+` or `-`.** Its `dab+`
  extends `dab`, even where the base has a flag named `dab+`.
- **The format has no checksum, so check your files before you apply them.** A bad bit that leaves a
  well-formed file, as in a value or a device's name, isn't noticed.

One case is refused, though each option would work alone.

- **All options share their labels, even those that an option only uses for itself.** If two put `pins:`
  on different nodes, the call fails with `:label_taken`, and the car gets none of its options.

Some large inputs are slow, and nothing limits the time for input that was made to be slow.

- The time grows with the square of the length of a chain, in which each overlay builds on the next, or of
  the number of overlays that set, extend or remove one property. It grows with the cube if each overlay of
  a chain also overrides a property of a node that many others add: 1,000 of each take a second.
- Hundreds of equal lists of references are slow to compare. 1,000 overlays that each set one property to
  the same 100 references take tens of seconds.
- Thousands of fragments that add and target one node are slow. An overlay that writes a new /o in each of
  20,000 fragments, with another that targets /o as often, takes a few seconds.
- Thousands of waiting overlays are slow to refuse. 2,000 that each use 100 labels of the last one take a
  few seconds to refuse if that one lacks a label.

## How it works

`apply` first plans the whole result in the slots, without writing to the buffer (plan.stet), and
checks that the plan can be carried out (preflight.stet). Only then does it shift the base's bytes, each
straight to its final place, and fill in the gaps (rewrite.stet).

bench/main.stet measured these times for `apply` on one x86-64 core. Opening and walking the first
result takes 0.07 ms.

| Base | Overlays | Time |
|-|-|-|
| 190 KB, 1,000 devices | 40 | 0.3 ms |
| 20 MB, 100,000 devices | 1,000 | 80 ms |
| 190 KB | 1,000, each building on the next | 36 ms |
| 190 KB | 1,000, each extending the same three lists | 26 ms |
| 190 KB | 1,000, each removing a property of a different device | 19 ms |

## What's proved

In short, it's proved that a refusal changes nothing, that `open` accepts every finished tree, and that
reading a tree can't crash or hang. **That the finished tree is the one that the options ask for is only
tested,** though some steps on the way to it are proved.

These statements are proved in full. They hold for any bytes, and whatever the slots held
before the call.

- Whenever `apply` refuses, for any reason, the whole buffer is byte for byte unchanged.
- Whenever it succeeds, the finished tree opens, and has the size that was returned.
- `apply` always ends, and once it has begun to change the buffer it can't panic. Before that, it can
  only panic at the checks in the next section.
- `open` ends and doesn't panic. The same goes for every call on a `Tree` or its parts, and their
  iterators all come to an end.
- `texts` accepts just the values that are empty, or are UTF-8 and end in a zero byte. It starts at the
  value's start, and each step gives what's before the next zero byte, until nothing is left.
- No call that's listed under "Using it" allocates memory in a native build. The compiler checks that in
  this package's own builds, and not again in an importer's. Printing a refusal does allocate.

The rules below are proved only in part, for single steps of `apply`. **Each rule as a whole is only
tested,** since no proof joins the steps up. That leaves three gaps that they all share:

- finding every number, reference, piece and removal in the inputs;
- finding the right node for each label, path and target, and the right property for each name;
- taking each step wherever it's needed, and carrying its answer through to the finished tree.

| Rule | The part that's proved | Also only tested |
|-|-|-|
| Numbers stay unique | The plan never gives two nodes the same number. Numbering a node keeps the number that it has, or else gives it a valid one. | That the finished tree has just the planned numbers. |
| Numbered references reach their nodes | Each reference gets the number of the node that was found for it. A value that's copied from an overlay is written with those numbers, and its other bytes as they were. | The path that's written for a label. |
| Path references reach their nodes | A value is only taken for a path reference if it's exactly the path of one of its overlay's nodes. It then leads to the node that this was merged into. | The path that's written for it, alone or in a list. |
| Conflicts are reported | Given which overlays are related, and what each does to a property, comparing them reports a conflict exactly when there is one, and names two that conflict. The table of refusals says what a conflict is. Values are compared as they'd be written, so two that give a node's number always agree, and a new node number never matches a plain one. | Which overlays are related, whether each sets, extends or removes, and which values give a node's number. The path in the message. |
| Lists are whole and in order | Overlays with pieces are sorted by size and then by bytes, and only a twin is left out. A piece goes on the end of the value so far. The base's value and the pieces are written in the planned order, with nothing between. | That each piece is added just once, by its round and then in that sorted order. That the right pieces are discarded. |
| Removed properties are gone | A removal marks NAME as removed from its node, in the plan. If NAME was found in the base, the edit for it cuts out the whole property and puts nothing there. If not, there's no edit. | That it stays removed until it's given again, and then comes back. That no unused name is added, and that no node loses its number. |
| Nothing else changes | Apart from its header and the gaps between its blocks, each byte of the base that the plan doesn't replace is in the finished tree, in its block and in order. | That the plan changes what the overlays ask for and nothing else, under the right names. |

soundness.stet has the rules that each step of planning keeps, grammar.stet says which bytes open,
and rewritten.stet says what the rewrite leaves in the buffer.

A program that imports the package proves much of this again, so its first `stet prove` takes most of a
minute on four cores. The panics, guards and loops that `stet add` counts include those that the claims
rule out.

## What's checked on every call

A bug in planning could fail one of these checks. That's a panic, with the buffer still unchanged.
The claim on `apply` lists them.

- The planned edits are in order, don't overlap, add up to the finished size, have valid names and
  nesting, and write no property that's planned as removed. Each value, and each piece of a list, has
  exactly the room that it needs (preflight.stet). All that's proved about writing rests on this check:
  that it can't panic, that the result opens, and that values, lists and kept bytes come out whole.
- No offset or size comes out negative.
- There's a number left to give, a property that was just set can be found, and an overlay that's stuck
  is waiting for something.

## What's only tested

- Each rule in the table above as a whole, and that overlays go in dependency order. That `apply`
  succeeds when it should, and that it refuses a missing label or path, a cycle, a taken label, a
  forbidden name or a node outside every fragment, and names the right mistake. That parts that are left
  out need no label and hide no conflict, and that the list's order doesn't change what's accepted.
  Besides examples, it's compared with a plain version (tests/model.tests) on:
  - over a thousand made-up orders, with addresses, scattered numbers, labeled fragments, nodes that
    have two labels, path references, values that nearly are, and the format's special names where
    they mean nothing;
  - as many again with pieces, and with overlays that are listed twice, and again with removals too;
  - as many that remove the names of numbers, and that use labels in parts that are left out;
  - such orders with their blocks rearranged, their names shared and `nothing` tokens put in;
  - every way for three small overlays to add, label or target one node, while two disagree about it;
  - every way for two overlays to set, extend and remove a property in one or two fragments, related
    or not, and likewise to set and remove the two names of a number.
- That the checks above never fail. They're also tried on damaged input, on trees that are 100,000
  nodes deep, and by slow/oversized.sh on a tree that would have over 2^56 bytes.
- That `:no_room` has the exact size, and that a buffer of that size is enough. That `slots_needed` gives
  enough slots, ends and doesn't panic.
- That a walk or a search gives the right nodes and values.

The tests' trees are written by hand from the Devicetree Specification, or compiled by a stand-in for
dtc in support/. The package hasn't yet been tried on the output of the real dtc, or against libfdt.
