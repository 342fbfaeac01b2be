# devicetree

Applies option overlays to the description of a car's hardware, in a fixed buffer and with no heap.
The base is a flattened devicetree (a .dtb, version 17), and each option is an overlay (a .dtbo), in
the form that `dtc -@` writes. The package puts the overlays in dependency order, renumbers their
nodes and references, and connects their labels. Startup code can then walk the result where it lies.

## Using it

Add it to your program with `stet add PATH/TO/devicetree cars/devicetree`.

```stet
import cars/devicetree { Slot }

const car: [u8] = embed "car.dtb"
const heated_seats: [u8] = embed "heated-seats.dtbo"
const winter_pack: [u8] = embed "winter-pack.dtbo"

fn main() {
  var buffer = [u8(0); 4096], slots = [Slot(); 256]
  buffer[..car.size].copy_from(car)

  // List all of the car's options in one call, in any order.
  size = devicetree.apply(edit buffer, [winter_pack, heated_seats], edit slots)

  for step in devicetree.open(buffer[..size]).root().walk() {
    if step is :enter(node) and node.property("watts")?.cell(0) is some(watts) {
      Console.print("{node.name}: {watts} W")
    }
  }
}
```

demo/ has the source of those three files, and a program that also shows two refusals. Build it with
`stet build demo/main.stet -o tmp/demo`, and run tmp/demo.

| Call | What it does |
|-|-|
| `apply(edit buffer, overlays, edit slots)` | Applies every overlay to the tree at the buffer's start and returns the new size, or fails with a `Refusal` and applies none. |
| `slots_needed(buffer, overlays)` | Returns a number of scratch slots that's sure to be enough. A slot is 72 bytes. The bound is generous, and fewer slots can only cause `:out_of_scratch`. |
| `open(bytes)` | Checks a tree's structure and returns a `Tree`, or fails with a `Damage`. |
| `Tree`: `root`, `at_path`, `labeled`, `numbered` | Find a node. `numbered` follows a reference. Each search reads through the tree, so `walk` is the way to visit many nodes. |
| `Node`: `name`, `number`, `property`, `child`, `properties`, `children`, `walk` | Read a node. |
| `Property`: `name`, `value`, `cell`, `text` | Read a property as bytes, 32-bit numbers or a string. |

An overlay *builds on* another if it uses a label, or targets a path, that the other adds, directly or
through others. It's then applied later, and may override the other's values. To say so without
changing anything, give it an empty fragment such as `&seat_controller { };`. A label that it defines
itself doesn't count, and nor does the path of a node that's written inside one of its earlier fragments.

A `Refusal` prints as a message, and names overlays by their positions in your list, from 0.

| Refusal | When |
|-|-|
| `:conflict` | Two overlays give one property different values, and neither builds on the other. |
| `:missing_label`, `:missing_path`, `:missing_number` | An overlay needs something that isn't there. |
| `:cycle` | Overlays need each other's labels. |
| `:label_taken` | An overlay puts a label that's in use on a different node. |
| `:no_room` | The finished tree wouldn't fit. It has the exact size that's needed. |
| `:out_of_scratch` | There are too few slots. |
| `:damaged_base`, `:damaged_overlay` | The bytes are invalid. It says how and where. |

NOTES.md has the finer rules.

## How it works

`apply` first plans the whole result in the slots, without writing to the buffer (plan.stet). Only then
does it shift the base's bytes, each straight to its final place, and fill in the gaps (rewrite.stet).

bench/main.stet measured these times for `apply` on one x86-64 core. Opening and walking the first
result takes 0.07 ms.

| Base | Overlays | Time |
|-|-|-|
| 190 KB, 1,000 devices | 40 | 0.3 ms |
| 20 MB, 100,000 devices | 1,000 | 80 ms |
| 190 KB | 1,000, each building on the next | 36 ms |

The time grows with the square of a chain's length, or of the number of overlays that set one
property, and nothing limits it for input that was made to be slow.

## What's proved

- Whenever `apply` refuses, for any reason, the whole buffer is byte for byte unchanged. When it
  succeeds, the size that it returns fits in the buffer.
- No call in the table above allocates memory in a native build. Printing a refusal does.
- `open` ends and doesn't panic, whatever bytes it's given.

## What's only tested

- That `apply` succeeds when it should, every reference reaches its intended node, numbers stay
  unique, overlays go in dependency order, and exactly the real conflicts are reported. Besides
  examples, over a thousand made-up orders are compared with a plain version (tests/model.tests).
- That a buffer of exactly the finished size is enough, and that so is `slots_needed`.
- That `apply` and walking end without a panic. They're tried on damaged input, and on trees that are
  100,000 nodes deep. Their indexes and sums are checked at run time where they aren't proved.

The tests' trees are written by hand from the Devicetree Specification, or compiled by a stand-in for
dtc in support/. The package hasn't yet been tried on the output of the real dtc, or against libfdt.
