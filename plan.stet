// Works out the finished tree in the scratch space, reading the buffer and never changing it. Every
// reason to refuse is found here.

import ./fragments
import ./index
import ./inputs { Input, Inputs, base_input, overlay_at }
import ./labels
import ./merge
import ./references
import ./refusal { Excerpt, Refusal }
import ./scratch { Overlay, Slot, header, no_property, overlay, property }
import ./splices { Splices }
import ./tree { Tree }

// A typical tree has a key for about every 64 bytes. A denser one only makes the chains longer.
const bytes_per_key = 64

internal fn make(edit slots: [Slot], buffer: [u8], overlays: [[u8]]) -> Splices fails Refusal {
  claim if succeeds { result.after.size <= buffer.size }

  inputs = Inputs { base: open_base(buffer), overlays }
  index_inputs(edit slots, inputs)
  for position in 0..overlays.size {
    input = overlay_at(position)
    references.read_local(edit slots, inputs, input)
    connect_labels(edit slots, inputs, input)
    fragments.place(edit slots, inputs, input)
    labels.define(edit slots, inputs, input)
    merge.set_properties(edit slots, inputs, input)
  }

  splices.list(edit slots, inputs, header(slots).root, buffer.size)
}

fn index_inputs(edit slots: [Slot], inputs: Inputs) fails Refusal {
  total_size = inputs.base.bytes.size + inputs.overlays.sum(bytes => bytes.size)
  scratch.start(edit slots, total_size / bytes_per_key)

  // These come first, so that an overlay's Input is also the index of its slot.
  for _ in inputs.overlays { _ = scratch.add(edit slots, :overlay(Overlay {})) }

  root = index.add_input(edit slots, inputs, base_input, inputs.base)
  header(edit slots).root = root
  for position, bytes in inputs.overlays {
    input = overlay_at(position)
    own_root = index.add_input(edit slots, inputs, input, open_overlay(bytes, position))
    overlay(edit slots, input).root = own_root
  }
}

fn connect_labels(edit slots: [Slot], inputs: Inputs, input: Input) fails Refusal {
  var fixup = index.first_property_of(slots, inputs, input, "__fixups__")
  while fixup != no_property {
    name = inputs.bytes(property(slots, fixup).name)
    label = labels.find(edit slots, inputs, name)
      else fail :missing_label(input.position(), Excerpt(name))
    planned = labels.node_of(slots, inputs, label)
    references.read_outside(edit slots, inputs, fixup, planned)
    fixup = property(slots, fixup).next
  }
}

fn open_base(buffer: [u8]) -> Tree fails Refusal {
  tree.open(buffer) catch damage { fail :damaged_base(damage) }
}

fn open_overlay(bytes: [u8], position: Size) -> Tree fails Refusal {
  tree.open(bytes) catch damage { fail :damaged_overlay(position, damage) }
}
