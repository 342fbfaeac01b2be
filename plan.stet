// Works out the finished tree in the scratch space, reading the buffer and never changing it. Every
// reason to refuse is found here.

import ./format
import ./index
import ./inputs { Inputs, base_input, overlay_at }
import ./order
import ./references
import ./refusal { Refusal }
import ./scratch { Slot, header, node, overlay }
import ./splices { Splices }
import ./tree { Tree }

// A typical overlay has a key for about every 32 bytes. A denser one only makes the chains longer.
const bytes_per_key = 32

internal fn make(edit slots: [Slot], buffer: [u8], overlays: [[u8]]) -> Splices fails Refusal {
  claim if succeeds { result.after.size <= buffer.size }

  inputs = Inputs { base: open_base(buffer), overlays }
  index_inputs(edit slots, inputs)
  order.plan_overlays(edit slots, inputs)
  splices.list(edit slots, inputs, header(slots).root, buffer.size)
}

fn index_inputs(edit slots: [Slot], inputs: Inputs) fails Refusal {
  total_size = inputs.base.bytes.size + inputs.overlays.sum(bytes => bytes.size)
  scratch.start(edit slots, inputs, total_size / bytes_per_key)

  root = index.add_input(edit slots, inputs, base_input, inputs.base)
  header(edit slots).root = root
  for position, bytes in inputs.overlays {
    input = overlay_at(position)
    own_root = index.add_input(edit slots, inputs, input, open_overlay(bytes, position))
    overlay(edit slots, input).root = own_root
    overlay(edit slots, input).next_fragment = node(slots, own_root).first_child
    first_fixup = index.first_property_of(slots, inputs, input, format.fixups_name)
    overlay(edit slots, input).next_fixup = first_fixup
    references.read_local(edit slots, inputs, input)
  }
}

internal fn open_base(buffer: [u8]) -> Tree fails Refusal {
  tree.open(buffer) catch damage { fail :damaged_base(damage) }
}

internal fn open_overlay(bytes: [u8], position: Size) -> Tree fails Refusal {
  tree.open(bytes) catch damage { fail :damaged_overlay(position, damage) }
}
