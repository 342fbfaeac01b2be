// Works out the finished tree in the scratch space, reading the buffer and never changing it. Every
// reason to refuse is found here.

import ./format
import ./fragments
import ./index
import ./inputs { Input, Inputs, base_input, overlay_at }
import ./merge
import ./numbers
import ./order
import ./preflight
import ./ranking
import ./references
import ./refusal { Refusal }
import ./rewrite
import ./scratch { Slot, header, is_ready, is_sound_for, known, node, overlay, round_of }
import ./sites { sites_of }
import ./splices { Splices }
import ./tree { Tree }

// A typical overlay has a key for about every 32 bytes. A denser one only makes the chains longer.
const bytes_per_key = 32

internal fn make(edit slots: [Slot], buffer: [u8], overlays: [[u8]]) -> Splices fails Refusal {
  claim if succeeds { rewrite.can_run(buffer.size, overlays, slots, result) }
  claim if succeeds { rewrite.is_plan_for(buffer, slots, result) }
  claim terminates

  inputs = Inputs { base: open_base(buffer), overlays }
  index_inputs(edit slots, inputs)
  ranking.rank(edit slots, inputs)
  order.plan_overlays(edit slots, inputs)
  listed = splices.list(edit slots, inputs, header(slots).root, buffer.size)
  if not preflight.check(overlays, slots, listed) { splices_are_wrong() }
  listed
}

fn splices_are_wrong() -> never {
  panic("the splices were listed in order, with their exact sizes")
}

fn index_inputs(edit slots: [Slot], inputs: Inputs) fails Refusal {
  claim if succeeds { is_ready(slots, inputs) and round_of(slots) == 0 }
  claim never panics

  // There can't be more keys than slots.
  var keys = inputs.base.bytes.size / bytes_per_key
  for bytes in inputs.overlays { keys = min(keys + bytes.size / bytes_per_key, slots.size) }
  scratch.start(edit slots, inputs, keys)

  root = index.add_input(edit slots, inputs, base_input, inputs.base)
  header(edit slots).root = root
  scratch.note_indexed(edit slots, base_input)
  for position, bytes in inputs.overlays {
    index_overlay(edit slots, inputs, overlay_at(position), open_overlay(bytes, position))
  }
}

fn index_overlay(edit slots: [Slot], inputs: Inputs, input: Input, opened: Tree) fails Refusal {
  proved require has_indexed(slots, inputs, Int(input))
  proved require input != base_input, inputs.has_tree(input, opened)
  claim if succeeds { has_indexed(slots, inputs, Int(input) + 1) }

  root = index.add_input(edit slots, inputs, input, opened)
  fragments.check_parts(slots, inputs, root)
  overlay(edit slots, input).root = root
  overlay(edit slots, input).next_fragment = node(slots, root).first_child
  overlay(edit slots, input).size = opened.layout.size
  overlay(edit slots, input).may_extend = opened.has_name_ending_in_plus()
  scratch.note_indexed(edit slots, input)
  first_fixup = index.first_property_of(slots, inputs, input, format.fixups_name)
  overlay(edit slots, input).next_fixup = first_fixup
  references.read_local(edit slots, inputs, input)
  references.read_outside(edit slots, inputs, input)
}

spec fn has_indexed(slots: [Slot], inputs: Inputs, count: Int) -> Bool {
  is_sound_for(slots, inputs) and known(slots).indexed == count and round_of(slots) == 0
}

internal fn open_base(buffer: [u8]) -> Tree fails Refusal {
  claim never panics
  claim if succeeds {
    format.has_layout(buffer, result.layout) and format.is_tree(buffer, result.layout)
  }

  claim if succeeds {
    sites_of(result.bytes, result.layout) == sites_of(buffer, result.layout)
  }

  tree.open(buffer) catch damage { fail :damaged_base(damage) }
}

internal fn open_overlay(bytes: [u8], position: Size) -> Tree fails Refusal {
  tree.open(bytes) catch damage { fail :damaged_overlay(position, damage) }
}
