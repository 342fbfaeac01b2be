// Plans the overlays in dependency order.
//
// They go in rounds. A round takes each overlay whose outside labels and target paths were all
// there when the round before it ended. Since an overlay can't use what's added in its own round,
// what it builds on doesn't depend on how the caller listed them.

import ./format
import ./fragments
import ./givers
import ./index
import ./inputs { Input, Inputs, overlay_at }
import ./labels
import ./merge
import ./references
import ./refusal { Excerpt, Refusal }
import ./scratch { Slot, header, no_node, no_property, overlay, property }

internal fn plan_overlays(edit slots: [Slot], inputs: Inputs) fails Refusal {
  var waiting = inputs.overlays.size
  while waiting > 0 {
    header(edit slots).round += 1
    waiting_before = waiting
    for position in 0..inputs.overlays.size {
      input = overlay_at(position)
      if overlay(slots, input).is_applied() { continue }
      if connect_labels(edit slots, inputs, input) and fragments.place(edit slots, inputs, input) {
        finish(edit slots, inputs, input)
        waiting -= 1
      }
    }

    if waiting == waiting_before { fail why_stuck(edit slots, inputs) }
  }
}

// Carries on from the label where it last stopped, and returns false if it has to stop again.
fn connect_labels(edit slots: [Slot], inputs: Inputs, input: Input) -> Bool fails Refusal {
  while overlay(slots, input).next_fixup != no_property {
    fixup = overlay(slots, input).next_fixup
    name = inputs.bytes(property(slots, fixup).name)
    label = labels.find(edit slots, inputs, name) else return false
    if not givers.build_on(edit slots, input, property(slots, label).givers) { return false }
    references.read_outside(edit slots, inputs, fixup, labels.node_of(slots, inputs, label))
    overlay(edit slots, input).next_fixup = property(slots, fixup).next
  }

  true
}

fn finish(edit slots: [Slot], inputs: Inputs, input: Input) fails Refusal {
  overlay(edit slots, input).round = header(slots).round
  overlay(edit slots, input).follows = header(slots).last_applied
  header(edit slots).last_applied = input
  labels.define(edit slots, inputs, input)
  merge.set_properties(edit slots, inputs, input)
}

// Looks for the root of the trouble, since most of the waiting overlays may only be waiting for one
// of the others.
fn why_stuck(edit slots: [Slot], inputs: Inputs) -> Refusal fails Refusal {
  for position in 0..inputs.overlays.size {
    var fixup = overlay(slots, overlay_at(position)).next_fixup
    while fixup != no_property {
      name = inputs.bytes(property(slots, fixup).name)
      if labels.find(edit slots, inputs, name) is none
          and waiting_definer(slots, inputs, name) is none {
        return :missing_label(position, Excerpt(name))
      }

      fixup = property(slots, fixup).next
    }
  }

  var member: Input? = none
  for position in 0..inputs.overlays.size {
    waiting = overlay(slots, overlay_at(position))
    if waiting.next_fixup != no_property {
      member = member else overlay_at(position)
    } else if waiting.next_fragment != no_node {
      return :missing_path(
        position,
        Excerpt(fragments.target_path(slots, inputs, waiting.next_fragment)),
      )
    }
  }

  find_cycle(slots, inputs, member else panic("some overlay is waiting"))
}

// Every waiting overlay needs a label from another, so following them for long enough ends in a
// cycle.
fn find_cycle(slots: [Slot], inputs: Inputs, start: Input) -> Refusal {
  var input = start
  for _ in inputs.overlays {
    input = waiting_definer(slots, inputs, awaited_label(slots, inputs, input))
      else panic("no label is missing")
  }

  :cycle(input.position(), Excerpt(awaited_label(slots, inputs, input)))
}

fn awaited_label(slots: [Slot], inputs: Inputs, input: Input) -> [u8] {
  from inputs

  inputs.bytes(property(slots, overlay(slots, input).next_fixup).name)
}

fn waiting_definer(slots: [Slot], inputs: Inputs, label: [u8]) -> Input? {
  for position in 0..inputs.overlays.size {
    input = overlay_at(position)
    if overlay(slots, input).is_applied() { continue }
    symbols =
      index.find_child(slots, inputs, overlay(slots, input).root, format.symbols_name) else continue
    if index.find_property(slots, inputs, symbols, label) is not none { return input }
  }

  none
}
