// Plans the overlays in dependency order.
//
// They go in rounds. A round takes each overlay whose outside labels and target paths were all
// there when the round before it ended. Since an overlay can't use what's added in its own round,
// what it builds on doesn't depend on how the caller listed them.

import ./format
import ./fragments
import ./givers
import ./index
import ./inputs { Input, Inputs, overlay_at }
import ./labels
import ./ledger
import ./merge
import ./numbers
import ./ranking
import ./refusal { Excerpt, Refusal }
import ./scratch {
  Slot, header, is_ready, known, no_node, no_property, overlay, property, round_of, stays_sound,
}

internal fn plan_overlays(edit slots: [Slot], inputs: Inputs) fails Refusal {
  proved require is_ready(slots, inputs), round_of(slots) == 0
  claim if succeeds { is_ready(slots, inputs) }
  claim never panics except [numbers.numbers_ran_out, merge.property_was_lost, no_reason_to_wait]

  var waiting = inputs.overlays.size
  while waiting > 0 {
    invariant is_ready(slots, inputs) and round_of(slots) + waiting <= inputs.overlays.size
    decreases max(waiting, 0)

    header(edit slots).round += 1
    waiting_before = waiting
    for position in 0..inputs.overlays.size {
      invariant 0 < round_of(slots) <= inputs.overlays.size + 1 - waiting_before

      input = overlay_at(position)
      if overlay(slots, input).is_applied() { continue }
      if connect_labels(edit slots, inputs, input) and fragments.place(edit slots, inputs, input) {
        finish(edit slots, inputs, input)
        waiting -= 1
      }
    }

    if waiting == waiting_before { fail why_stuck(edit slots, inputs) }
    join_pieces(edit slots, inputs)
  }
}

// A round's overlays are applied as they're listed, so their pieces wait until it ends.
fn join_pieces(edit slots: [Slot], inputs: Inputs) fails Refusal {
  proved require is_ready(slots, inputs)
  claim if succeeds { stays_sound(old slots, slots) }

  for place in 0..inputs.overlays.size {
    invariant stays_sound(old slots, slots)

    input = ranking.at(slots, place) else return
    if overlay(slots, input).round == header(slots).round {
      merge.join_pieces(edit slots, inputs, input)
    }
  }
}

// Carries on from the label where it last stopped, and returns false if it has to stop again.
fn connect_labels(edit slots: [Slot], inputs: Inputs, input: Input) -> Bool fails Refusal {
  proved require is_ready(slots, inputs), known(slots).has_overlay(input)
  claim never panics
  claim if succeeds { stays_sound(old slots, slots) }

  while overlay(slots, input).next_fixup != no_property {
    invariant stays_sound(old slots, slots)
    decreases ledger.properties_left(overlay(slots, input).next_fixup)

    fixup = overlay(slots, input).next_fixup
    if property(slots, fixup).kind is :awaited_label {
      name = inputs.bytes(property(slots, fixup).name)
      label = labels.find(edit slots, inputs, name) else return false
      if not givers.build_on(edit slots, input, property(slots, label).givers) { return false }
      labeled = labels.node_of(slots, inputs, label)
      property(edit slots, fixup).kind = :found_label(labeled)
    }

    overlay(edit slots, input).next_fixup = property(slots, fixup).next
  }

  true
}

fn finish(edit slots: [Slot], inputs: Inputs, input: Input) fails Refusal {
  proved require is_ready(slots, inputs), round_of(slots) > 0
  proved require known(slots).has_overlay(input), known(slots).turn(input) == 0
  claim if succeeds {
    is_ready(slots, inputs) and round_of(slots) == round_of(old slots)
  }

  scratch.note_applied(edit slots, input)
  labels.define(edit slots, inputs, input)

  // Twins need the same things, so the first has already given their properties in this round.
  if not overlay(slots, input).is_twin { merge.set_properties(edit slots, inputs, input) }
}

// Looks for the root of the trouble, since most of the waiting overlays may only be waiting for one
// of the others.
fn why_stuck(edit slots: [Slot], inputs: Inputs) -> Refusal fails Refusal {
  proved require is_ready(slots, inputs)
  claim never panics except [no_reason_to_wait]

  if find_missing_label(edit slots, inputs) is some(refusal) { return refusal }
  if find_missing_path(slots, inputs) is some(refusal) { return refusal }
  find_cycle(slots, inputs)
}

// Looks for a label that's awaited, and that neither the tree nor any waiting overlay has.
fn find_missing_label(edit slots: [Slot], inputs: Inputs) -> Refusal? fails Refusal {
  proved require is_ready(slots, inputs)
  claim never panics
  claim if succeeds { stays_sound(old slots, slots) }

  for position in 0..inputs.overlays.size {
    invariant stays_sound(old slots, slots)

    var fixup = overlay(slots, overlay_at(position)).next_fixup
    while fixup != no_property {
      invariant stays_sound(old slots, slots)
      invariant fixup == no_property or known(slots).has_property(fixup)
      decreases ledger.properties_left(fixup)

      name = inputs.bytes(property(slots, fixup).name)
      if property(slots, fixup).kind is :awaited_label
          and labels.find(edit slots, inputs, name) is none
          and waiting_definer(slots, inputs, name) is none {
        return :missing_label(position, Excerpt(name))
      }

      fixup = property(slots, fixup).next
    }
  }

  none
}

// Blames the first overlay that has all of its labels and still waits, since there's no telling
// which paths the other waiting ones would add.
fn find_missing_path(slots: [Slot], inputs: Inputs) -> Refusal? fails Refusal {
  proved require is_ready(slots, inputs)
  claim never panics

  for position in 0..inputs.overlays.size {
    waiting = overlay(slots, overlay_at(position))
    if not waiting.awaits_label() and waiting.next_fragment != no_node {
      path = fragments.target_path(slots, inputs, waiting.next_fragment)
      return :missing_path(position, Excerpt(path))
    }
  }

  none
}

// Every waiting overlay needs a label from another, so following them for long enough ends in a
// cycle.
fn find_cycle(slots: [Slot], inputs: Inputs) -> Refusal {
  proved require is_ready(slots, inputs)

  var input = first_to_await_label(slots, inputs) else no_reason_to_wait()
  for _ in inputs.overlays {
    input =
      waiting_definer(slots, inputs, awaited_label(slots, inputs, input)) else no_reason_to_wait()
  }

  :cycle(input.position(), Excerpt(awaited_label(slots, inputs, input)))
}

fn first_to_await_label(slots: [Slot], inputs: Inputs) -> Input? {
  proved require is_ready(slots, inputs)
  claim if result is some(input) { known(slots).has_overlay(input) }

  for position in 0..inputs.overlays.size {
    if overlay(slots, overlay_at(position)).awaits_label() { return overlay_at(position) }
  }

  none
}

fn awaited_label(slots: [Slot], inputs: Inputs, input: Input) -> [u8] {
  from inputs
  proved require is_ready(slots, inputs), known(slots).has_overlay(input)

  waiting = overlay(slots, input)
  if not waiting.awaits_label() { no_reason_to_wait() }
  inputs.bytes(property(slots, waiting.next_fixup).name)
}

fn waiting_definer(slots: [Slot], inputs: Inputs, label: [u8]) -> Input? {
  proved require is_ready(slots, inputs)
  claim if result is some(input) { known(slots).has_overlay(input) }
  claim never panics

  for position in 0..inputs.overlays.size {
    input = overlay_at(position)
    if overlay(slots, input).is_applied() { continue }
    symbols =
      index.find_child(slots, inputs, overlay(slots, input).root, format.symbols_name) else continue
    if index.find_property(slots, inputs, symbols, label) is not none { return input }
  }

  none
}

fn no_reason_to_wait() -> never {
  panic("if no label or path is missing, a waiting overlay needs a label from another")
}
