// Records which overlays gave each added node and label, and so which overlays build on which.

import ./inputs { Input, base_input }
import ./refusal { Refusal }
import ./scratch {
  Foundation, FoundationId, Giver, GiverId, PropertyId, Slot, foundation, giver, header, is_sound,
  keeps_references, known, no_foundation, no_giver, no_property, overlay, stays_sound,
}

// Returns a list that has this giver in front of the rest.
internal fn prepend(edit slots: [Slot], input: Input, given: PropertyId, rest: GiverId) -> GiverId
    fails Refusal {
  proved require is_sound(slots), known(slots).has_overlay(input)
  proved require given == no_property or known(slots).has_given(given)
  proved require known(slots).has_givers(rest, given != no_property)
  claim if succeeds { keeps_references(old slots, slots) }
  claim if succeeds {
    result != no_giver and known(slots).has_givers(result, given != no_property)
  }

  claim if succeeds {
    scratch.item_at(slots, Int(result)) == :giver(Giver { input, next: rest, given })
  }

  GiverId(scratch.add(edit slots, :giver(Giver { input, next: rest, given })))
}

// Says whether an overlay can use a node or a label yet, given the list of its givers, which is
// empty for one of the base's. If so, the overlay now builds on those that added it, which are the
// givers from the earliest round. Any later ones only mentioned something that was there already.
internal fn build_on(edit slots: [Slot], user: Input, givers: GiverId) -> Bool fails Refusal {
  proved require is_sound(slots), known(slots).has_overlay(user)
  proved require known(slots).has_givers(givers, false)
  claim if succeeds { stays_sound(old slots, slots) }

  if givers == no_giver { return true }

  var earliest = header(slots).round, id = givers
  while id != no_giver {
    invariant known(slots).has_givers(id, false)
    decreases Int(id)

    input = giver(slots, id).input
    if input == user { return true }
    if overlay(slots, input).is_applied() { earliest = min(earliest, overlay(slots, input).round) }
    id = giver(slots, id).next
  }

  if earliest == header(slots).round { return false }

  added = Foundation { givers, round: earliest, next: overlay(slots, user).builds_on }
  first = FoundationId(scratch.add(edit slots, :foundation(added)))
  overlay(edit slots, user).builds_on = first
  true
}

// Sets `supports` in each overlay that this one builds on, directly or not. An overlay is applied
// after all that it builds on, so one pass from the latest to the first reaches them all.
internal fn mark_foundations(edit slots: [Slot], top: Input) {
  proved require is_sound(slots), known(slots).has_overlay(top)
  claim only_marks(old slots, slots)

  if overlay(slots, top).supports == top { return }
  overlay(edit slots, top).supports = top

  var input = top
  while input != base_input {
    invariant only_marks(old slots, slots)
    invariant input == base_input or known(slots).has_overlay(input)
    decreases if input == base_input { 0 } else { 1 + known(slots).turn(input) }

    if overlay(slots, input).supports == top { mark_direct(edit slots, input, top) }
    input = overlay(slots, input).follows
  }
}

fn mark_direct(edit slots: [Slot], user: Input, top: Input) {
  proved require is_sound(slots), known(slots).has_overlay(user)
  claim only_marks(old slots, slots)

  var next = overlay(slots, user).builds_on
  while next != no_foundation {
    invariant only_marks(old slots, slots) and known(slots).has_foundations(next)
    decreases Int(next)

    Foundation { givers, round, next: after } = foundation(slots, next)
    var id = givers
    while id != no_giver {
      invariant only_marks(old slots, slots) and known(slots).has_givers(id, false)
      decreases Int(id)

      input = giver(slots, id).input
      if overlay(slots, input).round == round { overlay(edit slots, input).supports = top }
      id = giver(slots, id).next
    }

    next = after
  }
}

// Nothing has changed but the overlays' own slots.
internal spec fn only_marks(before: [Slot], after: [Slot]) -> Bool {
  stays_sound(before, after)
    and known(after) == known(before)
    and after.size == before.size
    and (every id in known(before).sources.sizes.size..before.size {
      scratch.item_at(after, id) == scratch.item_at(before, id)
    })
}
