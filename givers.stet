// Records which overlays gave each added node and label, and so which overlays build on which.

import ./inputs { Input, base_input }
import ./refusal { Refusal }
import ./scratch {
  Foundation, FoundationId, Giver, GiverId, Slot, foundation, giver, header, no_foundation,
  no_giver, overlay,
}

// Returns a list that has this giver in front of the rest.
internal fn prepend(edit slots: [Slot], input: Input, rest: GiverId) -> GiverId fails Refusal {
  GiverId(scratch.add(edit slots, :giver(Giver { input, next: rest })))
}

// Says whether an overlay can use a node or a label yet, given the list of its givers, which is
// empty for one of the base's. If so, the overlay now builds on those that added it, which are the
// givers from the earliest round. Any later ones only mentioned something that was there already.
internal fn build_on(edit slots: [Slot], user: Input, givers: GiverId) -> Bool fails Refusal {
  if givers == no_giver { return true }

  var earliest = header(slots).round, id = givers
  while id != no_giver {
    input = giver(slots, id).input
    if input == user { return true }
    if overlay(slots, input).is_applied() { earliest = min(earliest, overlay(slots, input).round) }
    id = giver(slots, id).next
  }

  if earliest == header(slots).round { return false }

  added = Foundation { givers, round: earliest, next: overlay(slots, user).builds_on }
  first = FoundationId(scratch.add(edit slots, :foundation(added)))
  overlay(edit slots, user).builds_on = first
  true
}

// Sets `supports` in each overlay that this one builds on, directly or not. An overlay is applied
// after all that it builds on, so one pass from the latest to the first reaches them all.
internal fn mark_foundations(edit slots: [Slot], top: Input) {
  if overlay(slots, top).supports == top { return }
  overlay(edit slots, top).supports = top

  var input = top
  while input != base_input {
    if overlay(slots, input).supports == top { mark_direct(edit slots, input, top) }
    input = overlay(slots, input).follows
  }
}

fn mark_direct(edit slots: [Slot], user: Input, top: Input) {
  var next = overlay(slots, user).builds_on
  while next != no_foundation {
    Foundation { givers, round, next: after } = foundation(slots, next)
    var id = givers
    while id != no_giver {
      input = giver(slots, id).input
      if overlay(slots, input).round == round { overlay(edit slots, input).supports = top }
      id = giver(slots, id).next
    }

    next = after
  }
}
