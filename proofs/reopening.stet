// Proves that the finished tree opens. Its tokens are followed back from the finish: each run is
// read as it was in the base, and each splice's content is a token that's allowed where it's put.

part of rewrite

// The plan was made for the tree that's in this buffer.
internal spec fn is_plan_for(buffer: [u8], slots: [Slot], plan: Splices) -> Bool {
  format.has_layout(buffer, plan.before)
    and format.is_tree(buffer, plan.before)
    and known(slots).sources.sites == sites.sites_of(buffer, plan.before)
    and known(slots).sources.shift == sites.shift_of(plan.before)
    and plan.last_name == base_tokens(slots).last_name
}

spec fn base_tokens(slots: [Slot]) -> Tokens { known(slots).sources.sites.tokens }

// The place in the base that an offset in the packed base stands for.
spec fn base_place(slots: [Slot], at: Int) -> Place? {
  known(slots).sources.sites.place_at(at - known(slots).sources.shift)
}

// The run that ends at a splice, or at the finish, and starts at `at` in the packed base.
spec fn keeps_tokens(
  finished: Tokens,
  slots: [Slot],
  plan: Splices,
  at: Int,
  to: Int,
  index: Int,
) -> Bool {
  end = if index < plan.end { listed(slots, index).at } else { plan.packed.names.start }
  was_copied(
    base_tokens(slots).bytes,
    at - known(slots).sources.shift,
    finished.bytes,
    to,
    end - at,
  )
    and at <= end
    and to - at == start_to(slots, plan, index) - start_at(slots, plan, index)
}

spec fn keeps_tokens_after(finished: Tokens, slots: [Slot], plan: Splices, index: Int) -> Bool {
  opaque

  Splice { at, removed, to, size, .. } = listed(slots, index)
  keeps_tokens(finished, slots, plan, at + removed, to + size, index + 1)
}

spec fn is_spliced(finished: Tokens, overlays: [[u8]], slots: [Slot], plan: Splices) -> Bool {
  preflight.is_valid(overlays, slots, plan)
    and known(slots).sources.has_overlays(overlays)
    and base_tokens(slots).finish_from(known(slots).sources.sites.start)
    and base_tokens(slots).bytes.size + known(slots).sources.shift == plan.packed.names.start
    and base_tokens(slots).last_name == plan.last_name
    and plan.last_name <= finished.last_name
    and (plan.after.names.size == plan.before.names.size
      or finished.last_name == plan.after.names.size - 1)
    and finished.bytes.size == plan.after.names.start
    and has_contents(finished.bytes, overlays, slots, plan, plan.end)
    and (every index in plan.first..plan.end { keeps_tokens_after(finished, slots, plan, index) })
}

// The finished tokens can be read from this splice on, in any phase that allows its content.
spec fn finishes_from(
  finished: Tokens,
  slots: [Slot],
  plan: Splices,
  index: Int,
  phase: Phase,
) -> Bool {
  Splice { at, to, content, .. } = listed(slots, index)
  if index == plan.end or (preflight.is_among_properties(content) and phase is not :properties) {
    return true
  }

  site = base_place(slots, at) else return false
  finished.finish_from(Place {
    at: to,
    depth: site.depth + nesting(slots, plan.first, index),
    phase,
  })
}

proof fn has_a_site(overlays: [[u8]], slots: [Slot], plan: Splices, index: Int) {
  spec here = listed(slots, index)

  require preflight.is_valid(overlays, slots, plan), plan.first <= index < plan.end
  require known(slots).sources.shift == sites.shift_of(plan.before)

  claim base_place(slots, here.at) is some(site)
    and site.depth > 0
    and if here.is_for_added_node {
      here.removed == 0 and has_word(base_tokens(slots).bytes, site.at, format.end_node_tag)
    } else {
      site.phase is :properties
        and base_place(slots, here.at + here.removed) == site.shifted(here.removed)
    }

  ledger = known(slots)
  stored_at = here.at - ledger.sources.shift
  prove scratch.allows_site(ledger, stored_at, here.removed, here.is_for_added_node)
}

proof fn token_is_copied(base: Tokens, finished: Tokens, place: Place, next: Place, distance: Int) {
  require base.step(place) == next, base.last_name <= finished.last_name
  require was_copied(base.bytes, place.at, finished.bytes, place.at + distance, next.at - place.at)
  claim finished.step(place.shifted(distance)) == next.shifted(distance)
}

proof fn name_ends(bytes: [u8], at: Int, name: [u8]) {
  require has_bytes(bytes, at, name),
    bytes.get(at + name.size) == 0,
    every byte in name { byte != 0 }
  claim bytes[at..].find(0) == name.size and bytes[at..at + name.size] == name
}

proof fn run_is_copied(base: Tokens, finished: Tokens, place: Place, end: Place, distance: Int) {
  require sites.seek(base, place, end.at) == end, base.last_name <= finished.last_name
  require was_copied(base.bytes, place.at, finished.bytes, place.at + distance, end.at - place.at)
  claim finished.finish_from(place.shifted(distance)) == finished.finish_from(end.shifted(distance))
  decreases max(end.at - place.at, 0)

  if place.at < end.at and base.step(place) is some(next) {
    token_is_copied(base, finished, place, next, distance)
    run_is_copied(base, finished, next, end, distance)
  }
}

proof fn rest_is_copied(base: Tokens, finished: Tokens, place: Place, distance: Int) {
  require base.finish_from(place), base.last_name <= finished.last_name
  require was_copied(
    base.bytes,
    place.at,
    finished.bytes,
    place.at + distance,
    base.bytes.size - place.at,
  )
  claim finished.finish_from(place.shifted(distance))
  decreases max(base.bytes.size - place.at, 0)

  if base.step(place) is some(next) {
    // A token that's copied whole is read the same in its new place.
    token_is_copied(base, finished, place, next, distance)
    rest_is_copied(base, finished, next, distance)
  }
}

proof fn run_finishes(
  finished: Tokens,
  overlays: [[u8]],
  slots: [Slot],
  plan: Splices,
  place: Place,
  to: Int,
  index: Int,
) {
  spec sources = known(slots).sources

  require is_spliced(finished, overlays, slots, plan), sources.shift == sites.shift_of(plan.before)
  require plan.first <= index <= plan.end, sources.sites.place_at(place.at) == place
  require keeps_tokens(finished, slots, plan, place.at + sources.shift, to, index)
  require every phase: Phase { finishes_from(finished, slots, plan, index, phase) }
  require nesting(slots, plan.first, index) == 0

  claim finished.finish_from(Place { ..place, at: to })

  if index == plan.end {
    rest_is_copied(base_tokens(slots), finished, place, to - place.at)
  } else {
    has_a_site(overlays, slots, plan, index)
    if base_place(slots, listed(slots, index).at) is some(site) {
      sites.seeks_through(base_tokens(slots), sources.sites.start, place, site.at)
      run_is_copied(base_tokens(slots), finished, place, site, to - place.at)
    }
  }
}

proof fn content_is_a_token(
  finished: Tokens,
  overlays: [[u8]],
  slots: [Slot],
  plan: Splices,
  index: Int,
  place: Place,
) {
  spec here = listed(slots, index)

  require is_spliced(finished, overlays, slots, plan), plan.first <= index < plan.end
  require place.at == here.to,
    place.depth > 0,
    here.content is not :removal,
    here.content is not :property(_, _) or place.phase is :properties

  claim finished.step(place) == place_past(here, place.depth)

  unfold has_content(finished.bytes, overlays, slots, plan, index)
  if here.content is :begin_node(id) and scratch.item_at(slots, Int(id)) is :node(added) {
    name_ends(finished.bytes, here.to + 4, inputs.new_text(overlays, added.name))
  }
}

spec fn place_past(here: Splice, depth: Int) -> Place {
  Place {
    at: here.to + here.size,
    depth: depth + preflight.opens(here.content),
    phase: if here.content is :end_node { :children } else { :properties },
  }
}

// A node can end after its children just as it can after its properties.
proof fn ends_in_any_phase(tokens: Tokens, place: Place) {
  require has_word(tokens.bytes, place.at, format.end_node_tag), tokens.finish_from(place)
  claim tokens.finish_from(Place { ..place, phase: :children })
}

proof fn splice_finishes(
  finished: Tokens,
  overlays: [[u8]],
  slots: [Slot],
  plan: Splices,
  index: Int,
  phase: Phase,
) {
  require is_spliced(finished, overlays, slots, plan),
    known(slots).sources.shift == sites.shift_of(plan.before)
  require plan.first <= index <= plan.end
  claim finishes_from(finished, slots, plan, index, phase)
  decreases plan.end - index

  here = listed(slots, index)
  if index == plan.end
      or (preflight.is_among_properties(here.content) and phase is not :properties) {
    return
  }

  prove every later: Phase { finishes_from(finished, slots, plan, index + 1, later) } by {
    splice_finishes(finished, overlays, slots, plan, index + 1, later)
  }

  has_a_site(overlays, slots, plan, index)
  if base_place(slots, here.at) is some(site) {
    depth = site.depth + nesting(slots, plan.first, index)
    next = place_past(here, depth)
    if here.content is not :removal {
      content_is_a_token(finished, overlays, slots, plan, index, Place {
        at: here.to,
        depth,
        phase,
      })
    }

    if here.is_for_added_node and index + 1 < plan.end and listed(slots, index + 1).at == here.at {
      // More of the added nodes follows at once, with no run between.
      prove finishes_from(finished, slots, plan, index + 1, next.phase)
    } else {
      run_finishes(finished, overlays, slots, plan, site.shifted(here.removed), next.at, index + 1)
      if here.is_for_added_node {
        if index + 1 < plan.end {
          has_a_site(overlays, slots, plan, index + 1)
          sites.seeks_through(
            base_tokens(slots),
            known(slots).sources.sites.start,
            site,
            listed(slots, index + 1).at - known(slots).sources.shift,
          )
        }

        ends_in_any_phase(finished, Place { ..site, at: next.at })
      }
    }
  }
}

// What the rewrite leaves, apart from the header.
spec fn is_rewritten(
  base: [u8],
  buffer: [u8],
  overlays: [[u8]],
  slots: [Slot],
  plan: Splices,
) -> Bool {
  can_run(base.size, overlays, slots, plan)
    and buffer.size == base.size
    and has_kept_bytes(pack.packed_bytes(base, plan.before), buffer, slots, plan)
    and has_contents(buffer, overlays, slots, plan, plan.end)
    and has_new_names(buffer, buffer, plan)
}

proof fn names_are_kept(base: [u8], buffer: [u8], overlays: [[u8]], slots: [Slot], plan: Splices) {
  require is_rewritten(base, buffer, overlays, slots, plan)
  claim was_copied(
    base, plan.before.names.start, buffer, plan.after.names.start, plan.before.names.size,
  )

  if plan.first < plan.end {
    prove has_run(pack.packed_bytes(base, plan.before), buffer, slots, plan, plan.end - 1)
  }
}

proof fn tokens_are_kept(
  base: [u8],
  buffer: [u8],
  overlays: [[u8]],
  slots: [Slot],
  plan: Splices,
  index: Int,
) {
  require is_rewritten(base, buffer, overlays, slots, plan), is_plan_for(base, slots, plan)
  require plan.first <= index < plan.end
  claim keeps_tokens_after(format.tokens_of(buffer, plan.after), slots, plan, index)
  claim has_content(format.tokens_of(buffer, plan.after).bytes, overlays, slots, plan, index)

  content_stays(buffer, format.tokens_of(buffer, plan.after).bytes, overlays, slots, plan, index)
}

proof fn was_spliced(base: [u8], buffer: [u8], overlays: [[u8]], slots: [Slot], plan: Splices) {
  spec names = buffer[plan.after.names.start..plan.after.names.end()]
  spec finished = format.tokens_of(buffer, plan.after)

  require is_rewritten(base, buffer, overlays, slots, plan), is_plan_for(base, slots, plan)

  claim is_spliced(finished, overlays, slots, plan) and format.is_text(names)

  names_are_kept(base, buffer, overlays, slots, plan)
  prove every index in plan.first..plan.end {
    keeps_tokens_after(finished, slots, plan, index)
      and has_content(finished.bytes, overlays, slots, plan, index)
  } by {
    tokens_are_kept(base, buffer, overlays, slots, plan, index)
  }
}

proof fn is_a_tree_again(base: [u8], buffer: [u8], overlays: [[u8]], slots: [Slot], plan: Splices) {
  require is_rewritten(base, buffer, overlays, slots, plan), is_plan_for(base, slots, plan)
  require format.has_layout(buffer, plan.after)
  claim format.is_tree(buffer, plan.after)

  finished = format.tokens_of(buffer, plan.after)
  was_spliced(base, buffer, overlays, slots, plan)
  prove every phase: Phase { finishes_from(finished, slots, plan, plan.first, phase) } by {
    splice_finishes(finished, overlays, slots, plan, plan.first, phase)
  }

  run_finishes(
    finished,
    overlays,
    slots,
    plan,
    format.first_place(plan.before),
    plan.after.structure.start,
    plan.first,
  )
}

proof fn has_its_layout(base: [u8], buffer: [u8], overlays: [[u8]], slots: [Slot], plan: Splices) {
  require is_rewritten(base, buffer, overlays, slots, plan), format.has_layout(base, plan.before)
  require pack.has_new_header(base, buffer, plan.after)
  claim format.has_layout(buffer, plan.after)
}
