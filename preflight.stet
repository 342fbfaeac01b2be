// Checks a list of splices before any byte is changed. Nothing proves that splices.stet lists them
// in order, but rewrite.stet is proved to carry out any list that passes, without a panic.

import ./format
import ./inputs { base_input, new_bytes, new_text }
import ./ledger
import ./pack
import ./scratch {
  Change, Content, Extension, Name, NodeId, Property, Slot, Splice, extension, is_sound, known,
  no_node, node, property, splice,
}
import ./splices { Splices, parts_of }

// The bytes of the packed base from one splice up to the next, and where they'll be. The last run
// includes the base's names, which follow its structure.
internal data Run { at: Int, to: Int, size: Int }

internal spec fn is_valid(overlays: [[u8]], slots: [Slot], plan: Splices) -> Bool {
  is_sound(slots)
    and 1 <= plan.first <= plan.end <= known(slots).entries.size
    and is_in_order(slots, plan)
    and (every index in plan.first..plan.end { is_nested(slots, plan, index) })
    and (every index in plan.first..plan.end {
      can_write(overlays, slots, plan, listed(slots, index))
    })
}

spec fn can_write(overlays: [[u8]], slots: [Slot], plan: Splices, next: Splice) -> Bool {
  content_fits(slots, plan, next.content, next.size)
    and has_valid_name(overlays, slots, plan, next.content)
}

internal fn check(overlays: [[u8]], slots: [Slot], plan: Splices) -> Bool {
  proved require is_sound(slots), known(slots).sources.has_overlays(overlays)
  proved require plan.is_laid_out(), 1 <= plan.first <= plan.end <= known(slots).entries.size
  claim never panics
  claim if result { is_valid(overlays, slots, plan) }

  if not check_order(slots, plan) or not check_nesting(slots, plan) { return false }
  for index in plan.first..plan.end {
    Splice { content, size, .. } = splice(slots, index)
    if not check_content(slots, plan, content, size) { return false }
    if not check_name(overlays, slots, plan, content) { return false }
  }

  true
}

internal spec fn listed(slots: [Slot], index: Int) -> Splice {
  :splice(found) = scratch.item_at(slots, index)
    else return Splice { at: 0, removed: 0, to: 0, size: 0, content: :end_node }
  found
}

// Where a splice starts before and after the rewrite. Past the last, it's the end of the base's
// names.
internal spec fn start_at(slots: [Slot], plan: Splices, index: Int) -> Int {
  if index < plan.end { listed(slots, index).at } else { plan.packed.size }
}

internal spec fn start_to(slots: [Slot], plan: Splices, index: Int) -> Int {
  if index < plan.end {
    listed(slots, index).to
  } else {
    plan.after.names.start + plan.before.names.size
  }
}

// The splices and the runs between them fill the finished structure, with no gap and no overlap.
internal spec fn is_in_order(slots: [Slot], plan: Splices) -> Bool {
  plan.is_laid_out()
    and plan.first <= plan.end <= slots.size <= Size.max_items()
    and start_at(slots, plan, plan.first) == start_to(slots, plan, plan.first)
    and (every index in plan.first..plan.end {
      is_inside(slots, plan, index) and meets_next(slots, plan, index)
    })
}

internal spec fn is_inside(slots: [Slot], plan: Splices, index: Int) -> Bool {
  scratch.item_at(slots, index) is :splice(found)
    and plan.packed.structure.start <= min(found.at, found.to)
    and found.at + found.removed <= plan.packed.names.start
    and found.to + found.size <= plan.after.names.start
}

internal spec fn meets_next(slots: [Slot], plan: Splices, index: Int) -> Bool {
  Splice { at, removed, to, size, .. } = listed(slots, index)
  kept = start_at(slots, plan, index + 1) - at - removed
  kept >= 0 and to + size + kept == start_to(slots, plan, index + 1)
}

fn check_order(slots: [Slot], plan: Splices) -> Bool {
  proved require plan.is_laid_out(), plan.first <= plan.end <= slots.size
  claim never panics
  claim if result { is_in_order(slots, plan) }

  var at = Int(plan.packed.structure.start), to = at
  for index in plan.first..plan.end {
    invariant plan.packed.structure.start <= at <= plan.packed.names.start
    invariant every done in plan.first..index { is_inside(slots, plan, done) }
    invariant every done in plan.first..index - 1 { meets_next(slots, plan, done) }
    invariant index == plan.first or listed(slots, plan.first).at == listed(slots, plan.first).to
    invariant if index == plan.first {
      at == to
    } else {
      last = listed(slots, index - 1)
      at == last.at + last.removed and to == last.to + last.size
    }

    if not slots[index].is_splice() { return false }
    next = splice(slots, index)
    if next.at < at or next.to - to != next.at - at { return false }
    (at, to) = (next.at + next.removed, next.to + next.size)
    if at > plan.packed.names.start or to > plan.after.names.start { return false }
  }

  plan.after.names.start - to == plan.packed.names.start - at
}

// How many added nodes are open just before a splice.
internal spec fn nesting(slots: [Slot], first: Int, index: Int) -> Int {
  decreases max(index - first, 0)

  if index <= first { return 0 }
  nesting(slots, first, index - 1) + opens(listed(slots, index - 1).content)
}

internal fn opens(content: Content) -> Int {
  match content {
    :begin_node(_) => 1
    :end_node => -1
    :property(_, _) | :removal => 0
  }
}

internal fn is_among_properties(content: Content) -> Bool { content is :property(_, _) | :removal }

// An added node's splices are together, it ends, and no property follows a child.
internal spec fn is_nested(slots: [Slot], plan: Splices, index: Int) -> Bool {
  (here, next) = (listed(slots, index), listed(slots, index + 1))
  open = nesting(slots, plan.first, index)
  is_joined = index + 1 < plan.end and next.at == here.at
  open >= 0
    and open + opens(here.content) >= 0
    and here.is_for_added_node == (open > 0 or here.content is :begin_node(_))
    and (is_joined or open + opens(here.content) == 0)
    and not (is_joined and here.content is :end_node and is_among_properties(next.content))
}

fn check_nesting(slots: [Slot], plan: Splices) -> Bool {
  proved require is_in_order(slots, plan)
  claim never panics
  claim if result {
    every index in plan.first..plan.end { is_nested(slots, plan, index) }
  }

  var open = 0
  for index in plan.first..plan.end {
    invariant 0 <= open <= index and open == nesting(slots, plan.first, index)
    invariant every done in plan.first..index { is_nested(slots, plan, done) }

    here = splice(slots, index)
    if here.is_for_added_node != (open > 0 or here.content is :begin_node(_)) { return false }
    open += opens(here.content)
    is_joined = index + 1 < plan.end and splice(slots, index + 1).at == here.at
    if open < 0 or (open > 0 and not is_joined) { return false }
    if is_joined
        and here.content is :end_node
        and is_among_properties(splice(slots, index + 1).content) {
      return false
    }
  }

  true
}

// A property's name is one of the base's, or else is text that fits after them.
internal spec fn has_valid_name(
  overlays: [[u8]],
  slots: [Slot],
  plan: Splices,
  content: Content,
) -> Bool {
  match content {
    :begin_node(id) => scratch.item_at(slots, Int(id)) is :node(added)
      and format.is_name(new_text(overlays, added.name))
    :end_node | :removal => true
    :property(id, _) => scratch.item_at(slots, Int(id)) is :property(planned)
      and match planned.kind {
        :in_base => planned.name.at - plan.before.names.start <= plan.last_name
        :added(new_name) =>
          scratch.item_at(slots, Int(new_name)) is :name(name) and is_placed(overlays, plan, name)
        else => false
      }
  }
}

spec fn is_placed(overlays: [[u8]], plan: Splices, name: Name) -> Bool {
  offset = name.offset else return false
  if offset < plan.before.names.size { return offset <= plan.last_name }
  offset + name.text.size < plan.after.names.size and format.is_text(new_text(overlays, name.text))
}

fn check_name(overlays: [[u8]], slots: [Slot], plan: Splices, content: Content) -> Bool {
  proved require is_sound(slots), known(slots).sources.has_overlays(overlays)
  proved require scratch.allows_content(known(slots), content)
  claim never panics
  claim if result { has_valid_name(overlays, slots, plan, content) }

  match content {
    :begin_node(id) => {
      if node(slots, id).name.input == base_input { return false }
      name = new_bytes(overlays, node(slots, id).name)
      format.is_node_name(name) and not name.has(0)
    }
    :end_node | :removal => true
    :property(id, _) => {
      planned = property(slots, id)
      if planned.kind is :in_base {
        return Int(planned.name.at) - plan.before.names.start <= plan.last_name
      }

      :added(new_name) = planned.kind else return false
      name = scratch.name(slots, new_name)
      offset = name.offset else return false
      if offset < plan.before.names.size { return offset <= plan.last_name }
      offset + name.text.size < plan.after.names.size and new_bytes(overlays, name.text).is_ascii()
    }
  }
}

internal spec fn content_fits(slots: [Slot], plan: Splices, content: Content, size: Int) -> Bool {
  match content {
    :begin_node(id) => known(slots).has_node(id)
      and scratch.item_at(slots, Int(id)) is :node(added)
      and added.name.input != base_input
      and size == 4 + format.padded(added.name.size + 1)
    :end_node => size == 4
    :removal => size == 0
    :property(id, value_size) => known(slots).has_property(id)
      and scratch.item_at(slots, Int(id)) is :property(planned)
      and size == format.property_header_size + format.padded(value_size)
      and (planned.kind is not :in_base
        or plan.before.names.start <= planned.name.at < plan.before.names.end())
      and value_fits(slots, plan, planned, value_size)
  }
}

internal spec fn value_fits(slots: [Slot], plan: Splices, planned: Property, size: Int) -> Bool {
  planned.change is not (:kept | :removed) and every part in parts_of(slots, planned.change, size) {
    part_fits(slots, plan, planned, part.change, part.size)
  }
}

internal spec fn part_fits(
  slots: [Slot],
  plan: Splices,
  planned: Property,
  change: Change,
  size: Int,
) -> Bool {
  scratch.allows_change(known(slots), change) and match change {
    :kept => size == planned.value.size
    :removed => size == 0
    :copy_of(given) => known(slots).entry(Int(given)).kind is :property(stored) and size == stored
    :number => size == 4
    :path_of(labeled) =>
      size == max(splices.path_length(slots, labeled), 1) + 1 and names_fit(slots, plan, labeled)
    :extended(_) => false
  }
}

fn check_content(slots: [Slot], plan: Splices, content: Content, size: Size) -> Bool {
  proved require is_sound(slots),
    is_in_order(slots, plan),
    scratch.allows_content(known(slots), content)
  claim never panics
  claim if result { content_fits(slots, plan, content, size) }

  match content {
    :begin_node(id) => {
      name = node(slots, id).name
      name.input != base_input and size == 4 + format.padded(Int(name.size) + 1)
    }
    :end_node => size == 4
    :removal => size == 0
    :property(id, value_size) => {
      planned = property(slots, id)
      size == format.property_header_size + format.padded(value_size)
        and (planned.kind is not :in_base
          or plan.before.names.start <= planned.name.at < plan.before.names.end())
        and check_value(slots, plan, planned, value_size)
    }
  }
}

fn check_value(slots: [Slot], plan: Splices, planned: Property, size: Size) -> Bool {
  proved require is_sound(slots),
    is_in_order(slots, plan),
    scratch.allows_change(known(slots), planned.change)
  claim never panics
  claim if result { value_fits(slots, plan, planned, size) }

  if planned.change is :kept | :removed { return false }

  var change = planned.change, left = size
  spec var checked = List<splices.Part>()
  while change is :extended(id) {
    invariant scratch.allows_change(known(slots), change)
    invariant parts_of(slots, planned.change, size) == parts_of(slots, change, left) + checked
    invariant every part in checked { part_fits(slots, plan, planned, part.change, part.size) }
    decreases ledger.extensions_left(change)

    Extension { before, added, added_size } = extension(slots, id)
    if added_size > left or not check_part(slots, plan, planned, added, added_size) { return false }
    left -= added_size
    spec checked = [splices.Part { change: added, at: left, size: added_size }] + checked
    change = before
  }

  check_part(slots, plan, planned, change, left)
}

fn check_part(slots: [Slot], plan: Splices, planned: Property, change: Change, size: Size) -> Bool {
  proved require is_sound(slots),
    is_in_order(slots, plan),
    scratch.allows_change(known(slots), change)
  claim never panics
  claim if result { part_fits(slots, plan, planned, change, size) }

  match change {
    :kept => size == planned.value.size
    :removed => size == 0
    :copy_of(given) => size == property(slots, given).value.size
    :number => size == 4
    :path_of(labeled) => check_path(slots, plan, labeled, size)
    :extended(_) => false
  }
}

fn check_path(slots: [Slot], plan: Splices, last: NodeId, size: Size) -> Bool {
  proved require is_sound(slots), is_in_order(slots, plan), known(slots).has_node(last)
  claim never panics
  claim if result {
    size == max(splices.path_length(slots, last), 1) + 1 and names_fit(slots, plan, last)
  }

  if node(slots, last).parent == no_node { return size == 2 }

  var id = last, left = Int(size)
  while node(slots, id).parent != no_node {
    invariant known(slots).has_node(id) and 0 <= left <= size
    invariant size - left + splices.path_length(slots, id) == splices.path_length(slots, last)
    invariant names_fit(slots, plan, id) == names_fit(slots, plan, last)
    decreases Int(id)

    name = node(slots, id).name
    left -= 1 + Int(name.size)
    if left < 0 { return false }
    if name.input == base_input
        and not 0 <= moved(slots, plan, name.at) <= Int(plan.after.size) - name.size {
      return false
    }

    id = node(slots, id).parent
  }

  left == 1
}

// Each of the base's names in a node's path will be inside the finished tree.
internal spec fn names_fit(slots: [Slot], plan: Splices, id: NodeId) -> Bool {
  decreases Int(id)

  :node(found) = scratch.item_at(slots, Int(id)) else return false
  if not no_node < found.parent < id or not is_in_order(slots, plan) { return true }
  (found.name.input != base_input
      or 0 <= moved(slots, plan, found.name.at) <= plan.after.size - found.name.size)
    and names_fit(slots, plan, found.parent)
}

// Returns where a byte that was kept from the base's structure is shifted to.
internal fn moved(slots: [Slot], plan: Splices, stored_at: u32) -> Int {
  proved require is_in_order(slots, plan)
  claim never panics
  claim terminates

  at = Int(stored_at) - plan.before.structure.start + plan.packed.structure.start
  before = slots[plan.first..plan.end].partition_point(slot => slot.is_splice_by(at))
  if before == 0 { return at }
  kept = run_after(slots, plan, plan.first + before - 1)
  at - kept.at + kept.to
}

internal fn run_after(slots: [Slot], plan: Splices, index: Int) -> Run {
  proved require is_in_order(slots, plan), plan.first <= index < plan.end
  claim never panics
  claim result.at == listed(slots, index).at + listed(slots, index).removed
  claim result.to == listed(slots, index).to + listed(slots, index).size
  claim 0 <= result.size
  claim result.at + result.size == start_at(slots, plan, index + 1) <= plan.packed.size
  claim result.to + result.size == start_to(slots, plan, index + 1) <= plan.after.size

  before = splice(slots, index)
  end = if index + 1 < plan.end { splice(slots, index + 1).at } else { plan.packed.size }
  at = before.at + before.removed
  Run { at, to: before.to + before.size, size: end - at }
}
