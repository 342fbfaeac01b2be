// The rules that the scratch space keeps between any two steps of planning. Each step requires
// them, and claims that they still hold. They say that every id is of a slot of the right kind,
// that every span is inside its input, that no links go in a circle, and that node numbers are
// unique.

part of scratch

internal spec fn known(slots: [Slot]) -> Ledger {
  if slots.size > 0 { slots[0].ledger } else { Ledger {} }
}

internal spec fn item_at(slots: [Slot], id: Int) -> Item {
  if 0 <= id < slots.size { slots[id].item } else { :free }
}

internal spec fn is_sound(slots: [Slot]) -> Bool {
  is_consistent(slots) and every id in 1..known(slots).entries.size { is_listed(slots, id) }
}

// No reference is later than the first in its property's list.
spec fn is_listed(slots: [Slot], id: Int) -> Bool {
  :reference(owner, _, _) = known(slots).entry(id).kind else return true
  Int(owner) < slots.size
    and slots[Int(owner)].item is :property(found)
    and id <= Int(found.first_reference)
}

// This much holds even when a reference has been added, and has yet to be put in its list.
spec fn is_consistent(slots: [Slot]) -> Bool {
  ledger = known(slots)

  // An importer's proof needs the upper limit spelled out, though ours doesn't.
  0 < slots.size <= Size.max_items()
    and slots[0].item is :header(top)
    and 1 <= ledger.sources.sizes.size <= top.used <= slots.size
    and ledger.turns.size == ledger.sources.sizes.size
    and ledger.entries.size == top.used
    and ledger.numbers.size == top.used
    and ledger.entries[0].kind is :other
    and allows_header(ledger, top)
    and (every id in 1..top.used { holds(ledger, u32(id), slots[id].item) })
    and matches_table(slots, top)
}

internal spec fn is_sound_for(slots: [Slot], inputs: Inputs) -> Bool {
  is_sound(slots) and known(slots).sources.are(inputs)
}

// Every input has been indexed.
internal spec fn is_ready(slots: [Slot], inputs: Inputs) -> Bool {
  is_sound_for(slots, inputs) and known(slots).indexed > inputs.overlays.size
}

// What most steps claim.
internal spec fn stays_sound(before: [Slot], after: [Slot]) -> Bool {
  is_sound(after) and known(after).extends(known(before)) and round_of(after) == round_of(before)
}

// This also says that there's no new reference, and that each has the node and number that it had.
internal spec fn keeps_references(before: [Slot], after: [Slot]) -> Bool {
  stays_sound(before, after)
    and known(before).entries.size <= before.size
    and (every id in 1..known(before).entries.size { leads_alike(before[id].item, after[id].item) })
    and (every id in known(before).entries.size..known(after).entries.size {
      known(after).entries[id].kind is not :reference(_, _, _)
    })
}

spec fn leads_alike(before: Item, after: Item) -> Bool {
  match before {
    :node(was) => after is :node(now) and now.lands_on == was.lands_on
    :property(was) => after is :property(now) and now.kind == was.kind
    :reference(_) => after == before
    else => true
  }
}

internal spec fn round_of(slots: [Slot]) -> Int {
  if slots.size > 0 and slots[0].item is :header(top) { top.round } else { 0 }
}

// A node is added without a number.
internal spec fn can_add(slots: [Slot], item: Item) -> Bool {
  is_sound(slots)
    and allows(known(slots), u32(known(slots).entries.size), item)
    and (if item is :node(added) { added.number == 0 })
    and can_follow_all(
      known(slots).entries,
      known(slots).entry_for(item, u32(known(slots).entries.size)),
    )
}

// These two kinds have to be found whenever they're there.
spec fn is_hash_for(item: Item, hash: u64?) -> Bool {
  match item {
    :number(added) => hash == hash_number(u32(added.input), added.number)
    :reference(added) => hash == hash_number(u32(added.owner), added.offset / 4)
    else => true
  }
}

internal spec fn was_added(before: [Slot], after: [Slot], item: Item, id: u32) -> Bool {
  (item is :reference(_) or keeps_references(before, after))
    and is_consistent(after)
    and round_of(after) == round_of(before)
    and after.size == before.size
    and id == known(before).entries.size
    and known(after) == known(before).with_entry(known(before).entry_for(item, id))
    and after[id].item == item
    and (every other in 1..id { after[other].item == before[other].item })
}

spec fn holds(ledger: Ledger, id: u32, item: Item) -> Bool {
  ledger.entry(id) == ledger.entry_for(item, id)
    and ledger.numbers.get(id) == planned_number(ledger, id, item)
    and allows(ledger, id, item)
}

spec fn planned_number(ledger: Ledger, id: Int, item: Item) -> Int {
  if item is :node(found) and ledger.entry(id).tree == base_input { found.number } else { 0 }
}

internal spec fn allows(ledger: Ledger, id: u32, item: Item) -> Bool {
  (item is :overlay(_)) == ledger.has_overlay(Input(id)) and match item {
    :free | :header(_) => false
    :overlay(found) => allows_overlay(ledger, Input(id), found)
    :node(found) => allows_node(ledger, NodeId(id), found)
    :property(found) => allows_property(ledger, PropertyId(id), found)
    :number(found) => ledger.has_node_in(found.owner, found.input)
    :reference(found) => allows_reference(ledger, ReferenceId(id), found)
    :giver(found) => allows_giver(ledger, GiverId(id), found)
    :foundation(found) => ledger.has_givers(found.givers, false)
      and ledger.has_foundations(found.next)
      and u32(found.next) < id
    :extension(found) => allows_extension(ledger, id, found)
    :name(found) => ledger.sources.has(found.text) and found.text.input != base_input
    :splice(found) => allows_content(ledger, found.content)
      and allows_site(
        ledger,
        found.at - ledger.sources.shift,
        found.removed,
        found.is_for_added_node,
      )
  }
}

spec fn allows_header(ledger: Ledger, top: Header) -> Bool {
  (if ledger.indexed > 0 { ledger.has_planned(top.root) } else { top.numbers_tried == 0 })
    and Int(top.last_applied) < ledger.turns.size
    and (top.last_applied == base_input or ledger.turn(top.last_applied) > 0)
    and ledger.turn(base_input) == 0
    and top.highest_number <= max_number
    and top.numbers_tried <= max_number
    and are_in_sequence(ledger.entries)
    and are_unique(ledger.numbers)
    and are_accounted_for(ledger.numbers, ledger.entries, top.highest_number, top.numbers_tried)
}

spec fn allows_overlay(ledger: Ledger, input: Input, found: Overlay) -> Bool {
  (Int(input) >= ledger.indexed or ledger.has_node_in(found.root, input))
    and (found.next_fixup == no_property or ledger.has_property_in(found.next_fixup, input))
    and (found.next_fragment == no_node or ledger.has_node_in(found.next_fragment, input))
    and ledger.has_foundations(found.builds_on)
    and (found.round != 0 or ledger.turn(input) == 0)
    and found.size <= (ledger.sources.sizes.get(Int(input)) else 0)
    and (found.ranked == base_input or ledger.has_overlay(found.ranked))
    and ledger.turn(input) >= 0
    and (found.follows == base_input or 0 < ledger.turn(found.follows) < ledger.turn(input))
}

spec fn allows_node(ledger: Ledger, id: NodeId, found: Node) -> Bool {
  tree = if found.parent == no_node { found.name.input } else { ledger.tree_of(found.parent) }
  ledger.sources.has(found.name)
    and (found.name.input == tree or (tree == base_input and ledger.indexed > 0))
    and (found.name.input != base_input or is_in_base(ledger, found))
    and (found.parent == no_node or (ledger.has_node(found.parent) and found.parent < id))
    and (found.first_child == no_node
      or (found.first_child > id and ledger.has_child(id, found.first_child)))
    and (found.last_child == no_node
      or (found.last_child > id and ledger.has_child(id, found.last_child)))
    and (found.next_sibling == no_node
      or (found.next_sibling > id and ledger.has_child(found.parent, found.next_sibling)))
    and (found.first_property == no_property or ledger.has_property_in(found.first_property, tree))
    and (found.last_property == no_property or ledger.has_property_in(found.last_property, tree))
    and (found.lands_on == no_node or ledger.has_planned(found.lands_on))
    and ledger.has_givers(found.givers, false)
}

// The offsets that have been noted for one of the base's nodes are those of suitable tokens.
spec fn is_in_base(ledger: Ledger, found: Node) -> Bool {
  sites = ledger.sources.sites
  ledger.sources.has_body_after(found.name)
    and sites.takes_property(found.name.next_token(), 0)
    and (found.properties_end == 0 or sites.takes_property(found.properties_end, 0))
    and (found.end == 0 or sites.takes_nodes(found.end))
}

// An offset of 0 is one that was never noted, and preflight.stet refuses it.
internal spec fn allows_site(
  ledger: Ledger,
  stored_at: Int,
  removed: Int,
  is_for_added_node: Bool,
) -> Bool {
  stored_at == 0
    or if is_for_added_node {
      removed == 0 and ledger.sources.sites.takes_nodes(stored_at)
    } else {
      ledger.sources.sites.takes_property(stored_at, removed)
    }
}

spec fn allows_property(ledger: Ledger, id: PropertyId, found: Property) -> Bool {
  tree = ledger.tree_of(found.owner)
  ledger.has_node(found.owner)
    and ledger.sources.has(found.name)
    and ledger.sources.has(found.value)
    and found.value.input == tree
    and (tree != base_input
      or found.kind is not :in_base
      or ledger.sources.sites.takes_property(
        found.value.at - 12,
        12 + format.padded(found.value.size),
      ))
    and (tree == base_input or found.name.input == tree)
    and (found.next == no_property
      or (found.next > id and ledger.has_property_in(found.next, tree)))
    and allows_kind(ledger, found.kind)
    and ledger.has_references(found.first_reference, id)
    and ledger.has_givers(found.givers, true)
    and allows_change(ledger, found.change)
}

spec fn allows_kind(ledger: Ledger, kind: PropertyKind) -> Bool {
  match kind {
    :in_base | :absent | :plain | :number | :awaited_label => true
    :added(id) => ledger.has_name(id)
    :path_reference(id) | :found_label(id) => ledger.has_planned(id)
  }
}

internal spec fn allows_change(ledger: Ledger, change: Change) -> Bool {
  match change {
    :kept | :removed | :number => true
    :copy_of(given) => ledger.has_given(given)
    :path_of(labeled) => ledger.has_planned(labeled)
    :extended(id) => ledger.entry(Int(id)).kind is :extension
  }
}

spec fn allows_extension(ledger: Ledger, id: u32, found: Extension) -> Bool {
  allows_change(ledger, found.before)
    and extensions_left(found.before) <= id
    and allows_change(ledger, found.added)
    and found.added is :copy_of(_) | :path_of(_)
}

spec fn allows_reference(ledger: Ledger, id: ReferenceId, found: Reference) -> Bool {
  ledger.entry(Int(found.owner)).kind is :property(value_size)
    and found.offset + 4 <= value_size
    and ledger.has_references(found.next, found.owner)
    and found.next < id
    and allows_target(ledger, found.target)
}

internal spec fn allows_target(ledger: Ledger, target: Target) -> Bool {
  match target {
    :own(own) => ledger.has_node(own)
    :outside(fixup) => ledger.has_property(fixup)
  }
}

internal spec fn allows_content(ledger: Ledger, content: Content) -> Bool {
  match content {
    :begin_node(id) => ledger.has_node(id)
    :end_node | :removal => true
    :property(id, _) => ledger.has_property(id)
  }
}

spec fn allows_giver(ledger: Ledger, id: GiverId, found: Giver) -> Bool {
  ledger.has_overlay(found.input)
    and (found.given == no_property or ledger.has_given(found.given))
    and ledger.has_givers(found.next, found.given != no_property)
    and found.next < id
}

internal spec fn are_in_sequence(entries: [Entry]) -> Bool {
  opaque

  every i in 0..entries.size {
    every j in 0..i { can_follow(entries[i], entries[j], j) }
  }
}

spec fn can_follow_all(entries: [Entry], added: Entry) -> Bool {
  added.kind is not :reference(_, _, _)
    or every id in 0..entries.size { can_follow(added, entries[id], id) }
}

// Two references in one value don't overlap, and the later one's link doesn't skip the earlier.
spec fn can_follow(later: Entry, earlier: Entry, earlier_id: Int) -> Bool {
  :reference(owner, offset, next) = later.kind else return true
  :reference(other_owner, other_offset, _) = earlier.kind else return true
  owner != other_owner
    or (earlier_id <= Int(next) and (offset + 4 <= other_offset or other_offset + 4 <= offset))
}

internal spec fn are_unique(numbers: [Int]) -> Bool {
  opaque

  every i in 0..numbers.size {
    every j in 0..i { numbers[i] == 0 or numbers[i] != numbers[j] }
  }
}

// Each number in use is one of the base's, or else is among the first `tried` after its highest.
internal spec fn are_accounted_for(
  numbers: [Int],
  entries: [Entry],
  highest: Int,
  tried: Int,
) -> Bool {
  opaque

  every held in numbers {
    held == 0
      or (held > 0 and steps_to(held, highest) <= tried)
      or lists_number(entries, base_input, held)
  }
}

internal spec fn can_give(ledger: Ledger, top: Header, given: u32) -> Bool {
  not ledger.numbers.has(given)
    and (steps_to(given, top.highest_number) <= top.numbers_tried
      or lists_number(ledger.entries, base_input, given))
    and given != 0
}

internal spec fn steps_to(wanted: Int, highest: Int) -> Int {
  if wanted > highest { wanted - highest } else { wanted + max_number - highest }
}

internal spec fn lists_number(entries: [Entry], input: Input, wanted: Int) -> Bool {
  any entry in entries {
    entry.kind is :number(found) and found == wanted and entry.tree == input
  }
}

// A copy of the hash table's links, and the bucket that each slot was filed under, or -1.
spec data Table { firsts: List<Int> = [], nexts: List<Int> = [], buckets: List<Int> = [] }

spec fn matches_table(slots: [Slot], top: Header) -> Bool {
  require slots.size > 0

  Table { firsts, nexts, buckets } = slots[0].table
  1 <= top.bucket_count <= slots.size
    and top.used <= slots.size
    and firsts.size == top.bucket_count
    and nexts.size == top.used
    and buckets.size == top.used
    and (every bucket in 0..firsts.size { slots[bucket].first_in_bucket == firsts[bucket] })
    and (every id in 0..nexts.size { buckets[id] < 0 or slots[id].next_in_bucket == nexts[id] })
    and is_chained(slots[0].table)
    and files_keys(buckets, known(slots).entries, top.bucket_count)
}

internal spec fn is_filed(slots: [Slot], id: Int, hash: u64) -> Bool {
  slots.size > 0
    and slots[0].item is :header(top)
    and slots[0].table.buckets.get(id) == bucket_of(hash, top.bucket_count)
}

// The table once the next slot has been filed under this bucket.
spec fn filed(links: Table, bucket: Int) -> Table {
  require bucket < links.firsts.size

  Table { firsts, nexts, buckets } = links
  Table {
    firsts: if bucket < 0 { firsts } else { firsts.with_item_at(bucket, nexts.size) },
    nexts: nexts + [firsts.get(bucket) else 0],
    buckets: buckets + [bucket],
  }
}

// Each bucket's chain has all of the slots that were filed under it, latest first.
spec fn is_chained(links: Table) -> Bool {
  opaque

  Table { firsts, nexts, buckets } = links
  nexts.size == buckets.size
    and (every bucket in 0..firsts.size {
      is_latest(buckets, bucket, firsts[bucket], buckets.size)
    })
    and (every id in 0..nexts.size {
      buckets[id] < 0 or is_latest(buckets, buckets[id], nexts[id], id)
    })
}

// Whether `id` is the last slot before `end` that's in this bucket, or is 0 if none is.
spec fn is_latest(buckets: [Int], bucket: Int, id: Int, end: Int) -> Bool {
  0 <= id < end <= buckets.size
    and (id == 0 or buckets[id] == bucket)
    and (every later in id + 1..end { buckets[later] != bucket })
}

spec fn files_keys(buckets: [Int], entries: [Entry], bucket_count: u32) -> Bool {
  opaque

  buckets.size == entries.size and every id in 0..entries.size {
    if entries[id].kind is :number(found) {
      buckets[id] == bucket_of(hash_number(u32(entries[id].tree), found), bucket_count)
    } else if entries[id].kind is :reference(owner, offset, _) {
      buckets[id] == bucket_of(hash_number(u32(owner), offset / 4), bucket_count)
    }
  }
}

internal spec fn has_unique_numbers(slots: [Slot]) -> Bool {
  every one in 1..known(slots).entries.size {
    every other in 1..one {
      held = planned_number(known(slots), one, item_at(slots, one))
      held == 0 or held != planned_number(known(slots), other, item_at(slots, other))
    }
  }
}
