// Lemmas about the scratch space's rules.

part of scratch

proof fn still_holds(ledger: Ledger, id: u32, item: Item, added: Entry) {
  require id < ledger.entries.size, holds(ledger, id, item)
  claim holds(ledger.with_entry(added), id, item)

  still_allows(ledger, id, item, added)
}

proof fn still_allows(ledger: Ledger, id: u32, item: Item, added: Entry) {
  require allows(ledger, id, item)
  claim allows(ledger.with_entry(added), id, item)
}

proof fn new_item_holds(ledger: Ledger, id: u32, item: Item) {
  require id == ledger.entries.size, id == ledger.numbers.size, allows(ledger, id, item)
  require if item is :node(added) { added.number == 0 }
  claim holds(ledger.with_entry(ledger.entry_for(item, id)), id, item)

  still_allows(ledger, id, item, ledger.entry_for(item, id))
}

proof fn header_stays_allowed(ledger: Ledger, top: Header, added: Entry) {
  require allows_header(ledger, top), can_follow_all(ledger.entries, added)
  claim allows_header(ledger.with_entry(added), top)
}

proof fn stays_chained(links: Table, bucket: Int) {
  require bucket < links.firsts.size, is_chained(links)
  claim is_chained(filed(links, bucket))
}

// What a walk needs to know about the links that it can follow from a node.
internal proof fn links_lead_on(slots: [Slot], id: NodeId) {
  spec ledger = known(slots)
  spec here = node(slots, id)

  require is_sound(slots), ledger.has_node(id)

  claim here.first_child == no_node or ledger.left_at(here.first_child) < ledger.left_at(id)
  claim here.next_sibling == no_node or ledger.left_at(here.next_sibling) < ledger.left_after(id)
  claim here.parent == no_node or ledger.left_after(here.parent) <= ledger.left_after(id)

  if here.first_child != no_node { weight_falls(Int(id), Int(here.first_child)) }

  if here.next_sibling != no_node { weight_falls(Int(id), Int(here.next_sibling)) }
}

internal proof fn parent_is_above(slots: [Slot], id: NodeId) {
  spec ledger = known(slots)
  spec parent = node(slots, id).parent

  require is_sound(slots), ledger.has_node(id)

  claim parent < id
  claim if parent == no_node {
    ledger.path(id) == [id]
  } else {
    ledger.has_node_in(parent, ledger.tree_of(id)) and ledger.path(id) == ledger.path(parent) + [id]
  }
}

internal proof fn numbers_are_unique(slots: [Slot]) {
  require is_sound(slots)
  claim has_unique_numbers(slots)
}

proof fn stay_unique(ledger: Ledger, top: Header, id: NodeId, given: u32) {
  require allows_header(ledger, top), Int(id) < ledger.numbers.size, can_give(ledger, top, given)
  claim allows_header(ledger.with_number(id, given), top)
}

// Each link of a bucket's chain leads to the latest of its slots that's left.
proof fn chain_skips_nothing(slots: [Slot], hash: u64, link: u32, end: Int) {
  require is_sound(slots), 0 < end <= header(slots).used
  require if end == header(slots).used {
    link == slots[bucket_of(hash, header(slots).bucket_count)].first_in_bucket
  } else {
    is_filed(slots, end, hash) and link == slots[end].next_in_bucket
  }

  claim link < end and (link == 0 or is_filed(slots, link, hash))
  claim every other in link + 1..end { not is_filed(slots, other, hash) }

  unfold is_chained(slots[0].table)
}
