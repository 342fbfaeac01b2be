// The caller's scratch space, in which the finished tree is planned before any byte is changed.
//
// It's an arena of slots that are handed out in order and never freed. The slots double as the
// buckets of a chained hash table, so that the caller has only one array to provide.
//
// An id is a slot's index. Slot 0 is the header, so an id of 0 stands for none. Optional ids would
// nearly double the size of a slot.
//
// soundness.stet has the rules that the slots keep.

part soundness, proofs/soundness

import ./format
import ./inputs { Input, Inputs, Span, base_input }
import ./ledger as ledgers { Entry, Ledger, extensions_left, repeated, sources_of, weight_falls }
import ./refusal { Refusal }

pub type Slot {
  first_in_bucket: u32,
  next_in_bucket: u32,
  item: Item,
  // These take no space, and only slot 0's mean anything.
  ledger: ProofOnly<Ledger> = proof_only(Ledger {}),
  table: ProofOnly<Table> = proof_only(Table {}),
}

pub fn Slot.new() -> Slot { Slot { first_in_bucket: 0, next_in_bucket: 0, item: :free } }

internal type Item =
  | free
  | header(Header)
  | overlay(Overlay)
  | node(Node)
  | property(Property)
  | number(Number)
  | reference(Reference)
  | giver(Giver)
  | foundation(Foundation)
  | extension(Extension)
  | name(Name)
  | splice(Splice)

internal type NodeId = distinct u32
internal type PropertyId = distinct u32
internal type ReferenceId = distinct u32
internal type GiverId = distinct u32
internal type FoundationId = distinct u32
internal type ExtensionId = distinct u32
internal type NameId = distinct u32

internal const no_node = NodeId(0)
internal const no_property = PropertyId(0)
internal const no_reference = ReferenceId(0)
internal const no_giver = GiverId(0)
internal const no_foundation = FoundationId(0)

internal const max_number: u32 = 0xffff_fffe

internal data Header {
  used: u32,
  bucket_count: u32,
  // The root of the planned tree.
  root: NodeId = no_node,
  // The base's highest node number, and how many after it have been given out or passed over.
  highest_number: u32 = 0,
  numbers_tried: u32 = 0,
  round: u32 = 0,
  last_applied: Input = base_input,
}

internal data Overlay {
  root: NodeId = no_node,
  // The first outside label and the first fragment that it has yet to deal with.
  next_fixup: PropertyId = no_property,
  next_fragment: NodeId = no_node,
  // The round that it was applied in, counting from 1, or 0 while it waits.
  round: u32 = 0,
  builds_on: FoundationId = no_foundation,
  // The overlay that was applied just before it, or the base.
  follows: Input = base_input,
  // The latest overlay that was found to build on it, directly or not.
  supports: Input = base_input,
  // The size in its header, and whether any of its names ends in "+".
  size: u32 = 0,
  may_extend: Bool = false,
  // Whether it may extend, and has the same bytes as an overlay that's listed before it.
  is_twin: Bool = false,
  // This isn't about this overlay. It's the one at this position in ranking.stet's order, or the
  // base past its end.
  ranked: Input = base_input,
}

internal fn Overlay.is_applied(self) -> Bool { @round != 0 }

// Whether its last try stopped at a label that it couldn't use yet.
internal fn Overlay.awaits_label(self) -> Bool { @next_fixup != no_property }

// A link in a list of overlays. If they gave a value or a label, `given` is the overlay's property.
internal data Giver { input: Input, next: GiverId, given: PropertyId, role: Role = :sets }

// What an overlay does to a property in all, leaving out the pieces that it discards itself. To
// remove it and then extend it counts as setting and extending.
internal type Role = sets | extends | sets_and_extends | removes

// An overlay builds on those of these givers that were applied in this round. Pointing at their
// list takes one slot, however many they are.
internal data Foundation { givers: GiverId, round: u32, next: FoundationId }

// A node of the planned tree, which starts as the base's, or of an overlay's own tree.
internal data Node {
  name: Span,
  parent: NodeId,
  first_child: NodeId = no_node,
  last_child: NodeId = no_node,
  next_sibling: NodeId = no_node,
  first_property: PropertyId = no_property,
  last_property: PropertyId = no_property,
  // Where its stored properties end in its input. It's 0 until they've been listed.
  properties_end: u32 = 0,
  // Where its end_node token is in its input.
  end: u32 = 0,
  // It's 0 if the node has none.
  number: u32 = 0,
  // For an overlay's node, the planned node that it's merged into.
  lands_on: NodeId = no_node,
  // For an added node, the overlays that have it.
  givers: GiverId = no_giver,
}

// A property of the planned tree, or of an overlay's own tree. A label is a property too, of
// /__symbols__.
internal data Property {
  kind: PropertyKind,
  owner: NodeId,
  name: Span,
  // The value as it's stored in an input. It's empty for a planned one that the base lacks.
  value: Span = Span { input: base_input, at: 0, size: 0 },
  next: PropertyId = no_property,
  // Only an overlay lists the references in its values.
  first_reference: ReferenceId = no_reference,
  // The rest say what overlays have done to a planned property.
  change: Change = :kept,
  // Whether any has removed it, even if it has been given again since.
  was_removed: Bool = false,
  // Those that have set, extended or removed it, latest first.
  givers: GiverId = no_giver,
}

// What a property stands for.
internal type PropertyKind =
  // A planned property that the base has.
  | in_base
  // A planned property that the base lacks, and its entry in the finished table of names.
  | added(NameId)
  // A name of a node's number that an overlay sets, but that the node doesn't gain. It's never
  // written, and is only planned so that removing it can conflict.
  | absent
  // The rest are an overlay's. Each starts as one of these two, by whether it has one of the names
  // of a node's number.
  | plain
  | number
  // A value that has turned out to be the path of a node, and the planned node that it leads to.
  | path_reference(NodeId)
  // A fixup that lists a use of its label that counts. One that lists none is never awaited.
  | awaited_label
  // That fixup once its label has been found, and the planned node that has the label.
  | found_label(NodeId)

// What a planned property's value will be. One that's kept is as in the base, which may lack it.
// One that's removed isn't written, and is empty if it's then extended.
internal type Change =
  | kept
  | removed
  | copy_of(PropertyId)
  | number
  | path_of(NodeId)
  | extended(ExtensionId)

// The value `before`, with `added` on its end, which is a copy or a path. `added_size` is worked
// out when the splices are listed.
internal data Extension { before: Change, added: Change, added_size: u32 = 0 }

internal data Number { input: Input, number: u32, owner: NodeId }

// Four bytes of an overlay's value that are to be replaced by `number`, once that's known.
internal data Reference {
  owner: PropertyId,
  offset: u32,
  target: Target,
  number: u32 = 0,
  next: ReferenceId = no_reference,
}

// A node of the overlay itself, or an outside label, by its property in the overlay's __fixups__.
internal type Target = own(NodeId) | outside(fixup: PropertyId)

// A name of added properties, and its offset among the finished tree's names. It's only used if one
// of them is written.
internal data Name { text: Span, is_used: Bool = false, offset: Size? = none }

// Says that `removed` bytes at `at` in the packed base give way to `size` bytes of content, which
// will be at `to` in the finished tree.
internal data Splice {
  at: Size,
  removed: Size,
  to: Size,
  size: Size,
  content: Content,
  is_for_added_node: Bool = false,
}

// How many of the removed bytes are moved to where the content goes, before it's written over them.
// That's how a value of the base's gets to the start of its extended one.
internal fn Splice.carried(self) -> Size { min(@removed, @size) }

// What a splice writes. A removal has no bytes, and takes the place of a property of the base's.
internal type Content =
  | begin_node(NodeId)
  | end_node
  | property(id: PropertyId, value_size: Size)
  | removal

// Forgets whatever the slots held. Only as many are cleared as will serve as buckets, so a generous
// scratch space costs no time.
internal fn start(edit slots: [Slot], inputs: Inputs, expected_keys: Size) fails Refusal {
  claim if succeeds {
    is_sound_for(slots, inputs) and known(slots).indexed == 0 and round_of(slots) == 0
  }

  // The overlays come first, so that an overlay's Input is also the index of its slot.
  used = 1 + inputs.overlays.size
  if used > capacity(slots) { fail :out_of_scratch }
  bucket_count = (expected_keys + 1).clamp(1, capacity(slots))
  for bucket in 0..bucket_count {
    invariant every done in 0..bucket { slots[done].first_in_bucket == 0 }

    slots[bucket].first_in_bucket = 0
  }

  for id in 1..used {
    invariant every done in 0..bucket_count { slots[done].first_in_bucket == 0 }
    invariant every done in 1..id { slots[done].item == :overlay(Overlay {}) }

    slots[id].item = :overlay(Overlay {})
  }

  slots[0].item = :header(Header { used: u32(used), bucket_count: u32(bucket_count) })
  slots[0].ledger = proof_only(
    Ledger {
      sources: sources_of(inputs),
      entries: repeated(Entry { kind: :other }, used),
      numbers: repeated(0, used),
      turns: repeated(0, used),
    }
  )

  slots[0].table = proof_only(
    Table {
      firsts: repeated(0, bucket_count),
      nexts: repeated(0, used),
      buckets: repeated(-1, used),
    }
  )
}

fn capacity(slots: [Slot]) -> Size { min(slots.size, u32.max_value()) }

internal inline fn add(edit slots: [Slot], item: Item) -> u32 fails Refusal {
  proved require can_add(slots, item), is_hash_for(item, none)
  claim if succeeds { was_added(old slots, slots, item, result) }

  put(edit slots, none, item)
}

// Adds an item that `find` can look up by the same hash.
internal inline fn add_keyed(edit slots: [Slot], hash: u64, item: Item) -> u32 fails Refusal {
  proved require can_add(slots, item)
  proved require is_hash_for(item, hash)
  claim if succeeds { was_added(old slots, slots, item, result) }

  put(edit slots, hash, item)
}

inline fn put(edit slots: [Slot], hash: u64?, item: Item) -> u32 fails Refusal {
  proved require can_add(slots, item)
  proved require is_hash_for(item, hash)
  claim if succeeds { was_added(old slots, slots, item, result) }

  spec before = slots
  id = header(slots).used
  if id == capacity(slots) { fail :out_of_scratch }
  bucket = hash.map(key => bucket_of(key, header(slots).bucket_count))
  header(edit slots).used += 1
  slots[id].item = item
  if bucket is some(chosen) {
    slots[id].next_in_bucket = slots[chosen].first_in_bucket
    slots[chosen].first_in_bucket = id
  }

  spec entry = known(before).entry_for(item, id)
  slots[0].ledger = proof_only(known(before).with_entry(entry))
  slots[0].table = proof_only(filed(before[0].table, bucket else -1))
  proof {
    stays_chained(before[0].table, bucket else -1)
    header_stays_allowed(known(before), header(before), entry)
    new_item_holds(known(before), id, item)
    prove every other in 1..id { holds(known(slots), u32(other), slots[other].item) } by {
      still_holds(known(before), u32(other), before[other].item, entry)
    }
  }

  id
}

internal inline fn find(slots: [Slot], hash: u64, matches: fn(Item) -> Bool) -> u32? {
  proved require is_sound(slots)
  claim if result is some(found) {
    0 < found < header(slots).used and matches(slots[found].item)
  }

  claim if result is none {
    every other in 1..header(slots).used {
      not (is_filed(slots, other, hash) and matches(slots[other].item))
    }
  }

  var id = slots[bucket_of(hash, header(slots).bucket_count)].first_in_bucket
  proof chain_skips_nothing(slots, hash, id, header(slots).used)
  while id != 0 {
    invariant id < header(slots).used and (id == 0 or is_filed(slots, id, hash))
    invariant every other in id + 1..header(slots).used {
      not (is_filed(slots, other, hash) and matches(slots[other].item))
    }

    decreases id

    if matches(slots[id].item) { return id }
    proof chain_skips_nothing(slots, hash, slots[id].next_in_bucket, id)
    id = slots[id].next_in_bucket
  }

  none
}

fn bucket_of(hash: u64, bucket_count: u32) -> Int {
  claim 0 <= result < max(bucket_count, 1)

  Int(hash.mul_high(bucket_count))
}

// A bucket is chosen by the top bits of a hash, which are the ones that a multiplication mixes
// best.
fn mix(hash: u64, word: u64) -> u64 { (hash.rotate_left(23) ^ word) *% 0x9e37_79b9_7f4a_7c15 }

internal fn hash_number(owner: u32, key: u32) -> u64 { mix(mix(0, owner), key) }

internal fn hash_name(owner: u32, text: [u8]) -> u64 {
  var hash = mix(0, owner), at = 0
  while at + 8 < text.size {
    hash = mix(hash, text.load_le64(at))
    at += 8
  }

  mix(hash, text[at..].load_le64_padded())
}

// Tells proofs that the next input has its root. It does nothing when the program runs.
internal fn note_indexed(edit slots: [Slot], input: Input) {
  proved require is_sound(slots), known(slots).indexed == Int(input)
  proved require if input == base_input {
    known(slots).has_planned(header(slots).root)
  } else {
    known(slots).has_overlay(input) and known(slots).has_node_in(overlay(slots, input).root, input)
  }

  claim is_sound(slots) and round_of(slots) == round_of(old slots)
  claim known(slots) == Ledger { ..known(old slots), indexed: Int(input) + 1 }

  slots[0].ledger = proof_only(Ledger { ..known(slots), indexed: Int(input) + 1 })
}

internal fn note_applied(edit slots: [Slot], input: Input) {
  proved require is_sound(slots), round_of(slots) > 0
  proved require known(slots).has_overlay(input), known(slots).turn(input) == 0
  claim is_sound(slots) and round_of(slots) == round_of(old slots)
  claim known(slots) == Ledger { ..known(old slots), turns: known(slots).turns }

  Header { round, last_applied, .. } = header(slots)
  overlay(edit slots, input).round = round
  overlay(edit slots, input).follows = last_applied
  header(edit slots).last_applied = input

  spec before = known(slots)
  spec turns = before.turns.with_item_at(Int(input), before.turn(last_applied) + 1)
  slots[0].ledger = proof_only(Ledger { ..before, turns })
}

// Numbers are only set here, so that each has to be proved new to the planned tree.
internal fn set_number(edit slots: [Slot], id: NodeId, given: u32) {
  proved require is_sound(slots), known(slots).has_node(id), node(slots, id).number == 0
  proved require if known(slots).has_planned(id) { can_give(known(slots), header(slots), given) }
  claim stays_sound(old slots, slots) and node(slots, id).number == given

  spec before = known(slots)
  node(edit slots, id).number = given
  slots[0].ledger =
    proof_only(if before.has_planned(id) { before.with_number(id, given) } else { before })
  proof if before.has_planned(id) { stay_unique(before, header(old slots), id, given) }
}

internal fn Slot.is_name(self) -> Bool { @item is :name(_) }

internal fn Slot.is_splice(self) -> Bool { @item is :splice(_) }

internal fn Slot.is_splice_by(self, at: Int) -> Bool { @item is :splice(found) and found.at <= at }

internal fn header(slots: [Slot]) -> edit Header {
  if edit slots[0].item is :header(found) { found } else { wrong_kind() }
}

internal fn overlay(slots: [Slot], input: Input) -> edit Overlay {
  if edit slots[u32(input)].item is :overlay(found) { found } else { wrong_kind() }
}

internal fn node(slots: [Slot], id: NodeId) -> edit Node {
  if edit slots[u32(id)].item is :node(found) { found } else { wrong_kind() }
}

internal fn property(slots: [Slot], id: PropertyId) -> edit Property {
  if edit slots[u32(id)].item is :property(found) { found } else { wrong_kind() }
}

internal fn number(slots: [Slot], id: u32) -> edit Number {
  if edit slots[id].item is :number(found) { found } else { wrong_kind() }
}

internal fn reference(slots: [Slot], id: ReferenceId) -> edit Reference {
  if edit slots[u32(id)].item is :reference(found) { found } else { wrong_kind() }
}

internal fn giver(slots: [Slot], id: GiverId) -> edit Giver {
  if edit slots[u32(id)].item is :giver(found) { found } else { wrong_kind() }
}

internal fn foundation(slots: [Slot], id: FoundationId) -> edit Foundation {
  if edit slots[u32(id)].item is :foundation(found) { found } else { wrong_kind() }
}

internal fn extension(slots: [Slot], id: ExtensionId) -> edit Extension {
  if edit slots[u32(id)].item is :extension(found) { found } else { wrong_kind() }
}

internal fn name(slots: [Slot], id: NameId) -> edit Name {
  if edit slots[u32(id)].item is :name(found) { found } else { wrong_kind() }
}

internal fn splice(slots: [Slot], index: Int) -> edit Splice {
  if edit slots[index].item is :splice(found) { found } else { wrong_kind() }
}

fn wrong_kind() -> never { panic("an id is only made for a slot of its own kind") }
