// Turns a planned tree into a list of splices in the base's bytes, and works out its exact size.

import ./format { Block, Layout }
import ./index
import ./inputs { Inputs, base_input }
import ./ledger
import ./pack
import ./refusal { Refusal, too_large }
import ./scratch {
  Change, Content, NameId, NodeId, Property, PropertyId, Slot, Splice, extension, is_ready,
  is_sound, known, no_node, no_property, node, property, stays_sound,
}

// The splices are in the slots from `first` up to `end`, in the order of their offsets.
// `last_name` is the offset of the last zero byte among the base's names, or -1.
internal data Splices {
  first: Size,
  end: Size,
  before: Layout,
  packed: Layout,
  after: Layout,
  last_name: Int,
}

// Both later layouts are packed, and the finished one has room for all of the base's names.
internal spec fn Splices.is_laid_out(self) -> Bool {
  format.holds_its_blocks(@before)
    and pack.is_packed(@packed)
    and pack.is_packed(@after)
    and @packed.size <= @before.size
    and @before.reservations.size == @packed.reservations.size
    and @packed.reservations.size == @after.reservations.size
    and @before.structure.size == @packed.structure.size
    and @before.names.size == @packed.names.size
    and @packed.names.size <= @after.names.size
}

// `shift` is how far packing moves the base's structure, and `growth` is what the splices so far
// add.
data Progress { shift: Distance, growth: Distance = 0 }

// It's made from a few offsets and sizes of 32 bits.
type Distance = Int where -(1 << 34) <= it <= 1 << 34

// Where a splice goes in the base as it's stored.
data Site { at: u32, removed: u32 = 0, is_for_added_node: Bool = false }

spec fn Site.is_allowed(self, slots: [Slot]) -> Bool {
  scratch.allows_site(known(slots), @at, @removed, @is_for_added_node)
}

internal fn list(edit slots: [Slot], inputs: Inputs, root: NodeId, room: Size) -> Splices
    fails Refusal {
  proved require is_ready(slots, inputs), known(slots).has_planned(root)
  claim if succeeds { is_ready(slots, inputs) }
  claim if succeeds {
    result.before == inputs.base.layout
      and result.last_name == known(slots).sources.sites.tokens.last_name
  }

  claim if succeeds { result.after.size <= room and result.is_laid_out() }
  claim if succeeds { 1 <= result.first <= result.end <= known(slots).entries.size }

  before = inputs.base.layout
  packed = pack.packed(before)
  first = scratch.header(slots).used
  var progress = Progress { shift: Int(packed.structure.start) - before.structure.start }
  splice_nodes(edit slots, root, edit progress)
  names_size = place_names(edit slots, inputs)

  structure_size = in_32_bits(packed.structure.size + progress.growth)
  structure = Block { ..packed.structure, size: structure_size }
  needed = in_32_bits(structure.end() + names_size)
  if needed > room { fail :no_room(needed) }

  names = Block { start: u32(structure.end()), size: names_size }
  after = Layout { ..packed, size: needed, structure, names }
  last_name = inputs.base.bytes[before.names.start..before.names.end()].find_last(0) else -1
  Splices { first, end: scratch.header(slots).used, before, packed, after, last_name }
}

// Every size and offset in the finished tree has to fit its header. Values repeat paths and names
// can overlap, so the sums can be far larger than the inputs, and are checked as they grow.
fn in_32_bits(size: Int) -> u32 fails Refusal {
  claim if size > 0xffff_ffff { fails } else { succeeds and result == size }

  if size < 0 { size_is_negative() }
  u32.of(size) else fail :no_room(too_large)
}

fn size_is_negative() -> never { panic("a splice only removes bytes that the base has") }

// Visits the nodes in the order of their tokens. Added ones go just before the end of the nearest
// node above them that's in the base.
fn splice_nodes(edit slots: [Slot], root: NodeId, edit progress: Progress) fails Refusal {
  proved require is_sound(slots), known(slots).has_planned(root)
  proved require progress.shift == known(slots).sources.shift
  claim if succeeds { stays_sound(old slots, slots) }

  proof scratch.parent_is_above(slots, root)

  var id = root, added_site = Site { at: 0, is_for_added_node: true }
  loop {
    invariant stays_sound(old slots, slots)
    invariant known(slots).is_within(id, root)
    invariant added_site.is_allowed(slots)
      and added_site.is_for_added_node
      and added_site.removed == 0
    decreases known(slots).left_at(id)

    if is_added(slots, id) {
      parent = node(slots, id).parent
      if not is_added(slots, parent) { added_site.at = node(slots, parent).end }
      size = in_32_bits(4 + format.padded(Int(node(slots, id).name.size) + 1))
      add(edit slots, edit progress, added_site, size, :begin_node(id))
      splice_properties(edit slots, id, added_site, edit progress)
    } else {
      splice_properties(edit slots, id, Site { at: node(slots, id).properties_end }, edit progress)
    }

    spec left = known(slots).left_at(id)
    proof scratch.links_lead_on(slots, id)
    var next = node(slots, id).first_child
    while next == no_node {
      invariant stays_sound(old slots, slots)
      invariant known(slots).is_within(id, root) and known(slots).left_after(id) <= left
      invariant next == no_node
        or (known(slots).is_within(next, root) and known(slots).left_at(next) < left)
      decreases Int(id)

      if id == root { return }
      if is_added(slots, id) { add(edit slots, edit progress, added_site, 4, :end_node) }
      proof scratch.links_lead_on(slots, id)
      proof scratch.parent_is_above(slots, id)
      next = node(slots, id).next_sibling
      id = node(slots, id).parent
    }

    id = next
  }
}

fn is_added(slots: [Slot], id: NodeId) -> Bool { node(slots, id).name.input != base_input }

fn splice_properties(edit slots: [Slot], owner: NodeId, site: Site, edit progress: Progress)
    fails Refusal {
  proved require is_sound(slots), known(slots).has_planned(owner), site.is_allowed(slots)
  proved require progress.shift == known(slots).sources.shift
  claim if succeeds { stays_sound(old slots, slots) }

  var id = node(slots, owner).first_property
  while id != no_property {
    invariant stays_sound(old slots, slots)
    invariant id == no_property or known(slots).has_property_in(id, base_input)
    decreases ledger.properties_left(id)

    next = property(slots, id).next
    splice_property(edit slots, id, site, edit progress)
    id = next
  }
}

// `site` is where the property goes if it's being added.
fn splice_property(edit slots: [Slot], id: PropertyId, site: Site, edit progress: Progress)
    fails Refusal {
  proved require is_sound(slots),
    known(slots).has_property_in(id, base_input),
    site.is_allowed(slots)
  proved require progress.shift == known(slots).sources.shift
  claim if succeeds { stays_sound(old slots, slots) }

  // A removed property that the base lacks adds nothing. One that it has gives up its whole token,
  // with nothing in its place.
  spec was = property(old slots, id)
  spec first = known(old slots).entries.size
  claim if was.change is :removed and was.kind is not :in_base {
    succeeds and identical(slots, old slots) and progress == old progress
  }

  claim if succeeds and was.change is :removed and was.kind is :in_base {
    known(slots).entries.size == first + 1
      and scratch.item_at(slots, first) is :splice(cut)
      and cut.at == was.value.at - 12 + progress.shift
      and cut.removed == 12 + (was.value.size + 3) / 4 * 4
      and cut.size == 0
      and progress.growth == (old progress).growth - cut.removed
  }

  if property(slots, id).change is :kept { return }
  planned = property(slots, id)
  if planned.change is :removed {
    if planned.kind is :in_base {
      add(edit slots, edit progress, site_of(planned), 0, :removal)
    }

    return
  }

  value_size = measure_value(edit slots, planned)
  if planned.kind is :added(name) { scratch.name(edit slots, name).is_used = true }
  place = if planned.kind is :in_base { site_of(planned) } else { site }
  add(edit slots, edit progress, place, token_size(value_size), :property(id, value_size))
}

// The token of one of the base's properties.
fn site_of(stored: Property) -> Site fails Refusal {
  Site { at: stored.value.at - format.property_header_size, removed: token_size(stored.value.size) }
}

fn token_size(size: u32) -> u32 fails Refusal {
  in_32_bits(format.property_header_size + format.padded(size))
}

// Returns the size of a planned value, and notes how much each of its extensions adds.
fn measure_value(edit slots: [Slot], planned: Property) -> u32 fails Refusal {
  proved require is_sound(slots), scratch.allows_change(known(slots), planned.change)
  claim if succeeds { stays_sound(old slots, slots) }

  var change = planned.change, size = u32(0)
  while change is :extended(id) {
    invariant stays_sound(old slots, slots) and scratch.allows_change(known(slots), change)
    decreases ledger.extensions_left(change)

    added_size = part_size(slots, planned, extension(slots, id).added)
    extension(edit slots, id).added_size = added_size
    size = in_32_bits(Int(size) + added_size)
    change = extension(slots, id).before
  }

  in_32_bits(Int(size) + part_size(slots, planned, change))
}

fn part_size(slots: [Slot], planned: Property, change: Change) -> u32 fails Refusal {
  proved require is_sound(slots), scratch.allows_change(known(slots), change)
  proved require change is not :extended(_)

  match change {
    :kept => planned.value.size
    :removed => 0
    :copy_of(given) => property(slots, given).value.size
    :number => 4
    :path_of(labeled) => in_32_bits(Int(path_size(slots, labeled)) + 1)
    :extended(_) => panic("it has been taken apart")
  }
}

// A value's start, or what one extension adds to it, and where that is in the value.
internal spec data Part { change: Change, at: Int, size: Int }

// The parts of a value of this size, first to last, with nothing between them. If the sizes don't
// add up, the first is still :extended.
internal spec fn parts_of(slots: [Slot], change: Change, size: Int) -> [Part] {
  claim result.size > 0 and result[0].at == 0
  claim size < 0 or every part in result { 0 <= part.at <= part.at + part.size <= size }
  decreases ledger.extensions_left(change)

  if change is :extended(id)
      and scratch.item_at(slots, Int(id)) is :extension(last)
      and ledger.extensions_left(last.before) <= Int(id)
      and last.added_size <= size {
    at = size - last.added_size
    return parts_of(slots, last.before, at)
      + [Part { change: last.added, at, size: last.added_size }]
  }

  [Part { change, at: 0, size }]
}

// The size of a node's path, where the root's is empty.
internal spec fn path_length(slots: [Slot], id: NodeId) -> Int {
  claim result >= 0
  decreases Int(id)

  :node(found) = scratch.item_at(slots, Int(id)) else return 0
  if no_node < found.parent < id {
    1 + found.name.size + path_length(slots, found.parent)
  } else {
    0
  }
}

fn path_size(slots: [Slot], last: NodeId) -> u32 fails Refusal {
  proved require is_sound(slots), known(slots).has_node(last)

  var id = last, size = u32(0)
  while node(slots, id).parent != no_node {
    invariant known(slots).has_node(id)
    decreases Int(id)

    size = in_32_bits(Int(size) + 1 + node(slots, id).name.size)
    id = node(slots, id).parent
  }

  // The root's path is "/".
  max(size, 1)
}

fn add(edit slots: [Slot], edit progress: Progress, site: Site, size: u32, content: Content)
    fails Refusal {
  proved require is_sound(slots)
  proved require scratch.allows_content(known(slots), content), site.is_allowed(slots)
  proved require progress.shift == known(slots).sources.shift
  claim if succeeds { stays_sound(old slots, slots) }

  Site { removed, is_for_added_node, .. } = site
  at = in_32_bits(site.at + progress.shift)
  _ = scratch.add(edit slots, :splice(Splice {
    at,
    removed,
    to: in_32_bits(at + progress.growth),
    size,
    content,
    is_for_added_node,
  }))

  progress.growth += Int(size) - removed
}

// Gives an offset to each name that's used, and returns the size of all the names.
// A name that the base has already is shared, and the rest go after the base's.
fn place_names(edit slots: [Slot], inputs: Inputs) -> u32 fails Refusal {
  proved require is_ready(slots, inputs)
  claim if succeeds { is_sound(slots) and known(slots) == known(old slots) }
  claim if succeeds { result >= inputs.base.layout.names.size }

  block = inputs.base.layout.names
  stored = inputs.base.bytes[block.start..block.end()]
  var at = 0
  while stored[at..].find(0) is some(size) {
    invariant is_sound(slots) and known(slots) == known(old slots)
    invariant 0 <= at <= stored.size
    decreases stored.size - at

    if index.find_name(slots, inputs, stored[at..at + size]) is some(id) {
      scratch.name(edit slots, id).offset = at
    }

    at += size + 1
  }

  var end = block.size
  used = scratch.header(slots).used
  for id in 1..used {
    invariant is_sound(slots) and known(slots) == known(old slots)
    invariant stored.size <= end

    if not slots[id].is_name() { continue }
    edit name = scratch.name(edit slots, NameId(id))
    if name.is_used and name.offset is none {
      name.offset = end
      end = in_32_bits(Int(end) + name.text.size + 1)
    }
  }

  end
}
