// Exactly which bytes `check` accepts, in a form that lets a proof follow them through a rewrite.

part of format

// A position between two tokens, the nodes that are open there, and what may come next.
pub spec data Place { at: Int, depth: Int, phase: Phase }

pub type Phase = before_root | properties | children

pub spec fn Place.shifted(self, distance: Int) -> Place { Place { ..self, at: @at + distance } }

// The bytes up to the end of a tree's structure, and the highest offset that a name can have.
pub spec data Tokens { bytes: List<u8> = [], last_name: Int = -1 }

pub spec fn tokens_of(bytes: [u8], layout: Layout) -> Tokens {
  require layout.structure.end() <= bytes.size, layout.names.end() <= bytes.size

  Tokens {
    bytes: bytes[..layout.structure.end()],
    last_name: bytes[layout.names.start..layout.names.end()].find_last(0) else -1,
  }
}

pub spec fn first_place(layout: Layout) -> Place {
  Place { at: layout.structure.start, depth: 0, phase: :before_root }
}

pub spec fn is_tree(bytes: [u8], layout: Layout) -> Bool {
  opaque

  has_layout(bytes, layout)
    and is_text(bytes[layout.names.start..layout.names.end()])
    and tokens_of(bytes, layout).finish_from(first_place(layout))
}

pub spec fn has_layout(bytes: [u8], layout: Layout) -> Bool {
  holds_its_blocks(layout)
    and layout.size <= bytes.size
    and has_word(bytes, 0, magic)
    and bytes.load_be32(oldest_version_at) <= version <= bytes.load_be32(version_at)
    and has_header(bytes, layout)
    and layout.structure.start % 4 == 0
    and has_reservations(bytes, layout.reservations)
}

pub spec fn has_header(bytes: [u8], layout: Layout) -> Bool {
  has_word(bytes, total_size_at, layout.size)
    and has_word(bytes, reservations_start_at, layout.reservations.start)
    and has_word(bytes, structure_start_at, layout.structure.start)
    and has_word(bytes, structure_size_at, layout.structure.size)
    and has_word(bytes, names_start_at, layout.names.start)
    and has_word(bytes, names_size_at, layout.names.size)
}

pub spec fn has_reservations(bytes: [u8], block: Block) -> Bool {
  block.start >= header_size
    and block.start % 8 == 0
    and block.size >= 16
    and block.size % 16 == 0
    and block.end() <= bytes.size
    and bytes.load_be64(block.end() - 16) == 0
    and bytes.load_be64(block.end() - 8) == 0
}

pub spec fn has_word(bytes: [u8], at: Int, word: Int) -> Bool {
  0 <= at <= bytes.size - 4 and bytes.load_be32(at) == word
}

pub spec fn Tokens.finish_from(self, place: Place) -> Bool {
  decreases max(@bytes.size - place.at, 0)

  if @step(place) is some(next) { return @finish_from(next) }
  has_word(@bytes, place.at, finish_tag) and place.depth == 0 and place.phase is not :before_root
}

// Reads one token, even a `nothing`. It's none at the finish, or if the token isn't allowed here.
pub spec fn Tokens.step(self, place: Place) -> Place? {
  opaque

  claim if result is some(next) { 0 <= place.at and place.at + 4 <= next.at <= @bytes.size }

  Place { at, depth, phase } = place
  if has_word(@bytes, at, nothing_tag) {
    place.shifted(4)
  } else if has_word(@bytes, at, end_node_tag) and depth > 0 {
    Place { at: at + 4, depth: depth - 1, phase: :children }
  } else if has_word(@bytes, at, property_tag) and phase is :properties and at + 12 <= @bytes.size {
    next = at + 12 + (@bytes.load_be32(at + 4) + 3) / 4 * 4
    if next > @bytes.size or @bytes.load_be32(at + 8) > @last_name { return none }
    Place { ..place, at: next }
  } else if has_word(@bytes, at, begin_node_tag) and @bytes[at + 4..].find(0) is some(size) {
    next = at + 4 + (size + 4) / 4 * 4
    is_valid = if depth > 0 {
      is_name(@bytes[at + 4..at + 4 + size])
    } else {
      phase is :before_root and size == 0
    }

    if next > @bytes.size or not is_valid { return none }
    Place { at: next, depth: depth + 1, phase: :properties }
  } else {
    none
  }
}

pub spec fn is_name(name: [u8]) -> Bool {
  name.size > 0 and every byte in name { 0 < byte < 128 and byte != '/' }
}

spec fn place_after(previous: Kind?, at: Int, depth: Int) -> Place {
  phase: Phase = match previous {
    none => :before_root
    some(:begin_node | :property) => :properties
    some(:end_node | :finish) => :children
  }

  Place { at, depth, phase }
}

// Where the first token from this offset on is that isn't `nothing`.
pub spec fn past_nothings(bytes: [u8], at: Int) -> Int {
  claim not has_word(bytes, result, nothing_tag) and at <= result <= max(at, bytes.size)
  decreases max(bytes.size - at, 0)

  if has_word(bytes, at, nothing_tag) { past_nothings(bytes, at + 4) } else { at }
}

proof fn nothings_are_skipped(tokens: Tokens, place: Place) {
  claim tokens.finish_from(place)
    == tokens.finish_from(Place { ..place, at: past_nothings(tokens.bytes, place.at) })
  decreases max(tokens.bytes.size - place.at, 0)

  if has_word(tokens.bytes, place.at, nothing_tag) {
    nothings_are_skipped(tokens, place.shifted(4))
  }
}
