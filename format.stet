// The flattened devicetree format, version 17, from chapter 5 of the Devicetree Specification.
//
// Every number is big-endian. A header of 40 bytes says where three blocks are:
//
//   reservations  pairs of 64-bit numbers, which end with a pair of zeros
//   structure     tokens, each of which is 32 bits and is padded to a multiple of 4 bytes:
//                   begin_node  the node's name and a zero byte. Its properties follow, then its
//                               children, and then an end_node
//                   property    the value's size, the offset of its name in the names, the value
//                   nothing     is skipped
//                   finish      comes after the root's end_node
//   names         the properties' names, each with a zero byte after it

must not panic

part grammar

import ./damage { Damage }

pub const magic: u32 = 0xd00d_feed
pub const version: u32 = 17
pub const header_size = 40

// The offsets of the header's fields.
pub const total_size_at = 4
pub const structure_start_at = 8
pub const names_start_at = 12
pub const reservations_start_at = 16
pub const version_at = 20
pub const oldest_version_at = 24
pub const names_size_at = 32
pub const structure_size_at = 36

pub const begin_node_tag: u32 = 1
pub const end_node_tag: u32 = 2
pub const property_tag: u32 = 3
pub const nothing_tag: u32 = 4
pub const finish_tag: u32 = 9

// A property's tag, size and name offset come before its value.
pub const property_header_size = 12

// A node's number is the value of a property with one of these names. Older compilers wrote the
// legacy one, or both.
pub const number_name = "phandle"
pub const legacy_number_name = "linux,phandle"

pub fn is_number_name(name: [u8]) -> Bool {
  name == number_name.bytes or name == legacy_number_name.bytes
}

// This child of the root has a property for each label, whose value is the path of its node.
pub const symbols_name = "__symbols__"

// These children of an overlay's root list its references, as references.stet describes.
pub const fixups_name = "__fixups__"
pub const local_fixups_name = "__local_fixups__"

// This child of an overlay's root has settings for other tools, and is left out.
pub const overrides_name = "__overrides__"

pub data Block { start: u32, size: u32 }

pub fn Block.end(self) -> Size { Int(@start) + @size }

fn Block.overlaps(self, other: Block) -> Bool {
  max(@start, other.start) < min(@end(), other.end())
}

pub data Layout { size: u32, reservations: Block, structure: Block, names: Block }

pub type Kind = begin_node | end_node | property | finish

// `data` is a node's name, without its zero byte, or a property's value. The token after this one
// is at `next`.
pub data Token { kind: Kind, at: Size, data: [u8], name_offset: u32 = 0, next: Size }

pub fn padded(size: Int) -> Int {
  proved require 0 <= size <= 1 << 60
  claim size <= result < size + 4

  (size + 3) / 4 * 4
}

// Returns a value without its zero byte, if it's a single string.
pub fn string_in(value: [u8]) -> [u8]? {
  end = try value.find(0)
  if end == value.size - 1 { value[..end] } else { none }
}

// Returns the token at an offset, or the first after it that isn't `nothing`. It's none if the
// token is unknown or incomplete. The bytes have to end where the structure does.
pub inline fn token_at(bytes: [u8], start: Size) -> Token? {
  claim if result is some(token) { start <= token.at < token.next <= bytes.size }
  claim identical(result, read_token(bytes, past_nothings(bytes, start)))

  var at = start
  while at + 4 <= bytes.size and bytes.load_be32(at) == nothing_tag {
    invariant past_nothings(bytes, at) == past_nothings(bytes, start)

    at += 4
  }

  read_token(bytes, at)
}

inline fn read_token(bytes: [u8], at: Int) -> Token? {
  claim if result is some(token) { at == token.at < token.next <= bytes.size }

  tag = try bytes.be32(at)
  if tag == property_tag {
    size = try bytes.be32(at + 4)
    name_offset = try bytes.be32(at + 8)
    value_at = at + property_header_size
    next = value_at + padded(size)
    if next > bytes.size { return none }
    Token { kind: :property, at, data: bytes[value_at..value_at + size], name_offset, next }
  } else if tag == begin_node_tag {
    size = try bytes[at + 4..].find(0)
    next = at + 4 + padded(size + 1)
    if next > bytes.size { return none }
    Token { kind: :begin_node, at, data: bytes[at + 4..at + 4 + size], next }
  } else if tag == end_node_tag {
    Token { kind: :end_node, at, data: bytes[at..at], next: at + 4 }
  } else if tag == finish_tag {
    Token { kind: :finish, at, data: bytes[at..at], next: at + 4 }
  } else {
    none
  }
}

// Checks a whole tree, so that it can then be read without failing. It ignores any bytes past the
// size in the header.
pub fn check(bytes: [u8]) -> Layout fails Damage {
  claim if succeeds { result.size <= bytes.size and holds_its_blocks(result) }
  claim if succeeds { is_readable(bytes[..result.size], result) }
  claim terminates

  // It accepts every tree that the grammar allows, and nothing else.
  claim if succeeds {
    is_tree(bytes, result) and is_tree(bytes[..result.size], result)
  }

  claim every wanted: Layout {
    if is_tree(bytes, wanted) { succeeds and result.size == wanted.size }
  }

  layout = read_layout(bytes)
  check_structure(bytes, layout)
  layout
}

// The blocks are after the header and inside the tree, and none is on top of another.
pub spec fn holds_its_blocks(layout: Layout) -> Bool {
  layout.reservations.end() <= layout.size
    and layout.structure.end() <= layout.size
    and layout.names.end() <= layout.size
    and min(layout.reservations.start, min(layout.structure.start, layout.names.start))
      >= header_size
    and not layout.structure.overlaps(layout.reservations)
    and not layout.names.overlaps(layout.reservations)
    and not layout.names.overlaps(layout.structure)
}

// What a walk relies on: the names are text, and the structure starts with a node that ends.
pub spec fn is_readable(bytes: [u8], layout: Layout) -> Bool {
  layout.structure.end() <= bytes.size
    and layout.names.end() <= bytes.size
    and is_text(bytes[layout.names.start..layout.names.end()])
    and has_root(bytes[..layout.structure.end()], layout)
}

spec fn has_root(tokens: [u8], layout: Layout) -> Bool {
  require tokens.size <= 1 << 33

  token_at(tokens, layout.structure.start) is some(root)
    and root.kind is :begin_node
    and root.data.size == 0
    and closes(tokens, layout.names.size, root.next, 1)
}

// Whether the tokens from `at` on can be read until `depth` open nodes have ended.
pub spec fn closes(tokens: [u8], names_size: Int, at: Size, depth: Int) -> Bool {
  require tokens.size <= 1 << 33
  decreases max(tokens.size - at, 0)

  if depth <= 0 { return true }
  token = token_at(tokens, at) else return false
  match token.kind {
    :begin_node => is_text(token.data) and closes(tokens, names_size, token.next, depth + 1)
    :property => token.name_offset < names_size and closes(tokens, names_size, token.next, depth)
    :end_node => closes(tokens, names_size, token.next, depth - 1)
    :finish => false
  }
}

pub spec fn is_text(bytes: [u8]) -> Bool {
  every byte in bytes { byte < 128 }
}

// If several nodes are open, the innermost is the first to end.
pub proof fn innermost_closes(tokens: [u8], names_size: Int, at: Size, depth: Int, fewer: Int) {
  require tokens.size <= 1 << 33, fewer <= depth, closes(tokens, names_size, at, depth)
  claim closes(tokens, names_size, at, fewer)
  decreases max(tokens.size - at, 0)

  if fewer > 0 and token_at(tokens, at) is some(token) {
    change = match token.kind {
      :begin_node => 1
      :end_node => -1
      :property | :finish => 0
    }

    innermost_closes(tokens, names_size, token.next, depth + change, fewer + change)
  }
}

fn read_layout(bytes: [u8]) -> Layout fails Damage {
  claim if succeeds { result.size <= bytes.size and holds_its_blocks(result) }
  claim if succeeds { has_layout(bytes, result) }
  claim every wanted: Layout {
    if has_layout(bytes, wanted) { succeeds }
  }

  if bytes.be32(0) != magic { fail Damage { problem: :not_a_tree, at: 0 } }
  if bytes.size < header_size { fail Damage { problem: :truncated, at: bytes.size } }
  if not bytes.load_be32(oldest_version_at) <= version <= bytes.load_be32(version_at) {
    fail Damage { problem: :unknown_version, at: version_at }
  }

  size = bytes.load_be32(total_size_at)
  if size > bytes.size { fail Damage { problem: :truncated, at: bytes.size } }

  reservations = find_reservations(bytes[..size], bytes.load_be32(reservations_start_at))
    else fail Damage { problem: :bad_layout, at: reservations_start_at }

  structure = Block {
    start: bytes.load_be32(structure_start_at),
    size: bytes.load_be32(structure_size_at),
  }

  if structure.start < header_size
      or structure.end() > size
      or structure.start % 4 != 0
      or structure.overlaps(reservations) {
    fail Damage { problem: :bad_layout, at: structure_start_at }
  }

  names = Block { start: bytes.load_be32(names_start_at), size: bytes.load_be32(names_size_at) }
  if names.start < header_size
      or names.end() > size
      or names.overlaps(reservations)
      or names.overlaps(structure) {
    fail Damage { problem: :bad_layout, at: names_start_at }
  }

  Layout { size, reservations, structure, names }
}

// The header doesn't give this block's size, so it's found by looking for the pair of zeros.
fn find_reservations(bytes: [u8], start: u32) -> Block? {
  proved require bytes.size <= u32.max_value()
  claim if result is some(block) {
    block.start == start and has_reservations(bytes, block)
  } else {
    every block: Block { block.start != start or not has_reservations(bytes, block) }
  }

  if start < header_size or start % 8 != 0 { return none }
  var at = Int(start)
  while at + 16 <= bytes.size {
    invariant at >= start and (at - start) % 16 == 0
    invariant every block: Block {
      block.start != start or block.end() > at or not has_reservations(bytes, block)
    }

    if bytes.load_be64(at) == 0 and bytes.load_be64(at + 8) == 0 {
      return Block { start, size: u32(at + 16 - start) }
    }

    at += 16
  }

  none
}

fn check_structure(bytes: [u8], layout: Layout) fails Damage {
  proved require layout.size <= bytes.size and holds_its_blocks(layout)
  claim if succeeds { is_readable(bytes, layout) }
  claim succeeds
    == (is_text(bytes[layout.names.start..layout.names.end()])
      and tokens_of(bytes, layout).finish_from(first_place(layout)))

  names = bytes[layout.names.start..layout.names.end()]
  if not names.is_ascii() { fail Damage { problem: :bad_name, at: layout.names.start } }

  // A name that starts after the last zero byte would run off the end of the block.
  last_zero = names.find_last(0) else -1
  tokens = bytes[..layout.structure.end()]
  spec grammar = tokens_of(bytes, layout)
  var at: Size = layout.structure.start, depth = 0, previous: Kind? = none
  loop {
    invariant 0 <= depth <= at <= tokens.size
    invariant if previous is none {
      at == layout.structure.start and depth == 0
    } else if closes(tokens, layout.names.size, at, depth) {
      has_root(tokens, layout)
    }

    invariant grammar.finish_from(place_after(previous, at, depth))
      == grammar.finish_from(first_place(layout))
    decreases tokens.size - at

    proof nothings_are_skipped(grammar, place_after(previous, at, depth))
    token = token_at(tokens, at) else fail Damage { problem: :bad_token, at }
    is_in_place = match token.kind {
      :begin_node => depth > 0 or previous is none
      :property => previous is some(:begin_node | :property)
      :end_node => depth > 0
      :finish => depth == 0 and previous is not none
    }

    if not is_in_place { fail Damage { problem: :bad_token, at: token.at } }
    match token.kind {
      :begin_node => {
        is_valid = if depth == 0 { token.data.is_empty() } else { is_node_name(token.data) }
        if not is_valid { fail Damage { problem: :bad_name, at: token.at } }
        depth += 1
      }
      :property => if token.name_offset > last_zero {
        fail Damage { problem: :bad_name, at: token.at }
      }
      :end_node => depth -= 1
      :finish => return
    }

    previous = token.kind
    at = token.next
  }
}

// With an empty name or a slash, a node's path could lead to some other node.
pub fn is_node_name(name: [u8]) -> Bool {
  not name.is_empty() and name.is_ascii() and not name.has('/')
}
