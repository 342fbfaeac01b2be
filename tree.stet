// Reads a checked tree where it lies. Everything here borrows the caller's bytes.

must only panic explicitly

import ./damage { Damage }
import ./format { Layout, Token }

// A tree whose structure is known to be sound. Its `bytes` end where its header says that it does.
pub type Tree { pub readonly bytes: [u8], internal readonly layout: Layout }
  where layout.structure.end() <= bytes.size, layout.names.end() <= bytes.size
  claim @bytes.size == @layout.size and format.holds_its_blocks(@layout)
  claim format.is_readable(@bytes, @layout) and format.is_tree(@bytes, @layout)

// `body` is the offset of the token that follows the node's name.
pub type Node { pub readonly name: Str, tree: Tree, body: Size }
  claim @tree.closes(@body, 1)

pub type Property { pub readonly value: [u8], tree: Tree, name_offset: u32 }
  claim @name_offset < @tree.layout.names.size

pub type Step = enter(Node) | property(Property) | leave

internal fn open(bytes: [u8]) -> Tree fails Damage {
  layout = format.check(bytes)
  Tree { bytes: bytes[..layout.size], layout }
}

pub fn Tree.root(self) -> Node {
  claim never allocates
  claim never panics
  claim terminates

  @node_of(@token_at(@layout.structure.start))
}

// Finds a node by its full path, such as "/body/seat@1".
pub fn Tree.at_path(self, path: Str) -> Node? {
  from self
  claim never allocates
  claim never panics
  claim terminates

  var node = @root()
  for name in (try path.strip_prefix("/")).split('/') {
    if not name.is_empty() { node = try node.child(name) }
  }

  node
}

pub fn Tree.labeled(self, label: Str) -> Node? {
  from self
  claim never allocates
  claim never panics
  claim terminates

  @at_path(try @root().child(format.symbols_name)?.property(label)?.text())
}

// Follows a reference. It reads the tree from its start, up to the node that has this number.
pub fn Tree.numbered(self, number: u32) -> Node? {
  claim never allocates
  claim never panics
  claim terminates

  var node = @root(), steps = @root().walk()
  while steps.next() is some(step) {
    decreases steps.unread()

    match step {
      :enter(entered) => node = entered
      :property(property) => if property.as_number() == number { return node }
      :leave => {}
    }
  }

  none
}

// Returns the number that references to this node use, which is its phandle.
pub fn Node.number(self) -> u32? {
  claim never allocates
  claim never panics
  claim terminates

  for property in @properties() {
    if property.as_number() is some(number) { return number }
  }

  none
}

pub fn Node.property(self, name: Str) -> Property? {
  from self
  claim never allocates
  claim never panics
  claim terminates

  @properties().first_where(property => property.name() == name)
}

// The name includes any unit address, as in "seat@1".
pub fn Node.child(self, name: Str) -> Node? {
  from self
  claim never allocates
  claim never panics
  claim terminates

  var children = @children()
  while children.next() is some(child) {
    decreases children.unread()

    if child.name == name { return child }
  }

  none
}

pub fn Node.properties(self) -> Properties {
  claim never allocates
  claim never panics
  claim terminates

  Properties { tree: @tree, at: @body }
}

pub fn Node.children(self) -> Children {
  claim never allocates
  claim never panics
  claim terminates

  Children { tree: @tree, at: @body, depth: 1 }
}

// Visits this node and everything below it, in one pass over their bytes.
pub fn Node.walk(self) -> Walk {
  claim never allocates
  claim never panics
  claim terminates

  Walk { start: self, at: none, depth: 1 }
}

pub fn Property.name(self) -> Str {
  claim never allocates
  claim never panics
  claim terminates

  as_text(@tree.name_at(@name_offset))
}

// Returns one of the value's 32-bit numbers, counting from 0, or none if it has too few.
pub fn Property.cell(self, index: Size) -> u32? {
  claim never allocates
  claim never panics
  claim terminates

  @value.be32(4 * index)
}

// Returns the value if it's a single string.
pub fn Property.text(self) -> Str? {
  claim never allocates
  claim never panics
  claim terminates

  (try format.string_in(@value)).utf8()
}

// Steps through the value's strings, or returns none if it isn't a list of strings. An empty value
// is an empty list.
pub fn Property.texts(self) -> Texts? {
  claim (result is not none)
    == (@value.is_empty() or (@value.last() == 0 and @value.utf8() is not none))
  claim if result is some(texts) { texts.rest.bytes == @value }
  claim never allocates
  claim never panics
  claim terminates

  if @value.last() is some(last) and last != 0 { return none }
  Texts { rest: try @value.utf8() }
}

internal fn Property.as_number(self) -> u32? {
  if @value.size == 4 and @tree.is_number_name(@name_offset) { @cell(0) } else { none }
}

pub type Texts { rest: Str }
  claim @rest.is_empty() or @rest.bytes.last() == 0

pub spec fn Texts.unread(self) -> Int { @rest.size }

pub Texts is Iterator {
  fn next(edit self) -> Str? {
    // It gives what's before the next zero byte and steps over that byte, until nothing is left.
    claim if result is some(text) {
      (old @rest).bytes == text.bytes + [0] + @rest.bytes and not text.bytes.has(0)
    } else {
      (old @rest).is_empty()
    }

    claim result is none or 0 <= @unread() < (old self).unread()
    claim never allocates
    claim never panics
    claim terminates

    (text, after) = @rest.cut(0)
    @rest = try after
    text
  }
}

pub type Properties { tree: Tree, at: Size }
  claim @tree.closes(@at, 1)

// This falls with each item that an iterator gives, so a caller's loop over one ends.
pub spec fn Properties.unread(self) -> Int { @tree.bytes.size - @at }

pub Properties is Iterator {
  fn next(edit self) -> Property? {
    claim result is none or 0 <= @unread() < (old self).unread()
    claim never allocates
    claim never panics
    claim terminates

    token = @tree.token_at(@at)
    if token.kind is not :property { return none }
    @at = token.next
    @tree.property_of(token)
  }
}

// `depth` counts the nodes that are open at `at`, starting with the parent.
pub type Children { tree: Tree, at: Size, depth: Size }
  claim @tree.closes(@at, @depth) and @depth <= @at + 1

pub spec fn Children.unread(self) -> Int { @tree.bytes.size - @at }

pub Children is Iterator {
  fn next(edit self) -> Node? {
    claim result is none or 0 <= @unread() < (old self).unread()
    claim never allocates
    claim never panics
    claim terminates

    while @depth > 0 {
      token = @tree.token_at(@at)
      @at = token.next
      if token.kind is :end_node {
        @depth -= 1
      } else if token.kind is :begin_node {
        @depth += 1
        proof innermost_closes(@tree, token.next, @depth)
        if @depth == 2 { return @tree.node_of(token) }
      }
    }

    none
  }
}

// `at` is none until the walk has entered its first node.
pub type Walk { start: Node, at: Size?, depth: Size }
  claim @start.tree.closes(@at else @start.body, @depth) and @depth <= (@at else 0) + 1

pub spec fn Walk.unread(self) -> Int { @start.tree.bytes.size - (@at else -1) }

pub Walk is Iterator {
  fn next(edit self) -> Step? {
    claim result is none or 0 <= @unread() < (old self).unread()
    claim never allocates
    claim never panics
    claim terminates

    if @depth == 0 { return none }
    at = @at else {
      @at = @start.body
      return :enter(@start)
    }

    token = @start.tree.token_at(at)
    @at = token.next
    match token.kind {
      :begin_node => {
        @depth += 1
        proof innermost_closes(@start.tree, token.next, @depth)
        :enter(@start.tree.node_of(token))
      }
      :property => :property(@start.tree.property_of(token))
      :end_node => {
        @depth -= 1
        :leave
      }
      :finish => panic("open checked that every node ends")
    }
  }
}

internal spec fn Tree.closes(self, at: Size, depth: Int) -> Bool {
  format.closes(@bytes[..@layout.structure.end()], @layout.names.size, at, depth)
}

internal proof fn innermost_closes(tree: Tree, at: Size, depth: Int) {
  require depth >= 1, tree.closes(at, depth)
  claim tree.closes(at, 1)

  tokens = tree.bytes[..tree.layout.structure.end()]
  format.innermost_closes(tokens, tree.layout.names.size, at, depth, 1)
}

internal inline fn Tree.token_at(self, at: Size) -> Token {
  format.token_at(@bytes[..@layout.structure.end()], at) else panic("open checked every token")
}

internal fn Tree.name_at(self, offset: u32) -> [u8] {
  rest = @names_from(offset)
  rest[..rest.find_or_end(0)]
}

// This is asked of every property in the base, so it doesn't search for the name's end.
internal fn Tree.is_number_name(self, offset: u32) -> Bool {
  rest = @names_from(offset)
  starts_with_name(rest, format.number_name) or starts_with_name(rest, format.legacy_number_name)
}

inline fn starts_with_name(names: [u8], name: [u8]) -> Bool {
  names.starts_with(name) and names.get(name.size) == 0
}

internal fn Tree.has_name_ending_in_plus(self) -> Bool { @names_from(0).contains("+\0") }

fn Tree.names_from(self, offset: u32) -> [u8] {
  @bytes.slice(Int(@layout.names.start) + offset, @layout.names.end())
    else panic("open checked every name's offset")
}

fn Tree.node_of(self, token: Token) -> Node {
  proved require @closes(token.next, 1)

  Node { name: as_text(token.data), tree: self, body: token.next }
}

fn Tree.property_of(self, token: Token) -> Property {
  proved require token.name_offset < @layout.names.size

  Property { value: token.data, tree: self, name_offset: token.name_offset }
}

fn as_text(name: [u8]) -> Str {
  (name.ascii() else panic("open checked every name")).as_str()
}
