// Reads a checked tree where it lies. Everything here borrows the caller's bytes.

must only panic explicitly

import ./damage { Damage }
import ./format { Layout, Token }

// A tree whose structure is known to be sound. Its `bytes` end where its header says that it does.
pub type Tree { pub readonly bytes: [u8], internal readonly layout: Layout }
  where layout.structure.end() <= bytes.size, layout.names.end() <= bytes.size

// `body` is the offset of the token that follows the node's name.
pub type Node { pub readonly name: Str, tree: Tree, body: Size }

pub type Property { pub readonly value: [u8], tree: Tree, name_offset: u32 }

pub type Step = enter(Node) | property(Property) | leave

internal fn open(bytes: [u8]) -> Tree fails Damage {
  layout = format.check(bytes)
  Tree { bytes: bytes[..layout.size], layout }
}

pub fn Tree.root(self) -> Node {
  claim never allocates

  @node_of(@token_at(@layout.structure.start))
}

// Finds a node by its full path, such as "/body/seat@1".
pub fn Tree.at_path(self, path: Str) -> Node? {
  from self
  claim never allocates

  var node = @root()
  for name in (try path.strip_prefix("/")).split('/') {
    if not name.is_empty() { node = try node.child(name) }
  }

  node
}

pub fn Tree.labeled(self, label: Str) -> Node? {
  from self
  claim never allocates

  @at_path(try @root().child(format.symbols_name)?.property(label)?.text())
}

// Follows a reference. It reads the tree from its start, up to the node that has this number.
pub fn Tree.numbered(self, number: u32) -> Node? {
  claim never allocates

  var node = @root()
  for step in @root().walk() {
    match step {
      :enter(entered) => node = entered
      :property(property) => if property.as_number() == number { return node }
      :leave => {}
    }
  }

  none
}

// Returns the number that references to this node use, which is its phandle.
pub fn Node.number(self) -> u32? {
  claim never allocates

  for property in @properties() {
    if property.as_number() is some(number) { return number }
  }

  none
}

pub fn Node.property(self, name: Str) -> Property? {
  from self
  claim never allocates

  @properties().first_where(property => property.name() == name)
}

// The name includes any unit address, as in "seat@1".
pub fn Node.child(self, name: Str) -> Node? {
  from self
  claim never allocates

  @children().first_where(child => child.name == name)
}

pub fn Node.properties(self) -> Properties {
  claim never allocates

  Properties { tree: @tree, at: @body }
}

pub fn Node.children(self) -> Children {
  claim never allocates

  Children { tree: @tree, at: @body, depth: 1 }
}

// Visits this node and everything below it, in one pass over their bytes.
pub fn Node.walk(self) -> Walk {
  claim never allocates

  Walk { start: self, at: none, depth: 1 }
}

pub fn Property.name(self) -> Str {
  claim never allocates

  as_text(@tree.name_at(@name_offset))
}

// Returns one of the value's 32-bit numbers, counting from 0, or none if it has too few.
pub fn Property.cell(self, index: Size) -> u32? {
  claim never allocates

  @value.be32(4 * index)
}

// Returns the value if it's a single string.
pub fn Property.text(self) -> Str? {
  claim never allocates

  (try format.string_in(@value)).utf8()
}

internal fn Property.as_number(self) -> u32? {
  if @value.size == 4 and @tree.is_number_name(@name_offset) { @cell(0) } else { none }
}

pub type Properties { tree: Tree, at: Size }

pub Properties is Iterator {
  fn next(edit self) -> Property? {
    claim never allocates

    token = @tree.token_at(@at)
    if token.kind is not :property { return none }
    @at = token.next
    @tree.property_of(token)
  }
}

// `depth` counts the nodes that are open at `at`, starting with the parent.
pub type Children { tree: Tree, at: Size, depth: Size }

pub Children is Iterator {
  fn next(edit self) -> Node? {
    claim never allocates

    while @depth > 0 {
      token = @tree.token_at(@at)
      @at = token.next
      if token.kind is :end_node {
        @depth -= 1
      } else if token.kind is :begin_node {
        @depth += 1
        if @depth == 2 { return @tree.node_of(token) }
      }
    }

    none
  }
}

// `at` is none until the walk has entered its first node.
pub type Walk { start: Node, at: Size?, depth: Size }

pub Walk is Iterator {
  fn next(edit self) -> Step? {
    claim never allocates

    if @depth == 0 { return none }
    at = @at else {
      @at = @start.body
      return :enter(@start)
    }

    token = @start.tree.token_at(at)
    @at = token.next
    match token.kind {
      :begin_node => {
        @depth += 1
        :enter(@start.tree.node_of(token))
      }
      :property => :property(@start.tree.property_of(token))
      :end_node => {
        @depth -= 1
        :leave
      }
      :finish => panic("open checked that every node ends")
    }
  }
}

internal inline fn Tree.token_at(self, at: Size) -> Token {
  format.token_at(@bytes[..@layout.structure.end()], at) else panic("open checked every token")
}

internal fn Tree.name_at(self, offset: u32) -> [u8] {
  rest = @names_from(offset)
  rest[..rest.find_or_end(0)]
}

// Older compilers wrote a node's number as "linux,phandle", or under both names.
internal fn Tree.is_number_name(self, offset: u32) -> Bool {
  rest = @names_from(offset)
  rest.starts_with("phandle\0") or rest.starts_with("linux,phandle\0")
}

fn Tree.names_from(self, offset: u32) -> [u8] {
  @bytes.slice(Int(@layout.names.start) + offset, @layout.names.end())
    else panic("open checked every name's offset")
}

fn Tree.node_of(self, token: Token) -> Node {
  Node { name: as_text(token.data), tree: self, body: token.next }
}

fn Tree.property_of(self, token: Token) -> Property {
  Property { value: token.data, tree: self, name_offset: token.name_offset }
}

fn as_text(name: [u8]) -> Str {
  (name.ascii() else panic("open checked every name")).as_str()
}
