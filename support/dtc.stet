// A stand-in for `dtc -@`, the usual compiler of devicetree source. It shares no code with the
// package. Like dtc, it numbers each node that has a label, and lists the labels in __symbols__.

import ./source { Node, Property }

pub data UnknownLabel { label: Text }

pub fn base(text: Str) -> List<u8> {
  var root = source.parse_base(text)
  links = link(edit root)
  for label, _ in links.outside { fail UnknownLabel { label } }
  flatten(root)
}

pub fn overlay(text: Str) -> List<u8> {
  parsed = source.parse_overlay(text)
  var root = copy parsed.root
  for index, fragment in parsed.fragments {
    target = match fragment.target {
      :label(label) => Property { name: "target", value: [:reference(label)] }
      :path(path) => text_property("target-path", [path])
    }

    name = "fragment@{index}"
    root.children.insert(index, Node { name, properties: [target], children: [fragment.body] })
  }

  links = link(edit root)
  if not links.outside.is_empty() {
    properties = links.outside.map((label, uses) => text_property(label, uses))
    root.children.push(Node { name: "__fixups__", properties })
  }

  if links.local is some(local) {
    root.children.push(Node { ..local, name: "__local_fixups__" })
  }

  flatten(root)
}

// `outside` has the uses of each label that the source doesn't define, as "path:property:offset".
// `local` has the offsets of the other references, in a tree of the same shape as the source's.
data Links { outside: Map<Text, List<Text>>, local: Node? }

data Labels {
  numbers: Map<Text, u32> = Map(),
  paths: Map<Text, Text> = Map(),
  symbols: List<Property> = [],
  last_number: u32 = 0,
}

// Replaces each reference with a number or a path.
fn link(edit root: Node) -> Links {
  var labels = Labels {}, outside = Map<Text, List<Text>>(), taken = Set<u32>()
  collect_numbers(root, edit taken)
  number_nodes(edit root, "", taken, edit labels)
  local = resolve(edit root, "", labels, edit outside)
  if not labels.symbols.is_empty() {
    root.children.push(Node { name: "__symbols__", properties: labels.symbols })
  }

  Links { outside, local }
}

fn written_number(node: Node) -> u32? {
  property = try node.properties.first_where(each => each.name is "phandle" | "linux,phandle")
  if property.value is [:bytes(bytes)] { bytes.be32(0) } else { none }
}

fn collect_numbers(node: Node, edit taken: Set<u32>) {
  if written_number(node) is some(number) { taken.add(number) }
  for child in node.children { collect_numbers(child, edit taken) }
}

fn number_nodes(edit node: Node, path: Str, taken: Set<u32>, edit labels: Labels) {
  if not node.labels.is_empty() {
    number = written_number(node) else {
      labels.last_number += 1
      while taken.has(labels.last_number) { labels.last_number += 1 }

      // The source may have written it already, as a reference to this node.
      if not node.properties.any(property => property.name == "phandle") {
        node.properties.push(cells_property("phandle", [labels.last_number]))
      }

      labels.last_number
    }

    for label in node.labels {
      labels.numbers[label] = number
      labels.paths[label] = path
      labels.symbols.push(text_property(label, [path]))
    }
  }

  for edit child in node.children {
    child_path = "{path}/{child.name}"

    // allow(may-not-terminate): each call is for a child, and the sources are our own.
    number_nodes(edit child, child_path, taken, edit labels)
  }
}

// Returns this node's part of __local_fixups__, if it has one.
fn resolve(
  edit node: Node,
  path: Str,
  labels: Labels,
  edit outside: Map<Text, List<Text>>,
) -> Node? {
  var local = Node { name: node.name }
  for edit property in node.properties {
    var bytes = List<u8>(), offsets = List<u32>()
    for part in property.value {
      match part {
        :bytes(more) => bytes.extend(more)
        // The format has no fixup for a path, so its label has to be in the same source.
        :path(label) => bytes.extend("{labels.paths.get(label) else fail UnknownLabel { label }}\0")
        :reference(label) => if labels.numbers.get(label) is some(number) {
          offsets.push(u32(bytes.size))
          bytes.put_be32(number)
        } else {
          holder: Str = if path == "" { "/" } else { path }
          outside.get_or_insert(label, []).push("{holder}:{property.name}:{bytes.size}")
          bytes.put_be32(0xffff_ffff)
        }
      }
    }

    property.value = [:bytes(bytes)]
    if not offsets.is_empty() {
      local.properties.push(cells_property(property.name, offsets))
    }
  }

  for edit child in node.children {
    child_path = "{path}/{child.name}"

    // allow(may-not-terminate): each call is for a child, and the sources are our own.
    if resolve(edit child, child_path, labels, edit outside) is some(part) {
      local.children.push(part)
    }
  }

  if local.properties.is_empty() and local.children.is_empty() { none } else { local }
}

fn text_property(name: Str, texts: [Text]) -> Property {
  Property { name, value: texts.map(text => :bytes(concat([text, "\0"]))) }
}

fn cells_property(name: Str, cells: [u32]) -> Property {
  Property { name, value: cells.map(cell => :bytes(copy cell.be_bytes()[..])) }
}

data Blocks { tokens: List<u8> = [], names: List<u8> = [], name_offsets: Map<Text, u32> = Map() }

fn flatten(root: Node) -> List<u8> {
  var blocks = Blocks {}, bytes = List<u8>()
  put_node(edit blocks, root)
  blocks.tokens.put_be32(9)
  names_start = 56 + blocks.tokens.size
  header = [0xd00d_feed, names_start + blocks.names.size, 56, names_start, 40, 17, 16, 0]
  for field in header { bytes.put_be32(u32(field)) }
  for field in [blocks.names.size, blocks.tokens.size, 0, 0, 0, 0] { bytes.put_be32(u32(field)) }
  bytes + blocks.tokens + blocks.names
}

fn put_node(edit blocks: Blocks, node: Node) {
  blocks.tokens.put_be32(1)
  put_padded(edit blocks.tokens, concat([node.name, "\0"]))
  for property in node.properties {
    var value = List<u8>()
    for part in property.value {
      :bytes(bytes) = part else panic("every reference has been linked")
      value.extend(bytes)
    }

    if not blocks.name_offsets.has(property.name) {
      blocks.name_offsets[property.name] = u32(blocks.names.size)
      blocks.names.extend("{property.name}\0")
    }

    for word in [3, u32(value.size), blocks.name_offsets[property.name]] {
      blocks.tokens.put_be32(word)
    }

    put_padded(edit blocks.tokens, value)
  }

  for child in node.children { put_node(edit blocks, child) }
  blocks.tokens.put_be32(2)
}

fn put_padded(edit tokens: List<u8>, bytes: [u8]) {
  tokens.extend(bytes)
  tokens.grow_to(tokens.size.round_up(4), 0)
}
