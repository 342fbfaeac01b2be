// Parses a small part of the devicetree source language, for the tests, the demo and the benchmark.
//
//   / { seat: seat@1 { side = "left"; size = <1 0x20 &bus>, [00 ff]; heated; }; };   a base
//   &seat { level = <3>; };  body: &{/body} { roof {}; };                            an overlay
//   &seat { };  / { off { target = <&seat>; __dormant__ { }; }; };                   with a root

import codec
import scan { Scanner }

// Among cells, &seat stands for the number of the node with that label, and elsewhere for its path.
pub type Part = bytes(List<u8>) | reference(label: Text) | path(label: Text)

pub data Property { name: Text, value: List<Part> }

pub data Node {
  name: Text,
  labels: List<Text> = [],
  properties: List<Property> = [],
  children: List<Node> = [],
}

pub type Target = label(Text) | path(Text)
pub data Fragment { target: Target, body: Node }

// `root` has whatever is written straight into the overlay's own tree, as `/ { … };`.
pub data Overlay { fragments: List<Fragment>, root: Node }

const comments = scan.Comments { line: "//" }
const label_bytes = ascii_set_where(c => c is 'a'..='z' | 'A'..='Z' | '0'..='9' | '_')
const name_bytes = ascii_set_where(c => label_bytes.has(c) or ",.+-@#?".has(c))

pub fn parse_base(text: Str) -> Node {
  var input = scan.new(text, comments)
  _ = input.eat_token("/dts-v1/;")
  input.expect_token("/")
  root = parse_body(edit input, Node { name: "" })
  input.expect_end()
  root
}

pub fn parse_overlay(text: Str) -> Overlay {
  var input = scan.new(text, comments), fragments = List<Fragment>(), root = Node { name: "" }
  _ = input.eat_token("/dts-v1/;")
  _ = input.eat_token("/plugin/;")
  while input.skip_to_token() is not none {
    if input.eat_token("/") {
      root = parse_body(edit input, root)
      continue
    }

    var body = Node { name: "__overlay__" }
    while not input.eat_token("&") {
      body.labels.push(input.eat_word(label_bytes))
      input.expect_token(":")
    }

    target: Target = if input.eat("\{") {
      path = input.eat_until('}')
      input.expect_token("}")
      :path(path)
    } else {
      :label(input.eat_word(label_bytes))
    }

    fragments.push(Fragment { target, body: parse_body(edit input, body) })
  }

  Overlay { fragments, root }
}

fn parse_body(edit input: Scanner, take node: Node) -> Node {
  input.expect_token("\{")
  while not input.eat_token("}") {
    var labels = List<Text>(), name = input.eat_word(name_bytes)
    while input.eat(":") {
      labels.push(name)
      name = input.eat_word(name_bytes)
    }

    if name.is_empty() { fail input.error("expected a name") }
    if input.skip_to_token() == '{' {
      // allow(may-not-terminate): each call reads a brace, and the sources are our own.
      node.children.push(parse_body(edit input, Node { name, labels }))
    } else {
      value = if input.eat_token("=") { parse_value(edit input) } else { [] }
      input.expect_token(";")
      node.properties.push(Property { name, value })
    }
  }

  input.expect_token(";")
  node
}

fn parse_value(edit input: Scanner) -> List<Part> {
  var parts = List<Part>()
  loop {
    if input.eat_token(`"`) {
      parts.push(:bytes(concat([input.eat_until('"'), "\0"])))
      input.expect_token(`"`)
    } else if input.eat_token("[") {
      digits = input.eat_until(']').replace(" ", "")
      parts.push(:bytes(codec.from_hex(digits) else fail input.error("expected bytes in hex")))
      input.expect_token("]")
    } else if input.eat_token("&") {
      parts.push(:path(input.eat_word(label_bytes)))
    } else {
      input.expect_token("<")
      while not input.eat_token(">") { parts.push(parse_cell(edit input)) }
    }

    if not input.eat_token(",") { return parts }
  }
}

fn parse_cell(edit input: Scanner) -> Part {
  if input.eat_token("&") { return :reference(input.eat_word(label_bytes)) }
  word = input.eat_word(label_bytes)
  number = if word.strip_prefix("0x") is some(hex) { hex.parse_digits(16) } else { word.to_int() }
  cell = u32.of(number else -1) else fail input.error("expected a number of 32 bits")
  :bytes(copy cell.be_bytes()[..])
}
