// Makes up a base and some overlays, as source. There are few names, so that overlays often meet.

import codec
import random { Rng }
import ../support/dtc

pub data Order { base: Text, overlays: List<Text> }

// Returns the bytes of the base, and then those of each overlay.
pub fn Order.compile(self) -> List<List<u8>> {
  [dtc.base(@base)] + @overlays.map(text => dtc.overlay(text))
}

const node_names = ["a", "bus", "seat", "seat@1", "seat@10"]
const property_names = ["p", "level", "a-much-longer-name", "vel"]

// These mean something at the top of an overlay, and are ordinary names anywhere else.
const special_node_names = ["__overlay__", "__fixups__", "__local_fixups__", "__symbols__"]

// These mean something in a fragment, or else only resemble the names of a node's number.
const special_property_names = ["target", "target-path", "phandles", "linux,code", "cpu-phandle"]

// `paths` and `labels` are what has been written so far. `taken` has the labels that the current
// source has defined or targeted, which it mustn't define again, and `numbers` those that it has
// given to nodes.
data Writer {
  rng: Rng,
  // In percent, the chance of each property, and of using something that may not be there.
  busyness: Int,
  sloppiness: Int = 0,
  // In percent, the chance that a property's name ends in "+".
  extending: Int = 0,
  // In percent, the chance that an overlay removes a property that it mentions.
  removing: Int = 0,
  // In percent, the chances that a node is given a number, and has a name of its number removed.
  numbering: Int = 15,
  unnumbering: Int = 0,
  paths: List<Text> = [""],
  labels: Map<Text, Text> = Map(),
  taken: Set<Text> = Set(),
  numbers: Set<Int> = Set(),
  // The labels that the current source has defined.
  defined: List<Text> = [],
  // The path of each node of the overlays so far, within its own overlay's tree.
  stored_paths: List<Text> = ["/fragment@0/__overlay__"],
}

// An order with lists has pieces, and may list an overlay twice. One with removals of either kind
// has lists too.
pub type Style = plain | with_lists | with_removals | with_number_removals | with_parts_left_out

pub fn make_order(seed: Int, style: Style) -> Order {
  with_lists = style is :with_lists | :with_removals | :with_number_removals
  var rng = random.new(seed)
  busyness = 5 + rng.below(30)
  var writer = Writer { rng, busyness, extending: if with_lists { 10 } else { 0 } }
  if style is :with_number_removals { writer.numbering = 60 }
  base = "/ {writer.body("", "", 3)}"
  writer.sloppiness = if writer.chance(30) { 12 } else { 0 }
  if with_lists {
    writer.busyness *= 2
    writer.extending = [50, 80, 95][writer.rng.below(3)]
  }

  if style is :with_removals { writer.removing = [20, 60, 90][writer.rng.below(3)] }
  if style is :with_number_removals { writer.unnumbering = 6 }

  var overlays = List<Text>()
  for _ in 0..1 + writer.rng.below(6) { overlays.push(writer.overlay()) }
  if writer.chance(8) {
    overlays.append(["&ring1 \{ ring2: a \{ }; };", "&ring2 \{ ring1: a \{ }; };"])
  }

  if style is :with_parts_left_out {
    for edit text in overlays { text.add(writer.parts_left_out()) }
  }

  if with_lists and writer.chance(30) { overlays.push(writer.pick(overlays)) }
  writer.rng.shuffle(edit overlays)
  Order { base, overlays }
}

fn Writer.chance(edit self, percent: Int) -> Bool { @rng.below(100) < percent }

// Favors the latest, so that overlays build on each other.
fn Writer.pick(edit self, items: [Text]) -> Text {
  items[max(@rng.below(items.size), @rng.below(items.size))]
}

fn Writer.any_path(edit self) -> Text {
  parent = @pick(copy @paths)
  "{parent}/{node_names[@rng.below(node_names.size)]}"
}

fn label_for(path: Str) -> Text { "l{path.replace("/", "_").replace("@", "")}" }

fn Writer.overlay(edit self) -> Text {
  @taken = Set()
  @numbers = Set()
  @defined = []
  var text = ""
  for i in 0..1 + @rng.below(3) {
    stored = "/fragment@{i}/__overlay__"
    if not @labels.is_empty() and @chance(60) {
      label = @pick(@labels.keys())
      @taken.add(label)
      path = copy @labels[label]
      if @chance(15) { text.add(@labels_on(path)) }
      text.add("&{label} {@body(path, stored, 2)}\n")
    } else {
      path = if @chance(@sloppiness) { @any_path() } else { @pick(copy @paths) }
      if @chance(15) { text.add(@labels_on(path)) }
      text.add("&\{{if path == "" { "/" } else { path }}} {@body(path, stored, 2)}\n")
    }
  }

  text
}

// These use labels of the base, of any overlay or of none.
fn Writer.parts_left_out(edit self) -> Text {
  labels = ["nowhere"] + @labels.keys()
  parts = [
    `p = <&#>;`,
    `off { target = <&#>; __dormant__ { level = [01]; }; };`,
    `off@1 { target-path = "/gone"; __dormant__ { a { p = [01], <&#>; }; }; };`,
    `__overrides__ { level = <&#>, "level:0"; };`,
  ]

  var text = ""
  for written in parts {
    if @chance(50) { text.add(written.replace("#", @pick(labels))) }
  }

  "/ \{ {text} };"
}

// The children are made first, so that the properties can refer to them. `labels` is what was
// written before the node's name, and `stored` is its path in its own source's tree.
fn Writer.body(edit self, path: Str, stored: Str, depth: Int, labels: Str = "") -> Text {
  if stored != path { @stored_paths.push(stored) }
  var children = "", properties = ""
  for name in @child_names(path) {
    if depth == 0 { break }
    below = "{path}/{name}"
    @paths.push_unique(below)
    child_labels = if @chance(55) { @labels_on(below) } else { "" }
    child_body = @body(below, "{stored}/{name}", depth - 1, child_labels)
    children.add("{child_labels}{name} {child_body} ")
  }

  for name in property_names {
    if @chance(@busyness) { properties.add(@property(name)) }
  }

  for name in special_property_names {
    if @chance(3) { properties.add(@property(name)) }
  }

  if @chance(@numbering) { properties = @number(labels) + properties }
  if @unnumbering > 0 and @chance(@unnumbering) {
    removal = if @chance(20) { "phandle-; " } else { "linux,phandle-; " }
    properties = if @chance(50) { removal + properties } else { properties + removal }
  }

  "\{ {properties}{children}};"
}

// A removal may come just before or after what's given to the same property.
fn Writer.property(edit self, name: Str) -> Text {
  if @removing == 0 or not @chance(@removing) { return @given(name) }
  removal = "{name}-; "
  if @chance(70) { return removal }
  if @chance(50) { removal + @given(name) } else { @given(name) + removal }
}

// A piece may come just before or after a value for the same property.
fn Writer.given(edit self, name: Str) -> Text {
  if @extending == 0 or not @chance(@extending) { return "{name} = {@value()}; " }
  piece = "{name}+ = {@value()}; "
  if @chance(50 + @extending / 2) { return piece }
  whole = "{name} = {@value()}; "
  if @chance(50) { piece + whole } else { whole + piece }
}

fn Writer.child_names(edit self, path: Str) -> List<Text> {
  var names = List<Text>()
  for name in node_names {
    if @chance(21) { names.push(name) }
  }

  for name in special_node_names {
    // The compiler writes that one.
    if "{path}/{name}" != "/__symbols__" and @chance(3) { names.push(name) }
  }

  names
}

fn Writer.labels_on(edit self, path: Str) -> Text {
  var text = ""
  for suffix in ["", "_too"].first_items(if @chance(30) { 2 } else { 1 }) {
    is_stolen = not @labels.is_empty() and @chance(@sloppiness)
    label = if is_stolen { @pick(@labels.keys()) } else { label_for(path) + suffix }
    if @taken.has(label) { continue }
    @taken.add(label)
    @defined.push(label)
    @labels[label] = path
    text.add("{label}: ")
  }

  text
}

// Numbers leave gaps among the lowest, straddle the sign bit, or are so high that new ones run out.
// A labeled node may refer to itself instead, which leaves the choice to the compiler.
fn Writer.number(edit self, labels: Str) -> Text {
  number = [1, 0x7fff_fffc, 0xffff_fff7][@rng.below(3)] + @rng.below(8)
  if @numbers.has(number) { return "" }
  @numbers.add(number)
  cell = if not labels.is_empty() and @chance(30) { "&{labels.cut(':').0}" } else { "{number}" }
  match @rng.below(4) {
    0 => "linux,phandle = <{cell}>; "
    1 => "linux,phandle = <{cell}>; phandle = <{cell}>; "
    else => "phandle = <{cell}>; "
  }
}

// No literal has four bytes that a node's number could have, so none equals a numbered reference.
// conflicts.tests has those that can.
fn Writer.value(edit self) -> Text {
  if @chance(30) { return @path_value() }
  var parts: List<Text> = ["[]"]
  for _ in 0..@rng.below(4) {
    if @chance(@sloppiness / 4) {
      parts.push("<&{label_for(@any_path())}>")
    } else if not @labels.is_empty() and @chance(50) {
      parts.push("<&{@pick(@labels.keys())}>")
    } else {
      parts.push("[{"a1".repeat(1 + @rng.below(9))}]")
    }
  }

  parts.join(", ")
}

// A node's path in the car or in an overlay, or something that's nearly one. A path that was
// written for an earlier overlay may be in any fragment of this one, or in none.
fn Writer.path_value(edit self) -> Text {
  stored = @pick(copy @stored_paths.last_items(6))
  match @rng.below(6) {
    0 if not @defined.is_empty() => "&{@pick(copy @defined)}"
    1 => "\"{@pick(copy @paths)}\""
    2 => @pick([
      "\"{stored}/\"",
      "\"/{stored}\"",
      "\"{stored[1..]}\"",
      "\"{stored}:9600\"",
      "\"{stored[..stored.size - 1]}\"",
      "\"{stored.cut_last('/').0}\"",
      "\"{stored.replace("/__", "//__")}\"",
      "\"/__local_fixups__{stored}\"",
      "\"{stored}\", \"{stored}\"",
      "\"{stored}\", [00]",
      "[{codec.hex(stored)}]",
      "[{codec.hex(stored)}a1]",
    ])
    else => "\"{stored}\""
  }
}

// Every overlay of one or two fragments that add /n, label it or target it. Each comes both with
// and without this property in its last fragment.
pub fn ways_to_reach_a_node(property: Str) -> List<Text> {
  openings = [`&{/} { n {`, `&{/} { l: n {`, `&{/n} {`, `l: &{/n} {`, `&l {`]
  var overlays = List<Text>()
  for last in openings {
    for contents in ["", property] {
      overlays.push(fragment(last, contents))
      for first in openings {
        // An overlay can't define a label that it has already defined or targeted.
        if first.has('l') and last.contains("l:") { continue }
        overlays.push(fragment(first, "") + fragment(last, contents))
      }
    }
  }

  overlays
}

// Every way for an overlay to set, extend and remove /:p in one or two fragments.
pub fn ways_to_write_a_list() -> List<Text> {
  one_or_two_of([
    `&{/} { p = [01]; };`,
    `&{/} { p = [02]; };`,
    `&{/} { p+ = [01]; };`,
    `&{/} { p+; };`,
    `&{/} { p-; };`,
  ])
}

// The same for setting and removing the names of /n's number.
pub fn ways_to_write_a_number() -> List<Text> {
  one_or_two_of([
    `&{/n} { phandle = <#>; };`,
    `&{/n} { linux,phandle = <#>; };`,
    `&{/n} { phandle-; };`,
    `&{/n} { linux,phandle-; };`,
  ])
}

// Each fragment has a different number in place of #.
fn one_or_two_of(writes: [Str]) -> List<Text> {
  var overlays = List<Text>()
  for first in writes {
    opening = first.replace("#", "7")
    overlays.push(opening)
    for second in writes { overlays.push(opening + second.replace("#", "8")) }
  }

  overlays
}

fn fragment(opening: Str, contents: Str) -> Text {
  "{opening} {contents} {"}; ".repeat(opening.count(" \{"))}"
}
