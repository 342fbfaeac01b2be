import codec
import devicetree { Slot }
import ./dtc

// Returns the finished tree. Whenever it's refused, this checks that the buffer hasn't changed.
pub fn applied_to_bytes(base: [u8], overlays: [List<u8>], room: Size = 4000) -> List<u8> {
  slices = overlays.map(bytes => bytes[..])

  // If an input is too damaged to be measured, `apply` still gets its turn to refuse it.
  count = devicetree.slots_needed(base, slices) catch _ { 1000 }
  var buffer = copy base, slots = List.filled(count, Slot())
  buffer.grow_to(room, 0xee)
  before = copy buffer
  size = devicetree.apply(edit buffer, slices, edit slots) catch refusal {
    expect buffer == before
    fail refusal
  }

  expect devicetree.open(buffer).bytes.size == size
  copy buffer[..size]
}

// Applies overlays to a base, which are all given as source, and returns the result's outline.
pub fn applied(base: Str, overlays: [Str]) -> Text {
  outline_of(applied_to_bytes(dtc.base(base), overlays.map(text => dtc.overlay(text))))
}

// Returns the message of the refusal.
pub fn refused(base: Str, overlays: [Str]) -> Text {
  _ = applied(base, overlays) catch devicetree.Refusal(refusal) { return "{refusal}" }
  "it was applied"
}

// The outline of a tree that's given as source.
pub fn outline(text: Str) -> Text { outline_of(dtc.base(text)) }

// Lists every node and property in order. It leaves out only how the names block is arranged.
pub fn outline_of(bytes: [u8]) -> Text {
  var text = ""
  for step in devicetree.open(bytes).root().walk() {
    match step {
      :enter(node) => text.add("{node.name} \{ ")
      :property(property) => text.add("{property.name()} = [{codec.hex(property.value)}]; ")
      :leave => text.add("}; ")
    }
  }

  text
}

// Applies one overlay whose whole tree is written out, and returns the result's outline.
pub fn applied_raw(base: Str, overlay: Str) -> Text {
  outline_of(applied_to_bytes(dtc.base(base), [dtc.base(overlay)]))
}

pub fn problem_in_raw(base: Str, overlay: Str) -> devicetree.Problem? {
  _ = applied_raw(base, overlay) catch :damaged_overlay(0, damage) { return damage.problem }
  none
}

// Tries the sources in every order.
pub fn in_any_order(take sources: List<Text>) -> List<Text> {
  var listed = List<Text>()
  while not sources.is_empty() { listed.push(sources.remove(each(0..sources.size))) }
  listed
}

// Applies overlays that are given as source, and returns the finished tree.
pub fn applied_as_listed(base: [u8], sources: [Text], room: Size = 4000) -> List<u8> {
  applied_to_bytes(base, sources.map(text => dtc.overlay(text)), room)
}

pub fn applied_in_any_order(base: [u8], sources: [Text], room: Size = 4000) -> List<u8> {
  applied_as_listed(base, in_any_order(sources), room)
}
