// The base and the overlays that one call reads, and how the scratch space points into them.

import ./damage { Damage, Problem }
import ./format
import ./refusal { Refusal }
import ./tree { Tree }

pub data Inputs { base: Tree, overlays: [[u8]] }

// Whether this is what opening one of the inputs gives.
pub spec fn Inputs.has_tree(self, input: Input, tree: Tree) -> Bool {
  if input == base_input { return identical(tree, @base) }
  input != built_in
    and Int(input) <= @overlays.size
    and tree.bytes.size <= @overlays[Int(input) - 1].size
}

// The base is 0, and the overlays count from 1.
pub type Input = distinct u32

pub const base_input = Input(0)

// This stands for the names that are written even if no input has them.
pub const built_in = Input(0xffff_ffff)
pub const built_in_names: Str = format.number_name + format.symbols_name

pub const number_name = Span { input: built_in, at: 0, size: u32(format.number_name.size) }

pub const symbols_name = Span {
  input: built_in,
  at: number_name.size,
  size: u32(format.symbols_name.size),
}

pub fn overlay_at(position: Size) -> Input { Input(u32(position + 1)) }

pub fn Input.position(self) -> Size { Int(self) - 1 }

pub fn Input.damaged(self, problem: Problem, at: Int) -> Refusal {
  damage = Damage { problem, at }
  if self == base_input { :damaged_base(damage) } else { :damaged_overlay(@position(), damage) }
}

// Some bytes of an input, such as a name or a value.
pub data Span { input: Input, at: u32, size: u32 }

pub fn Span.damaged(self, problem: Problem) -> Refusal { @input.damaged(problem, @at) }

// For a node's name, returns where the token after it starts.
pub fn Span.next_token(self) -> Size { @at + format.padded(Int(@size) + 1) }

fn Span.within(self, bytes: [u8]) -> [u8] {
  from bytes

  bytes[@at..Int(@at) + @size]
}

pub fn Inputs.bytes(self, span: Span) -> [u8] {
  if span.input == base_input { span.within(@base.bytes) } else { new_bytes(@overlays, span) }
}

// Reads a span that isn't in the base, which can be done while the buffer is being changed.
pub fn new_bytes(overlays: [[u8]], span: Span) -> [u8] {
  span.within(
    if span.input == built_in { built_in_names.bytes } else { overlays[span.input.position()] }
  )
}

// The same for proofs, in which a span that's out of bounds has no bytes.
pub spec fn new_text(overlays: [[u8]], span: Span) -> [u8] {
  bytes = if span.input == built_in {
    built_in_names.bytes
  } else {
    overlays.get(Int(span.input) - 1) else []
  }

  if span.at + span.size <= bytes.size { bytes[span.at..span.at + span.size] } else { [] }
}

// The same for any span.
pub spec fn Inputs.text_at(self, span: Span) -> [u8] {
  if span.input != base_input { return new_text(@overlays, span) }
  @base.bytes.slice(span.at, span.at + span.size) else []
}
