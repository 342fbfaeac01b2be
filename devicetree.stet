// Applies option overlays to a flattened devicetree in a fixed buffer, and walks the result.

pub module

import ./damage
import ./merge
import ./numbers
import ./order
import ./plan
import ./refusal
import ./rewrite
import ./scratch
import ./sizing
import ./splices
import ./tree

pub type Tree = tree.Tree
pub type Node = tree.Node
pub type Property = tree.Property
pub type Properties = tree.Properties
pub type Texts = tree.Texts
pub type Children = tree.Children
pub type Walk = tree.Walk
pub type Step = tree.Step

pub type Slot = scratch.Slot
pub type Refusal = refusal.Refusal
pub type Excerpt = refusal.Excerpt
pub type Damage = damage.Damage
pub type Problem = damage.Problem

// Applies the overlays to the tree at the start of the buffer, and returns the finished tree's
// size. The rest of the buffer is the room that it may grow into. Either every overlay is applied,
// or the buffer isn't touched.
//
// `slots` is scratch space. What it holds before and after the call doesn't matter, and
// `slots_needed` says how many are sure to be enough.
pub fn apply(edit buffer: [u8], overlays: [[u8]], edit slots: [Slot]) -> Size fails Refusal {
  claim if fails { buffer == old buffer } else { result <= buffer.size }
  claim never allocates
  claim terminates

  // The finished tree opens, and has the size that's returned.
  claim if succeeds { open(buffer).bytes.size == result }

  // No two nodes of the planned tree, the base's or added, have the same number.
  claim if succeeds { scratch.has_unique_numbers(slots) }

  // These are all part of planning, which can't edit the buffer. `rewrite.run` never panics.
  claim never panics except [
    numbers.numbers_ran_out,
    merge.property_was_lost,
    order.no_reason_to_wait,
    splices.size_is_negative,
    plan.splices_are_wrong,
  ]

  listed = plan.make(edit slots, buffer, overlays)
  proof scratch.numbers_are_unique(slots)
  rewrite.run(edit buffer, overlays, slots, listed)
  listed.after.size
}

// Returns a number of slots with which `apply` won't run out of scratch space, for these overlays
// or any selection from them.
pub fn slots_needed(buffer: [u8], overlays: [[u8]]) -> Size fails Refusal {
  claim never allocates

  sizing.slots_needed(buffer, overlays)
}

// Checks the structure of the tree at the start of these bytes, so that walking it can't fail.
// tree.stet claims that of each method of a Tree and its parts.
pub fn open(bytes: [u8]) -> Tree fails Damage {
  claim never allocates
  claim never panics
  claim terminates

  tree.open(bytes)
}
