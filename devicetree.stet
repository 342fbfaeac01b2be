// Applies option overlays to a flattened devicetree in a fixed buffer, and walks the result.

pub module

import ./damage
import ./tree

pub type Tree = tree.Tree
pub type Node = tree.Node
pub type Property = tree.Property
pub type Properties = tree.Properties
pub type Children = tree.Children
pub type Walk = tree.Walk
pub type Step = tree.Step

pub type Damage = damage.Damage
pub type Problem = damage.Problem

// Checks the structure of the tree at the start of these bytes, so that walking it can't fail.
pub fn open(bytes: [u8]) -> Tree fails Damage {
  claim never allocates
  claim never panics
  claim terminates

  tree.open(bytes)
}
