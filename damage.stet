// What can be wrong with the bytes of a tree or an overlay.

// `at` is the offset of the byte where the problem was found.
pub data Damage { problem: Problem, at: Int }

pub table Problem   | message: Str {
  not_a_tree        | "it isn't a flattened devicetree"
  unknown_version   | "it can't be read as version 17"
  truncated         | "it's cut short"
  bad_layout        | "a block is misaligned, out of bounds or on top of another"
  bad_token         | "a token is unknown, incomplete or out of place"
  bad_name          | "a name is missing or has a character that isn't allowed"
  duplicate_name    | "two children or two properties of a node have the same name"
  bad_target        | "a fragment has no target, or one that can't be used"
  bad_number        | "a node's number isn't a single one from 1 to 0xfffffffe"
  duplicate_number  | "two nodes have the same number"
  bad_reference     | "a reference is out of bounds, overlaps another or leads nowhere"
  bad_label         | "a label's value isn't the path of a node"
  edits_labels      | "a fragment changes /__symbols__ directly"
  outside_fragment  | "a node is outside every fragment"
  removal_has_value | "a removal has a value"
  edits_number      | "a node's number can't be removed or extended"
}

Damage is Shown {
  fn text(self) -> Text { "{@problem.message} (at byte {@at})" }
}
