// Rewrites a tree's bytes as another tool might have left them, without changing what they
// describe. Each function takes a tree that's laid out as dtc does it.

import random { Rng }
import ./by_hand { table_of_names }

const nothing: u32 = 4

// Splits the structure into its tokens, each as its words.
pub fn tokens_of(tree: [u8]) -> List<List<u32>> {
  var tokens = List<List<u32>>(), at = Int(tree.load_be32(8))
  loop {
    tag = tree.load_be32(at)
    size = match tag {
      1 => 4 + tree[at + 4..].find_or_end(0) + 1
      3 => 12 + Int(tree.load_be32(at + 4))
      else => 4
    }

    tokens.push(tree[at..at + size.round_up(4)].chunks(4).map(word => word.load_be32(0)))
    if tag == 9 { return tokens }
    at += size.round_up(4)
  }
}

// Puts `count(i)` tokens that mean nothing before token number i.
pub fn with_nothings(tree: [u8], count: fn(Int) -> Int) -> List<u8> {
  var words = List<u32>()
  for i, token in tokens_of(tree) { words.append([nothing].repeat(count(i)) + token) }
  by_hand.tree_of(words, table_of_names(tree))
}

pub fn without_nothings(tree: [u8]) -> List<u8> {
  words = tokens_of(tree).filter(token => token != [nothing]).flatten()
  by_hand.tree_of(words, table_of_names(tree))
}

// Points each property at the first name that ends with its own, as the real dtc does, so "vel"
// may become the end of "level". It also leaves junk in each value's padding, as libfdt may.
fn with_shared_names_and_junk(tree: [u8]) -> List<u8> {
  names = table_of_names(tree)
  var tokens = tokens_of(tree)
  for edit token in tokens {
    if token[0] != 3 { continue }
    name = concat([names[token[2]..].cut(0).0, "\0"])
    token[2] = u32(names.find_bytes(name) else panic("it was cut from there"))
    token[token.size - 1] |= [u32(0), 0xee_eeee, 0xeeee, 0xee][token[1] % 4]
  }

  by_hand.tree_of(tokens.flatten(), names)
}

// Does some of the above, and may then spread the blocks out in any order.
pub fn at_random(tree: [u8], edit rng: Rng) -> List<u8> {
  var bytes = copy tree
  if rng.below(2) == 0 { bytes = with_shared_names_and_junk(bytes) }
  if rng.below(2) == 0 { bytes = with_nothings(bytes, _ => max(rng.below(6) - 3, 0)) }
  if rng.below(4) == 0 { return bytes }
  by_hand.rearranged(bytes, by_hand.every_order[rng.below(6)], rng.below(40))
}
