// Rewrites a tree's bytes as another tool might have left them, without changing what they
// describe. Each function takes a tree that's laid out as dtc does it.

import ./by_hand

const nothing: u32 = 4

// Splits the structure into its tokens, each as its words.
pub fn tokens_of(tree: [u8]) -> List<List<u32>> {
  var tokens = List<List<u32>>(), at = Int(tree.load_be32(8))
  loop {
    tag = tree.load_be32(at)
    size = match tag {
      1 => 4 + tree[at + 4..].find_or_end(0) + 1
      3 => 12 + Int(tree.load_be32(at + 4))
      else => 4
    }

    tokens.push(List.filled_by(size.ceil_div(4), i => tree.load_be32(at + 4 * i)))
    if tag == 9 { return tokens }
    at += size.round_up(4)
  }
}

// Puts `count(i)` tokens that mean nothing before token number i.
pub fn with_nothings(tree: [u8], count: fn(Int) -> Int) -> List<u8> {
  var words = List<u32>()
  for i, token in tokens_of(tree) { words.append([nothing].repeat(count(i)) + token) }
  by_hand.tree_of(words, tree[tree.load_be32(12)..])
}

pub fn without_nothings(tree: [u8]) -> List<u8> {
  words = tokens_of(tree).filter(token => token != [nothing]).flatten()
  by_hand.tree_of(words, tree[tree.load_be32(12)..])
}
