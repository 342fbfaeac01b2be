// Trees written out word by word from the Devicetree Specification, so that some tests depend on no
// encoder of ours.

pub fn words(numbers: [u32]) -> List<u8> {
  var bytes = List<u8>()
  for number in numbers { bytes.put_be32(number) }
  bytes
}

// Puts a header and an empty list of reservations before these blocks. The tokens start at byte 56.
pub fn tree_of(tokens: [u32], names: [u8]) -> List<u8> {
  structure_size = u32(4 * tokens.size)
  names_start = 56 + structure_size
  header = [0xd00d_feed, names_start + u32(names.size), 56, names_start, 40, 17, 16, 0]
  concat([
    words(header),
    words([u32(names.size), structure_size, 0, 0, 0, 0]),
    words(tokens),
    names,
  ])
}

// / { model = "gt"; seat { phandle = <7>; }; };
pub fn small_car() -> List<u8> {
  root: List<u32> = [1, 0, 3, 3, 0, 0x6774_0000]
  seat: List<u32> = [1, 0x7365_6174, 0, 3, 4, 6, 7, 2]
  tree_of(root + seat + [2, 9], "model\0phandle\0")
}

pub fn with_word(bytes: [u8], at: Size, word: u32) -> List<u8> {
  var changed = copy bytes
  changed.store_be32(at, word)
  changed
}

pub fn table_of_names(tree: [u8]) -> [u8] { tree[tree.load_be32(12)..][..tree.load_be32(32)] }

pub type BlockName = reservations | structure | names

// Lays a packed tree out again, with its blocks in this order and at least `gap` bytes before each.
// The reservations are replaced by one for 0x2000 bytes at 0x1000.
pub fn rearranged(tree: [u8], order: [BlockName], gap: Size) -> List<u8> {
  var bytes = copy tree[..40]
  for name in order {
    (start_at, alignment, block) = match name {
      :reservations => (16, 8, words([0, 0x1000, 0, 0x2000, 0, 0, 0, 0]))
      :structure => (8, 4, copy tree[tree.load_be32(8)..tree.load_be32(12)])
      :names => (12, 1, copy table_of_names(tree))
    }

    bytes.grow_to((bytes.size + gap).round_up(alignment), 0xee)
    bytes.store_be32(start_at, u32(bytes.size))
    bytes.extend(block)
  }

  bytes.store_be32(4, u32(bytes.size))
  bytes
}

pub const every_order: [[BlockName; 3]; 6] = [
  [:reservations, :structure, :names],
  [:reservations, :names, :structure],
  [:structure, :reservations, :names],
  [:structure, :names, :reservations],
  [:names, :reservations, :structure],
  [:names, :structure, :reservations],
]
