// Trees written out word by word from the Devicetree Specification, so that some tests depend on no
// encoder of ours.

pub fn words(numbers: [u32]) -> List<u8> {
  var bytes = List<u8>()
  for number in numbers { bytes.put_be32(number) }
  bytes
}

// Puts a header and an empty list of reservations before these blocks. The tokens start at byte 56.
pub fn tree_of(tokens: [u32], names: [u8]) -> List<u8> {
  structure_size = u32(4 * tokens.size)
  names_start = 56 + structure_size
  header = [0xd00d_feed, names_start + u32(names.size), 56, names_start, 40, 17, 16, 0]
  concat([
    words(header),
    words([u32(names.size), structure_size, 0, 0, 0, 0]),
    words(tokens),
    names,
  ])
}

// / { model = "gt"; seat { phandle = <7>; }; };
pub fn small_car() -> List<u8> {
  root: List<u32> = [1, 0, 3, 3, 0, 0x6774_0000]
  seat: List<u32> = [1, 0x7365_6174, 0, 3, 4, 6, 7, 2]
  tree_of(root + seat + [2, 9], "model\0phandle\0")
}

pub fn with_word(bytes: [u8], at: Size, word: u32) -> List<u8> {
  var changed = copy bytes
  changed.store_be32(at, word)
  changed
}
