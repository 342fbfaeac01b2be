// Applies overlays that would make a tree of more than 2^56 bytes, which is too much for a Size.

import devicetree { Slot }
import ../support/dtc

const links = 1025
const name_size = 1 << 25
const labels = 1 << 21

// A header, and an empty list of reservations.
const header_size = 56

fn main() {
  base = dtc.base(`/ { l0000: top { }; };`)
  chain = overlapping_chain()
  labeler = dtc.overlay(List.filled_by(labels, i => "m{i}: ").join("") + "&{label(links)} \{ };")
  var overlays = List.filled_by(links, i => chain[i * header_size..])
  overlays.push(labeler)

  var buffer = copy base, slots = List.filled(devicetree.slots_needed(base, overlays), Slot())
  _ = devicetree.apply(edit buffer, overlays, edit slots) catch :no_room(needed) {
    if needed <= u32.max_value() or buffer != base { panic("it was refused wrongly") }
    Console.print("refused, with the buffer unchanged")
    return
  }

  panic("it was applied")
}

fn label(link: Int) -> Text { "l{link.zero_pad(4)}" }

// Each overlay adds a node with a huge name below the last one's, so the final path has 32 GiB. To
// fit in memory they share one structure block, and each has only a header and names of its own.
fn overlapping_chain() -> List<u8> {
  first = dtc.overlay("&above \{ below: {"x".repeat(name_size)} \{ }; };")
  names_start = first.load_be32(12)
  var bytes = first[..header_size].repeat(links) + first[header_size..names_start]
  for link in 0..links {
    start = link * header_size
    bytes.store_be32(start + 8, u32(links * header_size - start))
    bytes.store_be32(start + 12, u32(bytes.size - start))
    bytes.extend(
      first[names_start..].replace("above", label(link)).replace("below", label(link + 1))
    )
    bytes.store_be32(start + 4, u32(bytes.size - start))
  }

  bytes
}
