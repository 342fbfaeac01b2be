// Why overlays weren't applied. An overlay is named by its position in the caller's list.

import ./damage { Damage }

pub type Refusal =
  | damaged_base(Damage)
  | damaged_overlay(overlay: Size, damage: Damage)
  | missing_label(overlay: Size, label: Excerpt)
  | missing_path(overlay: Size, path: Excerpt)
  | missing_number(overlay: Size, number: u32)
  | cycle(overlay: Size, label: Excerpt)
  | label_taken(overlay: Size, label: Excerpt)
  | conflict(first: Size, second: Size, property: Excerpt)
  | no_room(needed: Size)
  | out_of_scratch

// What :no_room says is needed for a tree that no buffer could hold, since its size has 32 bits.
internal const too_large = 1 << 32

Refusal is Shown {
  fn text(self) -> Text {
    match self {
      :damaged_base(damage) => "the base is damaged: {damage}"
      :damaged_overlay(overlay, damage) => "overlay {overlay} is damaged: {damage}"
      :missing_label(overlay, label) => "overlay {overlay} uses &{label}, which nothing defines"
      :missing_path(overlay, path) => "overlay {overlay} targets {path}, which isn't there"
      :missing_number(overlay, number) =>
        "overlay {overlay} targets node {number}, which isn't in the base"
      :cycle(overlay, label) =>
        "overlay {overlay} needs &{label} from an overlay that's waiting for it"
      :label_taken(overlay, label) => "overlay {overlay} puts &{label} on a second node"
      :conflict(first, second, property) =>
        "overlays {first} and {second} conflict over {property}, and neither builds on the other"
      :no_room(needed) if needed >= too_large => "the finished tree is too large for the format"
      :no_room(needed) => "the finished tree needs a buffer of {needed} bytes"
      :out_of_scratch => "the scratch space has too few slots"
    }
  }
}

const excerpt_size = 120

// A name or a path for a message. It's held inline so that a refusal needs no heap, and a very long
// one loses its start, which is then shown as "…".
pub type Excerpt { buffer: [u8; excerpt_size], start: Size, pub readonly is_cut: Bool }
  where start <= excerpt_size

internal fn Excerpt.new(text: [u8]) -> Excerpt {
  var excerpt = Excerpt { buffer: [0; excerpt_size], start: excerpt_size, is_cut: false }
  excerpt.prepend(text)
  excerpt
}

internal fn Excerpt.prepend(edit self, text: [u8]) {
  kept = text.last_items(@start)
  start = @start - kept.size
  @buffer[start..start + kept.size].copy_from(kept)
  @start = start
  if kept.size < text.size { @is_cut = true }
}

pub fn Excerpt.bytes(self) -> [u8] { @buffer[@start..] }

Excerpt is Shown {
  fn text(self) -> Text { "{if @is_cut { "…" } else { "" }}{@bytes().utf8_lossy()}" }
}
