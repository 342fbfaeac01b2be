// Why overlays weren't applied. An overlay is named by its position in the caller's list.

import ./damage { Damage }

pub type Refusal =
  | damaged_base(Damage)
  | damaged_overlay(overlay: Size, damage: Damage)
  | no_room(needed: Size)
  | out_of_scratch

Refusal is Shown {
  fn text(self) -> Text {
    match self {
      :damaged_base(damage) => "the base is damaged: {damage}"
      :damaged_overlay(overlay, damage) => "overlay {overlay} is damaged: {damage}"
      :no_room(needed) => "the finished tree needs a buffer of {needed} bytes"
      :out_of_scratch => "the scratch space has too few slots"
    }
  }
}
