// Lemmas which show that dealing with one more overlay keeps the ranking in order and complete.

part of ranking

// Nothing has changed of the overlays up to this position but the ranking, and the last one's mark.
spec fn keeps_overlays(before: [Slot], after: [Slot], inputs: Inputs, position: Int) -> Bool {
  every input in 1..position + 2 {
    text_of(after, inputs, input) == text_of(before, inputs, input)
      and noted(after, input).may_extend == noted(before, input).may_extend
      and (input > position or noted(after, input).is_twin == noted(before, input).is_twin)
  }
}

proof fn one_more_is_left_out(
  before: [Slot],
  after: [Slot],
  inputs: Inputs,
  position: Int,
  count: Int,
) {
  require has_ranked(before, inputs, position, count),
    keeps_overlays(before, after, inputs, position)
  require every place in 0..position { ranked(after, place) == ranked(before, place) }
  require ranked(after, position) == 0
  require not noted(after, position + 1).may_extend
    or (noted(after, position + 1).is_twin and any place in 0..count {
      text_of(before, inputs, ranked(before, place)) == text_of(before, inputs, position + 1)
    })

  claim has_ranked(after, inputs, position + 1, count)
}

proof fn one_more_is_ranked(
  before: [Slot],
  after: [Slot],
  inputs: Inputs,
  position: Int,
  count: Int,
  place: Int,
) {
  require has_ranked(before, inputs, position, count),
    keeps_overlays(before, after, inputs, position)
  require belongs_at(before, inputs, position + 1, place, count),
    not noted(after, position + 1).is_twin
  require every other in 0..place { ranked(after, other) == ranked(before, other) }
  require ranked(after, place) == position + 1
  require every other in place + 1..count + 1 { ranked(after, other) == ranked(before, other - 1) }
  require every other in count + 1..position + 1 { ranked(after, other) == 0 }
  claim has_ranked(after, inputs, position + 1, count + 1)

  prove every other in 0..count {
    ranked(after, if other < place { other } else { other + 1 }) == ranked(before, other)
  }
}
